// A dial of the headings that a grid could have, each in the color of its lowest cage.
import ../cage { Letter }
import ../current { Bearing }
import ../geometry { Point }
import ../layout { change_mooring }
import ../map/frame { coordinates }
import ../plan
import ../survey { rate }
import ../turning { Trial, Veto, try_headings }
import ../wording { oxygen_text, short_oxygen_text, week_suffix }
import ./change_button { ChangeButton }

// A fifteen-degree piece of the dial, at its top.
const wedge = "M -11.5 -87.2 L -16.7 -126.9 A 128 128 0 0 1 16.7 -126.9 L 11.5 -87.2 Z"

// The mark on a heading that shades another grid. It points down, at its piece of the dial.
const shade_mark = "M -6 -141 H 6 L 0 -131 Z"

pub view HeadingChart(letter: Letter, heading: Bearing) {
  var pointed_at: Bearing? = none
  live dial = try_headings(plan.saved_farm, letter, shown_week: plan.week)
  live note = @dial.trials.filter(it => it.heading == @pointed_at).filter_map(shade_text).first()

  fn turn_to(chosen: Bearing) { change_mooring(letter, it => it.heading = chosen) }

  fn point_at(bearing: Bearing, is_pointing: Bool) {
    if is_pointing { @pointed_at = bearing } else if @pointed_at == bearing { @pointed_at = none }
  }

  <section>
    <h3>"Its lowest cage at each heading{week_suffix(plan.week, plan.look_ahead)}, mg/L"</h3>
    if @dial.trials.any(trial => trial.lowest is not none) {
      <svg class="dial" viewBox="-143 -143 286 286" role="group" aria-label="Headings">
        for trial in @dial.trials key trial.heading {
          <Wedge
            trial={trial}
            on.choose={turn_to(trial.heading)}
            on.point={point_at(trial.heading, value)}
          />
        }
        for i, point in ["N", "E", "S", "W"] key i {
          <text class="point" transform="translate({coordinates(Point.toward(i * 90) * 76.0)})">
            {point}
          </text>
        }
        <path
          class="needle"
          d="M 0 -66 L 12 -40 H 4 V 56 H -4 V -40 H -12 Z"
          transform="rotate({heading})"
        />
        // A tooltip would be hidden whenever moving the focus scrolls the page.
        if @note is some(note) {
          <g class="shade-note" aria-hidden="true">
            <rect x="-82" y="-13" width="164" height="26" rx="6"/>
            <text>{note}</text>
          </g>
        }
      </svg>
      if @dial.trials.any(trial => trial.shaded is not none) {
        <p class="dial-key muted">
          <svg viewBox="-6 -141 12 10" role="img" aria-label="A triangle">
            <path class="shade-mark" d={shade_mark}/>
          </svg>
          " marks a heading that shades another grid: it leaves a cage there newly Low or Critical, "
          "or below the farm's lowest. Point at one to see which."
        </p>
      }
      if @dial.offer is some(best) and best.lowest is some(lowest) {
        <ChangeButton basis={(plan.saved_farm, letter, plan.week)} on.press={turn_to(best.heading)}>
          "Best on the dial: {best.heading}°, with {oxygen_text(lowest)} mg/L"
        </ChangeButton>
      } else if not @dial.has_higher {
        <p>"No heading on the dial is better."</p>
      } else if @dial.vetoes.is_empty() {
        <p>"No heading on the dial helps without shading another grid."</p>
      }
      if not @dial.vetoes.is_empty() { <p class="vetoes">{veto_text(@dial.vetoes)}</p> }
    } else {
      <p class="muted">"This needs some fish in the grid, and room to turn it."</p>
    }
  </section>
}

fn veto_text(vetoes: [Veto]) -> Text {
  (heading, victim) = (vetoes[0].heading, vetoes[0].victim)
  others = vetoes[1..].map(it => "{it.heading}°").join(", ")
  "Another week rules out {heading}°: in week {victim.week}, {victim.cage.name()} would drop "
    + "from {oxygen_text(victim.was)} to {oxygen_text(victim.now)} mg/L."
    + if others.is_empty() { "" } else { " Also ruled out: {others}." }
}

fn shade_text(trial: Trial) -> Text? {
  trial.shaded.map(it => "Shades {it.cage.name()}, to {oxygen_text(it.now)} mg/L")
}

// The pointer has to move to point, or a scroll under it would displace the heading that's in
// focus.
view Wedge(trial: Trial, on.choose, on.point: Bool) {
  live label_place = "translate({coordinates(Point.toward(trial.heading) * 109.0)})"

  if trial.lowest is some(lowest) {
    <g
      class="wedge rated-{rate(lowest).name}"
      role="button"
      aria-label="Turn to {trial.heading}°"
      tabindex="0"
      aria-description={shade_text(trial)}
      on.pointermove={on.point(true)}
      on.pointerleave={on.point(false)}
      on.focusin={on.point(true)}
      on.focusout={on.point(false)}
      on.click={on.choose()}
      on.keydown.enter={on.choose()}
      on.keydown.space.prevent={on.choose()}
    >
      <path d={wedge} transform="rotate({trial.heading})"/>
      <text transform={@label_place}>{short_oxygen_text(lowest)}</text>
      if trial.shaded is not none {
        <path class="shade-mark" d={shade_mark} transform="rotate({trial.heading})"/>
      }
    </g>
  } else {
    <g class="wedge no-room" role="img" aria-label="No room at {trial.heading}°" data-tip="No room">
      <path d={wedge} transform="rotate({trial.heading})"/>
      <text transform={@label_place}>"×"</text>
    </g>
  }
}
