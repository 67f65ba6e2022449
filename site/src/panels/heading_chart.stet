// A dial of the headings that a grid could have, each in the color of its lowest cage.
import ../cage { Letter }
import ../current { Bearing }
import ../geometry { Point }
import ../layout { change_mooring }
import ../map/frame { coordinates }
import ../plan
import ../survey { rate }
import ../turning { Trial, try_headings }
import ../wording { oxygen_text, short_oxygen_text }

// A fifteen-degree piece of the dial, at its top.
const wedge = "M -11.5 -87.2 L -16.7 -126.9 A 128 128 0 0 1 16.7 -126.9 L 11.5 -87.2 Z"

pub view HeadingChart(letter: Letter, heading: Bearing) {
  live dial = try_headings(plan.saved_farm, letter)

  fn turn_to(chosen: Bearing) { change_mooring(letter, it => it.heading = chosen) }

  <section>
    <h3>"Its lowest cage at each heading, mg/L"</h3>
    if @dial.offer is some(best) and best.lowest is some(lowest) {
      <svg class="dial" viewBox="-130 -130 260 260" role="group" aria-label="Headings">
        for trial in @dial.trials key trial.heading {
          <Wedge trial={trial} on.choose={turn_to(trial.heading)}/>
        }
        for i, point in ["N", "E", "S", "W"] key i {
          <text class="point" transform="translate({coordinates(Point.toward(i * 90) * 76.0)})">
            {point}
          </text>
        }
        <path
          class="needle"
          d="M 0 -66 L 12 -40 H 4 V 56 H -4 V -40 H -12 Z"
          transform="rotate({heading})"
        />
      </svg>
      <button disabled={best.heading == heading} on.click={turn_to(best.heading)}>
        "Best on the dial: {best.heading}°, with {oxygen_text(lowest)} mg/L"
      </button>
    } else {
      <p class="muted">"This needs some fish in the grid, and room to turn it."</p>
    }
  </section>
}

view Wedge(trial: Trial, on.choose) {
  live label_place = "translate({coordinates(Point.toward(trial.heading) * 109.0)})"

  if trial.lowest is some(lowest) {
    <g
      class="wedge rated-{rate(lowest).name}"
      role="button"
      aria-label="Turn to {trial.heading}°"
      tabindex="0"
      on.click={on.choose()}
      on.keydown.enter={on.choose()}
      on.keydown.space.prevent={on.choose()}
    >
      <path d={wedge} transform="rotate({trial.heading})"/>
      <text transform={@label_place}>{short_oxygen_text(lowest)}</text>
    </g>
  } else {
    <g class="wedge no-room" role="img" aria-label="No room at {trial.heading}°" data-tip="No room">
      <path d={wedge} transform="rotate({trial.heading})"/>
      <text transform={@label_place}>"×"</text>
    </g>
  }
}
