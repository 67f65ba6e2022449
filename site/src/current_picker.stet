// Chooses the current whose water is on the map.
import ./current { Bearing, Current, compass_point }
import ./plan
import ./selection

pub view CurrentPicker() {
  <div class="current-picker" role="group" aria-label="The current on the map">
    for index, listed in plan.farm.currents key index {
      worst_for = plan.verdicts.count(verdict => verdict.has_fish() and verdict.worst == index)
      <button
        class="plain"
        aria-pressed={index == selection.current_index}
        on.click={selection.show_current(index)}
      >
        <CurrentArrow toward={listed.toward}/>
        <span>
          <strong>{listed.name}</strong>
          <small>{describe(listed)}</small>
          <small class="worst-for">"Worst for {worst_for.with_noun("cage", "cages")}"</small>
        </span>
      </button>
    }
  </div>
}

fn describe(listed: Current) -> Text {
  "{listed.speed} cm/s to {compass_point(listed.toward)}, {listed.temperature} °C"
}

pub view CurrentArrow(toward: Bearing) {
  <svg class="current-arrow" viewBox="-12 -12 24 24" aria-hidden="true">
    <circle r="12"/>
    <path d="M 0 7 V -7 M -4.5 -2 L 0 -7 L 4.5 -2" transform="rotate({toward})"/>
  </svg>
}
