import ./reading { Oxygen }
import ./survey { rate }
import ./wording { oxygen_text }

// An amount of oxygen, on the color of its rating.
pub view Level(oxygen: Oxygen) {
  <span class="level rated-{rate(oxygen).name}">{oxygen_text(oxygen)}</span>
}
