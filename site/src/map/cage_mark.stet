// A cage on the map. Its color and its figure are always those of its worst current.
import ../current { Current }
import ../status { Status }
import ../survey { Verdict }
import ../wording { oxygen_text, short_oxygen_text }
import ./frame { coordinates }

// It's drawn with a radius of 10, and then scaled.
pub view CageMark(verdict: Verdict, worst: Current, status: Status, ...g) {
  live name = verdict.cage.id.name()
  live summary = if status is :rated(_) {
    "{status.label()}, {oxygen_text(verdict.oxygen())} mg/L in {worst.name}"
  } else {
    status.label().lower_ascii()
  }

  <g
    class="cage rated-{verdict.rating().name}"
    class.vacant={not verdict.has_fish()}
    role="button"
    tabindex="0"
    data-cage={@name}
    aria-label="Cage {@name}: {@summary}"
    transform="translate({coordinates(verdict.cage.center)}) scale({verdict.cage.radius() / 10.0})"
    ...
  >
    <circle class="halo" r="12.2"/>
    <circle class="collar net-{verdict.cage.net.name}" r="10"/>
    <text class="cage-name" y="-2.6">{@name}</text>
    if verdict.has_fish() {
      <text class="cage-level" y="5">{short_oxygen_text(verdict.oxygen())}</text>
      <path
        class="worst-arrow"
        d="M 0 7.6 l 2.3 6 l -2.3 -1.5 l -2.3 1.5 Z"
        transform="rotate({worst.toward})"
      />
    } else {
      <text class="cage-name" class.harvested={status == :harvested} y="3.6">{@summary}</text>
    }
  </g>
}
