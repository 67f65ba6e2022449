// The water under one current. Color shows the oxygen that it has lost, and dashes its speed.
import ../current { Current }
import ../farm { Farm }
import ../flow { Flow }
import ./frame { Frame }
import ./wake { band_paths, trail_width, trails }

const shades = 40
const paces = 5

// The last shade is for water that has lost this many mg/L, or more.
const most_lost = 4.0

// These are red, green and blue, and begin with the color of the open sea.
const ramp = [(14, 79, 115), (62, 84, 152), (134, 82, 172), (214, 92, 168), (255, 178, 206)]

// The square root gives faint wakes more of the shades, so that they can be seen.
fn shade_of(lost: F64) -> Int {
  ((lost / most_lost).sqrt() * F64(shades)).to_int_clamped(0, shades - 1)
}

fn pace_band(pace: F64) -> Int { (pace * F64(paces)).to_int_clamped(0, paces - 1) }

fn color_of(shade: Int) -> (Int, Int, Int) {
  span = shades / (ramp.size - 1)
  (from, to, part) = (ramp[shade / span], ramp[shade / span + 1], shade % span)
  (
    from.0 + (to.0 - from.0) * part / span,
    from.1 + (to.1 - from.1) * part / span,
    from.2 + (to.2 - from.2) * part / span,
  )
}

pub view Sea(farm: Farm, current: Current, shown: Frame) {
  live strips = trails(farm.cages(), Flow(current, farm.mixing), shown)
  live wakes = band_paths(@strips, shades, water => shade_of(water.lost))
  live dashed = List.filled_by(@strips.size / 6, i => @strips[i * 6])
  live streaks = band_paths(@dashed, paces, water => pace_band(water.pace))

  <g class="water" transform="rotate({current.toward})" aria-hidden="true">
    <g class="wake" stroke-width={trail_width(shown) * 1.5}>
      for shade, path in @wakes key shade {
        if shade == 0 or path.is_empty() { continue }
        (red, green, blue) = color_of(shade)
        <path d={path} stroke="rgb({red} {green} {blue})"/>
      }
    </g>
    <g class="streaks" style.font-size="{shown.unit() * 100.0}px">
      for band, path in @streaks key band {
        speed = current.meters_a_second() * F64(band + 1) / F64(paces)
        <path d={path} style.animation-duration="{0.1 / speed}s"/>
      }
    </g>
  </g>
}

pub view SeaKey() {
  <svg
    class="sea-key"
    viewBox="-6 0 256 26"
    role="img"
    aria-label="From blue for none to pink for 4 mg/L"
  >
    for shade in 0..shades {
      (red, green, blue) = color_of(shade)
      <rect x={shade * 6} width="6.5" height="10" fill="rgb({red} {green} {blue})"/>
    }
    for lost in [0.0, 0.5, 1.0, 2.0, most_lost] key shade_of(lost) {
      <text x={shade_of(lost) * 6 + 3} y="23">{lost.to_fixed(1)}</text>
    }
  </svg>
}
