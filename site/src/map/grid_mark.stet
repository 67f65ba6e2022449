// A grid on the map: its ropes, its cages, and the handle that turns it.
import ../cage { Letter }
import ../geometry { Point }
import ../layout { change_mooring }
import ../mooring { Mooring }
import ../plan
import ../selection
import ./cage_mark { CageMark }
import ./drag { Grip }
import ./frame { coordinates }
import ./pinch

pub view GridMark(letter: Letter, shape: Mooring, unit: F64) {
  <g
    class="mooring"
    class.chosen={selection.panel == :grid and selection.letter == letter}
    on.pointerdown={
      event.stop_propagation()  // Otherwise the map would pan too.
      grab(letter, :ropes, event)
    }
    on.pointermove={drag.follow(event)}
    on.pointerup={drag.release(event)}
    on.pointercancel={drag.cancel()}
    on.keydown={steer(letter, event)}
  >
    <Ropes shape={shape} class="ropes"/>
    <Handle letter={letter} shape={shape} unit={unit}/>
    for verdict in plan.verdicts.filter(it => it.cage.id.grid == letter) key verdict.cage.id.index {
      id = verdict.cage.id
      <CageMark
        verdict={verdict}
        worst={plan.farm.currents[verdict.worst]}
        status={plan.status_of(verdict)}
        class.chosen={selection.open_cage == id}
        class.upstream={selection.upstream.has(id)}
        on.pointerdown={grab(letter, :cage(id), event)}
        on.click={if event.click_count == 0 { selection.show_cage(id) }}
        on.keydown.enter={selection.show_cage(id)}
        on.keydown.space.prevent={selection.show_cage(id)}
      />
    }
  </g>
}

// A finger that's part of a pinch zooms the map instead.
fn grab(letter: Letter, grip: Grip, event: PointerEvent) {
  if not pinch.is_pinching { drag.grab(letter, grip, event) }
}

// With this transform, a grid's center is the origin and its rows run upward.
fn placement(shape: Mooring) -> Text {
  "translate({coordinates(shape.outline().center)}) rotate({shape.heading})"
}

pub view Ropes(shape: Mooring, ...g) {
  <g transform={placement(shape)} ...>
    for index in 0..shape.rows * shape.columns {
      <rect
        x={(F64(index % shape.rows) - F64(shape.rows) / 2.0) * shape.pitch()}
        y={(F64(index / shape.rows) - F64(shape.columns) / 2.0) * shape.pitch()}
        width={shape.pitch()}
        height={shape.pitch()}
      />
    }
  </g>
}

view Handle(letter: Letter, shape: Mooring, unit: F64) {
  <g
    class="handle"
    role="button"
    tabindex="0"
    aria-label="Turn or move grid {letter}"
    transform="{placement(shape)} translate(0 {-shape.outline().length / 2.0}) scale({unit})"
    on.pointerdown={grab(letter, :handle, event)}
    on.keydown.enter={selection.show_grid(letter)}
  >
    <line y2="-24"/>
    <circle cy="-24" r="14"/>
    <path d="M 7 -24 a 7 7 0 1 1 -2 -5 l 2 2 m 0 -4 v 4 h -4"/>
  </g>
}

// The arrows move a grid by 5 m, and with Shift, Left and Right turn it by 5°.
fn steer(letter: Letter, event: KeyEvent) {
  if event.alt or event.ctrl or event.meta { return }
  (east, north) = match event.key {
    "ArrowLeft" => (-5, 0)
    "ArrowRight" => (5, 0)
    "ArrowUp" => (0, 5)
    "ArrowDown" => (0, -5)
    else => return
  }

  event.prevent_default()
  event.stop_propagation()
  if event.shift {
    change_mooring(letter, it => it.heading = (it.heading + east).floor_mod(360))
  } else {
    step = Point { x: F64(east), y: F64(north) }
    change_mooring(letter, it => it = plan.farm.lease.place(it, it.outline().center + step))
  }
}
