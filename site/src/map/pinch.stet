// Two fingers zoom the map, wherever they land. Zoomable only hears those that land on open water,
// since one on a grid drags it. So when a second lands, this ends any drag, and hands Zoomable the
// fingers that it has missed.
import browser
import ./drag

// `x` and `y` are in the window's pixels, and `is_heard` says whether Zoomable knows of the finger.
data Finger { x: F64, y: F64, is_on_map: Bool, is_heard: Bool }

var touching = Map<Int, Finger>()

pub live is_pinching = @touching.size > 1 and @touching.any((_, it) => it.is_on_map)

// These hear a finger before the element under it does, and even if that has been removed.
task follow_fingers {
  window.on_pointerdown(event => note_landing(event), capture: true)
  window.on_pointermove(event => note_move(event), capture: true)
  window.on_pointerup(event => note_lift(event), capture: true)
  window.on_pointercancel(event => note_lift(event), capture: true)
}

fn note_landing(event: browser.PointerEvent) {
  if event.pointer_type != "touch" { return }

  // No other finger is down, so one whose lifting was missed can't stop every later drag.
  if event.is_primary { @touching.clear() }

  // This is a landing from `hand_over`.
  if @touching.has(event.pointer_id) { return }
  @touching[event.pointer_id] = Finger {
    x: event.client_x,
    y: event.client_y,
    is_on_map: is_inside(event, "#sea, .map button"),
    is_heard: is_inside(event, "#sea") and not is_inside(event, ".mooring"),
  }

  if not @is_pinching { return }
  drag.cancel()
  for id, edit finger in @touching {
    if not finger.is_heard { hand_over(id, finger.x, finger.y) }
    finger.is_heard = true
  }
}

fn note_move(event: browser.PointerEvent) {
  if edit @touching.get(event.pointer_id) is some(finger) {
    (finger.x, finger.y) = (event.client_x, event.client_y)
  }
}

fn note_lift(event: browser.PointerEvent) { _ = @touching.swap_remove(event.pointer_id) }

// Makes it seem to Zoomable that this finger has just landed on open water.
action hand_over(id: Int, x: F64, y: F64) {
  overlap if running

  sea = document.get_element_by_id("sea") else panic("the map is always drawn")

  // Otherwise its moves would still go to the element that it landed on. This fails if it has gone.
  sea.set_pointer_capture(id) catch _ { return }
  landing = browser.PointerEvent(
    "pointerdown",
    bubbles: true,
    pointer_type: "touch",
    pointer_id: id,
    client_x: x,
    client_y: y,
  )

  _ = await sea.dispatch_event(landing)
}

fn is_inside(event: Event, selector: Str) -> Bool {
  event.target_element?.closest(selector) is not none
}
