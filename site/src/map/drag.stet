// Moving and turning a grid with a pointer. Nothing is saved until it's let go.
import page
import ../cage { CageId, Letter }
import ../geometry { Point }
import ../mooring { Mooring }
import ../panels/field { leave_field }
import ../plan
import ../selection
import ./frame { Frame }

// A press that moves fewer pixels than this is a click.
const slack = 4.0

pub type Grip = cage(CageId) | ropes | handle

// `origin` is where the press began, in pixels.
type Hold { letter: Letter, grip: Grip, pointer: Int, origin: Point, has_moved: Bool = false }

var hold: Hold? = none

// Where the pointer would put the grid, if it can't go there.
pub var blocked: Mooring? = none

live letters = plan.saved_farm.grids.keys()

// A grid that's removed while it's held, as by Undo, never hears the pointer let go.
task end_orphaned_drag {
  restart on @letters

  cancel()
}

pub fn grab(letter: Letter, grip: Grip, event: PointerEvent) {
  if event.button != 0 or @hold is not none { return }
  leave_field()
  @hold = Hold { letter, grip, pointer: event.id, origin: pixel_of(event) }
}

pub fn follow(event: PointerEvent) {
  held = @hold else return
  moved = pixel_of(event) - held.origin
  if event.id != held.pointer or (not held.has_moved and moved.x.hypot(moved.y) < slack) { return }
  @hold = Hold { ..held, has_moved: true }
  wanted = wanted_mooring(held, pixel_of(event)) else return cancel()
  @blocked = if plan.try_mooring(held.letter, wanted) { none } else { wanted }
}

pub fn release(event: PointerEvent) {
  held = @hold else return
  if event.id != held.pointer { return }
  plan.save_draft()
  cancel()
  match held.grip {
    :cage(id) if not held.has_moved => selection.show_cage(id)
    else => selection.show_grid(held.letter)
  }
}

// Lets go of any grid, which goes back to where it's saved.
pub fn cancel() {
  @hold = none
  @blocked = none
  plan.drop_draft()
}

fn wanted_mooring(held: Hold, pixel: Point) -> Mooring? {
  lease = plan.saved_farm.lease
  start = try plan.saved_farm.grids.get(held.letter)?.mooring
  center = start.outline().center
  now = try point_under(pixel)
  if held.grip is :handle {
    degrees = (now - center).bearing().round().to_int_clamped(-180, 180)
    return lease.tuck_in(Mooring { ..start, heading: degrees.floor_mod(360) })
  }

  lease.place(start, center + now - (try point_under(held.origin)))
}

fn pixel_of(event: PointerEvent) -> Point { Point { x: event.client_x, y: event.client_y } }

fn point_under(pixel: Point) -> Point? {
  box = try page.rect("#sea")
  shown = Frame.around(plan.farm.lease)
  scale = shown.width / box.width
  Point { x: shown.left() + (pixel.x - box.x) * scale, y: -shown.top() - (pixel.y - box.y) * scale }
}
