// What the person is looking at. Undo or another tab can remove any of it, so each choice is
// checked against the farm as it's read.
import ./cage { CageId, Letter }
import ./farm { Swap }
import ./plan
import ./survey { worst_off }

pub table Panel | label: Str {
  swaps         | "Swaps"
  cage          | "Cage"
  grid          | "Grid"
  currents      | "Currents"
  site          | "Site"
}

pub var panel = first_panel()
var chosen_current: Size = worst_off(plan.verdicts)?.worst else 0
var chosen_cage: CageId? = worst_off(plan.verdicts)?.cage.id
var chosen_swap: Swap? = none

pub live current_index: Size = min(@chosen_current, plan.farm.currents.size - 1)
pub live current = plan.farm.currents[@current_index]

// This is none only if there are no cages.
pub live verdict =
  plan.verdicts.min_by(it => (it.cage.id != @chosen_cage, it.cage.id.grid != @chosen_cage?.grid))

pub live letter: Letter? = @verdict?.cage.id.grid

// The cage whose panel is showing, and those that the chosen current meets on its way there.
pub live open_cage: CageId? = if @panel == :cage { @verdict?.cage.id } else { none }

pub live upstream: List<CageId> = if @panel == :cage and @verdict is some(open) {
  open.readings[@current_index].upstream()
} else {
  []
}

// The suggestion that's drawn on the map, which is the first until another is pointed at.
pub live swap: Swap? = if @panel == :swaps {
  plan.suggestions.map(it => it.step.swap).min_by(it => it != @chosen_swap)
} else {
  none
}

pub fn show_swap(chosen: Swap) { @chosen_swap = chosen }
pub fn show_panel(chosen: Panel) { @panel = chosen }
pub fn show_current(index: Size) { @chosen_current = index }

pub fn show_grid(grid: Letter) {
  @panel = :grid
  if @letter != grid { @chosen_cage = CageId { grid, index: 0 } }
}

// Opens a cage, and puts its worst current on the map.
pub fn show_cage(id: CageId) {
  @panel = :cage
  @chosen_cage = id
  @chosen_current = @verdict?.worst else 0
}

// Looks at a newly opened farm as the page does when it loads.
pub fn start_over() {
  plan.show_week(0)
  if worst_off(plan.verdicts) is some(lowest) { show_cage(lowest.cage.id) }
  @panel = first_panel()
}

fn first_panel() -> Panel {
  if plan.verdicts.is_empty() { :grid } else { :swaps }
}
