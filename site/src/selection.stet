// What the person is looking at. Undo or another tab can remove any of it, so each choice is
// checked against the farm as it's read.
import ./plan
import ./survey { worst_off }

var chosen_current: Size = worst_off(plan.verdicts)?.worst else 0

pub live current_index: Size = min(@chosen_current, plan.farm.currents.size - 1)
pub live current = plan.farm.currents[@current_index]

pub fn show_current(index: Size) { @chosen_current = index }
