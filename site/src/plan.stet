// The farm that's open, its ratings, and the steps that can be undone.
import storage
import extra/undo { History }
import ./advice { suggest_swaps }
import ./farm { Farm }
import ./sample { sample_farm }
import ./survey { rate_cages }

var history = History<Farm>.new()

// Once another tab has saved, an Undo here would erase its work.
live saved = storage.slot("farm", sample_farm, on.outside_change: @history.clear())

pub live farm = @saved.value
pub live verdicts = rate_cages(@farm)
pub live suggestions = suggest_swaps(@saved.value)
pub live can_undo = @history.can_undo()
pub live can_redo = @history.can_redo()

// Saves this farm, as one step for Undo.
pub fn save(changed: Farm) {
  if changed == @saved.value { return }
  @history.record(@saved.value)
  @saved.set(changed)
}

pub fn change<E>(make_change: fn(edit Farm) fails E) fails E {
  var changed = copy @saved.value
  make_change(edit changed)
  save(changed)
}

pub fn step_back() {
  var restored = copy @saved.value
  if @history.undo(edit restored) { @saved.set(restored) }
}

pub fn step_forward() {
  var restored = copy @saved.value
  if @history.redo(edit restored) { @saved.set(restored) }
}
