// The farm that's open, its ratings, and the steps that can be undone.
import storage
import extra/undo { History }
import ./advice { suggest_swaps }
import ./cage { Letter }
import ./farm { Farm }
import ./mooring { Mooring }
import ./sample { sample_farm }
import ./survey { rate_cages }

var history = History<Farm>.new()

// The farm as it would be if the grid that's being dragged were let go.
var draft: Farm? = none

// Once another tab has saved, an Undo here would erase its work.
live saved = storage.slot("farm", sample_farm, on.outside_change: {
  @history.clear()
  @draft = none
})

pub live saved_farm = @saved.value
pub live farm = @draft else @saved_farm
pub live verdicts = rate_cages(@farm)
pub live suggestions = suggest_swaps(@saved.value)
pub live is_unreadable = @saved.is_unreadable
pub live can_undo = @history.can_undo()
pub live can_redo = @history.can_redo()

// Saves this farm, as one step for Undo.
pub fn save(take changed: Farm) {
  if changed == @saved.value { return }
  @history.record(@saved.value)
  store(changed)
}

fn store(take changed: Farm) {
  @draft = none
  @saved.set(changed)
}

pub fn change<E>(make_change: fn(edit Farm) fails E) fails E {
  var changed = copy @saved.value
  make_change(edit changed)
  save(changed)
}

pub fn step_back() {
  var restored = copy @saved.value
  if @history.undo(edit restored) { store(restored) }
}

pub fn step_forward() {
  var restored = copy @saved.value
  if @history.redo(edit restored) { store(restored) }
}

// Shows a grid in a new place without saving it. Returns false if it can't go there.
pub fn try_mooring(letter: Letter, wanted: Mooring) -> Bool {
  var moved = copy @saved.value
  moved.moor(letter, wanted) catch _ { return false }
  @draft = moved
  true
}

pub fn drop_draft() { @draft = none }
