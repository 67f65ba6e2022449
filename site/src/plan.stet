// The farm that's open, its ratings in the week that's shown, and the steps that can be undone.
import storage
import extra/undo { History }
import widgets/toasts
import ./advice { suggest_swaps }
import ./cage { Letter }
import ./farm { Farm }
import ./growth { Week }
import ./mooring { Mooring }
import ./prospect
import ./sample { sample_farm }
import ./status { Status }
import ./survey { Surveyed, Verdict, rate_cages }

var history = History<Farm>.new()

// The farm as it would be if the grid that's being dragged were let go.
var draft: Farm? = none

var chosen_week: Week = 0

// Only this area keeps the last minute's saves if the browser is killed.
live saved = storage.slot("farm", sample_farm, area: :unsent, on.outside_change: forget_steps())

// Earlier releases saved here. That plan is used until there's a newer one.
live earlier = storage.slot("farm", sample_farm, on.outside_change: forget_steps())
live is_earlier = @saved.found is none and not @saved.is_unreadable

pub live saved_farm = if @is_earlier { @earlier.value } else { @saved.value }
pub live farm = @draft else @saved_farm
pub live look_ahead = @saved_farm.growth.look_ahead
pub live week: Week = min(@chosen_week, @look_ahead)

// This is only for showing. Fields show `farm`, and `change` starts from `saved_farm`. Both of
// those have today's stocks.
pub live farm_in_week = @farm.in_week(@week)
pub live verdicts = rate_cages(@farm_in_week)

// These take a survey of every week, so they don't follow a grid while it's being dragged.
live surveyed = Surveyed(@saved_farm)
pub live prospects = prospect.prospects(@surveyed)
pub live suggestions = suggest_swaps(@surveyed)

pub live is_unreadable = if @is_earlier { @earlier.is_unreadable } else { @saved.is_unreadable }
pub live can_undo = @history.can_undo()
pub live can_redo = @history.can_redo()

pub fn show_week(chosen: Week) { @chosen_week = chosen }

// A week that has been cut off doesn't come back when the look-ahead is lengthened.
task keep_shown_week {
  restart on @week

  @chosen_week = @week
}

pub fn start_from_shown_week() {
  save(@saved_farm.in_week(@week))
  @chosen_week = 0
}

pub fn status_of(verdict: Verdict) -> Status { Status.of(verdict, @farm, @week) }

// Once another tab has saved, an Undo here would erase its work.
fn forget_steps() {
  @history.clear()
  @draft = none
}

// Saves this farm, as one step for Undo.
pub fn save(take changed: Farm) {
  if changed == @saved_farm { return }
  @history.record(@saved_farm)
  store(changed)
}

// A tab that was asleep may not have heard of another's save, and mustn't write over it.
fn store(changed: Farm) {
  @draft = none
  known = copy @saved.value
  is_saved = @saved.change(newest => {
    if newest != known { return false }
    newest = copy changed
    true
  })

  if not is_saved {
    forget_steps()
    toasts.show(
      "Another tab has changed the plan, so that wasn't saved. Try it again.",
      kind: :warning,
    )
  }
}

pub fn change<E>(make_change: fn(edit Farm) fails E) fails E {
  var changed = copy @saved_farm
  make_change(edit changed)
  save(changed)
}

pub fn step_back() {
  var restored = copy @saved_farm
  if @history.undo(edit restored) { store(restored) }
}

pub fn step_forward() {
  var restored = copy @saved_farm
  if @history.redo(edit restored) { store(restored) }
}

// Shows a grid in a new place without saving it. Returns false if it can't go there.
pub fn try_mooring(letter: Letter, wanted: Mooring) -> Bool {
  var moved = copy @saved_farm
  moved.moor(letter, wanted) catch _ { return false }
  @draft = moved
  true
}

pub fn save_draft() {
  if @draft is some(moved) { save(moved) }
}

pub fn drop_draft() { @draft = none }
