// Changes to the layout, which tell the person why if they're refused.
import widgets/toasts
import ./cage { Letter }
import ./farm { Misfit, max_cages }
import ./mooring { Lease, Mooring }
import ./plan
import ./selection

pub fn explain(misfit: Misfit) {
  reason: Text = match misfit {
    :outside_lease(letter) => "Grid {letter} wouldn't fit in the lease."
    :overlaps(letter) => "That would run into grid {letter}."
    :too_many_cages => "A plan can have up to {max_cages} cages."
    :no_room => "There's no room for another grid."
  }

  toasts.show(reason, kind: :warning)
}

pub fn add_grid() {
  var changed = copy plan.farm
  letter = changed.add_grid() catch misfit { return explain(misfit) }
  plan.save(changed)
  selection.show_grid(letter)
}

pub fn remove_grid(letter: Letter) {
  plan.change(it => it.remove_grid(letter))
  toasts.show("Grid {letter} was removed. Undo brings it back.")
}

pub fn change_mooring(letter: Letter, make_change: fn(edit Mooring)) {
  var wanted = copy plan.farm.grids.get(letter)?.mooring else return
  make_change(edit wanted)
  fish_before = plan.farm.fish()
  plan.change(it => it.moor(letter, it.lease.tuck_in(wanted))) catch misfit {
    return explain(misfit)
  }

  dropped = fish_before - plan.farm.fish()
  if dropped > 0 {
    toasts.show(
      "{dropped.with_commas()} fish were removed with their cages. Undo brings them back.",
      kind: :warning,
    )
  }
}

pub fn set_lease(lease: Lease) {
  plan.change(it => it.set_lease(lease)) catch misfit { explain(misfit) }
}
