// A swap that has been made on paper, with the figures that its card gives.
import ./cage { CageId }
import ./farm { Farm, Swap }
import ./setback { Shift, end_as }
import ./survey { rate, rate_cages }

// `after` is the farm once this swap and any before it have been made, and `weeks` has what this
// one does to each stock in each week.
pub type Step { pub readonly swap: Swap, pub readonly after: Farm, weeks: List<List<Shift>> }
  claim are_figures_of(@weeks, @after)

pub fn Step.new(swap: Swap, take after: Farm, take weeks: List<List<Shift>>) -> Step {
  proved require are_figures_of(weeks, after)
  claim result.swap == swap and identical(result.after, after)

  Step { swap, after, weeks }
}

pub spec fn are_figures_of(weeks: [List<Shift>], farm: Farm) -> Bool {
  weeks.size == farm.growth.look_ahead + 1 and every week, shifts in weeks {
    farm.in_week(week) returns _
      and rate_cages(farm.in_week(week)) returns _
      and end_as(shifts, week, rate_cages(farm.in_week(week)))
  }
}

// The lowest stock after this swap, in the first week that it's so low.
pub fn Step.lowest(self) -> Shift? {
  // The plan that the swap leaves has this figure in this week.
  claim if result is some(lowest) {
    lowest.week <= @after.growth.look_ahead and any it in rate_cages(@after.in_week(lowest.week)) {
      it.has_fish() and it.oxygen() == lowest.now
    }
  }

  // None of its fish ever have less, or as little any sooner.
  claim every week in 0..=@after.growth.look_ahead {
    every it in rate_cages(@after.in_week(week)) {
      not it.has_fish()
        or (result is some(lowest)
          and (lowest.now < it.oxygen() or (lowest.now == it.oxygen() and lowest.week <= week)))
    }
  }

  @weeks.flat_map(shifts => shifts).min_by(it => (it.now, it.week))
}

// How many cages are short in some week, after this swap.
pub fn Step.ever_short(self) -> Size {
  claim result == @after.cages().count(cage => is_ever_short(@after, cage.id))

  cages = @after.cages()
  proof count_same(cages, cage => @leaves_short(cage.id), cage => is_ever_short(@after, cage.id))
  cages.count(cage => @leaves_short(cage.id))
}

fn Step.leaves_short(self, id: CageId) -> Bool {
  claim result == is_ever_short(@after, id)

  @weeks.any(week => week.any(it => it.cage == id and rate(it.now) is :critical | :low))
}

spec fn is_ever_short(farm: Farm, id: CageId) -> Bool {
  any week in 0..=farm.growth.look_ahead {
    any it in rate_cages(farm.in_week(week)) { it.cage.id == id and it.is_at_risk() }
  }
}

// Each stock that this swap leaves newly Low, in the first week that it does.
pub fn Step.setbacks(self) -> List<Shift> {
  var found = List<Shift>()
  for shift in @weeks.flat_map(shifts => shifts) {
    if shift.is_setback() and not found.any(it => it.cage == shift.cage) { found.push(shift) }
  }

  found
}
