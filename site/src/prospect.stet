// How each cage fares over the look-ahead.
import ./cage { CageId }
import ./survey { Surveyed, rate_cages }

// Each week is none if it doesn't come within the look-ahead.
pub data Prospect { cage: CageId, first_short: Size?, first_over: Size?, is_always_good: Bool }

pub fn prospects(surveyed: Surveyed) -> List<Prospect> {
  spec farm = surveyed.farm
  claim result.size == farm.cages().size
  claim every i, it in result { it.cage == farm.cages()[i].id }

  // No week in which a cage is short or over capacity comes before the one that's given for it.
  claim every it in result {
    every week in 0..=farm.growth.look_ahead {
      every verdict in rate_cages(farm.in_week(week)) {
        verdict.cage.id != it.cage
          or ((not verdict.is_at_risk() or (it.first_short is some(first) and first <= week))
            and (not farm.is_over_capacity(verdict.cage)
              or (it.first_over is some(first) and first <= week)))
      }
    }
  }

  // And it is short, or over capacity, in the week that's given.
  claim every it in result {
    if it.first_short is some(first) {
      first <= farm.growth.look_ahead and any verdict in rate_cages(farm.in_week(first)) {
        verdict.cage.id == it.cage and verdict.is_at_risk()
      }
    }
  }

  claim every it in result {
    if it.first_over is some(first) {
      first <= farm.growth.look_ahead and any verdict in rate_cages(farm.in_week(first)) {
        verdict.cage.id == it.cage and farm.is_over_capacity(verdict.cage)
      }
    }
  }

  weeks = surveyed.weeks
  surveyed.farm.cages().map(cage => Prospect {
    cage: cage.id,
    first_short: weeks.find_where(
      week => week.any(it => it.cage.id == cage.id and it.is_at_risk())
    ),
    first_over: weeks.find_where(
      week => week.any(it => it.cage.id == cage.id and surveyed.farm.is_over_capacity(it.cage))
    ),
    is_always_good: weeks.all(week => {
      week.all(it => it.cage.id != cage.id or not it.has_fish() or it.rating() == :good)
    }),
  })
}
