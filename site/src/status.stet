// What the page calls a cage in the week that's shown. Only a cage with fish has a rating.
import ./farm { Farm }
import ./growth { Week }
import ./survey { Rating, Verdict }

pub type Status = rated(Rating) | harvested | empty

// `verdict` is from a survey of `week`, which can't tell a harvested cage from an empty one.
pub fn Status.of(verdict: Verdict, today: Farm, week: Week) -> Status {
  if verdict.has_fish() { return :rated(verdict.rating()) }
  is_harvested = today.stock_in(verdict.cage.id)?.is_harvested(week) else false
  if is_harvested { :harvested } else { :empty }
}

pub fn Status.rating(self) -> Rating? {
  if self is :rated(rating) { rating } else { none }
}

pub fn Status.label(self) -> Str {
  match self {
    :rated(rating) => rating.label
    :harvested => "Harvested"
    :empty => "Empty"
  }
}
