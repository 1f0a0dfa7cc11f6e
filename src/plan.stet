// What's proposed to a hotel that wants its next star.
import json { Json }
import time
import ./assessment { Shortfall, shortfall }
import ./hotel { Hotel }
import ./rating { Rating, earns }
import ./route { cheapest_route }
import ./scheme { Scheme }
import ./upgrade { Cost, Money, Step }

pub data Plan {
  stars: Size,             // The band that the hotel will have, which may be beyond the next one.
  holds_until: time.Date,  // After this day, evidence that the band rests on has expired.
  cost: Money,
  steps: List<Step>,
}

pub type Proposal =
  | top_band
  | affordable(Plan)
  | over_budget(Plan)        // Even this, the cheapest plan, costs too much.
  | out_of_reach(Shortfall)  // This would still be missing after every job that has an estimate.

pub Proposal is Json { tag = :member("outcome") }

// With no budget, any plan is affordable.
pub fn propose(scheme: Scheme, hotel: Hotel, day: time.Date, budget: Cost? = none) -> Proposal {
  claim (result is :top_band) == earns(Rating { scheme, hotel, day }, scheme.bands.size)

  // Carrying out a plan earns the band that it promises, which is a higher one.
  claim if result is :affordable(plan) | :over_budget(plan) {
    earns(Rating { scheme, hotel: carried_out(hotel, plan.steps, day), day }, plan.stars)
      and plan.stars > Rating { scheme, hotel, day }.stars()
  }

  // A plan's cost leaves out none of its steps, and it's affordable just when that's in the budget.
  claim if result is :affordable(plan) | :over_budget(plan) {
    plan.cost == plan.steps.sum(step => Money(step.cost))
      and (result is :over_budget(_)) == (budget is some(limit) and plan.cost > limit)
  }

  rating = Rating { scheme, hotel, day }
  next = rating.stars() + 1
  if next > scheme.bands.size { return :top_band }
  steps = cheapest_route(rating, next) else {
    at_best = carried_out(hotel, every_job(hotel), day)
    return :out_of_reach(shortfall(Rating { scheme, hotel: at_best, day }, next))
  }

  // The search only proposes. The promise comes from assessing the upgraded hotel like any other.
  upgraded = carried_out(hotel, steps, day)
  stars = Rating { scheme, hotel: upgraded, day }.stars()
  if stars < next { panic("the route doesn't reach its band") }

  holds_until = last_day_with(stars, scheme, upgraded.as_known_on(day), day)
  plan = Plan { stars, holds_until, cost: steps.sum(step => Money(step.cost)), steps }
  if budget is some(limit) and plan.cost > limit { :over_budget(plan) } else { :affordable(plan) }
}

fn carried_out(hotel: Hotel, steps: [Step], day: time.Date) -> Hotel {
  hotel.after(steps, day) catch _ { panic("the steps were planned for this hotel") }
}

// The hotel has these stars on `from`, and no evidence from later. So its band can only fall, and
// the day on which it does can be found by halving.
fn last_day_with(stars: Size, scheme: Scheme, hotel: Hotel, from: time.Date) -> time.Date {
  last_date = time.Date { year: 9999, month: 12, day: 31 }
  var kept = Int(from.day_number())
  var lost = min(kept + scheme.evidence_valid_days, last_date.day_number()) + 1
  while lost - kept > 1 {
    middle = kept + (lost - kept) / 2
    rating = Rating { scheme, hotel, day: time.Date.from_day_number(middle) }
    if rating.stars() >= stars { kept = middle } else { lost = middle }
  }

  time.Date.from_day_number(kept)
}

fn every_job(hotel: Hotel) -> List<Step> {
  var steps = List<Step>()
  for area in hotel.areas {
    for estimate in area.estimates.sorted_by(estimate => Int(estimate.work())) {
      if estimate is not :install(_) {
        steps.push(Step.new(area.room_type, estimate))
      } else if area.rooms_without(estimate.facility()) > 0 {
        steps.push(Step.new(area.room_type, estimate, area.rooms_without(estimate.facility())))
      }
    }
  }

  steps
}
