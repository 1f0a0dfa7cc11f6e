// What's proposed to a hotel that wants its next star.
part proofs/plan

import json { Json }
import time
import ./assessment { Shortfall, is_shortfall, shortfall }
import ./hotel { Hotel, can_do, is_upgraded }
import ./rating { Rating, earns, reaches }
import ./route { cheapest_route }
import ./scheme { Scheme }
import ./upgrade { Cost, Money, Step }

pub data Plan {
  stars: Size,             // The band that the hotel will have, which may be beyond the next one.
  holds_until: time.Date,  // After this day, evidence that the band rests on has expired.
  cost: Money,
  steps: List<Step>,
}

pub type Proposal =
  | top_band
  | affordable(Plan)
  | over_budget(Plan)        // Even this, the cheapest plan, costs too much.
  | out_of_reach(Shortfall)  // This would still be missing after every job that has an estimate.

pub Proposal is Json { tag = :member("outcome") }

// With no budget, any plan is affordable.
pub fn propose(scheme: Scheme, hotel: Hotel, day: time.Date, budget: Cost? = none) -> Proposal {
  claim (result is :top_band) == earns(Rating { scheme, hotel, day }, scheme.bands.size)

  // A plan has only jobs that the hotel has estimates for, and fits only rooms that are free.
  claim if result is :affordable(plan) | :over_budget(plan) { can_do(hotel, plan.steps) }

  // Carrying out a plan earns the band that it promises, which is a higher one.
  claim if result is :affordable(plan) | :over_budget(plan) {
    earns(Rating { scheme, hotel: carried_out(hotel, plan.steps, day), day }, plan.stars)
      and plan.stars > Rating { scheme, hotel, day }.stars()
  }

  // The promise holds until the plan's last day, and on today's evidence, no longer.
  claim if result is :affordable(plan) | :over_budget(plan) {
    known = carried_out(hotel, plan.steps, day).as_known_on(day)
    day <= plan.holds_until
      and holds_through(scheme, hotel, plan, day)
      and lapses_after(scheme, known, plan)
  }

  // A plan's cost leaves out none of its steps, and it's affordable just when that's in the budget.
  claim if result is :affordable(plan) | :over_budget(plan) {
    plan.cost == plan.steps.sum(step => Money(step.cost))
      and (result is :over_budget(_)) == (budget is some(limit) and plan.cost > limit)
  }

  // What's called out of reach is the next star, with what the hotel lacks after `every_job`.
  claim if result is :out_of_reach(left) {
    at_best = carried_out(hotel, every_job(hotel), day)
    earns(Rating { scheme, hotel, day }, left.stars - 1)
      and is_shortfall(Rating { scheme, hotel: at_best, day }, left)
  }

  // A hotel is never told to give up on a star that all of that work would earn it.
  claim if result is :out_of_reach(left) {
    not reaches(
      Rating { scheme, hotel: carried_out(hotel, every_job(hotel), day), day },
      left.stars,
    )
  }

  rating = Rating { scheme, hotel, day }
  next = rating.stars() + 1
  if next > scheme.bands.size { return :top_band }
  steps = cheapest_route(rating, next) else {
    all_done = carried_out(hotel, every_job(hotel), day)
    at_best = Rating { scheme, hotel: all_done, day }
    if at_best.stars() >= next { panic("the search finds a route whenever there is one") }
    return :out_of_reach(shortfall(at_best, next))
  }

  // So the panic in `carried_out` isn't what makes a plan's claims true.
  prove can_do(hotel, steps)

  // The route may earn more than the next star, so the upgraded hotel is assessed like any other.
  upgraded = carried_out(hotel, steps, day)
  stars = Rating { scheme, hotel: upgraded, day }.stars()

  spec finished = upgraded
  known = upgraded.as_known_on(day)
  holds_until = last_day_with(stars, scheme, known, day)
  plan = Plan { stars, holds_until, cost: steps.sum(step => Money(step.cost)), steps }
  proof last_day_is_right(rating, plan, finished, known)
  if budget is some(limit) and plan.cost > limit { :over_budget(plan) } else { :affordable(plan) }
}

// Whenever the work is done and the hotel is then assessed, up to the last day, it has its stars.
spec fn holds_through(scheme: Scheme, hotel: Hotel, plan: Plan, from: time.Date) -> Bool {
  every work_day: time.Date {
    every day: time.Date {
      every upgraded: Hotel {
        if from <= work_day
            and work_day <= day
            and day <= plan.holds_until
            and is_upgraded(upgraded, hotel, plan.steps, work_day) {
          reaches(Rating { scheme, hotel: upgraded, day }, plan.stars)
        }
      }
    }
  }
}

spec fn lapses_after(scheme: Scheme, hotel: Hotel, plan: Plan) -> Bool {
  every day: time.Date {
    day <= plan.holds_until or not reaches(Rating { scheme, hotel, day }, plan.stars)
  }
}

fn carried_out(hotel: Hotel, steps: [Step], day: time.Date) -> Hotel {
  claim is_upgraded(result, hotel, steps, day)

  hotel.after(steps, day) catch _ { panic("the steps were planned for this hotel") }
}

// The hotel has these stars on `from`, and no evidence from later. So its band can only fall, and
// the day on which it does can be found by halving.
fn last_day_with(stars: Size, scheme: Scheme, hotel: Hotel, from: time.Date) -> time.Date {
  claim is_turning_day(stars, scheme, hotel, from, result.day_number())

  last_date = time.Date { year: 9999, month: 12, day: 31 }
  var kept = Int(from.day_number())
  var lost = min(kept + scheme.evidence_valid_days, last_date.day_number()) + 1
  spec end = lost
  while lost - kept > 1 {
    invariant from.day_number() <= kept < lost <= end
    invariant kept == from.day_number() or reaches_on(stars, scheme, hotel, kept)
    invariant lost == end or not reaches_on(stars, scheme, hotel, lost)

    middle = kept + (lost - kept) / 2
    rating = Rating { scheme, hotel, day: time.Date.from_day_number(middle) }
    if rating.stars() >= stars { kept = middle } else { lost = middle }
  }

  time.Date.from_day_number(kept)
}

fn every_job(hotel: Hotel) -> List<Step> { hotel.areas.flat_map(area => area.every_job()) }
