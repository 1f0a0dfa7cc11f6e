// A hotel's band and its route to the next star, in one call.
import json { Json }
import time
import ./area { Area }
import ./assessment { Assessment, assess }
import ./hotel { Hotel }
import ./plan { Proposal, propose }
import ./rating { Rating }
import ./scheme { Name, Scheme }
import ./upgrade { Cost, Estimate, Step, Work }

pub data Review {
  assessment: Assessment,
  budget: Cost?,
  proposal: Proposal,
  unusable_estimates: List<Unusable>,
}

pub Review is Json

// An estimate that no plan can use. It's reported, since a slip in one hides a cheaper route.
pub data Unusable { work: Work, facility: Name, room_type: Name?, reason: Reason }

pub table Reason | explanation: Str {
  not_in_scheme  | "the scheme doesn't know it"
  wrong_scope    | "it's for the whole hotel and assessed by room, or the reverse"
  already_listed | "it's listed there already, so verify or extend it instead"
  not_listed     | "it isn't listed there, and there's no estimate to install it"
  out_of_season  | "with all the estimated work, it would be closed for too much of the season"
  lacks_evidence | "with all the estimated work, its evidence wouldn't satisfy the scheme"
}

pub fn review(scheme: Scheme, hotel: Hotel, day: time.Date, budget: Cost? = none) -> Review {
  claim result.assessment == assess(scheme, hotel, day)
  claim result.proposal == propose(scheme, hotel, day, budget) and result.budget == budget

  var unusable_estimates = List<Unusable>()
  for area in hotel.areas {
    for estimate in area.estimates {
      reason = why_unusable(Rating { scheme, hotel, day }, area, estimate) else continue
      unusable_estimates.push(Unusable {
        work: estimate.work(),
        facility: estimate.facility(),
        room_type: area.room_type,
        reason,
      })
    }
  }

  Review {
    assessment: assess(scheme, hotel, day),
    budget,
    proposal: propose(scheme, hotel, day, budget),
    unusable_estimates,
  }
}

// None if the job could make more rooms count, or if they'd all count without it.
fn why_unusable(rating: Rating, area: Area, estimate: Estimate) -> Reason? {
  terms = rating.terms(estimate.facility()) else return :not_in_scheme
  if terms.facility.scope != area.scope() { return :wrong_scope }
  if estimate is :install(_) and area.rooms_without(terms.name) == 0 { return :already_listed }

  // No job stands in for another kind, so one that adds nothing to all the rest never helps.
  relevant = area.only(terms.name)
  jobs = relevant.every_job()
  at_best = after_work(copy relevant, jobs, rating.day)
  without_it = after_work(relevant, jobs.filter(job => job.estimate != estimate), rating.day)
  if at_best.listings.is_empty() { return :not_listed }
  if at_best.covered(terms) > without_it.covered(terms) { return none }

  // New rooms are listed last, so an installation is judged by its own.
  flaw = try at_best.listings.flat_map(listing => listing.flaws(terms)).last()
  if flaw is :out_of_season { :out_of_season } else { :lacks_evidence }
}

fn after_work(take area: Area, steps: [Step], day: time.Date) -> Area {
  for step in steps {
    area.carry_out(step, day) catch _ { panic("only free rooms are fitted") }
  }

  area
}
