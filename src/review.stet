// The library's front door: a hotel's band and its route to the next star, in one call.
import json { Json }
import time
import ./area { Area }
import ./assessment { Assessment, assess }
import ./hotel { Hotel }
import ./plan { Proposal, propose }
import ./scheme { Name, Scheme }
import ./upgrade { Cost, Estimate, Work }

pub data Review {
  assessment: Assessment,
  budget: Cost?,
  proposal: Proposal,
  unusable_estimates: List<Unusable>,
}

pub Review is Json

// An estimate that no plan can use. It's reported, since a slip in one hides a cheaper route.
pub data Unusable { work: Work, facility: Name, room_type: Name?, reason: Reason }

pub table Reason | explanation: Str {
  not_in_scheme  | "the scheme doesn't know it"
  wrong_scope    | "it's for the whole hotel and assessed by room, or the reverse"
  already_listed | "it's listed there already, so verify or extend it instead"
  not_listed     | "it isn't listed there, and there's no estimate to install it"
}

pub fn review(scheme: Scheme, hotel: Hotel, day: time.Date, budget: Cost? = none) -> Review {
  claim result.assessment == assess(scheme, hotel, day)
  claim result.proposal == propose(scheme, hotel, day, budget)

  var unusable_estimates = List<Unusable>()
  for area in hotel.areas {
    for estimate in area.estimates {
      reason = why_unusable(scheme, area, estimate) else continue
      unusable_estimates.push(Unusable {
        work: estimate.work(),
        facility: estimate.facility(),
        room_type: area.room_type,
        reason,
      })
    }
  }

  Review {
    assessment: assess(scheme, hotel, day),
    budget,
    proposal: propose(scheme, hotel, day, budget),
    unusable_estimates,
  }
}

fn why_unusable(scheme: Scheme, area: Area, estimate: Estimate) -> Reason? {
  name = estimate.facility()
  facility = scheme.facilities.get(name) else return :not_in_scheme
  if facility.scope != area.scope() { return :wrong_scope }

  free_rooms = area.rooms_without(name)
  if estimate is :install(_) {
    return if free_rooms == 0 { :already_listed } else { none }
  }

  is_offered = area.estimates.any(other => other is :install(job) and job.facility == name)
  if free_rooms == area.size and not is_offered { :not_listed } else { none }
}
