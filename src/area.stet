// One part of a hotel, and which of the facilities that are listed there count.
part proofs/area, proofs/area_gains, proofs/area_over_time

import json { Json }
import time
import ./evidence { Evidence }
import ./scheme { Facility, Name, Scope }
import ./season { Season }
import ./upgrade { Estimate, Step }

pub type Rooms = u32 where it >= 1

// The hotel says that this many of an area's rooms have a facility. Two listings of one facility
// are about different rooms.
pub data Listing { facility: Name, rooms: Rooms, open: Season, evidence: List<Evidence> }

// All that decides whether a listing of one facility counts.
pub data Terms {
  name: Name,
  facility: Facility,
  hotel_open: Season,
  day: time.Date,
  evidence_valid_days: u32,
}

pub table Flaw         | explanation: Str {
  not_in_scheme        | "the scheme doesn't know it"
  wrong_scope          | "it's listed for the hotel and assessed by room, or the reverse"
  out_of_season        | "it's closed for too much of the hotel's season"
  no_evidence          | "there's no evidence"
  weak_evidence        | "its evidence is weaker than the scheme asks"
  evidence_not_current | "its evidence has expired, or is dated in the future"
}

pub Flaw is Json

pub spec fn counts(listing: Listing, terms: Terms) -> Bool {
  listing.facility == terms.name and is_backed(listing.open, listing.evidence, terms)
}

spec fn is_backed(open: Season, items: [Evidence], terms: Terms) -> Bool {
  open.serves(terms.hotel_open, terms.facility.min_months) and is_shown(items, terms)
}

// One item is both strong enough and current.
spec fn is_shown(items: [Evidence], terms: Terms) -> Bool {
  any item in items {
    item.kind.strength >= terms.facility.evidence.strength
      and item.is_current(terms.day, terms.evidence_valid_days)
  }
}

// Why a listing of the terms' facility doesn't count. It's empty if the listing does.
pub fn Listing.flaws(self, terms: Terms) -> List<Flaw> {
  claim if @facility == terms.name { result.is_empty() == counts(self, terms) }

  var flaws = List<Flaw>()
  if not @open.serves(terms.hotel_open, terms.facility.min_months) { flaws.push(:out_of_season) }
  if @evidence_flaw(terms) is some(flaw) { flaws.push(flaw) }
  flaws
}

// One item has to be both strong enough and current, so a new photo doesn't renew an old
// inspection.
fn Listing.evidence_flaw(self, terms: Terms) -> Flaw? {
  if @evidence.is_empty() { return :no_evidence }
  var flaw = Flaw.weak_evidence
  for item in @evidence {
    if not item.is_at_least(terms.facility.evidence) { continue }
    if item.is_current(terms.day, terms.evidence_valid_days) { return none }
    flaw = :evidence_not_current
  }

  flaw
}

// A room type, or the hotel as a whole, which has no `room_type` and is treated as a single room.
pub type Area {
  pub readonly room_type: Name?,
  pub readonly size: Rooms,
  pub readonly listings: List<Listing> = [],
  pub readonly estimates: List<Estimate>,
}
  // No room is listed twice for one facility.
  claim every name: Text { rooms_listed(@listings, name) <= @size }

pub spec fn rooms_listed(listings: [Listing], name: Text) -> Int {
  listings.sum(listing => if listing.facility == name { Int(listing.rooms) } else { 0 })
}

pub spec fn rooms_counted(area: Area, terms: Terms) -> Int {
  area.listings.sum(listing => if counts(listing, terms) { Int(listing.rooms) } else { 0 })
}

pub data ListedTooOften { room_type: Name?, facility: Name }

pub ListedTooOften is Shown {
  fn text(self) -> Text {
    room_type = @room_type else return "\"{@facility}\" is listed twice for the whole hotel"
    "\"{@facility}\" is listed in more rooms than \"{room_type}\" has"
  }
}

pub fn Area.whole_hotel(take estimates: List<Estimate> = []) -> Area {
  Area { room_type: none, size: 1, estimates }
}

pub fn Area.of_rooms(
  take room_type: Name,
  size: Rooms,
  take estimates: List<Estimate> = [],
) -> Area {
  Area { room_type, size, estimates }
}

pub fn Area.scope(self) -> Scope {
  claim (result == :rooms) == (@room_type is not none)

  if @room_type is none { :hotel } else { :rooms }
}

// The rooms that the hotel doesn't say have this facility.
pub fn Area.rooms_without(self, facility: Name) -> u32 {
  claim result == @size - rooms_listed(@listings, facility)

  listed =
    @listings.sum(listing => if listing.facility == facility { Int(listing.rooms) } else { 0 })
  u32(@size - listed)
}

pub fn Area.add(edit self, take listing: Listing) {
  claim fails == (rooms_listed(old @listings, listing.facility) + listing.rooms > @size)
  claim @listings == if succeeds { old @listings + [listing] } else { old @listings }
  claim is_same_place(self, old self)

  if listing.rooms > @rooms_without(listing.facility) {
    fail ListedTooOften { room_type: @room_type, facility: listing.facility }
  }

  @listings.push(listing)
}

// The rooms in which the terms' facility counts.
pub fn Area.covered(self, terms: Terms) -> u32 {
  claim result == rooms_counted(self, terms)
  claim result <= @size

  var covered: u32 = 0
  for at, listing in @listings {
    invariant covered <= rooms_listed(@listings[..at], terms.name)

    if listing.facility == terms.name and listing.flaws(terms).is_empty() {
      covered += listing.rooms
    }
  }

  covered
}

// A copy with just one facility's listings and estimates, which is cheap to try jobs on.
pub fn Area.only(self, facility: Name) -> Area {
  claim is_part_for(facility, result, self)

  Area {
    room_type: @room_type,
    size: @size,
    listings: @listings.filter(listing => listing.facility == facility),
    estimates: @estimates.filter(estimate => estimate.facility() == facility),
  }
}

// All the work that has an estimate here, in the order in which it's done, and in every free room.
pub fn Area.every_job(self) -> List<Step> {
  var steps = List<Step>()
  for estimate in @estimates.sorted_by(estimate => Int(estimate.work())) {
    if estimate is not :install(_) {
      steps.push(Step.new(@room_type, estimate))
    } else if @rooms_without(estimate.facility()) > 0 {
      steps.push(Step.new(@room_type, estimate, @rooms_without(estimate.facility())))
    }
  }

  steps
}

// Only their listings differ.
pub spec fn is_same_place(a: Area, b: Area) -> Bool {
  a.room_type == b.room_type and a.size == b.size and a.estimates == b.estimates
}

// One listing of a facility, for claims, in which its list of evidence can be of any size.
pub spec data Listed { rooms: u32, open: Season, evidence: List<Evidence> }

pub spec fn listed(listings: [Listing], name: Name) -> [Listed] {
  listings
    .filter(listing => listing.facility == name)
    .map(listing => Listed { rooms: listing.rooms, open: listing.open, evidence: listing.evidence })
}

// A job gives its facility the rooms, the months or the evidence that it offers, and nothing more.
spec fn after_step(before: [Listed], step: Step, day: time.Date) -> [Listed] {
  match step.estimate {
    :install(job) => {
      item = Evidence { kind: job.evidence, date: day }
      before + [Listed { rooms: step.new_rooms, open: job.open, evidence: [item] }]
    }
    :extend(job) => before.map(each => Listed { ..each, open: each.open.union(job.open) })
    :verify(job) => {
      item = Evidence { kind: job.evidence, date: day }
      before.map(each => Listed { ..each, evidence: each.evidence + [item] })
    }
  }
}

pub spec fn is_for(step: Step, room_type: Name?, name: Name) -> Bool {
  step.room_type == room_type and step.estimate.facility() == name
}

// What an area will list for a facility, once the steps that are for it there are done in order.
pub spec fn after_steps(area: Area, name: Name, steps: [Step], day: time.Date) -> [Listed] {
  last = steps.last() else return listed(area.listings, name)
  before = after_steps(area, name, steps[..steps.size - 1], day)
  if is_for(last, area.room_type, name) { after_step(before, last, day) } else { before }
}

pub spec fn is_upgraded_area(after: Area, before: Area, steps: [Step], day: time.Date) -> Bool {
  is_same_place(after, before) and every name: Name {
    listed(after.listings, name) == after_steps(before, name, steps, day)
  }
}

pub spec fn rooms_added(steps: [Step], room_type: Name?, name: Name) -> Int {
  claim result >= 0

  steps.sum(step => if is_for(step, room_type, name) { Int(step.new_rooms) } else { 0 })
}

// The steps install nothing in more of the area's rooms than are without it.
pub spec fn has_rooms_for(area: Area, steps: [Step]) -> Bool {
  every name: Name {
    rooms_listed(area.listings, name) + rooms_added(steps, area.room_type, name) <= area.size
  }
}

// Records a job as done on `day`.
pub fn Area.carry_out(edit self, step: Step, day: time.Date) {
  spec facility = step.estimate.facility()

  claim fails == (rooms_listed(old @listings, facility) + step.new_rooms > @size)
  claim is_same_place(self, old self)
  claim every name: Name {
    before = listed(old @listings, name)
    listed(@listings, name)
      == if succeeds and name == facility { after_step(before, step, day) } else { before }
  }

  match step.estimate {
    :install(job) => @add(Listing {
      facility: job.facility,
      rooms: step.new_rooms,
      open: job.open,
      evidence: [Evidence { kind: job.evidence, date: day }],
    })
    :extend(job) => for edit listing in @listings {
      if listing.facility == job.facility { listing.open = listing.open.union(job.open) }
    }
    :verify(job) => for edit listing in @listings {
      if listing.facility == job.facility {
        listing.evidence.push(Evidence { kind: job.evidence, date: day })
      }
    }
  }

  spec was = old @listings

  prove every name: Name {
    listed(@listings, name)
      == if name == facility { after_step(listed(was, name), step, day) } else { listed(was, name) }
  } by {
    if step.estimate is not :install(_) { all_mended(was, @listings, step, day, name) }
  }
}

// `known` is the area without its evidence from after `day`.
pub spec fn is_known_area(known: Area, area: Area, day: time.Date) -> Bool {
  is_same_place(known, area)
    and known.listings.size == area.listings.size
    and every at, listing in area.listings { is_known_listing(known.listings[at], listing, day) }
}

spec fn is_known_listing(known: Listing, listing: Listing, day: time.Date) -> Bool {
  known.facility == listing.facility
    and known.rooms == listing.rooms
    and known.open == listing.open
    and known.evidence == listing.evidence.filter(item => item.date <= day)
}

pub fn Area.forget_evidence_after(edit self, day: time.Date) {
  claim is_known_area(self, old self, day)

  for edit listing in @listings { listing.evidence.retain(item => item.date <= day) }
}
