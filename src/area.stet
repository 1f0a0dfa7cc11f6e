// One part of a hotel, and which of the facilities that are listed there count.
import json { Json }
import time
import ./evidence { Evidence }
import ./scheme { Facility, Name, Scope }
import ./season { Season }
import ./upgrade { Estimate, Step }

pub type Rooms = u32 where it >= 1

// The hotel says that this many of an area's rooms have a facility. Two listings of one facility
// are about different rooms.
pub data Listing { facility: Name, rooms: Rooms, open: Season, evidence: List<Evidence> }

// All that decides whether a listing of one facility counts.
pub data Terms {
  name: Name,
  facility: Facility,
  hotel_open: Season,
  day: time.Date,
  evidence_valid_days: u32,
}

pub table Flaw         | explanation: Str {
  not_in_scheme        | "the scheme doesn't know it"
  wrong_scope          | "it's listed for the hotel and assessed by room, or the reverse"
  out_of_season        | "it's closed for too much of the hotel's season"
  no_evidence          | "there's no evidence"
  weak_evidence        | "its evidence is weaker than the scheme asks"
  evidence_not_current | "its evidence has expired, or is dated in the future"
}

pub Flaw is Json

pub spec fn counts(listing: Listing, terms: Terms) -> Bool {
  listing.facility == terms.name
    and listing.open.serves(terms.hotel_open, terms.facility.min_months)
    and any item in listing.evidence {
      item.kind.strength >= terms.facility.evidence.strength
        and item.is_current(terms.day, terms.evidence_valid_days)
    }
}

// Why a listing of the terms' facility doesn't count. It's empty if the listing does.
pub fn Listing.flaws(self, terms: Terms) -> List<Flaw> {
  claim if @facility == terms.name { result.is_empty() == counts(self, terms) }

  var flaws = List<Flaw>()
  if not @open.serves(terms.hotel_open, terms.facility.min_months) { flaws.push(:out_of_season) }
  if @evidence_flaw(terms) is some(flaw) { flaws.push(flaw) }
  flaws
}

// One item has to be both strong enough and current, so a new photo doesn't renew an old
// inspection.
fn Listing.evidence_flaw(self, terms: Terms) -> Flaw? {
  if @evidence.is_empty() { return :no_evidence }
  var flaw = Flaw.weak_evidence
  for item in @evidence {
    if not item.is_at_least(terms.facility.evidence) { continue }
    if item.is_current(terms.day, terms.evidence_valid_days) { return none }
    flaw = :evidence_not_current
  }

  flaw
}

// A room type, or the hotel as a whole, which has no `room_type` and is treated as a single room.
pub type Area {
  pub readonly room_type: Name?,
  pub readonly size: Rooms,
  pub readonly listings: List<Listing> = [],
  pub readonly estimates: List<Estimate>,
}
  // No room is listed twice for one facility.
  claim every name: Text { rooms_listed(@listings, name) <= @size }

spec fn rooms_listed(listings: [Listing], name: Text) -> Int {
  listings.sum(listing => if listing.facility == name { Int(listing.rooms) } else { 0 })
}

pub spec fn rooms_counted(area: Area, terms: Terms) -> Int {
  area.listings.sum(listing => if counts(listing, terms) { Int(listing.rooms) } else { 0 })
}

pub data ListedTooOften { room_type: Name?, facility: Name }

pub ListedTooOften is Shown {
  fn text(self) -> Text {
    room_type = @room_type else return "\"{@facility}\" is listed twice for the whole hotel"
    "\"{@facility}\" is listed in more rooms than \"{room_type}\" has"
  }
}

pub fn Area.whole_hotel(take estimates: List<Estimate> = []) -> Area {
  Area { room_type: none, size: 1, estimates }
}

pub fn Area.of_rooms(
  take room_type: Name,
  size: Rooms,
  take estimates: List<Estimate> = [],
) -> Area {
  Area { room_type, size, estimates }
}

pub fn Area.scope(self) -> Scope {
  if @room_type is none { :hotel } else { :rooms }
}

// The rooms that the hotel doesn't say have this facility.
pub fn Area.rooms_without(self, facility: Name) -> u32 {
  claim result == @size - rooms_listed(@listings, facility)

  listed =
    @listings.sum(listing => if listing.facility == facility { Int(listing.rooms) } else { 0 })
  u32(@size - listed)
}

pub fn Area.add(edit self, take listing: Listing) {
  if listing.rooms > @rooms_without(listing.facility) {
    fail ListedTooOften { room_type: @room_type, facility: listing.facility }
  }

  @listings.push(listing)
}

// The rooms in which the terms' facility counts.
pub fn Area.covered(self, terms: Terms) -> u32 {
  claim result == rooms_counted(self, terms)
  claim result <= @size

  var covered: u32 = 0
  for at, listing in @listings {
    invariant covered <= rooms_listed(@listings[..at], terms.name)

    if listing.facility == terms.name and listing.flaws(terms).is_empty() {
      covered += listing.rooms
    }
  }

  covered
}

// A copy with just one facility's listings and estimates, which is cheap to try jobs on.
pub fn Area.only(self, facility: Name) -> Area {
  Area {
    room_type: @room_type,
    size: @size,
    listings: @listings.filter(listing => listing.facility == facility),
    estimates: @estimates.filter(estimate => estimate.facility() == facility),
  }
}

// Records a job as done on `day`. It only adds rooms, months or evidence, so it never costs a star.
pub fn Area.carry_out(edit self, step: Step, day: time.Date) {
  match step.estimate {
    :install(job) => @add(Listing {
      facility: job.facility,
      rooms: step.new_rooms,
      open: job.open,
      evidence: [Evidence { kind: job.evidence, date: day }],
    })
    :extend(job) => for edit listing in @listings {
      if listing.facility == job.facility { listing.open = listing.open.union(job.open) }
    }
    :verify(job) => for edit listing in @listings {
      if listing.facility == job.facility {
        listing.evidence.push(Evidence { kind: job.evidence, date: day })
      }
    }
  }
}

pub fn Area.forget_evidence_after(edit self, day: time.Date) {
  for edit listing in @listings { listing.evidence.retain(item => item.date <= day) }
}
