// A hotel's inventory, and the share of its rooms that each facility covers.
part proofs/hotel, proofs/hotel_gains

import json { Json }
import time
import ./area {
  Area, ListedTooOften, Listing, Rooms, Terms, has_rooms_for, is_known_area, is_same_place,
  is_upgraded_area, rooms_counted, upgraded_rooms,
}
import ./evidence { Evidence }
import ./scheme { Name, Scope }
import ./season { Season, all_year }
import ./share { Share }
import ./upgrade { Estimate, Money, Step, Work }

// A facility as the hotel describes it. Without `rooms`, it's in every room of its type.
pub data Entry {
  name: Name,
  rooms: Rooms? = none,
  open: Season = all_year,
  evidence: List<Evidence> = [],
}

// A null is a count that nobody knows, which mustn't pass for every room.
pub Entry is Json { null_is_none = false }

pub data RoomType {
  name: Name,
  rooms: Rooms,
  facilities: List<Entry> = [],
  estimates: List<Estimate> = [],
}

// A hotel as staff write it, before its parts are checked against each other.
pub data Inventory is Json {
  name: Name,
  open: Season = all_year,
  facilities: List<Entry> = [],
  estimates: List<Estimate> = [],
  room_types: List<RoomType>,
}

pub type Hotel {
  pub readonly name: Name,
  pub readonly open: Season,
  internal readonly areas: List<Area>,
}
  // A step names its area by its room type, so that has to tell them apart.
  claim are_distinct(@areas)

spec fn are_distinct(areas: [Area]) -> Bool {
  every later in 0..areas.size {
    every at in 0..later { areas[at].room_type != areas[later].room_type }
  }
}

pub type Problem =
  | no_rooms
  | too_many_rooms
  | repeated_room_type(Name)
  | rooms_of_hotel_facility(Name)
  | repeated_estimate(Work, Name)
  | estimates_too_large

pub Problem is Shown {
  fn text(self) -> Text {
    match self {
      :no_rooms => "the hotel has no rooms"
      :too_many_rooms => "the hotel has more than {u32.max_value()} rooms"
      :repeated_room_type(name) => "two room types are called \"{name}\""
      :rooms_of_hotel_facility(name) =>
        "\"{name}\" is listed for the whole hotel, so it can't go by rooms"
      :repeated_estimate(work, name) => "there are two estimates to {work} \"{name}\" in one place"
      :estimates_too_large => "the estimates add up to more than {Money.units(Int.max_value())}"
    }
  }
}

pub fn Hotel.new(inventory: Inventory) -> Hotel fails Problem | ListedTooOften {
  // A hotel has just what its inventory says: first for the whole of it, and then by room type.
  claim if succeeds {
    result.name == inventory.name
      and result.open == inventory.open
      and has_areas(result.areas, inventory, inventory.room_types)
  }

  if inventory.room_types.is_empty() { fail Problem.no_rooms }
  if inventory.facilities.first_where(entry => entry.rooms is not none) is some(entry) {
    fail Problem.rooms_of_hotel_facility(entry.name)
  }

  var areas: List<Area> = [furnished(Area.whole_hotel(inventory.estimates), inventory.facilities)]
  var names = Set<Name>(), rooms: u32 = 0
  for room_type in inventory.room_types {
    // `names` has every room type so far, so a repeated one is refused.
    invariant are_distinct(areas)
    invariant every past in areas {
      if past.room_type is some(name) { names.has(name) }
    }

    if not names.add(room_type.name) { fail Problem.repeated_room_type(room_type.name) }
    rooms = rooms.checked_add(room_type.rooms) else fail Problem.too_many_rooms
    area = Area.of_rooms(room_type.name, room_type.rooms, room_type.estimates)
    areas.push(furnished(area, room_type.facilities))
  }

  check_estimates(areas)
  Hotel { name: inventory.name, open: inventory.open, areas }
}

pub fn Hotel.from_json(source: [u8]) -> Hotel fails Problem | ListedTooOften | json.Error {
  Hotel.new(json.decode_strict<Inventory>(source))
}

spec fn has_areas(areas: [Area], inventory: Inventory, room_types: [RoomType]) -> Bool {
  areas.size == room_types.size + 1
    and areas[0].room_type is none
    and areas[0].size == 1
    and areas[0].estimates == inventory.estimates
    and lists(areas[0], inventory.facilities)
    and every at, room_type in room_types { is_room_type(areas[at + 1], room_type) }
}

spec fn is_room_type(area: Area, room_type: RoomType) -> Bool {
  area.room_type == room_type.name
    and area.size == room_type.rooms
    and area.estimates == room_type.estimates
    and lists(area, room_type.facilities)
}

spec fn lists(area: Area, entries: [Entry]) -> Bool {
  area.listings.size == entries.size and every at, entry in entries {
    listing = area.listings[at]
    listing.facility == entry.name
      and listing.rooms == (entry.rooms else area.size)
      and listing.open == entry.open
      and listing.evidence == entry.evidence
  }
}

fn furnished(take area: Area, entries: [Entry]) -> Area {
  proved require area.listings.is_empty()
  claim if succeeds { is_same_place(result, old area) and lists(result, entries) }

  for entry in entries {
    area.add(Listing {
      facility: entry.name,
      rooms: entry.rooms else area.size,
      open: entry.open,
      evidence: entry.evidence,
    })
  }

  area
}

// A plan uses each estimate at most once, so if all of them can be added up, so can any plan.
fn check_estimates(areas: [Area]) {
  var total: Money = 0
  for area in areas {
    var jobs = Set<(Work, Name)>()
    for estimate in area.estimates {
      if not jobs.add((estimate.work(), estimate.facility())) {
        fail Problem.repeated_estimate(estimate.work(), estimate.facility())
      }

      if area.scope() == :hotel and estimate is :install(job) and job.per_room > 0 {
        fail Problem.rooms_of_hotel_facility(job.facility)
      }

      cost = estimate.cost(area.size) else fail Problem.estimates_too_large
      total = total.checked_add(cost) else fail Problem.estimates_too_large
    }
  }
}

pub data NoSuchRoomType { name: Name? }

// Each step is for one of the hotel's areas, and there are free rooms for all that they install.
spec fn has_room_for(hotel: Hotel, steps: [Step]) -> Bool {
  (every step in steps {
    any area in hotel.areas { area.room_type == step.room_type }
  }) and every area in hotel.areas { has_rooms_for(area, steps) }
}

// The hotel has an estimate for each step, in the place that it's for, and room for them all.
pub spec fn can_do(hotel: Hotel, steps: [Step]) -> Bool {
  has_room_for(hotel, steps) and every step in steps {
    any area in hotel.areas {
      area.room_type == step.room_type and area.estimates.has(step.estimate)
    }
  }
}

// `after` has what `before` has and what the steps offer, and nothing else.
pub spec fn is_upgraded(after: Hotel, before: Hotel, steps: [Step], day: time.Date) -> Bool {
  after.name == before.name
    and after.open == before.open
    and are_upgraded(after.areas, before.areas, steps, day)
}

spec fn are_upgraded(after: [Area], before: [Area], steps: [Step], day: time.Date) -> Bool {
  after.size == before.size
    and every at in 0..after.size { is_upgraded_area(after[at], before[at], steps, day) }
}

// The hotel as it will be once these steps are carried out on `day`. It fails only for steps that
// were planned for another inventory.
pub fn Hotel.after(self, steps: [Step], day: time.Date) -> Hotel
    fails NoSuchRoomType | ListedTooOften {
  claim succeeds == has_room_for(self, steps)
  claim if succeeds { is_upgraded(result, self, steps, day) }

  var areas = copy @areas
  for done, step in steps {
    invariant are_upgraded(areas, @areas, steps[..done], day)

    at = areas.find_where(area => area.room_type == step.room_type)
      else fail NoSuchRoomType { name: step.room_type }
    spec name = step.estimate.facility()
    proof upgraded_rooms(areas[at], @areas[at], steps[..done], day, name)
    areas[at].carry_out(step, day)
  }

  Hotel { name: @name, open: @open, areas }
}

// `known` is the hotel without any evidence that's dated after `day`.
pub spec fn is_known_on(known: Hotel, hotel: Hotel, day: time.Date) -> Bool {
  known.open == hotel.open
    and known.areas.size == hotel.areas.size
    and every at, area in hotel.areas { is_known_area(known.areas[at], area, day) }
}

internal fn Hotel.as_known_on(take self, day: time.Date) -> Hotel {
  claim is_known_on(result, old self, day)

  for edit area in @areas { area.forget_evidence_after(day) }
  self
}

// All of the hotel's rooms, or 1 for the hotel as a whole.
pub spec fn total_rooms(hotel: Hotel, scope: Scope) -> Int {
  hotel.areas.sum(area => if area.scope() == scope { Int(area.size) } else { 0 })
}

// Those of them in which a facility counts.
pub spec fn covered_rooms(hotel: Hotel, terms: Terms) -> Int {
  hotel.areas.sum(area => if area.scope() == terms.facility.scope {
    rooms_counted(area, terms)
  } else {
    0
  })
}

internal fn Hotel.share(self, terms: Terms) -> Share {
  claim result.total == total_rooms(self, terms.facility.scope)
  claim result.covered == covered_rooms(self, terms)

  var covered: u32 = 0, total: u32 = 0
  for area in @areas {
    if area.scope() != terms.facility.scope { continue }
    covered += area.covered(terms)
    total += area.size
  }

  Share { covered, total }
}
