// Random schemes and hotels. They use few names, prices and dates, so that things often
// overlap, tie or fall on a boundary.
import random { Rng }
import ./evidence { Evidence, Kind }
import ./helpers { months, today }
import ./hotel { Entry, Inventory, RoomType }
import ./scheme { Award, Band, Criteria, Facility, Group, Name, Scope, Standard }
import ./season { Season, all_year }
import ./share { Threshold }
import ./upgrade { Cost, Estimate, Extend, Install, Money, Verify }

const names: List<Name> = [
  "tv", "safe", "lift", "pool", "desk", "kettle", "bar", "gym", "fan", "bath", "spa", "shop",
]

const thresholds: List<Threshold> = [0.01, 33.33, 33.34, 50, 66.67, 80, 100]
const seasons: List<Text> = ["jan-dec", "jan-dec", "jan-dec", "apr-oct", "jun-aug", "sep-may"]

// The most that a sample has of each thing. `rooms` is for one room type.
pub data Scale {
  room_types: Int = 4,
  rooms: Int = 4,
  facilities: Int = 4,
  groups: Int = 3,
  bands: Int = 3,
  can_mend_all: Bool = false,  // Every facility has estimates that would make it count.
}

const real_scales: List<Scale> = [
  Scale { room_types: 12, rooms: 20, facilities: 12, groups: 8, bands: 5 },
  Scale { room_types: 70, rooms: 3 },
  Scale { room_types: 24, rooms: 30 },
  Scale { room_types: 6, rooms: 200 },
  Scale { room_types: 40, rooms: 80, facilities: 1 },
]

// In a large hotel, some listing is nearly always beyond repair unless that's ruled out.
fn some_real_scale(edit rng: Rng) -> Scale {
  Scale { ..pick(edit rng, real_scales), can_mend_all: rng.below(2) == 0 }
}

fn pick<T: Copy + Owned>(edit rng: Rng, items: [T]) -> T { items[rng.below(items.size)] }

fn some_season(edit rng: Rng) -> Season { months(pick(edit rng, seasons)) }

fn some_cost(edit rng: Rng) -> Cost { Money.units(pick(edit rng, [0, 1, 2, 3, 5, 8, 20])) }

pub fn some_criteria(edit rng: Rng, scale: Scale = Scale {}) -> Criteria {
  var criteria = Criteria { evidence_valid_days: 10, facilities: Map(), bands: [] }
  for at in 0..scale.groups {
    criteria.groups.push(Group { name: "Group {at}", awards: [] })
  }

  for stars in 1..=scale.bands {
    criteria.bands.push(Band { stars, points: u32(rng.below(3 * stars)) })
  }

  for at, facility in names.first_items(1 + rng.below(scale.facilities)) {
    scope: Scope = if at % 4 < 2 { :rooms } else { :hotel }
    evidence = Kind.all[rng.below(3)]
    criteria.facilities[facility] = Facility {
      scope,
      evidence,
      min_months: pick(edit rng, [3, 12]),
    }

    group = rng.below(scale.groups)
    for _ in 0..rng.below(4) {
      percent: Threshold = if scope == :hotel { 100 } else { pick(edit rng, thresholds) }
      criteria.groups[group].awards.push(Award { facility, percent, points: u32(rng.below(8)) })
    }

    for _ in 0..rng.below(3) {
      percent: Threshold = if scope == :hotel { 100 } else { pick(edit rng, thresholds) }
      criteria.bands[rng.below(scale.bands)].mandatory.push(Standard { facility, percent })
    }
  }

  criteria
}

// Trying every set of jobs takes time that's exponential in `max_estimates`.
pub fn some_hotel(
  edit rng: Rng,
  criteria: Criteria,
  max_estimates: Int,
  scale: Scale = Scale {},
) -> Inventory {
  var hotel = Inventory { name: "Inn", open: some_season(edit rng), room_types: [] }
  for at in 0..=rng.below(scale.room_types) {
    hotel.room_types.push(RoomType { name: "Type {at}", rooms: u32(1 + rng.below(scale.rooms)) })
  }

  var offers = List<(Int?, Estimate)>()
  for name, facility in criteria.facilities {
    // Now and then a facility is put where the scheme doesn't look for it.
    if (facility.scope == :hotel) != (rng.below(20) == 0) {
      if rng.below(2) == 0 { hotel.facilities.push(some_entry(edit rng, name, none)) }
      for estimate in some_estimates(edit rng, name, 0, scale) { offers.push((none, estimate)) }
      continue
    }

    for at, edit room_type in hotel.room_types {
      var free: u32 = room_type.rooms
      while free > 0 and rng.below(2) == 0 {
        rooms = u32(1 + rng.below(free))
        room_type.facilities.push(some_entry(edit rng, name, rooms))
        free -= rooms
      }

      per_room = some_cost(edit rng)
      for estimate in some_estimates(edit rng, name, per_room, scale) {
        offers.push((at, estimate))
      }
    }
  }

  rng.shuffle(edit offers)
  for (at, estimate) in offers.first_items(max_estimates) {
    edit estimates = if at is some(index) {
      hotel.room_types[index].estimates
    } else {
      hotel.estimates
    }

    estimates.push(estimate)
  }

  hotel
}

fn some_entry(edit rng: Rng, name: Name, rooms: u32?) -> Entry {
  var entry = Entry { name, rooms, open: some_season(edit rng) }
  for _ in 0..rng.below(4) {
    date = today.plus_days(pick(edit rng, [-11, -10, -7, -3, 0, 2])) else panic("it's near today")
    entry.evidence.push(Evidence { kind: pick(edit rng, Kind.all), date })
  }

  entry
}

fn some_estimates(edit rng: Rng, facility: Name, per_room: Cost, scale: Scale) -> List<Estimate> {
  install = Install {
    facility,
    cost: some_cost(edit rng),
    per_room,
    open: some_season(edit rng),
    evidence: Kind.all[1 + rng.below(3)],
  }

  extend = Extend { facility, cost: some_cost(edit rng), open: some_season(edit rng) }
  verify = Verify { facility, cost: some_cost(edit rng), evidence: Kind.all[1 + rng.below(3)] }
  if scale.can_mend_all {
    return [
      :verify(Verify { ..verify, evidence: :inspection }),
      :extend(Extend { ..extend, open: all_year }),
      :install(install),
    ]
  }

  var estimates: List<Estimate> = [:install(install)]
  if rng.below(3) == 0 { estimates.push(:extend(extend)) }
  if rng.below(2) == 0 { estimates.push(:verify(verify)) }
  estimates
}

// A scheme and a hotel of a real size, with all of the hotel's estimates.
pub fn some_large_case(seed: u64) -> (Criteria, Inventory) {
  var rng = random.new(seed)
  scale = some_real_scale(edit rng)
  criteria = some_criteria(edit rng, scale)
  (criteria, some_hotel(edit rng, criteria, Int.max_value(), scale))
}
