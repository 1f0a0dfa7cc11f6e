// A slow and obvious version of the rules, which goes through an inventory room by room and tries
// every set of jobs. It shares the library's types, and calls none of its functions.
import time
import ./evidence { Evidence, Kind }
import ./hotel { Entry, Inventory }
import ./scheme { Criteria, Name }
import ./season { Season }
import ./upgrade { Estimate }

fn rank(kind: Kind) -> Int {
  match kind {
    :declaration => 0
    :photo => 1
    :document => 2
    :inspection => 3
  }
}

pub fn counts(criteria: Criteria, hotel: Inventory, entry: Entry, day: time.Date) -> Bool {
  rule = criteria.facilities[entry.name]
  var open = 0, available = 0
  for month, is_open in hotel.open.months {
    if is_open { open += 1 }
    if is_open and entry.open.months[month] { available += 1 }
  }

  available >= min(open, rule.min_months) and entry.evidence.any(item => {
    age = time.days_between(item.date, day)
    rank(item.kind) >= rank(rule.evidence) and 0 <= age <= criteria.evidence_valid_days
  })
}

pub fn has(
  criteria: Criteria,
  hotel: Inventory,
  day: time.Date,
  name: Name,
  basis_points: Int,
) -> Bool {
  if criteria.facilities[name].scope == :hotel {
    return hotel.facilities.any(entry => entry.name == name and counts(criteria, hotel, entry, day))
  }

  rooms = rooms_with(criteria, hotel, day, name)
  rooms.count(has_it => has_it) * 10_000 / rooms.size >= basis_points
}

// For each room, whether the facility counts there.
pub fn rooms_with(criteria: Criteria, hotel: Inventory, day: time.Date, name: Name) -> List<Bool> {
  var rooms = List<Bool>()
  for room_type in hotel.room_types {
    end = rooms.size + room_type.rooms
    for entry in room_type.facilities {
      if entry.name != name { continue }
      rooms.grow_by(entry.rooms else room_type.rooms, counts(criteria, hotel, entry, day))
    }

    rooms.grow_to(end, false)
  }

  rooms
}

pub fn points(criteria: Criteria, hotel: Inventory, day: time.Date) -> Int {
  criteria.groups.sum(group => {
    earned =
      group.awards.filter(award => has(criteria, hotel, day, award.facility, award.percent.units))
    earned.map(award => Int(award.points)).max() else 0
  })
}

pub fn stars(criteria: Criteria, hotel: Inventory, day: time.Date) -> Int {
  total = points(criteria, hotel, day)
  first_missed = criteria.bands.find_where(band => {
    total < band.points
      or band.mandatory.any(
        item => not has(criteria, hotel, day, item.facility, item.percent.units)
      )
  })

  first_missed else criteria.bands.size
}

pub data Job { room_type: Name?, estimate: Estimate, new_rooms: u32 = 0 }

pub fn facility(estimate: Estimate) -> Name {
  match estimate {
    :install(work) => work.facility
    :extend(work) => work.facility
    :verify(work) => work.facility
  }
}

pub fn cents(job: Job) -> Int {
  match job.estimate {
    :install(work) => work.cost.units + work.per_room.units * job.new_rooms
    :extend(work) => work.cost.units
    :verify(work) => work.cost.units
  }
}

// The inventory that staff would write once the job is done.
pub fn after(take hotel: Inventory, job: Job, day: time.Date) -> Inventory {
  at = hotel.room_types.find_where(room_type => room_type.name == job.room_type)
  edit entries = if at is some(index) {
    hotel.room_types[index].facilities
  } else {
    hotel.facilities
  }

  match job.estimate {
    :install(work) => entries.push(Entry {
      name: work.facility,
      rooms: if at is none { none } else { job.new_rooms },
      open: work.open,
      evidence: [Evidence { kind: work.evidence, date: day }],
    })
    :extend(work) => for edit entry in entries {
      if entry.name != work.facility { continue }
      var months = entry.open.months
      for month, is_added in work.open.months {
        if is_added { months[month] = true }
      }

      entry.open = Season { months }
    }
    :verify(work) => for edit entry in entries {
      if entry.name == work.facility {
        entry.evidence.push(Evidence { kind: work.evidence, date: day })
      }
    }
  }

  hotel
}

// Each job that could be done, with the installations first and at their largest.
pub fn possible_jobs(hotel: Inventory) -> List<Job> {
  var jobs = area_jobs(none, 1, hotel.facilities, hotel.estimates)
  for rooms in hotel.room_types {
    jobs += area_jobs(rooms.name, rooms.rooms, rooms.facilities, rooms.estimates)
  }

  jobs.sorted_by(job => job.new_rooms == 0)
}

fn area_jobs(room_type: Name?, size: u32, entries: [Entry], estimates: [Estimate]) -> List<Job> {
  estimates.filter_map(estimate => {
    :install(work) = estimate else return Job { room_type, estimate }
    var free = size
    for entry in entries {
      if entry.name == work.facility { free -= entry.rooms else size }
    }

    if free > 0 { Job { room_type, estimate, new_rooms: free } } else { none }
  })
}

// The least (cents, jobs, new rooms) of any way to do some of the jobs and have `goal` stars.
pub fn least_effort(
  criteria: Criteria,
  hotel: Inventory,
  day: time.Date,
  goal: Int,
  jobs: [Job],
) -> (Int, Int, Int)? {
  if stars(criteria, hotel, day) >= goal { return (0, 0, 0) }
  var efforts = List<(Int, Int, Int)>()
  for at, largest in jobs {
    for new_rooms in min(largest.new_rooms, 1)..=largest.new_rooms {
      job = Job { ..largest, new_rooms }
      rest =
        least_effort(criteria, after(copy hotel, job, day), day, goal, jobs[at + 1..]) else continue
      efforts.push((rest.0 + cents(job), rest.1 + 1, rest.2 + new_rooms))
    }
  }

  efforts.min()
}
