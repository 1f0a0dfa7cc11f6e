// A second model of the cheapest plan, for hotels that are too large to try every set of jobs in.
// It tries every set in each room type by itself, and keeps the least effort for every number of
// rooms, and then of points. Unlike the planner, it drops no number, and lets every room type be
// partly fitted. The tests check it against model.tests on small hotels.
import time
import ./hotel { Inventory }
import ./model { Job }
import ./scheme { Criteria, Name }

// Cents, jobs and new rooms.
type Effort = (Int, Int, Int)

// The least effort for each number of rooms or points that can be had.
type Table = Map<Int, Effort>

fn nothing() -> Table { Map.of_pairs([(0, (0, 0, 0))]) }

fn offer(edit table: Table, amount: Int, effort: Effort) {
  if not (table.get(amount) is some(known) and known <= effort) { table[amount] = effort }
}

// Takes one entry from each table, in every way.
fn joined(left: Table, right: Table, combine: fn(Int, Int) -> Int) -> Table {
  var table = Table()
  for x, a in left {
    for y, b in right {
      offer(edit table, combine(x, y), (a.0 + b.0, a.1 + b.1, a.2 + b.2))
    }
  }

  table
}

// The least (cents, jobs, new rooms) of any way to have `goal` stars.
pub fn least_effort(
  criteria: Criteria,
  hotel: Inventory,
  day: time.Date,
  goal: Int,
) -> (Int, Int, Int)? {
  var total = nothing(), groups = List.filled(criteria.groups.size, nothing())
  for name, _ in criteria.facilities {
    points = by_points(criteria, hotel, day, goal, name)
    match criteria.groups.find_where(group => group.awards.any(award => award.facility == name)) {
      some(at) => groups[at] = joined(groups[at], points, (x, y) => max(x, y))
      none => total = joined(total, points, (x, y) => x + y)
    }
  }

  for group in groups { total = joined(total, group, (x, y) => x + y) }
  total
    .filter_map((points, effort) => {
      if criteria.bands[..goal].all(band => points >= band.points) { effort } else { none }
    })
    .min()
}

// The ways to meet one facility's minimums, by the points that it would then be worth.
fn by_points(criteria: Criteria, hotel: Inventory, day: time.Date, goal: Int, name: Name) -> Table {
  var rooms = nothing(), size = 0
  for part in parts(criteria, hotel, name) {
    size += part.room_types.first()?.rooms else 1
    here = by_rooms(criteria, part, day, model.possible_jobs(part))
    rooms = joined(rooms, here, (x, y) => x + y)
  }

  minimums = criteria.bands[..goal].flat_map(band => band.mandatory)
  awards = criteria.groups.flat_map(group => group.awards)
  var table = Table()
  for covered, effort in rooms {
    basis_points = covered * 10_000 / size
    if minimums.any(item => item.facility == name and item.percent.units > basis_points) {
      continue
    }

    earned = awards.filter(award => award.facility == name and award.percent.units <= basis_points)
    offer(edit table, earned.map(award => Int(award.points)).max() else 0, effort)
  }

  table
}

// An inventory for each place where the scheme looks for a facility, with only that facility in it.
fn parts(criteria: Criteria, hotel: Inventory, name: Name) -> List<Inventory> {
  var bare = Inventory { name: hotel.name, open: hotel.open, room_types: [] }
  if criteria.facilities[name].scope == :hotel {
    bare.facilities = hotel.facilities.filter(entry => entry.name == name)
    bare.estimates = hotel.estimates.filter(estimate => model.facility(estimate) == name)
    return [bare]
  }

  hotel.room_types.map(whole => {
    var room_type = copy whole
    room_type.facilities.retain(entry => entry.name == name)
    room_type.estimates.retain(estimate => model.facility(estimate) == name)
    Inventory { ..bare, room_types: [room_type] }
  })
}

// Every way to do some of these jobs in one part, by the rooms that then count.
fn by_rooms(criteria: Criteria, part: Inventory, day: time.Date, jobs: [Job]) -> Table {
  entries = part.facilities + part.room_types.flat_map(room_type => room_type.facilities)
  size = part.room_types.first()?.rooms else 1
  counted = entries.filter(entry => model.counts(criteria, part, entry, day))
  var table = Table()
  table[counted.sum(entry => Int(entry.rooms else size))] = (0, 0, 0)
  for at, largest in jobs {
    for new_rooms in min(largest.new_rooms, 1)..=largest.new_rooms {
      job = Job { ..largest, new_rooms }
      for rooms, rest in by_rooms(criteria, model.after(copy part, job, day), day, jobs[at + 1..]) {
        offer(edit table, rooms, (rest.0 + model.cents(job), rest.1 + 1, rest.2 + new_rooms))
      }
    }
  }

  table
}
