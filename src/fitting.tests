import ./helpers { inspected, install, summary, today, verify }
import ./hotel { Entry, Inventory, RoomType }
import ./scheme { Facility }
import ./season { all_year }

// The cheapest way to have a TV in this share of the rooms, and its cost.
fn tv_plan(take room_types: List<RoomType>, threshold: Threshold) -> Text? {
  hotel = Hotel.new(Inventory { name: "Inn", room_types })
  facility = Facility { scope: :rooms, evidence: :document }
  terms = Terms { name: "tv", facility, hotel_open: all_year, day: today, evidence_valid_days: 9 }
  best = try Fitting.new(hotel, terms).cheapest(threshold)
  "{summary(best.steps())} for {best.effort.cost}"
}

test "only the rooms that are lacking are fitted, even if more would be free" {
  estimates: List<Estimate> = [install("tv", 50)]
  doubles = RoomType { name: "A", rooms: 41, facilities: [inspected("tv", 15)], estimates }
  expect tv_plan([doubles], 50) == "install tv 6 A for 50.00"
  expect tv_plan([doubles], 30) == " for 0.00"
}

test "a one-off cost is paid only when enough rooms share it" {
  a = RoomType { name: "A", rooms: 50, estimates: [install("tv", 1000, per_room: 10)] }
  b = RoomType { name: "B", rooms: 50, estimates: [install("tv", 0, per_room: 100)] }
  expect tv_plan([a, b], 10) == "install tv 10 B for 1000.00"
  expect tv_plan([a, b], 20) == "install tv 20 A for 1200.00"
  expect tv_plan([a, b], 60) == "install tv 50 A, install tv 10 B for 2500.00"
}

test "proving what's there leaves fewer rooms to fit elsewhere" {
  a = RoomType { name: "A", rooms: 30, estimates: [install("tv", 0, per_room: 10)] }
  b = RoomType {
    name: "B",
    rooms: 20,
    facilities: [Entry { name: "tv" }],
    estimates: [verify("tv", 5)],
  }

  expect tv_plan([a, b], 80) == "verify tv 0 B, install tv 20 A for 205.00"
}

test "new rooms with weak evidence count only if they're verified afterward" {
  weak = install("tv", 0, per_room: 10, evidence: :photo)
  expect tv_plan([RoomType { name: "A", rooms: 4, estimates: [weak] }], 50) is none
  expect tv_plan([RoomType { name: "A", rooms: 4, estimates: [verify("tv", 5), weak] }], 50)
    == "install tv 2 A, verify tv 0 A for 25.00"
}

test "rooms that are said to have it aren't fitted again" {
  estimates: List<Estimate> = [install("tv", 0, per_room: 10)]
  a = RoomType { name: "A", rooms: 4, facilities: [Entry { name: "tv", rooms: 2 }], estimates }
  expect tv_plan([a], 50) == "install tv 2 A for 20.00"
  expect tv_plan([a], 75) is none
}
