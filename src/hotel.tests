import ./area { ListedTooOften }
import ./helpers { months, today, with_one_slip }
import ./scheme { Facility }
import ./upgrade { Extend, Install, Verify }

const sample = `
  {
    "name": "Seaview",
    "open": "apr-oct",
    "facilities": [{"name": "wifi", "evidence": [{"kind": "photo", "date": "2026-12-01"}]}],
    "room_types": [
      {"name": "Single", "rooms": 10},
      {"name": "Double", "rooms": 30, "facilities": [
        {"name": "tv", "rooms": 20, "evidence": [{"kind": "photo", "date": "2026-12-01"}]}
      ]},
      {"name": "Suite", "rooms": 2, "facilities": [
        {"name": "tv", "open": "mar-nov", "evidence": [{"kind": "photo", "date": "2026-12-01"}]}
      ]}
    ]
  }
  `

fn changed(from: Str, to: Str) -> Hotel { Hotel.from_json(sample.replace(from, to)) }

fn Hotel.share_of(self, name: Name, scope: Scope) -> Share {
  facility = Facility { scope, evidence: :photo }
  @share(Terms { name, facility, hotel_open: @open, day: today, evidence_valid_days: 365 })
}

test "a share is of the rooms of every type" {
  expect Hotel.from_json(sample).share_of("tv", :rooms) == Share { covered: 22, total: 42 }
}

test "what's listed for the whole hotel covers no rooms, and the reverse" {
  hotel = Hotel.from_json(sample)
  expect hotel.share_of("wifi", :hotel) == Share { covered: 1, total: 1 }
  expect hotel.share_of("wifi", :rooms) == Share { covered: 0, total: 42 }
  expect hotel.share_of("tv", :hotel) == Share { covered: 0, total: 1 }
}

test "a hotel needs rooms, and no more than can be counted" {
  expect Hotel.from_json(`{"name": "Inn", "room_types": []}`) fails Problem.no_rooms
  expect changed(`"rooms": 10`, each(`"rooms": 0`, `"rooms": 9.5`)) fails json.Error { .. }
  expect changed(`"rooms": 10`, `"rooms": 4294967264`) fails Problem.too_many_rooms
  expect changed(`"rooms": 10`, `"rooms": 4294967263`).share_of("tv", :rooms).covered == 22
}

test "an inventory that would count something twice is refused" {
  expect changed("Suite", "Double") fails Problem.repeated_room_type("Double")
  expect changed(`"rooms": 20`, `"rooms": 31`) fails ListedTooOften { room_type: "Double", .. }
  expect changed(`{"name": "wifi"`, `{"name": "wifi"}, {"name": "wifi"`) fails ListedTooOften {
    room_type: none,
    facility: "wifi",
  }
}

test "a number of rooms that's null isn't taken for all of them" {
  expect changed(`"rooms": 20`, `"rooms": null`) fails json.Error { .. }
}

const has_every_field: Str = embed "../examples/seaview.json"

test "no null or unknown field is passed over, since a default could flatter the hotel" {
  for source in with_one_slip(has_every_field) {
    expect Hotel.from_json(source) fails json.Error { .. }
  }
}

test "a facility of the whole hotel has no number of rooms" {
  expect changed(`"wifi"`, `"wifi", "rooms": 1`) fails Problem.rooms_of_hotel_facility("wifi")
}

fn with_estimates(before: Str, estimates: Str) -> Hotel {
  changed(before, "\"estimates\": [{estimates}], {before}")
}

const fit_tvs =
  `{"work": "install", "facility": "tv", "cost": 5, "per_room": 2, "evidence": "photo"}`

test "each job has one estimate, and only a room type's can be per room" {
  expect with_estimates(`"rooms": 10`, fit_tvs).areas[1].estimates[0].cost(10) == 25
  expect with_estimates(`"rooms": 10`, "{fit_tvs}, {fit_tvs}") fails Problem.repeated_estimate(
    :install,
    "tv",
  )
  expect with_estimates(`"room_types"`, fit_tvs) fails Problem.rooms_of_hotel_facility("tv")
}

test "costs can't be negative, or too large to add up" {
  expect with_estimates(`"rooms": 10`, fit_tvs.replace("5", each("-5", "0.001"))) fails json.Error {
    ..,
  }

  expect with_estimates(
    `"rooms": 10`,
    fit_tvs.replace("2", "10000000000000000"),
  ) fails Problem.estimates_too_large

  dear = fit_tvs.replace("5", "50000000000000000")
  expect with_estimates(
    `"rooms": 10`,
    "{dear}, {dear.replace("tv", "safe")}",
  ) fails Problem.estimates_too_large
}

test "an installation covers just its rooms, and only those that are free" {
  hotel = Hotel.from_json(sample)
  tvs = Estimate.install(Install { facility: "tv", cost: 5, per_room: 2, evidence: :photo })
  expect hotel.after([Step.new("Double", tvs, 10)], today).share_of("tv", :rooms).covered == 32
  expect hotel.after([Step.new("Double", tvs, 11)], today) fails ListedTooOften { .. }
  expect hotel.after([Step.new("Twin", tvs, 1)], today) fails NoSuchRoomType { name: "Twin" }
}

test "a facility may need both a longer season and evidence" {
  hotel = changed(`{"name": "wifi"`, `{"name": "spa", "open": "apr-jul"}, {"name": "wifi"`)
  extend = Step.new(none, :extend(Extend { facility: "spa", cost: 1, open: months("aug-oct") }))
  verify = Step.new(none, :verify(Verify { facility: "spa", cost: 1, evidence: :photo }))
  expect hotel.after([extend], today).share_of("spa", :hotel).covered == 0
  expect hotel.after([verify], today).share_of("spa", :hotel).covered == 0
  expect hotel.after([extend, verify], today).share_of("spa", :hotel).covered == 1
}
