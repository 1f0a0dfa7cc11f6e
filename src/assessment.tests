import random
import ./helpers { inn, inspected, months, small_scheme, today }
import ./hotel { Entry, Inventory }
import ./model
import ./samples { some_criteria, some_hotel }

fn assessed(inventory: Inventory) -> Assessment {
  assess(small_scheme(), Hotel.new(inventory), today)
}

test "each group's score names the award that earned it" {
  result = assessed(inn(["outdoor pool", "indoor pool"], tvs: 30))
  expect result.scores.map(score => "{score.group}: {score.award.facility} {score.award.points}")
    == ["Swimming: indoor pool 15", "Television: tv 2"]
  expect result.coverage == [Coverage { facility: "tv", share: Share { covered: 30, total: 41 } }]
}

test "the next band's shortfall has the whole rooms and the points that are needed" {
  share = Share { covered: 20, total: 41 }
  gap = Gap { facility: "tv", scope: :rooms, percent: 50, share, rooms_needed: 21 }
  expect assessed(inn(["reception"], tvs: 20)).next_band
    == Shortfall { stars: 2, missing: [gap], points_short: 2 }
}

test "spare points leave a missing facility missing" {
  next = assessed(inn(["reception", "indoor pool"], tvs: 41)).next_band else panic("it has 2 stars")
  expect next.missing.map(gap => gap.facility) == ["lift"] and next.points_short == 0
}

test "the top band has no next one" {
  expect assessed(inn(["reception", "lift", "indoor pool"], tvs: 41)).next_band is none
}

test "each generous description is listed, with why it earns nothing" {
  var inventory = inn(["helipad", "tv"])
  inventory.facilities.push(Entry { name: "lift" })
  inventory.facilities.push(Entry { ..inspected("sauna"), open: months("nov-mar") })
  inventory.facilities.push(Entry { ..inspected("outdoor pool"), open: months("jun-aug") })
  inventory.room_types[0].facilities.push(inspected("reception"))

  result = assessed(inventory)
  expect result.stars == 0 and result.points == 10
  expect result.not_counted.map(item => "{item.facility} {item.flaws}") == [
    "helipad [not_in_scheme]",
    "tv [wrong_scope]",
    "lift [no_evidence]",
    "sauna [out_of_season]",
    "reception [wrong_scope]",
  ]
}

test "stars and points match the model" (seed: u64) {
  var rng = random.new(seed)
  criteria = some_criteria(edit rng)
  inventory = some_hotel(edit rng, criteria, 0)
  result = assess(Scheme.new(criteria), Hotel.new(inventory), today)
  expect result.stars == model.stars(criteria, inventory, today)
  expect result.points == model.points(criteria, inventory, today)
  expect result.points == result.scores.sum(score => Int(score.award.points))
  if result.next_band is some(next) { expect next.points_short > 0 or not next.missing.is_empty() }
}
