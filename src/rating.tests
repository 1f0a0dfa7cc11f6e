import ./helpers { date, inn, small_scheme, today }
import ./hotel { Inventory }

fn stars_and_points(inventory: Inventory, day: time.Date = today) -> (Int, Int) {
  scheme = small_scheme()
  hotel = Hotel.new(inventory)
  rating = Rating { scheme, hotel, day }
  (rating.stars(), rating.points())
}

test "a hotel with nothing has no stars" { expect stars_and_points(inn([])) == (0, 0) }

test "a band needs its points as well as its minimums" {
  expect stars_and_points(inn(["reception", "lift", "outdoor pool"], tvs: 41)) == (2, 15)
  expect stars_and_points(inn(["reception", "lift", "indoor pool"], tvs: 21)) == (3, 17)
}

test "points never make up for a missing mandatory facility" {
  expect stars_and_points(inn(["reception", "indoor pool", "sauna"], tvs: 41)) == (2, 25)
}

test "a missing minimum of a lower band rules out the higher ones" {
  expect stars_and_points(inn(["lift", "indoor pool", "sauna"], tvs: 41)) == (0, 25)
}

test "20 rooms of 41 aren't half" {
  expect stars_and_points(inn(["reception"], tvs: 20)) == (1, 0)
  expect stars_and_points(inn(["reception"], tvs: 21)) == (2, 2)
}

test "only the best of overlapping amenities earns points" {
  expect stars_and_points(inn(["outdoor pool", "indoor pool"])) == (0, 15)
  expect stars_and_points(inn([], tvs: 41)) == (0, 5)
}

test "stars lapse with the evidence" {
  expect stars_and_points(inn(["reception"], tvs: 41), date("2028-01-07")) == (2, 5)
  expect stars_and_points(inn(["reception"], tvs: 41), date("2028-01-08")) == (0, 0)
}
