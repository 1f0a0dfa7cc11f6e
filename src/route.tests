import ./helpers { inn, install, small_scheme, summary, today }
import ./hotel { Hotel, Inventory }
import ./upgrade { Estimate }

// The route for a hotel with a reception, whose TVs cost 10 a room.
fn route(stars: Size, facilities: [Name], take estimates: List<Estimate>) -> Text? {
  var inventory = Inventory { ..inn(facilities + ["reception"], tvs: 15), estimates }
  inventory.room_types[0].estimates.push(install("tv", 0, per_room: 10))
  scheme = small_scheme()
  hotel = Hotel.new(inventory)
  summary(try cheapest_route(Rating { scheme, hotel, day: today }, stars))
}

test "rooms that meet a minimum earn their points too" {
  expect route(2, [], [install("sauna", 1)]) == "install tv 6 Double"
}

test "the points come from whichever amenities are cheapest together" {
  outdoor = install("outdoor pool", 500)
  sauna = install("sauna", 300)
  expect route(3, ["lift"], [outdoor, sauna, install("indoor pool", 799)])
    == "install indoor pool, install tv 6 Double"
  expect route(3, ["lift"], [outdoor, sauna, install("indoor pool", 801)])
    == "install outdoor pool, install sauna, install tv 6 Double"
}

test "an amenity that overlaps one that's there adds only the difference" {
  expect route(3, ["lift", "outdoor pool"], [install("indoor pool", 301), install("sauna", 300)])
    == "install sauna, install tv 6 Double"
  expect route(3, ["lift"], [install("outdoor pool", 1)]) is none
}

test "a mandatory facility is bought however dear, and nothing stands in for it" {
  pool = install("indoor pool", 1)
  expect route(3, [], [pool, install("lift", 90_000)])
    == "install indoor pool, install tv 6 Double, install lift"
  expect route(3, [], [pool, install("sauna", 1)]) is none
}
