import ./evidence { Evidence }
import ./helpers { date, inn, install, small_scheme, summary, today }
import ./hotel { Inventory }

fn proposed(inventory: Inventory, budget: Cost? = none) -> Proposal {
  propose(small_scheme(), Hotel.new(inventory), today, budget)
}

fn needs_a_lift() -> Inventory {
  Inventory { ..inn(["reception", "indoor pool"], tvs: 41), estimates: [install("lift", 900)] }
}

test "a plan is affordable up to the last cent of the budget" {
  expect proposed(needs_a_lift()) is :affordable(Plan { stars: 3, .. })
  expect proposed(needs_a_lift(), 900) is :affordable(plan) and plan.cost == 900
  expect proposed(needs_a_lift(), 899.99) is :over_budget(plan)
    and summary(plan.steps) == "install lift"
}

test "a plan promises all the bands that it unlocks" {
  estimates = [install("reception", 5)]
  inventory = Inventory { ..inn(["lift", "indoor pool"], tvs: 41), estimates }
  expect proposed(inventory) is :affordable(Plan { stars: 3, .. })
}

test "the top band needs no plan" {
  expect proposed(inn(["reception", "lift", "indoor pool"], tvs: 41)) is :top_band
}

test "a band that's out of reach says what the estimates leave missing" {
  :out_of_reach(left) = proposed(Inventory {
    ..inn(["reception"], tvs: 41),
    estimates: [install("sauna", 1)],
  }) else panic("there's no estimate for a lift")

  expect left.stars == 3 and left.points_short == 7
  expect left.missing.map(gap => gap.facility) == ["lift"]
}

// When the promise ends, if the reception has photos from these days.
fn promise_ends(photo_days: [Str], sauna_day: Str = "2027-01-07") -> time.Date {
  var inventory = Inventory {
    ..needs_a_lift(),
    facilities: inn(["reception", "indoor pool", "sauna"]).facilities,
  }

  inventory.facilities[0].evidence =
    photo_days.map(day => Evidence { kind: :photo, date: date(day) })
  inventory.facilities[2].evidence[0].date = date(sauna_day)
  :affordable(plan) = proposed(inventory) else panic("there's an estimate for the lift")
  plan.holds_until
}

test "a promise holds until evidence that it needs expires" {
  expect promise_ends(["2026-01-07"]) == today
  expect promise_ends(["2026-01-07", "2026-03-01"]) == date("2027-03-01")
  expect promise_ends(["2027-01-07"], sauna_day: "2026-02-01") == date("2028-01-07")
}

test "evidence that's dated in the future doesn't lengthen a promise" {
  expect promise_ends(["2026-02-01", "2027-03-01"]) == date("2027-02-01")
}

test "a promise can run to the end of the calendar" {
  hotel = Hotel.new(Inventory { ..inn([]), estimates: [install("reception", 1)] })
  expect propose(small_scheme(), hotel, date("9999-12-30")) is :affordable(plan)
    and plan.holds_until == date("9999-12-31")
}
