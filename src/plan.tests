import ./helpers { inn, install, small_scheme, summary, today }
import ./hotel { Inventory }

fn proposed(inventory: Inventory, budget: Cost? = none) -> Proposal {
  propose(small_scheme(), Hotel.new(inventory), today, budget)
}

fn needs_a_lift() -> Inventory {
  Inventory { ..inn(["reception", "indoor pool"], tvs: 41), estimates: [install("lift", 900)] }
}

test "a plan is affordable up to the last cent of the budget" {
  expect proposed(needs_a_lift()) is :affordable(Plan { stars: 3, .. })
  expect proposed(needs_a_lift(), 900) is :affordable(plan) and plan.cost == 900
  expect proposed(needs_a_lift(), 899.99) is :over_budget(plan)
    and summary(plan.steps) == "install lift"
}

test "a plan promises all the bands that it unlocks" {
  estimates = [install("reception", 5)]
  inventory = Inventory { ..inn(["lift", "indoor pool"], tvs: 41), estimates }
  expect proposed(inventory) is :affordable(Plan { stars: 3, .. })
}

test "the top band needs no plan" {
  expect proposed(inn(["reception", "lift", "indoor pool"], tvs: 41)) is :top_band
}

test "a band that's out of reach says what the estimates leave missing" {
  :out_of_reach(left) = proposed(Inventory {
    ..inn(["reception"], tvs: 41),
    estimates: [install("sauna", 1)],
  }) else panic("there's no estimate for a lift")

  expect left.stars == 3 and left.points_short == 7
  expect left.missing.map(gap => gap.facility) == ["lift"]
}
