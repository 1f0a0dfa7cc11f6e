import random
import ./evidence { Evidence }
import ./helpers { date, inn, install, small_scheme, summary, today }
import ./hotel { Inventory }
import ./model { Job }
import ./samples { some_criteria, some_hotel, some_large_case }
import ./scheme { Criteria }
import ./table_model

fn proposed(inventory: Inventory, budget: Cost? = none) -> Proposal {
  propose(small_scheme(), Hotel.new(inventory), today, budget)
}

fn needs_a_lift() -> Inventory {
  Inventory { ..inn(["reception", "indoor pool"], tvs: 41), estimates: [install("lift", 900)] }
}

test "a plan is affordable up to the last cent of the budget" {
  expect proposed(needs_a_lift()) is :affordable(Plan { stars: 3, .. })
  expect proposed(needs_a_lift(), 900) is :affordable(plan) and plan.cost == 900
  expect proposed(needs_a_lift(), 899.99) is :over_budget(plan)
    and summary(plan.steps) == "install lift"
}

test "a plan promises all the bands that it unlocks" {
  estimates = [install("reception", 5)]
  inventory = Inventory { ..inn(["lift", "indoor pool"], tvs: 41), estimates }
  expect proposed(inventory) is :affordable(Plan { stars: 3, .. })
}

test "the top band needs no plan" {
  expect proposed(inn(["reception", "lift", "indoor pool"], tvs: 41)) is :top_band
}

test "a band that's out of reach says what the estimates leave missing" {
  :out_of_reach(left) = proposed(Inventory {
    ..inn(["reception"], tvs: 41),
    estimates: [install("sauna", 1)],
  }) else panic("there's no estimate for a lift")

  expect left.stars == 3 and left.points_short == 7
  expect left.missing.map(gap => gap.facility) == ["lift"]
}

// When the promise ends, if the reception has photos from these days.
fn promise_ends(photo_days: [Str], sauna_day: Str = "2027-01-07") -> time.Date {
  var inventory = Inventory {
    ..needs_a_lift(),
    facilities: inn(["reception", "indoor pool", "sauna"]).facilities,
  }

  inventory.facilities[0].evidence =
    photo_days.map(day => Evidence { kind: :photo, date: date(day) })
  inventory.facilities[2].evidence[0].date = date(sauna_day)
  :affordable(plan) = proposed(inventory) else panic("there's an estimate for the lift")
  plan.holds_until
}

test "a promise holds until evidence that it needs expires" {
  expect promise_ends(["2026-01-07"]) == today
  expect promise_ends(["2026-01-07", "2026-03-01"]) == date("2027-03-01")
  expect promise_ends(["2027-01-07"], sauna_day: "2026-02-01") == date("2028-01-07")
}

test "evidence that's dated in the future doesn't lengthen a promise" {
  expect promise_ends(["2026-02-01", "2027-03-01"]) == date("2027-02-01")
}

test "a promise can run to the end of the calendar" {
  hotel = Hotel.new(Inventory { ..inn([]), estimates: [install("reception", 1)] })
  expect propose(small_scheme(), hotel, date("9999-12-30")) is :affordable(plan)
    and plan.holds_until == date("9999-12-31")
}

test "evidence may last for a single day, or for longer than the calendar" {
  hotel = Hotel.new(Inventory { ..inn([]), estimates: [install("reception", 1)] })
  (valid_days, from, until) =
    each((0, "2027-01-07", "2027-01-07"), (4_294_967_295, "0000-01-01", "9999-12-31"))

  small = small_scheme()
  scheme = Scheme.new(Criteria {
    evidence_valid_days: u32(valid_days),
    facilities: small.facilities,
    bands: small.bands,
  })

  expect propose(scheme, hotel, date(from)) is :affordable(plan) and plan.holds_until == date(until)
}

// Checks a proposal for a small random hotel against both models, and says what kind it was.
fn check_against_model(seed: u64) -> Text {
  var rng = random.new(seed)
  criteria = some_criteria(edit rng)
  inventory = some_hotel(edit rng, criteria, 10)
  proposal = checked_proposal(criteria, inventory, next => {
    least = model.least_effort(criteria, inventory, today, next, model.possible_jobs(inventory))
    expect table_model.least_effort(criteria, inventory, today, next) == least
    least
  })

  match proposal {
    :top_band => "top band"
    :out_of_reach(_) => "out of reach"
    :affordable(plan) | :over_budget(plan) => if plan.steps.size > 2 {
      "long plan"
    } else {
      "short plan"
    }
  }
}

fn checked_large_proposal(seed: u64) -> Proposal {
  (criteria, inventory) = some_large_case(seed)
  checked_proposal(
    criteria,
    inventory,
    next => table_model.least_effort(criteria, inventory, today, next),
  )
}

// `least_effort` gives a model's least (cents, jobs, new rooms) for a number of stars.
fn checked_proposal(
  criteria: Criteria,
  inventory: Inventory,
  least_effort: fn(Int) -> (Int, Int, Int)?,
) -> Proposal {
  next = model.stars(criteria, inventory, today) + 1
  proposal = propose(Scheme.new(criteria), Hotel.new(inventory), today)
  expect (proposal is :top_band) == (next > criteria.bands.size)
  if proposal is :top_band { return proposal }

  least = least_effort(next)
  if proposal is :out_of_reach(left) {
    expect least is none
    expect left.stars == next
    check_shortfall(criteria, inventory, left)
    return proposal
  }

  :affordable(plan) = proposal else panic("there's no budget")
  jobs = plan.steps.map(step => Job {
    room_type: step.room_type,
    estimate: step.estimate,
    new_rooms: step.new_rooms,
  })

  expect least == (plan.cost.units, jobs.size, jobs.sum(job => Int(job.new_rooms)))
  expect plan.cost.units == jobs.sum(job => model.cents(job))
  check_promise(criteria, inventory, plan, jobs)
  proposal
}

// What's called out of reach is just what's still missing once every job is done.
fn check_shortfall(criteria: Criteria, inventory: Inventory, left: Shortfall) {
  var at_best = copy inventory
  for job in model.possible_jobs(inventory) { at_best = model.after(at_best, job, today) }

  points = model.points(criteria, at_best, today)
  var points_short = 0, missing = Set<Text>()
  for band in criteria.bands[..left.stars] {
    points_short = max(points_short, band.points - points)
    for item in band.mandatory {
      if not model.has(criteria, at_best, today, item.facility, item.percent.units) {
        missing.add(item.facility)
      }
    }
  }

  expect left.points_short == points_short
  expect left.missing.map(gap => "{gap.facility}").sorted() == missing.keys().sorted()
  expect points_short > 0 or not missing.is_empty()
}

// Whenever the work is done and the hotel is assessed, up to the plan's last day, it has its stars.
fn check_promise(criteria: Criteria, inventory: Inventory, plan: Plan, jobs: [Job]) {
  expect plan.holds_until >= today
  for work_day in today.through(plan.holds_until) {
    var upgraded = copy inventory
    for job in jobs { upgraded = model.after(upgraded, job, work_day) }
    _ = Hotel.new(upgraded)
    if work_day == today { expect model.stars(criteria, upgraded, today) == plan.stars }
    for day in work_day.through(plan.holds_until) {
      expect model.stars(criteria, upgraded, day) >= plan.stars
    }
  }
}

test "a plan is the cheapest there is, and keeps its promise" (seed: u64) {
  _ = check_against_model(seed)
}

test "the random hotels get every kind of proposal, and each matches the model" {
  set_time_limit(120s)
  var kinds = Map<Text, Int>()
  for seed in 0..2000 { kinds.increment(check_against_model(u64(seed))) }
  expect kinds.size == 4 and kinds.values().all(count => count >= 50)
}

test "a plan for a hotel of a real size is the cheapest too" (seed: u64) {
  set_time_limit(120s)
  _ = checked_large_proposal(seed)
}

test "the large random hotels get plans across many room types, and each matches the model" {
  set_time_limit(120s)
  var wide = 0, very_wide = 0, out_of_reach = 0
  for seed in 0..600 {
    proposal = checked_large_proposal(u64(seed))
    if proposal is :out_of_reach(_) { out_of_reach += 1 }
    :affordable(plan) = proposal else continue
    room_types = Set.of(plan.steps.filter_map(step => step.room_type)).size
    if room_types > 4 { wide += 1 }
    if room_types > 32 { very_wide += 1 }
  }

  expect wide >= 100 and very_wide >= 5 and out_of_reach >= 100
}
