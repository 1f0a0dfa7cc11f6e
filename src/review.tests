import ./helpers { inn, install, small_scheme, today, verify }
import ./hotel { Entry, Inventory }
import ./samples { some_large_case }

test "estimates that can't be used are reported, and the rest still make a plan" {
  estimates = [
    install("recepton", 1),
    install("tv", 1),
    install("sauna", 1),
    verify("sauna", 1),
    verify("lift", 1),
    install("reception", 50),
    verify("reception", 1),
  ]

  result = review(small_scheme(), Hotel.new(Inventory { ..inn(["sauna"]), estimates }), today)
  expect result.assessment.stars == 0
  expect result.proposal is :affordable(plan) and plan.cost == 50
  expect result.unusable_estimates.map(item => "{item.work} {item.facility}: {item.reason}") == [
    "install recepton: not_in_scheme",
    "install tv: wrong_scope",
    "install sauna: already_listed",
    "verify lift: not_listed",
  ]
}

test "an estimate whose evidence is too weak for the scheme is reported" {
  var inventory = inn(["reception", "indoor pool"], tvs: 41)
  inventory.facilities.push(Entry { name: "lift" })
  inventory.estimates.push(verify("lift", 450, :photo))
  result = review(small_scheme(), Hotel.new(inventory), today)
  expect result.proposal is :out_of_reach(_)
  expect result.unusable_estimates.map(item => "{item.work} {item.facility}: {item.reason}")
    == ["verify lift: lacks_evidence"]
}

test "a hotel loses nothing by dropping the estimates that it's told can't be used" {
  set_time_limit(120s)
  var reasons = Set<Reason>()
  for seed in 0..200 {
    (criteria, inventory) = some_large_case(u64(seed))
    scheme = Scheme.new(criteria)
    first = review(scheme, Hotel.new(inventory), today)
    var trimmed = copy inventory
    for item in first.unusable_estimates {
      reasons.add(item.reason)
      edit estimates = match trimmed.room_types.find_where(rooms => rooms.name == item.room_type) {
        some(at) => trimmed.room_types[at].estimates
        none => trimmed.estimates
      }

      estimates.retain(job => job.work() != item.work or job.facility() != item.facility)
    }

    second = review(scheme, Hotel.new(trimmed), today)
    expect outcome(second.proposal) == outcome(first.proposal)
  }

  expect reasons.has(:wrong_scope) and reasons.has(:already_listed)
}

// Plans that tie may differ in their steps, but not in this.
fn outcome(proposal: Proposal) -> Text {
  match proposal {
    :top_band => "top band"
    :affordable(plan) | :over_budget(plan) => "{plan.steps.size} jobs for {plan.cost}"
    :out_of_reach(left) => "{left}"
  }
}
