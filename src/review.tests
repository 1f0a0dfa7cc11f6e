import ./helpers { inn, install, small_scheme, today, verify }
import ./hotel { Inventory }

test "estimates that can't be used are reported, and the rest still make a plan" {
  estimates = [
    install("recepton", 1),
    install("tv", 1),
    install("sauna", 1),
    verify("sauna", 1),
    verify("lift", 1),
    install("reception", 50),
    verify("reception", 1),
  ]

  result = review(small_scheme(), Hotel.new(Inventory { ..inn(["sauna"]), estimates }), today)
  expect result.assessment.stars == 0
  expect result.proposal is :affordable(plan) and plan.cost == 50
  expect result.unusable_estimates.map(item => "{item.work} {item.facility}: {item.reason}") == [
    "install recepton: not_in_scheme",
    "install tv: wrong_scope",
    "install sauna: already_listed",
    "verify lift: not_listed",
  ]
}
