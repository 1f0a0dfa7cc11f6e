import ./upgrade { Cost, Verify }

fn job(name: Text, cost: Cost, gain: Int) -> Bundle {
  Bundle.of([Step.new(none, :verify(Verify { facility: name, cost, evidence: :photo }))], gain)
}

// The names of the winning jobs, when each may be taken or left.
fn chosen(jobs: [Bundle], goal: Int) -> Text? {
  var frontier = Frontier.start(goal)
  for job in jobs { frontier = frontier.choosing([job, Bundle.empty()]) }
  (try frontier.winner()).steps().map(step => "{step.estimate.facility()}").join(" ")
}

test "the cheapest set wins, even if it leaves out the best value for money" {
  jobs = [job("a", 6, 7), job("b", 5, 5), job("c", 5, 5)]
  expect chosen(jobs, 10) == "b c"
  expect chosen(jobs, 7) == "a"
  expect chosen(jobs, 17) == "a b c"
  expect chosen(jobs, 18) is none
}

test "a job that isn't needed is left out, even if it's free" {
  jobs = [job("a", 0, 1), job("b", 5, 5), job("c", 0, 1)]
  expect chosen(jobs, 5) == "b"
  expect chosen(jobs, 0) == ""
}

test "a set with no options leaves no way to the goal" {
  expect Frontier.start(0).choosing([]).winner() is none
}

test "the frontier is no larger than the goal, however many sets there are" {
  var frontier = Frontier.start(50)
  for n in 1..=40 {
    frontier = frontier.choosing([job("a", Money.units(n * n), n), Bundle.empty()])
  }

  expect frontier.bundles.size == 51
}

test "bundles that can't reach the goal with what's to come are dropped" {
  options = [job("a", 1, 1), job("b", 2, 2), job("c", 3, 3)]
  expect Frontier.start(5).choosing(options, gain_to_come: 3).bundles.map(bundle => bundle.gain)
    == [3, 2]
}
