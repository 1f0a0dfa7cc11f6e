// The search for the cheapest way to reach a goal, by taking one option from each of several sets.
// The planner uses it to gather rooms, and then to gather points.
import ./upgrade { Money, Step }

// The cheapest plan is the best. A tie goes to the one with fewer jobs, and then fewer rooms, so
// that work isn't proposed just because it's free.
pub data Effort { cost: Money = 0, jobs: Int = 0, rooms: Int = 0 }

pub Effort is Ordered

pub fn Effort.plus(self, other: Effort) -> Effort {
  Effort { cost: @cost + other.cost, jobs: @jobs + other.jobs, rooms: @rooms + other.rooms }
}

// The search joins far more bundles than it keeps, so they share their steps.
type Tree = leaf(List<Step>) | join(Frozen<Tree>, Frozen<Tree>)

// Some steps, and the rooms or points that they gain.
pub type Bundle { pub gain: Int, pub readonly effort: Effort, tree: Frozen<Tree> }

spec fn leaves(tree: Tree) -> [Step] {
  match tree {
    :leaf(steps) => steps
    :join(first, second) => leaves(first) + leaves(second)
  }
}

pub spec fn steps_of(bundle: Bundle) -> [Step] { leaves(bundle.tree) }

pub spec fn is_join(both: Bundle, first: Bundle, second: Bundle) -> Bool {
  steps_of(both) == steps_of(first) + steps_of(second) and both.gain == first.gain + second.gain
}

pub fn Bundle.of(take steps: List<Step>, gain: Int) -> Bundle {
  claim steps_of(result) == old steps and result.gain == gain

  effort = Effort {
    cost: steps.sum(step => Money(step.cost)),
    jobs: steps.size,
    rooms: steps.sum(step => Int(step.new_rooms)),
  }

  Bundle { gain, effort, tree: Frozen.of(:leaf(steps)) }
}

pub fn Bundle.empty() -> Bundle { Bundle.of([], 0) }

pub fn Bundle.plus(self, other: Bundle) -> Bundle {
  claim is_join(result, self, other)

  Bundle {
    gain: @gain + other.gain,
    effort: @effort.plus(other.effort),
    tree: Frozen.of(:join(@tree, other.tree)),
  }
}

// In the order in which they were added.
pub fn Bundle.steps(self) -> List<Step> {
  claim result == steps_of(self)

  var steps = List<Step>(), pending: List<Frozen<Tree>> = [@tree]
  while pending.pop() is some(tree) {
    invariant steps + still_to_list(pending) == steps_of(self)

    match tree {
      :leaf(some_steps) => steps.extend(some_steps)
      :join(first, second) => pending.append([second, first])
    }
  }

  steps
}

spec fn still_to_list(pending: [Frozen<Tree>]) -> [Step] {
  next = pending.last() else return []
  leaves(next) + still_to_list(pending[..pending.size - 1])
}

// The bundles that are worth keeping so far: any other gains no more, for no less effort. Gain
// beyond the goal is worth nothing, so there are at most `goal + 1` of them.
pub type Frontier {
  pub readonly goal: Int,
  pub readonly bundles: List<Bundle>,  // from the most gain and effort to the least
}

pub fn Frontier.start(goal: Int) -> Frontier { Frontier { goal, bundles: [Bundle.empty()] } }

// One of a frontier's bundles with one option, by their positions. Most are never built.
data Pairing { lacking: Int, effort: Effort, bundle: Size, option: Size }

pub spec fn is_pairing(both: Bundle, bundles: [Bundle], options: [Bundle]) -> Bool {
  any bundle in bundles {
    any option in options { is_join(both, bundle, option) }
  }
}

// Adds exactly one of the options to each bundle. `gain_to_come` is the most that later choices
// could add, so a bundle that lacks more than that is dropped.
pub fn Frontier.choosing(self, options: [Bundle], gain_to_come: Int = Int.max_value()) -> Frontier {
  claim result.goal == @goal
  claim every kept in result.bundles { is_pairing(kept, @bundles, options) }

  var pairings = List<Pairing>()
  for option_at, option in options {
    var merged = List<Pairing>(), next = 0
    for bundle_at, bundle in @bundles {
      lacking = max(@goal - bundle.gain - option.gain, 0)
      if lacking > gain_to_come { break }
      while next < pairings.size and pairings[next].lacking <= lacking {
        keep_if_easier(edit merged, pairings[next])
        next += 1
      }

      effort = bundle.effort.plus(option.effort)
      keep_if_easier(edit merged, Pairing { lacking, effort, bundle: bundle_at, option: option_at })
    }

    for pairing in pairings[next..] { keep_if_easier(edit merged, pairing) }
    pairings = merged
  }

  bundles = pairings.map(pairing => @bundles[pairing.bundle].plus(options[pairing.option]))
  Frontier { goal: @goal, bundles }
}

// Pairings arrive in order of what they lack, so one has to be easier than the last to be of use.
fn keep_if_easier(edit kept: List<Pairing>, pairing: Pairing) {
  if kept.last() is some(last) {
    if last.effort <= pairing.effort { return }
    if last.lacking == pairing.lacking { _ = kept.pop() }
  }

  kept.push(pairing)
}

// The easiest bundle that reaches the goal, if any does.
pub fn Frontier.winner(self) -> Bundle? {
  claim if result is some(found) {
    found.gain >= @goal and any bundle in @bundles { identical(bundle, found) }
  }

  best = try @bundles.first()
  if best.gain >= @goal { best } else { none }
}
