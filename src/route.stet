// The cheapest steps that meet all of a band's requirements.
//
// A facility is in at most one group, and a job is for one facility. So each group's options can be
// priced by themselves, and what's left is to choose one option from each.
part proofs/route

import ./bundle { Bundle, Frontier, steps_of }
import ./fitting { Fitting }
import ./hotel { Hotel, can_do, is_upgraded }
import ./rating { Rating, reaches }
import ./scheme { Group, Name, Standard, is_grouped }
import ./share { Threshold }
import ./upgrade { Step }

pub spec fn would_reach(rating: Rating, steps: [Step], stars: Size) -> Bool {
  every upgraded: Hotel {
    if is_upgraded(upgraded, rating.hotel, steps, rating.day) {
      reaches(Rating { ..rating, hotel: upgraded }, stars)
    }
  }
}

// None if the hotel's estimates can't reach the band.
pub fn cheapest_route(rating: Rating, stars: Size) -> List<Step>? {
  // The hotel can do the steps by its own estimates, and they earn it the band.
  claim if result is some(steps) {
    can_do(rating.hotel, steps) and would_reach(rating, steps, stars)
  }

  requirements = rating.scheme.requirements(stars)
  var ungrouped = copy requirements.mandatory
  var frontier = Frontier.start(requirements.points)
  spec groups = rating.scheme.groups
  spec mandatory = requirements.mandatory
  for done, group in rating.scheme.groups {
    invariant frontier.goal == requirements.points

    // Each bundle meets the minimums of the groups so far, and earns its gain there.
    invariant every bundle in frontier.bundles {
      settles(rating, mandatory, groups[..done], bundle)
    }

    spec before = frontier.bundles
    options = try group_options(rating, group, requirements.mandatory)
    frontier = frontier.choosing(options)
    proof choices_settle(rating, mandatory, done, before, options, frontier.bundles)
    for at, award in group.awards {
      invariant every name: Name {
        ungrouped.get(name)
          == if is_grouped(groups[..done], name) or awards_for(group.awards[..at], name) {
            none
          } else {
            mandatory.get(name)
          }
      }

      _ = ungrouped.swap_remove(award.facility)
    }
  }

  var route = try frontier.winner()
  for facility, percent in ungrouped {
    spec steps = steps_of(route)

    invariant can_do(rating.hotel, steps)
      and every step in steps { not _rest.has(step.estimate.facility()) }

    // More work takes no points away.
    invariant points_after(rating, steps, groups) >= requirements.points
    invariant every name: Name {
      _rest.has(name) or meets_minimum(rating, mandatory, steps, name)
    }

    work = try fitting(rating, facility).cheapest(percent)
    prove is_work_for(rating, facility, work)
      and met_after(rating, steps_of(work), Standard { facility, percent })
    proof joined_keeps_both(rating, steps, steps_of(work))
    proof keeps_points(rating, steps + steps_of(work), steps, groups)
    route = route.plus(work)
  }

  proof requirements_suffice(rating, steps_of(route), stars, requirements)

  route.steps()
}

// One option for each award that's within reach, and one for none. Each also meets the group's
// mandatory standards, so that rooms which serve both ends are paid for once.
fn group_options(rating: Rating, group: Group, mandatory: Map<Name, Threshold>) -> List<Bundle>? {
  claim if result is some(options) {
    every option in options { settles(rating, mandatory, [group], option) }
  }

  var fittings = Map<Name, Fitting>(), minimums = Map<Name, Bundle>()
  for done, award in group.awards {
    invariant every name, found in fittings { is_fitting(rating, name, found) }
    invariant every name, _ in fittings { not mandatory.has(name) or minimums.has(name) }
    invariant every past in group.awards[..done] { fittings.has(past.facility) }
    invariant are_parts(rating, mandatory, group, minimums)

    if fittings.has(award.facility) { continue }
    fittings[award.facility] = fitting(rating, award.facility)
    if mandatory.get(award.facility) is some(percent) {
      minimums[award.facility] = try fittings[award.facility].cheapest(percent)
    }
  }

  var options: List<Bundle> = [worth(0, minimums)]
  proof parts_settle(rating, mandatory, group, minimums, options[0])
  for award in group.awards {
    invariant every option in options { settles(rating, mandatory, [group], option) }

    var parts = copy minimums
    if not (mandatory.get(award.facility) is some(percent) and percent >= award.percent) {
      parts[award.facility] = fittings[award.facility].cheapest(award.percent) else continue
    }

    option = worth(award.points, parts)
    proof thresholds_agree(rating, steps_of(parts[award.facility]), award.facility)
    prove met_after(rating, steps_of(parts[award.facility]), award.standard())
    prove are_parts(rating, mandatory, group, parts)
    proof parts_settle(rating, mandatory, group, parts, option)
    options.push(option)
  }

  options
}

// Joins each facility's work. Their gains were in rooms, and the result's is in points.
fn worth(points: Int, parts: Map<Name, Bundle>) -> Bundle {
  claim result.gain == points and steps_of(result) == all_steps(parts.entry_list())

  var all = Bundle.empty()
  for _, part in parts { all = all.plus(part) }
  all.gain = points
  all
}

fn fitting(rating: Rating, facility: Name) -> Fitting {
  claim is_fitting(rating, facility, result)

  Fitting.new(
    rating.hotel,
    rating.terms(facility) else panic("a scheme's standards name only its own facilities"),
  )
}
