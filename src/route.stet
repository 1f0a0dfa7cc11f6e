// The cheapest steps that meet all of a band's requirements.
//
// A facility is in at most one group, and a job is for one facility. So each group's options can be
// priced by themselves, and what's left is to choose one option from each.
import ./bundle { Bundle, Frontier }
import ./fitting { Fitting }
import ./rating { Rating }
import ./scheme { Group, Name }
import ./share { Threshold }
import ./upgrade { Step }

// None if the hotel's estimates can't reach the band.
pub fn cheapest_route(rating: Rating, stars: Size) -> List<Step>? {
  requirements = rating.scheme.requirements(stars)
  var ungrouped = copy requirements.mandatory
  var frontier = Frontier.start(requirements.points)
  for group in rating.scheme.groups {
    frontier = frontier.choosing(try group_options(rating, group, requirements.mandatory))
    for award in group.awards { _ = ungrouped.swap_remove(award.facility) }
  }

  var route = try frontier.winner()
  for facility, percent in ungrouped {
    route = route.plus(try fitting(rating, facility).cheapest(percent))
  }

  route.steps()
}

// One option for each award that's within reach, and one for none. Each also meets the group's
// mandatory standards, so that rooms which serve both ends are paid for once.
fn group_options(rating: Rating, group: Group, mandatory: Map<Name, Threshold>) -> List<Bundle>? {
  var fittings = Map<Name, Fitting>(), minimums = Map<Name, Bundle>()
  for award in group.awards {
    if fittings.has(award.facility) { continue }
    fittings[award.facility] = fitting(rating, award.facility)
    if mandatory.get(award.facility) is some(percent) {
      minimums[award.facility] = try fittings[award.facility].cheapest(percent)
    }
  }

  var options: List<Bundle> = [worth(0, minimums)]
  for award in group.awards {
    var parts = copy minimums
    if not (mandatory.get(award.facility) is some(percent) and percent >= award.percent) {
      parts[award.facility] = fittings[award.facility].cheapest(award.percent) else continue
    }

    options.push(worth(award.points, parts))
  }

  options
}

// Joins each facility's work. Their gains were in rooms, and the result's is in points.
fn worth(points: Int, parts: Map<Name, Bundle>) -> Bundle {
  var all = Bundle.empty()
  for _, part in parts { all = all.plus(part) }
  all.gain = points
  all
}

fn fitting(rating: Rating, facility: Name) -> Fitting {
  Fitting.new(
    rating.hotel,
    rating.terms(facility) else panic("a scheme's standards name only its own facilities"),
  )
}
