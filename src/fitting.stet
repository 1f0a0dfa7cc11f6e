// The cheapest way to make one facility count in enough rooms.
//
// Once the jobs are chosen, it's cheapest to fit rooms in order of their price. So some best plan
// fits all or none of the free rooms in every area but one. The search tries each area as that one.
import ./area { Area, Terms }
import ./bundle { Bundle, Effort, Frontier }
import ./hotel { Hotel }
import ./scheme { Name }
import ./share { Share, Threshold, rooms_needed }
import ./upgrade { Estimate, Step }

// The ways to improve one facility across a hotel.
pub type Fitting { share: Share, sites: List<Site> }

// An area that has estimates for the facility.
type Site { room_type: Name?, free_rooms: u32, ways: List<Way> }

// Some of a site's jobs to extend or verify, and its installation if new rooms would then count.
type Way { repairs: Bundle, installation: Estimate? }

pub fn Fitting.new(hotel: Hotel, terms: Terms) -> Fitting {
  var sites = List<Site>()
  for area in hotel.areas {
    if area.scope() != terms.facility.scope { continue }
    relevant = area.only(terms.name)
    if not relevant.estimates.is_empty() { sites.push(Site.new(relevant, terms)) }
  }

  Fitting { share: hotel.share(terms), sites }
}

// None if the estimates don't reach that many rooms.
pub fn Fitting.cheapest(self, threshold: Threshold) -> Bundle? {
  goal = Int(rooms_needed(@share.total, threshold)) - @share.covered
  if goal <= 0 { return Bundle.empty() }
  cheapest_among(@sites, Frontier.start(goal))
}

// `others` has the choices at every other site. Halving lets the sites share that work, so that
// each is added log n times and not n.
fn cheapest_among(sites: [Site], others: Frontier) -> Bundle? {
  if sites.size <= 1 { return (try sites.first()).finish(others) }
  (left, right) = (sites[..sites.size / 2], sites[sites.size / 2..])
  easier(
    cheapest_among(left, with_all_or_none(copy others, right, later: left)),
    cheapest_among(right, with_all_or_none(copy others, left, later: right)),
  )
}

// Adds the choices at `sites`. Those at `later` are still to come.
fn with_all_or_none(take frontier: Frontier, sites: [Site], later: [Site]) -> Frontier {
  var gain_to_come = sites.sum(site => site.most_gain()) + later.sum(site => site.most_gain())
  for site in sites {
    var options = site.ways.map(way => way.repairs)
    options.append(site.ways.filter_map(way => site.installing(way, site.free_rooms)))
    gain_to_come -= site.most_gain()
    frontier = frontier.choosing(options, gain_to_come)
  }

  frontier
}

fn Site.most_gain(self) -> Int {
  gains =
    @ways.map(way => way.repairs.gain + if way.installation is none { 0 } else { Int(@free_rooms) })
  gains.max() else panic("doing nothing is always a way")
}

fn easier(take best: Bundle?, take other: Bundle?) -> Bundle? {
  if best is some(a) and other is some(b) and b.effort < a.effort { other } else { best else other }
}

// What each set of jobs gains is found by carrying it out, so the search has no rules of its own.
fn Site.new(area: Area, terms: Terms) -> Site {
  var repair_sets: List<List<Step>> = [[]]
  for estimate in area.estimates.sorted_by(estimate => Int(estimate.work())) {
    if estimate is :install(_) { continue }
    step = Step.new(area.room_type, estimate)
    repair_sets.append(repair_sets.map(steps => steps + [step]))
  }

  free_rooms = area.rooms_without(terms.name)
  var ways = List<Way>()
  for repairs in repair_sets {
    repaired = covered_after(copy area, repairs, terms)
    var way = Way {
      repairs: Bundle.of(repairs, repaired - area.covered(terms)),
      installation: none,
    }

    if free_rooms > 0 and area.estimates.first_where(job => job is :install(_)) is some(job) {
      trial: List<Step> = [Step.new(area.room_type, job, 1)]
      if covered_after(copy area, trial + repairs, terms) > repaired { way.installation = job }
    }

    ways.push(way)
  }

  Site { room_type: area.room_type, free_rooms, ways }
}

fn covered_after(take area: Area, steps: [Step], terms: Terms) -> Int {
  for step in steps {
    area.carry_out(step, terms.day) catch _ { panic("only free rooms are fitted") }
  }

  area.covered(terms)
}

// None if new rooms wouldn't count, or there aren't that many to fit.
fn Site.installing(self, way: Way, rooms: Int) -> Bundle? {
  if rooms > @free_rooms { return none }
  Bundle.of([Step.new(@room_type, try way.installation, u32(rooms))], rooms).plus(way.repairs)
}

// Reaches the goal by fitting just the rooms that the other sites leave lacking.
fn Site.finish(self, others: Frontier) -> Bundle? {
  var best: Bundle? = none
  for way in @ways {
    for elsewhere in others.bundles {
      lacking = others.goal - elsewhere.gain - way.repairs.gain

      // The bundles after one that lacks too much lack even more.
      here = if lacking <= 0 { way.repairs } else { @installing(way, lacking) else break }
      best = easier(best, elsewhere.plus(here))
    }
  }

  best
}
