// The cheapest way to make one facility count in enough rooms.
//
// Once the jobs are chosen, it's cheapest to fit rooms in order of their price. So some best plan
// fits all or none of the free rooms in every area but one. The search tries each area as that one.
part proofs/fitting

import ./area {
  Area, Terms, after_steps, are_repairs, counted_as_listed, is_for, listed, rooms_counted_after,
}
import ./bundle { Bundle, Frontier, steps_of }
import ./hotel { Hotel, covered_rooms, total_rooms }
import ./scheme { Name }
import ./share { Share, Threshold, rooms_needed }
import ./upgrade { Estimate, Step }

// The ways to improve one facility across a hotel.
pub type Fitting { share: Share, sites: List<Site>, pub readonly subject: ProofOnly<Subject> }
  claim @share.covered == covered_rooms(@subject.hotel, @subject.terms)
  claim @share.total == total_rooms(@subject.hotel, @subject.terms.facility.scope)
  claim are_sound_sites(@subject, @sites)

// An area that has estimates for the facility.
type Site { room_type: Name?, free_rooms: u32, ways: List<Way> }

// Some of a site's jobs to extend or verify, and its installation if new rooms would then count.
type Way { repairs: Bundle, installation: Estimate? }

pub fn Fitting.new(hotel: Hotel, terms: Terms) -> Fitting {
  spec subject = Subject { hotel, terms }

  claim identical(result.subject, subject)

  var sites = List<Site>()
  for at, area in hotel.areas {
    invariant every site in sites {
      any past in 0..at { hotel.areas[past].room_type == site.room_type }
    }

    if area.scope() != terms.facility.scope { continue }
    relevant = area.only(terms.name)
    if relevant.estimates.is_empty() { continue }
    site = Site.new(relevant, terms)
    proof site_is_sound(subject, at, relevant, site)
    sites.push(site)
  }

  Fitting { share: hotel.share(terms), sites, subject: proof_only(subject) }
}

// None if the estimates don't reach that many rooms.
pub fn Fitting.cheapest(self, threshold: Threshold) -> Bundle? {
  claim if result is some(bundle) {
    is_sound(@subject, bundle) and meets_after(@subject, steps_of(bundle), threshold)
  }

  proof empty_is_sound(@subject)
  goal = Int(rooms_needed(@share.total, threshold)) - @share.covered
  if goal <= 0 { return Bundle.empty() }
  cheapest_among(@sites, Frontier.start(goal), @subject)
}

// `others` has the choices at every other site. Halving lets the sites share that work, so that
// each is added log n times and not n.
fn cheapest_among(sites: [Site], others: Frontier, subject: ProofOnly<Subject>) -> Bundle? {
  proved require are_sound_sites(subject, sites) and leave_free(subject, others.bundles, sites)
  claim if result is some(bundle) { is_sound(subject, bundle) and bundle.gain >= others.goal }

  if sites.size <= 1 { return (try sites.first()).finish(others, subject) }
  (left, right) = (sites[..sites.size / 2], sites[sites.size / 2..])
  easier(
    cheapest_among(
      left,
      with_all_or_none(copy others, right, later: left, subject: subject),
      subject,
    ),
    cheapest_among(
      right,
      with_all_or_none(copy others, left, later: right, subject: subject),
      subject,
    ),
  )
}

// Adds the choices at `sites`. Those at `later` are still to come.
fn with_all_or_none(
  take frontier: Frontier,
  sites: [Site],
  later: [Site],
  subject: ProofOnly<Subject>,
) -> Frontier {
  proved require are_sound_sites(subject, sites) and are_elsewhere(sites, later)
  proved require leave_free(subject, frontier.bundles, sites)
    and leave_free(subject, frontier.bundles, later)
  claim result.goal == old frontier.goal and leave_free(subject, result.bundles, later)

  var gain_to_come = sites.sum(site => site.most_gain()) + later.sum(site => site.most_gain())
  for at, site in sites {
    invariant frontier.goal == old frontier.goal

    var options = site.ways.map(way => way.repairs)
    options.append(site.ways.filter_map(way => site.installing(way, site.free_rooms)))
    gain_to_come -= site.most_gain()
    spec before = frontier.bundles
    frontier = frontier.choosing(options, gain_to_come)

    // This site's jobs are in a different place from those of any site to come.
    proof choices_are_sound(subject, before, site, options, frontier.bundles, sites[at + 1..])
    proof choices_are_sound(subject, before, site, options, frontier.bundles, later)
  }

  frontier
}

fn Site.most_gain(self) -> Int {
  gains =
    @ways.map(way => way.repairs.gain + if way.installation is none { 0 } else { Int(@free_rooms) })
  gains.max() else panic("doing nothing is always a way")
}

fn easier(take best: Bundle?, take other: Bundle?) -> Bundle? {
  claim identical(result, old best) or identical(result, old other)

  if best is some(a) and other is some(b) and b.effort < a.effort { other } else { best else other }
}

// What each set of jobs gains is found by carrying it out, so the search has no rules of its own.
fn Site.new(area: Area, terms: Terms) -> Site {
  proved require every estimate in area.estimates { estimate.facility() == terms.name }
  claim is_site(area, terms, result)

  var repair_sets: List<List<Step>> = [[]]
  for estimate in area.estimates.sorted_by(estimate => Int(estimate.work())) {
    invariant every steps in repair_sets { are_repairs(area, terms.name, steps) }

    if estimate is :install(_) { continue }
    step = Step.new(area.room_type, estimate)
    repair_sets.append(repair_sets.map(steps => steps + [step]))
  }

  free_rooms = area.rooms_without(terms.name)
  var ways = List<Way>()
  for repairs in repair_sets {
    repaired = covered_after(copy area, repairs, terms)
    var way = Way {
      repairs: Bundle.of(repairs, repaired - area.covered(terms)),
      installation: none,
    }

    if free_rooms > 0 and area.estimates.first_where(job => job is :install(_)) is some(job) {
      trial: List<Step> = [Step.new(area.room_type, job, 1)]
      spec tried = trial[0]
      if covered_after(copy area, trial + repairs, terms) > repaired {
        way.installation = job
        prove is_trial(area, terms, tried, repairs)
      }
    }

    ways.push(way)
  }

  Site { room_type: area.room_type, free_rooms, ways }
}

fn covered_after(take area: Area, steps: [Step], terms: Terms) -> Int {
  proved require every step in steps { is_for(step, area.room_type, terms.name) }
  claim result == rooms_counted_after(old area, terms, steps, terms.day)

  spec before = area
  for done, step in steps {
    invariant listed(area.listings, terms.name)
      == after_steps(before, terms.name, steps[..done], terms.day)

    area.carry_out(step, terms.day) catch _ { panic("only free rooms are fitted") }
  }

  proof counted_as_listed(area.listings, terms)
  area.covered(terms)
}

// None if new rooms wouldn't count, or there aren't that many to fit.
fn Site.installing(self, way: Way, rooms: Int) -> Bundle? {
  claim if result is some(bundle) {
    is_installing(self, way, bundle) and bundle.gain == rooms + way.repairs.gain
  }

  if rooms > @free_rooms { return none }
  Bundle.of([Step.new(@room_type, try way.installation, u32(rooms))], rooms).plus(way.repairs)
}

// Reaches the goal by fitting just the rooms that the other sites leave lacking.
fn Site.finish(self, others: Frontier, subject: ProofOnly<Subject>) -> Bundle? {
  proved require is_sound_site(subject, self)
  proved require every bundle in others.bundles {
    is_sound(subject, bundle) and avoids(bundle, self)
  }

  claim if result is some(bundle) { is_sound(subject, bundle) and bundle.gain >= others.goal }

  var best: Bundle? = none
  for way in @ways {
    invariant if best is some(bundle) { is_sound(subject, bundle) and bundle.gain >= others.goal }

    for elsewhere in others.bundles {
      lacking = others.goal - elsewhere.gain - way.repairs.gain

      // The bundles after one that lacks too much lack even more.
      here = if lacking <= 0 { way.repairs } else { @installing(way, lacking) else break }
      both = elsewhere.plus(here)
      proof join_is_sound(subject, elsewhere, self, here, both)
      best = easier(best, both)
    }
  }

  best
}
