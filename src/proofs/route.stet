part of route

import ../bundle { is_join, is_pairing }
import ../fitting { Subject, meets_after }
import ../hotel { can_do_both, gain_is_covered, gain_is_no_less, gains_add_up, upgraded_covers }
import ../rating { best_points, is_met, terms_for }
import ../scheme { Award, Requirements, includes }

spec fn subject_of(rating: Rating, name: Name) -> Subject? {
  Subject {
    hotel: rating.hotel,
    terms: terms_for(rating, name, try rating.scheme.facilities.get(name)),
  }
}

spec fn is_fitting(rating: Rating, name: Name, found: Fitting) -> Bool {
  subject_of(rating, name) is some(subject) and identical(found.subject, subject)
}

// The hotel would meet the standard with these steps done.
spec fn met_after(rating: Rating, steps: [Step], standard: Standard) -> Bool {
  subject_of(rating, standard.facility) is some(subject)
    and meets_after(subject, steps, standard.percent)
}

spec fn meets_minimum(
  rating: Rating,
  mandatory: Map<Name, Threshold>,
  steps: [Step],
  facility: Name,
) -> Bool {
  if mandatory.get(facility) is some(percent) {
    met_after(rating, steps, Standard { facility, percent })
  }
}

spec fn best_after(rating: Rating, steps: [Step], awards: [Award]) -> Int {
  claim result >= 0 and every award in awards {
    if met_after(rating, steps, award.standard()) { award.points <= result }
  }

  claim result == 0 or any award in awards {
    met_after(rating, steps, award.standard()) and award.points == result
  }

  last = awards.last() else return 0
  others = best_after(rating, steps, awards[..awards.size - 1])
  if met_after(rating, steps, last.standard()) { max(others, Int(last.points)) } else { others }
}

spec fn points_after(rating: Rating, steps: [Step], groups: [Group]) -> Int {
  groups.sum(group => best_after(rating, steps, group.awards))
}

spec fn awards_for(awards: [Award], name: Name) -> Bool {
  any award in awards { award.facility == name }
}

// The bundle can be done, is only for these groups' facilities, meets their minimums, and earns its
// gain in points there.
spec fn settles(
  rating: Rating,
  mandatory: Map<Name, Threshold>,
  groups: [Group],
  bundle: Bundle,
) -> Bool {
  steps = steps_of(bundle)
  can_do(rating.hotel, steps)
    and (every step in steps { is_grouped(groups, step.estimate.facility()) })
    and (every name: Name {
      meets_minimum(rating, mandatory, steps, name) or not is_grouped(groups, name)
    })
    and bundle.gain <= points_after(rating, steps, groups)
}

spec fn is_work_for(rating: Rating, name: Name, bundle: Bundle) -> Bool {
  can_do(rating.hotel, steps_of(bundle))
    and every step in steps_of(bundle) { step.estimate.facility() == name }
}

// Each is the work for one of the group's facilities, and meets its minimum.
spec fn are_parts(
  rating: Rating,
  mandatory: Map<Name, Threshold>,
  group: Group,
  parts: Map<Name, Bundle>,
) -> Bool {
  every name, work in parts {
    awards_for(group.awards, name)
      and is_work_for(rating, name, work)
      and meets_minimum(rating, mandatory, steps_of(work), name)
  }
}

spec fn all_steps(parts: [MapEntry<Name, Bundle>]) -> [Step] {
  parts.flat_map(entry => steps_of(entry.value))
}

// `more` meets every standard that `fewer` does.
spec fn keeps(rating: Rating, more: [Step], fewer: [Step]) -> Bool {
  every standard: Standard {
    met_after(rating, more, standard) or not met_after(rating, fewer, standard)
  }
}

proof fn thresholds_agree(rating: Rating, steps: [Step], facility: Name) {
  claim every high: Threshold {
    every low: Threshold {
      if low <= high and met_after(rating, steps, Standard { facility, percent: high }) {
        met_after(rating, steps, Standard { facility, percent: low })
      }
    }
  }
}

proof fn joined_keeps_both(rating: Rating, a: [Step], b: [Step]) {
  require can_do(rating.hotel, a) and can_do(rating.hotel, b)
  require every x in a {
    every y in b { x.estimate.facility() != y.estimate.facility() }
  }

  claim can_do(rating.hotel, a + b) and keeps(rating, a + b, a) and keeps(rating, a + b, b)

  // They're for different facilities, so neither takes rooms that the other needs.
  can_do_both(rating.hotel, a, b)
  prove every standard: Standard {
    met_after(rating, a + b, standard)
      or not (met_after(rating, a, standard) or met_after(rating, b, standard))
  } by {
    if subject_of(rating, standard.facility) is some(subject) {
      gains_add_up(subject.hotel, subject.terms, a, b)
      gain_is_no_less(subject.hotel, subject.terms, a)
      gain_is_no_less(subject.hotel, subject.terms, b)
    }
  }
}

proof fn keeps_points(rating: Rating, more: [Step], fewer: [Step], groups: [Group]) {
  require keeps(rating, more, fewer)

  claim points_after(rating, more, groups) >= points_after(rating, fewer, groups)

  prove every group in groups {
    best_after(rating, more, group.awards) >= best_after(rating, fewer, group.awards)
  }
}

proof fn all_keep_each(rating: Rating, parts: [MapEntry<Name, Bundle>]) {
  require every entry in parts { is_work_for(rating, entry.key, entry.value) }
  require every later in 0..parts.size {
    every at in 0..later { parts[at].key != parts[later].key }
  }

  claim can_do(rating.hotel, all_steps(parts))
  claim every step in all_steps(parts) {
    any entry in parts { entry.key == step.estimate.facility() }
  }

  claim every entry in parts { keeps(rating, all_steps(parts), steps_of(entry.value)) }

  if parts.last() is some(last) {
    spec rest = parts[..parts.size - 1]
    all_keep_each(rating, rest)
    joined_keeps_both(rating, all_steps(rest), steps_of(last.value))
  }
}

proof fn parts_settle(
  rating: Rating,
  mandatory: Map<Name, Threshold>,
  group: Group,
  parts: Map<Name, Bundle>,
  all: Bundle,
) {
  require are_parts(rating, mandatory, group, parts)
    and steps_of(all) == all_steps(parts.entry_list())
  require every award in group.awards {
    parts.has(award.facility) or not mandatory.has(award.facility)
  }

  require all.gain == 0 or any award in group.awards {
    award.points == all.gain
      and parts.get(award.facility) is some(work)
      and met_after(rating, steps_of(work), award.standard())
  }

  claim settles(rating, mandatory, [group], all)

  all_keep_each(rating, parts.entry_list())
  prove every name: Name { is_grouped([group], name) == awards_for(group.awards, name) }
}

proof fn join_settles(
  rating: Rating,
  mandatory: Map<Name, Threshold>,
  done: Size,
  bundle: Bundle,
  option: Bundle,
  both: Bundle,
) {
  spec groups = rating.scheme.groups

  require done < groups.size and is_join(both, bundle, option)
  require settles(rating, mandatory, groups[..done], bundle)
    and settles(rating, mandatory, [groups[done]], option)

  claim settles(rating, mandatory, groups[..done + 1], both)

  joined_keeps_both(rating, steps_of(bundle), steps_of(option))
  keeps_points(rating, steps_of(both), steps_of(bundle), groups[..done])
  keeps_points(rating, steps_of(both), steps_of(option), [groups[done]])
}

proof fn choices_settle(
  rating: Rating,
  mandatory: Map<Name, Threshold>,
  done: Size,
  before: [Bundle],
  options: [Bundle],
  after: [Bundle],
) {
  spec groups = rating.scheme.groups

  require done < groups.size and every both in after { is_pairing(both, before, options) }
  require every bundle in before { settles(rating, mandatory, groups[..done], bundle) }
  require every option in options { settles(rating, mandatory, [groups[done]], option) }

  claim every both in after { settles(rating, mandatory, groups[..done + 1], both) }

  prove every both in after {
    every bundle in before {
      every option in options {
        if is_join(both, bundle, option) { settles(rating, mandatory, groups[..done + 1], both) }
      }
    }
  } by {
    join_settles(rating, mandatory, done, bundle, option, both)
  }
}

proof fn met_after_is_met(rating: Rating, steps: [Step], upgraded: Hotel) {
  require is_upgraded(upgraded, rating.hotel, steps, rating.day)

  spec after = Rating { ..rating, hotel: upgraded }

  claim every standard: Standard {
    is_met(after, standard) == met_after(rating, steps, standard)
  } by {
    if subject_of(rating, standard.facility) is some(subject) {
      upgraded_covers(upgraded, rating.hotel, steps, rating.day, subject.terms)
      gain_is_covered(rating.hotel, subject.terms, steps)
    }
  }
}

proof fn requirements_suffice(rating: Rating, steps: [Step], stars: Size, all: Requirements) {
  require stars <= rating.scheme.bands.size
  require every band in rating.scheme.bands[..stars] {
    band.points <= all.points
      and every standard in band.mandatory { includes(all.mandatory, standard) }
  }

  require points_after(rating, steps, rating.scheme.groups) >= all.points
  require every name: Name { meets_minimum(rating, all.mandatory, steps, name) }

  claim would_reach(rating, steps, stars)

  prove every band in rating.scheme.bands[..stars] {
    every standard in band.mandatory { met_after(rating, steps, standard) }
  }

  prove every upgraded: Hotel {
    if is_upgraded(upgraded, rating.hotel, steps, rating.day) {
      reaches(Rating { ..rating, hotel: upgraded }, stars)
    }
  } by {
    spec after = Rating { ..rating, hotel: upgraded }
    met_after_is_met(rating, steps, upgraded)
    prove every group in rating.scheme.groups {
      best_points(after, group.awards) >= best_after(rating, steps, group.awards)
    }
  }
}
