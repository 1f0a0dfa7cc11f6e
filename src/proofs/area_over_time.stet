part of area

// Evidence from after `day` adds nothing until then.
pub proof fn known_area_counts(known: Area, area: Area, day: time.Date, terms: Terms) {
  require is_known_area(known, area, day)

  claim rooms_counted(known, terms) <= rooms_counted(area, terms)
  claim if terms.day == day { rooms_counted(known, terms) == rooms_counted(area, terms) }

  prove every at, listing in area.listings {
    (is_shown(listing.evidence, terms) or not is_shown(known.listings[at].evidence, terms))
      and (terms.day != day
        or is_shown(known.listings[at].evidence, terms)
        or not is_shown(listing.evidence, terms))
  }
}

// With no new evidence, an area counts for less and less, and in the end for nothing.
pub proof fn known_area_fades(
  known: Area,
  area: Area,
  day: time.Date,
  terms: Terms,
  later: time.Date,
) {
  require is_known_area(known, area, day)
  require day.day_number() <= terms.day.day_number() <= later.day_number()

  spec then = Terms { ..terms, day: later }

  claim rooms_counted(known, then) <= rooms_counted(known, terms)
  claim if later.day_number() > day.day_number() + terms.evidence_valid_days {
    rooms_counted(known, then) == 0
  }

  prove every listing in known.listings { counts(listing, terms) or not counts(listing, then) }
  prove every listing in known.listings {
    later.day_number() <= day.day_number() + terms.evidence_valid_days or not counts(listing, then)
  }
}

// They differ only in their evidence, and `a`'s will do wherever `b`'s does.
spec fn is_as_well_shown(a: [Listed], b: [Listed], terms: Terms) -> Bool {
  a.size == b.size and every at in 0..a.size {
    a[at].rooms == b[at].rooms
      and a[at].open == b[at].open
      and (is_shown(a[at].evidence, terms) or not is_shown(b[at].evidence, terms))
  }
}

proof fn later_step_is_as_well_shown(
  a: [Listed],
  b: [Listed],
  step: Step,
  day: time.Date,
  later: time.Date,
  terms: Terms,
) {
  require is_as_well_shown(a, b, terms)
  require day.day_number() <= later.day_number() <= terms.day.day_number()

  claim is_as_well_shown(after_step(a, step, later), after_step(b, step, day), terms)
}

// Work that's put off leaves newer evidence, so from then on it counts for as much.
pub proof fn later_work_counts(
  area: Area,
  terms: Terms,
  steps: [Step],
  day: time.Date,
  later: time.Date,
) {
  require day.day_number() <= later.day_number() <= terms.day.day_number()

  claim is_as_well_shown(
    after_steps(area, terms.name, steps, later),
    after_steps(area, terms.name, steps, day),
    terms,
  )
  claim rooms_counted_after(area, terms, steps, later)
    >= rooms_counted_after(area, terms, steps, day)

  if steps.last() is some(last) {
    spec rest = steps[..steps.size - 1]
    later_work_counts(area, terms, rest, day, later)
    later_step_is_as_well_shown(
      after_steps(area, terms.name, rest, later),
      after_steps(area, terms.name, rest, day),
      last,
      day,
      later,
      terms,
    )
  }
}
