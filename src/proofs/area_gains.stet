part of area

// The rooms that the steps would add to those in which the terms' facility counts.
pub spec fn gain_in(area: Area, terms: Terms, steps: [Step]) -> Int {
  rooms_counted_after(area, terms, steps, terms.day) - rooms_counted(area, terms)
}

spec fn touches(steps: [Step], room_type: Name?, name: Name) -> Bool {
  any step in steps { is_for(step, room_type, name) }
}

// No two steps, one from each list, are for the same facility in the same place.
pub spec fn are_apart(a: [Step], b: [Step]) -> Bool {
  every step in a { not touches(b, step.room_type, step.estimate.facility()) }
}

// Steps for other places or facilities change nothing here, whether they come before or after.
proof fn others_change_nothing(area: Area, name: Name, a: [Step], b: [Step], day: time.Date) {
  claim if not touches(b, area.room_type, name) {
    after_steps(area, name, a + b, day) == after_steps(area, name, a, day)
  }

  claim if not touches(a, area.room_type, name) {
    after_steps(area, name, a + b, day) == after_steps(area, name, b, day)
  }

  if b.size > 0 {
    others_change_nothing(area, name, a, b[..b.size - 1], day)
  } else {
    untouched_is_unchanged(area, name, a, day)
  }
}

proof fn untouched_is_unchanged(area: Area, name: Name, steps: [Step], day: time.Date) {
  claim if not touches(steps, area.room_type, name) {
    after_steps(area, name, steps, day) == listed(area.listings, name)
  }

  if steps.size > 0 {
    untouched_is_unchanged(area, name, steps[..steps.size - 1], day)
  }
}

proof fn untouched_gains_nothing(area: Area, terms: Terms, steps: [Step]) {
  claim if not touches(steps, area.room_type, terms.name) { gain_in(area, terms, steps) == 0 }

  untouched_is_unchanged(area, terms.name, steps, terms.day)
}

pub proof fn area_gains_add_up(area: Area, terms: Terms, a: [Step], b: [Step]) {
  require are_apart(a, b)

  claim gain_in(area, terms, a + b) == gain_in(area, terms, a) + gain_in(area, terms, b)

  others_change_nothing(area, terms.name, a, b, terms.day)
  untouched_gains_nothing(area, terms, a)
}

// What `Area.only` gives.
pub spec fn is_part_for(name: Name, few: Area, all: Area) -> Bool {
  few.room_type == all.room_type
    and few.size == all.size
    and listed(few.listings, name) == listed(all.listings, name)
    and every estimate in few.estimates {
      estimate.facility() == name and all.estimates.has(estimate)
    }
}

pub proof fn part_gains_the_same(few: Area, all: Area, terms: Terms, steps: [Step]) {
  require is_part_for(terms.name, few, all)

  claim after_steps(few, terms.name, steps, terms.day)
    == after_steps(all, terms.name, steps, terms.day)
  claim gain_in(few, terms, steps) == gain_in(all, terms, steps)
  claim rooms_listed(few.listings, terms.name) == rooms_listed(all.listings, terms.name)

  if steps.size > 0 {
    part_gains_the_same(few, all, terms, steps[..steps.size - 1])
  }

  counted_as_listed(few.listings, terms)
  listed_rooms(few.listings, terms.name)
}

// Jobs to extend or verify this facility, which the area has estimates for.
pub spec fn are_repairs(area: Area, name: Name, steps: [Step]) -> Bool {
  every step in steps {
    is_for(step, area.room_type, name)
      and area.estimates.has(step.estimate)
      and step.estimate is not :install(_)
  }
}

// The listing that an installation adds, once these repairs have been done too.
spec fn installed(step: Step, repairs: [Step], day: time.Date) -> [Listed] {
  last = repairs.last() else return after_step([], step, day)
  after_step(installed(step, repairs[..repairs.size - 1], day), last, day)
}

proof fn installed_is_apart(area: Area, name: Name, step: Step, repairs: [Step], day: time.Date) {
  require is_for(step, area.room_type, name)
    and step.estimate is :install(_)
    and are_repairs(area, name, repairs)

  claim after_steps(area, name, [step] + repairs, day)
    == after_steps(area, name, repairs, day) + installed(step, repairs, day)

  if repairs.last() is some(last) {
    spec rest = repairs[..repairs.size - 1]
    installed_is_apart(area, name, step, rest, day)
    prove ([step] + repairs)[..repairs.size] == [step] + rest
    spec there = after_steps(area, name, rest, day)
    spec added = installed(step, rest, day)
    prove after_step(there + added, last, day)
      == after_step(there, last, day) + after_step(added, last, day)
  }
}

proof fn installed_alike(a: Step, b: Step, repairs: [Step], day: time.Date) {
  require a.estimate is :install(_) and a.estimate == b.estimate
  require every step in repairs { step.estimate is not :install(_) }

  spec by_a = installed(a, repairs, day)
  spec by_b = installed(b, repairs, day)

  claim by_a.size == 1
    and by_b.size == 1
    and by_a[0].rooms == a.new_rooms
    and by_a[0].open == by_b[0].open
    and by_a[0].evidence == by_b[0].evidence

  if repairs.size > 0 { installed_alike(a, b, repairs[..repairs.size - 1], day) }
}

// If a trial installation gains anything, then every room that's fitted in that way counts.
pub proof fn every_new_room_counts(
  area: Area,
  terms: Terms,
  trial: Step,
  step: Step,
  repairs: [Step],
) {
  require is_for(trial, area.room_type, terms.name) and trial.estimate is :install(_)
  require step.room_type == trial.room_type and step.estimate == trial.estimate
  require are_repairs(area, terms.name, repairs)
  require gain_in(area, terms, [trial] + repairs) > gain_in(area, terms, repairs)

  claim gain_in(area, terms, [step] + repairs) == gain_in(area, terms, repairs) + step.new_rooms

  installed_is_apart(area, terms.name, step, repairs, terms.day)
  installed_alike(step, trial, repairs, terms.day)
  prove rooms_backed(installed(step, repairs, terms.day), terms) == step.new_rooms
}
