part of area

// The rooms that the steps would add to those in which the terms' facility counts.
pub spec fn gain_in(area: Area, terms: Terms, steps: [Step]) -> Int {
  rooms_counted_after(area, terms, steps, terms.day) - rooms_counted(area, terms)
}

pub spec fn touches(steps: [Step], room_type: Name?, name: Name) -> Bool {
  any step in steps { is_for(step, room_type, name) }
}

// No two steps, one from each list, are for the same facility in the same place.
pub spec fn are_apart(a: [Step], b: [Step]) -> Bool {
  every step in a { not touches(b, step.room_type, step.estimate.facility()) }
}

// Steps for other places or facilities change nothing here, whether they come before or after.
proof fn others_change_nothing(area: Area, name: Name, a: [Step], b: [Step], day: time.Date) {
  claim if not touches(b, area.room_type, name) {
    after_steps(area, name, a + b, day) == after_steps(area, name, a, day)
  }

  claim if not touches(a, area.room_type, name) {
    after_steps(area, name, a + b, day) == after_steps(area, name, b, day)
  }

  if b.size > 0 {
    others_change_nothing(area, name, a, b[..b.size - 1], day)
    prove (a + b)[..a.size + b.size - 1] == a + b[..b.size - 1]
  } else {
    untouched_is_unchanged(area, name, a, day)
  }
}

proof fn untouched_is_unchanged(area: Area, name: Name, steps: [Step], day: time.Date) {
  claim if not touches(steps, area.room_type, name) {
    after_steps(area, name, steps, day) == listed(area.listings, name)
  }

  if steps.size > 0 {
    untouched_is_unchanged(area, name, steps[..steps.size - 1], day)
  }
}

pub proof fn untouched_gains_nothing(area: Area, terms: Terms, steps: [Step]) {
  claim if not touches(steps, area.room_type, terms.name) { gain_in(area, terms, steps) == 0 }

  untouched_is_unchanged(area, terms.name, steps, terms.day)
  counted_as_listed(area.listings, terms)
}

pub proof fn area_gains_add_up(area: Area, terms: Terms, a: [Step], b: [Step]) {
  require are_apart(a, b)

  claim gain_in(area, terms, a + b) == gain_in(area, terms, a) + gain_in(area, terms, b)

  others_change_nothing(area, terms.name, a, b, terms.day)
  untouched_gains_nothing(area, terms, a)
  untouched_gains_nothing(area, terms, b)
}

pub proof fn untouched_adds_nothing(steps: [Step], room_type: Name?, name: Name) {
  claim touches(steps, room_type, name) or rooms_added(steps, room_type, name) == 0
}

pub proof fn area_has_rooms_for_both(area: Area, a: [Step], b: [Step]) {
  require are_apart(a, b) and has_rooms_for(area, a) and has_rooms_for(area, b)

  claim has_rooms_for(area, a + b)

  prove every name: Name {
    rooms_listed(area.listings, name) + rooms_added(a + b, area.room_type, name) <= area.size
  } by {
    untouched_adds_nothing(a, area.room_type, name)
    untouched_adds_nothing(b, area.room_type, name)
    prove rooms_added(a + b, area.room_type, name)
      == rooms_added(a, area.room_type, name) + rooms_added(b, area.room_type, name)
  }
}
