part of hotel

import ../area {
  known_area_counts, known_area_fades, later_work_counts, rooms_counted_after, steps_lose_nothing,
  upgraded_area_counts,
}

// The rooms in which a facility will count, once the steps are done on `day`.
spec fn covered_rooms_after(hotel: Hotel, terms: Terms, steps: [Step], day: time.Date) -> Int {
  hotel.areas.sum(area => if area.scope() == terms.facility.scope {
    rooms_counted_after(area, terms, steps, day)
  } else {
    0
  })
}

pub proof fn upgraded_covers(
  after: Hotel,
  before: Hotel,
  steps: [Step],
  day: time.Date,
  terms: Terms,
) {
  require is_upgraded(after, before, steps, day)

  claim covered_rooms(after, terms) == covered_rooms_after(before, terms, steps, day)
  claim covered_rooms(after, terms) >= covered_rooms(before, terms)
  claim total_rooms(after, terms.facility.scope) == total_rooms(before, terms.facility.scope)

  prove every at in 0..after.areas.size {
    rooms_counted(after.areas[at], terms)
        == rooms_counted_after(before.areas[at], terms, steps, day)
      and rooms_counted(after.areas[at], terms) >= rooms_counted(before.areas[at], terms)
      and after.areas[at].scope() == before.areas[at].scope()
      and after.areas[at].size == before.areas[at].size
  } by {
    upgraded_area_counts(after.areas[at], before.areas[at], steps, day, terms)
    steps_lose_nothing(before.areas[at], terms, steps, day)
  }
}

pub proof fn known_covers(known: Hotel, hotel: Hotel, day: time.Date, terms: Terms) {
  require is_known_on(known, hotel, day)

  claim covered_rooms(known, terms) <= covered_rooms(hotel, terms)
  claim if terms.day == day { covered_rooms(known, terms) == covered_rooms(hotel, terms) }
  claim total_rooms(known, terms.facility.scope) == total_rooms(hotel, terms.facility.scope)

  prove every at, area in hotel.areas {
    rooms_counted(known.areas[at], terms) <= rooms_counted(area, terms)
      and (terms.day != day or rooms_counted(known.areas[at], terms) == rooms_counted(area, terms))
      and known.areas[at].scope() == area.scope()
      and known.areas[at].size == area.size
  } by {
    known_area_counts(known.areas[at], area, day, terms)
  }
}

pub proof fn known_fades(
  known: Hotel,
  hotel: Hotel,
  day: time.Date,
  terms: Terms,
  later: time.Date,
) {
  require is_known_on(known, hotel, day)
  require day.day_number() <= terms.day.day_number() <= later.day_number()

  spec then = Terms { ..terms, day: later }
  spec is_expired = later.day_number() > day.day_number() + terms.evidence_valid_days

  claim covered_rooms(known, then) <= covered_rooms(known, terms)
  claim if is_expired { covered_rooms(known, then) == 0 }

  prove every at, area in known.areas {
    rooms_counted(area, then) <= rooms_counted(area, terms)
      and (not is_expired or rooms_counted(area, then) == 0)
  } by {
    known_area_fades(area, hotel.areas[at], day, terms, later)
  }
}

pub proof fn later_work_covers(
  hotel: Hotel,
  terms: Terms,
  steps: [Step],
  day: time.Date,
  later: time.Date,
) {
  require day.day_number() <= later.day_number() <= terms.day.day_number()

  claim covered_rooms_after(hotel, terms, steps, later)
    >= covered_rooms_after(hotel, terms, steps, day)

  prove every area in hotel.areas {
    rooms_counted_after(area, terms, steps, later) >= rooms_counted_after(area, terms, steps, day)
  } by {
    later_work_counts(area, terms, steps, day, later)
  }
}
