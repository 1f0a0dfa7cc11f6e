part of hotel

// The rooms in which a facility will count, once the steps are done on `day`.
pub spec fn covered_rooms_after(hotel: Hotel, terms: Terms, steps: [Step], day: time.Date) -> Int {
  hotel.areas.sum(area => if area.scope() == terms.facility.scope {
    rooms_counted_after(area, terms, steps, day)
  } else {
    0
  })
}

pub proof fn upgraded_covers(
  after: Hotel,
  before: Hotel,
  steps: [Step],
  day: time.Date,
  terms: Terms,
) {
  require is_upgraded(after, before, steps, day)

  claim covered_rooms(after, terms) == covered_rooms_after(before, terms, steps, day)
  claim covered_rooms(after, terms) >= covered_rooms(before, terms)
  claim total_rooms(after, terms.facility.scope) == total_rooms(before, terms.facility.scope)

  prove every at in 0..after.areas.size {
    rooms_counted(after.areas[at], terms)
        == rooms_counted_after(before.areas[at], terms, steps, day)
      and rooms_counted(after.areas[at], terms) >= rooms_counted(before.areas[at], terms)
      and after.areas[at].scope() == before.areas[at].scope()
      and after.areas[at].size == before.areas[at].size
  } by {
    upgraded_area_counts(after.areas[at], before.areas[at], steps, day, terms)
    steps_lose_nothing(before.areas[at], terms, steps, day)
  }
}
