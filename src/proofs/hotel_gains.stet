part of hotel

import ../area { are_apart, area_gains_add_up, gain_in }

// The rooms that the steps would add to those in which the terms' facility counts.
pub spec fn rooms_gained(hotel: Hotel, terms: Terms, steps: [Step]) -> Int {
  hotel.areas.sum(area => if area.scope() == terms.facility.scope {
    gain_in(area, terms, steps)
  } else {
    0
  })
}

pub proof fn gain_is_covered(hotel: Hotel, terms: Terms, steps: [Step]) {
  claim covered_rooms_after(hotel, terms, steps, terms.day)
    == covered_rooms(hotel, terms) + rooms_gained(hotel, terms, steps)
}

// A gain in one area is never canceled by a loss in another.
pub proof fn gain_is_no_less(hotel: Hotel, terms: Terms, steps: [Step]) {
  claim rooms_gained(hotel, terms, steps) >= 0
  claim every area in hotel.areas {
    area.scope() != terms.facility.scope
      or rooms_gained(hotel, terms, steps) >= gain_in(area, terms, steps)
  }

  prove every area in hotel.areas { gain_in(area, terms, steps) >= 0 } by {
    steps_lose_nothing(area, terms, steps, terms.day)
  }
}

pub proof fn gains_add_up(hotel: Hotel, terms: Terms, a: [Step], b: [Step]) {
  require are_apart(a, b)

  claim rooms_gained(hotel, terms, a + b)
    == rooms_gained(hotel, terms, a) + rooms_gained(hotel, terms, b)

  prove every area in hotel.areas {
    gain_in(area, terms, a + b) == gain_in(area, terms, a) + gain_in(area, terms, b)
  } by {
    area_gains_add_up(area, terms, a, b)
  }
}

pub proof fn can_do_both(hotel: Hotel, a: [Step], b: [Step]) {
  require are_apart(a, b) and can_do(hotel, a) and can_do(hotel, b)

  claim can_do(hotel, a + b)

  // In each area, at most one of the two installs any one facility.
  prove every area in hotel.areas { has_rooms_for(area, a + b) }
}
