part of rating

import ../hotel {
  is_known_on, is_upgraded, known_covers, known_fades, later_work_covers, upgraded_covers,
}

// By the same scheme, `a` meets every standard that `b` does.
spec fn is_no_worse(a: Rating, b: Rating) -> Bool {
  identical(a.scheme, b.scheme)
    and every standard: Standard { is_met(a, standard) or not is_met(b, standard) }
}

pub proof fn no_worse_earns_no_less(a: Rating, b: Rating) {
  require is_no_worse(a, b)

  claim points_earned(a) >= points_earned(b)
  claim every stars: Int { reaches(a, stars) or not reaches(b, stars) }
}

proof fn upgrade_is_no_worse(after: Rating, before: Rating, steps: [Step], work_day: time.Date) {
  require identical(after.scheme, before.scheme) and after.day == before.day
  require is_upgraded(after.hotel, before.hotel, steps, work_day)

  claim is_no_worse(after, before)

  prove every standard: Standard { is_met(after, standard) or not is_met(before, standard) } by {
    if before.scheme.facilities.get(standard.facility) is some(facility) {
      spec terms = terms_for(before, standard.facility, facility)
      upgraded_covers(after.hotel, before.hotel, steps, work_day, terms)
    }
  }
}

pub proof fn known_is_no_better(known: Rating, whole_hotel: Rating, day: time.Date) {
  require identical(known.scheme, whole_hotel.scheme) and known.day == whole_hotel.day
  require is_known_on(known.hotel, whole_hotel.hotel, day)

  claim is_no_worse(whole_hotel, known)
  claim if known.day == day { is_no_worse(known, whole_hotel) }

  prove every standard: Standard {
    (is_met(whole_hotel, standard) or not is_met(known, standard))
      and (known.day != day or is_met(known, standard) or not is_met(whole_hotel, standard))
  } by {
    if known.scheme.facilities.get(standard.facility) is some(facility) {
      known_covers(
        known.hotel,
        whole_hotel.hotel,
        day,
        terms_for(known, standard.facility, facility),
      )
    }
  }
}

// With no evidence from after `day`, a hotel's band can only fall from then on.
pub proof fn band_only_falls(known: Rating, hotel: Hotel, day: time.Date, later: time.Date) {
  require is_known_on(known.hotel, hotel, day)
  require day.day_number() <= known.day.day_number() <= later.day_number()

  spec then = Rating { ..known, day: later }

  claim is_no_worse(known, then)

  prove every standard: Standard { is_met(known, standard) or not is_met(then, standard) } by {
    if known.scheme.facilities.get(standard.facility) is some(facility) {
      known_fades(known.hotel, hotel, day, terms_for(known, standard.facility, facility), later)
    }
  }
}

// Once all its evidence has expired, a hotel is no better than it was before any work.
pub proof fn expired_is_no_better(known: Rating, upgraded: Hotel, before: Rating, steps: [Step]) {
  require identical(known.scheme, before.scheme)
  require is_upgraded(upgraded, before.hotel, steps, before.day)
    and is_known_on(known.hotel, upgraded, before.day)
  require known.day.day_number() > before.day.day_number() + known.scheme.evidence_valid_days

  claim is_no_worse(before, known)

  prove every standard: Standard { is_met(before, standard) or not is_met(known, standard) } by {
    if known.scheme.facilities.get(standard.facility) is some(facility) {
      spec terms = terms_for(before, standard.facility, facility)
      known_fades(known.hotel, upgraded, before.day, terms, known.day)
      known_covers(known.hotel, upgraded, before.day, terms)
      upgraded_covers(upgraded, before.hotel, steps, before.day, terms)
      prove covered_rooms(before.hotel, terms) >= 0
    }
  }
}

pub proof fn later_work_is_no_worse(
  put_off: Rating,
  at_once: Rating,
  hotel: Hotel,
  steps: [Step],
  day: time.Date,
  later: time.Date,
) {
  require identical(put_off.scheme, at_once.scheme) and put_off.day == at_once.day
  require is_upgraded(at_once.hotel, hotel, steps, day)
    and is_upgraded(put_off.hotel, hotel, steps, later)
  require day.day_number() <= later.day_number() <= put_off.day.day_number()

  claim is_no_worse(put_off, at_once)

  prove every standard: Standard { is_met(put_off, standard) or not is_met(at_once, standard) } by {
    if at_once.scheme.facilities.get(standard.facility) is some(facility) {
      spec terms = terms_for(at_once, standard.facility, facility)
      upgraded_covers(at_once.hotel, hotel, steps, day, terms)
      upgraded_covers(put_off.hotel, hotel, steps, later, terms)
      later_work_covers(hotel, terms, steps, day, later)
    }
  }
}
