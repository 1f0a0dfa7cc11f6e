part of plan

import ../hotel { is_known_on }
import ../rating {
  band_only_falls, expired_is_no_better, known_is_no_better, later_work_is_no_worse,
  no_worse_earns_no_less,
}

spec fn reaches_on(stars: Size, scheme: Scheme, hotel: Hotel, number: Int) -> Bool {
  -719_528 <= number <= 2_932_896
    and reaches(Rating { scheme, hotel, day: time.Date.from_day_number(number) }, stars)
}

// What halving finds: the hotel has its stars on the day with this number, and not on the next.
// It doesn't look at `from`, or at a day when all evidence from then has expired.
spec fn is_turning_day(
  stars: Size,
  scheme: Scheme,
  hotel: Hotel,
  from: time.Date,
  number: Int,
) -> Bool {
  from.day_number() <= number
    and (number == from.day_number() or reaches_on(stars, scheme, hotel, number))
    and (number == from.day_number() + scheme.evidence_valid_days
      or not reaches_on(stars, scheme, hotel, number + 1))
}

proof fn last_day_is_right(before: Rating, plan: Plan, upgraded: Hotel, known: Hotel) {
  spec scheme = before.scheme
  spec from = before.day

  require is_upgraded(upgraded, before.hotel, plan.steps, from)
    and is_known_on(known, upgraded, from)
  require reaches(Rating { scheme, hotel: upgraded, day: from }, plan.stars)
    and not reaches(before, plan.stars)
  require is_turning_day(plan.stars, scheme, known, from, plan.holds_until.day_number())

  claim from <= plan.holds_until
  claim holds_through(scheme, before.hotel, plan, from)
  claim lapses_after(scheme, known, plan)

  spec last = plan.holds_until
  known_is_no_better(
    Rating { scheme, hotel: known, day: from },
    Rating { scheme, hotel: upgraded, day: from },
    from,
  )
  no_worse_earns_no_less(
    Rating { scheme, hotel: known, day: from },
    Rating { scheme, hotel: upgraded, day: from },
  )

  // It has its stars on the last day, and so on every day before, since its band only falls.
  prove reaches(Rating { scheme, hotel: known, day: last }, plan.stars)

  prove every work_day: time.Date {
    every day: time.Date {
      every put_off: Hotel {
        if from <= work_day
            and work_day <= day
            and day <= last
            and is_upgraded(put_off, before.hotel, plan.steps, work_day) {
          reaches(Rating { scheme, hotel: put_off, day }, plan.stars)
        }
      }
    }
  } by {
    spec as_known = Rating { scheme, hotel: known, day }
    spec at_once = Rating { scheme, hotel: upgraded, day }
    spec done_later = Rating { scheme, hotel: put_off, day }
    band_only_falls(as_known, upgraded, from, last)
    no_worse_earns_no_less(as_known, Rating { scheme, hotel: known, day: last })
    known_is_no_better(as_known, at_once, from)
    no_worse_earns_no_less(at_once, as_known)
    later_work_is_no_worse(done_later, at_once, before.hotel, plan.steps, from, work_day)
    no_worse_earns_no_less(done_later, at_once)
  }

  prove every day: time.Date {
    day <= last or not reaches(Rating { scheme, hotel: known, day }, plan.stars)
  } by {
    spec then = Rating { scheme, hotel: known, day }
    if day.day_number() > from.day_number() + scheme.evidence_valid_days {
      expired_is_no_better(then, upgraded, before, plan.steps)
      no_worse_earns_no_less(before, then)
    } else if day.day_number() > last.day_number() {
      spec next = Rating {
        scheme,
        hotel: known,
        day: time.Date.from_day_number(last.day_number() + 1),
      }

      band_only_falls(next, upgraded, from, day)
      no_worse_earns_no_less(next, then)
    }
  }
}
