part of rating

// By the same scheme, `a` meets every standard that `b` does.
pub spec fn is_no_worse(a: Rating, b: Rating) -> Bool {
  identical(a.scheme, b.scheme)
    and every standard: Standard { is_met(a, standard) or not is_met(b, standard) }
}

pub proof fn no_worse_earns_no_less(a: Rating, b: Rating) {
  require is_no_worse(a, b)

  claim points_earned(a) >= points_earned(b)
  claim every stars: Int { reaches(a, stars) or not reaches(b, stars) }

  prove every group in b.scheme.groups {
    best_points(a, group.awards) >= best_points(b, group.awards)
  }

  prove points_earned(a) >= points_earned(b)
  prove every band in b.scheme.bands { passes(a, band) or not passes(b, band) }
}

pub proof fn upgrade_is_no_worse(
  after: Rating,
  before: Rating,
  steps: [Step],
  work_day: time.Date,
) {
  require identical(after.scheme, before.scheme) and after.day == before.day
  require is_upgraded(after.hotel, before.hotel, steps, work_day)

  claim is_no_worse(after, before)

  prove every standard: Standard { is_met(after, standard) or not is_met(before, standard) } by {
    if before.scheme.facilities.get(standard.facility) is some(facility) {
      spec terms = terms_for(before, standard.facility, facility)
      upgraded_covers(after.hotel, before.hotel, steps, work_day, terms)
    }
  }
}
