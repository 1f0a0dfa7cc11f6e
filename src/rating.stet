// The points and the star band that a hotel earns.
part proofs/rating

import time
import ./area { Terms }
import ./hotel { Hotel, covered_rooms, total_rooms }
import ./scheme { Award, Band, Facility, Group, Name, Scheme, Standard }
import ./share { Share, Threshold, whole }
import ./upgrade { Step }

// A hotel, judged by a scheme on a given day.
pub data Rating { scheme: read Scheme, hotel: read Hotel, day: time.Date }

pub spec fn terms_for(rating: Rating, name: Name, facility: Facility) -> Terms {
  Terms {
    name,
    facility,
    hotel_open: rating.hotel.open,
    day: rating.day,
    evidence_valid_days: rating.scheme.evidence_valid_days,
  }
}

// None if the scheme doesn't know the facility.
pub fn Rating.terms(self, name: Name) -> Terms? {
  Terms {
    name,
    facility: try @scheme.facilities.get(name),
    hotel_open: @hotel.open,
    day: @day,
    evidence_valid_days: @scheme.evidence_valid_days,
  }
}

// These are the whole rooms in which the facility counts, and all the rooms that there are.
pub spec fn is_share(rating: Rating, name: Name, share: Share) -> Bool {
  facility = rating.scheme.facilities.get(name) else return false
  share.covered == covered_rooms(rating.hotel, terms_for(rating, name, facility))
    and share.total == total_rooms(rating.hotel, facility.scope)
}

pub fn Rating.share(self, facility: Name) -> Share {
  claim is_share(self, facility, result)

  @hotel.share(@terms(facility) else panic("a scheme's standards name only its own facilities"))
}

pub spec fn is_met(rating: Rating, standard: Standard) -> Bool {
  facility = rating.scheme.facilities.get(standard.facility) else return false
  covered_rooms(rating.hotel, terms_for(rating, standard.facility, facility)) * whole
    >= total_rooms(rating.hotel, facility.scope) * standard.percent.units
}

// A hotel that meets a threshold meets any lower one.
pub proof fn lower_is_met(rating: Rating, standard: Standard, percent: Threshold) {
  claim if percent >= standard.percent and is_met(rating, Standard { ..standard, percent }) {
    is_met(rating, standard)
  }
}

pub fn Rating.meets(self, standard: Standard) -> Bool {
  claim result == is_met(self, standard)

  @share(standard.facility).meets(standard.percent)
}

// The most points of any of these awards that the hotel has earned.
pub spec fn best_points(rating: Rating, awards: [Award]) -> Int {
  claim every award in awards {
    if is_met(rating, award.standard()) { award.points <= result }
  }

  claim result == 0
    or any award in awards { is_met(rating, award.standard()) and award.points == result }

  last = awards.last() else return 0
  others = best_points(rating, awards[..awards.size - 1])
  if is_met(rating, last.standard()) { max(others, Int(last.points)) } else { others }
}

// The award that counts in this group. Of equal ones, it's the first.
pub fn Rating.best_award(self, group: Group) -> Award? {
  claim (result?.points else 0) == best_points(self, group.awards)
  claim if result is some(best) {
    best.points > 0 and group.awards.has(best) and is_met(self, best.standard())
  }

  var best: Award? = none
  for award in group.awards {
    if award.points > (best?.points else 0) and @meets(award.standard()) { best = award }
  }

  best
}

pub spec fn points_earned(rating: Rating) -> Int {
  rating.scheme.groups.sum(group => best_points(rating, group.awards))
}

pub fn Rating.points(self) -> Int {
  claim result == points_earned(self)

  var points = 0
  for group in @scheme.groups { points += @best_award(group)?.points else 0 }
  points
}

pub spec fn passes(rating: Rating, band: Band) -> Bool {
  points_earned(rating) >= band.points
    and every standard in band.mandatory { is_met(rating, standard) }
}

// The hotel has earned at least this many stars.
pub spec fn reaches(rating: Rating, stars: Int) -> Bool {
  bands = rating.scheme.bands
  0 <= stars <= bands.size and every at in 0..stars { passes(rating, bands[at]) }
}

// The hotel has earned this many stars, and no more.
pub spec fn earns(rating: Rating, stars: Int) -> Bool {
  bands = rating.scheme.bands
  reaches(rating, stars) and (stars == bands.size or not passes(rating, bands[stars]))
}

pub fn Rating.stars(self) -> Size {
  claim earns(self, result)

  // Points never make up for a missing mandatory facility.
  claim every at, band in @scheme.bands {
    every standard in band.mandatory { is_met(self, standard) or result <= at }
  }

  points = @points()
  for below, band in @scheme.bands {
    if points < band.points { return below }
    for standard in band.mandatory {
      if not @meets(standard) { return below }
    }
  }

  @scheme.bands.size
}

// No job costs a hotel a point or a star, whenever it's done and whenever the hotel is assessed.
pub proof fn work_never_costs_a_star(before: Rating, steps: [Step], work_day: time.Date) {
  claim if before.hotel.after(steps, work_day) returns hotel {
    after = Rating { scheme: before.scheme, hotel, day: before.day }
    points_earned(after) >= points_earned(before) and every stars: Int {
      if earns(before, stars) { reaches(after, stars) }
    }
  }

  if before.hotel.after(steps, work_day) returns hotel {
    spec after = Rating { scheme: before.scheme, hotel, day: before.day }
    upgrade_is_no_worse(after, before, steps, work_day)

    // Points and bands depend only on which standards are met.
    no_worse_earns_no_less(after, before)
  }
}
