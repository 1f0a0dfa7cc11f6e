// A hotel's band, with the reasons for it.
import time
import ./area { Area, Flaw, Listing, Rooms, counts }
import ./hotel { Hotel }
import ./rating {
  Rating, best_points, earns, is_met, is_share, lower_is_met, points_earned, terms_for,
}
import ./scheme { Award, Group, Name, Scheme, Scope, Standard, is_asked }
import ./share { Share, Threshold, rooms_needed, whole }

pub data Assessment {
  hotel: Name,
  day: time.Date,
  stars: Size,
  points: Int,
  scores: List<Score>,
  coverage: List<Coverage>,
  not_counted: List<NotCounted>,
  next_band: Shortfall?,  // None if the hotel has the top band.
}

// The award that earned a group's points.
pub data Score { group: Name, award: Award }

// The rooms that have one of the scheme's room facilities.
pub data Coverage { facility: Name, share: Share }

// Something that the hotel lists, but that doesn't count.
pub data NotCounted { facility: Name, room_type: Name?, rooms: Rooms, flaws: List<Flaw> }

// What keeps a hotel from a band.
pub data Shortfall { stars: Size, missing: List<Gap>, points_short: Int }

// A mandatory standard that isn't met.
pub data Gap { facility: Name, scope: Scope, percent: Threshold, share: Share, rooms_needed: u32 }

pub fn assess(scheme: Scheme, hotel: Hotel, day: time.Date) -> Assessment {
  spec judged = Rating { scheme, hotel, day }

  claim result.hotel == hotel.name and result.day == day
  claim earns(judged, result.stars)
  claim result.points == points_earned(judged)

  // The reasons that staff read are the ones that decided the band.
  claim are_scores(judged, result.scores)
  claim result.scores.sum(score => score.award.points) == result.points
  claim is_coverage(judged, result.coverage)
  claim are_not_counted(judged, result.not_counted)
  claim (result.next_band is none) == (result.stars == scheme.bands.size)
  claim if result.next_band is some(next) {
    next.stars == result.stars + 1 and is_shortfall(judged, next)
  }

  // A hotel is never kept from a band without being told why.
  claim if result.next_band is some(next) { next.points_short > 0 or not next.missing.is_empty() }

  rating = Rating { scheme, hotel, day }
  stars = rating.stars()
  Assessment {
    hotel: hotel.name,
    day,
    stars,
    points: rating.points(),
    scores: scores(rating),
    coverage: room_coverage(rating),
    not_counted: not_counted(rating),
    next_band: if stars < scheme.bands.size { shortfall(rating, stars + 1) } else { none },
  }
}

// Each group that earns points has one score, which names the best award that's met there.
spec fn are_scores(rating: Rating, scores: [Score]) -> Bool {
  earning = earning_groups(rating, rating.scheme.groups)
  scores.size == earning.size and every at, score in scores { is_score(rating, earning[at], score) }
}

spec fn earning_groups(rating: Rating, groups: [Group]) -> [Group] {
  groups.filter(group => best_points(rating, group.awards) > 0)
}

spec fn is_score(rating: Rating, group: Group, score: Score) -> Bool {
  score.group == group.name
    and group.awards.has(score.award)
    and is_met(rating, score.award.standard())
    and score.award.points == best_points(rating, group.awards)
}

fn scores(rating: Rating) -> List<Score> {
  claim are_scores(rating, result)
  claim result.sum(score => score.award.points) == points_earned(rating)

  var found = List<Score>()
  for done, group in rating.scheme.groups {
    spec earning = earning_groups(rating, rating.scheme.groups[..done])

    invariant found.size == earning.size
    invariant every at, score in found { is_score(rating, earning[at], score) }

    if rating.best_award(group) is some(award) { found.push(Score { group: group.name, award }) }
  }

  found
}

// It names just the mandatory facilities that are missed in these bands, each once and at its
// highest threshold, and the points that would satisfy all of the bands.
pub spec fn is_shortfall(rating: Rating, left: Shortfall) -> Bool {
  if left.stars > rating.scheme.bands.size { return false }
  bands = rating.scheme.bands[..left.stars]
  points = points_earned(rating) + left.points_short
  (every gap in left.missing {
    is_asked(bands, gap.facility, gap.percent) and is_gap(rating, gap)
  })
    and (every band in bands {
      every standard in band.mandatory { is_met(rating, standard) or names(left.missing, standard) }
    })
    and names_each_once(left.missing)
    and (every band in bands { band.points <= points })
    and (left.points_short == 0
      or (left.points_short > 0 and any band in bands { band.points == points }))
}

spec fn names(gaps: [Gap], standard: Standard) -> Bool {
  any gap in gaps {
    gap.facility == standard.facility and gap.percent >= standard.percent
  }
}

spec fn names_each_once(gaps: [Gap]) -> Bool {
  every later in 0..gaps.size {
    every at in 0..later { gaps[at].facility != gaps[later].facility }
  }
}

// The standard is missed, and `rooms_needed` is the fewest rooms that would meet it.
spec fn is_gap(rating: Rating, gap: Gap) -> Bool {
  asked = gap.share.total * gap.percent.units
  is_share(rating, gap.facility, gap.share)
    and rating.scheme.facilities.get(gap.facility)?.scope == gap.scope
    and gap.share.covered < gap.rooms_needed
    and (gap.rooms_needed - 1) * whole < asked <= gap.rooms_needed * whole
}

pub fn shortfall(rating: Rating, stars: Size) -> Shortfall {
  claim result.stars == stars and is_shortfall(rating, result)

  requirements = rating.scheme.requirements(stars)
  var missing = List<Gap>()
  for facility, percent in requirements.mandatory {
    invariant names_each_once(missing) and every gap in missing { not _rest.has(gap.facility) }
    invariant every gap in missing {
      requirements.mandatory.get(gap.facility) == gap.percent and is_gap(rating, gap)
    }

    invariant every name, least in requirements.mandatory {
      _rest.has(name)
        or is_met(rating, Standard { facility: name, percent: least })
        or any gap in missing { gap.facility == name }
    }

    share = rating.share(facility)
    if share.meets(percent) { continue }
    scope = rating.scheme.facilities[facility].scope
    missing.push(Gap {
      facility,
      scope,
      percent,
      share,
      rooms_needed: rooms_needed(share.total, percent),
    })
  }

  prove every band in rating.scheme.bands[..stars] {
    every standard in band.mandatory { is_met(rating, standard) or names(missing, standard) }
  } by {
    if requirements.mandatory.get(standard.facility) is some(least) {
      lower_is_met(rating, standard, least)
    }
  }

  Shortfall { stars, missing, points_short: max(requirements.points - rating.points(), 0) }
}

// It has each of the scheme's room facilities once, with its true share.
spec fn is_coverage(rating: Rating, coverage: [Coverage]) -> Bool {
  in_rooms = rating.scheme.facilities.entry_list().filter(entry => entry.value.scope == :rooms)
  coverage.map(item => item.facility) == in_rooms.map(entry => entry.key)
    and every item in coverage { is_share(rating, item.facility, item.share) }
}

fn room_coverage(rating: Rating) -> List<Coverage> {
  claim is_coverage(rating, result)

  var coverage = List<Coverage>()
  for name, facility in rating.scheme.facilities {
    if facility.scope == :rooms {
      coverage.push(Coverage { facility: name, share: rating.share(name) })
    }
  }

  coverage
}

// It has just the listings that don't count, and gives a reason for each.
spec fn are_not_counted(rating: Rating, items: [NotCounted]) -> Bool {
  places(items) == rating.hotel.areas.flat_map(area => wasted(rating, area, area.listings))
    and every item in items { not item.flaws.is_empty() }
}

spec fn places(items: [NotCounted]) -> [(Name, Name?, Rooms)] {
  items.map(item => (item.facility, item.room_type, item.rooms))
}

spec fn wasted(rating: Rating, area: Area, listings: [Listing]) -> [(Name, Name?, Rooms)] {
  listings
    .filter(listing => not is_counted(rating, area, listing))
    .map(listing => (listing.facility, area.room_type, listing.rooms))
}

spec fn is_counted(rating: Rating, area: Area, listing: Listing) -> Bool {
  facility = rating.scheme.facilities.get(listing.facility) else return false
  facility.scope == area.scope() and counts(listing, terms_for(rating, listing.facility, facility))
}

fn not_counted(rating: Rating) -> List<NotCounted> {
  claim are_not_counted(rating, result)

  var found = List<NotCounted>()
  for done, area in rating.hotel.areas {
    spec earlier = rating.hotel.areas[..done].flat_map(past => wasted(rating, past, past.listings))

    invariant places(found) == earlier
    invariant every item in found { not item.flaws.is_empty() }

    for at, listing in area.listings {
      invariant places(found) == earlier + wasted(rating, area, area.listings[..at])
      invariant every item in found { not item.flaws.is_empty() }

      flaws: List<Flaw> = match rating.terms(listing.facility) {
        none => [:not_in_scheme]
        some(terms) if terms.facility.scope != area.scope() => [:wrong_scope]
        some(terms) => listing.flaws(terms)
      }

      if flaws.is_empty() { continue }
      found.push(NotCounted {
        facility: listing.facility,
        room_type: area.room_type,
        rooms: listing.rooms,
        flaws,
      })
    }
  }

  found
}
