// A hotel's band, with the reasons for it.
import time
import ./area { Flaw, Rooms }
import ./hotel { Hotel }
import ./rating { Rating, earns, points_earned }
import ./scheme { Award, Name, Scheme, Scope }
import ./share { Share, Threshold, rooms_needed }

pub data Assessment {
  hotel: Name,
  day: time.Date,
  stars: Size,
  points: Int,
  scores: List<Score>,
  coverage: List<Coverage>,
  not_counted: List<NotCounted>,
  next_band: Shortfall?,  // None if the hotel has the top band.
}

// The award that earned a group's points.
pub data Score { group: Name, award: Award }

// The rooms that have one of the scheme's room facilities.
pub data Coverage { facility: Name, share: Share }

// Something that the hotel lists, but that earns it nothing.
pub data NotCounted { facility: Name, room_type: Name?, rooms: Rooms, flaws: List<Flaw> }

// What keeps a hotel from a band.
pub data Shortfall { stars: Size, missing: List<Gap>, points_short: Int }

// A mandatory standard that isn't met.
pub data Gap { facility: Name, scope: Scope, percent: Threshold, share: Share, rooms_needed: u32 }

pub fn assess(scheme: Scheme, hotel: Hotel, day: time.Date) -> Assessment {
  claim earns(Rating { scheme, hotel, day }, result.stars)
  claim result.points == points_earned(Rating { scheme, hotel, day })

  rating = Rating { scheme, hotel, day }
  stars = rating.stars()
  Assessment {
    hotel: hotel.name,
    day,
    stars,
    points: rating.points(),
    scores: scheme.groups.filter_map(group => Score {
      group: group.name,
      award: try rating.best_award(group),
    }),
    coverage: room_coverage(rating),
    not_counted: not_counted(rating),
    next_band: if stars < scheme.bands.size { shortfall(rating, stars + 1) } else { none },
  }
}

pub fn shortfall(rating: Rating, stars: Size) -> Shortfall {
  requirements = rating.scheme.requirements(stars)
  var missing = List<Gap>()
  for facility, percent in requirements.mandatory {
    share = rating.share(facility)
    if share.meets(percent) { continue }
    scope = rating.scheme.facilities[facility].scope
    missing.push(Gap {
      facility,
      scope,
      percent,
      share,
      rooms_needed: rooms_needed(share.total, percent),
    })
  }

  Shortfall { stars, missing, points_short: max(requirements.points - rating.points(), 0) }
}

fn room_coverage(rating: Rating) -> List<Coverage> {
  var coverage = List<Coverage>()
  for name, facility in rating.scheme.facilities {
    if facility.scope == :rooms {
      coverage.push(Coverage { facility: name, share: rating.share(name) })
    }
  }

  coverage
}

fn not_counted(rating: Rating) -> List<NotCounted> {
  var found = List<NotCounted>()
  for area in rating.hotel.areas {
    for listing in area.listings {
      flaws: List<Flaw> = match rating.terms(listing.facility) {
        none => [:not_in_scheme]
        some(terms) if terms.facility.scope != area.scope() => [:wrong_scope]
        some(terms) => listing.flaws(terms)
      }

      if flaws.is_empty() { continue }
      found.push(NotCounted {
        facility: listing.facility,
        room_type: area.room_type,
        rooms: listing.rooms,
        flaws,
      })
    }
  }

  found
}
