// A rating scheme: the facilities that it knows, the points that they earn, and its star bands.
import json { Json }
import ./evidence
import ./season { MonthCount }
import ./share { Threshold }

// Hotels choose some of the names in a report, so a name can't hold a line break or a terminal
// code.
pub type Name = Text
  where not it.is_blank() and not it.chars.any(c => c.is_unsafe_to_print()),
    "must not be blank or hold control characters"

// A facility either serves the whole hotel, as a lift does, or is found room by room.
pub type Scope = hotel | rooms

// What it takes for a facility to count.
pub data Facility { scope: Scope, evidence: evidence.Kind, min_months: MonthCount = 12 }

// A facility in at least this share of the rooms.
pub data Standard { facility: Name, percent: Threshold = 100 }

// The points for meeting a standard.
pub data Award { facility: Name, percent: Threshold = 100, points: u32 }

// Amenities that overlap. A hotel gets only the best award that it has earned in each group.
pub data Group { name: Name, awards: List<Award> }

// A band also asks for everything that the bands below it do.
pub data Band { stars: Int, points: u32, mandatory: List<Standard> = [] }

// A scheme as staff write it, before its parts are checked against each other.
pub data Criteria is Json {
  evidence_valid_days: u32,
  facilities: Map<Name, Facility>,
  groups: List<Group> = [],
  bands: List<Band>,
}

pub type Scheme {
  pub readonly evidence_valid_days: u32,
  pub readonly facilities: Map<Name, Facility>,
  pub readonly groups: List<Group>,
  pub readonly bands: List<Band>,  // The band for n stars is at n - 1.
}
  // No facility is in two groups, where it would earn points twice.
  claim every at, group in @groups {
    every award in group.awards { not is_grouped(@groups[..at], award.facility) }
  }

pub spec fn is_grouped(groups: [Group], facility: Name) -> Bool {
  any group in groups {
    any award in group.awards { award.facility == facility }
  }
}

pub type Problem =
  | misnumbered_bands
  | unknown_facility(Name)
  | share_of_hotel_facility(Name)
  | in_two_groups(Name)

pub Problem is Shown {
  fn text(self) -> Text {
    match self {
      :misnumbered_bands => "the bands must be for 1 star, 2 stars and so on, in that order"
      :unknown_facility(name) => "\"{name}\" isn't among the facilities"
      :share_of_hotel_facility(name) =>
        "\"{name}\" serves the whole hotel, so it can't have a percent"
      :in_two_groups(name) => "\"{name}\" is in two groups, so it would earn points twice"
    }
  }
}

pub fn Award.standard(self) -> Standard {
  claim result.facility == @facility and result.percent == @percent

  Standard { facility: @facility, percent: @percent }
}

pub fn Scheme.new(take criteria: Criteria) -> Scheme fails Problem {
  spec written = old criteria

  // A scheme asks for just what staff wrote, and its bands are in order of their stars.
  claim if succeeds {
    result.evidence_valid_days == written.evidence_valid_days
      and identical(result.facilities, written.facilities)
      and result.groups == written.groups
      and result.bands == written.bands
  }

  claim if succeeds {
    every at, band in result.bands { band.stars == at + 1 }
  }

  if criteria.bands.is_empty() { fail Problem.misnumbered_bands }
  for at, band in criteria.bands {
    if band.stars != at + 1 { fail Problem.misnumbered_bands }
    for standard in band.mandatory { criteria.check_standard(standard) }
  }

  var group_of = Map<Name, Int>()
  for at, group in criteria.groups {
    for done, award in group.awards {
      invariant every past in 0..at {
        every other in criteria.groups[past].awards { group_of.get(other.facility) == past }
      }

      invariant every other in group.awards[..done] { group_of.get(other.facility) == at }

      criteria.check_standard(award.standard())
      if group_of.get_or_insert(award.facility, at) != at {
        fail Problem.in_two_groups(award.facility)
      }
    }
  }

  Criteria { evidence_valid_days, facilities, groups, bands } = take criteria
  Scheme { evidence_valid_days, facilities, groups, bands }
}

pub fn Scheme.from_json(source: [u8]) -> Scheme fails Problem | json.Error {
  Scheme.new(json.decode_strict<Criteria>(source))
}

// All that a band and the ones below it ask for, with the highest threshold for each facility.
pub data Requirements { points: u32, mandatory: Map<Name, Threshold> }

// One of these bands has this very standard.
pub spec fn is_asked(bands: [Band], facility: Name, percent: Threshold) -> Bool {
  any band in bands {
    any standard in band.mandatory {
      standard.facility == facility and standard.percent == percent
    }
  }
}

// `mandatory` asks for at least as much as this standard does.
pub spec fn includes(mandatory: Map<Name, Threshold>, standard: Standard) -> Bool {
  mandatory.get(standard.facility) is some(percent) and percent >= standard.percent
}

internal fn Scheme.requirements(self, stars: Size) -> Requirements {
  require stars <= @bands.size

  // It leaves out nothing that these bands ask for, and adds nothing.
  claim every band in @bands[..stars] {
    band.points <= result.points
      and every standard in band.mandatory { includes(result.mandatory, standard) }
  }

  claim result.points == 0 or any band in @bands[..stars] { band.points == result.points }
  claim every facility, percent in result.mandatory { is_asked(@bands[..stars], facility, percent) }

  var all = Requirements { points: 0, mandatory: Map() }
  for band in @bands[..stars] {
    all.points = max(all.points, band.points)
    for standard in band.mandatory {
      edit percent = all.mandatory.get_or_insert(standard.facility, standard.percent)
      if standard.percent > percent { percent = standard.percent }
    }
  }

  all
}

fn Criteria.check_standard(self, standard: Standard) {
  facility =
    @facilities.get(standard.facility) else fail Problem.unknown_facility(standard.facility)
  if facility.scope == :hotel and standard.percent != 100 {
    fail Problem.share_of_hotel_facility(standard.facility)
  }
}
