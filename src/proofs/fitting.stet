part of fitting

import ../area {
  every_new_room_counts, gain_in, is_part_for, part_gains_the_same, rooms_added, rooms_listed,
}
import ../bundle { is_join, is_pairing }
import ../hotel { can_do, can_do_both, gain_is_no_less, gains_add_up, rooms_gained }
import ../share { whole }

// What a search is about.
pub spec data Subject { hotel: Hotel, terms: Terms }

// The hotel can do the bundle's steps, which are all for this facility, and they gain what it says.
spec fn is_sound(subject: Subject, bundle: Bundle) -> Bool {
  steps = steps_of(bundle)
  can_do(subject.hotel, steps)
    and (every step in steps { step.estimate.facility() == subject.terms.name })
    and bundle.gain <= rooms_gained(subject.hotel, subject.terms, steps)
}

spec fn is_site(area: Area, terms: Terms, site: Site) -> Bool {
  site.room_type == area.room_type
    and site.free_rooms == area.size - rooms_listed(area.listings, terms.name)
    and every way in site.ways { is_way(area, terms, way) }
}

spec fn is_way(area: Area, terms: Terms, way: Way) -> Bool {
  repairs = steps_of(way.repairs)
  are_repairs(area, terms.name, repairs)
    and way.repairs.gain == gain_in(area, terms, repairs)
    and if way.installation is some(job) {
      any trial: Step {
        trial.estimate == job and is_trial(area, terms, trial, repairs)
      }
    }
}

// An installation that was tried before these repairs, and gained something.
spec fn is_trial(area: Area, terms: Terms, trial: Step, repairs: [Step]) -> Bool {
  is_for(trial, area.room_type, terms.name)
    and trial.estimate is :install(_)
    and area.estimates.has(trial.estimate)
    and gain_in(area, terms, [trial] + repairs) > gain_in(area, terms, repairs)
}

spec fn is_installing(site: Site, way: Way, bundle: Bundle) -> Bool {
  first = steps_of(bundle).first() else return false
  steps_of(bundle) == [first] + steps_of(way.repairs)
    and first.room_type == site.room_type
    and way.installation == first.estimate
    and first.new_rooms <= site.free_rooms
    and bundle.gain == first.new_rooms + way.repairs.gain
}

// A sound bundle whose steps are all at this site.
spec fn is_option(subject: Subject, site: Site, bundle: Bundle) -> Bool {
  is_sound(subject, bundle) and every step in steps_of(bundle) { step.room_type == site.room_type }
}

// All that the search can take from this site is sound.
spec fn is_sound_site(subject: Subject, site: Site) -> Bool {
  every way in site.ways {
    is_option(subject, site, way.repairs) and every bundle: Bundle {
      is_option(subject, site, bundle) or not is_installing(site, way, bundle)
    }
  }
}

proof fn work_is_sound(subject: Subject, at: Size, few: Area, bundle: Bundle) {
  spec hotel = subject.hotel
  spec name = subject.terms.name
  spec steps = steps_of(bundle)

  require at < hotel.areas.size and hotel.areas[at].scope() == subject.terms.facility.scope
  require is_part_for(name, few, hotel.areas[at])
  require every step in steps {
    is_for(step, few.room_type, name) and few.estimates.has(step.estimate)
  }

  require rooms_listed(few.listings, name) + steps.sum(step => step.new_rooms) <= few.size
  require bundle.gain == gain_in(few, subject.terms, steps)

  claim is_sound(subject, bundle)

  part_gains_the_same(few, hotel.areas[at], subject.terms, steps)
  gain_is_no_less(hotel, subject.terms, steps)
  prove every other, area in hotel.areas {
    every facility: Name {
      rooms_added(steps, area.room_type, facility)
        == if other == at and facility == name { steps.sum(step => step.new_rooms) } else { 0 }
    }
  }
}

proof fn site_is_sound(subject: Subject, at: Size, few: Area, site: Site) {
  require at < subject.hotel.areas.size
    and subject.hotel.areas[at].scope() == subject.terms.facility.scope
  require is_part_for(subject.terms.name, few, subject.hotel.areas[at])
    and is_site(few, subject.terms, site)

  claim is_sound_site(subject, site)

  prove every way in site.ways {
    steps_of(way.repairs).sum(step => step.new_rooms) == 0 and is_option(subject, site, way.repairs)
  }

  prove every way in site.ways {
    every bundle: Bundle {
      if is_installing(site, way, bundle) { is_option(subject, site, bundle) }
    }
  } by {
    spec first = steps_of(bundle)[0]
    spec repairs = steps_of(way.repairs)
    prove every trial: Step {
      if trial.estimate == first.estimate and is_trial(few, subject.terms, trial, repairs) {
        gain_in(few, subject.terms, [first] + repairs) == bundle.gain
      }
    } by {
      every_new_room_counts(few, subject.terms, trial, first, repairs)
    }

    work_is_sound(subject, at, few, bundle)
  }
}

// With these steps done, the facility counts in this share of the rooms.
pub spec fn meets_after(subject: Subject, steps: [Step], threshold: Threshold) -> Bool {
  (covered_rooms(subject.hotel, subject.terms) + rooms_gained(subject.hotel, subject.terms, steps))
      * whole
    >= total_rooms(subject.hotel, subject.terms.facility.scope) * threshold.units
}

spec fn are_sound_sites(subject: Subject, sites: [Site]) -> Bool {
  (every site in sites { is_sound_site(subject, site) }) and every later in 0..sites.size {
    every at in 0..later { sites[at].room_type != sites[later].room_type }
  }
}

spec fn are_elsewhere(sites: [Site], others: [Site]) -> Bool {
  every site in sites {
    every other in others { site.room_type != other.room_type }
  }
}

spec fn avoids(bundle: Bundle, site: Site) -> Bool {
  every step in steps_of(bundle) { step.room_type != site.room_type }
}

// The bundles are sound, and have no work at these sites.
spec fn leave_free(subject: Subject, bundles: [Bundle], sites: [Site]) -> Bool {
  every bundle in bundles {
    is_sound(subject, bundle) and every site in sites { avoids(bundle, site) }
  }
}

proof fn empty_is_sound(subject: Subject) {
  claim can_do(subject.hotel, []) and rooms_gained(subject.hotel, subject.terms, []) >= 0

  gain_is_no_less(subject.hotel, subject.terms, [])
}

proof fn join_is_sound(
  subject: Subject,
  elsewhere: Bundle,
  site: Site,
  here: Bundle,
  both: Bundle,
) {
  require is_sound(subject, elsewhere) and avoids(elsewhere, site)
  require is_option(subject, site, here) and is_join(both, elsewhere, here)

  claim is_sound(subject, both)

  // The two are in different places, so both can be done, and no room is gained twice.
  can_do_both(subject.hotel, steps_of(elsewhere), steps_of(here))
  gains_add_up(subject.hotel, subject.terms, steps_of(elsewhere), steps_of(here))
}

proof fn choices_are_sound(
  subject: Subject,
  before: [Bundle],
  site: Site,
  options: [Bundle],
  after: [Bundle],
  later: [Site],
) {
  require leave_free(subject, before, later) and every bundle in before { avoids(bundle, site) }
  require every other in later { other.room_type != site.room_type }
  require every option in options { is_option(subject, site, option) }
  require every both in after { is_pairing(both, before, options) }

  claim leave_free(subject, after, later)

  prove every both in after {
    every bundle in before {
      every option in options {
        if is_join(both, bundle, option) {
          is_sound(subject, both) and every other in later { avoids(both, other) }
        }
      }
    }
  } by {
    join_is_sound(subject, bundle, site, option, both)
  }
}
