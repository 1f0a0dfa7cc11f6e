import random
import ./helpers { inn, inspected, install, small_scheme, today, verify }
import ./hotel { Entry, Inventory }
import ./model { Job }
import ./samples { some_criteria, some_hotel, some_large_case }
import ./scheme { Criteria }

test "estimates that can't be used are reported, and the rest still make a plan" {
  estimates = [
    install("recepton", 1),
    install("tv", 1),
    install("sauna", 1),
    verify("sauna", 1),
    verify("lift", 1),
    install("reception", 50),
    verify("reception", 1),
  ]

  result = review(small_scheme(), Hotel.new(Inventory { ..inn(["sauna"]), estimates }), today)
  expect result.assessment.stars == 0
  expect result.proposal is :affordable(plan) and plan.cost == 50
  expect result.unusable_estimates.map(item => "{item.work} {item.facility}: {item.reason}") == [
    "install recepton: not_in_scheme",
    "install tv: wrong_scope",
    "install sauna: already_listed",
    "verify lift: not_listed",
  ]
}

test "an estimate whose evidence is too weak for the scheme is reported" {
  var inventory = inn(["reception", "indoor pool"], tvs: 41)
  inventory.facilities.push(Entry { name: "lift" })
  inventory.estimates.push(verify("lift", 450, :photo))
  result = review(small_scheme(), Hotel.new(inventory), today)
  expect result.proposal is :out_of_reach(_)
  expect result.unusable_estimates.map(item => "{item.work} {item.facility}: {item.reason}")
    == ["verify lift: lacks_evidence"]
}

test "a hotel loses nothing by dropping the estimates that it's told can't be used" {
  set_time_limit(120s)
  var reasons = Set<Reason>()
  for seed in 0..200 {
    (criteria, inventory) = some_large_case(u64(seed))
    scheme = Scheme.new(criteria)
    first = review(scheme, Hotel.new(inventory), today)
    var trimmed = copy inventory
    for item in first.unusable_estimates {
      reasons.add(item.reason)
      edit estimates = match trimmed.room_types.find_where(rooms => rooms.name == item.room_type) {
        some(at) => trimmed.room_types[at].estimates
        none => trimmed.estimates
      }

      estimates.retain(job => job.work() != item.work or job.facility() != item.facility)
    }

    second = review(scheme, Hotel.new(trimmed), today)
    expect outcome(second.proposal) == outcome(first.proposal)
  }

  expect reasons.has(:wrong_scope) and reasons.has(:already_listed)
}

// Plans that tie may differ in their steps, but not in this.
fn outcome(proposal: Proposal) -> Text {
  match proposal {
    :top_band => "top band"
    :affordable(plan) | :over_budget(plan) => "{plan.steps.size} jobs for {plan.cost}"
    :out_of_reach(left) => "{left}"
  }
}

// A job's facility, as it will be listed in the job's place after these jobs.
fn entries_after(take hotel: Inventory, job: Job, jobs: [Job]) -> List<Entry> {
  for done in jobs { hotel = model.after(hotel, done, today) }
  room_type = hotel.room_types.first_where(rooms => rooms.name == job.room_type)
  entries = if room_type is some(rooms) { rooms.facilities } else { hotel.facilities }
  entries.filter(entry => entry.name == model.facility(job.estimate))
}

// How many of those entries the model would count.
fn counted_after(criteria: Criteria, hotel: Inventory, job: Job, jobs: [Job]) -> Int {
  is_for_hotel = criteria.facilities[model.facility(job.estimate)].scope == :hotel
  if is_for_hotel != (job.room_type is none) { return 0 }
  entries_after(hotel, job, jobs).count(entry => model.counts(criteria, hotel, entry, today))
}

// Whether more counts with the job than without it, in any set of these jobs.
fn ever_helps(criteria: Criteria, hotel: Inventory, job: Job, jobs: [Job]) -> Bool {
  var sets: List<List<Job>> = [[]]
  for next in jobs { sets.append(sets.map(set => set + [next])) }
  sets.any(set => {
    counted_after(criteria, hotel, job, set)
      > counted_after(criteria, hotel, job, set.filter(other => other != job))
  })
}

// Returns the reasons that were given.
fn check_unusable(seed: u64) -> List<Reason> {
  var rng = random.new(seed)
  criteria = some_criteria(edit rng)
  hotel = some_hotel(edit rng, criteria, 20)
  reported = review(Scheme.new(criteria), Hotel.new(hotel), today).unusable_estimates
  all_jobs = model.possible_jobs(hotel)
  for job in all_jobs {
    name = model.facility(job.estimate)
    jobs = all_jobs.filter(other => {
      other.room_type == job.room_type and model.facility(other.estimate) == name
    })

    found = reported.first_where(item => {
      item.room_type == job.room_type and item.facility == name and item.work == job.estimate.work()
    })

    at_best = entries_after(hotel, job, jobs)
    is_spare = not at_best.is_empty() and counted_after(criteria, hotel, job, jobs) == at_best.size
    expect (found is none) == (ever_helps(criteria, hotel, job, jobs) or is_spare)

    // With the other kind of flaw mended, the one that's named would still be there.
    if found?.reason is some(:out_of_season) {
      expect at_best.any(entry => {
        not model.counts(criteria, hotel, Entry { ..inspected(name), open: entry.open }, today)
      })
    } else if found?.reason is some(:lacks_evidence) {
      expect at_best.any(entry => {
        not model.counts(criteria, hotel, Entry { name, evidence: entry.evidence }, today)
      })
    }
  }

  reported.map(item => item.reason)
}

test "an estimate is reported just when it can't help, unless its facility does without it" {
  set_time_limit(120s)
  var reasons = Set<Reason>()
  for seed in 0..1000 { reasons.extend(check_unusable(u64(seed))) }

  // The samples name only the scheme's facilities, and get every other reason.
  expect Reason.all.filter(reason => not reasons.has(reason)) == [:not_in_scheme]
}
