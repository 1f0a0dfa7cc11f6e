part of area

import ../season { longer_serves }

// What a job to extend or verify does to one listing.
spec fn is_mended(before: Listing, after: Listing, step: Step, day: time.Date) -> Bool {
  if before.facility != step.estimate.facility() { return after == before }
  after.facility == before.facility and after.rooms == before.rooms and match step.estimate {
    :install(_) => false
    :extend(job) => after.open == before.open.union(job.open) and after.evidence == before.evidence
    :verify(job) => after.open == before.open
      and after.evidence == before.evidence + [Evidence { kind: job.evidence, date: day }]
  }
}

proof fn all_mended(before: [Listing], after: [Listing], step: Step, day: time.Date, name: Name) {
  require step.estimate is not :install(_) and before.size == after.size
  require every at in 0..before.size { is_mended(before[at], after[at], step, day) }

  claim listed(after, name)
    == if name == step.estimate.facility() {
      after_step(listed(before, name), step, day)
    } else {
      listed(before, name)
    }

  if before.size > 0 {
    last = before.size - 1
    all_mended(before[..last], after[..last], step, day, name)
    listed_last(before, name)
  }
}

proof fn listed_last(listings: [Listing], name: Name) {
  require listings.size > 0

  spec last = listings[listings.size - 1]

  claim listed(listings, name)
    == listed(listings[..listings.size - 1], name)
      + if last.facility == name {
        [Listed { rooms: last.rooms, open: last.open, evidence: last.evidence }]
      } else {
        []
      }
}

proof fn listed_rooms(listings: [Listing], name: Name) {
  claim listed(listings, name).sum(each => each.rooms) == rooms_listed(listings, name)
}

proof fn rooms_after_step(before: [Listed], step: Step, day: time.Date) {
  claim after_step(before, step, day).sum(each => each.rooms)
    == before.sum(each => each.rooms) + step.new_rooms
}

proof fn rooms_after_steps(area: Area, name: Name, steps: [Step], day: time.Date) {
  claim after_steps(area, name, steps, day).sum(each => each.rooms)
    == rooms_listed(area.listings, name) + rooms_added(steps, area.room_type, name)

  if steps.last() is some(last) {
    rooms_after_steps(area, name, steps[..steps.size - 1], day)
    rooms_after_step(after_steps(area, name, steps[..steps.size - 1], day), last, day)
  }
}

pub proof fn upgraded_rooms(after: Area, before: Area, steps: [Step], day: time.Date, name: Name) {
  require is_upgraded_area(after, before, steps, day)

  claim rooms_listed(after.listings, name)
    == rooms_listed(before.listings, name) + rooms_added(steps, before.room_type, name)

  rooms_after_steps(before, name, steps, day)
}

spec fn rooms_backed(items: [Listed], terms: Terms) -> Int {
  items.sum(each => if is_backed(each.open, each.evidence, terms) { each.rooms } else { 0 })
}

// The rooms in which the terms' facility will count, once the steps are done on `day`.
pub spec fn rooms_counted_after(area: Area, terms: Terms, steps: [Step], day: time.Date) -> Int {
  rooms_backed(after_steps(area, terms.name, steps, day), terms)
}

pub proof fn counted_as_listed(listings: [Listing], terms: Terms) {
  claim rooms_backed(listed(listings, terms.name), terms)
    == listings.sum(listing => if counts(listing, terms) { Int(listing.rooms) } else { 0 })

  if listings.size > 0 { counted_as_listed(listings[..listings.size - 1], terms) }
}

pub proof fn upgraded_area_counts(
  after: Area,
  before: Area,
  steps: [Step],
  day: time.Date,
  terms: Terms,
) {
  require is_upgraded_area(after, before, steps, day)

  claim rooms_counted(after, terms) == rooms_counted_after(before, terms, steps, day)
}

proof fn step_loses_nothing(before: [Listed], step: Step, day: time.Date, terms: Terms) {
  claim rooms_backed(after_step(before, step, day), terms) >= rooms_backed(before, terms)

  if before.last() is some(last) and step.estimate is not :install(_) {
    spec rest = before[..before.size - 1]
    spec mended = after_step(before, step, day)[rest.size]
    step_loses_nothing(rest, step, day, terms)
    longer_serves(last.open, mended.open, terms.hotel_open, terms.facility.min_months)
  }
}

pub proof fn steps_lose_nothing(area: Area, terms: Terms, steps: [Step], day: time.Date) {
  claim rooms_counted_after(area, terms, steps, day) >= rooms_counted(area, terms)

  if steps.last() is some(last) {
    steps_lose_nothing(area, terms, steps[..steps.size - 1], day)
    step_loses_nothing(
      after_steps(area, terms.name, steps[..steps.size - 1], day),
      last,
      day,
      terms,
    )
  }
}
