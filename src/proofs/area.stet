part of area

// What a job to extend or verify does to one listing.
spec fn is_mended(before: Listing, after: Listing, step: Step, day: time.Date) -> Bool {
  if before.facility != step.estimate.facility() { return after == before }
  after.facility == before.facility and after.rooms == before.rooms and match step.estimate {
    :install(_) => false
    :extend(job) => after.open == before.open.union(job.open) and after.evidence == before.evidence
    :verify(job) => after.open == before.open
      and after.evidence == before.evidence + [Evidence { kind: job.evidence, date: day }]
  }
}

proof fn all_mended(before: [Listing], after: [Listing], step: Step, day: time.Date, name: Name) {
  require step.estimate is not :install(_) and before.size == after.size
  require every at in 0..before.size { is_mended(before[at], after[at], step, day) }

  claim listed(after, name)
    == if name == step.estimate.facility() {
      after_step(listed(before, name), step, day)
    } else {
      listed(before, name)
    }

  if before.size > 0 {
    last = before.size - 1
    all_mended(before[..last], after[..last], step, day, name)
    listed_last(before, name)
    listed_last(after, name)
    prove is_mended(before[last], after[last], step, day)
  }
}

proof fn listed_last(listings: [Listing], name: Name) {
  require listings.size > 0

  spec last = listings[listings.size - 1]

  claim listed(listings, name)
    == listed(listings[..listings.size - 1], name)
      + if last.facility == name {
        [Listed { rooms: last.rooms, open: last.open, evidence: last.evidence }]
      } else {
        []
      }
}

pub proof fn listed_rooms(listings: [Listing], name: Name) {
  claim listed(listings, name).sum(each => each.rooms) == rooms_listed(listings, name)
}

proof fn rooms_after_step(before: [Listed], step: Step, day: time.Date) {
  claim after_step(before, step, day).sum(each => each.rooms)
    == before.sum(each => each.rooms) + step.new_rooms
}

proof fn rooms_after_steps(area: Area, name: Name, steps: [Step], day: time.Date) {
  claim after_steps(area, name, steps, day).sum(each => each.rooms)
    == rooms_listed(area.listings, name) + rooms_added(steps, area.room_type, name)

  listed_rooms(area.listings, name)
  if steps.last() is some(last) {
    rooms_after_steps(area, name, steps[..steps.size - 1], day)
    rooms_after_step(after_steps(area, name, steps[..steps.size - 1], day), last, day)
  }
}

pub proof fn upgraded_rooms(after: Area, before: Area, steps: [Step], day: time.Date, name: Name) {
  require is_upgraded_area(after, before, steps, day)

  claim rooms_listed(after.listings, name)
    == rooms_listed(before.listings, name) + rooms_added(steps, before.room_type, name)

  listed_rooms(after.listings, name)
  rooms_after_steps(before, name, steps, day)
}
