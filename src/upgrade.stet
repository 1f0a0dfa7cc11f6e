// The work that a hotel could have done, and what it would cost.
import json { Json }
import ./evidence
import ./scheme { Name }
import ./season { Season, all_year }

// All of a hotel's costs are in one currency.
pub type Money = Decimal(2)
pub type Cost = Money where it >= 0

// The hotel's estimate for one job, in one room type or for the hotel as a whole.
pub type Estimate = install(Install) | extend(Extend) | verify(Verify)

pub Estimate is Json { tag = :member("work") }

// Puts a facility in rooms that aren't listed as having it. `cost` is paid once, however many rooms
// are fitted, and `evidence` is what the work will leave the hotel with.
pub data Install {
  facility: Name,
  cost: Cost,
  per_room: Cost = 0,
  open: Season = all_year,
  evidence: evidence.Kind,
}

// Opens a facility in these months too.
pub data Extend { facility: Name, cost: Cost, open: Season = all_year }

// Gets new evidence for a facility.
pub data Verify { facility: Name, cost: Cost, evidence: evidence.Kind }

// The kinds of job, in the order in which they're done, so that new rooms get the later ones too.
pub type Work = install | extend | verify

pub fn Estimate.work(self) -> Work {
  match self {
    :install(_) => :install
    :extend(_) => :extend
    :verify(_) => :verify
  }
}

pub fn Estimate.facility(self) -> read Name {
  match self {
    :install(job) => job.facility
    :extend(job) => job.facility
    :verify(job) => job.facility
  }
}

// The price of a job that fits `new_rooms` rooms, in cents.
pub spec fn price(estimate: Estimate, new_rooms: Int) -> Int {
  match estimate {
    :install(job) => job.cost.units + job.per_room.units * new_rooms
    :extend(job) => job.cost.units
    :verify(job) => job.cost.units
  }
}

// None if the price is too large to hold.
pub fn Estimate.cost(self, new_rooms: u32) -> Cost? {
  claim (result is none) == (price(self, new_rooms) > Int.max_value())
  claim if result is some(cost) { cost.units == price(self, new_rooms) }

  match self {
    :install(job) => {
      for_rooms = try job.per_room.units.checked_mul(new_rooms)
      Money.units(try job.cost.units.checked_add(for_rooms))
    }
    :extend(job) => job.cost
    :verify(job) => job.cost
  }
}

// A job to carry out. Only an installation has new rooms.
pub type Step {
  pub readonly room_type: Name?,
  pub readonly estimate: Estimate,
  pub readonly new_rooms: u32,
  pub readonly cost: Cost,
} where (estimate is :install(_)) == (new_rooms > 0)
  claim @cost.units == price(@estimate, @new_rooms)

pub Step is Json

internal fn Step.new(take room_type: Name?, take estimate: Estimate, new_rooms: u32 = 0) -> Step {
  cost = estimate.cost(new_rooms) else panic("a hotel's estimates were added up when it was read")
  Step { room_type, estimate, new_rooms, cost }
}
