// The share of a hotel's rooms that have something. It's all whole numbers, so nothing is rounded
// in the hotel's favor.
import json { Json }

pub type Percent = Decimal(2)

// A share that a scheme asks for. It isn't 0, which a hotel would meet by having nothing.
pub type Threshold = Percent where 0 < it <= 100

// 100%, in a Percent's units.
pub const whole = 10_000

// `covered` of a hotel's `total` rooms have a facility. One that serves the whole hotel is 0 or 1
// out of 1.
pub data Share is Json { covered: u32, total: u32 } where total > 0 and covered <= total

// The fewest rooms that meet the threshold.
pub fn rooms_needed(total: u32, threshold: Threshold) -> u32 {
  claim result * whole >= total * threshold.units
  claim (result - 1) * whole < total * threshold.units

  // Any hotel could meet any threshold, and none meets one with no rooms.
  claim result <= total
  claim if total > 0 { result > 0 }

  u32((Int(total) * threshold.units).ceil_div(whole))
}

pub fn Share.meets(self, threshold: Threshold) -> Bool {
  claim result == (@covered * whole >= @total * threshold.units)

  // "Every room" means every room, however large the hotel is.
  claim if threshold == 100 { result == (@covered == @total) }

  @covered >= rooms_needed(@total, threshold)
}

// The share as it's shown, rounded down.
pub fn Share.percent(self) -> Percent {
  claim result.units * @total <= @covered * whole < (result.units + 1) * @total

  Percent.units(Int(@covered) * whole / Int(@total))
}

// A report never shows a share that looks enough beside a standard that's missed, or the reverse.
pub proof fn shown_share_agrees(share: Share, threshold: Threshold) {
  claim share.meets(threshold) == (share.percent() >= threshold)
}
