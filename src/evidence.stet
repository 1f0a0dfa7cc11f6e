// What a hotel shows to back up what it says.
import json { Json }
import time

// A declaration is the hotel's own word. A document is an invoice, a license or the like.
pub table Kind | strength: Int {
  declaration  | 1
  photo        | 2
  document     | 3
  inspection   | 4
}

pub data Evidence is Json { kind: Kind, date: time.Date }

pub fn Evidence.is_at_least(self, kind: Kind) -> Bool { @kind.strength >= kind.strength }

// Evidence is current from its date until `valid_days` later, including both days.
pub fn Evidence.is_current(self, day: time.Date, valid_days: u32) -> Bool {
  claim result == (@date.day_number() <= day.day_number() <= @date.day_number() + valid_days)

  0 <= time.days_between(@date, day) <= valid_days
}
