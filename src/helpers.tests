// What the tests of several modules share.
import time
import ./season { Season }

pub fn date(text: Str) -> time.Date { time.Date.read(text) else panic("not a date") }

pub fn months(text: Str) -> Season { Season.read(text) else panic("not a season") }

pub const today = time.Date { year: 2027, month: 1, day: 7 }
