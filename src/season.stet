// The months of the year in which a hotel is open, or a facility is available.

const month_names: [Str; 12] = [
  "jan", "feb", "mar", "apr", "may", "jun", "jul", "aug", "sep", "oct", "nov", "dec",
]

pub type MonthCount = Int where 1 <= it <= 12

// January is `months[0]`.
pub data Season { months: [Bool; 12] } where any month in 0..12 { months[month] }

pub const all_year = Season { months: [true; 12] }

pub Season is Shown, FromText {
  misfit = "must be months such as \"jun-sep\" or \"dec-mar,jul\""

  // Writes the months as `read` takes them.
  fn text(self) -> Text {
    if self == all_year { return "jan-dec" }
    var ranges = List<Text>()
    for first in 0..12 {
      if not @months[first] or @months[(first + 11) % 12] { continue }
      var last = first
      while @months[(last + 1) % 12] { last = (last + 1) % 12 }
      ranges.push(
        if last == first { month_names[first] } else { "{month_names[first]}-{month_names[last]}" }
      )
    }

    ranges.join(",")
  }

  // Reads months and ranges of them, such as "jun-sep" or "dec-mar,jul". A range includes both
  // ends, and may run over the new year.
  fn read(text: Str) -> Season? {
    var months = [false; 12]
    for range in text.lower_ascii().split(',') {
      (start, end) = range.cut('-')
      first = try month_names.find(start.trim())
      last = try month_names.find((end else start).trim())
      for offset in 0..=(last - first).floor_mod(12) { months[(first + offset) % 12] = true }
    }

    Season { months }
  }
}

pub fn Season.union(self, other: Season) -> Season {
  claim never panics
  claim every month in 0..12 {
    result.months[month] == (@months[month] or other.months[month])
  }

  var months = @months
  for month in 0..12 { months[month] = @months[month] or other.months[month] }
  Season { months }
}

// Whether a facility with this season is available in `min_months` of the months in which its hotel
// is open, or else in all of them.
pub fn Season.serves(self, hotel: Season, min_months: MonthCount) -> Bool {
  spec is_always_there = every month in 0..12 { @months[month] or not hotel.months[month] }
  spec months_there = range_list(0, 12).count(month => @months[month] and hotel.months[month])

  claim never panics
  claim result == (is_always_there or months_there >= min_months)

  // A facility that no guest could ever use doesn't count.
  claim if result {
    any month in 0..12 { @months[month] and hotel.months[month] }
  }

  var available = 0, has_gap = false
  for month in 0..12 {
    invariant available == range_list(0, month).count(past => @months[past] and hotel.months[past])

    if not hotel.months[month] { continue }
    if @months[month] { available += 1 } else { has_gap = true }
  }

  not has_gap or available >= min_months
}

// Opening a facility in more months never stops it from serving.
pub proof fn longer_serves(shorter: Season, longer: Season, hotel: Season, min_months: MonthCount) {
  require every month in 0..12 { longer.months[month] or not shorter.months[month] }

  claim if shorter.serves(hotel, min_months) { longer.serves(hotel, min_months) }
}
