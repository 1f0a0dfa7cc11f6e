import ./helpers { date }

test "evidence is current from its date to the end of its term" {
  photo = Evidence { kind: :photo, date: date("2026-01-07") }
  expect not photo.is_current(date("2026-01-06"), 365)
  expect photo.is_current(date("2026-01-07"), 365)
  expect photo.is_current(date("2027-01-07"), 365)
  expect not photo.is_current(date("2027-01-08"), 365)
}

test "stronger evidence stands in for weaker, but not the reverse" {
  document = Evidence { kind: :document, date: date("2026-01-07") }
  expect Kind.all.filter(kind => document.is_at_least(kind)) == [:declaration, :photo, :document]
}
