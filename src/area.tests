import ./helpers { date, months, today }

fn tv_terms() -> Terms {
  Terms {
    name: "tv",
    facility: Facility { scope: :rooms, evidence: :document },
    hotel_open: months("apr-oct"),
    day: today,
    evidence_valid_days: 365,
  }
}

const invoice = Evidence { kind: :document, date: today }
const photo = Evidence { kind: :photo, date: today }

fn tvs(rooms: Rooms, take items: List<Evidence>, open: Str = "jan-dec") -> Listing {
  Listing { facility: "tv", rooms, open: months(open), evidence: items }
}

test "a listing's flaws say why it doesn't count" {
  expect tvs(1, [photo, invoice]).flaws(tv_terms()) == []
  expect tvs(1, [photo]).flaws(tv_terms()) == [:weak_evidence]
  expect tvs(1, [], "may-oct").flaws(tv_terms()) == [:out_of_season, :no_evidence]
}

test "a new photo doesn't renew an expired or postdated inspection" {
  inspection = Evidence { kind: :inspection, date: date(each("2026-01-06", "2072-01-07")) }
  expect tvs(1, [inspection, photo]).flaws(tv_terms()) == [:evidence_not_current]
}

test "only the rooms of listings that count are covered" {
  var doubles = Area.of_rooms("Double", 30)
  doubles.add(tvs(10, [invoice]))
  doubles.add(tvs(7, [photo]))
  doubles.add(tvs(5, [invoice]))
  doubles.add(Listing { ..tvs(30, [invoice]), facility: "safe" })
  expect doubles.covered(tv_terms()) == 15
  expect doubles.rooms_without("tv") == 8
}

test "a facility can't be listed in more rooms than there are" {
  var doubles = Area.of_rooms("Double", 30)
  doubles.add(tvs(20, [invoice]))
  expect doubles.add(tvs(11, [invoice])) fails ListedTooOften {
    room_type: "Double",
    facility: "tv",
  }

  doubles.add(tvs(10, [invoice]))
  expect doubles.covered(tv_terms()) == 30
}
