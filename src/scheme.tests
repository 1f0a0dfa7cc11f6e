import ./helpers { with_one_slip }

const sample = `
  {
    "evidence_valid_days": 365,
    "facilities": {
      "lift": {"scope": "hotel", "evidence": "document"},
      "pool": {"scope": "hotel", "evidence": "photo", "min_months": 3},
      "tv": {"scope": "rooms", "evidence": "photo"}
    },
    "groups": [
      {"name": "Swimming", "awards": [{"facility": "pool", "points": 10}]},
      {"name": "Television", "awards": [
        {"facility": "tv", "percent": 50, "points": 2},
        {"facility": "tv", "points": 5}
      ]}
    ],
    "bands": [
      {"stars": 1, "points": 0},
      {"stars": 2, "points": 12, "mandatory": [{"facility": "lift"}]}
    ]
  }
  `

fn changed(from: Str, to: Str) -> Scheme { Scheme.from_json(sample.replace(from, to)) }

test "a standard is for every room, and a facility for every month, unless the scheme says less" {
  scheme = Scheme.from_json(sample)
  expect scheme.groups[1].awards.map(award => award.percent) == [50, 100]
  expect scheme.facilities.values().map(facility => facility.min_months) == [12, 3, 12]
}

test "bands count up from one star" {
  expect changed(`"stars": 2`, each(`"stars": 1`, `"stars": 3`)) fails Problem.misnumbered_bands
  expect Scheme.from_json(
    `{"evidence_valid_days": 1, "facilities": {}, "bands": []}`
  ) fails Problem.misnumbered_bands
}

test "bands and groups name only the scheme's facilities" {
  expect changed(`"facility": "lift"`, `"facility": "lfit"`) fails Problem.unknown_facility("lfit")
  expect changed(`"facility": "pool"`, `"facility": "spa"`) fails Problem.unknown_facility("spa")
}

test "a facility that serves the whole hotel has no share" {
  expect changed(
    `"facility": "lift"`,
    `"facility": "lift", "percent": 50`,
  ) fails Problem.share_of_hotel_facility("lift")
}

test "a facility can't earn points in two groups" {
  expect changed(`"facility": "pool"`, `"facility": "tv"`) fails Problem.in_two_groups("tv")
}

test "a misspelled field is refused, since ignoring it would drop a band's minimums" {
  expect changed("mandatory", "mandatroy") fails json.Error { .. }
}

const has_every_field: Str = embed "../examples/scheme.json"

test "no null or unknown field is passed over, anywhere in a scheme" {
  for source in with_one_slip(has_every_field) {
    expect Scheme.from_json(source) fails json.Error { .. }
  }
}

test "numbers out of range, repeated facilities and unprintable names are refused" {
  expect changed("50", each("0", "100.01", "66.667", "-1")) fails json.Error { .. }
  expect changed("10}", each("-1}", "1.5}")) fails json.Error { .. }
  expect changed(`"pool": `, `"lift": `) fails json.Error { .. }
  expect changed("Swimming", each(" ", `a\nb`, `\u001b[2J`)) fails json.Error { .. }
}

test "a band that asks for less than a lower one still needs all that the lower one does" {
  strict = `"points": 20, "mandatory": [{"facility": "tv", "percent": 80}]`
  lenient = `{"facility": "tv", "percent": 50}, {"facility": "lift"}`
  source = sample.replace(`"points": 0`, strict).replace(`{"facility": "lift"}`, lenient)
  all = Scheme.from_json(source).requirements(2)
  expect all.points == 20
  expect all.mandatory.keys() == ["tv", "lift"] and all.mandatory.values() == [80, 100]
}
