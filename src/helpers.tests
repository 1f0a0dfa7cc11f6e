// What the tests of several modules share.
import json
import time
import ./area { Rooms }
import ./evidence { Evidence, Kind }
import ./hotel { Entry, Inventory, RoomType }
import ./scheme { Name, Scheme }
import ./season { Season }
import ./upgrade { Cost, Estimate, Install, Step, Verify }

pub fn date(text: Str) -> time.Date { time.Date.read(text) else panic("not a date") }

pub fn months(text: Str) -> Season { Season.read(text) else panic("not a season") }

pub const today = time.Date { year: 2027, month: 1, day: 7 }

// A scheme that's small enough to work out by hand.
pub fn small_scheme() -> Scheme {
  source = `
    {
      "evidence_valid_days": 365,
      "facilities": {
        "reception": {"scope": "hotel", "evidence": "photo"},
        "lift": {"scope": "hotel", "evidence": "inspection"},
        "sauna": {"scope": "hotel", "evidence": "photo"},
        "indoor pool": {"scope": "hotel", "evidence": "photo"},
        "outdoor pool": {"scope": "hotel", "evidence": "photo", "min_months": 3},
        "tv": {"scope": "rooms", "evidence": "photo"}
      },
      "groups": [
        {"name": "Swimming", "awards": [
          {"facility": "outdoor pool", "points": 10},
          {"facility": "indoor pool", "points": 15}
        ]},
        {"name": "Sauna", "awards": [{"facility": "sauna", "points": 5}]},
        {"name": "Television", "awards": [
          {"facility": "tv", "points": 5},
          {"facility": "tv", "percent": 50, "points": 2}
        ]}
      ],
      "bands": [
        {"stars": 1, "points": 0, "mandatory": [{"facility": "reception"}]},
        {"stars": 2, "points": 2, "mandatory": [{"facility": "tv", "percent": 50}]},
        {"stars": 3, "points": 17, "mandatory": [{"facility": "lift"}]}
      ]
    }
    `

  Scheme.from_json(source) catch e { panic("{e}") }
}

// A facility that was inspected today.
pub fn inspected(take name: Name, rooms: Rooms? = none) -> Entry {
  Entry { name, rooms, evidence: [Evidence { kind: :inspection, date: today }] }
}

// A hotel of 41 rooms, some of which have a TV. All that it has was inspected today.
pub fn inn(facilities: [Name], tvs: u32 = 0) -> Inventory {
  var doubles = RoomType { name: "Double", rooms: 41 }
  if tvs > 0 { doubles.facilities.push(inspected("tv", tvs)) }
  Inventory {
    name: "Inn",
    facilities: facilities.map(name => inspected(name)),
    room_types: [doubles],
  }
}

pub fn install(
  take facility: Name,
  cost: Cost,
  per_room: Cost = 0,
  evidence: Kind = :inspection,
) -> Estimate {
  :install(Install { facility, cost, per_room, evidence })
}

pub fn verify(take facility: Name, cost: Cost, evidence: Kind = :inspection) -> Estimate {
  :verify(Verify { facility, cost, evidence })
}

// Such as "install tv 5 Double, verify lift".
pub fn summary(steps: [Step]) -> Text {
  steps
    .map(step => {
      rooms = if step.room_type is some(name) { " {step.new_rooms} {name}" } else { "" }
      "{step.estimate.work()} {step.estimate.facility()}{rooms}"
    })
    .join(", ")
}

// Every copy of a file in which one value is null, or one object has a field that isn't known.
pub fn with_one_slip(source: Str) -> List<Text> {
  slips(json.Tree.read_json(source) else panic("it isn't JSON")).map(tree => tree.json())
}

fn slips(tree: json.Tree) -> List<json.Tree> {
  var found: List<json.Tree> = [:null]
  if tree is :list(items) {
    for at, item in items {
      for slip in slips(item) { found.push(:list(items[..at] + [slip] + items[at + 1..])) }
    }
  } else if tree is :object(fields) {
    found.push(with_field(tree, "unheard_of", :bool(true)))
    for at, name in fields.names {
      for slip in slips(fields.values[at]) { found.push(with_field(tree, name, slip)) }
    }
  }

  found
}

fn with_field(take object: json.Tree, name: Str, take value: json.Tree) -> json.Tree {
  _ = object.put(name, value)
  object
}
