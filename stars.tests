import ./src/helpers { install, today }

const scheme_source: Str = embed "examples/scheme.json"
const seaview_source: Str = embed "examples/seaview.json"

test "a review is its two halves, and its plan can be carried out" {
  (scheme, hotel) = (Scheme.from_json(scheme_source), Hotel.from_json(seaview_source))
  result = review(scheme, hotel, today, budget: 100)
  expect result.assessment == assess(scheme, hotel, today)
  expect result.proposal == propose(scheme, hotel, today, budget: 100)
  :over_budget(route) = result.proposal else panic("the plan costs thousands")
  expect assess(scheme, hotel.after(route.steps, today), today).stars == 3
}

test "a hotel with the most rooms, points and costs that are accepted gets an exact plan" {
  most = u32.max_value()
  var criteria = Criteria { evidence_valid_days: most, facilities: Map(), bands: [] }
  for name in ["tv", "safe"] {
    criteria.facilities[name] = Facility { scope: :rooms, evidence: :photo }
    criteria.groups.push(Group { name, awards: [Award { facility: name, points: most }] })
  }

  mandatory: List<Standard> = [Standard { facility: "safe" }, Standard { facility: "tv" }]
  criteria.bands.push(Band { stars: 1, points: most, mandatory })

  // The estimates add up to the last cent that a cost can hold.
  rest = Money.units(Int.max_value() - (most - 1))
  room_types: List<RoomType> = [
    RoomType { name: "A", rooms: 1, estimates: [install("tv", rest), install("safe", 0)] },
    RoomType {
      name: "B",
      rooms: most - 1,
      estimates: [install("tv", 0, per_room: 0.01), install("safe", 0)],
    },
  ]

  (scheme, hotel) = (Scheme.new(criteria), Hotel.new(Inventory { name: "Inn", room_types }))
  result = review(scheme, hotel, today, budget: 0)
  :over_budget(route) = result.proposal else panic("the plan isn't free")
  expect route.cost.units == Int.max_value()
  expect assess(scheme, hotel.after(route.steps, today), today).points == 2 * Int(most)
  expect review_text(result).contains("which is 92,233,720,368,547,758.07 over budget")
}
