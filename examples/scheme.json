{
  "evidence_valid_days": 730,
  "facilities": {
    "reception": {"scope": "hotel", "evidence": "declaration"},
    "breakfast": {"scope": "hotel", "evidence": "photo"},
    "restaurant": {"scope": "hotel", "evidence": "document"},
    "lift": {"scope": "hotel", "evidence": "inspection"},
    "sauna": {"scope": "hotel", "evidence": "photo"},
    "gym": {"scope": "hotel", "evidence": "photo"},
    "indoor pool": {"scope": "hotel", "evidence": "photo"},
    "outdoor pool": {"scope": "hotel", "evidence": "photo", "min_months": 3},
    "bathroom": {"scope": "rooms", "evidence": "photo"},
    "tv": {"scope": "rooms", "evidence": "photo"},
    "safe": {"scope": "rooms", "evidence": "document"},
    "kettle": {"scope": "rooms", "evidence": "photo"},
    "minibar": {"scope": "rooms", "evidence": "photo"}
  },
  "groups": [
    {"name": "Dining", "awards": [
      {"facility": "breakfast", "points": 5},
      {"facility": "restaurant", "points": 15}
    ]},
    {"name": "Swimming", "awards": [
      {"facility": "outdoor pool", "points": 10},
      {"facility": "indoor pool", "points": 20}
    ]},
    {"name": "Wellness", "awards": [
      {"facility": "sauna", "points": 8},
      {"facility": "gym", "points": 10}
    ]},
    {"name": "Television", "awards": [
      {"facility": "tv", "percent": 50, "points": 3},
      {"facility": "tv", "points": 6}
    ]},
    {"name": "Drinks", "awards": [
      {"facility": "kettle", "points": 4},
      {"facility": "minibar", "percent": 50, "points": 6},
      {"facility": "minibar", "points": 10}
    ]}
  ],
  "bands": [
    {"stars": 1, "points": 0, "mandatory": [
      {"facility": "reception"}, {"facility": "bathroom", "percent": 85}
    ]},
    {"stars": 2, "points": 15, "mandatory": [
      {"facility": "breakfast"}, {"facility": "tv", "percent": 50}
    ]},
    {"stars": 3, "points": 35, "mandatory": [
      {"facility": "bathroom"}, {"facility": "lift"}, {"facility": "safe", "percent": 50}
    ]},
    {"stars": 4, "points": 48, "mandatory": [
      {"facility": "restaurant"}, {"facility": "tv"}, {"facility": "safe"}
    ]},
    {"stars": 5, "points": 60, "mandatory": [
      {"facility": "indoor pool"}, {"facility": "minibar"}
    ]}
  ]
}
