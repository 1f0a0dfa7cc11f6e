{
  "name": "Hotel Seaview",
  "open": "apr-oct",
  "facilities": [
    {"name": "reception", "evidence": [{"kind": "declaration", "date": "2026-11-02"}]},
    {"name": "breakfast", "evidence": [{"kind": "photo", "date": "2026-06-15"}]},
    {"name": "restaurant", "open": "jul-aug", "evidence": [{"kind": "document", "date": "2026-05-20"}]},
    {"name": "outdoor pool", "open": "jun-sep", "evidence": [{"kind": "photo", "date": "2026-06-15"}]},
    {"name": "lift", "evidence": [{"kind": "inspection", "date": "2023-03-10"}]},
    {"name": "world-class views"}
  ],
  "estimates": [
    {"work": "verify", "facility": "lift", "cost": 450, "evidence": "inspection"},
    {"work": "extend", "facility": "restaurant", "cost": 9000, "open": "apr-oct"},
    {"work": "install", "facility": "sauna", "cost": 12000, "evidence": "photo"},
    {"work": "install", "facility": "gym", "cost": 15000, "evidence": "photo"},
    {"work": "install", "facility": "indoor pool", "cost": 240000, "evidence": "photo"}
  ],
  "room_types": [
    {
      "name": "Single",
      "rooms": 11,
      "facilities": [
        {"name": "bathroom", "evidence": [{"kind": "photo", "date": "2026-06-15"}]}
      ],
      "estimates": [
        {"work": "install", "facility": "tv", "cost": 300, "per_room": 260, "evidence": "photo"},
        {"work": "install", "facility": "safe", "cost": 0, "per_room": 95, "evidence": "document"},
        {"work": "install", "facility": "kettle", "cost": 0, "per_room": 24.50, "evidence": "photo"}
      ]
    },
    {
      "name": "Double",
      "rooms": 30,
      "facilities": [
        {"name": "bathroom", "evidence": [{"kind": "photo", "date": "2026-06-15"}]},
        {"name": "tv", "evidence": [{"kind": "photo", "date": "2025-09-30"}]},
        {"name": "safe", "rooms": 8, "evidence": [{"kind": "declaration", "date": "2026-11-02"}]}
      ],
      "estimates": [
        {"work": "verify", "facility": "safe", "cost": 40, "evidence": "document"},
        {"work": "install", "facility": "safe", "cost": 0, "per_room": 120, "evidence": "document"},
        {"work": "install", "facility": "kettle", "cost": 0, "per_room": 24.50, "evidence": "photo"},
        {"work": "install", "facility": "minibar", "cost": 500, "per_room": 180, "evidence": "photo"}
      ]
    }
  ]
}
