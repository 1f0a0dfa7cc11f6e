{
  "name": "Hotel Seaview",
  "open": "apr-oct",
  "facilities": [
    {"name": "reception", "evidence": [{"kind": "declaration", "date": "2026-11-02"}]},
    {"name": "breakfast", "evidence": [{"kind": "photo", "date": "2026-06-15"}]},
    {"name": "restaurant", "open": "jul-aug", "evidence": [{"kind": "document", "date": "2026-05-20"}]},
    {"name": "outdoor pool", "open": "jun-sep", "evidence": [{"kind": "photo", "date": "2026-06-15"}]},
    {"name": "lift", "evidence": [{"kind": "inspection", "date": "2023-03-10"}]},
    {"name": "world-class views"}
  ],
  "room_types": [
    {
      "name": "Single",
      "rooms": 11,
      "facilities": [
        {"name": "bathroom", "evidence": [{"kind": "photo", "date": "2026-06-15"}]}
      ]
    },
    {
      "name": "Double",
      "rooms": 30,
      "facilities": [
        {"name": "bathroom", "evidence": [{"kind": "photo", "date": "2026-06-15"}]},
        {"name": "tv", "evidence": [{"kind": "photo", "date": "2025-09-30"}]},
        {"name": "safe", "rooms": 8, "evidence": [{"kind": "declaration", "date": "2026-11-02"}]}
      ]
    }
  ]
}
