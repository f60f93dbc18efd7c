{
  "design": {
    "groups": ["a", "b", "c"],
    "traits": [
      {"name": "age", "levels": ["young", "old"], "weight": 1},
      {"name": "site", "levels": ["north", "south"], "weight": 1}
    ],
    "bias": 0.800000,
    "measure": "variance"
  },
  "entries": [
    {"assigned": {
      "subject": "ann",
      "traits": {"age": "old", "site": "north"},
      "odds": [
        {"group": "a", "score": "4", "tickets": 1},
        {"group": "b", "score": "4", "tickets": 1},
        {"group": "c", "score": "4", "tickets": 1}
      ],
      "draw": 0.000000000000000,
      "group": "a"
    }},
    {"assigned": {
      "subject": "bo",
      "traits": {"age": "young", "site": "north"},
      "odds": [
        {"group": "a", "score": "10", "tickets": 400000},
        {"group": "b", "score": "4", "tickets": 1800000},
        {"group": "c", "score": "4", "tickets": 1800000}
      ],
      "draw": 0.250000000000000,
      "group": "b"
    }},
    {"corrected": {"subject": "ann", "traits": {"age": "young", "site": "north"}}},
    {"closed": "c"},
    {"withdrawn": "bo"},
    {"assigned": {
      "subject": "cy",
      "traits": {"age": "young", "site": "south"},
      "odds": [
        {"group": "a", "score": "5", "tickets": 200000},
        {"group": "b", "score": "1", "tickets": 800000}
      ],
      "draw": 0.123456789012345,
      "group": "a"
    }},
    {"reopened": "c"}
  ]
}
