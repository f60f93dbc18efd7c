{
  "design": {
    "groups": ["a", "b", "c"],
    "traits": [
      {"name": "age", "levels": ["young", "old"], "weight": 1},
      {"name": "site", "levels": ["north", "south"], "weight": 1}
    ],
    "bias": 0.800000,
    "measure": "variance"
  },
  "entries": [
    {"closed": "c"},
    {"amended": {
      "design": {
        "groups": ["a", "b", "c", "d"],
        "traits": [
          {"name": "age", "levels": ["young", "old"], "weight": 2},
          {"name": "site", "levels": ["north", "south", "east"], "weight": 1}
        ],
        "bias": 0.700000,
        "measure": "range"
      },
      "begins_stage": true
    }},
    {"assigned": {
      "subject": "di",
      "traits": {"age": "old", "site": "east"},
      "odds": [
        {"group": "a", "score": "3", "tickets": 1},
        {"group": "b", "score": "3", "tickets": 1},
        {"group": "d", "score": "3", "tickets": 1}
      ],
      "draw": 0.900000000000000,
      "group": "d"
    }}
  ]
}
