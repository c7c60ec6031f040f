{
  "formula": {
    "recent": 8,
    "picks": [
      {"results": 3, "best": 1, "adjustment": -1.0},
      {"results": 5, "best": 2},
      {"results": 8, "best": 3}
    ],
    "soft_cap": 2.0,
    "hard_cap": 4.0
  },
  "courses": [
    {
      "name": "Heath", "rating": 71.3, "slope": 128,
      "pars": [4, 4, 3, 5, 4, 4, 3, 4, 5, 4, 3, 4, 5, 4, 4, 3, 5, 4],
      "stroke_indexes": [7, 3, 15, 11, 1, 9, 17, 5, 13, 8, 16, 2, 12, 6, 10, 18, 14, 4]
    },
    {
      "name": "Meadow", "rating": 33.1, "slope": 108,
      "pars": [4, 3, 4, 5, 3, 4, 4, 3, 4],
      "stroke_indexes": [5, 17, 1, 9, 13, 3, 7, 15, 11]
    }
  ],
  "overrides": [
    {"player": "Cy", "from": "2026-06-01", "until": "2026-07-31", "handicap": 24.0, "reason": "back from injury"}
  ]
}
