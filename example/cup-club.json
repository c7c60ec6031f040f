{
  "courses": [
    {
      "name": "Heath", "rating": 71.3, "slope": 128,
      "pars": [4, 4, 3, 5, 4, 4, 3, 4, 5, 4, 3, 4, 5, 4, 4, 3, 5, 4],
      "stroke_indexes": [7, 3, 15, 11, 1, 9, 17, 5, 13, 8, 16, 2, 12, 6, 10, 18, 14, 4]
    }
  ],
  "overrides": [
    {"player": "Bo", "from": "2026-01-01", "handicap": 17.8},
    {"player": "Cy", "from": "2026-01-01", "handicap": 30.0},
    {"player": "Ed", "from": "2026-01-01", "handicap": 6.1}
  ],
  "competitions": [
    {
      "name": "May Medal", "format": "medal", "dates": ["2026-05-09"], "courses": ["Heath"],
      "allowance": 95, "limit": 28.0, "divisions": [12.4]
    }
  ]
}
