{
  "courses": [
    {
      "name": "Park", "rating": 72.0, "slope": 113,
      "pars": [4, 4, 3, 5, 4, 4, 3, 4, 5, 4, 3, 4, 5, 4, 4, 3, 5, 4],
      "stroke_indexes": [7, 3, 15, 11, 1, 9, 17, 5, 13, 8, 16, 2, 12, 6, 10, 18, 14, 4]
    }
  ]
}
