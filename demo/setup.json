{
  "chamber": "the Senate",
  "seats": 5,
  "parties": [
    {"name": "Harbor", "holdovers": 2},
    {"name": "Meadow", "holdovers": 1},
    {"name": "Independent", "can_control": false}
  ],
  "analysts": [
    {"name": "Ann", "role": "analyst"},
    {"name": "Bo", "role": "analyst"},
    {"name": "Ed", "role": "editor"}
  ],
  "policy": {
    "lean": {"lead_points": 3, "counted": 25},
    "project": {"lead_points": 0.5, "lead_over_uncounted": 100},
    "keep": {"lead_points": 0.5, "lead_over_uncounted": 50},
    "sign_offs": {"analyst": 1, "editor": 1}
  },
  "races": [
    {
      "name": "North",
      "candidates": [{"name": "Ames", "party": "Harbor"}, {"name": "Boyd", "party": "Meadow"}],
      "districts": [
        {"name": "Port", "polls_close": "2026-11-03T20:00:00-05:00", "expected_votes": 10000},
        {"name": "Hills", "polls_close": "2026-11-03T21:00:00-05:00", "expected_votes": 4000}
      ]
    },
    {
      "name": "South",
      "candidates": [
        {"name": "Cruz", "party": "Harbor"},
        {"name": "Diaz", "party": "Meadow"},
        {"name": "Eng", "party": "Independent"}
      ],
      "districts": [
        {"name": "Valley", "polls_close": "2026-11-03T20:00:00-05:00", "expected_votes": 12000}
      ]
    }
  ]
}
