{
  "founded": "2021-04-01",
  "parts": [
    {"part": "router", "cost": 96000, "life_years": 5},
    {"part": "switch-1", "upstream": "router", "cost": 24000, "life_years": 10},
    {"part": "riser-2", "upstream": "router", "cost": 64000, "life_years": 18},
    {"part": "switch-2", "upstream": "riser-2", "cost": 24000, "life_years": 10},
    {"part": "riser-3", "upstream": "riser-2", "cost": 40000, "life_years": 18},
    {"part": "switch-3", "upstream": "riser-3", "cost": 24000, "life_years": 10}
  ],
  "founders": {
    "101": "switch-1", "102": "switch-1", "103": "switch-1", "104": "switch-1",
    "201": "switch-2", "202": "switch-2", "203": "switch-2", "204": "switch-2",
    "301": "switch-3", "302": "switch-3", "303": "switch-3", "304": "switch-3"
  },
  "events": [
    {"date": "2023-04-01", "event": "join", "household": "305", "at": "switch-3"},
    {"date": "2024-03-20", "event": "leave", "household": "202"},
    {"date": "2024-04-10", "event": "join", "household": "205", "at": "switch-2"},
    {"date": "2026-05-01", "event": "install", "part": "drop-105", "upstream": "switch-1",
     "cost": 8000, "life_years": 18, "paid_by": {"105": 8000}},
    {"date": "2026-05-01", "event": "join", "household": "105", "at": "drop-105"},
    {"date": "2026-09-15", "event": "replace", "part": "router", "cost": 110000, "life_years": 5}
  ]
}
