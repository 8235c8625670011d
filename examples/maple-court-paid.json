{
  "founded": "2021-04-01",
  "parts": [
    {"part": "router", "cost": 36000, "life_years": 5},
    {"part": "east", "upstream": "router", "cost": 9000, "life_years": 10},
    {"part": "west", "upstream": "router", "cost": 9000, "life_years": 10}
  ],
  "founders": {"101": "east", "102": "east", "201": "west"},
  "events": [
    {"date": "2022-04-01", "event": "move", "household": "102", "to": "west"},
    {"date": "2024-04-01", "event": "replace", "part": "router", "cost": 18000, "life_years": 5,
     "sold_for": 3000},
    {"date": "2024-04-10", "event": "receive", "from": {"101": 5000, "102": 9050, "201": 950}},
    {"date": "2024-04-20", "event": "pay_supplier", "amount": 18000},
    {"date": "2025-04-01", "event": "join", "household": "103", "at": "east"},
    {"date": "2025-04-10", "event": "receive", "from": {"103": 6299}},
    {"date": "2025-04-30", "event": "pay_out", "to": {"102": 3899}}
  ]
}
