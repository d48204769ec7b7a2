{
  "budget": 1250,
  "airlift_cost": 0,
  "supplies": [
    {"name": "water", "cost": 100, "shortage_cost": 500}
  ],
  "depots": [
    {"name": "Hill", "space": 20}
  ],
  "towns": ["Harbor", "Gull Island"],
  "roads": [],
  "scenarios": [
    {"name": "Gale", "weight": 0.9, "needs": {"Harbor": {"water": 6}, "Gull Island": {"water": 2}}},
    {"name": "Surge", "weight": 0.1, "needs": {"Harbor": {"water": 10}, "Gull Island": {"water": 7}}}
  ]
}
