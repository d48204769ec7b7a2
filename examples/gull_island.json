{
  "budget": 3000,
  "airlift_cost": 200,
  "supplies": [
    {"name": "water", "cost": 100, "shortage_cost": 500}
  ],
  "depots": [
    {"name": "Hill", "space": 20}
  ],
  "towns": ["Harbor", "Gull Island"],
  "roads": [
    {"name": "Hill Road", "between": ["Hill", "Harbor"], "cost": 40},
    {"name": "Causeway", "between": ["Harbor", "Gull Island"], "cost": 20}
  ],
  "scenarios": [
    {"name": "Gale", "weight": 0.9, "needs": {"Harbor": {"water": 6}, "Gull Island": {"water": 2}}},
    {"name": "Surge", "weight": 0.1, "needs": {"Harbor": {"water": 10}, "Gull Island": {"water": 7}}, "washed_out_roads": ["Causeway"]}
  ]
}
