{
  "budget": 0,
  "airlift_cost": 150,
  "supplies": [
    {"name": "water", "cost": 100, "shortage_cost": 500},
    {"name": "medicine", "cost": 300, "shortage_cost": 4000}
  ],
  "depots": [
    {"name": "Hill", "space": 20, "on_hand": {"water": 12}},
    {"name": "Clinic", "space": 5, "on_hand": {"medicine": 2}}
  ],
  "towns": ["Ford", "Gull Island", "Harbor", "Peak"],
  "roads": [
    {"name": "Hill Road", "between": ["Hill", "Harbor"], "cost": 40},
    {"name": "Causeway", "between": ["Harbor", "Gull Island"], "cost": 20},
    {"name": "River Road", "between": ["Harbor", "Ford"], "cost": 110},
    {"name": "Goat Track", "between": ["Hill", "Peak"], "cost": 150.01},
    {"name": "Clinic Lane", "between": ["Clinic", "Harbor"], "cost": 10}
  ],
  "scenarios": [
    {"name": "Gale", "weight": 3, "needs": {"Ford": {"water": 2}, "Gull Island": {"water": 3}, "Peak": {"water": 1}}},
    {"name": "Surge", "weight": 1, "needs": {"Harbor": {"water": 8}, "Gull Island": {"water": 7, "medicine": 2}}, "washed_out_roads": ["Causeway"]}
  ]
}
