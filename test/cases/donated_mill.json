{
  "budget": 0,
  "airlift_cost": 60,
  "supplies": [
    {"name": "water", "cost": 0, "shortage_cost": 500},
    {"name": "food", "cost": 0, "shortage_cost": 900}
  ],
  "depots": [
    {"name": "Quay", "space": 2},
    {"name": "Hill", "space": 3},
    {"name": "Mill", "space": 2}
  ],
  "towns": ["Harbor", "Ford", "Gull Island"],
  "roads": [
    {"name": "Dock Street", "between": ["Quay", "Harbor"], "cost": 5},
    {"name": "Hill Road", "between": ["Hill", "Harbor"], "cost": 38},
    {"name": "Mill Lane", "between": ["Mill", "Ford"], "cost": 11},
    {"name": "Ford Road", "between": ["Hill", "Ford"], "cost": 27},
    {"name": "Causeway", "between": ["Harbor", "Gull Island"], "cost": 16}
  ],
  "scenarios": [
    {"name": "Gale", "weight": 6, "needs": {"Harbor": {"water": 2, "food": 1}, "Gull Island": {"water": 1}}},
    {"name": "Flood", "weight": 3, "needs": {"Ford": {"water": 3, "food": 2}, "Harbor": {"food": 1}}, "washed_out_roads": ["Ford Road"]},
    {"name": "Surge", "weight": 1, "needs": {"Harbor": {"water": 3, "food": 2}, "Gull Island": {"water": 1, "food": 1}}, "washed_out_roads": ["Causeway"], "lost_depots": ["Quay"]}
  ]
}
