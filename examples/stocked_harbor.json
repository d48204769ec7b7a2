{
  "budget": 559.99,
  "move_cost": 30,
  "supplies": [{"name": "water", "cost": 100, "shortage_cost": 500}],
  "depots": [
    {"name": "Quay", "space": 20, "on_hand": {"water": 12}},
    {"name": "Hill", "space": 15}
  ],
  "towns": ["Harbor"],
  "roads": [
    {"name": "Dock Street", "between": ["Quay", "Harbor"], "cost": 5},
    {"name": "Hill Road", "between": ["Hill", "Harbor"], "cost": 40}
  ],
  "scenarios": [
    {"name": "Gale", "weight": 0.9, "needs": {"Harbor": {"water": 10}}},
    {"name": "Surge", "weight": 0.1, "needs": {"Harbor": {"water": 18}}, "lost_depots": ["Quay"]}
  ]
}
