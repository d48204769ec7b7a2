{
  "budget": 5000,
  "move_cost": 50,
  "supplies": [
    {"name": "food", "cost": 200, "shortage_cost": 2000},
    {"name": "tarps", "cost": 50, "shortage_cost": 900},
    {"name": "water", "cost": 49.99, "shortage_cost": 800}
  ],
  "depots": [
    {"name": "Quay", "space": 4, "on_hand": {"food": 1, "tarps": 1, "water": 2}},
    {"name": "Mill", "space": 3, "on_hand": {"food": 3}},
    {"name": "Hill", "space": 2},
    {"name": "Ridge", "space": 3}
  ],
  "towns": ["Harbor", "Ford"],
  "roads": [
    {"name": "Dock Street", "between": ["Quay", "Harbor"], "cost": 5},
    {"name": "Mill Lane", "between": ["Mill", "Ford"], "cost": 5},
    {"name": "Hill Road", "between": ["Hill", "Harbor"], "cost": 40},
    {"name": "Ridge Road", "between": ["Ridge", "Ford"], "cost": 20}
  ],
  "scenarios": [
    {"name": "Surge", "weight": 1, "needs": {"Harbor": {"food": 2}, "Ford": {"food": 1, "tarps": 1, "water": 1}}, "lost_depots": ["Quay", "Mill"]}
  ]
}
