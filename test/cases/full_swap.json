{
  "budget": 2000,
  "move_cost": 25,
  "supplies": [
    {"name": "water", "cost": 100, "shortage_cost": 500},
    {"name": "food", "cost": 300, "shortage_cost": 1500},
    {"name": "medicine", "cost": 1000, "shortage_cost": 9000}
  ],
  "depots": [
    {"name": "North", "space": 4, "on_hand": {"food": 4}},
    {"name": "South", "space": 4, "on_hand": {"water": 4}}
  ],
  "towns": ["Cape", "Delta"],
  "roads": [
    {"name": "Cape Road", "between": ["North", "Cape"], "cost": 10},
    {"name": "Delta Road", "between": ["South", "Delta"], "cost": 20}
  ],
  "scenarios": [
    {"name": "Drought", "weight": 1, "needs": {"Cape": {"water": 4, "medicine": 1}, "Delta": {"water": 1}}},
    {"name": "Flood", "weight": 1, "needs": {"Cape": {"medicine": 1}, "Delta": {"food": 4}}}
  ]
}
