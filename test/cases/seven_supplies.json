{
  "budget": 5549,
  "supplies": [
    {"name": "water", "cost": 350, "shortage_cost": 3500},
    {"name": "food", "cost": 900, "shortage_cost": 9001},
    {"name": "medicine", "cost": 2400, "shortage_cost": 24002},
    {"name": "blankets", "cost": 200, "shortage_cost": 2003},
    {"name": "tents", "cost": 400, "shortage_cost": 4004},
    {"name": "tarps", "cost": 100, "shortage_cost": 1005},
    {"name": "fuel", "cost": 100, "shortage_cost": 1006}
  ],
  "depots": [
    {"name": "Hill", "space": 12}
  ],
  "towns": ["Harbor"],
  "roads": [
    {"name": "Hill Road", "between": ["Hill", "Harbor"], "cost": 40}
  ],
  "scenarios": [
    {"name": "Gale", "weight": 9, "needs": {"Harbor": {"water": 2, "food": 1, "blankets": 1, "tents": 1, "tarps": 2, "fuel": 1}}},
    {"name": "Surge", "weight": 1, "needs": {"Harbor": {"water": 3, "food": 2, "medicine": 1, "blankets": 2, "tents": 2, "tarps": 3, "fuel": 2}}}
  ]
}
