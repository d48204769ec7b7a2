{
  "budget": 50000,
  "supplies": [
    {"name": "water", "cost": 100, "shortage_cost": 5000},
    {"name": "food", "cost": 100, "shortage_cost": 5000}
  ],
  "depots": [
    {"name": "A", "space": 40},
    {"name": "B", "space": 45},
    {"name": "C", "space": 50},
    {"name": "D", "space": 56},
    {"name": "E", "space": 60}
  ],
  "towns": ["City"],
  "roads": [
    {"name": "A Road", "between": ["A", "City"], "cost": 10},
    {"name": "B Road", "between": ["B", "City"], "cost": 11},
    {"name": "C Road", "between": ["C", "City"], "cost": 12},
    {"name": "D Road", "between": ["D", "City"], "cost": 13},
    {"name": "E Road", "between": ["E", "City"], "cost": 14}
  ],
  "scenarios": [
    {"name": "Drought", "weight": 1, "needs": {"City": {"water": 150}}},
    {"name": "Famine", "weight": 1, "needs": {"City": {"food": 150}}}
  ]
}
