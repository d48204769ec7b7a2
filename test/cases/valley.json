{
  "budget": 1100,
  "supplies": [{"name": "water", "cost": 100, "shortage_cost": 700}],
  "depots": [{"name": "Bridge", "space": 8}, {"name": "Ridge", "space": 6}],
  "towns": ["Vale"],
  "roads": [
    {"name": "Low Road", "between": ["Bridge", "Vale"], "cost": 4.25},
    {"name": "High Road", "between": ["Ridge", "Vale"], "cost": 33.33}
  ],
  "scenarios": [
    {"name": "Rain", "weight": 5, "needs": {"Vale": {"water": 3}}},
    {"name": "Flood", "weight": 1.5, "needs": {"Vale": {"water": 9}}},
    {"name": "Dam break", "weight": 0.5, "needs": {"Vale": {"water": 12}}, "lost_depots": ["Bridge"]}
  ]
}
