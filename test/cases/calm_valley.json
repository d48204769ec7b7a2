{
  "budget": 1100,
  "supplies": [{"name": "water", "cost": 100, "shortage_cost": 700}],
  "depots": [{"name": "Bridge", "space": 8}, {"name": "Ridge", "space": 6}],
  "towns": ["Vale"],
  "roads": [
    {"name": "Low Road", "between": ["Bridge", "Vale"], "cost": 4.25},
    {"name": "High Road", "between": ["Ridge", "Vale"], "cost": 33.33}
  ],
  "scenarios": [{"name": "Calm", "weight": 1, "needs": {"Vale": {"water": 0}}}]
}
