{
  "budget": 0,
  "supplies": [
    {"name": "water", "cost": 100, "shortage_cost": 500},
    {"name": "food", "cost": 100, "shortage_cost": 500.01}
  ],
  "depots": [{"name": "Ridge", "space": 6, "on_hand": {"water": 3, "food": 3}}],
  "towns": ["Vale"],
  "roads": [{"name": "Track", "between": ["Ridge", "Vale"], "cost": 500}],
  "scenarios": [{"name": "Flood", "weight": 1, "needs": {"Vale": {"water": 2, "food": 2}}}]
}
