{
  "budget": 0,
  "supplies": [{"name": "water", "cost": 100, "shortage_cost": 500}],
  "depots": [{"name": "Hill", "space": 10, "on_hand": {"water": 6}}, {"name": "Quay", "space": 5}],
  "towns": ["Harbor", "Fork"],
  "roads": [
    {"name": "Steps", "between": ["Quay", "Hill"], "cost": 2},
    {"name": "Dock Street", "between": ["Quay", "Harbor"]},
    {"name": "Lane", "between": ["Hill", "Fork"], "cost": 10},
    {"name": "Coast Road", "between": ["Harbor", "Fork"], "cost": 20}
  ],
  "scenarios": [
    {"name": "Calm", "weight": 60000, "needs": {}},
    {"name": "Gale", "weight": 30000, "needs": {"Harbor": {"water": 4}}},
    {"name": "Surge", "weight": 9999, "needs": {"Harbor": {"water": 8}}, "lost_depots": ["Quay"]},
    {"name": "Tsunami", "weight": 1, "needs": {"Harbor": {"water": 8}}, "lost_depots": ["Quay"], "washed_out_roads": ["Coast Road"]}
  ]
}
