{
  "budget": 3000,
  "supplies": [{"name": "water", "cost": 0, "shortage_cost": 500}],
  "depots": [{"name": "Quay", "space": 15}, {"name": "Hill", "space": 20}],
  "towns": ["Harbor", "Ford"],
  "roads": [
    {"name": "Dock Street", "between": ["Quay", "Harbor"], "cost": 10},
    {"name": "River Road", "between": ["Quay", "Ford"], "cost": 10},
    {"name": "Hill Road", "between": ["Hill", "Harbor"], "cost": 40},
    {"name": "Ford Lane", "between": ["Hill", "Ford"], "cost": 10}
  ],
  "scenarios": [
    {"name": "Gale", "weight": 9, "needs": {"Harbor": {"water": 6}, "Ford": {"water": 10}}},
    {
      "name": "Surge",
      "weight": 1,
      "needs": {"Harbor": {"water": 10}, "Ford": {"water": 10}},
      "lost_depots": ["Quay"]
    }
  ]
}
