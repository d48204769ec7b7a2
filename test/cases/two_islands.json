{
  "budget": 25100,
  "supplies": [{"name": "water", "cost": 100, "shortage_cost": 5000}],
  "depots": [
    {"name": "North 1", "space": 60},
    {"name": "North 2", "space": 60},
    {"name": "North 3", "space": 60},
    {"name": "North 4", "space": 60},
    {"name": "North 5", "space": 60},
    {"name": "South 1", "space": 60},
    {"name": "South 2", "space": 60},
    {"name": "South 3", "space": 60},
    {"name": "South 4", "space": 60},
    {"name": "South 5", "space": 60}
  ],
  "towns": ["North", "South"],
  "roads": [
    {"name": "North 1 Road", "between": ["North 1", "North"], "cost": 10},
    {"name": "North 2 Road", "between": ["North 2", "North"], "cost": 12},
    {"name": "North 3 Road", "between": ["North 3", "North"], "cost": 14},
    {"name": "North 4 Road", "between": ["North 4", "North"], "cost": 16},
    {"name": "North 5 Road", "between": ["North 5", "North"], "cost": 18},
    {"name": "South 1 Road", "between": ["South 1", "South"], "cost": 11},
    {"name": "South 2 Road", "between": ["South 2", "South"], "cost": 13},
    {"name": "South 3 Road", "between": ["South 3", "South"], "cost": 15},
    {"name": "South 4 Road", "between": ["South 4", "South"], "cost": 17},
    {"name": "South 5 Road", "between": ["South 5", "South"], "cost": 19}
  ],
  "scenarios": [
    {"name": "North storm", "weight": 1, "needs": {"North": {"water": 150}}},
    {"name": "South storm", "weight": 1, "needs": {"South": {"water": 150}}}
  ]
}
