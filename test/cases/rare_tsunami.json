{
  "budget": 0,
  "supplies": [
    {"name": "medicine", "cost": 0, "shortage_cost": 10000000},
    {"name": "water", "cost": 0, "shortage_cost": 10000000},
    {"name": "blankets", "cost": 0, "shortage_cost": 253}
  ],
  "depots": [{"name": "Quay", "space": 1660}, {"name": "Hill", "space": 2412}],
  "towns": ["Harbor", "Cove"],
  "roads": [
    {"name": "Dock Street", "between": ["Quay", "Harbor"], "cost": 115},
    {"name": "Coast Road", "between": ["Quay", "Cove"], "cost": 178},
    {"name": "Hill Road", "between": ["Hill", "Harbor"], "cost": 163}
  ],
  "scenarios": [
    {
      "name": "Tsunami",
      "weight": 0.000001,
      "needs": {
        "Harbor": {"medicine": 332, "water": 75, "blankets": 843},
        "Cove": {"medicine": 632, "water": 96, "blankets": 1128}
      }
    },
    {"name": "Quiet season", "weight": 1, "needs": {}}
  ]
}
