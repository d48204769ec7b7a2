{
  "budget": 150000,
  "supplies": [
    {"name": "water", "cost": 350, "shortage_cost": 4000},
    {"name": "food", "cost": 900, "shortage_cost": 5000},
    {"name": "medicine", "cost": 2400, "shortage_cost": 20000}
  ],
  "depots": [
    {"name": "Docks", "space": 120},
    {"name": "Fairground", "space": 70},
    {"name": "Airfield", "space": 110},
    {"name": "Island School", "space": 25}
  ],
  "towns": ["Port Ellis", "Marsh End", "Gull Island", "Millbrook", "Crossroads"],
  "roads": [
    {"name": "Dock Street", "between": ["Docks", "Port Ellis"], "cost": 10},
    {"name": "Fair Lane", "between": ["Fairground", "Millbrook"], "cost": 15},
    {"name": "Ridge Road", "between": ["Airfield", "Crossroads"], "cost": 140},
    {"name": "School Lane", "between": ["Island School", "Gull Island"], "cost": 5},
    {"name": "Coast Road", "between": ["Port Ellis", "Marsh End"], "cost": 45},
    {"name": "Causeway", "between": ["Port Ellis", "Gull Island"], "cost": 60},
    {"name": "Highway", "between": ["Crossroads", "Port Ellis"], "cost": 70},
    {"name": "Mill Bridge", "between": ["Crossroads", "Millbrook"], "cost": 40},
    {"name": "Levee Road", "between": ["Millbrook", "Marsh End"], "cost": 85}
  ],
  "scenarios": [
    {"name": "Quiet season", "weight": 45, "needs": {}},
    {
      "name": "Tropical storm",
      "weight": 30,
      "needs": {
        "Port Ellis": {"water": 25, "food": 10},
        "Marsh End": {"water": 12, "food": 6, "medicine": 1},
        "Gull Island": {"water": 8, "food": 3}
      },
      "washed_out_roads": ["Coast Road"]
    },
    {
      "name": "River flood",
      "weight": 15,
      "needs": {
        "Millbrook": {"water": 45, "food": 22, "medicine": 4},
        "Marsh End": {"water": 20, "food": 10, "medicine": 2}
      },
      "washed_out_roads": ["Mill Bridge"],
      "lost_depots": ["Fairground"]
    },
    {
      "name": "Hurricane",
      "weight": 8,
      "needs": {
        "Port Ellis": {"water": 60, "food": 30, "medicine": 6},
        "Marsh End": {"water": 25, "food": 12, "medicine": 3},
        "Gull Island": {"water": 18, "food": 9, "medicine": 2}
      },
      "washed_out_roads": ["Causeway", "Coast Road"],
      "lost_depots": ["Docks"]
    },
    {
      "name": "Major hurricane",
      "weight": 2,
      "needs": {
        "Port Ellis": {"water": 90, "food": 45, "medicine": 12},
        "Marsh End": {"water": 35, "food": 18, "medicine": 5},
        "Gull Island": {"water": 22, "food": 11, "medicine": 3},
        "Millbrook": {"water": 20, "food": 10, "medicine": 2}
      },
      "washed_out_roads": ["Causeway", "Coast Road", "Mill Bridge"],
      "lost_depots": ["Docks", "Island School"]
    }
  ]
}
