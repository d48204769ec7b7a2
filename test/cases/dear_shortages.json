{
  "budget": 19418,
  "supplies": [
    {"name": "supply 0", "cost": 883, "shortage_cost": 10000000},
    {"name": "supply 1", "cost": 644, "shortage_cost": 10000000},
    {"name": "supply 2", "cost": 186, "shortage_cost": 10000000},
    {"name": "supply 3", "cost": 367, "shortage_cost": 10000000},
    {"name": "supply 4", "cost": 759, "shortage_cost": 10000000}
  ],
  "depots": [
    {"name": "Depot 0", "space": 3},
    {"name": "Depot 1", "space": 11},
    {"name": "Depot 2", "space": 4},
    {"name": "Depot 3", "space": 3},
    {"name": "Depot 4", "space": 3},
    {"name": "Depot 5", "space": 4},
    {"name": "Depot 6", "space": 6},
    {"name": "Depot 7", "space": 6},
    {"name": "Depot 8", "space": 10},
    {"name": "Depot 9", "space": 3},
    {"name": "Depot 10", "space": 4},
    {"name": "Depot 11", "space": 11}
  ],
  "towns": ["Town 0", "Town 1", "Town 2", "Town 3", "Town 4", "Town 5", "Town 6", "Town 7", "Town 8", "Town 9", "Town 10", "Town 11", "Town 12", "Town 13", "Town 14"],
  "roads": [
    {"name": "Road 0", "between": ["Depot 0", "Depot 5"], "cost": 14.97},
    {"name": "Road 1", "between": ["Depot 0", "Town 3"], "cost": 40.04},
    {"name": "Road 2", "between": ["Depot 0", "Town 6"], "cost": 12.47},
    {"name": "Road 3", "between": ["Depot 0", "Town 7"], "cost": 37.18},
    {"name": "Road 4", "between": ["Depot 0", "Town 9"], "cost": 18.03},
    {"name": "Road 5", "between": ["Depot 1", "Depot 3"], "cost": 51.42},
    {"name": "Road 6", "between": ["Depot 1", "Depot 10"], "cost": 26.03},
    {"name": "Road 7", "between": ["Depot 1", "Depot 11"], "cost": 51.39},
    {"name": "Road 8", "between": ["Depot 1", "Town 4"], "cost": 33.8},
    {"name": "Road 9", "between": ["Depot 2", "Depot 3"], "cost": 26.84},
    {"name": "Road 10", "between": ["Depot 2", "Depot 4"], "cost": 11.14},
    {"name": "Road 11", "between": ["Depot 2", "Depot 11"], "cost": 28.23},
    {"name": "Road 12", "between": ["Depot 2", "Town 10"], "cost": 40.61},
    {"name": "Road 13", "between": ["Depot 3", "Depot 4"], "cost": 15.7},
    {"name": "Road 14", "between": ["Depot 3", "Depot 11"], "cost": 1.45},
    {"name": "Road 15", "between": ["Depot 3", "Town 10"], "cost": 52.66},
    {"name": "Road 16", "between": ["Depot 4", "Depot 11"], "cost": 17.08},
    {"name": "Road 17", "between": ["Depot 4", "Town 10"], "cost": 43.97},
    {"name": "Road 18", "between": ["Depot 5", "Depot 9"], "cost": 64.41},
    {"name": "Road 19", "between": ["Depot 5", "Town 3"], "cost": 46.4},
    {"name": "Road 20", "between": ["Depot 5", "Town 6"], "cost": 13.59},
    {"name": "Road 21", "between": ["Depot 5", "Town 7"], "cost": 49.01},
    {"name": "Road 22", "between": ["Depot 5", "Town 9"], "cost": 31.95},
    {"name": "Road 23", "between": ["Depot 5", "Town 12"], "cost": 52.58},
    {"name": "Road 24", "between": ["Depot 6", "Depot 8"], "cost": 23.86},
    {"name": "Road 25", "between": ["Depot 6", "Depot 10"], "cost": 32.45},
    {"name": "Road 26", "between": ["Depot 6", "Town 4"], "cost": 25.71},
    {"name": "Road 27", "between": ["Depot 6", "Town 12"], "cost": 39.82},
    {"name": "Road 28", "between": ["Depot 6", "Town 14"], "cost": 29.27},
    {"name": "Road 29", "between": ["Depot 7", "Depot 9"], "cost": 82.43},
    {"name": "Road 30", "between": ["Depot 7", "Town 0"], "cost": 30.13},
    {"name": "Road 31", "between": ["Depot 7", "Town 8"], "cost": 39.59},
    {"name": "Road 32", "between": ["Depot 7", "Town 13"], "cost": 4.24},
    {"name": "Road 33", "between": ["Depot 8", "Depot 10"], "cost": 42.47},
    {"name": "Road 34", "between": ["Depot 8", "Town 4"], "cost": 42.1},
    {"name": "Road 35", "between": ["Depot 8", "Town 6"], "cost": 43.49},
    {"name": "Road 36", "between": ["Depot 8", "Town 14"], "cost": 8.17},
    {"name": "Road 37", "between": ["Depot 9", "Town 0"], "cost": 60.97},
    {"name": "Road 38", "between": ["Depot 9", "Town 2"], "cost": 42.33},
    {"name": "Road 39", "between": ["Depot 9", "Town 8"], "cost": 42.97},
    {"name": "Road 40", "between": ["Depot 9", "Town 13"], "cost": 78.21},
    {"name": "Road 41", "between": ["Depot 10", "Town 4"], "cost": 11.88},
    {"name": "Road 42", "between": ["Depot 10", "Town 14"], "cost": 41.14},
    {"name": "Road 43", "between": ["Depot 11", "Town 10"], "cost": 53.25},
    {"name": "Road 44", "between": ["Town 0", "Town 8"], "cost": 21.99},
    {"name": "Road 45", "between": ["Town 0", "Town 13"], "cost": 26.63},
    {"name": "Road 46", "between": ["Town 1", "Town 2"], "cost": 44.77},
    {"name": "Road 47", "between": ["Town 1", "Town 5"], "cost": 66.22},
    {"name": "Road 48", "between": ["Town 1", "Town 10"], "cost": 60.05},
    {"name": "Road 49", "between": ["Town 1", "Town 11"], "cost": 47.38},
    {"name": "Road 50", "between": ["Town 2", "Town 5"], "cost": 108.85},
    {"name": "Road 51", "between": ["Town 2", "Town 8"], "cost": 66.64},
    {"name": "Road 52", "between": ["Town 2", "Town 11"], "cost": 89.56},
    {"name": "Road 53", "between": ["Town 2", "Town 12"], "cost": 61.95},
    {"name": "Road 54", "between": ["Town 3", "Town 7"], "cost": 20.09},
    {"name": "Road 55", "between": ["Town 3", "Town 9"], "cost": 30.18},
    {"name": "Road 56", "between": ["Town 4", "Town 12"], "cost": 55.52},
    {"name": "Road 57", "between": ["Town 4", "Town 14"], "cost": 43.06},
    {"name": "Road 58", "between": ["Town 5", "Town 10"], "cost": 79.65},
    {"name": "Road 59", "between": ["Town 5", "Town 11"], "cost": 19.29},
    {"name": "Road 60", "between": ["Town 6", "Town 9"], "cost": 29.53},
    {"name": "Road 61", "between": ["Town 6", "Town 12"], "cost": 45.17},
    {"name": "Road 62", "between": ["Town 7", "Town 9"], "cost": 20.36},
    {"name": "Road 63", "between": ["Town 8", "Town 13"], "cost": 35.35},
    {"name": "Road 64", "between": ["Town 10", "Town 11"], "cost": 71.31}
  ],
  "scenarios": [
    {"name": "Storm 0", "weight": 11, "needs": {"Town 1": {"supply 0": 1, "supply 1": 5, "supply 2": 4, "supply 3": 4, "supply 4": 3}, "Town 2": {"supply 0": 3, "supply 1": 3, "supply 2": 3, "supply 3": 2, "supply 4": 2}, "Town 10": {"supply 0": 3, "supply 1": 3, "supply 2": 5, "supply 3": 5, "supply 4": 4}, "Town 11": {"supply 0": 0, "supply 1": 0, "supply 2": 0, "supply 3": 0, "supply 4": 0}, "Town 12": {"supply 0": 1, "supply 1": 2, "supply 2": 1, "supply 3": 1, "supply 4": 2}}, "washed_out_roads": ["Road 11", "Road 16", "Road 46", "Road 47", "Road 64"], "lost_depots": ["Depot 2"]},
    {"name": "Storm 1", "weight": 18, "needs": {"Town 1": {"supply 0": 0, "supply 1": 0, "supply 2": 1, "supply 3": 1, "supply 4": 1}, "Town 5": {"supply 0": 3, "supply 1": 2, "supply 2": 1, "supply 3": 2, "supply 4": 3}, "Town 10": {"supply 0": 4, "supply 1": 7, "supply 2": 4, "supply 3": 4, "supply 4": 2}, "Town 11": {"supply 0": 0, "supply 1": 0, "supply 2": 1, "supply 3": 1, "supply 4": 1}}, "washed_out_roads": ["Road 49", "Road 59"], "lost_depots": []},
    {"name": "Storm 2", "weight": 14, "needs": {"Town 4": {"supply 0": 0, "supply 1": 0, "supply 2": 0, "supply 3": 0, "supply 4": 0}, "Town 10": {"supply 0": 5, "supply 1": 4, "supply 2": 2, "supply 3": 2, "supply 4": 5}}, "washed_out_roads": ["Road 10", "Road 12"], "lost_depots": ["Depot 2"]}
  ]
}
