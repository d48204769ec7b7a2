{
  "budget": 489483,
  "supplies": [
    {"name": "s0", "cost": 0, "shortage_cost": 1014},
    {"name": "s1", "cost": 165, "shortage_cost": 1000},
    {"name": "s2", "cost": 39, "shortage_cost": 1231}
  ],
  "depots": [
    {"name": "d0", "space": 6439, "on_hand": {"s1": 2001, "s2": 2811, "s0": 1627}},
    {"name": "d1", "space": 13419, "on_hand": {"s0": 570, "s2": 6126, "s1": 6723}}
  ],
  "towns": ["t0", "t1", "t2", "t3"],
  "roads": [
    {"name": "r0", "between": ["t0", "t1"], "cost": 0},
    {"name": "r1", "between": ["t1", "t3"], "cost": 0},
    {"name": "r2", "between": ["d0", "t0"], "cost": 1},
    {"name": "r3", "between": ["t0", "t1"], "cost": 1},
    {"name": "r4", "between": ["d0", "t2"], "cost": 1},
    {"name": "r5", "between": ["t3", "d1"], "cost": 0},
    {"name": "r6", "between": ["t1", "d0"], "cost": 1},
    {"name": "r7", "between": ["t0", "t3"], "cost": 0},
    {"name": "r8", "between": ["d1", "t0"], "cost": 0},
    {"name": "r9", "between": ["t1", "t2"], "cost": 1}
  ],
  "scenarios": [
    {"name": "c0", "weight": 19, "needs": {"t0": {"s0": 2781, "s1": 4707, "s2": 7253}, "t3": {"s0": 5946, "s1": 258, "s2": 7603}}, "lost_depots": [], "washed_out_roads": ["r0"]},
    {"name": "c1", "weight": 15, "needs": {"t1": {"s0": 4026, "s1": 1641, "s2": 2439}, "t3": {"s0": 112, "s1": 4209, "s2": 6019}}, "lost_depots": [], "washed_out_roads": ["r1", "r4"]},
    {"name": "c2", "weight": 9, "needs": {"t0": {"s0": 4502, "s1": 5034, "s2": 3663}, "t1": {"s0": 819, "s1": 2159, "s2": 4625}, "t3": {"s0": 1752, "s1": 2091, "s2": 7871}}, "lost_depots": [], "washed_out_roads": ["r1"]},
    {"name": "c3", "weight": 1, "needs": {"t0": {"s0": 1711, "s1": 3805, "s2": 6928}, "t2": {"s0": 6893, "s1": 7029, "s2": 2164}, "t3": {"s0": 2124, "s1": 6443, "s2": 7147}}, "lost_depots": ["d0", "d1"], "washed_out_roads": ["r3"]},
    {"name": "c4", "weight": 18, "needs": {"t1": {"s0": 2079, "s1": 5815, "s2": 2585}, "t2": {"s0": 189, "s1": 7554, "s2": 2352}, "t3": {"s0": 2245, "s1": 3074, "s2": 5080}}, "lost_depots": [], "washed_out_roads": []}
  ],
  "move_cost": 0
}
