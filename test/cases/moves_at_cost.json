{
  "budget": 4737246,
  "supplies": [
    {"name": "s0", "cost": 12, "shortage_cost": 1521},
    {"name": "s1", "cost": 154, "shortage_cost": 169}
  ],
  "depots": [
    {"name": "d0", "space": 1122, "on_hand": {"s0": 1122, "s1": 0}},
    {"name": "d1", "space": 14966, "on_hand": {"s1": 8471, "s0": 6495}},
    {"name": "d2", "space": 13442, "on_hand": {"s1": 0, "s0": 4567}}
  ],
  "towns": ["t0", "t1", "t2", "t3"],
  "roads": [
    {"name": "r0", "between": ["t2", "t1"], "cost": 0},
    {"name": "r1", "between": ["d0", "t3"], "cost": 1},
    {"name": "r2", "between": ["d1", "t1"], "cost": 0},
    {"name": "r3", "between": ["t3", "t0"], "cost": 2},
    {"name": "r4", "between": ["t2", "t3"], "cost": 0},
    {"name": "r5", "between": ["t0", "t1"], "cost": 2}
  ],
  "scenarios": [
    {"name": "c0", "weight": 9, "needs": {"t0": {"s0": 6467, "s1": 311}, "t2": {"s0": 1018, "s1": 1569}}, "lost_depots": ["d1"], "washed_out_roads": ["r0", "r4"]},
    {"name": "c1", "weight": 10, "needs": {"t0": {"s0": 2542, "s1": 3343}, "t1": {"s0": 6802, "s1": 5071}, "t2": {"s0": 2678, "s1": 3068}, "t3": {"s0": 3878, "s1": 3754}}, "lost_depots": ["d0"], "washed_out_roads": ["r4"]},
    {"name": "c2", "weight": 12, "needs": {"t0": {"s0": 6785, "s1": 4479}, "t1": {"s0": 3821, "s1": 7157}, "t3": {"s0": 6896, "s1": 3200}}, "lost_depots": ["d0", "d2"], "washed_out_roads": ["r4"]},
    {"name": "c3", "weight": 15, "needs": {"t0": {"s0": 6964, "s1": 5484}, "t1": {"s0": 901, "s1": 2905}, "t2": {"s0": 91, "s1": 7905}, "t3": {"s0": 1021, "s1": 2864}}, "lost_depots": ["d1"], "washed_out_roads": ["r4"]},
    {"name": "c4", "weight": 14, "needs": {"t1": {"s0": 2870, "s1": 3372}, "t3": {"s0": 5098, "s1": 7902}}, "lost_depots": [], "washed_out_roads": ["r1"]}
  ],
  "move_cost": 12
}
