Optimal plan: its cost bounds agree within the tolerance.

What to do
Buy 1 water for Quay
Buy 2 water for Hill
Buy 1 food for Quay
Buy 1 food for Hill
Buy 2 food for Mill

Cost
Purchases                                       0.00
Moves                                           0.00
Purchases and moves, from a budget of 0.00      0.00
Average loss                                  246.70
Average loss in the worst 10%               1,234.00
Blended loss, 50% average and 50% worst       740.35
Purchases, moves and blended loss             740.35
Changing nothing would cost                 3,935.00
