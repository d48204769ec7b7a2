Optimal plan: its cost bounds agree within the tolerance.

What to do
Buy 3 water for Quay
Buy 3 water for Hill
Buy 3 water for Mill
Buy 1 food for Quay
Buy 2 food for Hill
Buy 2 food for Mill

Cost
Purchases                                       0.00
Moves                                           0.00
Purchases and moves, from a budget of 0.00      0.00
Average loss                                   70.60
Average loss in the worst 10%                 310.00
Blended loss, 50% average and 50% worst       190.30
Purchases, moves and blended loss             190.30
Changing nothing would cost                 3,935.00
