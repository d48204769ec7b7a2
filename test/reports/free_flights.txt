Optimal plan: its cost bounds agree within the tolerance.

What to do
Buy 12 water for Hill

Cost
Purchases                                       1,200.00
Moves                                               0.00
Purchases and moves, from a budget of 1,250.00  1,200.00
Average loss                                      250.00
Average loss in the worst 10%                   2,500.00
Blended loss, 50% average and 50% worst         1,375.00
Purchases, moves and blended loss               2,575.00
Changing nothing would cost                     6,475.00
