Optimal plan: its cost bounds agree within the tolerance.

What to do
Release 4 water from Quay
Buy 15 water for Hill

Cost
Purchases                                       1,500.00
Moves                                               0.00
Purchases and moves, from a budget of 3,000.00  1,500.00
Average loss                                      255.00
Average loss in the worst 10%                   2,100.00
Blended loss, 0% average and 100% worst         2,100.00
Purchases, moves and blended loss               3,600.00
Changing nothing would cost                     9,000.00
