Optimal plan: its cost bounds agree within the tolerance.

What to do
Nothing.

Cost
Purchases                                           0.00
Moves                                               0.00
Purchases and moves, from a budget of 3,000.00      0.00
Average loss                                      255.00
Average loss in the worst 10%                   2,100.00
Blended loss, 50% average and 50% worst         1,177.50
Purchases, moves and blended loss               1,177.50
Changing nothing would cost                     1,177.50
