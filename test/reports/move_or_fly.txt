Optimal plan: its cost bounds agree within the tolerance.

What to do
Move 4 water from Hill to School

Cost
Purchases                                         0.00
Moves                                           120.00
Purchases and moves, from a budget of 150.00    120.00
Average loss                                    300.00
Average loss in the worst 10%                 1,020.00
Blended loss, 50% average and 50% worst         660.00
Purchases, moves and blended loss               780.00
Changing nothing would cost                   1,152.00
