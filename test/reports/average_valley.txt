Optimal plan: its cost bounds agree within the tolerance.

What to do
Buy 3 water for Bridge
Buy 6 water for Ridge

Cost
Purchases                                         900.00
Moves                                               0.00
Purchases and moves, from a budget of 1,100.00    900.00
Average loss                                      368.98
Average loss in the worst 10%                   3,203.63
Blended loss, 100% average and 0% worst           368.98
Purchases, moves and blended loss               1,268.98
Changing nothing would cost                     3,450.00
