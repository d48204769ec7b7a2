Optimal plan: its cost bounds agree within the tolerance.

What to do
Move 12 water from Quay to Hill
Buy 1 water for Hill

Cost
Purchases                                       100.00
Moves                                           360.00
Purchases and moves, from a budget of 559.99    460.00
Average loss                                    662.00
Average loss in the worst 10%                 3,020.00
Blended loss, 50% average and 50% worst       1,841.00
Purchases, moves and blended loss             2,301.00
Changing nothing would cost                   4,972.50
