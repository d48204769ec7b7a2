Optimal plan: its cost bounds agree within the tolerance.

What to do
Move 15 water from Quay to Hill

Cost
Purchases                                           0.00
Moves                                             450.00
Purchases and moves, from a budget of 3,000.00    450.00
Average loss                                      475.50
Average loss in the worst 10%                   2,100.00
Blended loss, 50% average and 50% worst         1,287.75
Purchases, moves and blended loss               1,737.75
Changing nothing would cost                     4,972.50
