Optimal plan: its cost bounds agree within the tolerance.

What to do
Release 1 food from Mill
Release 2 water from Quay
Move 1 food from Quay to Hill
Move 1 food from Mill to Hill
Move 1 food from Mill to Ridge
Move 1 tarps from Quay to Ridge
Buy 1 water for Ridge

Cost
Purchases                                          49.99
Moves                                             200.00
Purchases and moves, from a budget of 5,000.00    249.99
Average loss                                      140.00
Average loss in the worst 10%                     140.00
Blended loss, 50% average and 50% worst           140.00
Purchases, moves and blended loss                 389.99
Changing nothing would cost                     7,700.00
