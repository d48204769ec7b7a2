Optimal plan: its cost bounds agree within the tolerance.

What to do
Release 1 water from South
Move 3 water from South to North
Move 4 food from North to South
Buy 1 medicine for North

Cost
Purchases                                        1,000.00
Moves                                              175.00
Purchases and moves, from a budget of 2,000.00   1,175.00
Average loss                                       565.00
Average loss in the worst 10%                    1,040.00
Blended loss, 50% average and 50% worst            802.50
Purchases, moves and blended loss                1,977.50
Changing nothing would cost                     14,005.00
