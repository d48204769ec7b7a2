Optimal plan: its cost bounds agree within the tolerance.

What to do
Buy 10 water for Hill
Buy 3 medicine for Hill

Cost
Purchases                                        1,900.00
Moves                                                0.00
Purchases and moves, from a budget of 3,000.00   1,900.00
Average loss                                       909.08
Average loss in the worst 10%                    5,850.75
Blended loss, 50% average and 50% worst          3,379.92
Purchases, moves and blended loss                5,279.92
Changing nothing would cost                     13,075.00
