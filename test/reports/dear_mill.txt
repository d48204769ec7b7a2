Optimal plan: its cost bounds agree within the tolerance.

What to do
Buy 3 water for Hill
Buy 1 water for Mill
Buy 2 food for Hill
Buy 1 food for Mill

Cost
Purchases                                            1,150.00
Moves                                                    0.00
Purchases and moves, from a budget of 30,000.00      1,150.00
Average loss                                           203.80
Average loss in the worst 10%                          310.00
Blended loss, 50% average and 50% worst                256.90
Purchases, moves and blended loss                    1,406.90
Changing nothing would cost                      5,950,000.00
