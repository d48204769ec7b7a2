Optimal plan: its cost bounds agree within the tolerance.

What to do
Buy 2 water for Hill
Buy 1 food for Hill
Buy 1 medicine for Hill
Buy 2 blankets for Hill
Buy 2 tents for Hill
Buy 2 tarps for Hill
Buy 1 fuel for Hill

Cost
Purchases                                        5,500.00
Moves                                                0.00
Purchases and moves, from a budget of 5,549.00   5,500.00
Average loss                                     1,783.20
Average loss in the worst 10%                   14,952.00
Blended loss, 50% average and 50% worst          8,367.60
Purchases, moves and blended loss               13,867.60
Changing nothing would cost                     49,510.55
