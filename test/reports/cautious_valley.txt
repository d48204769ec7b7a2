Optimal plan: its cost bounds agree within the tolerance.

What to do
Buy 3 water for Bridge
Buy 6 water for Ridge

Cost
Purchases                                         900.00
Moves                                               0.00
Purchases and moves, from a budget of 1,100.00    900.00
Average loss                                      368.98
Average loss in the worst 12.5%                 2,605.45
Blended loss, 20% average and 80% worst         2,158.16
Purchases, moves and blended loss               3,058.16
Changing nothing would cost                     6,690.00
