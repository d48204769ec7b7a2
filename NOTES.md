# Notes

## Open questions about the spec
None.

## Rules that must always hold
1. I'm never told to store part of a pallet, to put more in a depot than it has space for, or to spend more than the budget.
2. Nothing is delivered from a depot or along a road that the scenario destroys.
3. No shortage is hidden: each pallet that a town needs is either delivered out of stock that's really there, or reported as short.
4. No plan within my limits costs less than the lower bound that I'm shown.
5. The cost that I'm shown is the cost of the very plan that I'm shown.
6. A plan is called optimal exactly when the bounds that I'm shown agree within the tolerance.
7. I'm never told to store a pallet that no scenario would miss.

## Other rules
- A scenario's *loss* is the cost of its deliveries plus a price on each pallet that's short. A plan's *cost* is its purchase price plus a blend of the average loss and the average loss in the worst scenarios (conditional value at risk). The planner sets the blend, and how much of the weight counts as the worst.
- The budget only limits what's bought before the season, and doesn't cover deliveries.
- "After rounding" means two things. The upper bound is the cost of the plan in whole pallets, and the tolerance is applied to the bounds as they're printed, in whole cents.
- No route passes through a lost depot. A depot that only stands beside a through road can be given a short road of its own.
- An open road carries any number of pallets.
- A plan's cost is rounded up to a whole cent, and the lower bound is a bound on that rounded cost. The two average losses are each rounded up too.
- A pallet isn't delivered if that would cost more than its shortage, even when it's in stock.
- A pallet of any supply takes the same space, and costs the same to move.
- Stock that a scenario doesn't use, or that's lost with its depot, costs nothing beyond its purchase.
- If the worst share ends partway through a scenario's weight, just that part of it counts.
- The same file and options give the same report, unless the time limit stops the search. Among equally good plans with no idle pallet, none is preferred.
- Where either of two pallets could be left out but not both, the one in the depot that's listed first goes.
- A pallet is idle if delivering it would cost just as much as its shortage, so it isn't stored.
- Idle pallets are only left out after the last round. The space and money that they free aren't used for anything else, and the search doesn't stop sooner for them.
- If leaving them out lowers the cost, `--progress` prints one more line, with the last round's number.
- The time limit counts only the rounds, and a round that has started is finished. Reading the file, finding the routes, leaving out idle pallets and writing the report come on top.
- If the bounds don't meet, the best plan so far is reported, with exit code 1. The search's memory has no cap meanwhile.
- A search that's stopped before it finds anything better reports the plan that stores nothing.
- A file is refused if it has an unknown field, an unknown or repeated name, a depot and a town with one name, a road from a place to itself, or no supply, depot or scenario. Names have to match exactly.
- So that the arithmetic stays exact, a file is also refused beyond these limits: 1,000,000,000 pallets in one space or need; 10,000,000 for any cost of one pallet; 1,000,000,000,000 for the budget, or for all of one scenario's needs going short; and 1,000,000,000 for the weights together.
