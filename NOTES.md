# Notes

## Open questions about the spec
- **How are average shortages weighed against the worst ones?** A scenario's *loss* is the cost of its deliveries plus a price on each pallet that's short. A plan's *cost* is its purchase price plus a blend of the average loss and the average loss in the worst scenarios (conditional value at risk). The planner sets the blend, and how much of the weight counts as the worst.
- **Does the budget cover deliveries?** No, it only limits what's bought before the season.
- **What does "after rounding" mean?** Both readings are kept. The upper bound is the cost of the plan in whole pallets, and the tolerance is applied to the bounds as they're printed, in whole cents.
- **Can a truck pass through a lost depot?** No. That's the safer reading. A depot that only stands beside a through road can be given a short road of its own.
- **Do roads have capacities?** The spec gives none, so an open road carries any number of pallets.
- **Should the time limit cover the whole run?** It counts only the rounds. With 10,000 junctions, 30 depots and 500 scenarios, `--time-limit 20s` took 29 seconds.
- **Should donated supplies be stored beyond any need?** A supply that costs 0 can be, since the surplus costs nothing. The alternative is to prefer the smallest of equally good plans.
- **Is it enough to say so when the bounds don't meet?** The best plan so far is reported, with exit code 1. That happened after a minute to 3 of 3,000 generated problems of up to 12 depots, all with a caution of 90 or more, and about 1 in 1,000 with numbers at the extremes stall too. The search's memory has no cap meanwhile.

## Rules that must always hold
1. I'm never told to store part of a pallet, to put more in a depot than it has space for, or to spend more than the budget.
2. Nothing is delivered from a depot or along a road that the scenario destroys.
3. No shortage is hidden: each pallet that a town needs is either delivered out of stock that's really there, or reported as short.
4. No plan within my limits costs less than the lower bound that I'm shown.
5. The cost that I'm shown is the cost of the very plan that I'm shown.
6. A plan is called optimal only when its bounds agree within the tolerance after rounding.

## Other rules
- A plan's cost is rounded up to a whole cent, and the lower bound is a bound on that rounded cost. The two average losses are each rounded up too.
- A pallet isn't delivered if that would cost more than its shortage, even when it's in stock.
- A pallet of any supply takes the same space, and costs the same to move.
- Stock that a scenario doesn't use, or that's lost with its depot, costs nothing beyond its purchase.
- If the worst share ends partway through a scenario's weight, just that part of it counts.
- The same file and options give the same report, unless the time limit stops the search. Among equally good plans, none is preferred.
- The time limit counts only the rounds, and a round that has started is finished. Reading the file, finding the routes and writing the report come on top.
- A search that's stopped before it finds anything better reports the plan that stores nothing.
- A file is refused if it has an unknown field, an unknown or repeated name, a depot and a town with one name, a road from a place to itself, or no supply, depot or scenario. Names have to match exactly.
- So that the arithmetic stays exact, a file is also refused beyond these limits: 1,000,000,000 pallets in one space or need; 10,000,000 for any cost of one pallet; 1,000,000,000,000 for the budget, or for all of one scenario's needs going short; and 1,000,000,000 for the weights together.
