# Notes

## Open questions about the spec
- **How are average shortages weighed against the worst ones?** A scenario's *loss* is the cost of its deliveries plus a price on each pallet that's short. A plan's *cost* is its purchase price plus a blend of the average loss and the average loss in the worst scenarios (conditional value at risk). The planner sets the blend, and how much of the weight counts as the worst.
- **Does the budget cover deliveries?** No, it only limits what's bought before the season.
- **What does "after rounding" mean?** Both readings are kept. The upper bound is the cost of the plan in whole pallets, and the tolerance is applied to the bounds as they're printed, in whole cents.
- **Can a truck pass through a lost depot?** No. That's the safer reading. A depot that only stands beside a through road can be given a short road of its own.
- **Do roads have capacities?** The spec gives none, so an open road carries any number of pallets.

## Rules that must always hold
1. I'm never told to store part of a pallet, to put more in a depot than it has space for, or to spend more than the budget.
2. Nothing is delivered from a depot or along a road that the scenario destroys.
3. No shortage is hidden: each pallet that a town needs is either delivered out of stock that's really there, or reported as short.
4. No plan within my limits costs less than the lower bound that I'm shown.
5. The cost that I'm shown is the cost of the very plan that I'm shown.
6. A plan is called optimal only when its bounds agree within the tolerance after rounding.
