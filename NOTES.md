# Notes

## Open questions about the spec
None.

## Rules that must always hold
1. I'm never told to store part of a pallet, to put more in a depot than it has space for, or to spend more than the budget on purchases and moves together.
2. Nothing is delivered from a depot or along a road that the scenario destroys. A flight is a delivery too.
3. No shortage is hidden: each pallet that a town needs is either delivered out of stock that's really there, or reported as short.
4. No plan within my limits, whatever it moves or flies, costs less than the lower bound that I'm shown.
5. The cost that I'm shown is the cost of the very plan that I'm shown, with each pallet that's flown paid for in its scenario's loss.
6. A plan is called optimal exactly when the bounds that I'm shown agree within the tolerance.
7. I'm never told to store a pallet that no scenario would miss.
8. No pallet appears or vanishes. Carrying out "What to do" on the stock on hand gives exactly the plan that's priced, and no depot gives up a pallet that it doesn't have.
9. The plan never costs more than changing nothing.
10. A pallet is never released if the plan leaves room in its depot and keeping it there would lower some scenario's loss.
11. When my time is up, I soon get a plan, and it keeps every rule above, wherever the search was stopped.

## Other rules
These are the ones that neither SPEC.md nor README.md gives.

**Costs**
- The lower bound is a bound on a plan's cost once that's rounded up to a cent. The two average losses are each rounded up too.
- If the worst share ends partway through a scenario's weight, just that part of it counts.
- Stock that a scenario doesn't use, or that's lost with its depot, costs nothing beyond its purchase or its move.
- A pallet of any supply takes the same space, and costs the same to move. Space limits only what a depot ends up with.

**Deliveries**
- An open road carries any number of pallets. A flight is never one leg of a route or a move.
- A pallet isn't delivered if that would cost more than its shortage, even when it's in stock. If it would always cost at least as much, the pallet is idle.

**Ties**
- The same file and options give the same report, unless the time limit stops the search. Among equally good plans with no idle pallet, none is preferred.
- Giving and receiving depots are both taken in the file's order, so it's the later givers that release, and the later receivers that buy.
- Where either of two pallets could be left out but not both, one that's bought or moved goes before one that's kept. Otherwise the one in the depot that's listed first goes.

**After the last round**
- Idle pallets are only left out then. The space that they free is only used to keep pallets that would be released, the money isn't used, and the search doesn't stop sooner for them.
- A depot with room keeps more of its own pallets if that spends no more and lowers a loss, or does the job of a pallet that would be bought or moved. That goes for a depot that was to give pallets too, if one that was to release them can give instead. Where two supplies want the same room, the one that's listed first is tried first.
- If either of those lowers the cost, `--progress` prints one more line, with the last round's number.

**Stopping early**
- The time limit counts only the rounds. In a round that's running when it's up, the search stops choosing stock, and the stock that it has got to is still tried on the scenarios. Reading the file, finding the routes, leaving out idle pallets, keeping useful ones and writing the report come on top.
- A search that's stopped before it finds anything better reports the stock on hand, less its idle pallets.
- `--orders` shows no gap, even for a search that was stopped. Ctrl-C prints no report. The search's memory has no cap.

**The file**
- An `on_hand` that lists only zeros is nothing on hand.
- A very rare storm's chance may show as 0.00%, though it still counts.
- A file is refused if it has an unknown field, an unknown or repeated name, a depot and a town with one name, a road from a place to itself, more pallets on hand than a depot's space, or no supply, depot or scenario. Names have to match exactly.
- So that the arithmetic stays exact, a file is also refused beyond these limits: 1,000,000,000 pallets in one space or need; 10,000,000 for any cost of one pallet, including a move or a flight; 1,000,000,000,000 for the budget, or for all of one scenario's needs going short; and 1,000,000,000 for the weights together.
