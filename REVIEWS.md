# Reviews

## 2027-01-09, after flights were added
Two bugs, both of a search that stalls on regions of the size that the tickets say should take seconds. Each such run says that it stopped, and exits with 1. I found no wrong number, false bound, broken rule or panic.

### What I tried
- 235,000 generated problems of up to 7 depots, with and without stock on hand, moves and flights, finished and stopped, with needs from 0 to 200,000,000 pallets. A separate solver checked each report's losses, costs, orders, routes and flights, and looked for idle pallets and useful releases. 10,000 were also compared with trying every plan. All agreed.
- 6,000 regions of up to 10 depots, and about 400 runs on regions of up to 30 depots and 400 scenarios, varying donations, space, stock on hand and the price of a flight.
- Files that are cut short, doubled, deeply nested or not UTF-8, repeated keys, odd numbers, names with control characters, bad options, a full disk, and the program piped into itself. Each was read rightly or refused.

### Bug 1: with donated supplies and flights, more space gives a much worse plan and a lower bound of 0
**Input.** 30 depots, 150 towns, 5 supplies and 400 scenarios from test/regions.py, with every supply at a cost of 0, three times the space, and flights at 60. No options.

```sh
{ sed '/^with open/,$d' test/regions.py; cat <<'END'
p = region(30, 150, 5, 400, 100)
for s in p["supplies"]: s["cost"] = 0
for d in p["depots"]: d["space"] *= 3
print(json.dumps(airlifted(p, 60)))
END
} | python3 - > tmp/stall.json
tmp/main tmp/stall.json --progress
```

**The right answer** is an optimal plan in seconds, as the ticket on flights asks for a region of this size. It costs at most 204,991.19. That's the plan that the program finds without the `*= 3`, and it fits the larger depots too. Entered there as stock on hand, it's priced the same.

**What it did.** After the default minute and 1,465 rounds, it reported a plan that costs 252,775.61, at least 23% too much, with a lower bound of 0.00 and a gap of 100%. After five minutes the plan cost 251,424.19, and the lower bound was still 0.00. Without flights, the file is solved in 20 seconds.

- With 5 or 10 times the space, the gap was also 100% when I stopped it at 40 seconds.
- A smaller case is `region(20, 100, 4, 100, 100)` with the same changes. It was 39% apart after a minute, and only 109 rounds. It takes under 2 seconds without flights, or without the `*= 3`.
- README.md's "up to 4% apart" for donated regions with flights doesn't cover this.

### Bug 2: with donated supplies and ample space, the bounds stop moving short of the tolerance
**Input.** `airlifted(donated(region(30, 150, 5, 400, 100), 3), 300)` from test/regions.py, printed as above. No options.

**The right answer** is an optimal plan in seconds, for the same reason. Without flights, this file takes 0.7 seconds. README.md admits such cases as slow, but the ticket makes no exception for them, and more time didn't help.

**What it did.** It reached 2,488,024.31 to 2,488,970.41, a gap of 0.0381%, in 12 seconds. Neither bound had moved by a cent after five minutes and 4,934 rounds.

- With all five supplies donated and flights at 60, it stayed at 163,928.13 to 167,924.59, a gap of 2.38%, from 9 seconds to four minutes.
- It doesn't take flights. `donated(region(30, 150, 5, 400, 100), 5)` was 0.0147% apart after one minute, and just the same after three. The ticket on idle pallets asked for seconds there too.

### For the owner to decide
- **Can a lost depot fly?** This is the open question in NOTES.md, and it changes the orders. Take examples/harbor.json with a budget of 0, flights at 10 and 18 water on hand at the Quay. The Surge is 18 short, and the plan releases 8 pallets. If "whatever the storm has done" covers a lost depot, all 18 should be kept and flown. I think that the program's reading is the right one.
- **Should `--orders` show the gap when the search was stopped?** As the ticket asked, its page has no bounds. So a plan that's 100% from its lower bound has the same headline as one that's 0.011% from it, and the warehouse can't tell them apart.
- **Is a minute acceptable where towns need few pallets?** README.md names this case. `airlifted(region(30, 150, 5, 400, 10), 300)` takes 62 seconds, just past the default limit, against 3 without flights.

The other gaps that NOTES.md names did no harm here. The time limit was overrun by under 3 seconds, and the runs that I measured took at most 233 MB.
