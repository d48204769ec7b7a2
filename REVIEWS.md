# Reviews

## 2027-01-09, after flights were added
Two bugs, both of a search that stalls on regions of the size that the tickets say should take seconds. Each such run says that it stopped, and exits with 1. I found no wrong number, false bound, broken rule or panic.

### What I tried
- 235,000 generated problems of up to 7 depots, with and without stock on hand, moves and flights, finished and stopped, with needs from 0 to 200,000,000 pallets. A separate solver checked each report's losses, costs, orders, routes and flights, and looked for idle pallets and useful releases. 10,000 were also compared with trying every plan. All agreed.
- 6,000 regions of up to 10 depots, and about 400 runs on regions of up to 30 depots and 400 scenarios, varying donations, space, stock on hand and the price of a flight.
- Files that are cut short, doubled, deeply nested or not UTF-8, repeated keys, odd numbers, names with control characters, bad options, a full disk, and the program piped into itself. Each was read rightly or refused.

### Bug 1: with donated supplies and flights, more space gives a much worse plan and a lower bound of 0
**Input.** 30 depots, 150 towns, 5 supplies and 400 scenarios from test/regions.py, with every supply at a cost of 0, three times the space, and flights at 60. No options.

```sh
{ sed '/^with open/,$d' test/regions.py; cat <<'END'
p = region(30, 150, 5, 400, 100)
for s in p["supplies"]: s["cost"] = 0
for d in p["depots"]: d["space"] *= 3
print(json.dumps(airlifted(p, 60)))
END
} | python3 - > tmp/stall.json
tmp/main tmp/stall.json --progress
```

**The right answer** is an optimal plan in seconds, as the ticket on flights asks for a region of this size. It costs at most 204,991.19. That's the plan that the program finds without the `*= 3`, and it fits the larger depots too. Entered there as stock on hand, it's priced the same.

**What it did.** After the default minute and 1,465 rounds, it reported a plan that costs 252,775.61, at least 23% too much, with a lower bound of 0.00 and a gap of 100%. After five minutes the plan cost 251,424.19, and the lower bound was still 0.00. Without flights, the file is solved in 20 seconds.

- With 5 or 10 times the space, the gap was also 100% when I stopped it at 40 seconds.
- A smaller case is `region(20, 100, 4, 100, 100)` with the same changes. It was 39% apart after a minute, and only 109 rounds. It takes under 2 seconds without flights, or without the `*= 3`.
- README.md's "up to 4% apart" for donated regions with flights doesn't cover this.

### Bug 2: with donated supplies and ample space, the bounds stop moving short of the tolerance
**Input.** `airlifted(donated(region(30, 150, 5, 400, 100), 3), 300)` from test/regions.py, printed as above. No options.

**The right answer** is an optimal plan in seconds, for the same reason. Without flights, this file takes 0.7 seconds. README.md admits such cases as slow, but the ticket makes no exception for them, and more time didn't help.

**What it did.** It reached 2,488,024.31 to 2,488,970.41, a gap of 0.0381%, in 12 seconds. Neither bound had moved by a cent after five minutes and 4,934 rounds.

- With all five supplies donated and flights at 60, it stayed at 163,928.13 to 167,924.59, a gap of 2.38%, from 9 seconds to four minutes.
- It doesn't take flights. `donated(region(30, 150, 5, 400, 100), 5)` was 0.0147% apart after one minute, and just the same after three. The ticket on idle pallets asked for seconds there too.

### For the owner to decide
- **Can a lost depot fly?** This is the open question in NOTES.md, and it changes the orders. Take examples/harbor.json with a budget of 0, flights at 10 and 18 water on hand at the Quay. The Surge is 18 short, and the plan releases 8 pallets. If "whatever the storm has done" covers a lost depot, all 18 should be kept and flown. I think that the program's reading is the right one.
- **Should `--orders` show the gap when the search was stopped?** As the ticket asked, its page has no bounds. So a plan that's 100% from its lower bound has the same headline as one that's 0.011% from it, and the warehouse can't tell them apart.
- **Is a minute acceptable where towns need few pallets?** README.md names this case. `airlifted(region(30, 150, 5, 400, 10), 300)` takes 62 seconds, just past the default limit, against 3 without flights.

The other gaps that NOTES.md names did no harm here. The time limit was overrun by under 3 seconds, and the runs that I measured took at most 233 MB.

## 2027-01-09, a second look
Three more bugs, all of time. None needs donated supplies, and the two above are still open. I found no wrong number, broken rule or panic.

### What I tried
- 34,800 generated problems of 8 to 25 depots, with many tied routes, needs of up to 100,000,000 pallets and extreme prices, weights and options, stopped after at most 40 rounds. The `check` in test/regions.py found nothing wrong in their reports. Two took over 15 seconds, and weren't checked. I didn't test the lower bound against another solver.
- For time alone: about 16,000 variations of examples/coast.json, about 90 runs at 30 depots and 400 scenarios with other cautions, worst shares, prices, budgets and roads, and regions of up to 100 depots or 40 supplies.
- 200 stocked regions of 30 depots and 400 scenarios, stopped early so that there's much to release and keep. Each took under 5 seconds.
- Names in other scripts, a byte order mark, Windows line ends, a link, a pipe and a folder as the file, closed outputs, and one to four cores. Each was read rightly or refused, and the cores didn't change the report.

The times below are for four cores. Other runs shared them during some of the longest ones.

### Bug 3: with stock on hand in a large region, the time limit passes and no plan comes
**Input.** 100 depots, 200 towns, 20 supplies and 50 scenarios, with stock in every depot and moves at 40. No options.

```sh
{ sed '/^with open/,$d' test/regions.py
  echo 'print(json.dumps(stocked(region(100, 200, 20, 50, 100), 40)))'
} | python3 - > tmp/overrun.json
tmp/main tmp/overrun.json --progress
```

**The right answer** is the best plan so far, with exit code 1, soon after the default minute. README.md gives a result "after a minute" for that many depots and supplies, and with nothing on hand this region is reported in 63 seconds. NOTES.md does say that a round that has started is finished, but no planner would expect that to cover this.

**What it did.** After 20 minutes, when I stopped it, it had printed nothing, not even a line of progress. Yet `--rounds 1` gives a plan in 27 seconds.

- It doesn't take moves. With `None` for the 40, nothing had come after seven and a half minutes.
- A smaller case is `stocked(region(50, 150, 20, 50, 100), 40)`, which takes 40 seconds with `--time-limit 10s`.
- Even `--time-limit 0s` takes 25 seconds on the large file.

### Bug 4: with flights and dear shortages, a region of the ticket's size takes minutes
**Input.** 30 depots, 150 towns, 5 supplies and 400 scenarios, where the planner wants nobody to go short and can afford it. Each shortage costs 1,000,000, there's ten times the budget and three times the space, and flights cost 60. Every supply is bought at its usual price. No options.

```sh
{ sed '/^with open/,$d' test/regions.py; cat <<'END'
p = region(30, 150, 5, 400, 100)
p["budget"] *= 10
for s in p["supplies"]: s["shortage_cost"] = 1_000_000
for d in p["depots"]: d["space"] *= 3
print(json.dumps(airlifted(p, 60)))
END
} | python3 - > tmp/dear.json
tmp/main tmp/dear.json --progress
```

**The right answer** is an optimal plan in seconds, as the ticket on flights asks. It costs between 6,214,423.16 and 6,214,938.66. Without flights, the file takes 5 seconds. It's neither of the kinds of region that README.md calls slow.

**What it did.** It stopped at the minute with exit code 1, and a plan that costs 6,245,140.66, at least 30,000 too much. On a busy machine, its best plan at the minute cost 6,811,147.08, over 9% too much, and it needed 132 seconds to finish.

- With `Random(3)` for the `Random(1)` in `region`, it was still 5% apart after 200 seconds. With `Random(2)`, it took 98 seconds.
- With shortages at 100,000, it took 57 seconds.

### Bug 5: the coast example with seven supplies takes minutes
**Input.** examples/coast.json, with its four depots and five scenarios, three times the space, a budget of 180,000 and four more supplies. Each shortage costs ten times the pallet. No stock on hand, flights or options.

```sh
python3 - > tmp/seven.json <<'END'
import json
p = json.load(open("examples/coast.json"))
p["budget"] = 180000
for d in p["depots"]: d["space"] *= 3
for name, cost, like in [("blankets", 200, "food"), ("tents", 400, "food"), ("tarps", 100, "water"), ("fuel", 100, "food")]:
    p["supplies"].append({"name": name, "cost": cost})
    for s in p["scenarios"]:
        for needs in s["needs"].values(): needs[name] = needs[like]
for s in p["supplies"]: s["shortage_cost"] = 10 * s["cost"]
print(json.dumps(p))
END
tmp/main tmp/seven.json --progress
```

**The right answer** is an optimal plan in seconds. The problem is tiny and its numbers are ordinary, and with a budget of 150,000 it takes under a tenth of a second. README.md says that a few small problems don't finish, but only with a caution of 90 or more, or with numbers at the extremes.

**What it did.** It stopped at the minute with exit code 1, after about 380,000 rounds and 0.029% apart. Given longer, it took 138 seconds and over a million rounds. The plan at the minute is within 0.02% of the best, so the harm is the wait and the exit code.

- Budgets of 170,000, 190,000 and 200,000 hadn't finished when I stopped them at 20 seconds.
- A budget of 180,049 allows just the same plans as 180,000, and took 256 seconds.

### For the owner to decide
- **Should Ctrl-C report the best plan so far?** Today it ends the run with no report, so there's no way to get a plan out of a run like bug 3's.
- **Does "seconds" cover planning for the very worst storm?** `airlifted(region(30, 150, 5, 400, 100), 300)` takes 4 seconds with no options, and 44 with `--caution 100 --worst 1`. With `--caution 100 --worst 0.01`, it was 0.6% apart after a minute, and 0.023% after four.
- **Should a rare storm's chance be shown as 0.00%?** Give the Surge in examples/harbor.json a weight of 0.00001. Its row says 0.00%, which reads as impossible, though it still counts in the cost.
