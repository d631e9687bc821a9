# Reviews

## 2027-01-07, at abd6ed1

Flows are in l/h, pressures are in pascals, q is a part's flow, and the tolerance is 0.01.

### What was tried
All of it was from C, against a release that was built by README.md's command.
- Over 10,000 two-pipe systems of up to 200 radiators, whose needs were set from the flows at known
  marks, with and without a reserve. Every plan that came back reached its targets, and had no mark
  wider than the known one. Some with flow limiters got no plan (bug 1).
- 6,000 houses with direct and reverse returns, one-pipe loops, low-loss headers, pumps side by side,
  rising pump curves, speeds, bypasses and rounded data. One, with flow limiters, was unsolved.
- Up to 1,000 radiators and 400 marks, weak pumps, reserves at and just past 0 and 1, exact ties, four
  threads at once, and odd arguments to the sample. Nothing crashed.

### Bugs, worst first
**1. An ordinary two-pipe system with flow limiters can be unsolved, though settings suit every room.**
- Input: part 0 is a pump from junction 0 to 1 that adds 60,000 at any flow. For each i from 0 to 56,
  there follow a pipe from i + 1 to i + 2 that loses 0.00001q², and a radiator from i + 2 to 0 that
  needs 50 + 20 × (i mod 5). Its marks are 20, 40, …, 160. It loses 0.25q², and 1,000,000 more when q
  is above the mark.
- Right answer: each valve at its need plus 10, and no room short. The pipes then lose 6,269 and a
  radiator needs at most 4,900, and `radiators_predict` agrees at those marks. Rule 5 promises such
  settings. README.md allows curves that jump, and NOTES.md only excuses a jump of a billion times the
  working pressures. This one is 17 times the pump's.
- What it did: `radiators_balance` fails with "the flows don't agree with the curve of part 0", which is
  the pump. With any other count from 50 to 100 radiators, it gets a plan.
- It isn't one unlucky input. The block below, with these valves and a pump of 50,000, is unsolved at
  5, 10, 20, 30, 50 and 100 floors. So were 4 of 129 random systems of 30 to 60 such radiators.

The block has F floors on a riser, and ten radiators along a branch on each, with a direct return and a
pump that adds the same at any flow. Counting from 0, floor a's flow and return risers each lose
5,000 / F × (q / (1,000 × (F − a)))². The flow and return pipes to its radiator b each lose
200 × (q / (100 × (10 − b)))². Radiator i = 10a + b needs 45 + (37i mod 100).

**2. A speed that gives exactly the target is passed over for a higher one.**
- Input: the ticket's case 3, which is README.md's example, with a reserve of 0.2. The pump adds 3,200,
  7,200 or 12,800, and its one radiator loses 0.5q² and needs 100.
- Right answer: speed 2, whose flow is the target of 120, for a power of 864,000. It has the least power
  of those that reach the target. README.md also says that a reserve gets the speeds that raising the
  needs by hand would, and a need of 120 with no reserve does get speed 2.
- What it did: speed 3, for 2,048,000. It lists speed 2 as below target by 3.7e-12.
- NOTES.md lets a flow that's all but equal to a need count either way, so the owner may accept this. But
  README.md doesn't warn of it, and round figures meet it. Limiters as in bug 1, for needs of 40 and 60
  straight across a pump of 30,000 and beside a third for 160, get marks 40 and 60. With a tolerance of
  0.007, they get 60 and 80.

**3. A large building with flow limiters and a weak pump takes up to two minutes.**
- Input: the block with 100 floors, a pump of 3,000 and a reserve of 0.1. Each radiator has the marks
  above, and loses 0.25q², and 100,000 more for each l/h above its mark.
- Right answer: a plan in seconds. README.md gives "several" for a thousand radiators and a weak pump,
  and up to three such searches for a reserve. With ordinary valves, this block takes 1.6 s.
- What it did: it took 113 s, and asked the curves 4.8 billion questions. With 10,000 for each l/h, as
  the tests' own limiter has, it took 37 s. That's for one choice of speeds.

### For the owner to decide
- **A reserve can change which rooms are short,** if some are short anyway. README.md said that no room
  gets its reserve out of another's need, but only the number of short rooms and their sum of squares
  are kept from growing. A pump adds 26,000, and feeds a line of three pipes that lose 0.1q², 0.05q² and
  0.14q². After the first are rooms that need 60 and 120, after the second 160, and after the third 100.
  Each loses only what the sample's valve does. With no reserve they get 55.6, 116.5, 169.4 and 94.1. With
  0.1, they get 77.3, 109.7, 153.0 and 104.8, so the third goes short while the first passes its target.
  That's slightly fairer by the agreed measure, and rare: 8 of 9,260 six-room houses with a weak pump
  had a room go short by over 1%.
- **One nearly blocked room takes away the others' reserve,** as NOTES.md's open question says. A pump of
  20,000 feeds rooms that need 90 and 60 through a pipe that loses 0.05q². Each loses 0.025q² and has the
  sample's valve. With a reserve of 0.1, they get 128.7 and 87.8. Beside a third that needs 50 and loses
  100q², they get 90.2 and 60.3, with 17 kPa being throttled away, so that it can have 13.7. If the pump
  also has speeds of 35,000 and 60,000, that room turns it to the top, even if it loses 1,000,000q² and
  gets 0.24 there.
- **Asking for more reserve can leave a room with less.** Of 3,268 houses that could reach a reserve of
  0.1 but not 0.5, asking for 0.5 left some room under 0.1 in 333. Those rooms are listed as below target.

## 2027-01-07, a second review, at a2c3ccb

The code and the units are as above. An ordinary radiator loses 0.025q² and has the sample's valve.

### What was tried
It was from C++, against a release that was built by README.md's command. The bugs above weren't retried.
- Shortages, reserves, zones and radiators in series, on each side of 30 adjustable valves (bug 1).
- 8,400 two-pipe systems whose needs were set from known marks. Straight-line tables, valves with an
  opening pressure, a bypass on every branch, SI units, floats, and proportional, clamped and fixed-flow
  pumps all suited every room. Limiters from a table didn't (bug 2). Nor did 12 of 600 with pressures in
  whole kPa, where README.md allows several sets of flows.
- 3,000 reverse returns of up to 60 radiators all suited every room. 3,000 margins matched sums by hand,
  with the parts shuffled and turned around too.
- 10,000 radiators took 3 to 6 s, and a grid of 2,500 took 3 s. Curves that go up in steps are bug 3.
- With no reserve, 1,500 systems got the same plans as at 6bc5051, before the ticket, to the bit. They
  asked as many questions and took the same time.
- Curves that call the library, extreme junction numbers, and a caller with its own rounding mode and
  float traps all work. Valgrind found no leak or bad read, with failures injected throughout a search.

### Bugs, worst first
**1. With over 30 valves, one weak branch gets other rooms throttled, though that helps nobody.**
- Input: a pump from junction 0 to 1 adds 20,000 at any flow, and 21 radiators run from 1 to 0. For each i
  from 0 to 9, a pipe from i + 1 to i + 2 loses 0.02q², and a radiator runs from i + 2 to 0. All are
  ordinary, and need 100.
- Right answer: the 21 at mark 5, with 137 each, and only the branch's ten rooms short. Their valves
  can't change any other room's flow, and `radiators_predict` agrees. With 20 in place of 21, that's the
  plan. README.md sets no limit on unfairness, but the owner only accepted "close to the least", and here
  nothing is being shared.
- What it did: the 21 are at mark 4 with 93.4, so all 31 rooms are short. One such room, beside a branch
  of 30 whose pipes lose 0.002q², gets mark 3 and 62.5.
- It also costs speed. Give the 21 their own pump, from 0 to a new junction, that adds 20,000, 35,000 or
  60,000. The plan has speed 3 and a power of 148 million. Speed 1 with mark 5 leaves just the same
  shortfalls, for 69 million. With 20 rooms, the plan has speed 1.
- It also costs the reserve, with no room short. Let the pipes lose 0.004q² and the 21 need 93, and ask
  for 0.1. They get 93.4, and 27 rooms are below target. Mark 5 would leave 6, as the plan for 20 does.
- It's common. Of 206 random buildings with 32 to 80 radiators, real tube, an undersized wing and a
  shortage, moving single valves improved 204 by over 0.03 on README.md's measure. Its table has no
  direct return that far out. In 50, a room in another wing was over a tenth short, and then none was.

**2. Flow limiters that are read from a table get the wrong marks, and can leave a room short.**
- Input: a pump from 0 to 1 adds 10,000 at any flow, and a pipe from 1 to 2 loses 0.5q². Two radiators
  from 2 to 0 need 33 and 78, and have the marks 20, 40, …, 160. At mark m, each loses
  `q <= m ? 30*m*(q/m) : 30*m + 6000*(q-m)`, which is a straight line to the table's row for m, and then a
  steep one.
- Right answer: marks 40 and 80, for 40.3 and 80.1, by rule 5. `radiators_predict` agrees with these same
  curves, and it's the plan if `30*m*(q/m)` is written as `30*q`.
- What it did: marks 60 and 80, for 60.0 and 66.5, so the second room is 15% short. If the pump also has a
  speed that adds 20,000, it takes that one, for 2.4 times the power. One such radiator that needs 55,
  straight across the pump, gets mark 100 in place of 60.
- Rule 5 leaves out marks whose curves cross. These only cross in the last bit of a double, by about
  1e-13 Pa, which a fitter can't see in his data. Of 671 random houses that the `30*q` form suits, the
  other gave 313 a plan that takes more power, and 10 a short room. With 31 to 60 radiators, that was 475
  and 55 of 527.

**3. A large building whose curves are looked up at whole litres an hour is slow, and then unsolved.**
- Input: the first review's block, with ordinary radiators and a pump of 30,000. Every curve takes
  `round(q)` in place of q.
- Right answer: a plan with no room short, by rule 5, in about a second. README.md allows curves that
  jump, and lists rounded product data as tested. Without the rounding, 50 floors take 0.13 s. With it,
  `radiators_predict` finds no room short at the marks that the unrounded block gets for a reserve of 0.15.
- What it did: 20 floors took 7 s, and 35 took 22 s. At 40, 45, 50, 60, 70, 80 and 100 floors, it fails
  with "the flows don't agree with the curve of part 0", which is the pump, or at 40 with part 957.
  Rounding up to 1, 5 or 10 l/h takes 40 to 50 s at 50 floors, and is unsolved at 100.
- The message is that of the first review's bug 1, but there's no limiter here, and the jumps are small.

### For the owner to decide
- **With over 30 valves, one pair in series can leave every valve in the building wide open.** README.md
  only says that the radiators in series may be. A pump of 20,000 feeds 29 ordinary radiators that need
  100, through a pipe that loses 0.0002q². Beside them are two in series, which need 120 and 40. All 31
  get mark 8, so the 29 get 248 each, and the power is 147 million. Mark 6 for the pair and 5 for the rest
  suit every room for 76 million, and are the plan with 28 in place of 29. Nothing in the plan says that
  it's unbalanced.
