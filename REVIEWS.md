# Reviews

## 2027-01-07, at abd6ed1

Flows are in l/h, pressures are in pascals, q is a part's flow, and the tolerance is 0.01.

### What was tried
All of it was from C, against a release that was built by README.md's command.
- Over 10,000 two-pipe systems of up to 200 radiators, whose needs were set from the flows at known
  marks, with and without a reserve. Every plan that came back reached its targets, and had no mark
  wider than the known one. Some with flow limiters got no plan (bug 1).
- 6,000 houses with direct and reverse returns, one-pipe loops, low-loss headers, pumps side by side,
  rising pump curves, speeds, bypasses and rounded data. One, with flow limiters, was unsolved.
- Up to 1,000 radiators and 400 marks, weak pumps, reserves at and just past 0 and 1, exact ties, four
  threads at once, and odd arguments to the sample. Nothing crashed.

### Bugs, worst first
**1. An ordinary two-pipe system with flow limiters can be unsolved, though settings suit every room.**
- Input: part 0 is a pump from junction 0 to 1 that adds 60,000 at any flow. For each i from 0 to 56,
  there follow a pipe from i + 1 to i + 2 that loses 0.00001q², and a radiator from i + 2 to 0 that
  needs 50 + 20 × (i mod 5). Its marks are 20, 40, …, 160. It loses 0.25q², and 1,000,000 more when q
  is above the mark.
- Right answer: each valve at its need plus 10, and no room short. The pipes then lose 6,269 and a
  radiator needs at most 4,900, and `radiators_predict` agrees at those marks. Rule 5 promises such
  settings. README.md allows curves that jump, and NOTES.md only excuses a jump of a billion times the
  working pressures. This one is 17 times the pump's.
- What it did: `radiators_balance` fails with "the flows don't agree with the curve of part 0", which is
  the pump. With any other count from 50 to 100 radiators, it gets a plan.
- It isn't one unlucky input. The block below, with these valves and a pump of 50,000, is unsolved at
  5, 10, 20, 30, 50 and 100 floors. So were 4 of 129 random systems of 30 to 60 such radiators.

The block has F floors on a riser, and ten radiators along a branch on each, with a direct return and a
pump that adds the same at any flow. Counting from 0, floor a's flow and return risers each lose
5,000 / F × (q / (1,000 × (F − a)))². The flow and return pipes to its radiator b each lose
200 × (q / (100 × (10 − b)))². Radiator i = 10a + b needs 45 + (37i mod 100).

**2. A speed that gives exactly the target is passed over for a higher one.**
- Input: the ticket's case 3, which is README.md's example, with a reserve of 0.2. The pump adds 3,200,
  7,200 or 12,800, and its one radiator loses 0.5q² and needs 100.
- Right answer: speed 2, whose flow is the target of 120, for a power of 864,000. It has the least power
  of those that reach the target. README.md also says that a reserve gets the speeds that raising the
  needs by hand would, and a need of 120 with no reserve does get speed 2.
- What it did: speed 3, for 2,048,000. It lists speed 2 as below target by 3.7e-12.
- NOTES.md lets a flow that's all but equal to a need count either way, so the owner may accept this. But
  README.md doesn't warn of it, and round figures meet it. Limiters as in bug 1, for needs of 40 and 60
  straight across a pump of 30,000 and beside a third for 160, get marks 40 and 60. With a tolerance of
  0.007, they get 60 and 80.

**3. A large building with flow limiters and a weak pump takes up to two minutes.**
- Input: the block with 100 floors, a pump of 3,000 and a reserve of 0.1. Each radiator has the marks
  above, and loses 0.25q², and 100,000 more for each l/h above its mark.
- Right answer: a plan in seconds. README.md gives "several" for a thousand radiators and a weak pump,
  and up to three such searches for a reserve. With ordinary valves, this block takes 1.6 s.
- What it did: it took 113 s, and asked the curves 4.8 billion questions. With 10,000 for each l/h, as
  the tests' own limiter has, it took 37 s. That's for one choice of speeds.

### For the owner to decide
- **A reserve can change which rooms are short,** if some are short anyway. README.md said that no room
  gets its reserve out of another's need, but only the number of short rooms and their sum of squares
  are kept from growing. A pump adds 26,000, and feeds a line of three pipes that lose 0.1q², 0.05q² and
  0.14q². After the first are rooms that need 60 and 120, after the second 160, and after the third 100.
  Each loses only what the sample's valve does. With no reserve they get 55.6, 116.5, 169.4 and 94.1. With
  0.1, they get 77.3, 109.7, 153.0 and 104.8, so the third goes short while the first passes its target.
  That's slightly fairer by the agreed measure, and rare: 8 of 9,260 six-room houses with a weak pump
  had a room go short by over 1%.
- **One nearly blocked room takes away the others' reserve,** as NOTES.md's open question says. A pump of
  20,000 feeds rooms that need 90 and 60 through a pipe that loses 0.05q². Each loses 0.025q² and has the
  sample's valve. With a reserve of 0.1, they get 128.7 and 87.8. Beside a third that needs 50 and loses
  100q², they get 90.2 and 60.3, with 17 kPa being throttled away, so that it can have 13.7. If the pump
  also has speeds of 35,000 and 60,000, that room turns it to the top, even if it loses 1,000,000q² and
  gets 0.24 there.
- **Asking for more reserve can leave a room with less.** Of 3,268 houses that could reach a reserve of
  0.1 but not 0.5, asking for 0.5 left some room under 0.1 in 333. Those rooms are listed as below target.
