# Notes

## Rules that must always hold
1. Every recommended setting is one that the valve really has, and every speed is one that the pump has.
2. The predicted flows balance at every junction within tolerance, and are the ones that my curves give at
   the recommended speeds and settings together, or the result is marked unsolved. No result comes back as
   solved on looser terms than those that README.md gives for the proofs.
3. A radiator that's short is always named with its shortfall, and one that's below its target is always
   listed with the difference.
4. On an ordinary two-pipe system, if some speeds and settings give every room its target, I get such
   speeds and settings, also where my curves jump, go up in steps or are read from a table. README.md
   defines such a system, and gives the exception for flat loops.
5. Balancing never shares the water less fairly than opening every valve would, at the same speeds.
6. No other speeds would have served better, by README.md's rules, had I fixed the pumps there and balanced.
7. However many valves there are, no room is left short or below target if opening its own valve by a mark
   would give it more water and take none from any other. But where rounded pressures leave a short room's
   loop flat, other rooms may miss a reserve.
8. With up to 200 adjustable valves, no room that reaches its target could close its valve by a mark
   without putting some room below target, or taking water from one that is already.
9. Apart from rounding, closing valves to save water never leaves a room short or below target, or takes
   water from one that is. It may make way for a fairer move, even if another room is then short.
10. The limiting circuit is a loop that the water really follows in the plan, through the named radiator.
    Where a margin is given, it's that radiator's own by my curves, and no radiator has less. Finding the
    limit never changes a plan's settings, flows or shortfalls.
11. A mistake in my system or my product data gets an explanation, and doesn't crash my program.
12. My curves are only asked about a part's own settings or speeds, and never about a negative flow.
13. On a fresh copy, the commands in README.md build the library as a release and run its example, exactly
    as shown.

## Other rules
The owner has accepted these limits on condition that README.md gives them:
- Rule 4 leaves out radiators in series, marks whose curves cross, and returns that don't branch as the flow
  pipes do. Outside it, a mark that reaches every target may give way to a tighter one that does too.
- Any one of several sets of flows may be returned, with what that means for flat loops in rules 4 and 7.
- A shortage is only close to the least, and the promises about single valves stop at 200.
- The margin supposes perfect valves, and there are three cases with no margin.
- The power is what reaches the water, and a boiler's minimum flow isn't considered.
- A reserve can cost a higher speed, and one nearly blocked room can take it and turn the pump up. One that's
  out of reach can change which rooms are short, or leave a room with less than a smaller reserve would.
- A flow that's all but equal to its need or target can cost a mark or a speed.
- A thousand steep flow limiters with a weak pump may take minutes. README.md has to say how long they take.

The rest are the library's own choices.

### The input
- A mistake in the system is reported before a bad reserve, and either before too many choices.
- A need of zero is refused. A radiator that's turned off is left out of the system.
- Only the fields of a part's own kind are read. A pump with an empty list of speeds is an ordinary pump.
- A radiator's flow counts in either direction, so its two ends can be entered either way round.
- A dead end, or a loop with no pump, is accepted and carries no flow. A radiator there is short by its
  whole need.

### The flows
- Any shortfall is named, even one that's smaller than the tolerance.
- A pump that's driven backward resists by as much as its pressure changes at that flow forward.
- A tolerance that's finer than the arithmetic can meet, about 1e-12 of the total flow, may give an
  unsolved result. So may a pressure across a part that's over about a billion times the pump's, since
  the loops can't then be checked. So may a curve that jumps by over about a billion times the
  pressures that the system works at, or a pump whose pressure at no flow is over 1e24 times those.
- A target that's too large for a double is infinite, and may give an unsolved result. A power that's too
  large is infinite too, and equal to any other that is.

### The settings
- Which mark is tighter is decided by its loss at the radiator's target, or at its need where the needs
  have to come first, and not by its number. Of two that lose the same there to within a millionth,
  as a flow limiter's do, it's the one that passes less at the pump's full pressure. If that's the same
  too, it's the one that loses more at some lesser flow, and failing that, the lower number.
- As far as the needs allow, the search looks for the least distance from the targets. That's the sum of
  the squared differences, each as a fraction of its target.
- A strong pump's surplus is throttled away at every valve, and shows as the limit's spare pressure.
- In rule 5, rounding can add about 0.000001 to the shortage.
- In rule 7, more water means over a hundred-thousandth of the room's need, and none means under a
  millionth of the other's.
- In rule 9, rounding is a millionth of a room's need for all the closing together, and half a millionth
  in the distance from the targets. Once that's used up, any loss counts in rule 8.
- Rule 9 doesn't cover a move that shares a shortage at least as fairly, by giving one room what it takes
  from another.
- The valve of a room that's below target isn't closed to save water, even if that would cost it nothing.

### The limit
- Balancing a choice includes finding its limit. So an impossible answer at the needed flows fails the
  call even at speeds that wouldn't have been taken.
- The limiting circuit follows a flow that's within half the tolerance of zero, and under a ten-thousandth
  of the largest need, only if there's no other way around.
- A pump drives a radiator if that radiator would have a circuit as the limit. A trickle through a shut
  bypass valve counts. A flow that only rounding leaves doesn't, even if a real trickle is lost in it.
- If there's no margin and radiators are equally hard to supply, the first in the list is the limit.
- The needed flows have to be solved as closely as the plan's. So there may be no margin if they take
  over about a billion times the plan's pressures, as they do of a very steep fixed-flow pump.
