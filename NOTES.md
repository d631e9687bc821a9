# Notes

## Rules that must always hold
1. Every recommended setting is one that the valve really has.
2. Flows balance at every junction within tolerance, or the result is marked unsolved.
3. A radiator that falls short is always named, along with its shortfall.
4. The predicted flows are the ones that my curves give at the recommended speeds and settings
   together.
5. On an ordinary two-pipe system (direct return, and one pump whose pressure doesn't rise with its
   flow), if some settings give every room its flow, I get such settings, also where my curves jump,
   go up in steps or are read from a table. The owner has decided that this covers neither radiators in
   series on one branch, nor a valve whose marks' curves cross, and only returns that branch as the
   flow pipes do. README.md has to keep all three limits. Two marks whose losses differ by under a
   millionth of the loss don't count as crossing.
6. Balancing never shares the water less fairly than opening every valve would, at the same speeds.
7. A mistake in my system or my product data gets an explanation, and doesn't crash my program.
8. The limiting circuit is a loop that the water really follows in the plan, through the named
   radiator.
9. My curves are only asked about a part's own settings, and never about a negative flow. So
   they're never asked about a pump that lists speeds without one of them.
10. On a fresh copy, the commands in README.md build the library as a release and run its example,
    exactly as shown.
11. Where a margin is given, it's the named radiator's own by my curves, and no radiator has less.
12. Finding the limit never changes a plan's settings, flows or shortfalls.
13. Every recommended speed is one that the pump really has.
14. No other speeds would have served better, by the rules below, had I fixed the pumps there and
    balanced.
15. On an ordinary two-pipe system, as in rule 5, if some speeds and settings give every radiator its
    target, I get such speeds and settings.
16. A radiator that's below its target is always listed, with the difference.
17. A program that asks for no reserve, or for 0, needs only recompiling, gets the same answers, and is
    no slower.
18. No result comes back as solved on looser terms than those under "What's proved" in README.md.
19. However many valves there are, no room is left short or below target if opening its own valve by a
    mark would give it more water and take none from any other. But where rounded pressures leave a
    short room's loop flat, other rooms may miss a reserve.
20. With up to 200 adjustable valves, no room that reaches its target could close its valve by a mark
    without putting some room below target, or taking water from one that is already.
21. Apart from rounding, closing valves to save water never leaves a room short or below target, or takes
    water from one that is. It may make way for a fairer move, even if another room is then short.

## Other rules
The owner has decided these:
- When the pump can't supply everyone, the shortage is shared by the least sum of squared shortfalls,
  each as a fraction of its radiator's need. Close to the least is good enough, and README.md has to
  keep that limit.
- A valve is closed as far as its room allows, whether or not some other room is short.
- With up to 200 adjustable valves, moving one by a mark is no fairer. README.md has to give that limit,
  for rule 20 too. Beyond it, there's no promise about each valve, and radiators in series may stay wide
  open, but the other rooms are still balanced.
- Where the curves allow several sets of flows, any one of them may be returned. So where rounded
  pressures leave a loop flat, a room that only some of the possible flows suit may be called short, in
  spite of rule 5. README.md has to say both.
- Outside an ordinary two-pipe system, a mark that reaches every target may give way to a tighter one
  that does too, and README.md has to say so.
- Only a radiator's own valve is adjusted. A valve on a branch that feeds several radiators is
  described as a pipe, at whatever setting the fitter has left it.
- The circuit that limits the rest is the trade's index circuit, which is found at the needed flows.
  Suppose that every radiator carries exactly its need, in the direction that it runs in the plan. Its
  margin is the pressure left across it in that direction, less what its need takes with its valve
  wide open. The limit has the least margin, whatever its sign, and is the first in the list of equals.
  Its spare pressure and its circuit are the plan's. README.md has to say that the margin supposes
  perfect valves.
- There's no margin if pumps and pipes alone don't join some radiator's ends, if no pump drives some
  radiator, or if the needed flows can't be solved, and README.md has to say so. The plan is still
  returned. Its limit has the least pressure to spare, or if some radiators have too little, the
  smallest fraction of the pressure that it requires.
- An impossible answer from the curves fails the call wherever it's met, even at the needed flows.
- A pump may list its speeds, which are any finite numbers in any order, and say nothing of strength.
  A repeat counts once. A choice is one speed for each pump that lists any, and each choice is balanced
  as if the pumps were fixed there. A failure in any choice fails the call.
- The power is each pump's flow times the pressure that it adds, or zero if that's negative, summed
  over the pumps. README.md has to say that it's what reaches the water and not the electricity, and
  that a boiler's minimum flow isn't considered.
- The plan is the choice with the least power, of those that reach every target. Failing that, it's one
  of those that leave no room short. If there are none, it's one of those whose sum of squared
  shortfalls is within 0.000001 of the least. Powers within a millionth of the least are equal, and then
  the lowest number for the first pump wins, and so on.
- Balancing more than 100 choices is refused before the curves are asked anything. Predictions have no
  such limit.
- A program that lists no speeds needs only recompiling, gets the same answers, and is no slower.
- Balancing may be given a reserve, which is one fraction from 0 to 1. Any other is refused before the
  curves are asked anything. A radiator's target is its need times one plus the reserve, and balancing
  looks for the tightest settings that reach every target. A pump that's too weak for them is no failure.
  README.md has to say that a reserve can cost a higher speed.
- If the pump is too weak for the targets, the needs come first. README.md has to say that one nearly
  blocked room can then take the others' reserve and turn the pump up. It also has to say that a reserve
  that's out of reach can change which rooms are short, or leave a room with less in hand than a smaller
  reserve would.
- A flow that's all but equal to its need or target may count either way. README.md has to say that this
  can cost a mark or a speed.
- A thousand steep flow limiters with a weak pump may take minutes, and README.md has to say how long.
- The plan and each choice list the radiators that are below target, in the order of the parts.
  Shortfalls, the limit, its margin and its spare pressure are measured from the needs.

The rest are the library's own choices:
- A reserve is asked for by a function of its own, so nothing new is read from an older program's system,
  even if it never cleared it.
- At any one choice of speeds, a reserve never leaves more rooms short than no reserve would, or adds
  over 0.000001 to the sum of squared shortfalls, which allows for rounding. Within that, the search looks
  for the least sum of squared differences from the targets, each as a fraction of its target.
- If no choice reaches every target, those that serve the needs best are narrowed to the nearest to the
  targets, before their powers are compared. That's by the sum of squared differences, each as a fraction
  of its need, to within 0.000001. So a reserve that's out of reach can still turn the pump up.
- A target that's too large for a double is infinite, and may give an unsolved result.
- A pump that lists speeds is a kind of its own, so nothing new is read from an older program's parts,
  even if it never cleared them. With an empty list, it's an ordinary pump.
- Balancing a choice includes finding its limit. So an impossible answer at the needed flows fails the
  call even at speeds that wouldn't have been taken.
- A mistake in the system is reported before a bad reserve, and either before too many choices.
- A power that's too large for a double is infinite, and equal to any other that is.
- A radiator's flow counts in either direction, so its two ends can be entered either way round.
- Any shortfall is named, even one that's smaller than the tolerance. It goes by the predicted flow.
- A loose tolerance only loosens the junctions. The flows are still found and checked to a
  five-thousandth of the largest need.
- In rule 21, rounding is a millionth of a room's need for all the closing together, and half a millionth
  in the sum of squared differences from the targets. Once that's used up, any loss counts in rule 20.
- Rule 21 doesn't cover a move that shares a shortage at least as fairly, by giving one room what it takes
  from another.
- The valve of a room that's below target isn't closed to save water, even if that would cost it nothing.
- In rule 19, more water means over a hundred-thousandth of the room's need, and none means under a
  millionth of the other's. In rule 6, rounding can add about 0.000001 to the sum of squared shortfalls.
- A strong pump's surplus is throttled away at every valve, and shows as the limit's spare pressure.
- Which mark is tighter is decided by its loss at the radiator's target, or at its need where the needs
  have to come first, and not by its number. Of two that lose the same there to within a millionth,
  as a flow limiter's do, it's the one that passes less at the pump's full pressure. If that's the same
  too, it's the one that loses more at some lesser flow, and failing that, the lower number.
- A dead end, or a loop with no pump, is accepted and carries no flow. A radiator there is short by
  its whole need.
- A need of zero is refused. A radiator that's turned off is left out of the system.
- If any settings that the search tries can't be solved, the whole result is unsolved.
- A tolerance that's finer than the arithmetic can meet, about 1e-12 of the total flow, may give an
  unsolved result. So may a pressure across a part that's over about a billion times the pump's, since
  the loops can't then be checked. So may a curve that jumps by over about a billion times the
  pressures that the system works at, or a pump whose pressure at no flow is over 1e24 times those.
- A pump that's driven backward resists by as much as its pressure changes at that flow forward.
- The limiting circuit doesn't take a short cut through a shut bypass valve. A flow that's within half
  the tolerance of zero, and under a ten-thousandth of the largest need, is followed only if there's no
  other way around.
- If radiators are equally hard to supply, the first in the list is the limit. Margins count as equal
  if they're within a hundred-millionth of the largest pressure across a part in the plan.
- A pump drives a radiator if that radiator would have a circuit as the limit. A trickle through a shut
  bypass valve counts. A flow that only rounding leaves doesn't, even if a real trickle is lost in it.
- The needed flows have to be solved as closely as the plan's. So there may be no margin if they take
  over about a billion times the plan's pressures, as they do of a very steep fixed-flow pump.
