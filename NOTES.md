# Notes

## Open questions about the spec
- **Who goes short when the pump can't supply everyone?** The spec doesn't say. Giving every
  radiator the same share would chill a whole house for the sake of one blocked pipe, and serving the
  nearest first is the fault that we're here to cure. So the library looks for the least sum of
  squared shortfalls, each as a fraction of that radiator's need.
- **Which valves are adjusted?** Only each radiator's own. A valve on a branch that feeds several
  radiators is described as a pipe, at whatever setting the fitter has left it.
- **What is "the circuit that limits the rest"?** It's taken to be the trade's index circuit: the
  loop through the radiator that has the least pressure to spare with its valve wide open. If some
  have too little, it's the one that has the smallest fraction of the pressure that it requires.

## Rules that must always hold
1. Every recommended setting is one that the valve really has.
2. Flows balance at every junction within tolerance, or the result is marked unsolved.
3. A radiator that falls short is always named, along with its shortfall.
4. The predicted flows are the ones that my curves give at the recommended settings.
5. On an ordinary two-pipe system, if some settings give every room its flow, I get such settings.
6. Balancing never leaves the house worse off than opening every valve would.
7. A mistake in my system or my product data gets an explanation, and doesn't crash my program.
