// Estimates what moving one valve would do, by taking every other part's curve as a straight line.
// That takes a small fraction of a trial's time. It only suggests moves, and trials decide.

import ./curves { Curve, Curves, Unsolved }
import ./flows { Solver }
import ./network { Network }
import ./prediction { Prediction }

pub type Estimate { pub readonly flows: List<F64>, drops: List<F64>, conductances: List<F64> }

// How each part's flow and drop change, for each unit more that flows through one of them.
pub data Response { flows: List<F64>, drops: List<F64> }

// The prediction has to be for these curves. They're drawn as for `Curve.tangent`, so a wide
// `spacing` smooths out their steps.
pub fn Estimate.new(
  solver: Solver,
  curves: [Curve],
  prediction: Prediction,
  spacing: F64,
  ask: Curves,
) -> Estimate fails Unsolved {
  tangents = curves.map(curve => curve.tangent(prediction.flows[curve.part], spacing, ask))
  Estimate {
    flows: prediction.flows,
    drops: prediction.drops,
    conductances: solver.conductances(tangents),
  }
}

// Returns none if no more water can get through the part, as in a dead end.
pub fn Estimate.response(self, network: Network, part: Size) -> Response? {
  var pushed = List.filled(@flows.size, 0.0)
  pushed[part] = 1.0
  drops = network.drops(network.balancing_pressures(pushed, @conductances))

  // The rest of what's pushed runs straight back through the part itself.
  through = 1.0 + @conductances[part] * drops[part]
  if not (through > 0.0) { return none }
  var flows = List.filled_by(drops.size, at => @conductances[at] * drops[at] / through)
  flows[part] = 1.0
  Response { flows, drops: drops.map(drop => drop / through) }
}

// Returns the estimate with one radiator changed to this curve. `response` has to be that part's.
pub fn Estimate.with_curve(
  self,
  curve: Curve,
  response: Response,
  need: F64,
  ask: Curves,
) -> Estimate fails Unsolved {
  // To the radiator, the rest of the system is one pressure behind one resistance.
  (flow, resistance) = (@flows[curve.part], -response.drops[curve.part])
  when_shut = @drops[curve.part] + resistance * flow
  change = curve.flow_passed(when_shut.abs(), need, ask, resistance).copysign(when_shut) - flow
  Estimate {
    flows: List.filled_by(@flows.size, at => @flows[at] + change * response.flows[at]),
    drops: List.filled_by(@flows.size, at => @drops[at] + change * response.drops[at]),
    conductances: @conductances,
  }
}
