// Finds the circuit that limits the rest, which fitters call the index circuit.

import graph
import ./curves { Curve, Curves, Unsolved }
import ./flows { finest_flow }
import ./heating { Radiator, System }
import ./network { Network }
import ./prediction { Prediction }

pub data Limit {
  // The position of the radiator that's hardest to supply, even with its valve wide open.
  radiator: Size,
  // The pressure across it in the plan, less what its needed flow takes with its valve wide open.
  // If that's negative, it isn't all that the pump lacks, since more flow loses more in the pipes.
  spare_pressure: F64,
  // The parts that its water passes through, in order, starting at the pump that adds the most. If
  // there are several routes, this is the one with the fewest parts. It's empty if no pump drives
  // the radiator.
  circuit: List<Size>,
}

// The pressure that a radiator has in the plan, and the least that would give it its flow.
data Supply { radiator: Size, available: F64, required: F64 }

// There has to be a radiator among the parts.
pub fn find_limit(system: System, prediction: Prediction, ask: Curves) -> Limit fails Unsolved {
  var supplies = List<Supply>()
  for at, part in system.parts {
    :radiator(radiator) = part.kind else continue
    required = least_loss(at, radiator, ask)
    supplies.push(Supply { radiator: at, available: prediction.drops[at].abs(), required })
  }

  worst = supplies.min_by(supply => supply.margin()) else panic("a valid system has a radiator")
  Limit {
    radiator: worst.radiator,
    spare_pressure: worst.available - worst.required,
    circuit: circuit_through(worst.radiator, system, prediction),
  }
}

// A surplus counts in full, since the least is the first to run out as the pump is turned down. A
// lack counts as a fraction, or a feeble pump would always be blamed on the largest radiator.
fn Supply.margin(self) -> F64 {
  spare = @available - @required
  if spare >= 0.0 { spare } else { spare / @required }
}

// The pressure that a radiator's needed flow takes, with its valve wide open.
fn least_loss(part: Size, radiator: Radiator, ask: Curves) -> F64 fails Unsolved {
  losses = radiator.marks.map(mark => {
    Curve { part, setting: mark, is_pump: false }.drop(radiator.need, ask)
  })

  losses.min() else Curve { part, setting: none, is_pump: false }.drop(radiator.need, ask)
}

// Follows the water from the radiator's outlet back around to its inlet.
fn circuit_through(radiator: Size, system: System, prediction: Prediction) -> List<Size> {
  (parts, flows) = (system.parts, prediction.flows)
  if flows[radiator] == 0.0 { return [] }

  network = Network.new(parts)
  downstream = List<(Int, Int)>.filled_by(parts.size, at => {
    ends = network.ends[at]
    if flows[at] > 0.0 { (ends.from, ends.to) } else { (ends.to, ends.from) }
  })

  flowing = List<Size>.filled_by(parts.size, at => at).filter(at => flows[at] != 0.0)
  routes = graph.Network.from_edges(network.junction_count, flowing.map(at => downstream[at]))
    else panic("a system has under a billion parts")

  // A trickle may be only a shut valve, so it costs more than the longest way around.
  trickle = finest_flow(system)
  costs = flowing.map(at => u32(if flows[at].abs() > trickle { 1 } else { flowing.size }))
  (inlet, outlet) = downstream[radiator]
  way_back = routes.shortest_path(outlet, inlet, costs) else return []

  circuit = way_back.edges.map(edge => flowing[edge]) + [radiator]
  pumps = circuit.filter(at => parts[at].kind is :pump)
  driver = pumps.min_by(at => prediction.drops[at] * flows[at].sign()) else return []
  start = circuit.find(driver) else panic("the pump came from the circuit")
  circuit[start..] + circuit[..start]
}
