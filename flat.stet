// Where rounded pressures leave a loop flat, a range of flows around it fits the same pressures,
// and each trial lands somewhere else in that range. A room there can then seem to lose water to a
// valve that doesn't affect it. This finds such losses, and gives the water back.

import ./network { Network }
import ./prediction { Prediction, largest_drop }
import ./routes { Routes }

// Two drops are the same if they're within this fraction of the largest. That's a little more than
// the solver's precision.
const same_pressure = 1e-8

// Returns whether each part has the same drop in both, so that its curve is flat between its two
// flows. `moved` has the parts whose settings differ, which are on another curve.
pub fn find_flat(before: Prediction, after: Prediction, moved: [Size]) -> List<Bool> {
  rounding = largest_drop(before.drops) * same_pressure
  var is_flat =
    List.filled_by(before.drops.size, at => (after.drops[at] - before.drops[at]).abs() <= rounding)
  for at in moved { is_flat[at] = false }
  is_flat
}

// Returns the flows `after`, with each of these rooms brought as near to its flow `before` as flat
// loops allow.
pub fn restore_flat_flows(
  network: Network,
  before: Prediction,
  after: Prediction,
  moved: [Size],
  rooms: [Size],
) -> List<F64> {
  is_flat = find_flat(before, after, moved)
  var flows = copy after.flows
  for room in rooms {
    // Each pass brings at least one part right back, which takes it out of the next.
    while is_flat[room] and flows[room] != before.flows[room] {
      gaps = List.filled_by(flows.size, at => if is_flat[at] {
        before.flows[at] - flows[at]
      } else {
        0.0
      })

      circuit = Routes.new(network, gaps).loop_through(room) else break
      least = circuit.map(at => gaps[at].abs()).min() else panic("the room is in its loop")
      for at in circuit {
        flows[at] = if gaps[at].abs() == least {
          before.flows[at]
        } else {
          flows[at] + least.copysign(gaps[at])
        }
      }
    }
  }

  flows
}
