// Finds the circuit that limits the rest, which fitters call the index circuit.

import ./curves { Curve, Curves, Unsolved, drop_by_data }
import ./flows { finest_flow }
import ./heating { Part, Radiator, System, is_a_pump }
import ./needs { AtNeeds, along, meets_needs, solve_at_needs }
import ./network { Network }
import ./prediction { Prediction, largest_drop }
import ./routes { Routes }

// Margins count as equal if they differ by no more than this fraction of the largest pressure
// across a part in the plan, so that rounding doesn't choose between two radiators that are alike.
const equal_margins = 1e-8

// A pressure that's under this fraction of the largest in the plan may be only rounding.
const faint_pressure = 1e-6

pub data Limit {
  // The position of the radiator that's hardest to supply, even with its valve wide open. That's
  // the one with the least margin. If there's no margin, it goes by the spare pressures.
  radiator: Size,
  // The pressure across it in the plan, less what its needed flow takes with its valve wide open.
  // If that's negative, it isn't all that the pump lacks, since more flow loses more in the pipes.
  spare_pressure: F64,
  // The parts that its water passes through, in order, starting at the pump that adds the most. If
  // there are several routes, this is the one with the fewest parts. It's empty if no pump drives
  // the radiator.
  circuit: List<Size>,
  // The pressure that would be left across it if every radiator carried exactly its need, less what
  // its need takes with its valve wide open. It may be negative, and it supposes perfect valves, so
  // a room can be short while it's above zero. It's none if pumps and pipes alone don't join some
  // radiator's ends, if no pump drives some radiator, or if the needed flows can't be solved.
  margin: F64?,
}

// The least pressure that would give a radiator its flow, and how much more it has in the plan.
data Supply { radiator: Size, required: F64, spare: F64 }

// What a radiator's needed flow takes with its valve wide open, by the caller's data.
spec fn required_by_data(parts: [Part], at: Size, ask: Curves) -> F64 {
  if at >= parts.size { return 0.0 }
  :radiator(radiator) = parts[at].kind else return 0.0
  least_loss_by_data(at, radiator, ask)
}

spec fn least_loss_by_data(at: Size, radiator: Radiator, ask: Curves) -> F64 {
  losses = radiator.marks.map(mark => {
    drop_by_data(Curve { part: at, setting: mark, is_pump: false }, radiator.need, ask)
  })

  losses.min()
    else drop_by_data(Curve { part: at, setting: none, is_pump: false }, radiator.need, ask)
}

spec fn is_true_supply(supply: Supply, parts: [Part], drops: [F64], ask: Curves) -> Bool {
  at = supply.radiator
  at < parts.size
    and at < drops.size
    and parts[at].kind is :radiator(_)
    and identical(supply.required, required_by_data(parts, at, ask))
    and identical(supply.spare, drops[at].abs() - supply.required)
}

// The pressure that's left across a radiator in the direction of its planned flow, less what it
// requires.
spec fn margin_by_data(
  parts: [Part],
  at: Size,
  planned: [F64],
  state: AtNeeds,
  ask: Curves,
) -> F64 {
  if at >= planned.size or at >= state.drops.size { return 0.0 }
  along(planned[at], state.drops[at]) - required_by_data(parts, at, ask)
}

// The margin is the named radiator's own. Every radiator before it in the list has more, and none
// after it has less, apart from rounding.
spec fn has_least_margin(
  named: Size,
  margin: F64,
  parts: [Part],
  prediction: Prediction,
  state: AtNeeds,
  ask: Curves,
) -> Bool {
  rounding = (prediction.drops.map(drop => drop.abs()).max() else 0.0) * 1e-8
  identical(margin, margin_by_data(parts, named, prediction.flows, state, ask))
    and every at in 0..parts.size {
      its_margin = margin_by_data(parts, at, prediction.flows, state, ask)
      if parts[at].kind is :radiator(_) and at != named {
        not if at < named { its_margin <= margin } else { its_margin < margin - rounding }
      }
    }
}

// The limit is a radiator, and has the spare pressure that's reported. If it has a margin, that's
// the least at the needed flows. Otherwise it has the least to spare in the plan.
pub spec fn is_hardest(
  limit: Limit,
  system: System,
  settings: [F64?],
  prediction: Prediction,
  ask: Curves,
) -> Bool {
  (parts, drops) = (system.parts, prediction.drops)
  required = required_by_data(parts, limit.radiator, ask)
  drops.size == parts.size
    and limit.radiator < parts.size
    and parts[limit.radiator].kind is :radiator(_)
    and identical(limit.spare_pressure, drops[limit.radiator].abs() - required)
    and if limit.margin is some(margin) {
      any state: AtNeeds {
        meets_needs(state, system, settings, prediction, ask)
          and has_least_margin(limit.radiator, margin, parts, prediction, state, ask)
      }
    } else {
      has_least_spare(limit, parts, drops, ask)
    }
}

// If the limit has enough pressure, no other radiator has less to spare. If it hasn't, no other
// lacks a larger fraction of what it requires.
spec fn has_least_spare(limit: Limit, parts: [Part], drops: [F64], ask: Curves) -> Bool {
  required = required_by_data(parts, limit.radiator, ask)
  drops.size == parts.size and every at in 0..parts.size {
    its_required = required_by_data(parts, at, ask)
    its_spare = drops[at].abs() - its_required
    if parts[at].kind is :radiator(_) {
      if limit.spare_pressure >= 0.0 {
        not (its_spare < limit.spare_pressure)
      } else {
        not (its_spare < 0.0 and its_spare / its_required < limit.spare_pressure / required)
      }
    }
  }
}

// Water leaves one part at the junction where it enters the next.
spec fn feeds(parts: [Part], flows: [F64], at: Size, next: Size) -> Bool {
  at < parts.size
    and next < parts.size
    and flows.size == parts.size
    and flows[at] != 0.0
    and (if flows[at] > 0.0 { parts[at].to } else { parts[at].from })
      == (if flows[next] > 0.0 { parts[next].from } else { parts[next].to })
}

// The circuit follows the water from a pump, through the radiator and back, and has no part twice.
pub spec fn is_circuit(circuit: [Size], radiator: Size, parts: [Part], flows: [F64]) -> Bool {
  circuit.has(radiator)
    and feeds(parts, flows, circuit[circuit.size - 1], circuit[0])
    and is_a_pump(parts[circuit[0]])
    and every step in 1..circuit.size { feeds(parts, flows, circuit[step - 1], circuit[step]) }
    and every step in 0..circuit.size { not circuit[..step].has(circuit[step]) }
}

// The system has to be valid, and the prediction has to be for these settings.
pub fn find_limit(system: System, settings: [F64?], prediction: Prediction, ask: Curves) -> Limit
    fails Unsolved {
  require prediction.drops.size == system.parts.size, prediction.flows.size == system.parts.size
  claim if succeeds and not result.circuit.is_empty() {
    is_circuit(result.circuit, result.radiator, system.parts, prediction.flows)
  }

  claim if succeeds { is_hardest(result, system, settings, prediction, ask) }
  claim if succeeds { Curve.answer never failed }

  // A trickle may be only a shut valve.
  routes = Routes.new(Network.new(system.parts), prediction.flows, trickle: finest_flow(system))
  at_needs = if is_every_radiator_driven(routes, system, prediction) {
    solve_at_needs(system, settings, prediction, ask)
  } else {
    none
  }

  (worst, margin): (Supply, F64?) = if at_needs is some(state) {
    least_margin(system.parts, prediction, state, ask)
  } else {
    (hardest(find_supplies(system.parts, prediction.drops, ask)), none)
  }

  circuit = circuit_through(worst.radiator, routes, system, prediction)
  if not circuit.is_empty()
      and not follows_water(circuit, worst.radiator, system.parts, prediction.flows) {
    panic("a shortest path follows the water, and repeats no part")
  }

  Limit { radiator: worst.radiator, spare_pressure: worst.spare, circuit, margin }
}

// Returns each radiator's supply, in the order of the parts.
//
// What the loop finds is stated in claims, and not in an invariant. A claim that calls `ask` only
// covers curves that have no effects, but a release has to prove an invariant for any C function.
fn find_supplies(parts: [Part], drops: [F64], ask: Curves) -> List<Supply> fails Unsolved {
  require drops.size == parts.size
  claim if succeeds {
    every supply in result { is_true_supply(supply, parts, drops, ask) }
  }

  claim if succeeds {
    every at in 0..parts.size {
      if parts[at].kind is :radiator(_) { result.any(supply => supply.radiator == at) }
    }
  }

  claim if succeeds {
    every later in 0..result.size {
      every earlier in 0..later { result[earlier].radiator < result[later].radiator }
    }
  }

  claim if succeeds { Curve.answer never failed }

  var supplies = List<Supply>()
  for at, part in parts {
    :radiator(radiator) = part.kind else continue
    required = least_loss(at, radiator, ask)
    supplies.push(Supply { radiator: at, spare: drops[at].abs() - required, required })
  }

  supplies
}

// Returns the supply of the radiator with the least margin, and that margin.
fn least_margin(parts: [Part], prediction: Prediction, state: AtNeeds, ask: Curves) -> (Supply, F64)
    fails Unsolved {
  claim if succeeds { is_true_supply(result.0, parts, prediction.drops, ask) }
  claim if succeeds {
    has_least_margin(result.0.radiator, result.1, parts, prediction, state, ask)
  }

  supplies = find_supplies(parts, prediction.drops, ask)
  margins = supplies.map(supply => {
    drop = state.drops[supply.radiator]
    (if prediction.flows[supply.radiator] > 0.0 { drop } else { -drop }) - supply.required
  })

  least = find_least(margins, largest_drop(prediction.drops) * equal_margins)
  (supplies[least], margins[least])
}

// Returns the position of the least margin, or of the first if several are within `rounding`.
fn find_least(margins: [F64], rounding: F64) -> Size {
  require margins.size > 0, rounding >= 0.0
  claim result < margins.size
  claim every at in 0..result { not (margins[at] <= margins[result]) }
  claim every at in result + 1..margins.size { not (margins[at] < margins[result] - rounding) }

  var least = 0
  for at, margin in margins {
    if margin < margins[least] - rounding { least = at }
  }

  least
}

fn hardest(supplies: [Supply]) -> Supply {
  claim any supply in supplies { identical(supply, result) }
  claim every supply in supplies { not supply.is_harder_than(result) }

  var worst = supplies.first() else panic("a valid system has a radiator")
  for supply in supplies {
    if supply.is_harder_than(worst) { worst = supply }
  }

  worst
}

// A surplus counts in full, as it does in the trade's index circuit. A lack counts as a fraction,
// or a feeble pump would always be blamed on the largest radiator.
fn Supply.is_harder_than(self, other: Supply) -> Bool {
  if other.spare >= 0.0 { return @spare < other.spare }
  @spare < 0.0 and @spare / @required < other.spare / other.required
}

// The pressure that a radiator's needed flow takes, with its valve wide open.
fn least_loss(part: Size, radiator: Radiator, ask: Curves) -> F64 fails Unsolved {
  claim if succeeds { identical(result, least_loss_by_data(part, radiator, ask)) }

  losses = radiator.marks.map(mark => {
    Curve { part, setting: mark, is_pump: false }.drop(radiator.need, ask)
  })

  losses.min() else Curve { part, setting: none, is_pump: false }.drop(radiator.need, ask)
}

// Rounding can leave a trace of flow where no pump drives it, or a flow around a loop that loses
// nothing. Only a pump can keep up both a flow and a pressure, so most radiators need no search.
fn is_every_radiator_driven(routes: Routes, system: System, prediction: Prediction) -> Bool {
  (trickle, faint) = (finest_flow(system), largest_drop(prediction.drops) * faint_pressure)
  every at in 0..system.parts.size {
    system.parts[at].kind is not :radiator(_)
      or (prediction.flows[at].abs() > trickle and prediction.drops[at].abs() > faint)
      or not circuit_through(at, routes, system, prediction).is_empty()
  }
}

// Returns the radiator's loop, starting at the pump that adds the most, or nothing if it has no
// pump.
fn circuit_through(
  radiator: Size,
  routes: Routes,
  system: System,
  prediction: Prediction,
) -> List<Size> {
  (parts, flows) = (system.parts, prediction.flows)
  if flows[radiator] == 0.0 { return [] }

  circuit = routes.loop_through(radiator) else return []
  pumps = circuit.filter(at => parts[at].is_pump())
  driver = pumps.min_by(at => prediction.drops[at] * flows[at].sign()) else return []
  start = circuit.find(driver) else panic("the pump came from the circuit")
  circuit[start..] + circuit[..start]
}

// This goes by the caller's own junction numbers, so that it trusts nothing of the search's.
fn follows_water(circuit: [Size], radiator: Size, parts: [Part], flows: [F64]) -> Bool {
  require flows.size == parts.size
  claim if result { is_circuit(circuit, radiator, parts, flows) }

  if not circuit.has(radiator) or not parts[circuit[0]].is_pump() { return false }

  var seen = Set<Size>()
  for step, at in circuit {
    before = circuit[if step == 0 { circuit.size - 1 } else { step - 1 }]
    outlet = if flows[before] > 0.0 { parts[before].to } else { parts[before].from }
    inlet = if flows[at] > 0.0 { parts[at].from } else { parts[at].to }
    if flows[before] == 0.0 or outlet != inlet or seen.has(at) { return false }
    seen.add(at)
  }

  true
}
