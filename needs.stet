// Finds the pressures that the system would have if every radiator carried exactly its need.

import graph
import ./curves { Curve, Curves, Unsolved, is_fair_question }
import ./flows { Solver }
import ./heating { Part, System, is_a_pump }
import ./network { Network }
import ./prediction {
  Prediction, allowed_flow_error, allowed_pressure_error, balances, check_solution, fits_curve,
  fits_pressures, largest_drop, pressure_slack,
}

// The flow through each part, and the fall in pressure along it, as in a prediction.
pub data AtNeeds { flows: List<F64>, drops: List<F64> }

// A flow or a drop, as measured in the direction of the planned flow.
pub spec fn along(planned: F64, value: F64) -> F64 {
  if planned > 0.0 { value } else { -value }
}

// Every radiator carries exactly its need, in the direction that it runs in the plan.
spec fn are_needed(parts: [Part], flows: [F64], planned: [F64]) -> Bool {
  flows.size == parts.size and planned.size == parts.size and every at in 0..parts.size {
    if parts[at].kind is :radiator(radiator) {
      planned[at] != 0.0 and along(planned[at], flows[at]) == radiator.need
    }
  }
}

// The radiators carry their needs. Every other part follows its curve at the plan's setting, the
// junctions balance, and the drops add up to zero around every loop, all as closely as in the plan.
pub spec fn meets_needs(
  state: AtNeeds,
  system: System,
  settings: [F64?],
  plan: Prediction,
  ask: Curves,
) -> Bool {
  parts = system.parts
  slack = allowed_pressure_error(parts, settings, plan.drops, ask)
  settings.size == parts.size
    and are_needed(parts, state.flows, plan.flows)
    and balances(system, state.flows)
    and any pressures: Map<Int, F64> { fits_pressures(parts, state.drops, pressures, slack) }
    and every at in 0..parts.size {
      if parts[at].kind is not :radiator(_) {
        curve = Curve { part: at, setting: settings[at], is_pump: is_a_pump(parts[at]) }
        fits_curve(curve, state.flows[at], state.drops[at], allowed_flow_error(system), slack, ask)
      }
    }
}

// Returns none if some radiator has no flow in the plan to take its direction from, if the pumps
// and pipes don't decide the pressure across one, or if the flows can't be solved. The system has
// to be valid.
pub fn solve_at_needs(system: System, settings: [F64?], plan: Prediction, ask: Curves) -> AtNeeds?
    fails Unsolved {
  require settings.size == system.parts.size, plan.flows.size == system.parts.size
  claim if succeeds and result is some(state) { meets_needs(state, system, settings, plan, ask) }

  // An impossible answer fails the call, and nothing else does.
  claim if succeeds { Curve.answer never failed }
  claim if fails reason { reason is :bad_answer(_) }
  claim before Curve.consult(curve, flow, _) {
    is_fair_question(system.parts, curve, flow)
      and is_curve_of(system.parts[curve.part], settings[curve.part], curve)
  }

  parts = system.parts
  var solver = Solver.new(system, settings, ask, pressure_ceiling: largest_drop(plan.drops))
  if not is_joined_without_radiators(parts, solver.network) { return none }

  // A pump that gives a fixed flow has a vast pressure at any other. A fraction of that would
  // excuse any error in the pipes, which are what set one radiator's margin apart from another's.
  slack = pressure_slack(parts, settings, plan.drops, ask)
  curves = pumps_and_pipes(parts, settings)
  needed = List.filled_by(parts.size, at => (parts[at].need() else 0.0).copysign(plan.flows[at]))
  solver.start_from(needed, curves)
  {
    solver.solve(curves, ask)
    check_solution(solver, system, curves, slack, ask)
  } catch reason {
    if reason is :bad_answer(_) { fail reason }
    return none
  }

  if not carries_needs(parts, solver.flows, plan.flows) { return none }
  AtNeeds { flows: solver.flows, drops: solver.drops }
}

fn pumps_and_pipes(parts: [Part], settings: [F64?]) -> List<Curve> {
  require settings.size == parts.size
  claim every curve in result {
    curve.part < parts.size and is_curve_of(parts[curve.part], settings[curve.part], curve)
  }

  claim every at in 0..parts.size {
    if parts[at].kind is not :radiator(_) { result.any(curve => curve.part == at) }
  }

  var curves = List<Curve>()
  for at, part in parts {
    if part.kind is :radiator(_) { continue }
    curves.push(Curve { part: at, setting: settings[at], is_pump: part.is_pump() })
  }

  curves
}

spec fn is_curve_of(part: Part, setting: F64?, curve: Curve) -> Bool {
  part.kind is not :radiator(_)
    and identical(curve.setting, setting)
    and curve.is_pump == is_a_pump(part)
}

// The solver isn't trusted to have held the radiators' flows.
fn carries_needs(parts: [Part], flows: [F64], planned: [F64]) -> Bool {
  require flows.size == parts.size, planned.size == parts.size
  claim result == are_needed(parts, flows, planned)

  for at, part in parts {
    :radiator(radiator) = part.kind else continue
    forward = if planned[at] > 0.0 { flows[at] } else { -flows[at] }
    if planned[at] == 0.0 or forward != radiator.need { return false }
  }

  true
}

// Whether pumps and pipes alone join each radiator's two ends.
fn is_joined_without_radiators(parts: [Part], network: Network) -> Bool {
  var groups = graph.UnionFind.new()
  for at, ends in network.ends {
    if parts[at].kind is not :radiator(_) { _ = groups.union(ends.from, ends.to) }
  }

  labels = groups.labels(network.junction_count)
  network.ends.all(ends => labels[ends.from] == labels[ends.to])
}
