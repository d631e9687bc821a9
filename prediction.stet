// Checks the solver's flows, and names the radiators that they leave short.

import ./curves {
  Curve, Curves, Unsolved, curves_at, drop_by_data, is_fair_question, strongest_by_data,
  strongest_pump,
}
import ./flows { Solver }
import ./heating { Part, System, is_a_pump }
import ./targets { Shortfall, find_shortfalls, names_the_short }

// How far a part's pressure may be from its curve, as a fraction of the largest across any part, or
// of the strongest pump's at no flow if that's less.
const pressure_tolerance = 1e-6

pub data Prediction {
  // The flow through each part, which is negative if it runs from `to` to `from`.
  flows: List<F64>,
  // How much lower the pressure is at each part's `to` than at its `from`.
  drops: List<F64>,
  // Every radiator that's short, in the order of the parts.
  shortfalls: List<Shortfall>,
  // Each pump's flow times the pressure that it adds, or zero if that's negative, summed over the
  // pumps. It's what reaches the water, and not the electricity.
  power: F64,
}

// The flows into a junction, less the flows out of it, among the first `count` parts.
spec fn net_inflow(parts: [Part], flows: [F64], junction: Int, count: Int) -> F64 {
  if count <= 0 or count > parts.size or count > flows.size { return 0.0 }
  part = parts[count - 1]
  before = net_inflow(parts, flows, junction, count - 1)
  after_leaving = if part.from == junction { before - flows[count - 1] } else { before }
  if part.to == junction { after_leaving + flows[count - 1] } else { after_leaving }
}

pub spec fn balances(system: System, flows: [F64]) -> Bool {
  flows.size == system.parts.size and every part in system.parts {
    net_inflow(system.parts, flows, part.from, flows.size).abs() <= system.tolerance
      and net_inflow(system.parts, flows, part.to, flows.size).abs() <= system.tolerance
  }
}

// Each part's drop is the difference between the pressures at its ends, to within `slack`.
pub spec fn fits_pressures(
  parts: [Part],
  drops: [F64],
  pressures: Map<Int, F64>,
  slack: F64,
) -> Bool {
  drops.size == parts.size and every at in 0..parts.size {
    pressures.get(parts[at].from) is some(high)
      and pressures.get(parts[at].to) is some(low)
      and (high - low - drops[at]).abs() <= slack
  }
}

// The drop is within `slack` of the curve at this flow, or of the range that the curve covers
// within `tolerance` of this flow.
pub spec fn fits_curve(
  curve: Curve,
  flow: F64,
  drop: F64,
  tolerance: F64,
  slack: F64,
  ask: Curves,
) -> Bool {
  here = drop_by_data(curve, flow, ask)
  below = drop_by_data(curve, flow - tolerance, ask)
  above = drop_by_data(curve, flow + tolerance, ask)
  (drop - here).abs() <= slack
    or min(here, min(below, above)) - slack <= drop <= max(here, max(below, above)) + slack
}

// The tolerance alone could excuse any answer, if it's loose.
pub spec fn allowed_flow_error(system: System) -> F64 {
  needs =
    system.parts.map(part => if part.kind is :radiator(radiator) { radiator.need } else { 0.0 })
  min(system.tolerance, (needs.max() else 0.0) / 5_000.0)
}

// A steep pump works far below its pressure at no flow, so that alone could excuse any answer.
pub spec fn allowed_pressure_error(
  parts: [Part],
  settings: [F64?],
  drops: [F64],
  ask: Curves,
) -> F64 {
  largest = drops.map(drop => drop.abs()).max() else 0.0
  min(strongest_by_data(parts, settings, parts.size, ask), largest) * 1e-6
}

// With `balances`, this makes the flows the ones that the caller's curves give at these settings.
// The drops add up to zero around every loop, and each part lies on the curve for its own setting.
pub spec fn follows_curves(
  system: System,
  settings: [F64?],
  prediction: Prediction,
  ask: Curves,
) -> Bool {
  parts = system.parts
  (flows, drops) = (prediction.flows, prediction.drops)
  slack = allowed_pressure_error(parts, settings, drops, ask)
  settings.size == parts.size
    and flows.size == parts.size
    and drops.size == parts.size
    and any pressures: Map<Int, F64> { fits_pressures(parts, drops, pressures, slack) }
    and every at in 0..parts.size {
      curve = Curve { part: at, setting: settings[at], is_pump: is_a_pump(parts[at]) }
      fits_curve(curve, flows[at], drops[at], allowed_flow_error(system), slack, ask)
    }
}

// The power of the pumps among the first `count` parts. What a pump adds is the opposite of a drop.
spec fn power_of_first(count: Int, parts: [Part], flows: [F64], drops: [F64]) -> F64 {
  if count <= 0 or count > parts.size or count > flows.size or count > drops.size { return 0.0 }
  at = count - 1
  (before, its_power) = (power_of_first(at, parts, flows, drops), flows[at] * -drops[at])
  if is_a_pump(parts[at]) and its_power > 0.0 { before + its_power } else { before }
}

pub spec fn has_true_power(parts: [Part], prediction: Prediction) -> Bool {
  identical(prediction.power, power_of_first(parts.size, parts, prediction.flows, prediction.drops))
}

pub fn predict_with(
  edit solver: Solver,
  system: System,
  settings: [F64?],
  ask: Curves,
) -> Prediction fails Unsolved {
  require settings.size == system.parts.size
  claim if succeeds { balances(system, result.flows) }
  claim if succeeds { follows_curves(system, settings, result, ask) }
  claim if succeeds {
    names_the_short(system.parts, result.flows, result.shortfalls)
  }

  claim if succeeds { has_true_power(system.parts, result) }
  claim if succeeds { Curve.answer never failed }
  claim before Curve.consult(curve, flow, _) {
    is_fair_question(system.parts, curve, flow) and identical(curve.setting, settings[curve.part])
  }

  solver.solve(curves_at(system.parts, settings), ask)
  read_solution(solver, system, settings, ask)
}

// Checks the solver's latest solution against the curves at these settings.
pub fn read_solution(solver: Solver, system: System, settings: [F64?], ask: Curves) -> Prediction
    fails Unsolved {
  require settings.size == system.parts.size
  claim if succeeds { balances(system, result.flows) }
  claim if succeeds { follows_curves(system, settings, result, ask) }
  claim if succeeds {
    names_the_short(system.parts, result.flows, result.shortfalls)
  }

  claim if succeeds { has_true_power(system.parts, result) }
  claim if succeeds { Curve.answer never failed }
  claim before Curve.consult(curve, flow, _) {
    is_fair_question(system.parts, curve, flow) and identical(curve.setting, settings[curve.part])
  }

  slack = pressure_slack(system.parts, settings, solver.drops, ask)
  check_solution(solver, system, curves_at(system.parts, settings), slack, ask)
  Prediction {
    flows: solver.flows,
    drops: solver.drops,
    shortfalls: find_shortfalls(system.parts, solver.flows),
    power: pump_power(system.parts, solver.flows, solver.drops),
  }
}

// Checks every junction and every loop, and the parts that have these curves. A pressure may be off
// by `slack`.
pub fn check_solution(solver: Solver, system: System, curves: [Curve], slack: F64, ask: Curves)
    fails Unsolved {
  claim if succeeds { balances(system, solver.flows) }
  claim if succeeds {
    any pressures: Map<Int, F64> { fits_pressures(system.parts, solver.drops, pressures, slack) }
  }

  claim if succeeds {
    every curve in curves {
      (flow, drop) = (solver.flows[curve.part], solver.drops[curve.part])
      fits_curve(curve, flow, drop, allowed_flow_error(system), slack, ask)
    }
  }

  claim if not fails :bad_answer(_) { Curve.answer never failed }

  check_junctions(system, solver.flows)
  check_loops(system.parts, solver.drops, solver.network.fitted_pressures(solver.drops), slack)
  flow_slack = flow_tolerance(system)
  for curve in curves {
    at = curve.part
    if not is_on_curve(curve, solver.flows[at], solver.drops[at], flow_slack, slack, ask) {
      fail :off_curve(at)
    }
  }
}

// How far a pressure may be from its curve, in a system that has these settings and drops.
pub fn pressure_slack(parts: [Part], settings: [F64?], drops: [F64], ask: Curves) -> F64
    fails Unsolved {
  claim if succeeds {
    identical(result, allowed_pressure_error(parts, settings, drops, ask))
  }

  min(strongest_pump(parts, settings, ask), largest_drop(drops)) * pressure_tolerance
}

pub fn largest_drop(drops: [F64]) -> F64 { drops.map(drop => drop.abs()).max() else 0.0 }

// How far a flow may be from its curve. That's twice the solver's `finest_flow`.
fn flow_tolerance(system: System) -> F64 {
  claim identical(result, allowed_flow_error(system))

  largest_need = system.parts.map(part => part.need() else 0.0).max() else 0.0
  min(system.tolerance, largest_need / 5_000.0)
}

// This goes by the caller's own junction numbers, so that it trusts nothing of the solver's.
fn check_junctions(system: System, flows: [F64]) fails Unsolved {
  require flows.size == system.parts.size
  claim succeeds == balances(system, flows)

  var inflows = Map<Int, F64>()
  for at, part in system.parts {
    invariant every junction: Int {
      identical(inflows.get(junction) else 0.0, net_inflow(system.parts, flows, junction, at))
    }

    inflows[part.from] = (inflows.get(part.from) else 0.0) - flows[at]
    inflows[part.to] = (inflows.get(part.to) else 0.0) + flows[at]
  }

  for part in system.parts {
    for junction in [part.from, part.to] {
      inflow = inflows.get(junction) else 0.0
      if not (inflow.abs() <= system.tolerance) { fail :unbalanced_junction(junction) }
    }
  }
}

// If each junction has one pressure, the drops add up to zero around every loop. That holds
// whichever pressures are proposed, so they needn't be trusted.
fn check_loops(parts: [Part], drops: [F64], pressures: Map<Int, F64>, slack: F64) fails Unsolved {
  require drops.size == parts.size
  claim succeeds == fits_pressures(parts, drops, pressures, slack)

  for at, part in parts {
    high = pressures.get(part.from) else fail :unbalanced_loop(at)
    low = pressures.get(part.to) else fail :unbalanced_loop(at)
    if not ((high - low - drops[at]).abs() <= slack) { fail :unbalanced_loop(at) }
  }
}

// Whether the curve passes within `flow_slack` and `drop_slack` of this point. It takes both, since
// a curve can be flat in one place and jump in another.
fn is_on_curve(
  curve: Curve,
  flow: F64,
  drop: F64,
  flow_slack: F64,
  drop_slack: F64,
  ask: Curves,
) -> Bool fails Unsolved {
  claim if succeeds {
    result == fits_curve(curve, flow, drop, flow_slack, drop_slack, ask)
  }

  at_flow = curve.drop(flow, ask)
  if (drop - at_flow).abs() <= drop_slack { return true }

  below = curve.drop(flow - flow_slack, ask)
  above = curve.drop(flow + flow_slack, ask)
  min(at_flow, min(below, above)) - drop_slack
    <= drop
    <= max(at_flow, max(below, above)) + drop_slack
}

fn pump_power(parts: [Part], flows: [F64], drops: [F64]) -> F64 {
  require flows.size == parts.size, drops.size == parts.size
  claim identical(result, power_of_first(parts.size, parts, flows, drops))
  claim result >= 0.0

  var total = 0.0
  for at, part in parts {
    if not part.is_pump() { continue }
    power = flows[at] * -drops[at]
    if power > 0.0 { total += power }
  }

  total
}
