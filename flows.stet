// Finds the flows by Newton's method. It only proposes them, and prediction.stet checks the result.
//
// Each step replaces every curve by its tangent, and solves that linear network. The steady flows
// are the ones that minimize the sum of the areas under the curves, so a step that overshoots is
// shortened to near the least sum along it.
//
// A tangent can't see a jump ahead, so the first jump that a step meets cuts it short for every
// part. Where many curves jump, that would take a step for each. So then each curve is replaced by
// its chord instead, from its present flow to the one that its present pressure would give.

import ./curves { Curve, Curves, Line, Unsolved, strongest_pump }
import ./heating { System }
import ./network { Network }

// The curves are first drawn coarsely, so that their jumps are gentle, and then this many times
// more finely in each pass.
const refinement = 16.0

// A pass usually takes two or three steps, or a few dozen if the curves go up in steps. These only
// end a search that's getting nowhere.
const max_steps = 200
const max_halvings = 60

// Smooth curves settle in fewer steps than this, and chords would only cost them more questions.
const max_tangent_steps = 16

// A part with a flat curve would have an infinite conductance. So a step supposes a slope of at
// least its damping, times the working pressure over the total need. That doesn't alter the
// solution.
const least_damping = 1e-8
const most_damping = 1e-2

// A whole step divides the damping by this, and one that's cut by more than this raises it.
const relaxation = 16.0

// The last pass ends when each part is this near its curve, as a fraction of the working pressure.
const pressure_precision = 1e-9

// A pump that's short-circuited leaves no pressure anywhere, which the steps only approach. This
// fraction of its pressure at no flow counts as none.
const trace_of_pressure = 1e-30

// Keeps the latest solution, which is a good start for the next when only a few valves have moved.
pub type Solver {
  pub readonly flows: List<F64>,
  // The fall in pressure along each part. These are always worked out afresh from the junctions'
  // pressures, so they add up to zero around any loop, however large they were on the way.
  pub readonly drops: List<F64>,
  pressures: List<F64>,
  pub readonly network: Network,
  // The most that any pump adds at no flow.
  pub readonly pump_pressure: F64,
  pressure_ceiling: F64,
  total_need: F64,
  pub readonly coarsest: F64,
  pub readonly finest: F64,
  // Once tangents have been too slow for a system's curves, they aren't tried again.
  uses_chords: Bool = false,
}

// The system has to be valid, and its pumps have to stay at these settings. Pressures are found to
// a fraction of those that it works at, or of `pressure_ceiling` if that's less.
pub fn Solver.new(
  system: System,
  settings: [F64?],
  ask: Curves,
  pressure_ceiling: F64 = F64.infinity(),
) -> Solver fails Unsolved {
  network = Network.new(system.parts)
  Solver {
    flows: List.filled(system.parts.size, 0.0),
    drops: List.filled(system.parts.size, 0.0),
    pressures: List.filled(network.junction_count, 0.0),
    pump_pressure: strongest_pump(system.parts, settings, ask),
    pressure_ceiling,
    network,
    total_need: system.parts.filter_map(part => part.need()).sum(),
    coarsest: largest_need(system) / 8.0,
    finest: finest_flow(system),
  }
}

// How precisely the flows are found. A shut bypass valve can seem to pass up to this much.
pub fn finest_flow(system: System) -> F64 {
  // A loose tolerance mustn't blur whether a radiator is short.
  min(system.tolerance / 2.0, largest_need(system) / 10_000.0)
}

fn largest_need(system: System) -> F64 {
  system.parts.filter_map(part => part.need()).max() else panic("a valid system has a radiator")
}

// Sets the flows to start from. The parts that have these curves then take up whatever doesn't
// balance, since a step that's cut short would only mend some of it.
pub fn Solver.start_from(edit self, flows: [F64], curves: [Curve]) {
  var conductances = List.filled(flows.size, 0.0)
  for curve in curves { conductances[curve.part] = 1.0 }
  drops = @network.drops(@network.balancing_pressures(flows, conductances))
  @flows = List.filled_by(flows.size, at => flows[at] + conductances[at] * drops[at])
}

// Replaces the latest solution's flows by others that fit the same pressures.
pub fn Solver.set_flows(edit self, flows: [F64]) { @flows = flows }

// A part that has none of these curves is held at the flow that it has, whatever pressure that
// takes. Its ends have to be joined by parts that aren't held.
pub fn Solver.solve(edit self, curves: [Curve], ask: Curves) fails Unsolved {
  claim if not fails :bad_answer(_) { Curve.answer never failed }

  // Chords can usually go straight from the latest solution, which a coarse pass would blur.
  if not (@uses_chords and @settle(curves, @finest, ask)) {
    var spacing = @coarsest
    while spacing > @finest {
      _ = @settle(curves, spacing, ask)
      spacing /= refinement
    }

    _ = @settle(curves, @finest, ask)
  }

  // Rounding leaves a trace of flow in a dead end, so small that a friction formula can underflow.
  for curve in curves {
    if @flows[curve.part].abs() < @finest * 1e-6 { @flows[curve.part] = 0.0 }
  }
}

fn Solver.set_pressures(edit self, take pressures: List<F64>) {
  if largest(pressures) < @pump_pressure * trace_of_pressure { pressures.fill(0.0) }
  @drops = @network.drops(pressures)
  @pressures = pressures
}

// Returns false if it gave up.
fn Solver.settle(edit self, curves: [Curve], spacing: F64, ask: Curves) -> Bool fails Unsolved {
  claim if not fails :bad_answer(_) { Curve.answer never failed }

  var lines = tangents_at(curves, @flows, spacing, ask), damping = least_damping
  for step in 0..max_steps {
    if @is_settled(lines, spacing) { return true }
    if step == max_tangent_steps { @uses_chords = true }
    if @uses_chords { @replace_by_chords(edit lines, curves, spacing, ask) }
    (changes, pressures) = @newton_step(lines, damping)
    if not changes.all(change => change.is_finite()) { return false }
    @set_pressures(pressures)
    (reached, fraction) = @advance(curves, lines, changes, spacing, ask)
    lines = reached

    // Rounded data can leave a whole loop flat. Without more damping, the vast change around that
    // loop would cut every step so short that nothing else moved.
    damping = (damping / (relaxation * fraction)).clamp(least_damping, most_damping)
  }

  false
}

fn tangents_at(curves: [Curve], flows: [F64], spacing: F64, ask: Curves) -> List<Line>
    fails Unsolved {
  // A part that's held has a vertical curve, so no step changes its flow.
  var tangents = List.filled(flows.size, Line { drop: 0.0, slope: F64.infinity() })
  for curve in curves {
    tangents[curve.part] = curve.tangent(flows[curve.part], spacing, ask)
  }

  tangents
}

// Replaces each of these curves' lines by its chord, from its present flow to its present drop.
fn Solver.replace_by_chords(self, edit lines: [Line], curves: [Curve], spacing: F64, ask: Curves)
    fails Unsolved {
  reach = @reach()
  for curve in curves {
    at = curve.part
    lines[at] = curve.chord(@flows[at], @drops[at], spacing, reach, ask)
  }
}

// No flow changes by more than this in one step, so the curves aren't asked about absurd ones.
fn Solver.reach(self) -> F64 { max(@total_need, largest(@flows)) }

// The scale of the system's pressures. A steep pump, such as one that gives a fixed flow, works far
// below its pressure at no flow, but that's all there is to go by before the first step.
fn Solver.working_pressure(self) -> F64 {
  largest_drop = largest(@drops)
  if largest_drop == 0.0 { @pump_pressure } else { min(largest_drop, @pump_pressure) }
}

fn Solver.is_settled(self, lines: [Line], spacing: F64) -> Bool {
  pressure_error = min(@working_pressure(), @pressure_ceiling) * pressure_precision
  for at, line in lines {
    // A coarse pass only has to get close. In the last, a steep ramp still magnifies rounding.
    flow_error = if spacing > @finest { spacing / 10.0 } else { @flows[at].abs() * 1e-14 }
    allowed = pressure_error + line.slope.abs() * flow_error
    if not ((line.drop - @drops[at]).abs() <= allowed) { return false }
  }

  // A flat curve's huge conductance magnifies a step's rounding, which the next step removes.
  largest(@network.net_inflows(@flows)) <= spacing
}

pub fn Solver.conductances(self, lines: [Line], damping: F64 = least_damping) -> List<F64> {
  floor = damping * @working_pressure() / @total_need
  lines.map(line => 1.0 / max(line.slope, floor))
}

// Returns the change in each flow, and the new pressures, that would solve the system if every
// curve were its line. It solves for corrections, so that rounding shrinks along with them.
fn Solver.newton_step(self, lines: [Line], damping: F64) -> (List<F64>, List<F64>) {
  conductances = @conductances(lines, damping)
  count = lines.size
  pushes = List.filled_by(count, at => conductances[at] * (@drops[at] - lines[at].drop))
  pushed = List.filled_by(count, at => @flows[at] + pushes[at])
  rises = @network.balancing_pressures(pushed, conductances)
  corrections = @network.drops(rises)
  (
    List.filled_by(count, at => pushes[at] + conductances[at] * corrections[at]),
    List.filled_by(rises.size, junction => @pressures[junction] + rises[junction]),
  )
}

// Makes as much of the changes as helps. Returns the tangents at the new flows, and that fraction.
fn Solver.advance(
  edit self,
  curves: [Curve],
  lines: [Line],
  changes: [F64],
  spacing: F64,
  ask: Curves,
) -> (List<Line>, F64) fails Unsolved {
  start = copy @flows
  near_level = @gradient(lines, changes).abs() / 4.0
  var low = 0.0, high = min(1.0, @reach() / largest(changes)), fraction = high, halvings = 0
  loop {
    @flows = List.filled_by(start.size, at => start[at] + fraction * changes[at])
    reached = tangents_at(curves, @flows, spacing, ask)
    gradient = @gradient(reached, changes)
    is_far_enough = halvings == 0 or gradient >= -near_level
    if (gradient <= near_level and is_far_enough) or halvings == max_halvings {
      return (reached, fraction)
    }

    if gradient > 0.0 { high = fraction } else { low = fraction }
    fraction = (low + high) / 2.0
    halvings += 1
  }
}

// How fast the sum of the areas grows as the changes are made. It's positive after an overshoot.
fn Solver.gradient(self, lines: [Line], changes: [F64]) -> F64 {
  var total = 0.0
  for at, change in changes { total += change * (lines[at].drop - @drops[at]) }
  total
}

fn largest(numbers: [F64]) -> F64 {
  var most = 0.0
  for number in numbers { most = max(most, number.abs()) }
  most
}
