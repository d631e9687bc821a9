// Everything that reads the caller's product data. It asks the questions, refuses impossible
// answers, and extends each curve to flows in either direction. From those answers it finds the
// tangents and chords that the solver steps along, and the flow that a given pressure passes.
//
// `Unsolved` is here too, since any of that can fail with it.

import ./heating { Part, is_a_pump }

// The flow that a part passes is found to a billionth, up to about a million times a first guess.
const max_doublings = 20
const bisections = 30

// Given a part's position, its setting and a flow, returns the pressure that a pump adds, or that
// any other part loses. The flow is never negative, and is only zero for a pump.
pub type Curves = fn(Size, F64?, F64) -> F64

// A question that the curves gave an impossible answer to.
pub data BadAnswer { part: Size, setting: F64?, flow: F64, pressure: F64 }

// Why a valid system has no result.
pub type Unsolved =
  // A pressure wasn't finite, or something other than a pump lost less than nothing.
  | bad_answer(BadAnswer)
  // No flows were found that balance at this junction.
  | unbalanced_junction(Int)
  // No flows were found that agree with the curve of the part at this position.
  | off_curve(Size)
  // No pressures were found that add up to zero around a loop through the part at this position.
  | unbalanced_loop(Size)

pub Unsolved is Shown {
  fn text(self) -> Text {
    match self {
      :bad_answer(answer) => {
        "part {answer.part} can't have a pressure of {answer.pressure} at a flow of {answer.flow}"
      }
      :unbalanced_junction(junction) => "the flows don't balance at junction {junction}"
      :off_curve(at) => "the flows don't agree with the curve of part {at}"
      :unbalanced_loop(at) => "the pressures don't add up to zero around a loop through part {at}"
    }
  }
}

// One part at one setting.
pub data Curve { part: Size, setting: F64?, is_pump: Bool }

// A straight line that stands in for a curve, and meets it at this drop. It's a tangent or a chord.
pub data Line { drop: F64, slope: F64 }

// The fall in pressure that the caller's data gives for a curve, at a flow in either direction.
pub spec fn drop_by_data(curve: Curve, flow: F64, ask: Curves) -> F64 {
  answer = ask(curve.part, curve.setting, flow.abs())
  if not curve.is_pump {
    return if flow == 0.0 { 0.0 } else { answer.copysign(flow) }
  }

  at_rest = ask(curve.part, curve.setting, 0.0)
  if flow >= 0.0 { -answer } else { -(at_rest + (at_rest - answer).abs()) }
}

// The most that any pump among the first `count` parts adds at no flow, at its own setting.
pub spec fn strongest_by_data(parts: [Part], settings: [F64?], count: Int, ask: Curves) -> F64 {
  if count <= 0 or count > parts.size or count > settings.size { return 0.0 }
  at = count - 1
  before = strongest_by_data(parts, settings, at, ask)
  if is_a_pump(parts[at]) { max(before, ask(at, settings[at], 0.0).abs()) } else { before }
}

// The part is in the system, and the flow is finite, never negative, and only zero for a pump.
pub spec fn is_fair_question(parts: [Part], curve: Curve, flow: F64) -> Bool {
  curve.part < parts.size
    and curve.is_pump == is_a_pump(parts[curve.part])
    and flow.is_finite()
    and (flow > 0.0 or (flow == 0.0 and curve.is_pump))
}

// Returns the most that any pump adds at no flow. Only the pumps' settings are read.
pub fn strongest_pump(parts: [Part], settings: [F64?], ask: Curves) -> F64 fails Unsolved {
  require settings.size == parts.size
  claim if succeeds {
    identical(result, strongest_by_data(parts, settings, parts.size, ask))
  }

  var strongest = 0.0
  for at, part in parts {
    if not part.is_pump() { continue }
    pump = Curve { part: at, setting: settings[at], is_pump: true }
    strongest = max(strongest, pump.answer(0.0, ask).abs())
  }

  strongest
}

pub fn curves_at(parts: [Part], settings: [F64?]) -> List<Curve> {
  List.filled_by(parts.size, at => {
    Curve { part: at, setting: settings[at], is_pump: parts[at].is_pump() }
  })
}

// Returns how far the pressure falls from the part's start to its end, for a flow in either
// direction. That's negative for a pump that's doing its job.
pub fn Curve.drop(self, flow: F64, ask: Curves) -> F64 fails Unsolved {
  claim if succeeds { identical(result, drop_by_data(self, flow, ask)) }

  // The solver's own arithmetic overflowed, which isn't the fault of the caller's data.
  if not flow.is_finite() { fail :off_curve(@part) }

  if not @is_pump {
    // Friction formulas often divide by the flow, so they aren't asked about zero.
    return if flow == 0.0 { 0.0 } else { @answer(flow.abs(), ask).copysign(flow) }
  }

  added = @answer(flow.abs(), ask)
  if flow >= 0.0 { return -added }

  // A stronger pump is forcing water backward through this one, whose casing resists that as well.
  at_rest = @answer(0.0, ask)
  -(at_rest + (at_rest - added).abs())
}

// Returns the tangent of the curve as it would be drawn with straight lines between the multiples
// of `spacing`. That turns a jump into a steep ramp, which Newton's method can land on. Real curves
// do jump, where a bypass valve opens or a pipe's flow turns turbulent.
pub fn Curve.tangent(self, flow: F64, spacing: F64, ask: Curves) -> Line fails Unsolved {
  cell = (flow / spacing).floor()
  low = @drop(cell * spacing, ask)
  slope = (@drop((cell + 1.0) * spacing, ask) - low) / spacing
  Line { drop: low + slope * (flow - cell * spacing), slope }
}

// Returns the line from the curve at `flow` to the point where it has this drop, so unlike a
// tangent, it sees any jumps that lie between. The curve is drawn as for `tangent`. If there's no
// such point within about `reach`, it's supposed to be that far off.
pub fn Curve.chord(self, flow: F64, drop: F64, spacing: F64, reach: F64, ask: Curves) -> Line
    fails Unsolved {
  claim if not fails :bad_answer(_) { Curve.answer never failed }

  start = @tangent(flow, spacing, ask)
  rise = drop - start.drop
  direction = rise.sign()

  // `near` and `far` count multiples of `spacing`, and close in on the point from each side.
  var far = (flow / spacing).floor() + if rise > 0.0 { 1.0 } else { 0.0 }, near = far, stride = 1.0
  while (drop - @drop(far * spacing, ask)) * direction > 0.0 {
    if stride * spacing > reach { return Line { ..start, slope: rise.abs() / reach } }
    (near, far, stride) = (far, far + direction * stride, 4.0 * stride)
  }

  if near == far { return start }
  loop {
    middle = ((near + far) / 2.0).floor()
    if middle == near or middle == far { break }
    is_before = (drop - @drop(middle * spacing, ask)) * direction > 0.0
    if is_before { near = middle } else { far = middle }
  }

  (near_drop, far_drop) = (@drop(near * spacing, ask), @drop(far * spacing, ask))
  run = (near * spacing - flow).abs() + spacing * (drop - near_drop) / (far_drop - near_drop)
  Line { ..start, slope: rise.abs() / run }
}

// Returns the flow at which a radiator loses this much pressure, together with something in series
// that loses `resistance` for each unit of flow.
pub fn Curve.flow_passed(self, pressure: F64, guess: F64, ask: Curves, resistance: F64 = 0.0) -> F64
    fails Unsolved {
  claim if succeeds { Curve.answer never failed }

  var low = 0.0, high = guess
  for _ in 0..max_doublings {
    if @drop(high, ask) + resistance * high > pressure { break }
    (low, high) = (high, 2.0 * high)
  }

  for _ in 0..bisections {
    middle = (low + high) / 2.0
    if @drop(middle, ask) + resistance * middle > pressure { high = middle } else { low = middle }
  }

  low
}

fn Curve.answer(self, flow: F64, ask: Curves) -> F64 fails Unsolved {
  // An answer is refused if and only if it's impossible, and is reported as it was given.
  claim every Curve.consult(curve, asked, _) returned given {
    if given.is_finite() and (given >= 0.0 or @is_pump) {
      succeeds and identical(result, given)
    } else {
      fails :bad_answer(bad) and identical(bad, BadAnswer {
        part: curve.part,
        setting: curve.setting,
        flow: asked,
        pressure: given,
      })
    }
  }

  pressure = @consult(flow, ask)
  if not pressure.is_finite() or (pressure < 0.0 and not @is_pump) {
    fail :bad_answer(BadAnswer { part: @part, setting: @setting, flow, pressure })
  }

  pressure
}

// Every question for the caller goes through here, so that claims can say what's asked.
fn Curve.consult(self, flow: F64, ask: Curves) -> F64 { ask(@part, @setting, flow) }
