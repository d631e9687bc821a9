const pipe = Curve { part: 3, setting: none, is_pump: false }
const pump = Curve { part: 0, setting: none, is_pump: true }

test "a pipe resists flow in either direction, and isn't asked about no flow" {
  expect pipe.drop(3.0, (_, _, flow) => flow * flow) == 9.0
  expect pipe.drop(-3.0, (_, _, flow) => flow * flow) == -9.0
  expect pipe.drop(0.0, (_, _, _) => F64.nan()) == 0.0
}

test "a pump adds less as its flow grows, and resists being driven backward" {
  (flow, drop) = each((0.0, -100.0), (3.0, -91.0), (11.0, 21.0), (-3.0, -109.0))
  expect pump.drop(flow, (_, _, asked) => 100.0 - asked * asked) == drop
}

test "the curves are told which part and setting is meant" {
  valve = Curve { part: 7, setting: 2.5, is_pump: false }
  expect valve.drop(1.0, (part, setting, _) => F64(part) + (setting else 0.0)) == 9.5
}

test "a jump becomes a ramp" {
  expect pipe.tangent(0.125, 0.5, (_, _, _) => 100.0) == Line { drop: 25.0, slope: 200.0 }
  expect pipe.tangent(-0.125, 0.5, (_, _, _) => 100.0) == Line { drop: -25.0, slope: 200.0 }
  expect pipe.tangent(0.75, 0.5, (_, _, _) => 100.0) == Line { drop: 100.0, slope: 0.0 }
}

test "a chord runs to where the curve has the drop, past any jump between" {
  // The curve is flat, apart from a jump at 10 that's drawn as a ramp from 10 to 11.
  (flow, drop, slope) = each(
    (2.25, 25.0, 25.0 / 8.0),
    (-2.25, -25.0, 25.0 / 8.0),
    (20.5, 50.0, 5.0),
    (10.25, 75.0, 100.0),
    (20.5, 100.0, 0.0),
    (20.5, 300.0, 200.0 / 1_000.0),
  )
  chord =
    pipe.chord(flow, drop, 1.0, 1_000.0, (_, _, asked) => if asked > 10.0 { 100.0 } else { 0.0 })
  expect chord.slope == slope
}

test "an impossible answer is reported with its part" {
  answer = each(F64.nan(), F64.infinity(), -1.0)
  expect pipe.drop(-2.0, (_, _, _) => answer) fails :bad_answer(BadAnswer { part: 3, .. })
  expect pump.drop(2.0, (_, _, _) => F64.nan()) fails :bad_answer(BadAnswer { part: 0, .. })
}
