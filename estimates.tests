import ./curves { curves_at }
import ./houses { House, are_near }
import ./prediction { predict_with }

// Part 2's mark is its resistance. Every curve is a straight line, so an estimate should be exact.
fn straight(part: Size, setting: F64?, flow: F64) -> F64 {
  if part == 0 { 9_000.0 - 5.0 * flow } else { (setting else (10.0 * F64(part))) * flow }
}

// Part 2 runs backward, part 3 is beside it, and part 4 is a dead end.
fn rooms() -> House {
  var house = House {}
  house.pump(0, 1, 0.0)
  house.pipe(1, 2, 0.0)
  house.radiator(0, 2, 100.0, 0.0, [60.0, 15.0])
  house.radiator(2, 0, 100.0, 0.0)
  house.radiator(2, 9, 100.0, 0.0)
  house
}

test "where the curves are straight, an estimate has the flows that a trial would" {
  (system, settings) = (rooms().system, rooms().wide_open())
  var solver = Solver.new(system, settings, straight)
  before = predict_with(edit solver, system, settings, straight)
  estimate = Estimate.new(solver, curves_at(system.parts, settings), before, 10.0, straight)
  expect estimate.response(solver.network, 4) is none

  response = estimate.response(solver.network, 2) else panic("water can get through")
  opened = Curve { part: 2, setting: 15.0, is_pump: false }
  expect are_near(estimate.with_curve(opened, response, 100.0, straight).flows, [
    360.0, 360.0, -240.0, 120.0, 0.0,
  ])
}
