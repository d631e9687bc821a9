import ./curves { curves_at }
import ./houses { House, are_near }

fn solved_with(house: House, ask: Curves) -> List<F64> {
  var solver = Solver.new(house.system, house.wide_open(), ask)
  solver.solve(curves_at(house.system.parts, house.wide_open()), ask)
  solver.flows
}

fn solved(house: House) -> List<F64> {
  solved_with(house, (part, setting, flow) => house.pressure(part, setting, flow))
}

test "radiators side by side share the flow by their resistances" {
  // Together the radiators resist as 1/9 does, so 20,000 = (1/9 + 1/18 + 1/18) * 300².
  var house = House {}
  house.pump(0, 1, 20_000.0, 1.0 / 18.0)
  house.pipe(1, 2, 1.0 / 18.0)
  house.radiator(2, 0, 50.0, 1.0)
  house.radiator(0, 2, 50.0, 0.25)
  expect are_near(solved(house), [300.0, 300.0, 100.0, -200.0])
}

test "nothing flows across a level bridge, into a dead end, or around a loop with no pump" {
  var house = House {}
  house.pump(0, 1, 20_000.0)
  for middle in [2, 3] {
    house.pipe(1, middle, 1.0)
    house.pipe(middle, 0, 1.0)
  }

  for (from, to) in [(2, 3), (3, 4), (8, 9), (9, 8)] { house.radiator(from, to, 50.0, 1.0) }
  expect are_near(solved(house), [200.0, 100.0, 100.0, 100.0, 100.0, 0.0, 0.0, 0.0, 0.0])
}

test "a pipe may have no resistance at all" {
  var house = House {}
  house.pump(0, 1, 10_000.0)
  house.pipe(1, 2, 0.0)
  house.radiator(2, 0, 50.0, 1.0)
  expect are_near(solved(house), [100.0, 100.0, 100.0])
}

test "a bypass valve only passes water above its opening pressure" {
  (opens_at, bypassed) = each((10_001.0, 0.0), (9_100.0, 30.0))
  var house = House {}
  house.pump(0, 1, 10_000.0)
  house.pipe(1, 0, 1.0, opens_at)
  house.radiator(1, 0, 50.0, 1.0)
  expect are_near(solved(house), [100.0 + bypassed, bypassed, 100.0])
}

test "a flow can rest on the jump where it turns turbulent" {
  var house = House {}
  house.pump(0, 1, 100.0)
  house.radiator(1, 0, 50.0, 0.0)
  flows = solved_with(house, (part, _, flow) => {
    if part == 0 { 100.0 } else if flow < 36.0 { 2.0 * flow } else { 0.1 * flow * flow }
  })

  expect are_near(flows, [36.0, 36.0])
}

test "a pump may add more pressure as its flow grows" {
  var house = House {}
  house.pump(0, 1, 5_000.0)
  house.radiator(1, 0, 50.0, 1.0)
  flows = solved_with(house, (part, _, flow) => {
    if part == 0 { 5_000.0 + 50.0 * flow } else { flow * flow }
  })

  expect are_near(flows, [100.0, 100.0])
}

test "a strong pump drives a weak one backward" {
  var house = House {}
  house.pump(0, 1, 10_000.0)
  house.pump(0, 1, 7_500.0, 1.0)
  house.radiator(1, 0, 50.0, 1.0)
  expect are_near(solved(house), [150.0, -50.0, 100.0])
}

test "a pump that's off moves nothing" {
  var house = House {}
  house.pump(0, 1, 0.0)
  house.radiator(1, 0, 50.0, 1.0)
  expect solved(house) == [0.0, 0.0]
}

test "a part with no curve is held at its flow, and the others decide the pressure across it" {
  // The last of these runs the pump past the flow at which it adds nothing.
  (held, drop) = each((50.0, 7_500.0), (-50.0, 12_500.0), (1e-12, 10_000.0), (200.0, -30_000.0))
  var house = House {}
  house.pump(0, 1, 10_000.0, 0.2)
  house.pipe(1, 2, 1.8)
  house.pipe(2, 1, 7.2)
  house.radiator(2, 0, 50.0, 1.0)
  curves = curves_at(house.system.parts, house.wide_open())[..3]
  var solver = Solver.new(
    house.system,
    house.wide_open(),
    (part, setting, flow) => house.pressure(part, setting, flow),
  )
  solver.start_from([0.0, 0.0, 0.0, held], curves)
  solver.solve(curves, (part, setting, flow) => house.pressure(part, setting, flow))
  expect are_near(solver.flows, [held, held * 2.0 / 3.0, -held / 3.0, held])
  expect solver.flows[3] == held and solver.drops[3].is_near(drop, 0.01)
}
