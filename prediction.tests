import ./houses { House }

fn two_rooms() -> House {
  var house = House {}
  house.pump(10, 20, 10_000.0)
  house.radiator(20, 10, 50.0, 1.0)
  house.radiator(10, 20, 50.0, 1.0)
  house
}

test "a junction that's out by more than the tolerance is named" {
  system = two_rooms().system
  check_junctions(system, [200.005, 100.0, -100.0])
  wrong = each(200.02, 199.98, F64.nan(), F64.infinity())
  expect check_junctions(system, [wrong, 100.0, -100.0]) fails :unbalanced_junction(10)
}

test "a point is on a curve only if it's near in flow or in pressure" {
  (drop, is_on) = each(
    (100.0, true),
    (121.4, true),
    (80.6, true),
    (122.0, false),
    (80.0, false),
    (F64.nan(), false),
  )
  pipe = Curve { part: 0, setting: none, is_pump: false }
  expect is_on_curve(pipe, 10.0, drop, 1.0, 0.5, (_, _, flow) => flow * flow) == is_on
}

test "the least shortfall is named, whichever way the water runs" {
  parts = two_rooms().system.parts
  expect find_shortfalls(parts, [0.0, 50.0, -50.0]) == []
  expect find_shortfalls(parts, [0.0, 50.0 - 1.0 / 1024.0, -20.0])
    == [Shortfall { part: 1, missing: 1.0 / 1024.0 }, Shortfall { part: 2, missing: 30.0 }]
}
