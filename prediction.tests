import ./houses { House, terrace }
import ./network { Network }

fn two_rooms() -> House {
  var house = House {}
  house.pump(10, 20, 10_000.0)
  house.radiator(20, 10, 50.0, 1.0)
  house.radiator(10, 20, 50.0, 1.0)
  house
}

test "a junction that's out by more than the tolerance is named" {
  system = two_rooms().system
  check_junctions(system, [200.005, 100.0, -100.0])
  wrong = each(200.02, 199.98, F64.nan(), F64.infinity())
  expect check_junctions(system, [wrong, 100.0, -100.0]) fails :unbalanced_junction(10)
}

fn House.check_drops(self, drops: [F64]) {
  check_loops(@system.parts, drops, Network.new(@system.parts).fitted_pressures(drops), 0.01)
}

test "pressures that don't add up around a loop are refused, though each may be on its curve" {
  two_rooms().check_drops([-10_000.0, 10_000.005, -10_000.0])
  wrong = each(10_000.1, 9_999.9, -10_000.0, F64.nan(), F64.infinity())
  expect two_rooms().check_drops([-10_000.0, wrong, -10_000.0]) fails :unbalanced_loop(_)
}

test "a wrong drop is noticed in any part of any loop, and a dead end is in none" {
  var house = terrace(2, 100.0)
  house.pipe(3, 99, 1.0)
  var drops: List<F64> = [-100.0, 10.0, 10.0, 80.0, 5.0, 5.0, 70.0, 123.0]
  house.check_drops(drops)
  drops[each(0..7)] += 1.0
  expect house.check_drops(drops) fails :unbalanced_loop(_)
}

test "a point is on a curve only if it's near in flow or in pressure" {
  (drop, is_on) = each(
    (100.0, true),
    (121.4, true),
    (80.6, true),
    (122.0, false),
    (80.0, false),
    (F64.nan(), false),
  )
  pipe = Curve { part: 0, setting: none, is_pump: false }
  expect is_on_curve(pipe, 10.0, drop, 1.0, 0.5, (_, _, flow) => flow * flow) == is_on
}
