import random
import ./curves { BadAnswer }
import ./houses {
  House, Product, cross_connected_house, has_margin, small_house, tangle, terrace, valve_marks,
}
import ./radiators { Plan, balance, predict }

fn House.limit(self) -> Limit { @plan().limit }

test "the farthest of equal radiators limits the rest, however strong the pump is" {
  (pump_pressure, has_spare) = each((3_000.0, false), (40_000.0, true))
  limit = terrace(3, pump_pressure).limit()
  expect limit.radiator == 9 and (limit.spare_pressure > 0.0) == has_spare
  expect limit.circuit == [0, 1, 4, 7, 9, 8, 5, 2]
}

test "a near radiator is the limit if it's harder to supply, even if it was entered backward" {
  var house = terrace(3, 20_000.0)
  house.radiator(-1, 2, 80.0, 2.0, valve_marks)
  expect house.limit().radiator == 10 and house.limit().circuit == [0, 1, 10, 2]
}

// Neither radiator has a valve, and the second gets over three times its need.
fn oversupplied_house() -> House {
  var house = House {}
  house.pump(0, 1, 10_000.0)
  house.radiator(1, 0, 100.0, 0.5)
  house.pipe(1, 2, 0.9)
  house.radiator(2, 0, 30.0, 0.1)
  house
}

test "a radiator isn't the limit because its surplus flow wastes pressure in its own pipe" {
  limit = oversupplied_house().limit()
  expect limit.radiator == 1 and limit.circuit == [0, 1]
  expect limit.spare_pressure.is_near(5_000.0, 0.01) and has_margin(limit, 5_000.0)
}

test "with a radiator in a dead end there's no margin, and that radiator is the limit" {
  var house = oversupplied_house()
  house.radiator(1, 7, 50.0, 0.1)
  expect house.limit() == Limit { radiator: 4, spare_pressure: -250.0, circuit: [], margin: none }
}

test "with radiators in series there's no margin, and the limit has the least to spare" {
  var house = House {}
  house.pump(0, 1, 10_000.0)
  house.radiator(1, 2, 60.0, 0.5)
  house.radiator(2, 0, 80.0, 0.5)
  limit = house.limit()
  expect limit.radiator == 2 and limit.margin is none
  expect limit.spare_pressure.is_near(1_800.0, 0.01)
}

test "a radiator on a one-pipe loop has a margin" {
  var house = House {}
  house.pump(0, 1, 10_000.0)
  house.pipe(1, 2, 0.03)
  house.pipe(2, 0, 0.01)
  house.radiator(2, 0, 100.0, 0.09)
  expect has_margin(house.limit(), 890.3, 0.05)
    and house.limit().spare_pressure.is_near(678.9, 0.05)
}

test "the pressure left counts as negative if it's against the radiator's flow" {
  var house = oversupplied_house()
  (from, to) = each((2, 0), (0, 2))
  house.radiator(from, to, 170.0, 0.1)
  expect house.limit().radiator == 4 and has_margin(house.limit(), 10_000.0 - 36_000.0 - 2_890.0)
}

test "a room can be short while the margin is above zero" {
  // The pump could suit both rooms, but the second has no valve, and takes the first one's water.
  var house = House {}
  house.pump(0, 1, 10_000.0, 0.2)
  house.radiator(1, 0, 100.0, 0.5)
  house.radiator(1, 0, 30.0, 0.1)
  plan = house.plan()
  expect plan.prediction.shortfalls.map(shortfall => shortfall.part) == [1]
  expect plan.limit.radiator == 1 and has_margin(plan.limit, 1_620.0)
}

test "there's no margin if no pump drives a radiator, though rounding leaves it a flow" {
  var traces = 0
  for seed in 0..100 {
    var house = small_house(seed, false)
    house.system.tolerance = 1e-7
    house.pipe(3, 99, 0.0)
    house.radiator(99, 3, 10.0, 0.5)
    plan = house.plan()
    expect plan.limit.margin is none
    if plan.prediction.flows[14] != 0.0 { traces += 1 }
  }

  expect traces > 0
}

test "if the needed flows can't be solved, the limit has the least to spare, and no margin" {
  // This pump gives 300 litres an hour, and only a vast pressure would hold it to the needed 240.
  var house = terrace(3, 20_000.0)
  house.products[0] = Product { at_rest: 1e24, resistance: -1e24 / (300.0 * 300.0) }
  expect house.limit().radiator == 9 and house.limit().margin is none
}

test "an impossible answer that's only met at the needed flows fails the call" {
  // The plan's flow is 100.
  var house = House {}
  house.pump(0, 1, 10_000.0)
  house.radiator(1, 0, 400.0, 1.0)
  expect predict(house.system, [none, none], (part, _, flow) => short_table(part, flow)) succeeds
  expect balance(
    house.system,
    (part, _, flow) => short_table(part, flow),
  ) fails Unsolved.bad_answer(BadAnswer { part: 0, .. })
}

// The pump's data runs out at 300 litres an hour.
fn short_table(part: Size, flow: F64) -> F64 {
  if part == 1 { flow * flow } else if flow < 300.0 { 10_000.0 } else { F64.nan() }
}

test "a feeble pump isn't blamed on a large radiator that's close to it" {
  var house = terrace(6, each(100.0, 1_000.0))
  house.radiator(2, -1, 150.0, 0.02, valve_marks)
  expect house.limit().radiator == 18
}

test "the spare pressure is what's left with the valve wide open" {
  (marks, spare): (List<F64>, F64) = each(([0.5, 2.0, 1.0], 16_875.0), ([], 17_500.0))
  var house = House {}
  house.pump(0, 1, 20_000.0)
  house.radiator(1, 0, 50.0, 1.0, marks)
  expect house.limit().spare_pressure.is_near(spare, 0.01)
}

test "a radiator that no pump drives has no circuit" {
  var house = terrace(3, 20_000.0)
  house.radiator(each(2, 98), 99, 80.0, 0.02, valve_marks)
  expect house.limit().radiator == 10 and house.limit().circuit == []
}

test "with a reverse return, the middle radiator is the limit, and its water returns past the last" {
  var house = House {}
  house.pump(-4, 0, 20_000.0)
  for room in 1..=3 {
    house.pipe(room - 1, room, 0.01)
    house.pipe(-room, -room - 1, 0.01)
    house.radiator(room, -room, 80.0, 0.375)
  }

  expect house.limit().radiator == 6 and house.limit().circuit == [0, 1, 4, 6, 5, 8]
}

test "a bypass from the flow to the return is never in the circuit, and takes spare pressure if it opens" {
  (opens_at, is_open) = each((30_000.0, false), (8_000.0, true))
  var house = terrace(3, 20_000.0)
  without = house.limit()
  house.pipe(2, -1, 0.1, opens_at)
  limit = house.limit()
  expect limit.radiator == 9 and limit.circuit == [0, 1, 4, 7, 9, 8, 5, 2]
  expect (limit.spare_pressure < without.spare_pressure - 10.0) == is_open
}

test "a bypass around the boiler is a short cut only if it's open" {
  (opens_at, circuit): (F64, List<Size>) = each((5_000.0, [0, 1, 2, 4]), (500.0, [0, 3, 4]))
  var house = House {}
  house.pump(0, 1, 12_000.0)
  house.pipe(1, 2, 0.1)
  house.pipe(2, 3, 0.1)
  house.pipe(1, 3, 1.0, opens_at)
  house.radiator(3, 0, 50.0, 1.0)
  house.system.tolerance = each(0.01, 1_000.0)
  expect house.limit().circuit == circuit
}

test "a shut bypass is no short cut, however many parts the way around has" {
  var house = House {}
  house.pump(0, 1, 12_000.0)
  house.pipe(1, 21, 1.0, 11_000.0)
  house.radiator(21, 0, 50.0, 1.0)
  for junction in 1..21 { house.pipe(junction, junction + 1, 0.05) }
  expect house.limit().circuit == [0] + List<Size>.filled_by(20, at => at + 3) + [2]
}

test "a thin pipe is a short cut, unless it only carries a trickle" {
  // The thin pipe has a pressure of 100 across it.
  (tolerance, flow, is_short_cut) =
    each((1.0, 0.02, true), (1.0, 0.005, false), (0.002, 0.002, true), (0.002, 0.0005, false))
  var house = House {}
  house.pump(0, 1, 10_100.0)
  house.pipe(1, 2, 0.005)
  house.pipe(2, 3, 0.005)
  house.pipe(1, 3, 100.0 / (flow * flow))
  house.radiator(3, 0, 100.0, 1.0)
  house.system.tolerance = tolerance
  expected: List<Size> = if is_short_cut { [0, 3, 4] } else { [0, 1, 2, 4] }
  expect house.limit().circuit == expected
}

test "of two zones that share a boiler, the one with the weaker pump is the limit" {
  (upstairs, radiator, circuit): (F64, Size, List<Size>) =
    each((9_000.0, 2, [1, 2, 0]), (11_000.0, 4, [3, 4, 0]))
  var house = House {}
  house.pipe(0, 1, 0.01)
  for (zone, pressure) in [(2, upstairs), (3, 10_000.0)] {
    house.pump(1, zone, pressure)
    house.radiator(zone, 0, 80.0, 0.02, valve_marks)
  }

  expect house.limit().radiator == radiator and house.limit().circuit == circuit
}

test "the circuit starts at the pump that drives it, and not at one that's driven backward" {
  var house = House {}
  house.pump(1, 0, 2_000.0)
  house.pump(1, 2, 12_000.0)
  house.radiator(2, 0, 50.0, 1.0)
  expect house.limit().circuit == [1, 2, 0]
}

test "two pumps can drive a stronger one backward, and the circuit starts at the greater of them" {
  var house = House {}
  house.pump(1, 0, 8_000.0)
  house.pump(1, 2, 6_000.0)
  house.pump(2, 3, 7_000.0)
  house.radiator(3, 0, 50.0, 1.0)
  expect house.limit().circuit == [2, 3, 0, 1]
}

test "a radiator that only gets a trickle still has a circuit" {
  var house = House {}
  house.pump(0, 1, 2_000.0)
  house.radiator(1, 0, 50.0, 1e10)
  expect house.limit().circuit == [0, 1]
}

test "of equally hard radiators, the first is named" {
  var house = House {}
  house.pump(0, 1, each(100.0, 20_000.0))
  for _ in 0..3 { house.radiator(1, 0, 50.0, 1.0) }
  expect house.limit().radiator == 1
}

test "rounding doesn't choose between radiators whose margins are equal" (seed: Int) {
  // With a reverse return and equal rooms, the middle two are as far from the pump as each other.
  var rng = random.new(seed), house = House {}
  (resistance, need) = (0.001 + 0.02 * rng.float(), 30.0 + 90.0 * rng.float())
  house.pump(-5, 0, 2_000.0 + 30_000.0 * rng.float(), 0.01)
  for room in 1..=4 {
    house.pipe(room - 1, room, resistance)
    house.pipe(-room, -room - 1, resistance)
    house.radiator(room, -room, need, 0.02, valve_marks)
  }

  expect house.limit().radiator == 6
}

test "a margin that's less by a thousandth of a pascal isn't equal" {
  var house = House {}
  house.pump(0, 1, 10_000.0)
  for resistance in [0.5, 0.5000001] { house.radiator(1, 0, 100.0, resistance) }
  expect house.limit().radiator == 2
}

test "a route that isn't a circuit is noticed" {
  house = terrace(2, 20_000.0)
  (parts, flows) = (house.system.parts, house.plan().prediction.flows)
  expect follows_water([0, 1, 3, 2], 3, parts, flows)
  wrong: List<Size> =
    each([0, 1, 4, 6, 5, 2], [0, 2, 3, 1], [1, 3, 2, 0], [0, 1, 3], [0, 1, 3, 2, 0, 1, 3, 2])
  expect not follows_water(wrong, 3, parts, flows)
}

type Layout = direct_return | with_towel_rail | reverse_return | cross_connected | tangled

fn Layout.house(self, seed: Int) -> House {
  match self {
    :direct_return => small_house(seed, false)
    :with_towel_rail => house_with_towel_rail(seed)
    :reverse_return => small_house(seed, true)
    :cross_connected => cross_connected_house(seed)
    :tangled => tangle(seed)
  }
}

// The rail has no valve, is on thin pipes of its own, and is entered either way round.
fn house_with_towel_rail(seed: Int) -> House {
  var rng = random.new(~seed), house = small_house(seed, false)
  (branch, inlet) = (1 + rng.below(5), if rng.below(2) == 0 { 6 } else { -6 })
  house.pipe(branch, 6, 0.3 * rng.float())
  house.pipe(-6, -branch, 0.3 * rng.float())
  house.radiator(inlet, -inlet, 10.0 + 40.0 * rng.float(), 0.1 * rng.float())
  house
}

// Whether pumps and pipes alone lead from one end of the radiator to the other.
fn House.is_joined_around(self, radiator: Size) -> Bool {
  var reached = Set.of([@system.parts[radiator].from])
  for _ in @system.parts {
    for part in @system.parts {
      if part.need() is none and (reached.has(part.from) or reached.has(part.to)) {
        reached.extend([part.from, part.to])
      }
    }
  }

  reached.has(@system.parts[radiator].to)
}

// Whether the water in these parts can go on to complete a loop, with a pump or without, that
// passes no junction twice.
fn House.has_loop(self, route: [Size], flows: [F64], with_pump: Bool) -> Bool {
  last = route[route.size - 1]
  if flows[last] == 0.0 { return false }
  outlet = @way_through(last, flows).1
  if route.find_where(at => @way_through(at, flows).0 == outlet) is some(step) {
    return step == 0 and route.any(at => @system.parts[at].kind is :pump) == with_pump
  }

  any next in 0..flows.size {
    @way_through(next, flows).0 == outlet and @has_loop(route + [next], flows, with_pump)
  }
}

// Each radiator's margin, by README.md. The needed flows come from ordinary predictions, for a
// house whose radiators are swapped for pumps so steep that each all but fixes its flow.
fn House.margins(self, plan: Plan) -> Map<Size, F64>? {
  flows = plan.prediction.flows
  var forced = copy self, required = Map<Size, F64>()
  for at, part in @system.parts {
    :radiator(radiator) = part.kind else continue
    if not @is_joined_around(at) or not @has_loop([at], flows, with_pump: true) { return none }

    // Water only circles without a pump by rounding, which can hide a trickle that a pump drives.
    if plan.limit.margin is none and @has_loop([at], flows, with_pump: false) { return none }
    (from, to) = @way_through(at, flows)
    forced.system.parts[at] = Part { from, to, kind: :pump }
    required[at] = @pressure(at, radiator.marks.max(), radiator.need)
  }

  // A system has to have a radiator, and the largest need sets how closely the flows are found.
  // This one is apart from the rest.
  needs = @system.parts.map(part => part.need() else 0.0)
  forced.radiator(998, 999, needs.max() else 0.0, 1.0)

  // Each round moves those pumps' curves to give the need at the pressure that the last one found.
  var left = List.filled(needs.size, 0.0)
  for _ in 0..3 {
    left = predict(forced.system, forced.wide_open(), (at, setting, flow) => {
      if required.has(at) {
        1e9 * (needs[at] - flow) - left[at]
      } else {
        forced.pressure(at, setting, flow)
      }
    }).drops
  }

  Map.of_pairs(required.map((at, loss) => (at, left[at] - loss)))
}

// Checks a plan's limit against README.md, with none of the code that finds it.
fn House.expect_hardest_is_named(self, plan: Plan) {
  var spares = Map<Size, F64>(), fractions = Map<Size, F64>()
  for at, part in @system.parts {
    :radiator(radiator) = part.kind else continue
    required = @pressure(at, radiator.marks.max(), radiator.need)
    spares[at] = plan.prediction.drops[at].abs() - required
    fractions[at] = plan.prediction.drops[at].abs() / required
  }

  named = plan.limit.radiator
  expect plan.limit.spare_pressure == spares[named]
  if @margins(plan) is some(margins) {
    error = 0.01 + 1e-8 * margins[named].abs()
    expect has_margin(plan.limit, margins[named], error) and not plan.limit.circuit.is_empty()
    expect margins.all((_, margin) => margin >= margins[named] - error)
    return
  }

  expect plan.limit.margin is none
  if spares.all((_, spare) => spare >= 0.0) {
    expect spares.all((_, spare) => spare >= spares[named])
  } else {
    expect fractions.all((_, fraction) => fraction >= fractions[named] - 1e-12)
  }
}

// The junctions where a part's water comes in and goes out.
fn House.way_through(self, at: Size, flows: [F64]) -> (Int, Int) {
  part = @system.parts[at]
  if flows[at] > 0.0 { (part.from, part.to) } else { (part.to, part.from) }
}

// The fewest parts in a loop that follows the water through this one, if each carries over `least`.
fn House.shortest_loop(self, radiator: Size, flows: [F64], least: F64) -> Int? {
  if flows[radiator].abs() <= least { return none }
  (inlet, outlet) = @way_through(radiator, flows)
  var reached = Set.of([outlet])
  for size in 1..=flows.size {
    if reached.has(inlet) { return size }
    before = copy reached
    for at, flow in flows {
      (start, end) = @way_through(at, flows)
      if flow.abs() > least and before.has(start) { reached.add(end) }
    }
  }

  none
}

fn House.expect_circuit_follows_water(self, plan: Plan) {
  (circuit, flows) = (plan.limit.circuit, plan.prediction.flows)
  if @shortest_loop(plan.limit.radiator, flows, @system.tolerance) is some(fewest) {
    expect 2 <= circuit.size <= fewest
    expect circuit.all(at => flows[at].abs() > 0.001)
  }

  pump = circuit.first() else return
  expect @system.parts[pump].kind is :pump and flows[pump] > 0.0
  rises = circuit.map(at => -plan.prediction.drops[at] * flows[at].sign())
  expect rises[0] > 0.0 and rises.max() == rises[0]
  expect circuit.has(plan.limit.radiator) and Set.of(circuit).size == circuit.size
  for step, at in circuit {
    next = circuit[(step + 1) % circuit.size]
    expect flows[at] != 0.0 and @way_through(at, flows).1 == @way_through(next, flows).0
  }
}

test "in any layout, the limit is the hardest radiator, and its circuit follows the water" (
  seed: Int,
) {
  house = each(Layout.all).house(seed)
  plan = house.plan()
  house.expect_hardest_is_named(plan)
  house.expect_circuit_follows_water(plan)
}

test "a radiator whose trickle is lost in rounding isn't driven, so there's no margin" {
  house = tangle(each(8_493, 9_376))
  plan = house.plan()
  expect plan.limit.margin is none
  house.expect_hardest_is_named(plan)
}

test "the limit is the same however much of their surplus the valves throttle" (seed: Int) {
  var house = house_with_towel_rail(seed)
  expected = house.limit()
  for edit part in house.system.parts {
    if edit part.kind is :radiator(radiator) {
      radiator.marks = radiator.marks.sorted().last_items(1)
    }
  }

  limit = house.limit()
  expect limit.radiator == expected.radiator
  expect expected.margin is some(margin) and has_margin(limit, margin, 0.05)
}

test "in any layout, a limit that lacks pressure is also named as short" (seed: Int) {
  plan = each(Layout.all).house(seed).plan()
  if plan.limit.spare_pressure < -0.06 {
    expect plan.prediction.shortfalls.any(shortfall => shortfall.part == plan.limit.radiator)
  }
}
