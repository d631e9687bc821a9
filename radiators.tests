import random
import ./curves { BadAnswer }
import ./houses { House, Product, are_near, has_margin, small_house, tangle, terrace, unfairness }

fn one_room(need: F64) -> House {
  var house = House {}
  house.pump(0, 1, 20_000.0)
  house.radiator(1, 0, need, 1.0, [0.5, 1.0])
  house
}

// The marks give this room 100, 125 and 200.
fn room_with_three_marks() -> House {
  var house = House {}
  house.pump(0, 1, 10_000.0)
  house.radiator(1, 0, 95.0, 0.0, [1.0, 1.25, 2.0])
  house
}

test "a reserve opens the valve as far as the target takes, and leaves the margin alone" {
  (reserve, mark) = each((0.0, 1.0), (-0.0, 1.0), (0.05, 1.0), (0.1, 1.25), (1.0, 2.0))
  plan = room_with_three_marks().plan_with_reserve(reserve)
  expect plan.settings == [none, mark] and plan.prediction.flows[1].is_near(100.0 * mark, 0.01)
  expect plan.below_target == [] and has_margin(plan.limit, 7_743.75)
  expect plan.limit.spare_pressure.is_near(7_743.75, 0.01)
}

test "one room's reserve can take the other's valve wider too" {
  (reserve, marks, flows) = each(
    (0.0, [1.0, 1.0], [89.44, 89.44]),
    (0.06, [2.0, 1.0], [160.0, 80.0]),
    (0.1, [2.0, 2.0], [141.42, 141.42]),
  )
  var house = House {}
  house.pump(0, 1, 10_000.0)
  house.pipe(1, 2, 0.0625)
  for need in [85.0, 75.0] { house.radiator(2, 0, need, 0.0, [1.0, 2.0]) }
  plan = house.plan_with_reserve(reserve)
  expect plan.settings == [none, none, marks[0], marks[1]]
  expect are_near(plan.prediction.flows[2..], flows) and plan.below_target == []
  expect plan.limit.radiator == 2 and has_margin(plan.limit, 6_593.75)
}

test "a pump that's too weak for the target gets a plan, whose shortfall and margin go by the need" {
  (added, flow, short, margin): (F64, F64, List<F64>, F64) =
    each((7_200.0, 120.0, [], 2_200.0), (3_200.0, 80.0, [20.0], -1_800.0))
  var house = House {}
  house.pump(0, 1, added)
  house.radiator(1, 0, 100.0, 0.5)
  plan = house.plan_with_reserve(0.25)
  expect plan.prediction.flows[1].is_near(flow, 0.01) and has_margin(plan.limit, margin)
  expect are_near(plan.below_target.map(room => room.missing), [125.0 - flow])
  expect are_near(plan.prediction.shortfalls.map(room => room.missing), short)
}

test "a reserve that isn't from 0 to 1 is refused before the curves are asked anything" {
  expect balance_with_reserve(
    room_with_three_marks().system,
    each(-0.1, 1.5, F64.infinity(), F64.nan(), -5e-324, 1.0 + F64.epsilon()),
    (_, _, _) => panic("nothing should be asked"),
  ) fails Invalid.bad_reserve
}

test "a prediction has the flows and pressures at the given settings" {
  prediction = one_room(120.0).predicted([none, 1.0])
  expect are_near(prediction.flows, [100.0, 100.0])
  expect are_near(prediction.drops, [-20_000.0, 20_000.0])
  expect prediction.shortfalls.map(shortfall => shortfall.part) == [1]
  expect prediction.shortfalls[0].missing.is_near(20.0, 0.01)
}

test "the power is summed over the pumps" {
  var house = one_room(50.0)
  house.pump(5, 6, 900.0)
  house.pipe(6, 5, 1.0)
  expect house.predicted([none, 1.0, none, none]).power.is_near(2_000_000.0 + 27_000.0, 1.0)
}

test "a pump that only resists its flow counts as no power" {
  var house = House {}
  house.pump(0, 1, 10_000.0)
  house.pump(1, 2, 1_000.0, 0.4)
  house.radiator(2, 0, 50.0, 0.7)
  plan = house.plan()
  expect are_near(plan.prediction.flows, [100.0, 100.0, 100.0])
  expect plan.prediction.power.is_near(1_000_000.0, 1.0)
  expect plan.chosen == 0
  expect plan.choices == [
    Choice {
      speeds: [none, none, none],
      power: plan.prediction.power,
      shortfalls: [],
      below_target: [],
    },
  ]
}

test "a pump that's driven backward counts as no power" {
  var house = one_room(50.0)
  house.pump(0, 1, 17_500.0, 1.0)
  prediction = house.predicted([none, 1.0, none])
  expect are_near(prediction.flows, [150.0, 100.0, -50.0])
  expect prediction.power.is_near(3_000_000.0, 1.0)
}

test "a loose tolerance doesn't blur whether a radiator is short" {
  (need, is_short) = each((100.0001, true), (99.9999, false))
  var house = one_room(need)
  house.radiator(1, 0, 137.0, 0.5)
  house.system.tolerance = each(0.01, 1_000.0)
  expect house.predicted([none, 1.0, none]).shortfalls.size == if is_short { 1 } else { 0 }
}

test "a loose tolerance doesn't let the wrong flows pass as solved" {
  var house = fixed_flow_house(1e300)
  house.system.tolerance = 1_000.0
  expect house.predicted([none, none, none]) fails Unsolved(_)
}

test "the loosest tolerance doesn't get a shut bypass blamed for an impossible answer" {
  var house = one_room(50.0)
  house.pipe(1, 0, 1.0, 30_000.0)
  house.system.tolerance = F64.max_value()
  expect are_near(house.predicted([none, 1.0, none]).flows, [100.0, 100.0, 0.0])
}

test "however loose the tolerance is, the plan is the same" (seed: Int) {
  var house = each(steady_house(seed), tangle(seed))
  house.system.tolerance = 1.0
  expected = house.plan()
  house.system.tolerance = each(1e3, 1e150, F64.max_value())
  expect house.plan() == expected
}

test "a radiator in a dead end, or in a loop with no pump, is short by its whole need" {
  var house = one_room(50.0)
  for (from, to) in [(1, 7), (8, 9), (9, 8)] { house.radiator(from, to, 60.0, 1.0, [0.5, 1.0]) }
  shortfalls = house.plan().prediction.shortfalls
  expect shortfalls.map(shortfall => (shortfall.part, shortfall.missing))
    == [(2, 60.0), (3, 60.0), (4, 60.0)]
}

test "a mistake in the input is refused" {
  expect one_room(0.0).predicted([none, 1.0]) fails Invalid.bad_need(1)
  expect one_room(0.0).plan() fails Invalid.bad_need(1)
  expect one_room(50.0).predicted([none, 0.7]) fails Invalid.no_such_setting(1)
}

test "a pump that nothing resists is unsolved" {
  var house = one_room(50.0)
  house.pipe(1, 0, 0.0)
  expect house.predicted([none, 1.0, none]) fails Unsolved.off_curve(_)
}

test "a curve that rises with every question is unsolved" {
  var added = 20_000.0
  expect predict(one_room(50.0).system, [none, 1.0], (part, _, flow) => {
    added += 1_000.0
    if part == 0 { added } else { flow * flow }
  }) fails Unsolved.off_curve(_)
}

// Checks a prediction against the two laws of a pipe network, with none of the library's code.
fn House.expect_laws_hold(self, settings: [F64?], prediction: Prediction) {
  parts = @system.parts
  var inflows = Map<Int, F64>(), pressures = Map<Int, F64>()
  for at, part in parts {
    inflows.get_or_insert(part.from, 0.0) -= prediction.flows[at]
    inflows.get_or_insert(part.to, 0.0) += prediction.flows[at]
    least = @signed_drop(at, settings[at], prediction.flows[at] - @system.tolerance)
    most = @signed_drop(at, settings[at], prediction.flows[at] + @system.tolerance)
    expect least - 0.06 <= prediction.drops[at] <= most + 0.06
  }

  expect inflows.all((_, inflow) => inflow.abs() <= @system.tolerance)

  // Each junction has one pressure, by whichever route it's reached.
  for start in parts {
    _ = pressures.get_or_insert(start.from, 0.0)
    for _ in parts {
      for at, part in parts {
        drop = prediction.drops[at]
        if pressures.get(part.to) is some(low) {
          _ = pressures.get_or_insert(part.from, low + drop)
        }

        high = pressures.get(part.from) else continue
        expect pressures.get_or_insert(part.to, high - drop).is_near(high - drop, 0.06)
      }
    }
  }
}

fn House.signed_drop(self, part: Size, setting: F64?, flow: F64) -> F64 {
  if @system.parts[part].kind is not :pump { return flow.sign() * @pressure(part, setting, flow) }
  -@products[part].at_rest - @products[part].resistance * flow * flow.abs()
}

test "any tangle of pipes is solved" (seed: Int) {
  house = tangle(seed)
  house.expect_laws_hold(house.wide_open(), house.predicted(house.wide_open()))
}

test "a plan's flows are the ones that its settings give" (seed: Int) {
  house = tangle(seed)
  plan = house.plan()
  house.expect_laws_hold(plan.settings, plan.prediction)
  expect are_near(plan.prediction.flows, house.predicted(plan.settings).flows, 0.02)
}

test "a plan is never less fair than opening every valve" (seed: Int) {
  house = tangle(seed)
  wide_open = house.predicted(house.wide_open())
  expect unfairness(house.shares(house.plan().prediction.flows))
    <= unfairness(house.shares(wide_open.flows)) + 1e-4
}

// A small house with a bypass valve, whose pump holds its pressure at any flow.
fn steady_house(seed: Int) -> House {
  var house = small_house(seed, false)
  house.products[0].resistance = 0.0
  house.pipe(2, -2, 0.5, 5_000.0)
  house
}

test "a constant-pressure pump and a bypass are solved to a ten-millionth of a litre an hour" {
  var house = steady_house(each(2, 21, 28))
  house.system.tolerance = 1e-7
  plan = house.plan()
  house.expect_laws_hold(plan.settings, plan.prediction)
}

test "any tolerance that the arithmetic can meet is met" (seed: Int) {
  var house = each(steady_house(seed), small_house(seed, true), tangle(seed))
  total = house.predicted(house.wide_open()).flows.sum(flow => flow.abs())
  house.system.tolerance = max(total, 1.0) * each(1e-6, 1e-9, 1e-11)
  house.expect_laws_hold(house.wide_open(), house.predicted(house.wide_open()))
  plan = house.plan()
  house.expect_laws_hold(plan.settings, plan.prediction)
}

// Rounding makes each curve a staircase, which is flat almost everywhere.
fn House.balanced_in_steps(self, step: F64) -> Plan { House { ..self, pressure_step: step }.plan() }

test "product data in whole pascals is solved, though every part of a loop is on a flat step" {
  expect tangle(each(17, 88, 112)).balanced_in_steps(1.0) succeeds
}

test "any tangle of pipes is solved, however its data is rounded" (seed: Int) {
  var house = tangle(seed)
  house.system.tolerance = each(0.01, 1.0)
  expect house.balanced_in_steps(each(0.01, 0.1, 1.0, 10.0, 100.0)) succeeds
}

// The pump's curve is so steep that it gives 300 litres an hour against any ordinary pressure.
fn fixed_flow_house(at_rest: F64) -> House {
  var house = House {}
  house.pump(0, 1, at_rest, at_rest / 90_000.0)
  house.radiator(1, 0, 120.0, 1.0)
  house.radiator(1, 0, 120.0, 0.25)
  house
}

test "a fixed flow is shared by the radiators' resistances, however steep the pump's curve is" {
  prediction = fixed_flow_house(each(1e9, 1e12, 1e15, 1e18, 1e30)).predicted([none, none, none])
  expect are_near(prediction.flows, [300.0, 100.0, 200.0])
  expect prediction.shortfalls.map(shortfall => shortfall.part) == [1]
}

test "a pump that's too steep for the arithmetic is unsolved" {
  expect fixed_flow_house(1e300).predicted([none, none, none]) fails Unsolved(_)
}

test "a short-circuited pump runs at its full flow, and leaves every room short" (seed: Int) {
  var house = small_house(each(seed, -332_521, 65_284), false)
  house.products[0].resistance -= 0.001
  house.pipe(1, 99, 0.0)
  house.pipe(99, -1, each(0.0, 1e-20, 1e-16, 1e-13))
  prediction = house.plan().prediction
  pump = house.products[0]
  expect prediction.flows[0].is_near((-pump.at_rest / pump.resistance).sqrt(), 0.01)
  expect prediction.shortfalls.size == 4
    and house.shares(prediction.flows).all(share => share < 1e-3)
}

test "a steeper pump through the same working point gives the same flows" (seed: Int) {
  var house = small_house(seed, each(false, true))
  expected = house.predicted(house.wide_open())
  (flow, added) = (expected.flows[0], -expected.drops[0])
  at_rest = each(1e6, 1e9, 1e12, 1e15, 1e18)
  house.products[0] = Product { at_rest, resistance: (added - at_rest) / (flow * flow) }
  expect are_near(house.predicted(house.wide_open()).flows, expected.flows)
}

test "a room that needs next to nothing doesn't upset the others" {
  var house = terrace(3, 20_000.0)
  house.radiator(2, -1, each(1e-6, 1e-12, 1e-300), 0.02, [0.16, 2.8])
  plan = house.plan()
  house.expect_laws_hold(plan.settings, plan.prediction)
  expect plan.settings[10] == 0.16 and plan.prediction.shortfalls.is_empty()
}

// Answers as a C caller would that indexes its tables by the question, and so can't take any other.
fn House.looked_up(self, part: Size, setting: F64?, flow: F64) -> F64 {
  kind = @system.parts[part].kind
  marks = if kind is :radiator(radiator) { radiator.marks } else { [] }
  expect if setting is some(mark) { marks.has(mark) } else { marks.is_empty() }
  expect flow.is_finite() and (flow > 0.0 or (flow == 0.0 and kind is :pump))
  @pressure(part, setting, flow)
}

test "the curves are only asked about a part's own settings, at a flow that it can have" (
  seed: Int,
) {
  var house = tangle(seed)
  house.radiator(0, 1, 50.0, 1.0)
  plan = balance(house.system, (part, setting, flow) => house.looked_up(part, setting, flow))
  _ = predict(
    house.system,
    plan.settings,
    (part, setting, flow) => house.looked_up(part, setting, flow),
  )
}

test "one impossible answer at any stage is reported as it was given" (seed: Int) {
  house = terrace(3, each(3_000.0, 20_000.0))
  var questions = List<(Size, F64?, F64)>()
  _ = balance(house.system, (part, setting, flow) => {
    questions.push((part, setting, flow))
    house.pressure(part, setting, flow)
  })

  var rng = random.new(seed), asked = 0
  spoiled = each(0, rng.below(questions.size), questions.size - 1)
  (part, setting, flow) = questions[spoiled]
  bad = BadAnswer { part, setting, flow, pressure: if part == 0 { F64.infinity() } else { -1.0 } }
  expect balance(house.system, (at, mark, rate) => {
    asked += 1
    if asked - 1 == spoiled { bad.pressure } else { house.pressure(at, mark, rate) }
  }) fails Unsolved.bad_answer(bad)
}

test "if one of the settings that are tried can't be solved, the whole result is unsolved" {
  // The first mark leaves the room short, and at the second nothing resists the pump.
  system = one_room(120.0).system
  expect balance(system, (part, setting, flow) => {
    if part == 0 { 20_000.0 } else if setting == 0.5 { 5.0 * flow * flow } else { 0.0 }
  }) fails Unsolved.off_curve(_)
}

const extremes: List<F64> = [5e-324, 1e-300, 1e-9, 1.0, 1e9, 1e300, F64.max_value()]

fn vast_room_with_reserve(marks: [F64], reserve: F64) -> Plan {
  var house = House {}
  house.pump(0, 1, 10_000.0)
  house.radiator(1, 0, 1e308, 1.0, marks)
  house.system.tolerance = F64.max_value()
  balance_with_reserve(house.system, reserve, (part, _, flow) => {
    expect flow.is_finite()
    if part == 0 { 10_000.0 - flow * 1e-300 } else { flow * 1e-300 }
  })
}

test "a target that's too large for a double is infinite, and no valve can be set for it" {
  expect vast_room_with_reserve([], 1.0).below_target == [Gap { part: 1, missing: F64.infinity() }]
  expect vast_room_with_reserve([1.0, 2.0], 0.5) succeeds
  expect vast_room_with_reserve([1.0, 2.0], 1.0) fails Unsolved.off_curve(1)
}

test "extreme numbers get an answer or an explanation, and the curves get only sane questions" {
  // At a tolerance that can't be met, each of hundreds of passes takes all of its steps.
  set_time_limit(120s)
  var house = House {}
  house.system.tolerance = each(extremes)
  house.pump(Int.min_value(), Int.max_value(), each(extremes), 0.0)
  (need, resistance) = (each(extremes), each(0.0, 1e-300, 1.0, 1e300))
  for _ in 0..2 {
    house.radiator(Int.max_value(), Int.min_value(), need, resistance, [0.5, 1.0])
  }

  plan = balance(house.system, (part, setting, flow) => {
    expect flow.is_finite() and (flow > 0.0 or (flow == 0.0 and part == 0))
    house.pressure(part, setting, flow)
  }) catch Unsolved(_) {
    return
  }

  expect plan.prediction.flows.all(flow => flow.is_finite())
  expect plan.prediction.drops.all(drop => drop.is_finite())
}

test "curves that answer at random can't cause a crash" (seed: Int, answers: List<F64>) {
  var rng = random.new(seed)
  _ = balance(
    tangle(seed).system,
    (_, _, _) => (rng.choice(answers) else 0.0).abs(),
  ) catch Unsolved(_) {}
}

test explain_unsolved {
  :unbalanced_junction(-3) => "the flows don't balance at junction -3"
  :off_curve(4)            => "the flows don't agree with the curve of part 4"
  :unbalanced_loop(5)      => "the pressures don't add up to zero around a loop through part 5"
}

test "a bad answer is explained with its part, its pressure and its flow" {
  bad = BadAnswer { part: 2, setting: none, flow: 7.5, pressure: -1.0 }
  expect explain_unsolved(:bad_answer(bad)) == "part 2 can't have a pressure of -1 at a flow of 7.5"
}

test explain_invalid {
  :bad_tolerance       => "the tolerance has to be a finite number above zero"
  :no_pump             => "the system has no pump"
  :no_radiator         => "the system has no radiator"
  :joined_to_itself(1) => "part 1 starts and ends at the same junction"
  :bad_need(2)         => "part 2 has to need a finite flow above zero"
  :bad_mark(3)         => "part 3 has a mark that isn't a finite number"
  :wrong_setting_count => "there has to be one setting for each part"
  :no_such_setting(4)  => "part 4 doesn't have the setting that it was given"
  :bad_speed(5)        => "part 5 has a speed that isn't a finite number"
  :too_many_choices    => "can't balance more than 100 choices of the pumps' speeds"
  :bad_reserve         => "the reserve has to be a number from 0 to 1"
}
