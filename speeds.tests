import random
import ./curves { BadAnswer, Unsolved }
import ./houses {
  House, Product, Speed, ValveKind, are_near, cross_connected_house, has_margin, small_house,
  tangle, unfairness,
}
import ./radiators { Plan, balance, balance_with_reserve }
import ./prediction { Prediction }

fn listed(small: F64, large: F64) -> List<Shortfall> {
  [Shortfall { part: 0, missing: small }, Shortfall { part: 1, missing: large }].filter(
    room => room.missing > 0.0
  )
}

// Each choice is given as its power, and what's missing from rooms that need 100 and 1,000. That's
// negative for a room that gets more.
fn best_of(figures: [(F64, F64, F64)], reserve: F64 = 0.0) -> Size {
  var house = House {}
  house.radiator(1, 0, 100.0, 1.0)
  house.radiator(1, 0, 1_000.0, 1.0)
  choices = figures.map(((power, small, large)) => {
    Choice {
      speeds: [],
      power,
      shortfalls: listed(small, large),
      below_target: listed(small + 100.0 * reserve, large + 1_000.0 * reserve),
    }
  })

  find_best(house.system.parts, choices)
}

test "of the choices that leave no room short, the one with the least power is taken" {
  expect best_of([(9.0, 0.0, 0.0), (1.0, 20.0, 0.0), (5.0, 0.0, 0.0), (7.0, 0.0, 0.0)]) == 2
}

test "no saving of power excuses the least shortfall, if another choice has none" {
  expect best_of([(1.0, each(1e-9, 1e-300), 0.0), (1e9, 0.0, 0.0)]) == 1
}

test "shortfalls are compared by their squares, each as a fraction of its need" {
  expect best_of([(1.0, 20.0, 0.0), (2.0, 0.0, 100.0)]) == 1
  expect best_of([(1.0, 30.0, 0.0), (2.0, 20.0, 200.0)]) == 1
}

test "a shortage that's within a millionth of the least is as good" {
  (missing, best) = each((0.99, 0), (1.01, 1))
  expect best_of([(1.0, 100.0, missing), (2.0, 100.0, 0.0)]) == best
}

test "powers within a millionth of the least are equal, and the first of equals is taken" {
  (scale, missing) = (each(1e-9, 1.0, 1e9), each(0.0, 50.0))
  (ratio, best) = each((1.0, 0), (1.00000099, 0), (1.00000101, 1))
  expect best_of([(scale * ratio, missing, 0.0), (scale, missing, 0.0)]) == best
}

test "equals are measured from the least, and not from each other" {
  expect best_of([(1.0000016, 0.0, 0.0), (1.0000008, 0.0, 0.0), (1.0, 0.0, 0.0)]) == 1
  expect best_of([(3.0, 100.0, 0.0), (2.0, 100.0, 0.9), (1.0, 100.0, 1.2)]) == 1
}

test "powers of zero are equal, and so are those that overflow" {
  power = each(0.0, F64.infinity())
  expect best_of([(power, 1.0, 0.0), (power, 0.0, 0.0), (power, 0.0, 0.0)]) == 1
}

test "of the choices that reach every target, the one with the least power is taken" {
  expect best_of([(9.0, -60.0, -600.0), (1.0, -49.9999, -500.0), (5.0, -50.0, -500.0)], 0.5) == 2
}

test "if none reaches every target, the nearest is taken, to within a millionth" {
  (large, best) = each((-499.01, 0), (-498.99, 1))
  expect best_of([(1.0, 0.0, large), (2.0, 0.0, -500.0)], 0.5) == best
}

test "a choice that's nearer to the targets isn't taken if it serves the needs worse" {
  expect best_of([(1.0, each(1e-9, 5.0), -500.0), (2.0, 0.0, 0.0)], 0.5) == 1
  expect best_of([(1.0, 11.0, -500.0), (2.0, 10.0, 0.0)], 0.5) == 1
}

test "a room that no speed can help doesn't cost the other its reserve, or turn the pump up" {
  expect best_of([(1.0, 100.0, 0.0), (3.0, 100.0, -900.0), (2.0, 100.0, -500.0)], 0.5) == 2
}

fn Choice.is_short_by(self, missing: [F64]) -> Bool {
  are_near(@shortfalls.map(shortfall => shortfall.missing), missing)
}

const three_speeds: List<(F64, F64)> = [(1.0, 3_200.0), (2.0, 7_200.0), (3.0, 12_800.0)]

// The three speeds give this room 80, 120 and 160.
fn one_room(speeds: [(F64, F64)] = three_speeds, need: F64 = 100.0) -> House {
  var house = House {}
  house.pump_with_speeds(0, 1, speeds)
  house.radiator(1, 0, need, 0.5)
  house
}

test "the plan has the speed that's enough, and lists what each would do" {
  plan = one_room().plan()
  expect plan.settings == [2.0, none] and plan.chosen == 1
  expect are_near(plan.prediction.flows, [120.0, 120.0]) and plan.limit.circuit == [0, 1]
  expect has_margin(plan.limit, 2_200.0)
  expect plan.choices.map(choice => choice.speeds) == [[1.0, none], [2.0, none], [3.0, none]]
  expect are_near(
    plan.choices.map(choice => choice.power),
    [256_000.0, 864_000.0, 2_048_000.0],
    1.0,
  )
  expect plan.choices.map(choice => choice.shortfalls.size) == [1, 0, 0]
  expect plan.choices[0].is_short_by([20.0])
}

test "a reserve can cost a higher speed, and each choice lists what's below target" {
  expect one_room().plan_with_reserve(0.1).settings == [2.0, none]

  plan = one_room().plan_with_reserve(0.25)
  expect plan.settings == [3.0, none] and plan.below_target == []
  expect are_near(plan.prediction.flows, [160.0, 160.0])
  expect plan.prediction.power.is_near(2_048_000.0, 1.0)
  expect has_margin(plan.limit, 7_800.0)
  expect plan.choices.map(choice => choice.below_target.size) == [1, 1, 0]
  expect are_near(plan.choices[..2].map(choice => choice.below_target[0].missing), [45.0, 5.0])
  expect plan.choices.map(choice => choice.shortfalls.size) == [1, 0, 0]
  expect plan.choices[0].is_short_by([20.0])
}

test "a reserve that no speed reaches takes the speed that comes nearest" {
  plan = one_room().plan_with_reserve(1.0)
  expect plan.settings == [3.0, none] and plan.prediction.shortfalls == []
  expect are_near(plan.below_target.map(room => room.missing), [40.0])
}

test "the order of the speeds, and repeats among them, make no difference" {
  expect one_room([2, 0, 1, 1].map(at => three_speeds[at])).plan() == one_room().plan()
  expect one_room([(0.0, 7_200.0), (-0.0, 7_200.0)]).plan().choices.size == 1
}

test "a prediction is at the speed that it's given" {
  prediction = one_room().predicted([3.0, none])
  expect are_near(prediction.flows, [160.0, 160.0]) and prediction.power.is_near(2_048_000.0, 1.0)
}

test "if no speed is enough, the strongest is taken, whatever its number" {
  plan = one_room([(1.0, 12_800.0), (2.0, 7_200.0), (3.0, 3_200.0)], 200.0).plan()
  expect plan.settings == [1.0, none] and plan.choices[plan.chosen].is_short_by([40.0])
  expect plan.prediction.shortfalls == plan.choices[plan.chosen].shortfalls
  expect has_margin(plan.limit, -7_200.0)
}

test "a room that no speed can help doesn't turn the pump up" {
  var house = one_room()
  house.radiator(1, 7, 50.0, 0.1)
  plan = house.plan()
  expect plan.settings == [2.0, none, none]
  expect plan.prediction.shortfalls == [Shortfall { part: 2, missing: 50.0 }]
}

test "a stronger speed is taken if it allows a tighter mark that saves power" {
  var house = House {}
  house.pump_with_speeds(0, 1, [(1.0, 8_000.0), (2.0, 10_000.0)])
  house.radiator(1, 0, 95.0, 0.0, [1.0, 2.0])
  plan = balance(house.system, (part, setting, flow) => {
    if part == 0 { return house.pressure(part, setting, flow) }
    flow * flow * if setting == 1.0 { 1.0 } else { 0.2 }
  })

  expect plan.settings == [2.0, 1.0] and are_near(plan.prediction.flows, [100.0, 100.0])
  expect are_near(plan.choices.map(choice => choice.power), [1_600_000.0, 1_000_000.0], 1.0)
}

// Pumps in series, which are the first parts, and a room that needs 5,000 across it.
fn pumps_in_series(count: Size, speeds: [(F64, F64)]) -> House {
  var house = House {}
  for at in 0..count { house.pump_with_speeds(at, at + 1, speeds) }
  house.radiator(count, 0, 100.0, 0.5)
  house
}

test "of equal choices, the one with the lowest number for the first pump is taken" {
  plan = pumps_in_series(2, [(1.0, 2_000.0), (2.0, 4_000.0)]).plan()
  expect plan.choices.map(choice => choice.speeds)
    == [[1.0, 1.0, none], [1.0, 2.0, none], [2.0, 1.0, none], [2.0, 2.0, none]]
  expect plan.choices[0].is_short_by([10.56])
  expect plan.settings == [1.0, 2.0, none] and plan.chosen == 1
  expect plan.prediction.flows[2].is_near(109.54, 0.01)
  expect plan.prediction.power.is_near(657_267.0, 1.0)
}

test "a pump with an empty list of speeds is an ordinary pump" {
  var house = House {}
  house.pump(0, 1, 7_200.0)
  house.radiator(1, 0, 100.0, 0.5)
  expected = house.plan()
  house.system.parts[0].kind = :pump_with_speeds([])
  expect house.plan() == expected and house.predicted([none, none]) == expected.prediction
  expect house.predicted([1.0, none]) fails Invalid.no_such_setting(0)
}

test "a prediction is refused unless the pump has one of its speeds" {
  setting: F64? = each(none, 2.5, F64.nan())
  expect one_room().predicted([setting, none]) fails Invalid.no_such_setting(0)
}

test "a speed that isn't finite is refused, naming the pump" {
  var house = one_room()
  bad = each(F64.infinity(), -F64.infinity(), F64.nan())
  house.pump_with_speeds(0, 1, [(1.0, 100.0), (bad, 200.0)])
  expect house.plan() fails Invalid.bad_speed(2)
  expect house.predicted([1.0, none, 1.0]) fails Invalid.bad_speed(2)
}

test "an impossible answer at a speed that wouldn't be taken fails the call" {
  // Speed 1 gives a flow of 80, so it's only asked about 100 at the needed flows.
  (spoiled, above) = each((3.0, -1.0), (1.0, 99.0))
  house = one_room()
  expect balance(house.system, (part, setting, flow) => {
    if setting == spoiled and flow > above {
      F64.nan()
    } else {
      house.pressure(part, setting, flow)
    }
  }) fails Unsolved.bad_answer(BadAnswer { part: 0, setting: some(spoiled), .. })
}

test "a speed whose flows can't be solved fails the call" {
  expect one_room(three_speeds + [(4.0, 1e300)]).plan() fails Unsolved.off_curve(_)
}

fn numbered_speeds(count: Size) -> List<(F64, F64)> {
  List.filled_by(count, at => (F64(at + 1), 300.0 * F64(at + 1)))
}

test "a hundred choices are balanced, however often their speeds are repeated" {
  (pumps, count) = each((2, 10), (1, 100))
  speeds = numbered_speeds(count)
  expect pumps_in_series(pumps, each(speeds, speeds + speeds)).plan().choices.size == 100
}

test "more choices are refused before the curves are asked anything, but can be predicted" {
  (pumps, count) = each((1, 101), (70, 2), (2, 11))
  house = pumps_in_series(pumps, numbered_speeds(count))
  expect balance(
    house.system,
    (_, _, _) => panic("nothing should be asked"),
  ) fails Invalid.too_many_choices
  prediction = house.predicted(List<F64?>.filled(pumps, 2.0) + [none])
  expect prediction.flows[pumps].is_near((1_200.0 * F64(pumps)).sqrt(), 0.01)
}

test "a mistake in the system is reported before a bad reserve, and that before too many choices" {
  (need, reserve, mistake): (F64, F64, Invalid) =
    each((0.0, 2.0, :bad_need(1)), (100.0, 2.0, :bad_reserve), (100.0, 0.1, :too_many_choices))
  var house = House { valves: :sample }
  house.pump_with_speeds(0, 1, numbered_speeds(101))
  house.room(1, 0, need)
  expect balance_with_reserve(
    house.system,
    reserve,
    (_, _, _) => panic("nothing should be asked"),
  ) fails Invalid(mistake)
}

// Gives the first two pumps up to three speeds each, whose curves may cross or be the same.
fn House.with_random_speeds(self, seed: Int) -> House {
  var rng = random.new(seed +% 1), house = copy self
  pumps = List<Size>.filled_by(@products.size, at => at).filter(at => @system.parts[at].is_pump())
  for part in pumps.first_items(2) {
    numbers = rng.sample([-4.0, 0.0, 1.0, 2.5, 10.0], 1 + rng.below(3))
    house.system.parts[part].kind = :pump_with_speeds(numbers + [numbers[0]])
    for number in numbers {
      var product = @products[part]
      if rng.below(3) > 0 {
        product.at_rest *= 0.2 + 3.0 * rng.float()
        product.resistance *= 0.2 + 3.0 * rng.float()
      }

      house.speeds.push(Speed { part, number, product })
    }
  }

  house
}

// Every choice of speeds, each with the house that has ordinary pumps fixed at those.
fn House.fixed_every_way(self) -> List<(List<F64?>, House)> {
  pump = @system.parts.find_where(part => part.kind is :pump_with_speeds(_))
    else return [(List<F64?>.filled(@products.size, none), copy self)]
  var ways = List<(List<F64?>, House)>()
  for speed in @speeds.filter(speed => speed.part == pump).sorted_by(speed => speed.number) {
    var fixed = copy self
    fixed.system.parts[pump].kind = :pump
    fixed.products[pump] = speed.product
    var rest = fixed.fixed_every_way()
    for edit way in rest { way.0[pump] = speed.number }
    ways.append(rest)
  }

  ways
}

fn House.power_of(self, prediction: Prediction) -> F64 {
  var power = 0.0
  for at, part in @system.parts {
    if part.kind is :pump {
      power += max(0.0, -prediction.drops[at] * prediction.flows[at])
    }
  }

  power
}

// The plan that README.md describes, found by fixing the pumps each way and comparing the sheets.
fn House.plan_by_hand(self) -> Plan {
  var plans = List<Plan>(), choices = List<Choice>()
  for (speeds, fixed) in @fixed_every_way() {
    var plan = fixed.plan()
    plan.settings = List.filled_by(speeds.size, at => speeds[at] else plan.settings[at])
    plan.chosen = plans.size
    power = fixed.power_of(plan.prediction)
    shortfalls = plan.prediction.shortfalls
    choices.push(Choice { speeds, power, shortfalls, below_target: shortfalls })
    plans.push(plan)
  }

  if plans.any(plan => plan.prediction.shortfalls.is_empty()) {
    plans.retain(plan => plan.prediction.shortfalls.is_empty())
  }

  shortages = plans.map(plan => unfairness(@shares(plan.prediction.flows)))
  plans.retain(plan => {
    shortages.all(other => unfairness(@shares(plan.prediction.flows)) - other <= 0.000001)
  })

  powers = plans.map(plan => plan.prediction.power)
  plans.retain(plan => powers.all(other => plan.prediction.power - other <= other / 1_000_000.0))
  Plan { ..plans[0], choices }
}

// The houses' curves panic if they're asked about a speed that the pump doesn't have.
test "in any layout, the plan is the one that balancing each choice by hand would give" (
  seed: Int,
) {
  var house = each(small_house(seed, false), cross_connected_house(seed), tangle(seed))
  house = house.with_random_speeds(seed)
  expect house.plan() == house.plan_by_hand()
}

test "the same goes for flow limiters, and for a house with a room that nothing can help" (
  seed: Int,
) {
  var house = small_house(seed, true).with_random_speeds(seed)
  if each(true, false) {
    house.valves = ValveKind.limiter
  } else {
    house.radiator(2, 99, 50.0, 1.0)
  }

  expect house.plan() == house.plan_by_hand()
}

test "a prediction at a plan's speeds and settings has the plan's flows" (seed: Int) {
  house = cross_connected_house(seed).with_random_speeds(seed)
  plan = house.plan()
  expect are_near(house.predicted(plan.settings).flows, plan.prediction.flows, 0.02)
}

test "where raising the needs by hand suits every room, a reserve gets those speeds and settings" (
  seed: Int,
) {
  house = each(small_house(seed, false), cross_connected_house(seed)).with_random_speeds(seed)
  reserve = each(0.1, 0.6)
  (plan, by_hand) = (house.plan_with_reserve(reserve), house.with_needs_raised(reserve).plan())
  if by_hand.prediction.shortfalls.is_empty() {
    expect plan.settings == by_hand.settings and plan.below_target == []
  }
}

test "at any speeds, a reserve leaves the needs no worse met, and lists what's below target" (
  seed: Int,
) {
  house = each(small_house(seed, false), cross_connected_house(seed)).with_random_speeds(seed)
  reserve = each(0.1, 1.0)
  (plan, plain) = (house.plan_with_reserve(reserve), house.plan().prediction)
  if plain.shortfalls.is_empty() { expect plan.prediction.shortfalls == [] }

  // The valves and the speeds are each allowed a millionth.
  expect unfairness(house.shares(plan.prediction.flows))
    <= unfairness(house.shares(plain.flows)) + 2e-6

  var below = List<Shortfall>()
  for at, part in house.with_needs_raised(reserve).system.parts {
    missing = (part.need() else continue) - plan.prediction.flows[at].abs()
    if missing > 0.0 { below.push(Shortfall { part: at, missing }) }
  }

  expect plan.below_target == below and plan.choices[plan.chosen].below_target == below
}
