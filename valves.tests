import ./houses { House, small_house, terrace, unfairness, valve_marks }

fn House.chosen(self) -> Trial {
  choose_settings(@system, (part, setting, flow) => @pressure(part, setting, flow))
}

fn House.flows_at(self, settings: [F64?]) -> List<F64> {
  var solver = Solver.new(@system, (part, setting, flow) => @pressure(part, setting, flow))
  predict_with(
    edit solver,
    @system,
    settings,
    (part, setting, flow) => @pressure(part, setting, flow),
  ).flows
}

test "the near radiator is held back until the far one gets its flow" {
  house = terrace(6, 20_000.0)
  before = house.shares(house.flows_at(house.wide_open()))
  expect before[0].is_near(2.893, 0.001) and before[5].is_near(0.743, 0.001)

  after = house.shares(house.chosen().prediction.flows)
  expect after.all(share => 1.0 <= share < 1.5)
}

test "a weak pump's shortage is shared" {
  house = terrace(6, 7_000.0)
  expect house.shares(house.flows_at(house.wide_open()))[5].is_near(0.440, 0.001)
  expect house.shares(house.chosen().prediction.flows).all(share => share > 0.6)
}

test "a blocked or unconnected radiator doesn't chill the other rooms" {
  var house = terrace(6, 25_000.0)
  house.radiator(7, each(-6, 99), 80.0, 50.0, valve_marks)
  shares = house.shares(house.chosen().prediction.flows)
  expect shares[..6].all(share => share > 0.95) and shares[6] < 0.25
}

test "the order of the marks, and repeats among them, make no difference" {
  marks = [2.8, 0.36, 1.2, 0.16, 0.8, 0.36, 1.9, 0.24, 0.54]
  expect terrace(6, 20_000.0, marks).chosen().settings == terrace(6, 20_000.0).chosen().settings
}

test "a valve may be numbered with its widest mark lowest" {
  house = terrace(6, 20_000.0, valve_marks.map(mark => -mark))
  expected = terrace(6, 20_000.0).chosen().settings.map(setting => setting.map(mark => -mark))
  expect house.chosen().settings == expected
}

test "a radiator with no marks is left alone, and named if it's short" {
  trial = terrace(6, 20_000.0, []).chosen()
  expect trial.settings.all(setting => setting is none)
  expect trial.prediction.shortfalls.any(shortfall => shortfall.part == 18)
}

fn House.every_choice(self) -> List<List<F64?>> {
  var choices: List<List<F64?>> = [[]]
  for part in @system.parts {
    var options: List<F64?> = [none]
    if part.kind is :radiator(radiator) { options = radiator.marks.map(mark => some(mark)) }
    choices = choices.flat_map(choice => options.map(option => choice + [option]))
  }

  choices
}

test "if any settings suit every room in a two-pipe system, it finds the tightest that do" (
  seed: Int,
) {
  house = small_house(seed, false)
  trial = house.chosen()
  for choice in house.every_choice() {
    if house.shares(house.flows_at(choice)).any(share => share < 1.0) { continue }
    expect trial.prediction.shortfalls.is_empty()
    expect every at in 0..choice.size { (trial.settings[at] else 0.0) <= (choice[at] else 0.0) }
  }
}

test "in sixty small houses, it comes close to the fairest of all settings" {
  house = small_house(each(0..30), each(false, true))
  fairest =
    house.every_choice().map(choice => unfairness(house.shares(house.flows_at(choice)))).min()
  chosen = unfairness(house.shares(house.chosen().prediction.flows))
  expect fairest is some(least) and chosen.sqrt() <= least.sqrt() + 0.03
}
