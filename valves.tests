import ./heating { Radiator }
import ./houses {
  House, cross_connected_house, kinds_with_any_marks, small_house, tangle, terrace, unfairness,
  valve_marks,
}
import ./targets { Shortfall }

// Moving single valves could hide a fault in the sweep or the estimates, which are all that a large
// building gets.
const as_if_large = Thresholds { max_unestimated: 0, max_tried_singly: 0 }
const with_and_without_moves: List<Thresholds> = [Thresholds {}, as_if_large]

fn House.chosen(self, thresholds: Thresholds = Thresholds {}, reserve: F64 = 0.0) -> Trial {
  speeds = List<F64?>.filled(@system.parts.size, none)
  choose_settings(
    @system,
    speeds,
    reserve,
    (part, setting, flow) => @pressure(part, setting, flow),
    thresholds,
  )
}

fn House.flows_at(self, settings: [F64?]) -> List<F64> { @predicted(settings).flows }

test "the near radiator is held back until the far one gets its flow" {
  house = terrace(6, 20_000.0)
  before = house.shares(house.flows_at(house.wide_open()))
  expect before[0].is_near(2.893, 0.001) and before[5].is_near(0.743, 0.001)

  after = house.shares(house.chosen(each(with_and_without_moves)).prediction.flows)
  expect after.all(share => 1.0 <= share < 1.5)
}

test "a weak pump's shortage is shared" {
  house = terrace(6, 7_000.0)
  expect house.shares(house.flows_at(house.wide_open()))[5].is_near(0.440, 0.001)
  trial = house.chosen(each(with_and_without_moves))
  expect house.shares(trial.prediction.flows).all(share => share > 0.6)
}

test "a blocked or unconnected radiator doesn't chill the other rooms" {
  var house = terrace(6, 25_000.0)
  house.radiator(7, each(-6, 99), 80.0, 50.0, valve_marks)
  shares = house.shares(house.chosen(each(with_and_without_moves)).prediction.flows)
  expect shares[..6].all(share => share > 0.95) and shares[6] < 0.25
}

test "the order of the marks, and repeats among them, make no difference" {
  marks = [2.8, 0.36, 1.2, 0.16, 0.8, 0.36, 1.9, 0.24, 0.54]
  expect terrace(6, 20_000.0, marks).chosen().settings == terrace(6, 20_000.0).chosen().settings
}

test "in any layout and with any valves, listing the marks backward changes nothing" (seed: Int) {
  var house = each(small_house(seed, false), small_house(seed, true), cross_connected_house(seed))
  house.valves = each(kinds_with_any_marks)
  expected = house.chosen().settings
  for edit part in house.system.parts {
    if edit part.kind is :radiator(radiator) { radiator.marks.reverse() }
  }

  expect house.chosen().settings == expected
}

test "a valve may be numbered with its widest mark lowest" {
  house = terrace(6, 20_000.0, valve_marks.map(mark => -mark))
  expected = terrace(6, 20_000.0).chosen().settings.map(setting => setting.map(mark => -mark))
  expect house.chosen().settings == expected
}

test "a flow limiter whose marks are listed out of order is still turned down for the far room" {
  direction = each(1.0, -1.0)
  var house = House { valves: :limiter }
  house.pump(0, 1, 10_000.0)
  house.pipe(1, 2, 0.2)
  house.radiator(2, 0, 50.0, 0.05, [2.0, 3.0, 0.6, 4.0, 0.3].map(mark => mark * direction))
  house.radiator(2, 0, 60.0, 1.0)
  trial = house.chosen()
  expect trial.prediction.shortfalls == []
  expect trial.settings[2] == 0.6 * direction
}

test "a pump is kept at the speed that it's given, and only asked about that" {
  house = terrace(6, 20_000.0)
  speeds = List<F64?>.filled_by(house.system.parts.size, at => if at == 0 { 7.0 } else { none })
  trial = choose_settings(house.system, speeds, 0.0, (part, setting, flow) => {
    if part == 0 { expect setting == 7.0 }
    house.pressure(part, if part == 0 { none } else { setting }, flow)
  })

  expect trial.settings[0] == 7.0 and trial.prediction == house.chosen().prediction
}

test "a radiator with no marks is left alone, and named if it's short" {
  trial = terrace(6, 20_000.0, []).chosen()
  expect trial.settings.all(setting => setting is none)
  expect trial.prediction.shortfalls.any(shortfall => shortfall.part == 18)
}

fn House.every_choice(self) -> List<List<F64?>> {
  var choices: List<List<F64?>> = [[]]
  for part in @system.parts {
    var options: List<F64?> = [none]
    if part.kind is :radiator(radiator) { options = radiator.marks.map(mark => some(mark)) }
    choices = choices.flat_map(choice => options.map(option => choice + [option]))
  }

  choices
}

test "if any settings suit every room in a two-pipe system, it finds the tightest that do" (
  seed: Int,
) {
  var house = House { ..small_house(seed, false), valves: each(kinds_with_any_marks) }
  has_bypass = each(false, true)
  if has_bypass { house.pipe(2, -2, 0.5, 5_000.0) }
  trials = with_and_without_moves.map(thresholds => house.chosen(thresholds))
  for choice in house.every_choice() {
    if house.shares(house.flows_at(choice)).any(share => share < 1.0) { continue }
    for trial in trials {
      expect trial.prediction.shortfalls.is_empty()
      expect every at in 0..choice.size { (trial.settings[at] else 0.0) <= (choice[at] else 0.0) }
    }
  }
}

test "without single moves, estimates still give radiators in series their flow, and throttle them" {
  trial = series_house().chosen(as_if_large)
  expect trial.prediction.shortfalls.is_empty() and trial.prediction.flows[1] < 100.0
}

test "without single moves, it's still never less fair than opening every valve" (seed: Int) {
  house = each(cross_connected_house(seed), tangle(seed))
  expect unfairness(house.shares(house.chosen(as_if_large).prediction.flows))
    <= unfairness(house.shares(house.flows_at(house.wide_open()))) + 1e-4
}

// How far the chosen settings are from the best of all, in root-sum-square shortfall.
fn House.unfairness_over_fairest(self, thresholds: Thresholds = Thresholds {}) -> F64 {
  fairest = @every_choice().map(choice => unfairness(@shares(@flows_at(choice)))).min()
    else panic("there's always a choice")
  unfairness(@shares(@chosen(thresholds).prediction.flows)).sqrt() - fairest.sqrt()
}

test "in sixty small houses, it comes close to the fairest of all settings" {
  house = small_house(each(0..30), each(false, true))
  expect house.unfairness_over_fairest(each(with_and_without_moves)) <= 0.03
}

fn series_house() -> House {
  var house = House { valves: :sample }
  house.pump(0, 1, 20_000.0, 0.005)
  house.room(1, 2, 80.0)
  house.room(2, 0, 60.0)
  house
}

test "two radiators in series are both set to their fifth mark, and aren't left wide open" {
  trial = series_house().chosen()
  expect trial.settings == [none, 5.0, 5.0]
  expect trial.prediction.flows[1].is_near(96.7, 0.1)
}

// The pair in series, beside this many more valves and one radiator that has none.
fn series_house_with(others: Size) -> House {
  var house = series_house()
  for _ in 0..others { house.radiator(1, 0, 1.0, 2_000.0, [1.0, 2.0]) }
  house.radiator(1, 0, 1.0, 2_000.0)
  house
}

test "up to 30 valves are set without estimates, however many radiators have none" {
  expect series_house_with(28).chosen().settings
    == [none, some(5.0), some(5.0)] + List.filled(28, some(1.0)) + [none]
}

test "up to 200 valves are moved singly, however many radiators have none" {
  house = series_house_with(198)
  house.expect_no_move_is_fairer(house.plan())
}

test "cross-connected houses get the fairest settings, even where the sweep alone is far from them" {
  house = cross_connected_house(each(1252, 3312, 3421, 5044))
  expect house.unfairness_over_fairest() <= 1e-6
}

test "in sixty cross-connected houses, it comes close to the fairest of all settings" {
  expect cross_connected_house(each(0..60)).unfairness_over_fairest() <= 0.03
}

test "in any layout, moving one valve by one mark is no fairer, and tightening it chills a room" (
  seed: Int,
) {
  house = each(small_house(seed, true), cross_connected_house(seed), tangle(seed))
  house.expect_no_move_is_fairer(house.plan())
}

test "in any layout, closing a valve whose room is on target puts or leaves some room further below" (
  seed: Int,
) {
  var house = each(small_house(seed, true), cross_connected_house(seed), tangle(seed))
  has_dead_end = each(false, true)
  if has_dead_end { house.radiator(1, 99, 50.0, 1.0) }
  reserve = each(0.0, 0.3)
  house.expect_no_valve_could_close(house.plan_with_reserve(reserve), reserve, 1e-10)
}

// A search's best trials just before it closes valves, and after.
fn around_closing(
  system: System,
  reserve: F64,
  thresholds: Thresholds,
  ask: Curves,
) -> (Trial, Trial) {
  speeds = List<F64?>.filled(system.parts.size, none)
  var search = Search.new(system, speeds, reserve, ask)
  closable = approach_targets(edit search, thresholds, ask)
  unclosed = copy search.best
  save_water(edit search, closable, thresholds, ask)
  (unclosed, search.best)
}

test "closing valves puts no room below target, and leaves a search that reached them all alone" (
  seed: Int,
) {
  var house = each(small_house(seed, true), cross_connected_house(seed), series_house())
  has_dead_end = each(false, true)
  if has_dead_end { house.radiator(1, 99, 50.0, 1.0) }
  (thresholds, reserve) = (each(with_and_without_moves), each(0.0, 0.3))
  (unclosed, closed) = around_closing(house.system, reserve, thresholds, (part, setting, flow) => {
    house.pressure(part, setting, flow)
  })

  before = house.shares(unclosed.prediction.flows, reserve)
  after = house.shares(closed.prediction.flows, reserve)
  if unfairness(before) == 0.0 { expect closed == unclosed }

  // Closing can make way for a move that shares the shortage more fairly.
  if unfairness(after) < unfairness(before) - 1e-7 { return }
  expect every room in 0..after.size { after[room] >= min(1.0, before[room] - 2e-6) }
}

test "a repeated mark doesn't stop a valve from being moved past it" {
  house = cross_connected_house(each(1252, 3312, 3421, 5044))
  var doubled = copy house
  for edit part in doubled.system.parts {
    if edit part.kind is :radiator(radiator) { radiator.marks = radiator.marks + radiator.marks }
  }

  expect doubled.chosen().settings == house.chosen().settings
}

test "if any settings reach every target in a two-pipe system, it finds the tightest that do" (
  seed: Int,
) {
  var house = House { ..small_house(seed, false), valves: each(kinds_with_any_marks) }
  has_bypass = each(false, true)
  if has_bypass { house.pipe(2, -2, 0.5, 5_000.0) }
  outcomes = house.every_choice().map(choice => (choice, house.shares(house.flows_at(choice))))
  for reserve in [0.05, 0.3, 1.0] {
    trials = with_and_without_moves.map(thresholds => house.chosen(thresholds, reserve))
    for (choice, shares) in outcomes {
      if shares.any(share => share < 1.0 + reserve) { continue }
      for trial in trials {
        expect house.shares(trial.prediction.flows).all(share => share >= 1.0 + reserve)
        expect every at in 0..choice.size { (trial.settings[at] else 0.0) <= (choice[at] else 0.0) }
      }
    }
  }
}

test "in any layout, a reserve gets the settings that raising the needs does, if those suit" (
  seed: Int,
) {
  house = each(small_house(seed, true), cross_connected_house(seed), tangle(seed), series_house())
  (thresholds, reserve) = (each(with_and_without_moves), each(0.1, 1.0))
  by_hand = house.with_needs_raised(reserve).chosen(thresholds)
  if by_hand.prediction.shortfalls.is_empty() {
    expect house.chosen(thresholds, reserve).settings == by_hand.settings
  }
}

// Each room needs 85. The first has a valve and the second hasn't, so they get 89.44 each at its
// mark 1, or 160 and 80 at its mark 2. That's nearer to twice their needs.
fn rival_rooms() -> House {
  var house = House {}
  house.pump(0, 1, 10_000.0)
  house.pipe(1, 2, 0.0625)
  house.radiator(2, 0, 85.0, 0.0, [1.0, 2.0])
  house.radiator(2, 0, 85.0, 1.0)
  house
}

test "one room isn't given its reserve out of another's need" {
  trial = rival_rooms().chosen(each(with_and_without_moves), 1.0)
  expect trial.settings[2] == 1.0 and trial.prediction.shortfalls == []
}

test "nor is it when some room is short anyway, even if the other would only just be short" {
  var house = rival_rooms()
  house.system.parts[3].kind = :radiator(Radiator { need: each(85.0, 80.01), marks: [] })
  house.radiator(2, 99, 50.0, 1.0)
  trial = house.chosen(each(with_and_without_moves), 1.0)
  expect trial.settings[2] == 1.0
  expect trial.prediction.shortfalls == [Shortfall { part: 4, missing: 50.0 }]
}

test "a room whose reserve costs the others nothing still gets it" {
  var house = rival_rooms()
  house.radiator(1, 0, 70.0, 0.0, [1.0, 2.0, 3.0])
  expect house.chosen(reserve: 1.0).settings == [none, none, 1.0, none, 2.0]
}

test "so does one that's a trace below its target, even if the next mark only brings it nearer" {
  var house = rival_rooms()
  house.radiator(1, 0, 50.045, 0.0, [1.0, 1.0005])
  expect house.chosen(each(with_and_without_moves), 1.0).settings == [none, none, 1.0, none, 1.0005]
}

test "a room that nothing can help doesn't cost the others their reserve" {
  var house = terrace(6, 40_000.0)
  thresholds = each(with_and_without_moves)
  expected = house.chosen(thresholds, 0.2)
  expect house.shares(expected.prediction.flows).all(share => share >= 1.2)
  house.radiator(7, 99, 80.0, 0.02)
  expect house.chosen(thresholds, 0.2).settings == expected.settings + [none]
}

test "if any settings suit every room in a two-pipe system, so do those for any reserve" (
  seed: Int,
) {
  house = House { ..small_house(seed, false), valves: each(kinds_with_any_marks) }
  if house.every_choice().any(choice => unfairness(house.shares(house.flows_at(choice))) == 0.0) {
    expect house.chosen(each(with_and_without_moves), each(0.2, 1.0)).prediction.shortfalls == []
  }
}

test "in any layout, a reserve leaves the needs no worse met than none does, or every valve open" (
  seed: Int,
) {
  house = each(small_house(seed, false), cross_connected_house(seed), tangle(seed))
  thresholds = each(with_and_without_moves)
  (plain, wide_open) = (house.chosen(thresholds).prediction, house.flows_at(house.wide_open()))
  for reserve in [0.1, 1.0] {
    prediction = house.chosen(thresholds, reserve).prediction
    shortage = unfairness(house.shares(prediction.flows))
    expect prediction.shortfalls.size <= plain.shortfalls.size
    expect shortage <= unfairness(house.shares(plain.flows)) + 1e-6
    expect shortage <= unfairness(house.shares(wide_open)) + 1e-4
  }
}

test "where the needs have to come first, what's left still goes toward the targets" {
  (house, thresholds) = (terrace(6, 20_000.0), each(with_and_without_moves))
  raised = house.with_needs_raised(1.0)
  expect house.shares(raised.chosen(thresholds).prediction.flows)[5] < 1.0

  trial = house.chosen(thresholds, 1.0)
  expect trial.prediction.shortfalls == []
  expect unfairness(raised.shares(trial.prediction.flows))
    < unfairness(raised.shares(house.chosen(thresholds).prediction.flows)) - 0.1
}

test "in a hundred small houses, it comes nearest to the targets of the settings that suit every room" {
  house = small_house(each(0..100), false)
  suiting = house.every_choice()
    .map(choice => house.flows_at(choice))
    .filter(flows => unfairness(house.shares(flows)) == 0.0)
  for reserve in [0.3, 1.0] {
    nearest = suiting.map(flows => unfairness(house.shares(flows, reserve))).min() else return
    flows = house.chosen(reserve: reserve).prediction.flows
    expect unfairness(house.shares(flows, reserve)) <= nearest + 1e-6
  }
}
