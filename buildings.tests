// Balances whole buildings, with the valves and the product data that real ones have. Flows are in
// litres an hour, and pressures in pascals.

import random
import ./houses { House, Product, ValveKind, are_near, kinds_with_own_marks, unfairness }
import ./radiators { Plan, balance_with_reserve, predict }

// Ten radiators along a branch on each floor, with a direct return.
fn block(floors: Int, valves: ValveKind, pump_pressure: F64) -> House {
  var building = House { valves }
  building.pump(-1, 1, pump_pressure)
  for floor in 0..floors {
    (below, landing) = (max(1, 11 * floor - 9), 11 * floor + 2)
    riser = 5_000.0 / F64(floors) / (1_000.0 * F64(floors - floor)).powi(2)
    building.pipe(below, landing, riser)
    building.pipe(-landing, -below, riser)
    for room in 0..10 {
      (here, branch) = (landing + room + 1, 200.0 / (100.0 * F64(10 - room)).powi(2))
      building.pipe(here - 1, here, branch)
      building.pipe(-here, 1 - here, branch)
      building.room(here, -here, F64(45 + 37 * (10 * floor + room) % 100))
    }
  }

  building
}

// Each limiter at the first mark that's above its need.
fn House.marks_above_needs(self) -> List<F64?> {
  @system.parts.map(part => part.need().map(need => 20.0 * ((need / 20.0).floor() + 1.0)))
}

test "a line of sharp limiters gets the marks just above the needs" {
  var line = House { valves: :sharp_limiter }
  line.pump(0, 1, 60_000.0)
  for room in 0..each(56, 57, 58) {
    line.pipe(room + 1, room + 2, 0.00001)
    line.room(room + 2, 0, F64(50 + 20 * (room % 5)))
  }

  plan = line.plan()
  expect plan.settings == line.marks_above_needs() and plan.prediction.shortfalls == []
}

test "a block with sharp limiters leaves no room short" {
  expect block(each(5, 30), :sharp_limiter, 50_000.0).plan().prediction.shortfalls == []
}

test "in a block, each sharp limiter is predicted to pass its mark's flow" {
  building = block(each(5, 30), :sharp_limiter, 50_000.0)
  settings = building.marks_above_needs()
  for at, flow in building.predicted(settings).flows {
    if settings[at] is some(mark) { expect flow.is_near(mark, 0.01) }
  }
}

test "a block whose curves are looked up at whole litres an hour leaves no room short" {
  set_time_limit(120s)
  building = House { ..block(each(35, 40, 50), :sample, 30_000.0), flow_step: 1.0 }
  expect building.plan().prediction.shortfalls == []
}

// A direct return whose pipes branch at random, each sized for the rooms that it feeds. Part 0 is
// the pump. Some have a bypass valve.
fn two_pipe(seed: Int, rooms: Int, valves: ValveKind) -> House {
  var rng = random.new(seed), building = House { valves }
  pressure = 10_000.0 + 40_000.0 * rng.float()
  droop = F64(rng.below(2)) * 0.2 * pressure / (100.0 * F64(rooms)).powi(2)
  building.pump(-1, 1, pressure, droop)

  // Junction 1 is the pump's, and each room has one of the rest.
  parents = List<Int>.filled_by(rooms + 2, at => max(1, at - 1 - rng.below(2) * rng.below(at + 1)))
  var fed = List.filled(rooms + 2, 1.0)
  for here in reverse 2..rooms + 2 { fed[parents[here]] += fed[here] }
  for here in 2..rooms + 2 {
    building.pipe(parents[here], here, 500.0 * rng.float() / (100.0 * fed[here]).powi(2))
    building.pipe(-here, -parents[here], 500.0 * rng.float() / (100.0 * fed[here]).powi(2))
    building.room(here, -here, 30.0 + 110.0 * rng.float())
  }

  if rng.below(4) == 0 { building.pipe(2, -2, 0.05, pressure * (0.5 + rng.float())) }

  building
}

// Draws some marks, and gives each room a need that they only just meet. The plan has to meet those
// needs too, and with no wider a mark.
fn House.expect_drawn_marks_are_matched(self, seed: Int) {
  var rng = random.new(~seed), building = copy self
  known = List<F64?>.filled_by(@system.parts.size, at => {
    if @system.parts[at].kind is :radiator(room) { room.marks[rng.below(6)] } else { none }
  })

  flows = @predicted(known).flows
  for at, edit part in building.system.parts {
    if edit part.kind is :radiator(room) { room.need = flows[at] * (0.995 - 0.1 * rng.float()) }
  }

  plan = building.plan()
  expect plan.prediction.shortfalls == []
  expect every at in 0..known.size { (plan.settings[at] else 0.0) <= (known[at] else 0.0) }
}

test "if some marks suit a two-pipe building, so does the plan, however its curves jump or step" {
  set_time_limit(120s)
  (rooms, flow_step): (Int, F64?) = (each(4, 12, 30, 60, 100, 300), each(none, 0.1, 1.0, 10.0))
  building = House { ..two_pipe(rooms, rooms, each(kinds_with_own_marks)), flow_step }
  building.expect_drawn_marks_are_matched(rooms)
}

// The number of questions stands in for the time, since it's the same on a slow machine.
test "however the curves jump or step, a larger building takes no more questions for each part" {
  (seed, flow_step): (Int, F64?) = (each(0..3), each(none, 0.1, 1.0, 10.0))
  building = House { ..two_pipe(seed, each(10, 100, 1_000), each(kinds_with_own_marks)), flow_step }
  var asked = 0
  _ = predict(building.system, building.marks_at(4), (part, mark, flow) => {
    asked += 1
    building.pressure(part, mark, flow)
  })

  expect asked / building.system.parts.size <= 2_500
}

fn House.marks_at(self, notch: Size) -> List<F64?> {
  @system.parts.map(part => if part.kind is :radiator(room) { room.marks[notch] } else { none })
}

test "limiters that are read from a table get the marks that suit both rooms, at the lower speed" {
  var building = House { valves: :table_limiter }
  speeds: List<(F64, F64)> = each([(1.0, 10_000.0)], [(1.0, 10_000.0), (2.0, 20_000.0)])
  building.pump_with_speeds(0, 1, speeds)
  building.pipe(1, 2, 0.5)
  for need in [33.0, 78.0] { building.room(2, 0, need) }
  plan = building.plan()
  expect plan.settings == [1.0, none, 40.0, 80.0]
  expect are_near(plan.prediction.flows[2..], [40.26, 80.06])
}

test "one limiter that's read from a table gets the first mark above its need" {
  var building = House { valves: :table_limiter }
  building.pump(0, 1, 10_000.0)
  building.room(1, 0, 55.0)
  expect building.plan().settings == [none, 60.0]
}

test "neither errors of under a millionth nor the marks' numbers change which marks are chosen" (
  seed: Int,
) {
  building = two_pipe(seed, 4, each(kinds_with_own_marks))
  expected = building.plan()
  if expected.prediction.shortfalls.size > 0 { return }

  // Each mark is given a new number, which is its position in `marks`, and an error of its own.
  var rng = random.new(~seed), marks = building.valves.marks(), system = copy building.system
  rng.shuffle(edit marks)
  errors = marks.map(_ => 1.0 + 9e-7 * rng.float())
  for edit part in system.parts {
    if edit part.kind is :radiator(room) { room.marks = List.filled_by(8, at => F64(at)) }
  }

  plan = balance_with_reserve(system, 0.0, (part, setting, flow) => {
    number = setting else return building.pressure(part, none, flow)
    at = number.to_int_clamped(0, 7)
    building.pressure(part, marks[at], flow) * errors[at]
  })

  // Marks that a room's flow can't tell apart are as good as each other.
  expect plan.prediction.shortfalls == []
  expect are_near(plan.prediction.flows, expected.prediction.flows, 0.05)
}

// Adds rooms side by side, and returns the position of the first.
fn House.rooms(edit self, count: Int, from: Int, need: F64) -> Size {
  first = @system.parts.size
  for _ in 0..count { @room(from, 0, need) }
  first
}

// Adds a line of rooms from junction 1, which return to junction 0.
fn House.wing(edit self, rooms: Int, resistance: F64) {
  for room in 0..rooms {
    @pipe(room + 1, room + 2, resistance)
    @room(room + 2, 0, 100.0)
  }
}

// Whether these parts all have the fifth mark, and a flow from `least` to `most`.
fn Plan.has_fifth_marks(self, first: Size, count: Size, least: F64, most: F64) -> Bool {
  every at in first..first + count {
    @settings[at] == 5.0 and least <= @prediction.flows[at] <= most
  }
}

test "a weak wing doesn't get the rooms that are straight across the pump throttled" {
  (rooms, resistance) = each((10, 0.02), (300, 0.000002))
  var building = House { valves: :sample }
  building.pump(0, 1, 20_000.0)
  first = building.rooms(21, 1, 100.0)
  building.wing(rooms, resistance)
  expect building.plan().has_fifth_marks(first, 21, 136.95, 137.05)
}

test "nor does it if they share a wide pipe with it" {
  (rooms, resistance, shared) = each((10, 0.02, 0.0001), (300, 0.000002, 0.000001))
  var building = House { valves: :sample }
  building.pump(0, -1, 20_000.0)
  building.pipe(-1, 1, shared)
  first = building.rooms(21, 1, 100.0)
  building.wing(rooms, resistance)
  expect building.plan().has_fifth_marks(first, 21, 100.0, 137.0)
}

test "a weak wing doesn't turn another zone's pump up" {
  var building = House { valves: :sample }
  building.pump(0, 1, 20_000.0)
  building.pump_with_speeds(0, -1, [(1.0, 20_000.0), (2.0, 35_000.0), (3.0, 60_000.0)])
  first = building.rooms(21, -1, 100.0)
  building.wing(10, 0.02)
  plan = building.plan()
  expect plan.settings[1] == 1.0 and plan.has_fifth_marks(first, 21, 136.95, 137.05)
}

test "a weak wing doesn't cost other rooms a reserve that takes nothing from it" {
  var building = House { valves: :sample }
  building.pump(0, 1, 20_000.0)
  count = each(21, 300)
  first = building.rooms(count, 1, 93.0)
  building.wing(10, 0.004)
  plan = building.plan_with_reserve(0.1)
  expect plan.has_fifth_marks(first, count, 136.95, 137.05) and plan.prediction.shortfalls == []
}

test "one pair in series doesn't leave the other valves wide open" {
  (count, resistance) = each((29, 0.0002), (300, 0.000002))
  var building = House { valves: :sample }
  building.pump(0, 1, 20_000.0)
  building.pipe(1, 2, resistance)
  first = building.rooms(count, 2, 100.0)
  building.room(2, 3, 120.0)
  building.room(3, 0, 40.0)
  plan = building.plan()
  expect plan.has_fifth_marks(first, count, 126.0, 127.0) and plan.prediction.shortfalls == []
}

// What a building has that keeps opening the worst rooms' valves from suiting every room.
type Awkwardness = weak_wing | pair_in_series | both

// A two-pipe building with this many valves in all. What's awkward is straight across the pump.
fn awkward(
  seed: Int,
  valve_count: Int,
  awkwardness: Awkwardness,
  valves: ValveKind = :sample,
) -> House {
  wing = if awkwardness is :pair_in_series { 0 } else { 8 }
  pair = if awkwardness is :weak_wing { 0 } else { 2 }
  var rng = random.new(~seed), building = two_pipe(seed, valve_count - wing - pair, valves)
  for room in 0..wing {
    building.pipe(if room == 0 { 1 } else { 999 + room }, 1_000 + room, 0.2 * rng.float())
    building.room(1_000 + room, -1, 100.0)
  }

  if pair > 0 {
    building.room(1, 2_000, 100.0 + 40.0 * rng.float())
    building.room(2_000, -1, 30.0 + 20.0 * rng.float())
  }

  building
}

test "with up to 200 valves, moving one by a mark is no fairer, and tightening it chills a room" {
  set_time_limit(120s)
  (seed, valve_count) = each((0, 31), (1, 31), (2, 45), (3, 60), (4, 90), (5, 200))
  building = awkward(seed, valve_count, each(Awkwardness.all))
  building.expect_no_move_is_fairer(building.plan())
}

test "in 36 buildings of up to 250 valves, what's awkward barely upsets rooms that it can't affect" {
  set_time_limit(120s)
  (seed, rooms, reserve) = (each(0..3), each(40, 250), each(0.0, 0.1))
  var building = awkward(seed, rooms, each(Awkwardness.all))
  building.products[0] = Product { at_rest: 50_000.0, resistance: 0.0 }

  // The pump holds its pressure, so the rest should do about as well as they would by themselves.
  var rest = copy building
  rest.system.parts.retain(part => part.from < 1_000 and part.to < 1_000)
  alone = rest.shares(rest.plan_with_reserve(reserve).prediction.flows)
  shares = rest.shares(building.plan_with_reserve(reserve).prediction.flows)
  expect alone.all(share => share >= 1.0 + reserve)
  expect unfairness(shares.map(share => share / (1.0 + reserve))).sqrt() <= 0.03
  expect shares.sum() <= 1.03 * alone.sum()
}

test "however many valves there are, no room goes without water that would cost no other any" {
  set_time_limit(120s)
  (seed, valve_count, reserve) = (each(0..3), each(16, 60, 220), each(0.0, 0.1))
  var rng = random.new(seed), building = awkward(seed, valve_count - 4, :both)
  building.products[0] = Product { at_rest: 20_000.0, resistance: 0.0 }

  // The fourth mark leaves these rooms below target, by anything from a twentieth to 0.00002.
  at_fourth = (20_000.0 / (0.025 + building.valves.loss(4.0, 1.0))).sqrt()
  for below in [0.05, 1e-3, 1e-4, 2e-5] {
    building.room(1, -1, at_fourth * (1.0 + below * (1.0 + rng.float())) / (1.0 + reserve))
  }

  plan = building.plan_with_reserve(reserve)
  planned = building.shares(plan.prediction.flows, reserve)
  for room in plan.below_target {
    shares = building.shares_after_move(plan.settings, room.part, 1, reserve) else continue
    gains = List.filled_by(shares.size, at => shares[at] - planned[at])
    expect gains.all(gain => gain < 1e-4) or gains.any(gain => gain < -1e-7)
  }
}

test "where the curves go up in steps, a loss that's too small for the flows to show costs no mark" {
  set_time_limit(120s)
  seed = each(0..8)
  var building = awkward(seed, 210, :weak_wing, :sharp_limiter)
  building.flow_step = 1.0
  plan = building.plan()
  planned = building.shares(plan.prediction.flows)
  for room in plan.below_target {
    shares = building.shares_after_move(plan.settings, room.part, 1) else continue
    is_free = every at in 0..shares.size { shares[at] > planned[at] - 5e-5 }
    if is_free { expect unfairness(shares) > unfairness(planned) - 1e-5 }
  }
}

// Adds a room that needs 150, at the end of a pipe of its own. It's the last part.
fn House.loft(edit self, from: Int, resistance: F64) {
  @pipe(from, 9_000, resistance)
  @room(9_000, 0, 150.0)
}

fn Plan.short_rooms(self) -> List<Size> { @prediction.shortfalls.map(room => room.part) }

// Parts 1 to 3 are rooms that run straight from the pump.
fn manifold() -> House {
  var building = House { valves: :sample }
  building.pump(0, 1, 20_000.0)
  _ = building.rooms(3, 1, 100.0)
  building
}

test "a loft whose pipe is too thin doesn't leave the other valves wide open" {
  resistance = each(1.0, 2.0, 3.0, 4.0, 5.0, 8.0)
  var building = manifold()
  building.loft(1, resistance)
  plan = building.plan()
  expect plan.has_fifth_marks(1, 3, 136.95, 137.05)
  expect plan.settings[5] == 8.0 and plan.short_rooms() == [5]
  if resistance == 2.0 {
    expect plan.prediction.flows[5].is_near(96.5, 0.05)
    expect plan.prediction.power.is_near(10.15e6, 0.005e6)
  }
}

test "nor does it if they share a pipe with it" {
  var building = House { valves: :sample }
  building.pump(0, -1, 20_000.0)
  building.pipe(-1, 1, 0.005)
  first = building.rooms(3, 1, 100.0)
  building.loft(1, 2.0)
  plan = building.plan()
  expect plan.has_fifth_marks(first, 3, 132.75, 132.85)
  expect plan.settings[6] == 8.0 and plan.prediction.flows[6].is_near(93.5, 0.05)
}

test "a cold loft with its own pump doesn't cost the other pump a speed" {
  var building = House { valves: :sample }
  building.pump_with_speeds(0, 1, [(1.0, 20_000.0), (2.0, 35_000.0), (3.0, 60_000.0)])
  building.pipe(1, 2, 0.01)
  first = building.rooms(3, 2, 100.0)
  building.pump(0, 3, 15_000.0)
  resistance = each(1.0, 2.0, 3.0, 4.0)
  building.loft(3, resistance)
  plan = building.plan()
  expect plan.settings[0] == 1.0 and plan.has_fifth_marks(first, 3, 131.55, 131.65)
  expect plan.settings[7] == 8.0
  if resistance == 1.0 {
    expect plan.prediction.flows[7].is_near(114.3, 0.05)
    expect plan.prediction.power.is_near(9.61e6, 0.005e6)
  }
}

test "a room that can't have its reserve doesn't leave another's valve wide open" {
  var building = House { valves: :sample }
  building.pump(0, 1, 20_000.0)
  building.radiator(1, 0, 90.0, 0.025, [4.0])
  building.room(1, 0, 90.0)
  plan = building.plan_with_reserve(0.1)
  expect plan.has_fifth_marks(2, 1, 136.95, 137.05) and plan.prediction.flows[1].is_near(93.4, 0.05)
  expect plan.below_target.map(room => room.part) == [1] and plan.short_rooms() == []
}

test "a dead end doesn't leave a pair in series, or the rooms beside them, wide open" {
  var building = manifold()
  building.room(1, 2, 120.0)
  building.room(2, 0, 40.0)
  building.room(1, 99, 50.0)
  plan = building.plan()
  expect plan.has_fifth_marks(1, 3, 136.95, 137.05) and plan.short_rooms() == [6]
  for at in [4, 5] {
    shares = building.shares_after_move(plan.settings, at, -1) else continue
    expect shares[3] < 1.0 or shares[4] < 1.0
  }
}

test "a cold loft doesn't leave rooms on long pipes wide open in a large building" {
  count = each(40, 250)
  var building = House { valves: :sample }
  building.pump(0, 1, 30_000.0)
  needs = List.filled_by(count, room => F64(45 + 37 * room % 100))
  for room, need in needs {
    building.pipe(1, room + 10, 0.1)
    building.room(room + 10, 0, need)
  }

  building.loft(1, 2.0)
  (plan, loft) = (building.plan(), 2 * count + 2)
  for room, need in needs {
    expect plan.settings[2 * room + 2] == F64(2 + [49.0, 75.0, 111.0].count(most => need > most))
  }

  expect plan.settings[loft] == 8.0 and plan.prediction.flows[loft].is_near(118.2, 0.05)
  expect plan.short_rooms() == [loft]
}

// Why one room stays below target, however the others' valves are set.
type Chill = thin_pipe | own_pump | dead_end | one_mark

// Rooms that run from a pump at constant pressure, by themselves, on long pipes or in pairs. The
// last of the valves is a cold room's.
fn with_cold_room(seed: Int, valve_count: Int, chill: Chill, valves: ValveKind = :sample) -> House {
  var rng = random.new(seed), building = House { valves }, left = valve_count - 1
  building.pump(0, 1, 15_000.0 + 25_000.0 * rng.float())
  while left > 0 {
    (junction, need, layout) = (10 + left, 30.0 + 110.0 * rng.float(), rng.below(min(3, left + 1)))
    if layout == 1 { building.pipe(1, junction, 0.3 * rng.float()) }
    if layout == 2 { building.room(1, junction, 30.0 + 110.0 * rng.float()) }
    building.room(if layout == 0 { 1 } else { junction }, 0, need)
    left -= max(1, layout)
  }

  match chill {
    :thin_pipe => building.loft(1, 2.0 + 8.0 * rng.float())
    :own_pump => {
      building.pump(0, 2, 15_000.0)
      building.loft(2, 1.0 + 8.0 * rng.float())
    }
    :dead_end => building.room(1, 2, 50.0)
    :one_mark => building.radiator(1, 0, 150.0, valves.usual_resistance(), valves.marks()[..1])
  }

  building
}

fn House.expect_valves_close_beside_cold_room(self, reserve: F64) {
  plan = @plan_with_reserve(reserve)
  expect plan.below_target != []
  @expect_no_valve_could_close(plan, reserve, 1e-8)
}

test "whatever keeps one room cold, no other's valve could close for nothing" (seed: Int) {
  building = with_cold_room(seed, 2 + seed.floor_mod(9), each(Chill.all))
  building.expect_valves_close_beside_cold_room(each(0.0, 0.2))
}

test "nor could a flow limiter" {
  seed = each(0..6)
  building = with_cold_room(seed, 3 + seed, each(Chill.all), each(:sharp_limiter, :table_limiter))
  building.expect_valves_close_beside_cold_room(each(0.0, 0.2))
}

test "nor could any of up to 200 valves" {
  set_time_limit(120s)
  (valve_count, reserve) = each((30, 0.0), (30, 0.2), (31, 0.0), (60, 0.2), (200, 0.0))
  with_cold_room(valve_count, valve_count, each(Chill.all))
    .expect_valves_close_beside_cold_room(reserve)
}

// The loft's own pump draws on a header, so the more that the rooms pass into it, the more the loft
// gets. With the least resistance, closing one valve takes far less than rounding could.
test "closing valves takes no water from a cold room, even a trace at a time" {
  set_time_limit(120s)
  (count, header) = (each(4, 30, 210), F64(10).powi(each(-12..-2)))
  var building = House { valves: :sample }
  building.pump(0, 1, 20_000.0)
  for _ in 0..count { building.room(1, 2, 50.0) }
  building.pipe(2, 0, header / F64(count * count))
  building.pump(2, 3, 15_000.0)
  building.loft(3, 2.0)
  loft = building.system.parts.size - 1
  (plan, wide_open) = (building.plan(), building.predicted(building.marks_at(7)))
  expect plan.short_rooms() == [loft]
  expect plan.prediction.flows[loft] >= wide_open.flows[loft] - 150.0 * 2e-6
}

test "where rounded pressures leave the loft's loop flat, the other valves still aren't left open" {
  var building = House { ..manifold(), pressure_step: each(1.0, 10.0, 100.0) }
  building.loft(1, F64(each(1..=20)) / 2.0 + 0.5)
  plan = building.plan()
  expect plan.has_fifth_marks(1, 3, 136.5, 137.5) and plan.short_rooms() == [5]
}

test "whatever keeps one room cold, rounded pressures leave no other's valve needlessly open" {
  set_time_limit(120s)
  (seed, valve_count) = each((0, 4), (1, 6), (2, 9), (3, 12), (4, 16), (5, 40))
  building = House {
    ..with_cold_room(seed, valve_count, each(Chill.all)),
    pressure_step: each(10.0, 100.0),
  }

  // No valve affects the cold room, which is last. The rest are only as sure as a flat loop's flow.
  (plan, cold) = (building.plan(), building.system.parts.size - 1)
  expect plan.short_rooms() == [cold]
  for at in 0..cold {
    shares = building.shares_after_move(plan.settings, at, -1) else continue
    expect shares[..valve_count - 1].any(share => share < 1.005)
  }
}

// A pump and a pipe that rooms from junction 2 to 0 all share. The first room will be part 2.
fn shared_pipe() -> House {
  var building = House { valves: :sample }
  building.pump(0, 1, 20_000.0)
  building.pipe(1, 2, 0.05)
  building
}

fn Plan.rooms_below_target(self) -> List<Size> { @below_target.map(room => room.part) }

test "two rooms get their reserve, unless a nearly blocked one shares their pipe" {
  var building = shared_pipe()
  for need in [90.0, 60.0] { building.room(2, 0, need) }
  plan = building.plan_with_reserve(0.1)
  expect plan.settings == [none, none, 5.0, 4.0] and plan.rooms_below_target() == []
  expect are_near(plan.prediction.flows[2..], [128.7, 87.8], 0.05)

  building.radiator(2, 0, 50.0, 100.0, building.valves.marks())
  blocked = building.plan_with_reserve(0.1)
  expect blocked.settings == [none, none, 4.0, 3.0, 8.0]
  expect are_near(blocked.prediction.flows[2..4], [90.2, 60.3], 0.05)
  expect blocked.prediction.flows[4].is_near(13.65, 0.005)
  expect blocked.short_rooms() == [4] and blocked.rooms_below_target() == [2, 3, 4]
}

test "an ordinary valve and a flow limiter side by side each get the mark for their target" {
  (reserve, marks, flows) =
    each((0.0, [5.0, 60.0], [130.6, 60.0]), (0.35, [6.0, 80.0], [175.8, 80.0]))
  var building = shared_pipe()
  building.room(2, 0, 100.0)
  var limited = House { ..building, valves: :sharp_limiter }
  limited.room(2, 0, 50.0)
  plan = balance_with_reserve(limited.system, reserve, (part, mark, flow) => {
    if part == 3 { limited.pressure(part, mark, flow) } else { building.pressure(part, mark, flow) }
  })

  expect plan.settings == [none, none, marks[0], marks[1]]
  expect are_near(plan.prediction.flows[2..], flows, 0.05)
}

test "a cold loft on its own pipe doesn't cost the other rooms their reserve" {
  (reserve, marks, flows) = each((0.0, [4.0, 3.0], [93.4, 62.5]), (0.1, [5.0, 4.0], [137.0, 93.4]))
  var building = House { valves: :sample }
  building.pump(0, 1, 20_000.0)
  for need in [90.0, 60.0] { building.room(1, 0, need) }
  building.loft(1, 2.0)
  plan = building.plan_with_reserve(reserve)
  expect plan.settings == [none, marks[0], marks[1], none, 8.0]
  expect are_near(plan.prediction.flows[1..], [flows[0], flows[1], 96.5, 96.5], 0.05)
  expect plan.short_rooms() == [4] and plan.rooms_below_target() == [4]
}
