// Builds and balances heating systems for the other tests. Flows are in litres an hour, and
// pressures in pascals.

import random
import ./heating { Kind, Part, Radiator, System }
import ./limit { Limit }
import ./prediction { Prediction }
import ./radiators { Plan, balance, balance_with_reserve, predict }

// A product's pressure is `at_rest + resistance * flow²`, plus the loss of any valve.
pub data Product { at_rest: F64, resistance: F64 }

// A pump's product at one of its speeds.
pub data Speed { part: Size, number: F64, product: Product }

// An orifice and a limiter can have any marks. The limiter loses nothing up to 100 litres an hour
// for each unit of its mark, and passes little more. The sample's valve is the one in
// hosts/c/products.h. The other limiters' marks are flows, and a shallow one's curve jumps by less
// than a pump adds.
pub type ValveKind = orifice | limiter | sample | sharp_limiter | shallow_limiter | table_limiter

pub const kinds_with_any_marks: List<ValveKind> = [:orifice, :limiter]

pub const kinds_with_own_marks: List<ValveKind> = [
  :sample,
  :sharp_limiter,
  :shallow_limiter,
  :table_limiter,
]

const sample_kvs = [0.05, 0.09, 0.14, 0.21, 0.31, 0.44, 0.62, 0.90]

// Like a presettable valve's Kv of 0.05 to 0.9.
pub const valve_marks: List<F64> = [0.16, 0.24, 0.36, 0.54, 0.8, 1.2, 1.9, 2.8]

pub fn ValveKind.marks(self) -> List<F64> {
  match self {
    :orifice | :limiter => valve_marks
    :sample => List.filled_by(8, at => F64(at + 1))
    :sharp_limiter | :shallow_limiter | :table_limiter =>
      List.filled_by(8, at => 20.0 * F64(at + 1))
  }
}

// The resistance of the radiator that a valve of this kind is usually fitted to.
pub table ValveKind.usual_resistance(self) -> F64 {
  :orifice or :limiter or :sample    => 0.025
  :sharp_limiter or :shallow_limiter => 0.25
  :table_limiter                     => 0.0
}

pub fn ValveKind.loss(self, mark: F64, flow: F64) -> F64 {
  match self {
    :orifice => (flow / mark).powi(2)
    :limiter => 10_000.0 * max(0.0, flow - 100.0 * mark.abs())
    :sample => 0.1 * (flow / sample_kvs[mark.to_int_clamped(1, 8) - 1]).powi(2)
    :sharp_limiter => if flow > mark { 1e6 } else { 0.0 }
    :shallow_limiter => if flow > mark { 3_000.0 } else { 0.0 }
    :table_limiter => if flow <= mark {
      30.0 * mark * (flow / mark)
    } else {
      30.0 * mark + 6_000.0 * (flow - mark)
    }
  }
}

pub data House {
  system: System = System { parts: [], tolerance: 0.01 },
  products: List<Product> = [],
  speeds: List<Speed> = [],
  valves: ValveKind = :orifice,
  // Every curve is looked up at the nearest multiple of this.
  flow_step: F64? = none,
  // Every answer is rounded to a multiple of this.
  pressure_step: F64? = none,
}

pub fn House.pressure(self, part: Size, setting: F64?, flow: F64) -> F64 {
  rounded(@exact_pressure(part, setting, rounded(flow, @flow_step)), @pressure_step)
}

fn rounded(number: F64, step: F64?) -> F64 {
  if step is some(size) { (number / size).round() * size } else { number }
}

fn House.exact_pressure(self, part: Size, setting: F64?, flow: F64) -> F64 {
  if @system.parts[part].kind is :pump_with_speeds(listed) and not listed.is_empty() {
    product = @product_at(part, setting)
    return product.at_rest + product.resistance * flow * flow
  }

  valve = if setting is some(mark) { @valves.loss(mark, flow) } else { 0.0 }
  @products[part].at_rest + @products[part].resistance * flow * flow + valve
}

fn House.product_at(self, pump: Size, setting: F64?) -> Product {
  speed = @speeds.first_where(speed => speed.part == pump and setting == speed.number)
    else panic("a pump is only asked about its own speeds")
  speed.product
}

fn House.add(edit self, from: Int, to: Int, kind: Kind, at_rest: F64, resistance: F64) {
  @system.parts.push(Part { from, to, kind })
  @products.push(Product { at_rest, resistance })
}

pub fn House.pump(edit self, from: Int, to: Int, pressure: F64, droop: F64 = 0.0) {
  @add(from, to, :pump, pressure, -droop)
}

// Each speed is given as its number and what it adds at any flow.
pub fn House.pump_with_speeds(edit self, from: Int, to: Int, speeds: [(F64, F64)]) {
  part = @system.parts.size
  @add(from, to, :pump_with_speeds(speeds.map(speed => speed.0)), 0.0, 0.0)
  for (number, at_rest) in speeds {
    @speeds.push(Speed { part, number, product: Product { at_rest, resistance: 0.0 } })
  }
}

pub fn House.pipe(edit self, from: Int, to: Int, resistance: F64, opens_at: F64 = 0.0) {
  @add(from, to, :pipe, opens_at, resistance)
}

pub fn House.radiator(
  edit self,
  from: Int,
  to: Int,
  need: F64,
  resistance: F64,
  marks: [F64] = [],
) {
  @add(from, to, :radiator(Radiator { need, marks }), 0.0, resistance)
}

// Adds the usual radiator for this house's valves, with all of their marks.
pub fn House.room(edit self, from: Int, to: Int, need: F64) {
  @radiator(from, to, need, @valves.usual_resistance(), @valves.marks())
}

// Every valve at its largest mark.
pub fn House.wide_open(self) -> List<F64?> {
  @system.parts.map(part => if part.kind is :radiator(radiator) {
    radiator.marks.max()
  } else {
    none
  })
}

// The same house, as its fitter would enter it to allow for a reserve by hand.
pub fn House.with_needs_raised(self, reserve: F64) -> House {
  var house = copy self
  for edit part in house.system.parts {
    if edit part.kind is :radiator(radiator) { radiator.need *= 1.0 + reserve }
  }

  house
}

pub fn House.plan(self) -> Plan {
  balance(@system, (part, setting, flow) => @pressure(part, setting, flow))
}

pub fn House.plan_with_reserve(self, reserve: F64) -> Plan {
  balance_with_reserve(@system, reserve, (part, setting, flow) => @pressure(part, setting, flow))
}

pub fn House.predicted(self, settings: [F64?]) -> Prediction {
  predict(@system, settings, (part, setting, flow) => @pressure(part, setting, flow))
}

pub fn has_margin(limit: Limit, expected: F64, error: F64 = 0.01) -> Bool {
  limit.margin is some(margin) and margin.is_near(expected, error)
}

pub fn are_near(actual: [F64], expected: [F64], tolerance: F64 = 0.01) -> Bool {
  actual.size == expected.size
    and every at in 0..actual.size { actual[at].is_near(expected[at], tolerance) }
}

// A row of radiators along one pair of pipes. Part 0 is the pump, and room n's radiator is part 3n.
pub fn terrace(rooms: Int, pump_pressure: F64, marks: [F64] = valve_marks) -> House {
  var house = House {}
  house.pump(0, 1, pump_pressure, 0.005)
  for room in 1..=rooms {
    house.pipe(room, room + 1, 0.01)
    house.pipe(-room, 1 - room, 0.01)
    house.radiator(room + 1, -room, 80.0, 0.02, marks)
  }

  house
}

// Four radiators with three or four marks each, on pipes that branch at random. With a reverse
// return, they're in a row and the return pipe runs on past the last.
pub fn small_house(seed: Int, is_reverse_return: Bool) -> House {
  var rng = random.new(seed), house = House {}
  house.pump(
    if is_reverse_return { -5 } else { -1 },
    1,
    2_000.0 + 20_000.0 * rng.float(),
    0.02 * rng.float(),
  )
  for room in 2..=5 {
    parent = if is_reverse_return { room - 1 } else { 1 + rng.below(room - 1) }
    house.pipe(parent, room, 0.03 * rng.float())
    house.pipe(-room, -parent, 0.03 * rng.float())
    marks = rng.sample(valve_marks, 3 + rng.below(2))
    house.radiator(room, -room, 30.0 + 90.0 * rng.float(), 0.1 * rng.float(), marks)
  }

  house
}

// A small house with two more pipes between any of its junctions. Half have a second pump as well.
pub fn cross_connected_house(seed: Int) -> House {
  var rng = random.new(~seed), house = small_house(seed, false)
  junctions = [1, 2, 3, 4, 5, -1, -2, -3, -4, -5]
  for extra in 0..2 + rng.below(2) {
    ends = rng.sample(junctions, 2)
    if extra < 2 {
      house.pipe(ends[0], ends[1], F64(10).pow(3.0 * rng.float() - 2.0))
    } else {
      house.pump(ends[0], ends[1], 2_000.0 + 20_000.0 * rng.float(), 0.1 * rng.float())
    }
  }

  house
}

// Any parts between any junctions, with resistances that span eight powers of ten.
pub fn tangle(seed: Int) -> House {
  var rng = random.new(seed), house = House {}
  junctions = rng.between(2, 12)
  for at in 0..rng.between(2, 30) {
    from = rng.below(junctions)
    to = (from + 1 + rng.below(junctions - 1)) % junctions
    resistance = F64(10).pow(8.0 * rng.float() - 6.0)
    match if at < 2 { at } else { rng.below(8) } {
      0 => house.pump(from, to, 60_000.0 * rng.float(), resistance)
      1..=3 => house.radiator(from, to, 10.0 + 300.0 * rng.float(), resistance, [0.1, 0.4, 2.0])
      4 => house.pipe(from, to, resistance, 20_000.0 * rng.float())
      else => house.pipe(from, to, resistance)
    }
  }

  house
}

// Each radiator's flow over its target, which is its need if there's no reserve.
pub fn House.shares(self, flows: [F64], reserve: F64 = 0.0) -> List<F64> {
  var shares = List<F64>()
  for at, part in @system.parts {
    if part.need() is some(need) { shares.push(flows[at].abs() / (need * (1.0 + reserve))) }
  }

  shares
}

// The shares if one valve is moved a `step` up or down its marks, or none if there's no such mark.
pub fn House.shares_after_move(
  self,
  settings: [F64?],
  part: Size,
  step: Int,
  reserve: F64 = 0.0,
) -> List<F64>? {
  :radiator(radiator) = @system.parts[part].kind else return none
  var marks = radiator.marks.sorted(), moved = copy settings
  marks.dedup()
  notch = try marks.find(try settings[part])
  moved[part] = try marks.get(notch + step)
  @shares(@predicted(moved).flows, reserve)
}

// Moving one valve by a mark shares the water no more fairly, and closing it leaves a room short.
pub fn House.expect_no_move_is_fairer(self, plan: Plan) {
  planned = unfairness(@shares(plan.prediction.flows))
  for at in 0..plan.settings.size {
    for step in [-1, 1] {
      moved = unfairness(@shares_after_move(plan.settings, at, step) else continue)
      expect moved >= planned - 1e-4
      if step < 0 { expect moved > 0.0 }
    }
  }
}

// Closing the valve of any room that's on target leaves some room below target, and with a share
// that's less by over `least_loss`.
pub fn House.expect_no_valve_could_close(self, plan: Plan, reserve: F64, least_loss: F64) {
  planned = @shares(plan.prediction.flows, reserve)
  for at in 0..plan.settings.size {
    if plan.below_target.any(room => room.part == at) { continue }
    shares = @shares_after_move(plan.settings, at, -1, reserve) else continue
    expect any room in 0..shares.size { shares[room] < min(1.0, planned[room] - least_loss) }
  }
}

pub fn unfairness(shares: [F64]) -> F64 { shares.sum(share => max(0.0, 1.0 - share).powi(2)) }
