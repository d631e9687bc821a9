import ./curves { BadAnswer }
import ./houses { House, Product, are_near, terrace }

// Any prediction will do in place of a plan's, which only gives the directions and the precision.
fn House.unbalanced(self) -> Prediction { @predicted(@wide_open()) }

fn House.at_needs(self) -> AtNeeds? {
  solve_at_needs(
    @system,
    @wide_open(),
    @unbalanced(),
    (part, setting, flow) => @pressure(part, setting, flow),
  )
}

fn House.solved_at_needs(self) -> AtNeeds { @at_needs() else panic("it should be solved") }

test "each radiator carries its need in the direction that it runs, and the pipes carry the sums" {
  var house = terrace(2, 20_000.0)
  house.radiator(-1, 2, 40.0, 0.02)
  state = house.solved_at_needs()
  expect are_near(state.flows, [200.0, 200.0, 200.0, 80.0, 80.0, 80.0, 80.0, -40.0])
  expect are_near(state.drops, [-19_800.0, 400.0, 400.0, 19_000.0, 64.0, 64.0, 18_872.0, -19_000.0])
}

test "a bypass opens if the needed flows leave it enough pressure" {
  (opens_at, bypassed, left) = each((9_000.0, 0.0, 7_500.0), (5_500.0, 10.0, 6_400.0))
  var house = House {}
  house.pump(0, 1, 10_000.0, 1.0)
  house.pipe(1, 0, 9.0, opens_at)
  house.radiator(1, 0, 50.0, 0.01)
  state = house.solved_at_needs()
  expect state.flows[1].is_near(bypassed, 0.01) and state.drops[2].is_near(left, 1.0)
}

test "the pressure left may be zero or negative" {
  (need, left) = each((100.0, 0.0), (200.0, -30_000.0))
  var house = House {}
  house.pump(0, 1, 10_000.0, 1.0)
  house.radiator(1, 0, need, 1.0)
  expect house.solved_at_needs().drops[1].is_near(left, 0.01)
}

test "radiators in series have no pressures of their own, even if they need the same flow" {
  var house = House {}
  house.pump(0, 1, 10_000.0)
  house.radiator(1, 2, 60.0, 0.5)
  house.radiator(2, 0, each(60.0, 80.0), 0.5)
  expect house.at_needs() is none
}

test "a radiator with no flow has no direction to carry its need in" {
  var house = terrace(2, 20_000.0)
  house.pipe(98, 99, 1.0)
  house.radiator(99, 98, 50.0, 1.0)
  expect house.at_needs() is none
}

test "a pump's vast pressure away from its fixed flow excuses no error in a ring of pipes" {
  (at_rest, is_solved) = each((1e9, true), (1e12, true), (1e18, false), (1e24, false))
  var house = terrace(2, 20_000.0)
  house.products[0] = Product { at_rest, resistance: -at_rest / (300.0 * 300.0) }
  house.pipe(1, 3, 0.04)
  expect (house.at_needs() is not none) == is_solved
  if is_solved {
    flows = house.solved_at_needs().flows
    expect (0.01 * (flows[1].powi(2) + flows[4].powi(2))).is_near(0.04 * flows[7].powi(2), 0.1)
  }
}

test "needs that overflow when they're added up are unsolved, and the curves aren't blamed" {
  var house = terrace(2, 20_000.0)
  unbalanced = house.unbalanced()
  for at in [3, 6] {
    if edit house.system.parts[at].kind is :radiator(radiator) { radiator.need = F64.max_value() }
  }

  expect solve_at_needs(house.system, house.wide_open(), unbalanced, (_, _, _) => 1_000.0) is none
}

test "an impossible answer at the needed flows fails the call" {
  house = terrace(2, 20_000.0)
  spoiled = each(0, 1, 5)
  expect solve_at_needs(
    house.system,
    house.wide_open(),
    house.unbalanced(),
    (part, setting, flow) => {
      if part == spoiled and flow > 0.0 { F64.nan() } else { house.pressure(part, setting, flow) }
    },
  ) fails Unsolved.bad_answer(BadAnswer { part: spoiled, .. })
}
