import ./houses { House }

// Each choice is given as its power, and what's missing from rooms that need 100 and 1,000.
fn best_of(figures: [(F64, F64, F64)]) -> Size {
  var house = House {}
  house.radiator(1, 0, 100.0, 1.0)
  house.radiator(1, 0, 1_000.0, 1.0)
  choices = figures.map(((power, small, large)) => {
    shortfalls = [Shortfall { part: 0, missing: small }, Shortfall { part: 1, missing: large }]
    Choice { speeds: [], power, shortfalls: shortfalls.filter(room => room.missing > 0.0) }
  })

  find_best(house.system.parts, choices)
}

test "of the choices that leave no room short, the one with the least power is taken" {
  expect best_of([(9.0, 0.0, 0.0), (1.0, 20.0, 0.0), (5.0, 0.0, 0.0), (7.0, 0.0, 0.0)]) == 2
}

test "no saving of power excuses the least shortfall, if another choice has none" {
  expect best_of([(1.0, each(1e-9, 1e-300), 0.0), (1e9, 0.0, 0.0)]) == 1
}

test "shortfalls are compared by their squares, each as a fraction of its need" {
  expect best_of([(1.0, 20.0, 0.0), (2.0, 0.0, 100.0)]) == 1
  expect best_of([(1.0, 30.0, 0.0), (2.0, 20.0, 200.0)]) == 1
}

test "a shortage that's within a millionth of the least is as good" {
  (missing, best) = each((0.99, 0), (1.01, 1))
  expect best_of([(1.0, 100.0, missing), (2.0, 100.0, 0.0)]) == best
}

test "powers within a millionth of the least are equal, and the first of equals is taken" {
  (scale, missing) = (each(1e-9, 1.0, 1e9), each(0.0, 50.0))
  (ratio, best) = each((1.0, 0), (1.00000099, 0), (1.00000101, 1))
  expect best_of([(scale * ratio, missing, 0.0), (scale, missing, 0.0)]) == best
}

test "equals are measured from the least, and not from each other" {
  expect best_of([(1.0000016, 0.0, 0.0), (1.0000008, 0.0, 0.0), (1.0, 0.0, 0.0)]) == 1
  expect best_of([(3.0, 100.0, 0.0), (2.0, 100.0, 0.9), (1.0, 100.0, 1.2)]) == 1
}

test "powers of zero are equal, and so are those that overflow" {
  power = each(0.0, F64.infinity())
  expect best_of([(power, 1.0, 0.0), (power, 0.0, 0.0), (power, 0.0, 0.0)]) == 1
}
