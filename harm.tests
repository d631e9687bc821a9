import ./heating { Radiator }

// The room needs 100, and has a target of 150.
fn is_harmed(before: F64, after: F64) -> Bool {
  parts = [
    Part { from: 0, to: 1, kind: :pump },
    Part { from: 1, to: 0, kind: :radiator(Radiator { need: 100.0, marks: [] }) },
  ]
  find_harmed(parts, 0.5, [before, before], [after, after]) == [1]
}

test "a room may lose any water that's above its target, in either direction" {
  expect not is_harmed(400.0, 150.0) and not is_harmed(-400.0, -150.0)
}

test "a room that's below target may lose a trace, and no more" {
  had = each(60.0, 120.0)
  expect not is_harmed(had, had - 0.00009) and is_harmed(had, had - 0.00011)
}

test "even a trace may not take a room below its need or its target" {
  had = each(100.0, 150.0)
  expect is_harmed(had, had - 1e-9)
}
