import ./heating { Radiator }

// Ranks marks 1 and 2 of a valve.
fn ranked(ask: Curves, need: F64 = 50.0, reserve: F64 = 0.0) -> List<Size> {
  part = Part { from: 0, to: 1, kind: :radiator(Radiator { need, marks: [1.0, 2.0] }) }
  rank_marks(0, part, reserve, 20_000.0, ask)
}

test "marks whose curves cross are ranked by their loss at the target" {
  // The curves cross at a flow of 100.
  (need, reserve, ranking): (F64, F64, List<Size>) =
    each((50.0, 0.0, [0, 1]), (200.0, 0.0, [1, 0]), (80.0, 0.2, [0, 1]), (80.0, 0.3, [1, 0]))
  expect ranked((_, mark, flow) => flow * if mark == 1.0 { 100.0 } else { flow }, need, reserve)
    == ranking
}

test "losses at the need that are within a millionth don't decide which mark is tighter" {
  // The first mark loses a little more at the need, but the second lets far less through.
  (extra, ranking): (F64, List<Size>) = each((0.0, [1, 0]), (9e-7, [1, 0]), (2e-6, [0, 1]))
  expect ranked((_, mark, flow) => {
    if mark == 1.0 { flow * (1.0 + extra) } else { flow + 1_000.0 * max(0.0, flow - 60.0) }
  }) == ranking
}

test "marks that only differ over a narrow range of flows are told apart there" {
  jumps_at = each(5.0, 40.0, 60.0, 140.0)
  expect ranked((_, mark, flow) => {
    flow * flow / 2.0
      + if flow > jumps_at * if mark == 1.0 { 1.02 } else { 1.0 } { 100.0 } else { 0.0 }
  }) == [1, 0]
}

test "behind a blockage, the mark that loses a trace more throughout is the tighter" {
  expect ranked((_, mark, flow) => flow * flow * if mark == 1.0 { 1e9 } else { 1e9 + 1.0 })
    == [1, 0]
}

test "marks that only differ by rounding are in the order of their numbers" {
  error = each(1e-9, -1e-9)
  expect ranked((_, mark, flow) => flow * if mark == 1.0 { 1.0 + error * flow.sin() } else { 1.0 })
    == [0, 1]
}
