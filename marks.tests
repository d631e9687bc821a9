import ./heating { Radiator }

test "marks whose curves cross are ranked by their loss at the needed flow" {
  (need, ranking): (F64, List<Size>) = each((50.0, [0, 1]), (200.0, [1, 0]))
  part = Part { from: 0, to: 1, kind: :radiator(Radiator { need, marks: [1.0, 2.0] }) }
  expect rank_marks(
    0,
    part,
    0.0,
    20_000.0,
    (_, mark, flow) => flow * if mark == 1.0 { 100.0 } else { flow },
  ) == ranking
}

test "with a reserve, marks whose curves cross are ranked by their loss at the target" {
  (reserve, ranking): (F64, List<Size>) = each((0.2, [0, 1]), (0.3, [1, 0]))
  part = Part { from: 0, to: 1, kind: :radiator(Radiator { need: 80.0, marks: [1.0, 2.0] }) }
  expect rank_marks(
    0,
    part,
    reserve,
    20_000.0,
    (_, mark, flow) => flow * if mark == 1.0 { 100.0 } else { flow },
  ) == ranking
}
