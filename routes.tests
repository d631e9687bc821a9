import ./heating { Part }

// Part 0 feeds part 4, either through parts 1 and 2 or through part 3, which is entered backward.
fn routes(flows: [F64], trickle: F64 = 0.0) -> Routes {
  ends = [(0, 1), (1, 2), (2, 3), (3, 1), (3, 0)]
  Routes.new(Network.new(ends.map(((from, to)) => Part { from, to, kind: :pipe })), flows, trickle)
}

test "a loop follows the water by the fewest parts, unless that takes it through a trickle" {
  flows = [10.0, 9.0, 9.0, -1.0, 10.0]
  expect routes(flows).loop_through(4) == [0, 3, 4]
  expect routes(flows, 1.0).loop_through(4) == [0, 1, 2, 4]
}

test "there's no loop if the water doesn't come back" {
  expect routes([10.0, 0.0, 0.0, 10.0, 10.0]).loop_through(4) is none
}
