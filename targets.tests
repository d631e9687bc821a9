import ./heating { Radiator }

const room = Part { from: 1, to: 0, kind: :radiator(Radiator { need: 50.0, marks: [] }) }
const two_rooms: List<Part> = [Part { from: 0, to: 1, kind: :pump }, room, room]

test "the least shortfall is named, whichever way the water runs" {
  expect find_shortfalls(two_rooms, [0.0, 50.0, -50.0]) == []
  expect find_shortfalls(two_rooms, [0.0, 50.0 - 1.0 / 1024.0, -20.0])
    == [Shortfall { part: 1, missing: 1.0 / 1024.0 }, Shortfall { part: 2, missing: 30.0 }]
}

test "a radiator is below target by its need times one plus the reserve, less its flow" {
  expect find_gaps(two_rooms, [0.0, 62.5, -62.5], 0.25) == []
  expect find_gaps(two_rooms, [0.0, 60.0, -20.0], 0.25)
    == [Gap { part: 1, missing: 2.5 }, Gap { part: 2, missing: 42.5 }]
}

test "a share and the distance are measured in fractions of the target" {
  gaps = find_gaps(two_rooms, [0.0, 75.0, 50.0], 1.0)
  expect gaps.map(gap => share_of_target(two_rooms, gap, 1.0)) == [0.75, 0.5]
  expect distance_from_targets(two_rooms, gaps, 1.0) == 0.25 * 0.25 + 0.5 * 0.5
}
