import ./houses { House }

// A pump feeds a room, which is part 1, and a loft, which is part 3, through a pipe.
fn network() -> Network {
  var house = House {}
  house.pump(0, 1, 0.0)
  house.radiator(1, 0, 100.0, 0.0)
  house.pipe(1, 2, 0.0)
  house.radiator(2, 0, 150.0, 0.0)
  Network.new(house.system.parts)
}

fn prediction(room: F64, loft: F64, pipe_drop: F64) -> Prediction {
  Prediction {
    flows: [room + loft, room, loft, loft],
    drops: [-900.0, 900.0, pipe_drop, 900.0 - pipe_drop],
    shortfalls: [],
    power: 0.0,
  }
}

// The flows that are left once a valve has been moved, and the loft's has been restored.
fn restored(moved: Size, after: Prediction) -> List<F64> {
  restore_flat_flows(network(), prediction(300.0, 96.5, 800.0), after, [moved], [3])
}

test "a room gets back what it lost around a flat loop" {
  expect restored(1, prediction(140.0, 96.25, 800.0)) == [236.5, 140.0, 96.5, 96.5]
}

test "it doesn't if its pressure changed" {
  after = prediction(140.0, 96.25, 810.0)
  expect restored(1, after) == after.flows
}

test "nor does it if a valve in its loop was moved, even if no pressure changed" {
  after = prediction(300.0, 90.0, 800.0)
  expect restored(2, after) == after.flows
}

test "no part is taken outside the range of flows that's known to be flat" {
  expect restored(0, prediction(300.125, 96.25, 800.0)) == [396.375, 300.0, 96.375, 96.375]
}
