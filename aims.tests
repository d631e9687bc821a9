import ./heating { Radiator }
import ./prediction { Prediction }
import ./targets { find_shortfalls }

const room = Part { from: 1, to: 0, kind: :radiator(Radiator { need: 100.0, marks: [] }) }
const two_rooms: List<Part> = [room, room]

// Only the first room's valve moves, and the second room's pressure stays the same.
fn trial(notch: Size, flows: [F64]) -> Trial {
  shortfalls = find_shortfalls(two_rooms, flows)
  Trial {
    notches: [notch, 0],
    settings: [],
    prediction: Prediction { flows, drops: [1.0, 1.0], shortfalls, power: 0.0 },
  }
}

// The names of the rules that would keep this move of the first room's valve.
fn keeping(step: Int, had: [F64], has: [F64], aim: Aim = Aim { reserve: 0.0 }) -> List<Str> {
  rules: List<(Str, Rule)> = [
    ("restart", :restart),
    ("nearer", :nearer),
    ("estimated", :estimated_moves),
    ("opening", :single_opening),
    ("single", :single_move),
    ("after closing", :single_move_after_closing),
    ("closing", :closing(had)),
  ]
  (before, after) = (trial(1, had), trial(1 + step, has))
  rules.filter(((_, rule)) => aim.prefers(two_rooms, rule, before, after)).map(((name, _)) => name)
}

test "every rule but the one for closing keeps a clear gain that takes from another room" {
  expect keeping(1, [50.0, 95.0], [90.0, 90.0])
    == ["restart", "nearer", "estimated", "opening", "single", "after closing"]
}

test "no rule keeps it if it leaves more rooms short than the aim allows" {
  aim = Aim { reserve: 0.0, allowed: [Shortfall { part: 0, missing: 50.0 }] }
  expect keeping(1, [50.0, 100.0], [90.0, 99.0], aim) == []
}

test "a free gain is kept as a single move, though it's too small to be a clear one" {
  expect keeping(1, [99.95, 100.0], [99.96, 100.0])
    == ["restart", "nearer", "opening", "single", "after closing", "closing"]
}

test "saving water is only a single move if every target is reached" {
  expect keeping(-1, [200.0, 50.0], [150.0, 50.0]) == ["restart", "estimated", "closing"]
  expect keeping(-1, [200.0, 100.0], [150.0, 100.0])
    == ["restart", "estimated", "single", "after closing", "closing"]
}

test "after closing, a gain in a flat loop doesn't open a valve again" {
  kept_by = keeping(1, [150.0, 50.0], [200.0, 51.0])
  expect kept_by.has("single") and not kept_by.has("after closing")
}
