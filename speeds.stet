// Lists the ways to choose the pumps' speeds, and decides which serves best.

import ./heating { Invalid, Part, max_choices }
import ./prediction { Shortfall, squared_shortfalls }

// Sums of squared shortfalls count as equal within this much of the least, so that a room that no
// speed can help doesn't turn the pump up.
const equal_shortages = 1e-6

// Powers count as equal within this fraction of the least.
const equal_powers = 1e-6

// One speed for each pump that lists any, and what happens once the valves are set for those.
pub data Choice {
  // For each part, its speed, or none if it lists no speeds.
  speeds: List<F64?>,
  // As in a prediction.
  power: F64,
  shortfalls: List<Shortfall>,
}

// Returns the speeds of every choice, in the order that breaks ties. The system has to be valid.
pub fn list_choices(parts: [Part]) -> List<List<F64?>> fails Invalid {
  var choices: List<List<F64?>> = [List<F64?>.filled(parts.size, none)]
  for at, part in parts {
    :pump_with_speeds(listed) = part.kind else continue
    if listed.is_empty() { continue }
    var speeds = listed.sorted()
    speeds.dedup()
    if choices.size * speeds.size > max_choices { fail :too_many_choices }
    choices = choices.flat_map(choice => speeds.map(speed => with_speed(choice, at, speed)))
  }

  choices
}

fn with_speed(take choice: List<F64?>, pump: Size, speed: F64) -> List<F64?> {
  choice[pump] = speed
  choice
}

// Returns the position of the first choice with the least power, of those that serve the rooms
// best.
pub fn find_best(parts: [Part], choices: [Choice]) -> Size {
  require choices.size > 0

  contenders = find_contenders(parts, choices)
  least = contenders.map(at => choices[at].power).min() else panic("some choice is the fairest")
  contenders.first_where(at => choices[at].power <= least * (1.0 + equal_powers))
    else panic("a power is never negative")
}

// Returns the positions of the choices that leave no room short, or else of the fairest.
fn find_contenders(parts: [Part], choices: [Choice]) -> List<Size> {
  positions = List<Size>.filled_by(choices.size, at => at)
  sufficient = positions.filter(at => choices[at].shortfalls.is_empty())
  if not sufficient.is_empty() { return sufficient }

  shortages = choices.map(choice => squared_shortfalls(parts, choice.shortfalls))
  least = shortages.min() else panic("there's always a choice")
  positions.filter(at => shortages[at] <= least + equal_shortages)
}
