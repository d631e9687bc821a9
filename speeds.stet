// Decides which choice of the pumps' speeds serves best.

import ./heating { Part }
import ./prediction { Shortfall, squared_shortfalls }

// Sums of squared shortfalls count as equal within this much of the least, so that a room that no
// speed can help doesn't turn the pump up.
const equal_shortages = 1e-6

// Powers count as equal within this fraction of the least.
const equal_powers = 1e-6

// One speed for each pump that lists any, and what happens once the valves are set for those.
pub data Choice {
  // For each part, its speed, or none if it lists no speeds.
  speeds: List<F64?>,
  // As in a prediction.
  power: F64,
  shortfalls: List<Shortfall>,
}

// Returns the position of the first choice with the least power, of those that serve the rooms
// best.
pub fn find_best(parts: [Part], choices: [Choice]) -> Size {
  require choices.size > 0

  contenders = find_contenders(parts, choices)
  least = contenders.map(at => choices[at].power).min() else panic("some choice is the fairest")
  contenders.first_where(at => choices[at].power <= least * (1.0 + equal_powers))
    else panic("a power is never negative")
}

// Returns the positions of the choices that leave no room short, or else of the fairest.
fn find_contenders(parts: [Part], choices: [Choice]) -> List<Size> {
  positions = List<Size>.filled_by(choices.size, at => at)
  sufficient = positions.filter(at => choices[at].shortfalls.is_empty())
  if not sufficient.is_empty() { return sufficient }

  shortages = choices.map(choice => squared_shortfalls(parts, choice.shortfalls))
  least = shortages.min() else panic("there's always a choice")
  positions.filter(at => shortages[at] <= least + equal_shortages)
}
