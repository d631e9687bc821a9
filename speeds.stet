// Lists the ways to choose the pumps' speeds, and decides which serves best.

import ./heating { Invalid, Part, are_speeds, is_marked, max_choices }
import ./targets { Gap, Shortfall, squares_over_needs, sum_of_squares }

// Shortages, or distances from the targets, count as equal within this much of the least, so that a
// room that no speed can help doesn't turn the pump up.
const equal_sums = 1e-6

// Powers count as equal within this fraction of the least.
const equal_powers = 1e-6

// One speed for each pump that lists any, and what happens once the valves are set for those.
pub data Choice {
  // For each part, its speed, or none if it lists no speeds.
  speeds: List<F64?>,
  // As in a prediction.
  power: F64,
  shortfalls: List<Shortfall>,
  // As in a plan.
  below_target: List<Gap>,
}

// How many ways there are to choose the speeds of the first `count` parts.
spec fn choice_count(parts: [Part], count: Int) -> Int {
  claim result >= 1

  if count <= 0 or count > parts.size { return 1 }
  before = choice_count(parts, count - 1)
  :pump_with_speeds(speeds) = parts[count - 1].kind else return before
  before * max(1, speeds.sorted().deduped().size)
}

pub spec fn has_too_many_choices(parts: [Part]) -> Bool { choice_count(parts, parts.size) > 100 }

proof fn later_parts_remove_no_choices(parts: [Part], count: Int) {
  require 0 <= count <= parts.size
  claim choice_count(parts, count) <= choice_count(parts, parts.size)
  decreases parts.size - count

  if count < parts.size { later_parts_remove_no_choices(parts, count + 1) }
}

// The first `count` parts have their speeds, and the rest have none yet.
spec fn has_speeds_before(count: Int, parts: [Part], speeds: [F64?]) -> Bool {
  speeds.size == parts.size and every at in 0..parts.size {
    if at < count and parts[at].kind is not :radiator(_) {
      is_marked(parts[at], speeds[at])
    } else {
      speeds[at] is none
    }
  }
}

spec fn agree_before(count: Int, speeds: [F64?], others: [F64?]) -> Bool {
  count <= speeds.size
    and count <= others.size
    and every at in 0..count { speeds[at] == others[at] }
}

// No way to choose the speeds is left out.
pub spec fn has_every_choice(parts: [Part], listed: [List<F64?>]) -> Bool {
  every speeds: List<F64?> {
    if are_speeds(parts, speeds) {
      any choice in listed { agree_before(parts.size, choice, speeds) }
    }
  }
}

// The choice leaves no room short. Or else none does, and it's within 0.000001 of the fairest.
spec fn serves_needs_best(choice: Choice, choices: [Choice], parts: [Part]) -> Bool {
  if any other in choices { other.shortfalls.size == 0 } { return choice.shortfalls.size == 0 }
  every other in choices {
    squares_over_needs(parts, choice.shortfalls)
      <= squares_over_needs(parts, other.shortfalls) + 1e-6
  }
}

// The choice reaches every target. Or else none does, and of those that serve the needs best, it's
// within 0.000001 of the nearest to the targets.
spec fn serves_best(choice: Choice, choices: [Choice], parts: [Part]) -> Bool {
  if any other in choices { other.below_target.size == 0 } { return choice.below_target.size == 0 }
  serves_needs_best(choice, choices, parts) and every other in choices {
    if serves_needs_best(other, choices, parts) {
      squares_over_needs(parts, choice.below_target)
        <= squares_over_needs(parts, other.below_target) + 1e-6
    }
  }
}

// Of the choices that serve best, this is one, and it's within a millionth of the least power.
spec fn is_among_best(choice: Choice, choices: [Choice], parts: [Part]) -> Bool {
  serves_best(choice, choices, parts) and every other in choices {
    if serves_best(other, choices, parts) { choice.power <= other.power * (1.0 + 1e-6) }
  }
}

pub spec fn is_first_of_best(chosen: Size, choices: [Choice], parts: [Part]) -> Bool {
  chosen < choices.size
    and is_among_best(choices[chosen], choices, parts)
    and every at in 0..chosen { not is_among_best(choices[at], choices, parts) }
}

// Returns the speeds of every choice, in the order that breaks ties. The system has to be valid.
pub fn list_choices(parts: [Part]) -> List<List<F64?>> fails Invalid {
  proved require every part in parts {
    if part.kind is :pump_with_speeds(speeds) {
      every speed in speeds { speed.is_finite() }
    }
  }

  claim if succeeds { has_every_choice(parts, result) }
  claim fails == has_too_many_choices(parts)
  claim if fails mistake { mistake is :too_many_choices }
  claim if succeeds { 1 <= result.size <= 100 }
  claim if succeeds {
    every speeds in result { are_speeds(parts, speeds) }
  }

  var choices: List<List<F64?>> = [List<F64?>.filled(parts.size, none)]
  for at, part in parts {
    invariant choices.size == choice_count(parts, at) and choices.size <= 100
    invariant every choice in choices { has_speeds_before(at, parts, choice) }
    invariant every wanted: List<F64?> {
      if are_speeds(parts, wanted) {
        any choice in choices { agree_before(at, choice, wanted) }
      }
    }

    proof later_parts_remove_no_choices(parts, at + 1)
    :pump_with_speeds(listed) = part.kind else continue
    if listed.is_empty() { continue }
    var speeds = listed.sorted()
    speeds.dedup()
    if choices.size * speeds.size > max_choices { fail :too_many_choices }
    prove every speed in speeds { is_marked(part, speed) }
    spec before = choices
    choices = at_each_speed(choices, at, speeds)
    prove every wanted: List<F64?> {
      if are_speeds(parts, wanted) {
        any choice in choices { agree_before(at + 1, choice, wanted) }
      }
    } by {
      if before.first_where(choice => agree_before(at, choice, wanted)) is some(start) {
        prove is_marked(part, wanted[at])
        if speeds.first_where(speed => wanted[at] == speed) is some(speed) {
          prove agree_before(at + 1, start.with_item_at(at, some(speed)), wanted)
        }
      }
    }
  }

  choices
}

// Returns each choice in turn, with this pump at each of its speeds.
fn at_each_speed(choices: [List<F64?>], pump: Size, speeds: [F64]) -> List<List<F64?>> {
  require choices.all(choice => pump < choice.size)
  claim result.size == choices.size * speeds.size
  claim every longer in result {
    any choice in choices {
      any speed in speeds { identical(longer, choice.with_item_at(pump, some(speed))) }
    }
  }

  claim every choice in choices {
    every speed in speeds {
      any longer in result { identical(longer, choice.with_item_at(pump, some(speed))) }
    }
  }

  var extended = List<List<F64?>>()
  for choice in choices {
    for speed in speeds {
      var longer = copy choice
      longer[pump] = speed
      extended.push(longer)
    }
  }

  extended
}

// Returns the position of the first choice with the least power, of those that serve the rooms
// best.
pub fn find_best(parts: [Part], choices: [Choice]) -> Size {
  require choices.size > 0
  claim is_first_of_best(result, choices, parts)

  contenders = find_contenders(parts, choices)
  least = contenders.map(at => choices[at].power).min() else panic("some choice is the fairest")
  contenders.first_where(at => choices[at].power <= least * (1.0 + equal_powers))
    else panic("a power is never negative")
}

// Returns the positions of the choices that reach every target, or else of the nearest to them
// among those that serve the needs best.
fn find_contenders(parts: [Part], choices: [Choice]) -> List<Size> {
  claim every at in result { at < choices.size }
  claim every later in 0..result.size {
    every earlier in 0..later { result[earlier] < result[later] }
  }

  claim every at in 0..choices.size { result.has(at) == serves_best(choices[at], choices, parts) }

  positions = List<Size>.filled_by(choices.size, at => at)
  on_target = positions.filter(at => choices[at].below_target.is_empty())
  if not on_target.is_empty() { return on_target }

  distances = choices.map(choice => sum_of_squares(parts, choice.below_target))
  near_least(find_fairest(parts, choices), distances)
}

// Returns the positions of the choices that leave no room short, or else of the fairest.
fn find_fairest(parts: [Part], choices: [Choice]) -> List<Size> {
  claim every at in result { at < choices.size }
  claim every later in 0..result.size {
    every earlier in 0..later { result[earlier] < result[later] }
  }

  claim every at in 0..choices.size {
    result.has(at) == serves_needs_best(choices[at], choices, parts)
  }

  positions = List<Size>.filled_by(choices.size, at => at)
  sufficient = positions.filter(at => choices[at].shortfalls.is_empty())
  if not sufficient.is_empty() { return sufficient }

  shortages = choices.map(choice => sum_of_squares(parts, choice.shortfalls))
  near_least(positions, shortages)
}

// Returns those of the positions whose sums count as equal to the least of theirs.
fn near_least(positions: [Size], sums: [F64]) -> List<Size> {
  require positions.all(at => at < sums.size)
  claim every at in result { positions.has(at) }
  claim every at in positions {
    result.has(at) == every other in positions { sums[at] <= sums[other] + 1e-6 }
  }

  least = positions.map(at => sums[at]).min() else panic("there's always a choice")
  positions.filter(at => sums[at] <= least + equal_sums)
}
