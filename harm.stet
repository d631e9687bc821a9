// Decides whether closing some valves has cost any room anything.

import ./heating { Part }

// As a fraction of its need, a room has lost no water if it's less than this.
pub const trace_of_water = 1e-6

// A room that had its need or its target still has it. One that's below target has lost at most a
// millionth of its need.
spec fn keeps_its_water(part: Part, reserve: F64, before: F64, after: F64) -> Bool {
  :radiator(radiator) = part.kind else return true
  (had, has, need) = (before.abs(), after.abs(), radiator.need)
  target = if reserve == 0.0 { need } else { need * (1.0 + reserve) }
  (if had >= need { has >= need })
    and (if had >= target { has >= target })
    and (has >= target or has >= had - 1e-6 * need)
}

pub spec fn harms_no_room(parts: [Part], reserve: F64, before: [F64], after: [F64]) -> Bool {
  before.size == parts.size
    and after.size == parts.size
    and every at in 0..parts.size { keeps_its_water(parts[at], reserve, before[at], after[at]) }
}

// Returns the radiators that the flows `after` leave short or below target for the first time, or
// further below than they were.
pub fn find_harmed(parts: [Part], reserve: F64, before: [F64], after: [F64]) -> List<Size> {
  require before.size == parts.size, after.size == parts.size
  claim if result.is_empty() { harms_no_room(parts, reserve, before, after) }
  claim every at in 0..parts.size {
    result.has(at) != keeps_its_water(parts[at], reserve, before[at], after[at])
  }

  List<Size>.filled_by(parts.size, at => at).filter(at => {
    :radiator(radiator) = parts[at].kind else return false
    (had, has, target) = (before[at].abs(), after[at].abs(), radiator.target(reserve))
    [radiator.need, target].any(level => had >= level and not (has >= level))
      or not (has >= target or has >= had - trace_of_water * radiator.need)
  })
}
