// Measures the rooms' flows against their needs and their targets. Each has its own words:
//
// - A room that's below its need is short, by its shortfall. The sum of the squared shortfalls,
//   each as a fraction of its need, is the shortage.
// - A room that's below its target has a gap. The sum of the squared gaps is the distance from the
//   targets.
//
// With no reserve, the two are the same.

import ./heating { Part }

// A radiator that gets less than it needs, or in a list of those below target, less than its
// target.
pub data Shortfall {
  part: Size,
  // Its need or its target, less the flow through it in either direction.
  missing: F64,
}

// A room that's below its target. The header has one type for both.
pub type Gap = Shortfall

// A flow that isn't a number counts as short too.
spec fn is_short(part: Part, flow: F64) -> Bool {
  part.kind is :radiator(radiator) and not (flow.abs() >= radiator.need)
}

spec fn is_true_shortfall(shortfall: Shortfall, parts: [Part], flows: [F64]) -> Bool {
  at = shortfall.part
  at < parts.size
    and at < flows.size
    and is_short(parts[at], flows[at])
    and parts[at].kind is :radiator(radiator)
    and identical(shortfall.missing, radiator.need - flows[at].abs())
}

// Each radiator that's short is named once, in the order of the parts, and nothing else is.
pub spec fn names_the_short(parts: [Part], flows: [F64], shortfalls: [Shortfall]) -> Bool {
  flows.size == parts.size
    and every shortfall in shortfalls { is_true_shortfall(shortfall, parts, flows) }
    and every at in 0..parts.size {
      if is_short(parts[at], flows[at]) { shortfalls.any(shortfall => shortfall.part == at) }
    }
    and every at in 1..shortfalls.size { shortfalls[at - 1].part < shortfalls[at].part }
}

// How far a radiator's flow is below its need times one plus the reserve, or none if it isn't.
spec fn missing_from_target(part: Part, reserve: F64, flow: F64) -> F64? {
  :radiator(radiator) = part.kind else return none
  target = if reserve == 0.0 { radiator.need } else { radiator.need * (1.0 + reserve) }
  if flow.abs() >= target { none } else { target - flow.abs() }
}

// Each radiator that's below target is listed once, in the order of the parts, with the difference,
// and nothing else is.
pub spec fn lists_below_target(parts: [Part], reserve: F64, flows: [F64], listed: [Gap]) -> Bool {
  flows.size == parts.size
    and every below in listed {
      below.part < parts.size
        and missing_from_target(parts[below.part], reserve, flows[below.part]) is some(missing)
        and identical(below.missing, missing)
    }
    and every at in 0..parts.size {
      if missing_from_target(parts[at], reserve, flows[at]) is not none {
        listed.any(below => below.part == at)
      }
    }
    and every at in 1..listed.size { listed[at - 1].part < listed[at].part }
}

// The sum of the squares of what's missing, each as a fraction of its radiator's need.
pub spec fn squares_over_needs(parts: [Part], rooms: [Shortfall]) -> F64 {
  last = rooms.last() else return 0.0
  before = squares_over_needs(parts, rooms[..rooms.size - 1])
  if last.part >= parts.size { return before }
  :radiator(radiator) = parts[last.part].kind else return before
  fraction = last.missing / radiator.need
  before + fraction * fraction
}

pub fn find_shortfalls(parts: [Part], flows: [F64]) -> List<Shortfall> {
  require flows.size == parts.size
  claim names_the_short(parts, flows, result)

  find_gaps(parts, flows, 0.0)
}

pub fn find_gaps(parts: [Part], flows: [F64], reserve: F64) -> List<Gap> {
  require flows.size == parts.size
  claim lists_below_target(parts, reserve, flows, result)
  claim if reserve == 0.0 { names_the_short(parts, flows, result) }

  var gaps = List<Gap>()
  for at, part in parts {
    :radiator(radiator) = part.kind else continue
    target = radiator.target(reserve)
    if flows[at].abs() >= target { continue }
    gaps.push(Gap { part: at, missing: target - flows[at].abs() })
  }

  gaps
}

// Sums the squares of some shortfalls or gaps, each as a fraction of its radiator's need. Squaring
// makes one very cold room worse than two cool ones, but doesn't let a hopeless radiator drag all
// the others down to its level.
pub fn sum_of_squares(parts: [Part], rooms: [Shortfall]) -> F64 {
  claim identical(result, squares_over_needs(parts, rooms))

  var total = 0.0
  for room in rooms {
    fraction = fraction_of_need(parts, room)
    total += fraction * fraction
  }

  total
}

// The same sum, with each gap as a fraction of its target. Rounding decides between trials that
// are equally near, so dividing each gap by its target would change some plans.
pub fn distance_from_targets(parts: [Part], gaps: [Gap], reserve: F64) -> F64 {
  sum_of_squares(parts, gaps) / ((1.0 + reserve) * (1.0 + reserve))
}

// The fraction of its target that the room gets.
pub fn share_of_target(parts: [Part], gap: Gap, reserve: F64) -> F64 {
  1.0 - fraction_of_need(parts, gap) / (1.0 + reserve)
}

fn fraction_of_need(parts: [Part], room: Shortfall) -> F64 {
  room.missing / (parts[room.part].need() else panic("only a radiator has a need"))
}
