// The first stage of a search, which opens the valves from their tightest.
//
// In a two-pipe system, opening one valve only takes water from the others. So a room that's below
// target now would be below it at this mark in any wider settings too, and the sweep can't pass
// settings that suit every room. In other layouts, such as radiators in series, opening one valve
// can help another room, so every valve wide open is worth a trial too.

import ./curves { Curves, Unsolved }
import ./prediction { follows_curves }
import ./search { Search, has_met_no_failure, is_on_curves }
import ./targets { share_of_target }
import ./trials { Trial, is_sound }

// Radiators whose shares of their targets are this close count as equally badly off, and open
// together. That keeps the number of trials from growing with the number of radiators.
const share_step = 0.01

// Opens the valves of the rooms that are worst off, a mark at a time, until none that's below
// target can open any further. It keeps the nearest trial on the way, and returns the last.
pub fn open_worst_first(edit search: Search, ask: Curves) -> Trial fails Unsolved {
  claim if succeeds { is_sound(search.system, search.speeds, result) }
  claim if succeeds and is_on_curves(old search, ask) {
    is_on_curves(search, ask)
      and follows_curves(search.system, result.settings, result.prediction, ask)
  }

  claim if succeeds { has_met_no_failure() }

  var latest = copy search.best, level = 0.0
  while next_notches(search, latest, edit level) is some(notches) {
    latest = search.run_trial(notches, ask)
    _ = search.offer(latest, :nearer)
  }

  latest
}

// Returns the notches with each room opened by a mark, if it's below target and its share is under
// `level`. It first raises the level if there's no such room. Returns none if none can open.
fn next_notches(search: Search, latest: Trial, edit level: F64) -> List<Size>? {
  (parts, aim) = (search.system.parts, search.aim)
  shares = aim.gaps(parts, latest)
    .filter(gap => latest.notches[gap.part] < search.widest(gap.part))
    .map(gap => (gap.part, share_of_target(parts, gap, aim.reserve)))
  lowest = try shares.map(((_, share)) => share).min()
  if lowest >= level { level = lowest + share_step }
  var notches = copy latest.notches
  for (room, share) in shares {
    if share < level { notches[room] += 1 }
  }

  notches
}

// Returns whether every valve wide open is nearer to the targets, and so was kept.
pub fn try_wide_open(edit search: Search, ask: Curves) -> Bool fails Unsolved {
  claim if succeeds and is_on_curves(old search, ask) { is_on_curves(search, ask) }
  claim if succeeds { has_met_no_failure() }

  notches = List.filled_by(search.system.parts.size, at => search.widest(at))
  wide_open = search.run_trial(notches, ask)
  search.offer(wide_open, :nearer)
}
