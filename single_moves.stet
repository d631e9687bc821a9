// Moves one valve at a time, with a trial for each move. That finds what the sweep misses outside a
// two-pipe system. It also mends a shortage in one wing, where the sweep's nearest trial can come
// before the rest of the building has opened far enough.
//
// Where there are too many valves to try each, only those that might give a room more water at no
// cost to any other are tried.

import ./aims { Rule }
import ./closing { could_close }
import ./curves { Curve, Curves, Unsolved }
import ./search { Search, has_met_no_failure, is_on_curves }

// A room plainly takes from the others if this much of its gain would come from them. Where they
// rest on jumps, the ramps that those are drawn as can seem to give up less than that.
const least_share_taken = 0.1

// Moves each valve in turn by one mark, until the rule keeps no such move.
//
// Returns the rooms on target whose valves could each still close by a mark without harm, which its
// last round of trials has shown. Closing them on the way could lead the search away from settings
// that reach every target.
pub fn try_each_valve(edit search: Search, rule: Rule, ask: Curves) -> List<Size> fails Unsolved {
  claim if succeeds and is_on_curves(old search, ask) { is_on_curves(search, ask) }
  claim if succeeds { has_met_no_failure() }

  adjustable = search.adjustable()
  var turn = 0, unmoved = 0, closable = List<Size>()
  while unmoved < adjustable.size {
    room = adjustable[turn]
    turn = (turn + 1) % adjustable.size
    unmoved += 1
    start = search.best.notches[room]
    for notch in [start - 1, start + 1] {
      if not (0 <= notch <= search.widest(room)) { continue }
      if notch > start and search.is_reached() { continue }
      trial = search.run_trial(search.best.notches_with(room, notch), ask)
      if search.offer(trial, rule) {
        unmoved = 0
        closable.clear()
        break
      }

      if notch < start and could_close(search, room, trial) { closable.push(room) }
    }
  }

  closable
}

// Opens single valves by one mark, until no such move is a free gain. One that turns out to be a
// clear gain is made too, since what it seems to take may only be the ramps' leakage.
pub fn open_where_free(edit search: Search, ask: Curves) fails Unsolved {
  claim if succeeds and is_on_curves(old search, ask) { is_on_curves(search, ask) }
  claim if succeeds { has_met_no_failure() }

  var has_moved = true
  while has_moved {
    has_moved = false
    candidates = find_unrivaled(search, ask)
    for room in candidates {
      trial = search.run_trial(search.best.notches_with(room, search.best.notches[room] + 1), ask)
      if search.offer(trial, :single_opening) { has_moved = true }
    }
  }
}

// Returns the radiators that are below target and can open, apart from those whose first drop of
// extra water would plainly come from the others. The curves aren't smoothed, so that isn't a
// guess.
fn find_unrivaled(search: Search, ask: Curves) -> List<Size> fails Unsolved {
  claim if succeeds { Curve.answer never failed }

  parts = search.system.parts
  rooms = search.aim.gaps(parts, search.best)
    .map(gap => gap.part)
    .filter(room => search.best.notches[room] < search.widest(room))
  if rooms.is_empty() { return [] }
  estimate = search.estimate(search.solver.finest, ask)
  rooms.filter(room => {
    response = estimate.response(search.solver.network, room) else return false
    var taken = 0.0
    for at, part in parts {
      gained = response.flows[at] * estimate.flows[room].sign() * estimate.flows[at].sign()
      if part.kind is :radiator(_) and gained < 0.0 { taken -= gained }
    }

    taken < least_share_taken
  })
}
