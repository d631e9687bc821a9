// Moves many valves at once in a large building, where a trial for each move would be slow. The
// moves are first estimated, and then those that look better are tried in batches.

import ./curves { Curve, Curves, Unsolved }
import ./prediction { follows_curves }
import ./search { Search, has_met_no_failure, is_on_curves }
import ./targets { find_shortfalls }
import ./trials { Trial, is_sound }

// Each round of estimates goes over every valve, and finds far less than the one before.
const max_rounds = 8

data Move { room: Size, notch: Size }

// Makes estimated moves from the end of the sweep, which suits every wing that can be suited. Moves
// from the nearest trial might not get back to that, so they're only made if this ends further off.
pub fn estimate_from(edit search: Search, end_of_sweep: Trial, ask: Curves) fails Unsolved {
  proved require is_sound(search.system, search.speeds, end_of_sweep)
  claim if succeeds
      and is_on_curves(old search, ask)
      and follows_curves(search.system, end_of_sweep.settings, end_of_sweep.prediction, ask) {
    is_on_curves(search, ask)
  }

  claim if succeeds { has_met_no_failure() }

  nearest = copy search.best
  _ = search.offer(end_of_sweep, :restart)
  move_by_estimates(edit search, ask)
  if search.offer(nearest, :nearer) { move_by_estimates(edit search, ask) }
}

pub fn move_by_estimates(edit search: Search, ask: Curves) fails Unsolved {
  claim if succeeds and is_on_curves(old search, ask) { is_on_curves(search, ask) }
  claim if succeeds { has_met_no_failure() }

  for _ in 0..max_rounds {
    moves = suggest_moves(search, ask)
    if not try_in_batches(edit search, moves, ask) { return }
  }
}

// Returns a move for each valve whose estimate is an improvement, given the moves before it.
fn suggest_moves(search: Search, ask: Curves) -> List<Move> fails Unsolved {
  claim if succeeds { Curve.answer never failed }

  (parts, aim) = (search.system.parts, search.aim)
  var estimate = search.estimate(search.solver.coarsest, ask)

  // The worst off go first. A room that only just has its need would stop any other from opening.
  var rooms = search.adjustable(), moves = List<Move>()
  rooms.sort_by(room => parts[room].need().map(need => estimate.flows[room].abs() / need) else 0.0)
  for room in rooms {
    response = estimate.response(search.solver.network, room) else continue
    var notch = search.best.notches[room]
    for step in [-1, 1] {
      while 0 <= notch + step <= search.widest(room) {
        moved = search.estimate_move(estimate, room, notch + step, response, ask)
        saves_water = step < 0 and aim.is_on_target(parts, moved.flows, room)
        if not aim.is_improved(parts, estimate.flows, moved.flows, saves_water) { break }
        if not aim.allows(parts, find_shortfalls(parts, moved.flows)) { break }
        (estimate, notch) = (moved, notch + step)
      }

      if notch != search.best.notches[room] {
        moves.push(Move { room, notch })
        break
      }
    }
  }

  moves
}

// Tries all the moves at once, and then fewer at a time wherever that's no improvement. Returns
// whether it made any.
fn try_in_batches(edit search: Search, moves: [Move], ask: Curves) -> Bool fails Unsolved {
  claim if succeeds and is_on_curves(old search, ask) { is_on_curves(search, ask) }
  claim if succeeds { has_met_no_failure() }

  var done = 0, batch_size = moves.size, has_moved = false
  while done < moves.size {
    batch = moves[done..].first_items(batch_size)
    var notches = copy search.best.notches
    for move in batch { notches[move.room] = move.notch }
    trial = search.run_trial(notches, ask)
    if search.offer(trial, :estimated_moves) {
      (done, batch_size, has_moved) = (done + batch.size, 2 * batch.size, true)
    } else if batch.size > 1 {
      batch_size = batch.size / 2
    } else {
      done += 1
    }
  }

  has_moved
}
