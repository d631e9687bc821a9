// Closes valves to save water. A room that stays below target can leave the nearest trial with
// valves that are needlessly wide, since how far they're open makes no difference to it.

import ./curves { Curve, Curves, Unsolved }
import ./flat { restore_flat_flows }
import ./harm { find_harmed, harms_no_room }
import ./search { Search, has_met_no_failure, is_on_curves }
import ./trials { Trial }

// Closes these rooms' valves a mark at a time, for as long as that's harmless, and returns whether
// it closed any.
pub fn close_where_free(
  edit search: Search,
  rooms: [Size],
  before_closing: [F64],
  ask: Curves,
) -> Bool fails Unsolved {
  claim if succeeds and is_on_curves(old search, ask) { is_on_curves(search, ask) }
  claim if succeeds { has_met_no_failure() }

  // Saving water leaves no room short or below target, and takes none from one that is.
  claim if succeeds {
    identical(search.best, old search.best)
      or harms_no_room(
        search.system.parts, search.aim.reserve, before_closing, search.best.prediction.flows,
      )
  }

  var batches: List<List<Size>> = [copy rooms], closed = Set<Size>()
  while batches.pop() is some(batch) {
    if batch.is_empty() { continue }
    var notches = copy search.best.notches
    for room in batch { notches[room] -= 1 }
    var trial = search.run_trial(notches, ask)
    flows = flows_after_closing(search, batch, trial)
    if flows != trial.prediction.flows { search.replace_flows(edit trial, flows, ask) }

    if search.offer(trial, :closing(before_closing)) {
      closed.extend(batch)
      batches.push(batch.filter(room => trial.notches[room] > 0))
    } else if batch.size > 1 {
      chilled = batch.filter(room => not search.aim.is_on_target(search.system.parts, flows, room))
      batches.append(split_batch(batch, chilled, closed))
    }
  }

  not closed.is_empty()
}

// Returns the smaller batches to try in place of one that did harm, with the next one last. A room
// that it `chilled` has usually gone as far as it can. But another valve in series may be to blame,
// so one that hasn't been `closed` at all gets a trial of its own.
fn split_batch(batch: [Size], chilled: [Size], closed: Set<Size>) -> List<List<Size>> {
  if chilled.is_empty() { return [batch[batch.size / 2..], batch[..batch.size / 2]] }
  var batches = chilled.filter(at => not closed.has(at)).map(at => List.filled(1, at))
  batches.push(batch.filter(at => not chilled.has(at)))
  batches
}

// Returns the rooms on target whose valves are estimated to close by a mark without harm, given
// those before them. A trial that reaches every target is left as it is.
pub fn suggest_closable(search: Search, ask: Curves) -> List<Size> fails Unsolved {
  claim if succeeds { Curve.answer never failed }

  if search.is_reached() { return [] }
  (parts, flows) = (search.system.parts, search.best.prediction.flows)
  var estimate = search.estimate(search.solver.coarsest, ask), closable = List<Size>()
  for room, notch in search.best.notches {
    if notch == 0 or not search.aim.is_on_target(parts, flows, room) { continue }
    response = estimate.response(search.solver.network, room) else continue
    moved = search.estimate_move(estimate, room, notch - 1, response, ask)
    if not search.aim.is_harmless(parts, flows, moved.flows) { continue }
    estimate = moved
    closable.push(room)
  }

  closable
}

// The trial has to differ from the best only in that this room's valve is tighter.
pub fn could_close(search: Search, room: Size, trial: Trial) -> Bool {
  (parts, aim, had) = (search.system.parts, search.aim, search.best.prediction.flows)
  aim.is_on_target(parts, had, room)
    and aim.is_on_target(parts, trial.prediction.flows, room)
    and aim.is_harmless(parts, had, flows_after_closing(search, [room], trial))
}

// Returns the flows of a trial that closed these valves, without any harm that's only due to where
// a flat loop's flow landed.
fn flows_after_closing(search: Search, closed: [Size], trial: Trial) -> List<F64> {
  (before, after) = (search.best.prediction, trial.prediction)
  harmed = find_harmed(search.system.parts, search.aim.reserve, before.flows, after.flows)
  restore_flat_flows(search.solver.network, before, after, closed, harmed)
}
