// Chooses the valves' settings.
//
// The search starts with every valve at its tightest, and opens those of the radiators that are
// worst off, a mark at a time, until no short radiator has a wider mark left. In a two-pipe system,
// opening one valve only takes water from the others. So a radiator that's short now would be short
// at this mark in any wider choice too, and the search can't pass a choice that suits every room.
// If there's none, it keeps the fairest that it saw on the way.
//
// In other layouts, such as radiators in series, opening one valve can help another radiator. So
// the search also tries every valve wide open, and then moves single valves while that helps.
// That also mends a shortage in one wing, where the fairest trial can come before the rest of the
// building has opened far enough. A trial for each move is slow in a large building, so there the
// moves are first estimated, and tried in batches.
//
// However large the building is, the search doesn't end while a room that's below target could have
// more water at no cost to any other.
//
// A room that stays below target can leave the fairest trial with valves that are needlessly wide,
// since how far they're open makes no difference to it. So last, those are closed.
//
// With a reserve, it does the same with each radiator's target in place of its need. But the
// fairest way to miss the targets can take one room below its need, to bring others nearer to
// theirs. If it does, the search is made for the needs, and then goes on toward the targets with
// what's left.

import ./aims { Aim, Rule, is_no_worse }
import ./curves { Curve, Curves, Unsolved, is_fair_question }
import ./flat { restore_flat_flows }
import ./harm { find_harmed, harms_no_room }
import ./heating { System, are_speeds, is_marked }
import ./prediction { follows_curves }
import ./search { Search, has_met_no_failure, is_on_curves }
import ./targets { find_shortfalls, share_of_target }
import ./trials { Trial, is_sound }

// Radiators whose shares of their targets are this close count as equally badly off, and open
// together. That keeps the number of trials from growing with the number of radiators.
const share_step = 0.01

// Each round of estimates goes over every valve, and finds far less than the one before.
const max_rounds = 8

// A room plainly takes from the others if this much of its gain would come from them. Where they
// rest on jumps, the ramps that those are drawn as can seem to give up less than that.
const least_share_taken = 0.1

// The numbers of adjustable valves at which the search changes its methods. Tests lower them to
// treat a small house as a large one.
pub data Thresholds {
  // A system with no more than this is quick enough without estimates.
  max_unestimated: Size = 30,
  // Trying each valve's moves takes a time that grows with the square of their number.
  max_tried_singly: Size = 200,
}

data Move { room: Size, notch: Size }

// The system has to be valid. `speeds` has each pump's setting, which is kept, and none for every
// other part.
pub fn choose_settings(
  system: System,
  speeds: [F64?],
  reserve: F64,
  ask: Curves,
  thresholds: Thresholds = Thresholds {},
) -> Trial fails Unsolved {
  proved require are_speeds(system.parts, speeds)
  claim if succeeds { is_sound(system, speeds, result) }
  claim if succeeds {
    follows_curves(system, result.settings, result.prediction, ask)
  }

  claim if succeeds { has_met_no_failure() }
  claim before Curve.consult(curve, flow, _) {
    is_fair_question(system.parts, curve, flow)
      and is_marked(system.parts[curve.part], curve.setting)
  }

  // A reserve does no harm. If it leaves rooms short, a search with none ended with as many, and by
  // as much.
  claim if succeeds and result.prediction.shortfalls.size > 0 {
    any save_water(plain) returned _ {
      plain.aim.reserve == 0.0
        and plain.aim.allowed is none
        and identical(plain.speeds, speeds)
        and is_no_worse(
          system.parts, result.prediction.shortfalls, plain.best.prediction.shortfalls,
        )
    }
  }

  var for_targets = Search.new(system, speeds, reserve, ask)
  run(edit for_targets, thresholds, ask)
  shortfalls = for_targets.best.prediction.shortfalls
  if reserve == 0.0 or shortfalls.is_empty() { return for_targets.best }

  var for_needs = Search.new(system, speeds, 0.0, ask)
  closable = approach_targets(edit for_needs, thresholds, ask)
  unclosed = copy for_needs
  save_water(edit for_needs, closable, thresholds, ask)
  aim = Aim { reserve, allowed: for_needs.best.prediction.shortfalls }
  if aim.allows(system.parts, shortfalls) { return for_targets.best }

  // Closing a valve as far as the need may have given up a reserve, so it's undone if it can be.
  if aim.allows(system.parts, unclosed.best.prediction.shortfalls) { for_needs = unclosed }
  for_needs.change_aim(aim)
  run(edit for_needs, thresholds, ask)
  for_needs.best
}

// Takes a search through every stage, starting from its best trial so far.
fn run(edit search: Search, thresholds: Thresholds, ask: Curves) fails Unsolved {
  claim if succeeds and is_on_curves(old search, ask) { is_on_curves(search, ask) }
  claim if succeeds { has_met_no_failure() }

  closable = approach_targets(edit search, thresholds, ask)
  save_water(edit search, closable, thresholds, ask)
}

// Runs every stage but the closing, and returns the rooms whose valves look as if they could close.
fn approach_targets(edit search: Search, thresholds: Thresholds, ask: Curves) -> List<Size>
    fails Unsolved {
  claim if succeeds and is_on_curves(old search, ask) { is_on_curves(search, ask) }
  claim if succeeds { has_met_no_failure() }

  uses_estimates = search.adjustable().size > thresholds.max_unestimated
  end_of_sweep = sweep(edit search, ask)
  if uses_estimates and not search.is_reached() { estimate_from(edit search, end_of_sweep, ask) }
  if not search.is_reached() {
    is_wide_open = try_wide_open(edit search, ask)
    if uses_estimates and is_wide_open { move_by_estimates(edit search, ask) }
  }

  move_singly(edit search, :single_move, thresholds, ask)
}

// Makes the single moves that a system of this size gets, and returns the rooms whose valves then
// look as if they could close. `rule` is for a system whose valves are each tried.
fn move_singly(edit search: Search, rule: Rule, thresholds: Thresholds, ask: Curves) -> List<Size>
    fails Unsolved {
  claim if succeeds and is_on_curves(old search, ask) { is_on_curves(search, ask) }
  claim if succeeds { has_met_no_failure() }

  if search.adjustable().size <= thresholds.max_tried_singly {
    return try_each_valve(edit search, rule, ask)
  }

  open_where_free(edit search, ask)
  suggest_closable(search, ask)
}

// Closes these rooms' valves as far as they can go. That can make way for more single moves, and
// those for more closing, so they take turns.
fn save_water(edit search: Search, take closable: List<Size>, thresholds: Thresholds, ask: Curves)
    fails Unsolved {
  claim if succeeds and is_on_curves(old search, ask) { is_on_curves(search, ask) }
  claim if succeeds { has_met_no_failure() }

  var rooms = closable, before_closing = copy search.best.prediction.flows
  var seen = List<List<F64?>>()
  while close_where_free(edit search, rooms, before_closing, ask) {
    // Rounding can make it seem worth opening a valve that then closes again.
    if seen.has(search.best.settings) { return }
    seen.push(search.best.settings)
    rooms = move_singly(edit search, :single_move_after_closing, thresholds, ask)
    if seen.last() != search.best.settings { before_closing = search.best.prediction.flows }
  }
}

// Opens the valves of the rooms that are worst off, a mark at a time, until none that's below
// target can open any further. It keeps the nearest trial on the way, and returns the last.
fn sweep(edit search: Search, ask: Curves) -> Trial fails Unsolved {
  claim if succeeds { is_sound(search.system, search.speeds, result) }
  claim if succeeds and is_on_curves(old search, ask) {
    is_on_curves(search, ask)
      and follows_curves(search.system, result.settings, result.prediction, ask)
  }

  claim if succeeds { has_met_no_failure() }

  var latest = copy search.best, level = 0.0
  while open_worst(search, latest, edit level) is some(notches) {
    latest = search.run_trial(notches, ask)
    _ = search.offer(latest, :nearer)
  }

  latest
}

// Returns the notches with each room opened by a mark, if it's below target and its share is under
// `level`. It first raises the level if there's no such room. Returns none if none can open.
fn open_worst(search: Search, latest: Trial, edit level: F64) -> List<Size>? {
  (parts, aim) = (search.system.parts, search.aim)
  shares = aim.gaps(parts, latest)
    .filter(gap => latest.notches[gap.part] < search.widest(gap.part))
    .map(gap => (gap.part, share_of_target(parts, gap, aim.reserve)))
  lowest = try shares.map(((_, share)) => share).min()
  if lowest >= level { level = lowest + share_step }
  var notches = copy latest.notches
  for (room, share) in shares {
    if share < level { notches[room] += 1 }
  }

  notches
}

// Returns whether every valve wide open is nearer to the targets, and so was kept.
fn try_wide_open(edit search: Search, ask: Curves) -> Bool fails Unsolved {
  claim if succeeds and is_on_curves(old search, ask) { is_on_curves(search, ask) }
  claim if succeeds { has_met_no_failure() }

  notches = List.filled_by(search.system.parts.size, at => search.widest(at))
  wide_open = search.run_trial(notches, ask)
  search.offer(wide_open, :nearer)
}

// Moves each valve in turn by one mark, until the rule keeps no such move.
//
// Returns the rooms on target whose valves could each still close by a mark without harm, which its
// last round of trials has shown. Closing them on the way could lead the search away from settings
// that reach every target.
fn try_each_valve(edit search: Search, rule: Rule, ask: Curves) -> List<Size> fails Unsolved {
  claim if succeeds and is_on_curves(old search, ask) { is_on_curves(search, ask) }
  claim if succeeds { has_met_no_failure() }

  adjustable = search.adjustable()
  var turn = 0, unmoved = 0, closable = List<Size>()
  while unmoved < adjustable.size {
    room = adjustable[turn]
    turn = (turn + 1) % adjustable.size
    unmoved += 1
    start = search.best.notches[room]
    for notch in [start - 1, start + 1] {
      if not (0 <= notch <= search.widest(room)) { continue }
      if notch > start and search.is_reached() { continue }
      trial = search.run_trial(search.best.notches_with(room, notch), ask)
      if search.offer(trial, rule) {
        unmoved = 0
        closable.clear()
        break
      }

      if notch < start and could_close(search, room, trial) { closable.push(room) }
    }
  }

  closable
}

// Opens single valves by one mark, until no such move is a free gain. One that turns out to be a
// clear gain is made too, since what it seems to take may only be the ramps' leakage.
fn open_where_free(edit search: Search, ask: Curves) fails Unsolved {
  claim if succeeds and is_on_curves(old search, ask) { is_on_curves(search, ask) }
  claim if succeeds { has_met_no_failure() }

  var has_moved = true
  while has_moved {
    has_moved = false
    candidates = find_unrivaled(search, ask)
    for room in candidates {
      trial = search.run_trial(search.best.notches_with(room, search.best.notches[room] + 1), ask)
      if search.offer(trial, :single_opening) { has_moved = true }
    }
  }
}

// Returns the radiators that are below target and can open, apart from those whose first drop of
// extra water would plainly come from the others. The curves aren't smoothed, so that isn't a
// guess.
fn find_unrivaled(search: Search, ask: Curves) -> List<Size> fails Unsolved {
  claim if succeeds { Curve.answer never failed }

  parts = search.system.parts
  rooms = search.aim.gaps(parts, search.best)
    .map(gap => gap.part)
    .filter(room => search.best.notches[room] < search.widest(room))
  if rooms.is_empty() { return [] }
  estimate = search.estimate(search.solver.finest, ask)
  rooms.filter(room => {
    response = estimate.response(search.solver.network, room) else return false
    var taken = 0.0
    for at, part in parts {
      gained = response.flows[at] * estimate.flows[room].sign() * estimate.flows[at].sign()
      if part.kind is :radiator(_) and gained < 0.0 { taken -= gained }
    }

    taken < least_share_taken
  })
}

// Makes estimated moves from the end of the sweep, which suits every wing that can be suited. Moves
// from the nearest trial might not get back to that, so they're only made if this ends further off.
fn estimate_from(edit search: Search, end_of_sweep: Trial, ask: Curves) fails Unsolved {
  proved require is_sound(search.system, search.speeds, end_of_sweep)
  claim if succeeds
      and is_on_curves(old search, ask)
      and follows_curves(search.system, end_of_sweep.settings, end_of_sweep.prediction, ask) {
    is_on_curves(search, ask)
  }

  claim if succeeds { has_met_no_failure() }

  nearest = copy search.best
  _ = search.offer(end_of_sweep, :restart)
  move_by_estimates(edit search, ask)
  if search.offer(nearest, :nearer) { move_by_estimates(edit search, ask) }
}

fn move_by_estimates(edit search: Search, ask: Curves) fails Unsolved {
  claim if succeeds and is_on_curves(old search, ask) { is_on_curves(search, ask) }
  claim if succeeds { has_met_no_failure() }

  for _ in 0..max_rounds {
    moves = suggest_moves(search, ask)
    if not try_in_batches(edit search, moves, ask) { return }
  }
}

// Returns a move for each valve whose estimate is an improvement, given the moves before it.
fn suggest_moves(search: Search, ask: Curves) -> List<Move> fails Unsolved {
  claim if succeeds { Curve.answer never failed }

  (parts, aim) = (search.system.parts, search.aim)
  var estimate = search.estimate(search.solver.coarsest, ask)

  // The worst off go first. A room that only just has its need would stop any other from opening.
  var rooms = search.adjustable(), moves = List<Move>()
  rooms.sort_by(room => parts[room].need().map(need => estimate.flows[room].abs() / need) else 0.0)
  for room in rooms {
    response = estimate.response(search.solver.network, room) else continue
    var notch = search.best.notches[room]
    for step in [-1, 1] {
      while 0 <= notch + step <= search.widest(room) {
        moved = search.estimate_move(estimate, room, notch + step, response, ask)
        saves_water = step < 0 and aim.is_on_target(parts, moved.flows, room)
        if not aim.is_improved(parts, estimate.flows, moved.flows, saves_water) { break }
        if not aim.allows(parts, find_shortfalls(parts, moved.flows)) { break }
        (estimate, notch) = (moved, notch + step)
      }

      if notch != search.best.notches[room] {
        moves.push(Move { room, notch })
        break
      }
    }
  }

  moves
}

// Tries all the moves at once, and then fewer at a time wherever that's no improvement. Returns
// whether it made any.
fn try_in_batches(edit search: Search, moves: [Move], ask: Curves) -> Bool fails Unsolved {
  claim if succeeds and is_on_curves(old search, ask) { is_on_curves(search, ask) }
  claim if succeeds { has_met_no_failure() }

  var done = 0, batch_size = moves.size, has_moved = false
  while done < moves.size {
    batch = moves[done..].first_items(batch_size)
    var notches = copy search.best.notches
    for move in batch { notches[move.room] = move.notch }
    trial = search.run_trial(notches, ask)
    if search.offer(trial, :estimated_moves) {
      (done, batch_size, has_moved) = (done + batch.size, 2 * batch.size, true)
    } else if batch.size > 1 {
      batch_size = batch.size / 2
    } else {
      done += 1
    }
  }

  has_moved
}

// Closes these rooms' valves a mark at a time, for as long as that's harmless, and returns whether
// it closed any.
fn close_where_free(edit search: Search, rooms: [Size], before_closing: [F64], ask: Curves) -> Bool
    fails Unsolved {
  claim if succeeds and is_on_curves(old search, ask) { is_on_curves(search, ask) }
  claim if succeeds { has_met_no_failure() }

  // Saving water leaves no room short or below target, and takes none from one that is.
  claim if succeeds {
    identical(search.best, old search.best)
      or harms_no_room(
        search.system.parts, search.aim.reserve, before_closing, search.best.prediction.flows,
      )
  }

  var batches: List<List<Size>> = [copy rooms], closed = Set<Size>()
  while batches.pop() is some(batch) {
    if batch.is_empty() { continue }
    var notches = copy search.best.notches
    for room in batch { notches[room] -= 1 }
    var trial = search.run_trial(notches, ask)
    flows = flows_after_closing(search, batch, trial)
    if flows != trial.prediction.flows { search.replace_flows(edit trial, flows, ask) }

    if search.offer(trial, :closing(before_closing)) {
      closed.extend(batch)
      batches.push(batch.filter(room => trial.notches[room] > 0))
    } else if batch.size > 1 {
      chilled = batch.filter(room => not search.aim.is_on_target(search.system.parts, flows, room))
      batches.append(split_batch(batch, chilled, closed))
    }
  }

  not closed.is_empty()
}

// Returns the smaller batches to try in place of one that did harm, with the next one last. A room
// that it `chilled` has usually gone as far as it can. But another valve in series may be to blame,
// so one that hasn't been `closed` at all gets a trial of its own.
fn split_batch(batch: [Size], chilled: [Size], closed: Set<Size>) -> List<List<Size>> {
  if chilled.is_empty() { return [batch[batch.size / 2..], batch[..batch.size / 2]] }
  var batches = chilled.filter(at => not closed.has(at)).map(at => List.filled(1, at))
  batches.push(batch.filter(at => not chilled.has(at)))
  batches
}

// Returns the rooms on target whose valves are estimated to close by a mark without harm, given
// those before them. A trial that reaches every target is left as it is.
fn suggest_closable(search: Search, ask: Curves) -> List<Size> fails Unsolved {
  claim if succeeds { Curve.answer never failed }

  if search.is_reached() { return [] }
  (parts, flows) = (search.system.parts, search.best.prediction.flows)
  var estimate = search.estimate(search.solver.coarsest, ask), closable = List<Size>()
  for room, notch in search.best.notches {
    if notch == 0 or not search.aim.is_on_target(parts, flows, room) { continue }
    response = estimate.response(search.solver.network, room) else continue
    moved = search.estimate_move(estimate, room, notch - 1, response, ask)
    if not search.aim.is_harmless(parts, flows, moved.flows) { continue }
    estimate = moved
    closable.push(room)
  }

  closable
}

// The trial has to differ from the best only in that this room's valve is tighter.
fn could_close(search: Search, room: Size, trial: Trial) -> Bool {
  (parts, aim, had) = (search.system.parts, search.aim, search.best.prediction.flows)
  aim.is_on_target(parts, had, room)
    and aim.is_on_target(parts, trial.prediction.flows, room)
    and aim.is_harmless(parts, had, flows_after_closing(search, [room], trial))
}

// Returns the flows of a trial that closed these valves, without any harm that's only due to where
// a flat loop's flow landed.
fn flows_after_closing(search: Search, closed: [Size], trial: Trial) -> List<F64> {
  (before, after) = (search.best.prediction, trial.prediction)
  harmed = find_harmed(search.system.parts, search.aim.reserve, before.flows, after.flows)
  restore_flat_flows(search.solver.network, before, after, closed, harmed)
}
