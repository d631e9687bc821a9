// Chooses the valves' settings.
//
// The search starts with every valve at its tightest, and opens those of the radiators that are
// worst off, a mark at a time, until no short radiator has a wider mark left. In a two-pipe system,
// opening one valve only takes water from the others. So a radiator that's short now would be short
// at this mark in any wider choice too, and the search can't pass a choice that suits every room.
// If there's none, it keeps the fairest that it saw on the way.
//
// In other layouts, such as radiators in series, opening one valve can help another radiator. So
// the search also tries every valve wide open, and then moves single valves while that helps.
// That also mends a shortage in one wing, where the fairest trial can come before the rest of the
// building has opened far enough. A trial for each move is slow in a large building, so there the
// moves are first estimated, and tried in batches.
//
// However large the building is, the search doesn't end while a room that's below target could have
// more water at no cost to any other.
//
// A room that stays below target can leave the fairest trial with valves that are needlessly wide,
// since how far they're open makes no difference to it. So last, those are closed.
//
// With a reserve, it does the same with each radiator's target in place of its need. But the
// fairest way to miss the targets can take one room below its need, to bring others nearer to
// theirs. If it does, the search is made for the needs, and then goes on toward the targets with
// what's left.

import ./aims { Aim, Rule, is_no_worse }
import ./curves { Curve, Curves, Unsolved, curves_at, is_fair_question }
import ./estimates { Estimate }
import ./flat { restore_flat_flows }
import ./flows { Solver }
import ./harm { find_harmed, harms_no_room }
import ./heating { Part, System, are_marked, are_speeds, is_marked }
import ./marks { rank_marks }
import ./network { Network }
import ./prediction { follows_curves, predict_with, read_solution }
import ./targets { find_shortfalls, share_of_target }
import ./trials { Trial, is_sound }

// Radiators whose shares of their targets are this close count as equally badly off, and open
// together. That keeps the number of trials from growing with the number of radiators.
const share_step = 0.01

// Moving single valves takes a few trials for each, so its time grows with the square of their
// number. It's left out of a system that has more adjustable valves than this.
const max_refined_valves = 200

// A system with no more adjustable valves than this is quick enough without estimates.
const max_unestimated_valves = 30

// Each round of estimates goes over every valve, and finds far less than the one before.
const max_rounds = 8

// A room plainly takes from the others if this much of its gain would come from them. Where they
// rest on jumps, the ramps that those are drawn as can seem to give up less than that.
const least_share_taken = 0.1

// `ranking` has the position of each of a part's marks, tightest first. It's empty if there are
// none.
type Valve { ranking: List<Size>, notch: Size = 0 }

data Move { part: Size, notch: Size }

// The best trial so far, and the valves as they were set for it.
type Search {
  solver: Solver,
  valves: List<Valve>,
  best: Trial,
  // The rooms on target whose valves looked as if they could close, when single moves last ended.
  closable: List<Size> = [],
}

// A whole search, before and after its valves were closed to save water.
data Searched { unclosed: Search, closed: Search }

// The system has to be valid. `speeds` has each pump's setting, which is kept, and none for every
// other part. Tests lower `max_refined` to treat a small house as a large one.
pub fn choose_settings(
  system: System,
  speeds: [F64?],
  reserve: F64,
  ask: Curves,
  max_refined: Size = max_refined_valves,
) -> Trial fails Unsolved {
  proved require are_speeds(system.parts, speeds)
  claim if succeeds { is_sound(system, speeds, result) }
  claim if succeeds {
    follows_curves(system, result.settings, result.prediction, ask)
  }

  claim if succeeds { Curve.answer never failed and predict_with never failed }
  claim before Curve.consult(curve, flow, _) {
    is_fair_question(system.parts, curve, flow)
      and is_marked(system.parts[curve.part], curve.setting)
  }

  // A reserve does no harm. If it leaves rooms short, a search with none left as many, and by as
  // much.
  claim if succeeds and result.prediction.shortfalls.size > 0 {
    any search_afresh(_, searched, its_reserve) returned plain {
      its_reserve == 0.0
        and identical(searched, speeds)
        and is_no_worse(
          system.parts, result.prediction.shortfalls, plain.closed.best.prediction.shortfalls,
        )
    }
  }

  for_targets = search_afresh(system, speeds, reserve, ask, max_refined).closed.best
  if reserve == 0.0 or for_targets.prediction.shortfalls.is_empty() { return for_targets }

  for_needs = search_afresh(system, speeds, 0.0, ask, max_refined)
  aim = Aim { reserve, allowed: for_needs.closed.best.prediction.shortfalls }
  if aim.allows(system.parts, for_targets.prediction.shortfalls) { return for_targets }

  // Closing a valve as far as the need may have given up a reserve, so it's undone if it can be.
  can_undo = aim.allows(system.parts, for_needs.unclosed.best.prediction.shortfalls)
  var search = if can_undo { for_needs.unclosed } else { for_needs.closed }
  search.improve(system, speeds, aim, ask, max_refined)
  search.save_water(system, speeds, aim, ask, max_refined)
  search.best
}

// Starts with every valve at its tightest, and with a solver that no other search has used.
fn search_afresh(
  system: System,
  speeds: [F64?],
  reserve: F64,
  ask: Curves,
  max_refined: Size,
) -> Searched fails Unsolved {
  proved require are_speeds(system.parts, speeds)
  claim if succeeds {
    is_sound(system, speeds, result.unclosed.best) and is_sound(system, speeds, result.closed.best)
  }

  claim if succeeds {
    (unclosed, closed) = (result.unclosed.best, result.closed.best)
    follows_curves(system, unclosed.settings, unclosed.prediction, ask)
      and follows_curves(system, closed.settings, closed.prediction, ask)
  }

  claim if succeeds { Curve.answer never failed and predict_with never failed }

  var solver = Solver.new(system, speeds, ask)
  valves = List.filled_by(system.parts.size, at => {
    Valve { ranking: rank_marks(at, system.parts[at], reserve, solver.pump_pressure, ask) }
  })

  best = run_trial(edit solver, system, speeds, valves, ask)
  var search = Search { solver, valves, best }
  search.improve(system, speeds, Aim { reserve }, ask, max_refined)
  unclosed = copy search
  search.save_water(system, speeds, Aim { reserve }, ask, max_refined)
  Searched { unclosed, closed: search }
}

// Carries on from the best trial so far.
fn Search.improve(
  edit self,
  system: System,
  speeds: [F64?],
  aim: Aim,
  ask: Curves,
  max_refined: Size,
) fails Unsolved {
  proved require are_speeds(system.parts, speeds), is_sound(system, speeds, @best)
  claim if succeeds { is_sound(system, speeds, @best) }
  claim if succeeds and follows_curves(system, old @best.settings, old @best.prediction, ask) {
    follows_curves(system, @best.settings, @best.prediction, ask)
  }

  claim if succeeds
      and aim.allowed is some(allowed)
      and is_no_worse(system.parts, old @best.prediction.shortfalls, allowed) {
    is_no_worse(system.parts, @best.prediction.shortfalls, allowed)
  }

  claim if succeeds { Curve.answer never failed and predict_with never failed }

  parts = system.parts
  var valves = copy @valves, latest = copy @best, level = 0.0
  loop {
    if not open_worst(edit valves, edit level, parts, aim, latest) { break }
    latest = run_trial(edit @solver, system, speeds, valves, ask)
    if aim.prefers(parts, :nearer, @best, latest) { (@best, @valves) = (copy latest, copy valves) }
  }

  adjustable = valves.count(valve => valve.is_adjustable())
  is_large = adjustable > min(max_unestimated_valves, max_refined)
  if is_large and not aim.is_reached(parts, @best) {
    // The last trial suits every wing that can be suited, which single moves might not get back to.
    (fairest, its_valves) = (copy @best, copy @valves)
    if aim.prefers(parts, :restart, @best, latest) { (@best, @valves) = (latest, copy valves) }
    @move_by_estimates(system, speeds, aim, ask)
    if aim.prefers(parts, :nearer, @best, fairest) {
      (@best, @valves) = (fairest, its_valves)
      @move_by_estimates(system, speeds, aim, ask)
    }
  }

  if not aim.is_reached(parts, @best) {
    for edit valve in valves {
      while valve.can_open() { valve.notch += 1 }
    }

    wide_open = run_trial(edit @solver, system, speeds, valves, ask)
    if aim.prefers(parts, :nearer, @best, wide_open) {
      (@best, @valves) = (wide_open, copy valves)
      if is_large { @move_by_estimates(system, speeds, aim, ask) }
    }
  }

  @move_singly(system, speeds, aim, ask, max_refined)
}

// Makes the single moves that a system of this size gets, and notes which valves could then close.
fn Search.move_singly(
  edit self,
  system: System,
  speeds: [F64?],
  aim: Aim,
  ask: Curves,
  max_refined: Size,
  rule: Rule = :single_move,
) fails Unsolved {
  proved require are_speeds(system.parts, speeds), is_sound(system, speeds, @best)
  claim if succeeds { is_sound(system, speeds, @best) }
  claim if succeeds and follows_curves(system, old @best.settings, old @best.prediction, ask) {
    follows_curves(system, @best.settings, @best.prediction, ask)
  }

  claim if succeeds
      and aim.allowed is some(allowed)
      and is_no_worse(system.parts, old @best.prediction.shortfalls, allowed) {
    is_no_worse(system.parts, @best.prediction.shortfalls, allowed)
  }

  claim if succeeds { Curve.answer never failed and predict_with never failed }

  if @valves.count(valve => valve.is_adjustable()) <= max_refined {
    @closable = refine(edit @solver, system, speeds, aim, edit @valves, edit @best, ask, rule)
  } else {
    @open_where_free(system, speeds, aim, ask)
    @closable = @suggest_closable(system.parts, aim, ask)
  }
}

// Closes the valves that can be. That can make way for more single moves, and those for more
// closing, so they take turns.
fn Search.save_water(
  edit self,
  system: System,
  speeds: [F64?],
  aim: Aim,
  ask: Curves,
  max_refined: Size,
) fails Unsolved {
  proved require are_speeds(system.parts, speeds), is_sound(system, speeds, @best)
  claim if succeeds { is_sound(system, speeds, @best) }
  claim if succeeds and follows_curves(system, old @best.settings, old @best.prediction, ask) {
    follows_curves(system, @best.settings, @best.prediction, ask)
  }

  claim if succeeds
      and aim.allowed is some(allowed)
      and is_no_worse(system.parts, old @best.prediction.shortfalls, allowed) {
    is_no_worse(system.parts, @best.prediction.shortfalls, allowed)
  }

  claim if succeeds { Curve.answer never failed and predict_with never failed }

  var before_closing = copy @best.prediction.flows, seen = List<List<F64?>>()
  loop {
    invariant is_sound(system, speeds, @best)

    if not @close_where_free(system, speeds, aim, before_closing, ask) { return }

    // Rounding can make it seem worth opening a valve that then closes again.
    if seen.has(@best.settings) { return }
    seen.push(@best.settings)
    @move_singly(system, speeds, aim, ask, max_refined, :single_move_after_closing)
    if seen.last() != @best.settings { before_closing = @best.prediction.flows }
  }
}

// Closes the closable valves a mark at a time, for as long as that's harmless, and returns whether
// it closed any. Each trial is also compared with `before_closing`, so that traces can't add up.
fn Search.close_where_free(
  edit self,
  system: System,
  speeds: [F64?],
  aim: Aim,
  before_closing: [F64],
  ask: Curves,
) -> Bool fails Unsolved {
  proved require are_speeds(system.parts, speeds), is_sound(system, speeds, @best)
  claim if succeeds { is_sound(system, speeds, @best) }
  claim if succeeds and follows_curves(system, old @best.settings, old @best.prediction, ask) {
    follows_curves(system, @best.settings, @best.prediction, ask)
  }

  claim if succeeds
      and aim.allowed is some(allowed)
      and is_no_worse(system.parts, old @best.prediction.shortfalls, allowed) {
    is_no_worse(system.parts, @best.prediction.shortfalls, allowed)
  }

  claim if succeeds { Curve.answer never failed and predict_with never failed }

  // Saving water leaves no room short or below target, and takes none from one that is.
  claim if succeeds {
    identical(@best, old @best)
      or harms_no_room(system.parts, aim.reserve, before_closing, @best.prediction.flows)
  }

  parts = system.parts
  var batches: List<List<Size>> = [copy @closable], closed = Set<Size>()
  while batches.pop() is some(batch) {
    invariant is_sound(system, speeds, @best)
    invariant identical(@best, old @best)
      or harms_no_room(system.parts, aim.reserve, before_closing, @best.prediction.flows)

    if batch.is_empty() { continue }
    var valves = copy @valves
    for at in batch { valves[at].notch -= 1 }
    var trial = run_trial(edit @solver, system, speeds, valves, ask)
    restored = flows_after_closing(aim, @solver.network, parts, batch, @best, trial)
    if restored != trial.prediction.flows {
      @solver.set_flows(restored)
      trial.prediction = read_solution(@solver, system, trial.settings, ask)
    }

    flows = trial.prediction.flows
    if aim.prefers(parts, :closing(before_closing), @best, trial) {
      (@best, @valves) = (trial, valves)
      closed.extend(batch)
      batches.push(batch.filter(at => @valves[at].notch > 0))
    } else if batch.size > 1 {
      batches.append(
        split_batch(batch, batch.filter(at => not aim.is_on_target(parts, flows, at)), closed)
      )
    }
  }

  not closed.is_empty()
}

// Returns the smaller batches to try in place of one that did harm, with the next one last. A room
// that it `chilled` has usually gone as far as it can. But another valve in series may be to blame,
// so one that hasn't been `closed` at all gets a trial of its own.
fn split_batch(batch: [Size], chilled: [Size], closed: Set<Size>) -> List<List<Size>> {
  if chilled.is_empty() { return [batch[batch.size / 2..], batch[..batch.size / 2]] }
  var batches = chilled.filter(at => not closed.has(at)).map(at => List.filled(1, at))
  batches.push(batch.filter(at => not chilled.has(at)))
  batches
}

// Returns the rooms on target whose valves are estimated to close by a mark without harm, given
// those before them. A trial that reaches every target is left as it is.
fn Search.suggest_closable(self, parts: [Part], aim: Aim, ask: Curves) -> List<Size>
    fails Unsolved {
  proved require are_marked(parts, @best.settings)
  claim if succeeds { Curve.answer never failed }
  claim before Curve.consult(curve, flow, _) {
    is_fair_question(parts, curve, flow) and is_marked(parts[curve.part], curve.setting)
  }

  if aim.is_reached(parts, @best) { return [] }
  (curves, flows) = (curves_at(parts, @best.settings), @best.prediction.flows)
  var estimate = Estimate.new(@solver, curves, @best.prediction, @solver.coarsest, ask)
  var closable = List<Size>()
  for at, valve in @valves {
    :radiator(radiator) = parts[at].kind else continue
    if valve.notch == 0 or not aim.is_on_target(parts, flows, at) { continue }
    response = estimate.response(@solver.network, at) else continue
    mark = radiator.marks[valve.ranking[valve.notch - 1]]
    curve = Curve { part: at, setting: mark, is_pump: false }
    moved = estimate.with_curve(curve, response, radiator.need, ask)
    if not aim.is_harmless(parts, flows, moved.flows) { continue }
    estimate = moved
    closable.push(at)
  }

  closable
}

fn Search.move_by_estimates(edit self, system: System, speeds: [F64?], aim: Aim, ask: Curves)
    fails Unsolved {
  proved require are_speeds(system.parts, speeds), is_sound(system, speeds, @best)
  claim if succeeds { is_sound(system, speeds, @best) }
  claim if succeeds and follows_curves(system, old @best.settings, old @best.prediction, ask) {
    follows_curves(system, @best.settings, @best.prediction, ask)
  }

  claim if succeeds
      and aim.allowed is some(allowed)
      and is_no_worse(system.parts, old @best.prediction.shortfalls, allowed) {
    is_no_worse(system.parts, @best.prediction.shortfalls, allowed)
  }

  claim if succeeds { Curve.answer never failed and predict_with never failed }

  for _ in 0..max_rounds {
    invariant is_sound(system, speeds, @best)

    moves = @suggest_moves(system.parts, aim, ask)
    if not @try_in_batches(system, speeds, aim, moves, ask) { return }
  }
}

// Returns a move for each valve whose estimate is an improvement, given the moves before it.
fn Search.suggest_moves(self, parts: [Part], aim: Aim, ask: Curves) -> List<Move> fails Unsolved {
  proved require are_marked(parts, @best.settings)
  claim if succeeds { Curve.answer never failed }
  claim before Curve.consult(curve, flow, _) {
    is_fair_question(parts, curve, flow) and is_marked(parts[curve.part], curve.setting)
  }

  curves = curves_at(parts, @best.settings)
  var estimate = Estimate.new(@solver, curves, @best.prediction, @solver.coarsest, ask)

  // The worst off go first. A room that only just has its need would stop any other from opening.
  var order = List<Size>.filled_by(parts.size, at => at), moves = List<Move>()
  order.sort_by(at => parts[at].need().map(need => estimate.flows[at].abs() / need) else 0.0)
  for at in order {
    :radiator(radiator) = parts[at].kind else continue
    valve = @valves[at]
    if not valve.is_adjustable() { continue }
    response = estimate.response(@solver.network, at) else continue
    var notch = valve.notch
    for step in [-1, 1] {
      while 0 <= notch + step < valve.ranking.size {
        mark = radiator.marks[valve.ranking[notch + step]]
        curve = Curve { part: at, setting: mark, is_pump: false }
        moved = estimate.with_curve(curve, response, radiator.need, ask)
        saves_water = step < 0 and moved.flows[at].abs() >= radiator.target(aim.reserve)
        if not aim.is_improved(parts, estimate.flows, moved.flows, saves_water) { break }
        if not aim.allows(parts, find_shortfalls(parts, moved.flows)) { break }
        (estimate, notch) = (moved, notch + step)
      }

      if notch != valve.notch {
        moves.push(Move { part: at, notch })
        break
      }
    }
  }

  moves
}

// Tries all the moves at once, and then fewer at a time wherever that's no improvement. Returns
// whether it made any.
fn Search.try_in_batches(
  edit self,
  system: System,
  speeds: [F64?],
  aim: Aim,
  moves: [Move],
  ask: Curves,
) -> Bool fails Unsolved {
  proved require are_speeds(system.parts, speeds)
  claim if succeeds { Curve.answer never failed and predict_with never failed }

  var done = 0, batch_size = moves.size, has_moved = false
  while done < moves.size {
    batch = moves[done..].first_items(batch_size)
    var valves = copy @valves
    for move in batch { valves[move.part].notch = move.notch }
    trial = run_trial(edit @solver, system, speeds, valves, ask)
    if aim.prefers(system.parts, :estimated_moves, @best, trial) {
      (@best, @valves, has_moved) = (trial, valves, true)
      (done, batch_size) = (done + batch.size, 2 * batch.size)
    } else if batch.size > 1 {
      batch_size = batch.size / 2
    } else {
      done += 1
    }
  }

  has_moved
}

// Opens single valves by one mark, until no such move is a free gain. One that turns out to be
// fairer is made too, since what it seems to take may only be the ramps' leakage.
fn Search.open_where_free(edit self, system: System, speeds: [F64?], aim: Aim, ask: Curves)
    fails Unsolved {
  proved require are_speeds(system.parts, speeds), is_sound(system, speeds, @best)
  claim if succeeds { is_sound(system, speeds, @best) }
  claim if succeeds and follows_curves(system, old @best.settings, old @best.prediction, ask) {
    follows_curves(system, @best.settings, @best.prediction, ask)
  }

  claim if succeeds
      and aim.allowed is some(allowed)
      and is_no_worse(system.parts, old @best.prediction.shortfalls, allowed) {
    is_no_worse(system.parts, @best.prediction.shortfalls, allowed)
  }

  claim if succeeds { Curve.answer never failed and predict_with never failed }

  var has_moved = true
  while has_moved {
    invariant is_sound(system, speeds, @best)

    has_moved = false
    candidates = @find_unrivaled(system.parts, aim, ask)
    for at in candidates {
      var valves = copy @valves
      valves[at].notch += 1
      trial = run_trial(edit @solver, system, speeds, valves, ask)
      if aim.prefers(system.parts, :single_opening, @best, trial) {
        (@best, @valves, has_moved) = (trial, valves, true)
      }
    }
  }
}

// Returns the radiators that are below target and can open, apart from those whose first drop of
// extra water would plainly come from the others. The curves aren't smoothed, so that isn't a
// guess.
fn Search.find_unrivaled(self, parts: [Part], aim: Aim, ask: Curves) -> List<Size> fails Unsolved {
  proved require are_marked(parts, @best.settings)
  claim if succeeds { Curve.answer never failed }
  claim before Curve.consult(curve, flow, _) {
    is_fair_question(parts, curve, flow) and is_marked(parts[curve.part], curve.setting)
  }

  rooms = aim.gaps(parts, @best).map(room => room.part).filter(at => @valves[at].can_open())
  if rooms.is_empty() { return [] }
  curves = curves_at(parts, @best.settings)
  estimate = Estimate.new(@solver, curves, @best.prediction, @solver.finest, ask)
  rooms.filter(room => {
    response = estimate.response(@solver.network, room) else return false
    var taken = 0.0
    for at, part in parts {
      gained = response.flows[at] * estimate.flows[room].sign() * estimate.flows[at].sign()
      if part.kind is :radiator(_) and gained < 0.0 { taken -= gained }
    }

    taken < least_share_taken
  })
}

// Moves each valve in turn by one mark, until no move is fairer, is a free gain, or is tighter and
// still reaches every target. `best` has to be the trial of these valves.
//
// Returns the rooms on target whose valves could each still close by a mark without harm. Closing
// them on the way could lead the search away from settings that reach every target.
fn refine(
  edit solver: Solver,
  system: System,
  speeds: [F64?],
  aim: Aim,
  edit valves: [Valve],
  edit best: Trial,
  ask: Curves,
  rule: Rule,
) -> List<Size> fails Unsolved {
  proved require are_speeds(system.parts, speeds)
  claim if succeeds { Curve.answer never failed and predict_with never failed }

  adjustable = List<Size>.filled_by(valves.size, at => at).filter(at => valves[at].is_adjustable())
  var turn = 0, unmoved = 0, closable = List<Size>()
  while unmoved < adjustable.size {
    at = adjustable[turn]
    turn = (turn + 1) % adjustable.size
    unmoved += 1
    start = valves[at].notch
    for notch in [start - 1, start + 1] {
      if not (0 <= notch < valves[at].ranking.size) { continue }
      if notch > start and aim.is_reached(system.parts, best) { continue }
      valves[at].notch = notch
      trial = run_trial(edit solver, system, speeds, valves, ask)
      if aim.prefers(system.parts, rule, best, trial) {
        best = trial
        unmoved = 0
        closable.clear()
        break
      }

      if notch < start and could_close(aim, solver.network, system.parts, at, best, trial) {
        closable.push(at)
      }

      valves[at].notch = start
    }
  }

  closable
}

fn run_trial(
  edit solver: Solver,
  system: System,
  speeds: [F64?],
  valves: [Valve],
  ask: Curves,
) -> Trial fails Unsolved {
  proved require are_speeds(system.parts, speeds)
  claim if succeeds { is_sound(system, speeds, result) }
  claim if succeeds {
    follows_curves(system, result.settings, result.prediction, ask)
  }

  claim if succeeds { Curve.answer never failed and predict_with never failed }
  claim before Curve.consult(curve, flow, _) {
    is_fair_question(system.parts, curve, flow)
      and is_marked(system.parts[curve.part], curve.setting)
  }

  settings =
    List.filled_by(system.parts.size, at => valves[at].setting(system.parts[at], speeds[at]))
  prediction = predict_with(edit solver, system, settings, ask)
  Trial { notches: valves.map(valve => valve.notch), settings, prediction }
}

fn Valve.setting(self, part: Part, speed: F64?) -> F64? {
  claim if part.kind is :radiator(_) { is_marked(part, result) } else { identical(result, speed) }

  :radiator(radiator) = part.kind else return speed
  if radiator.marks.is_empty() { none } else { radiator.marks[@ranking[@notch]] }
}

fn Valve.is_adjustable(self) -> Bool { @ranking.size > 1 }

fn Valve.can_open(self) -> Bool { @notch + 1 < @ranking.size }

// Opens each radiator that's below target and whose share is under `level` by one mark, first
// raising the level if there's none. Returns false if none that's below target can open any
// further.
fn open_worst(
  edit valves: [Valve],
  edit level: F64,
  parts: [Part],
  aim: Aim,
  latest: Trial,
) -> Bool {
  shares = aim.gaps(parts, latest)
    .filter(gap => valves[gap.part].can_open())
    .map(gap => (gap.part, share_of_target(parts, gap, aim.reserve)))
  lowest = shares.map(((_, share)) => share).min() else return false
  if lowest >= level { level = lowest + share_step }
  for (at, share) in shares {
    if share < level { valves[at].notch += 1 }
  }

  true
}

// `after` has to differ from `before` only in that this room's valve is tighter.
fn could_close(
  aim: Aim,
  network: Network,
  parts: [Part],
  room: Size,
  before: Trial,
  after: Trial,
) -> Bool {
  had = before.prediction.flows
  aim.is_on_target(parts, had, room)
    and aim.is_on_target(parts, after.prediction.flows, room)
    and aim.is_harmless(parts, had, flows_after_closing(aim, network, parts, [room], before, after))
}

// Returns the flows `after` these valves were closed, without any harm that's only due to where a
// flat loop's flow landed.
fn flows_after_closing(
  aim: Aim,
  network: Network,
  parts: [Part],
  closed: [Size],
  before: Trial,
  after: Trial,
) -> List<F64> {
  harmed = find_harmed(parts, aim.reserve, before.prediction.flows, after.prediction.flows)
  restore_flat_flows(network, before.prediction, after.prediction, closed, harmed)
}
