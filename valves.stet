// Chooses the valves' settings, by taking a search through its stages:
//
// 1. The sweep opens the valves of the rooms that are worst off, which is all that an ordinary
//    two-pipe system needs if its pump is strong enough.
// 2. If a large building still has a room below target, it gets estimated moves.
// 3. Single moves mend what's left.
// 4. Valves that are needlessly wide are closed.
//
// The stages only propose trials. search.stet holds the best so far, and aims.stet judges them.
//
// The nearest that a search can come to the targets may take one room below its need, to bring
// others nearer to theirs. If it does, a search is made for the needs alone, and that then goes on
// toward the targets with what's left.

import ./aims { Aim, Rule, is_no_worse }
import ./closing { close_where_free, suggest_closable }
import ./curves { Curve, Curves, Unsolved, is_fair_question }
import ./estimated_moves { estimate_from, move_by_estimates }
import ./heating { System, are_speeds, is_marked }
import ./prediction { follows_curves }
import ./search { Search, has_met_no_failure, is_on_curves }
import ./single_moves { open_where_free, try_each_valve }
import ./sweep { open_worst_first, try_wide_open }
import ./trials { Trial, is_sound }

// The numbers of adjustable valves at which the search changes its methods. Tests lower them to
// treat a small house as a large one.
pub data Thresholds {
  // A system with no more than this is quick enough without estimates.
  max_unestimated: Size = 30,
  // Trying each valve's moves takes a time that grows with the square of their number.
  max_tried_singly: Size = 200,
}

// The system has to be valid. `speeds` has each pump's setting, which is kept, and none for every
// other part.
pub fn choose_settings(
  system: System,
  speeds: [F64?],
  reserve: F64,
  ask: Curves,
  thresholds: Thresholds = Thresholds {},
) -> Trial fails Unsolved {
  proved require are_speeds(system.parts, speeds)
  claim if succeeds { is_sound(system, speeds, result) }
  claim if succeeds {
    follows_curves(system, result.settings, result.prediction, ask)
  }

  claim if succeeds { has_met_no_failure() }
  claim before Curve.consult(curve, flow, _) {
    is_fair_question(system.parts, curve, flow)
      and is_marked(system.parts[curve.part], curve.setting)
  }

  // A reserve does no harm. If it leaves rooms short, a search with none ended with as many, and by
  // as much.
  claim if succeeds and result.prediction.shortfalls.size > 0 {
    any save_water(plain) returned _ {
      plain.aim.reserve == 0.0
        and plain.aim.allowed is none
        and identical(plain.speeds, speeds)
        and is_no_worse(
          system.parts, result.prediction.shortfalls, plain.best.prediction.shortfalls,
        )
    }
  }

  var for_targets = Search.new(system, speeds, reserve, ask)
  run(edit for_targets, thresholds, ask)
  shortfalls = for_targets.best.prediction.shortfalls
  if reserve == 0.0 or shortfalls.is_empty() { return for_targets.best }

  var for_needs = Search.new(system, speeds, 0.0, ask)
  closable = approach_targets(edit for_needs, thresholds, ask)
  unclosed = copy for_needs
  save_water(edit for_needs, closable, thresholds, ask)
  aim = Aim { reserve, allowed: for_needs.best.prediction.shortfalls }
  if aim.allows(system.parts, shortfalls) { return for_targets.best }

  // Closing a valve as far as the need may have given up a reserve, so it's undone if it can be.
  if aim.allows(system.parts, unclosed.best.prediction.shortfalls) { for_needs = unclosed }
  for_needs.change_aim(aim)
  run(edit for_needs, thresholds, ask)
  for_needs.best
}

// Takes a search through every stage, starting from its best trial so far.
fn run(edit search: Search, thresholds: Thresholds, ask: Curves) fails Unsolved {
  claim if succeeds and old search.aim.allowed is some(allowed) {
    is_no_worse(search.system.parts, search.best.prediction.shortfalls, allowed)
  }

  claim if succeeds and is_on_curves(old search, ask) { is_on_curves(search, ask) }
  claim if succeeds { has_met_no_failure() }

  closable = approach_targets(edit search, thresholds, ask)
  save_water(edit search, closable, thresholds, ask)
}

// Runs every stage but the closing, and returns the rooms whose valves look as if they could close.
fn approach_targets(edit search: Search, thresholds: Thresholds, ask: Curves) -> List<Size>
    fails Unsolved {
  claim if succeeds and is_on_curves(old search, ask) { is_on_curves(search, ask) }
  claim if succeeds { has_met_no_failure() }

  uses_estimates = search.adjustable().size > thresholds.max_unestimated
  end_of_sweep = open_worst_first(edit search, ask)
  if uses_estimates and not search.is_reached() { estimate_from(edit search, end_of_sweep, ask) }
  if not search.is_reached() {
    is_wide_open = try_wide_open(edit search, ask)
    if uses_estimates and is_wide_open { move_by_estimates(edit search, ask) }
  }

  move_singly(edit search, :single_move, thresholds, ask)
}

// Makes the single moves that a system of this size gets, and returns the rooms whose valves then
// look as if they could close. `rule` is for a system whose valves are each tried.
fn move_singly(edit search: Search, rule: Rule, thresholds: Thresholds, ask: Curves) -> List<Size>
    fails Unsolved {
  claim if succeeds and is_on_curves(old search, ask) { is_on_curves(search, ask) }
  claim if succeeds { has_met_no_failure() }

  if search.adjustable().size <= thresholds.max_tried_singly {
    return try_each_valve(edit search, rule, ask)
  }

  open_where_free(edit search, ask)
  suggest_closable(search, ask)
}

// Closes these rooms' valves as far as they can go. That can make way for more single moves, and
// those for more closing, so they take turns.
fn save_water(edit search: Search, take closable: List<Size>, thresholds: Thresholds, ask: Curves)
    fails Unsolved {
  claim if succeeds and is_on_curves(old search, ask) { is_on_curves(search, ask) }
  claim if succeeds { has_met_no_failure() }

  var rooms = closable, before_closing = copy search.best.prediction.flows
  var seen = List<List<F64?>>()
  while close_where_free(edit search, rooms, before_closing, ask) {
    // Rounding can make it seem worth opening a valve that then closes again.
    if seen.has(search.best.settings) { return }
    seen.push(search.best.settings)
    rooms = move_singly(edit search, :single_move_after_closing, thresholds, ask)
    if seen.last() != search.best.settings { before_closing = search.best.prediction.flows }
  }
}
