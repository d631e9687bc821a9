// Judges whether a trial should take the place of the best one so far.
//
// There's one measure, which is the distance from the targets. But near its least, that's mostly
// rounding, so each kind of move has its own `Rule` for what else counts. `Aim.prefers` applies
// them all, and the functions after it are the tests that they're made of.

import ./flat { find_flat }
import ./harm { find_harmed, harms_no_room, trace_of_water }
import ./heating { Part }
import ./targets {
  Gap, Shortfall, distance_from_targets, find_gaps, squares_over_needs, sum_of_squares,
}
import ./trials { Trial }

// A move is a clear gain if it lowers the distance by this much, which rounding can't.
const least_gain = 1e-6

// A move that's made for another reason may raise the distance by this much. That's too little for
// undoing it to be a clear gain.
const most_drift = least_gain / 2.0

// An estimated move that costs no room anything may seem to raise the distance by this much.
const trace_of_loss = 1e-9

// A shortage may be over the one that's allowed by this much, through rounding.
const shortage_rounding = 1e-6

// As a fraction of its need, a room has gained some water if it's more than this.
const some_water = 1e-5

// What a search is after. If it has `allowed` shortfalls, it takes no trial whose own are worse.
pub data Aim { reserve: F64, allowed: List<Shortfall>? = none }

// What a trial has to do to be kept, besides leaving no worse shortfalls than the aim allows.
pub type Rule =
  // Nothing more. The search is to carry on from there.
  | restart
  // Be nearer to the targets, by however little.
  | nearer
  // Be a clear gain. Or else be as near, and either bring a room up to its target or save water.
  | estimated_moves
  // Be a clear gain or a free one.
  | single_opening
  // The same, or else reach every target, as a tighter mark still may.
  | single_move
  // The same, but a clear gain has to be a sure one. Otherwise a flat loop's wandering flow could
  // open the valves that have just been closed.
  | single_move_after_closing
  // Harm no room, compared both with the best trial and with these flows from before the closing
  // began, so that traces can't add up.
  | closing([F64])

// They're the same, or there are no more of them, and their squares add up to at most 0.000001
// more.
pub spec fn is_no_worse(parts: [Part], shortfalls: [Shortfall], others: [Shortfall]) -> Bool {
  identical(shortfalls, others)
    or (shortfalls.size <= others.size
      and squares_over_needs(parts, shortfalls) <= squares_over_needs(parts, others) + 1e-6)
}

// Whether `after` should take the place of `before`.
pub fn Aim.prefers(self, parts: [Part], rule: Rule, before: Trial, after: Trial) -> Bool {
  claim if result and @allowed is some(allowed) {
    is_no_worse(parts, after.prediction.shortfalls, allowed)
  }

  claim if result and rule is :closing(before_closing) {
    harms_no_room(parts, @reserve, before_closing, after.prediction.flows)
  }

  (had, has) = (before.prediction.flows, after.prediction.flows)
  is_better = match rule {
    :restart => true
    :nearer => @distance(parts, after) < @distance(parts, before)
    :estimated_moves => @is_improved(parts, had, has, after.opened_since(before) is none)
    :single_opening => @is_clear_gain(parts, before, after) or @is_free_gain(parts, before, after)
    :single_move => @is_reached(parts, after)
      or @is_clear_gain(parts, before, after)
      or @is_free_gain(parts, before, after)
    :single_move_after_closing => @is_reached(parts, after)
      or (@is_clear_gain(parts, before, after) and @is_sure_gain(parts, before, after))
      or @is_free_gain(parts, before, after)
    :closing(before_closing) =>
      @is_harmless(parts, had, has) and @is_harmless(parts, before_closing, has)
  }

  is_better and @allows(parts, after.prediction.shortfalls)
}

// No more rooms are short than are allowed to be, and by no more in all, apart from rounding.
pub fn Aim.allows(self, parts: [Part], shortfalls: [Shortfall]) -> Bool {
  claim if result and @allowed is some(allowed) { is_no_worse(parts, shortfalls, allowed) }

  allowed = @allowed else return true
  shortfalls.size <= allowed.size
    and sum_of_squares(parts, shortfalls) <= sum_of_squares(parts, allowed) + shortage_rounding
}

pub fn Aim.gaps(self, parts: [Part], trial: Trial) -> List<Gap> {
  // This is asked several times for each trial, and a call with no reserve shouldn't pay for that.
  if @reserve == 0.0 { return trial.prediction.shortfalls }
  find_gaps(parts, trial.prediction.flows, @reserve)
}

pub fn Aim.is_reached(self, parts: [Part], trial: Trial) -> Bool { @gaps(parts, trial).is_empty() }

pub fn Aim.is_on_target(self, parts: [Part], flows: [F64], room: Size) -> Bool {
  parts[room].kind is :radiator(radiator) and flows[room].abs() >= radiator.target(@reserve)
}

fn Aim.distance(self, parts: [Part], trial: Trial) -> F64 {
  distance_from_targets(parts, @gaps(parts, trial), @reserve)
}

fn Aim.distance_at(self, parts: [Part], flows: [F64]) -> F64 {
  distance_from_targets(parts, find_gaps(parts, flows, @reserve), @reserve)
}

fn Aim.is_clear_gain(self, parts: [Part], before: Trial, after: Trial) -> Bool {
  @distance(parts, before) - @distance(parts, after) > least_gain
}

// The gain is clear even without the rooms whose pressure the move leaves alone. Those can only
// have gained by where a flat loop's flow landed.
fn Aim.is_sure_gain(self, parts: [Part], before: Trial, after: Trial) -> Bool {
  is_flat = find_flat(before.prediction, after.prediction, after.moved_since(before))
  (had, has) = (before.prediction.flows, after.prediction.flows)
  flows = List.filled_by(parts.size, at => if is_flat[at] {
    min(had[at].abs(), has[at].abs())
  } else {
    has[at]
  })

  @distance(parts, before) - @distance_at(parts, flows) > least_gain
}

// The room whose valve was opened was below target and now has more water, and no other has less.
// That's worth having even if the room was so nearly on target that the gain isn't a clear one.
fn Aim.is_free_gain(self, parts: [Part], before: Trial, after: Trial) -> Bool {
  room = after.opened_since(before) else return false
  for at, part in parts {
    need = part.need() else continue
    gained = (after.prediction.flows[at].abs() - before.prediction.flows[at].abs()) / need
    if not (gained > if at == room { some_water } else { -trace_of_water }) { return false }
  }

  @gaps(parts, before).any(gap => gap.part == room)
    and @distance(parts, after) < @distance(parts, before) + most_drift
}

// The rule for estimated moves. It goes by the flows alone, so that it can judge an estimate too.
pub fn Aim.is_improved(
  self,
  parts: [Part],
  before: [F64],
  after: [F64],
  saves_water: Bool,
) -> Bool {
  (was, now) = (find_gaps(parts, before, @reserve), find_gaps(parts, after, @reserve))
  gain = distance_from_targets(parts, was, @reserve) - distance_from_targets(parts, now, @reserve)
  is_worthwhile = now.size < was.size or (saves_water and now.size == was.size)
  gain > least_gain or (is_worthwhile and gain > -trace_of_loss)
}

// The rule for closing, which can judge an estimate in the same way.
pub fn Aim.is_harmless(self, parts: [Part], before: [F64], after: [F64]) -> Bool {
  claim if result { harms_no_room(parts, @reserve, before, after) }

  find_harmed(parts, @reserve, before, after).is_empty()
    and @distance_at(parts, after) < @distance_at(parts, before) + most_drift
}
