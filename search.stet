// Holds a search's best trial so far. The stages of the search can only change that by offering
// another, so what has to be true of it is stated here, and not in each of them.

import ./aims { Aim, Rule, is_no_worse }
import ./curves { Curve, Curves, Unsolved, curves_at, is_fair_question }
import ./estimates { Estimate, Response }
import ./flows { Solver }
import ./harm { harms_no_room }
import ./heating { Part, System, are_speeds, is_marked }
import ./marks { rank_marks }
import ./prediction { follows_curves, predict_with, read_solution }
import ./trials { Trial, is_sound }

pub type Search {
  pub readonly system: read System,
  // Each pump's setting, and none for every other part.
  pub readonly speeds: [F64?],
  pub readonly aim: Aim,
  // For each part, the position of each of its marks, tightest first. A notch is a place in this.
  rankings: List<List<Size>>,
  // Each trial starts from the solution of the one before, so their order affects the rounding.
  pub readonly solver: Solver,
  pub readonly best: Trial,
}
  claim are_speeds(@system.parts, @speeds) and is_sound(@system, @speeds, @best)
  claim if @aim.allowed is some(allowed) {
    is_no_worse(@system.parts, @best.prediction.shortfalls, allowed)
  }

// The best trial's flows are the ones that the curves give. A search can't hold the curves, so each
// stage claims to keep this true.
pub spec fn is_on_curves(search: Search, ask: Curves) -> Bool {
  follows_curves(search.system, search.best.settings, search.best.prediction, ask)
}

// Neither an impossible answer nor a trial that couldn't be solved has been passed over.
pub spec fn has_met_no_failure() -> Bool { Curve.answer never failed and predict_with never failed }

// Starts with every valve at its tightest, and with a solver that no other search has used. The
// system has to be valid.
pub fn Search.new(system: System, speeds: [F64?], reserve: F64, ask: Curves) -> Search
    fails Unsolved {
  from system, speeds
  proved require are_speeds(system.parts, speeds)
  claim if succeeds {
    identical(result.system, system) and identical(result.speeds, speeds)
  }

  claim if succeeds { identical(result.aim, Aim { reserve }) }
  claim if succeeds { is_on_curves(result, ask) }
  claim if succeeds { has_met_no_failure() }

  var solver = Solver.new(system, speeds, ask)
  rankings = List.filled_by(system.parts.size, at => {
    rank_marks(at, system.parts[at], reserve, solver.pump_pressure, ask)
  })

  tightest = List<Size>.filled(rankings.size, 0)
  best = solve_trial(edit solver, system, speeds, rankings, tightest, ask)
  Search { system, speeds, aim: Aim { reserve }, rankings, solver, best }
}

// Goes on toward another aim, which has to allow the best trial so far.
pub fn Search.change_aim(edit self, take aim: Aim) {
  proved require if aim.allowed is some(allowed) {
    is_no_worse(@system.parts, @best.prediction.shortfalls, allowed)
  }

  claim identical(@aim, aim)

  @aim = aim
}

// Finds what these notches would do. It doesn't change the best trial.
pub fn Search.run_trial(edit self, take notches: List<Size>, ask: Curves) -> Trial fails Unsolved {
  claim if succeeds { is_sound(@system, @speeds, result) }
  claim if succeeds {
    follows_curves(@system, result.settings, result.prediction, ask)
  }

  claim if succeeds { has_met_no_failure() }

  solve_trial(edit @solver, @system, @speeds, @rankings, notches, ask)
}

// Gives the trial that was last run other flows that fit the same pressures, and checks them.
pub fn Search.replace_flows(edit self, edit latest: Trial, flows: [F64], ask: Curves)
    fails Unsolved {
  @solver.set_flows(flows)
  latest.prediction = read_solution(@solver, @system, latest.settings, ask)
}

// Keeps the trial as the best if it meets the rule, and returns whether it did.
pub fn Search.offer(edit self, trial: Trial, rule: Rule) -> Bool {
  proved require is_sound(@system, @speeds, trial)
  claim identical(@best, if result { trial } else { old @best })
  claim if result and rule is :closing(before_closing) {
    harms_no_room(@system.parts, @aim.reserve, before_closing, @best.prediction.flows)
  }

  is_kept = @aim.prefers(@system.parts, rule, @best, trial)
  if is_kept { @best = trial }
  is_kept
}

pub fn Search.is_reached(self) -> Bool { @aim.is_reached(@system.parts, @best) }

// The notch of a part's widest mark. It's 0 if there's nothing to adjust.
pub fn Search.widest(self, part: Size) -> Size { max(@rankings[part].size - 1, 0) }

// Returns the rooms whose valves have more than one mark.
pub fn Search.adjustable(self) -> List<Size> {
  List<Size>.filled_by(@rankings.size, at => at).filter(at => @widest(at) > 0)
}

// Starts an estimate from the best trial. `spacing` is as for `Estimate.new`.
pub fn Search.estimate(self, spacing: F64, ask: Curves) -> Estimate fails Unsolved {
  claim if succeeds { Curve.answer never failed }
  claim before Curve.consult(curve, flow, _) {
    is_fair_question(@system.parts, curve, flow)
      and is_marked(@system.parts[curve.part], curve.setting)
  }

  Estimate.new(@solver, curves_at(@system.parts, @best.settings), @best.prediction, spacing, ask)
}

// Returns the estimate with one room's valve moved to this notch. `response` has to be that room's.
pub fn Search.estimate_move(
  self,
  estimate: Estimate,
  room: Size,
  notch: Size,
  response: Response,
  ask: Curves,
) -> Estimate fails Unsolved {
  claim if succeeds { Curve.answer never failed }
  claim before Curve.consult(curve, flow, _) {
    is_fair_question(@system.parts, curve, flow)
      and is_marked(@system.parts[curve.part], curve.setting)
  }

  :radiator(radiator) = @system.parts[room].kind else panic("only a radiator has a valve")
  curve = Curve { part: room, setting: radiator.marks[@rankings[room][notch]], is_pump: false }
  estimate.with_curve(curve, response, radiator.need, ask)
}

fn solve_trial(
  edit solver: Solver,
  system: System,
  speeds: [F64?],
  rankings: [List<Size>],
  take notches: List<Size>,
  ask: Curves,
) -> Trial fails Unsolved {
  proved require are_speeds(system.parts, speeds)
  claim if succeeds { is_sound(system, speeds, result) }
  claim if succeeds {
    follows_curves(system, result.settings, result.prediction, ask)
  }

  claim if succeeds { has_met_no_failure() }
  claim before Curve.consult(curve, flow, _) {
    is_fair_question(system.parts, curve, flow)
      and is_marked(system.parts[curve.part], curve.setting)
  }

  settings = List.filled_by(system.parts.size, at => {
    setting_of(system.parts[at], speeds[at], rankings[at], notches[at])
  })

  prediction = predict_with(edit solver, system, settings, ask)
  Trial { notches, settings, prediction }
}

fn setting_of(part: Part, speed: F64?, ranking: [Size], notch: Size) -> F64? {
  claim if part.kind is :radiator(_) { is_marked(part, result) } else { identical(result, speed) }

  :radiator(radiator) = part.kind else return speed
  if radiator.marks.is_empty() { none } else { radiator.marks[ranking[notch]] }
}
