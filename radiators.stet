// Balances the radiator valves of a heating system. These are the functions that C calls.
//
// Flows and pressures can be in any units, so long as the system and its curves use the same ones.

import ./curves { Curve, Curves, Unsolved, is_fair_question }
import ./flows { Solver }
import ./heating {
  Invalid, System, are_marked, are_speeds, has_mistake, has_wrong_setting, is_marked, keeps_speeds,
}
import ./limit { Limit, find_limit, is_circuit, is_hardest }
import ./prediction { Prediction, balances, follows_curves, has_true_power, predict_with }
import ./speeds {
  Choice, find_best, has_every_choice, has_too_many_choices, is_first_of_best, list_choices,
}
import ./targets { Gap, find_gaps, lists_below_target, names_the_short }
import ./valves { choose_settings }

pub data Plan {
  // For each part, the mark to set its valve to or the speed to run it at, or none if it has
  // neither.
  settings: List<F64?>,
  // What happens at those settings.
  prediction: Prediction,
  // The circuit that limits the rest.
  limit: Limit,
  // Every choice of speeds, in order of the first pump's number, then the next pump's, and so on.
  // If no pump lists speeds, there's one.
  choices: List<Choice>,
  // The position in `choices` of the one that this plan takes.
  chosen: Size,
  // Every radiator that's below its target, in the order of the parts. With no reserve, those are
  // the short ones.
  below_target: List<Gap>,
}

// What the plan would be at one choice of speeds.
data Outcome { settings: List<F64?>, prediction: Prediction, limit: Limit, below_target: List<Gap> }

spec fn is_true_outcome(outcome: Outcome, system: System, speeds: [F64?], reserve: F64) -> Bool {
  (parts, prediction, limit) = (system.parts, outcome.prediction, outcome.limit)
  are_marked(parts, outcome.settings)
    and keeps_speeds(parts, speeds, outcome.settings)
    and balances(system, prediction.flows)
    and names_the_short(parts, prediction.flows, prediction.shortfalls)
    and lists_below_target(parts, reserve, prediction.flows, outcome.below_target)
    and (reserve != 0.0 or names_the_short(parts, prediction.flows, outcome.below_target))
    and has_true_power(parts, prediction)
    and (limit.circuit.is_empty()
      or is_circuit(limit.circuit, limit.radiator, parts, prediction.flows))
}

// Looks for tight settings that give every radiator its need, or else shares out the shortage. It
// does so for every choice of the pumps' speeds, and takes the one with the least power, of those
// that leave no room short, or else of those that share the shortage best.
//
// In an ordinary two-pipe system, it finds the tightest such settings if there are any. In others
// it can miss them, and in any system it can miss the fairest way to share. README.md has the
// limits.
//
// `pressure` is given a part's position, its setting and a flow. It returns the pressure that a
// pump adds, or that any other part loses, which for a radiator includes its valve. The setting is
// one of that part's marks or speeds, or none if it has none. The flow is finite and never
// negative, and is only zero for a pump.
export fn balance(system: System, pressure: Curves) -> Plan fails Invalid | Unsolved {
  // It does just what `balance_with_reserve` does with a reserve of 0, so it has all of those
  // claims.
  claim balance_with_reserve.calls.size == 1
  claim before balance_with_reserve(given, reserve, _) {
    identical(given, system) and reserve == 0.0
  }

  claim every balance_with_reserve returned plan { succeeds and identical(result, plan) }
  claim every balance_with_reserve failed reason { fails failure and identical(failure, reason) }
  claim never uses Curve.consult except [balance_with_reserve]

  // Those can't say which curves were passed on, so the claims that read them are made again.
  claim if succeeds {
    follows_curves(system, result.settings, result.prediction, pressure)
  }

  claim if succeeds {
    is_hardest(result.limit, system, result.settings, result.prediction, pressure)
  }

  balance_with_reserve(system, 0.0, pressure)
}

// Balances as `balance` does, but aims to give each radiator a target, which is its need times one
// plus `reserve`. That has to be from 0 to 1. It takes the choice of speeds with the least power,
// of those that reach every target, so a reserve can cost a higher speed.
//
// If the targets can't be reached, the needs come first, and what's left is shared toward the
// targets. Shortfalls and the limit are still measured from the needs.
export fn balance_with_reserve(system: System, reserve: F64, pressure: Curves) -> Plan
    fails Invalid | Unsolved {
  // A call is refused if and only if it has a mistake, a bad reserve or too many choices, and the
  // reason that's given is real.
  spec is_bad_reserve = reserve < 0.0 or reserve > 1.0 or reserve.is_nan()

  claim every mistake: Invalid {
    if has_mistake(system, mistake) { fails Invalid }
  }

  claim if has_too_many_choices(system.parts) or is_bad_reserve { fails Invalid }
  claim if fails Invalid(mistake) {
    has_mistake(system, mistake)
      or (mistake is :too_many_choices and has_too_many_choices(system.parts))
      or (mistake is :bad_reserve and is_bad_reserve)
  }

  // The curves are only asked what they can look up, and nothing if the call is refused.
  claim if fails Invalid { Curve.consult never called }
  claim before Curve.consult(curve, flow, _) {
    is_fair_question(system.parts, curve, flow)
      and is_marked(system.parts[curve.part], curve.setting)
  }

  // Neither an impossible answer nor a trial that couldn't be solved is ever passed over.
  claim never uses Curve.consult except [Curve.answer]
  claim if succeeds { Curve.answer never failed and predict_with never failed }

  claim if succeeds { are_marked(system.parts, result.settings) }
  claim if succeeds { balances(system, result.prediction.flows) }
  claim if succeeds {
    follows_curves(system, result.settings, result.prediction, pressure)
  }

  claim if succeeds {
    names_the_short(system.parts, result.prediction.flows, result.prediction.shortfalls)
  }

  claim if succeeds {
    lists_below_target(system.parts, reserve, result.prediction.flows, result.below_target)
  }

  claim if succeeds and reserve == 0.0 {
    names_the_short(system.parts, result.prediction.flows, result.below_target)
  }

  claim if succeeds { has_true_power(system.parts, result.prediction) }
  claim if succeeds {
    is_hardest(result.limit, system, result.settings, result.prediction, pressure)
  }

  claim if succeeds and not result.limit.circuit.is_empty() {
    is_circuit(result.limit.circuit, result.limit.radiator, system.parts, result.prediction.flows)
  }

  // The plan lists every choice of the pumps' own speeds, and is the best of them.
  claim if succeeds {
    has_every_choice(system.parts, result.choices.map(choice => choice.speeds))
  }

  claim if succeeds {
    every choice in result.choices { are_speeds(system.parts, choice.speeds) }
  }

  claim if succeeds {
    is_first_of_best(result.chosen, result.choices, system.parts)
  }

  claim if succeeds {
    taken = result.choices[result.chosen]
    keeps_speeds(system.parts, taken.speeds, result.settings)
      and identical(taken.power, result.prediction.power)
      and identical(taken.shortfalls, result.prediction.shortfalls)
      and identical(taken.below_target, result.below_target)
  }

  // Each choice's figures are those of a search at its speeds, and with this reserve.
  claim if succeeds {
    every choice in result.choices {
      any choose_settings(_, searched, its_reserve) returned trial {
        identical(choice.speeds, searched)
          and identical(its_reserve, reserve)
          and lists_below_target(system.parts, reserve, trial.prediction.flows, choice.below_target)
          and identical(choice.power, trial.prediction.power)
          and identical(choice.shortfalls, trial.prediction.shortfalls)
      }
    }
  }

  // Finding the limit changes nothing that the search chose.
  claim if succeeds {
    any choose_settings returned trial {
      identical(result.settings, trial.settings) and identical(result.prediction, trial.prediction)
    }
  }

  system.validate()
  if not (0.0 <= reserve <= 1.0) { fail Invalid.bad_reserve }
  speeds = list_choices(system.parts)
  outcomes = speeds.map(its_speeds => balance_at(system, its_speeds, reserve, pressure))
  choices = List.filled_by(speeds.size, at => {
    prediction = outcomes[at].prediction
    Choice {
      speeds: speeds[at],
      power: prediction.power,
      shortfalls: prediction.shortfalls,
      below_target: outcomes[at].below_target,
    }
  })

  chosen = find_best(system.parts, choices)
  prove is_true_outcome(outcomes[chosen], system, speeds[chosen], reserve)
  Outcome { settings, prediction, limit, below_target } = outcomes[chosen]
  Plan { settings, prediction, limit, choices, chosen, below_target }
}

// Balances a valid system with its pumps fixed at these speeds. It starts afresh, so that no choice
// depends on those before it, and finds the limit, so that it meets any impossible answer there.
fn balance_at(system: System, speeds: [F64?], reserve: F64, ask: Curves) -> Outcome fails Unsolved {
  proved require are_speeds(system.parts, speeds)
  claim if succeeds { is_true_outcome(result, system, speeds, reserve) }

  trial = choose_settings(system, speeds, reserve, ask)
  limit = find_limit(system, trial.settings, trial.prediction, ask)
  below_target = find_gaps(system.parts, trial.prediction.flows, reserve)
  Outcome { settings: trial.settings, prediction: trial.prediction, limit, below_target }
}

// Returns the flows at the given settings. There's one for each part: a mark for a radiator that
// has marks, a speed for a pump that lists any, and none for anything else. `pressure` is as for
// `balance`.
export fn predict(system: System, settings: [F64?], pressure: Curves) -> Prediction
    fails Invalid | Unsolved {
  claim every mistake: Invalid {
    if has_mistake(system, mistake) or has_wrong_setting(system.parts, settings, mistake) {
      fails Invalid
    }
  }

  claim if fails Invalid(mistake) {
    has_mistake(system, mistake) or has_wrong_setting(system.parts, settings, mistake)
  }

  claim if fails Invalid { Curve.consult never called }
  claim before Curve.consult(curve, flow, _) {
    is_fair_question(system.parts, curve, flow)
      and curve.part < settings.size
      and identical(curve.setting, settings[curve.part])
  }

  claim never uses Curve.consult except [Curve.answer]
  claim if succeeds { Curve.answer never failed }

  claim if succeeds { balances(system, result.flows) }
  claim if succeeds { follows_curves(system, settings, result, pressure) }
  claim if succeeds {
    names_the_short(system.parts, result.flows, result.shortfalls)
  }

  claim if succeeds { has_true_power(system.parts, result) }

  system.validate()
  system.validate_settings(settings)
  var solver = Solver.new(system, settings, pressure)
  predict_with(edit solver, system, settings, pressure)
}

// Says in English what's wrong with the input.
export fn explain_invalid(mistake: Invalid) -> Text { "{mistake}" }

// Says in English why there's no result.
export fn explain_unsolved(reason: Unsolved) -> Text { "{reason}" }
