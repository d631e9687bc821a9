// Balances the radiator valves of a heating system. These are the functions that C calls.
//
// Flows and pressures can be in any units, so long as the system and its curves use the same ones.

import ./curves { Curves, Unsolved }
import ./flows { Solver }
import ./heating { Invalid, System }
import ./prediction { Prediction, balances, names_the_short, predict_with }

// Returns the flows at the given settings. There's one for each part: a mark for a radiator that
// has marks, and none for anything else.
//
// `pressure` is given a part's position, its setting and a flow. It returns the pressure that a
// pump adds, or that any other part loses, which for a radiator includes its valve. The flow is
// never negative, and is only zero for a pump.
export fn predict(system: System, settings: [F64?], pressure: Curves) -> Prediction
    fails Invalid | Unsolved {
  claim if succeeds { balances(system, result.flows) }
  claim if succeeds {
    names_the_short(system.parts, result.flows, result.shortfalls)
  }

  system.validate()
  system.validate_settings(settings)
  var solver = Solver.new(system, pressure)
  predict_with(edit solver, system, settings, pressure)
}

// Says in English what's wrong with the input.
export fn explain_invalid(mistake: Invalid) -> Text { "{mistake}" }

// Says in English why there's no result.
export fn explain_unsolved(reason: Unsolved) -> Text { "{reason}" }
