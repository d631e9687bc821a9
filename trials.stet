// A trial is one way to set the valves, and what the water then does.

import ./heating { System, are_marked, keeps_speeds }
import ./prediction { Prediction, balances, has_true_power }
import ./targets { names_the_short }

pub data Trial {
  // For each part, how many marks its valve is from its tightest. It's 0 if there's no valve.
  notches: List<Size>,
  settings: List<F64?>,
  prediction: Prediction,
}

// What holds of every trial at these speeds, whatever the curves answer.
pub spec fn is_sound(system: System, speeds: [F64?], trial: Trial) -> Bool {
  are_marked(system.parts, trial.settings)
    and keeps_speeds(system.parts, speeds, trial.settings)
    and balances(system, trial.prediction.flows)
    and names_the_short(system.parts, trial.prediction.flows, trial.prediction.shortfalls)
    and has_true_power(system.parts, trial.prediction)
}

// Returns its notches, with one room's changed.
pub fn Trial.notches_with(self, room: Size, notch: Size) -> List<Size> {
  var notches = copy @notches
  notches[room] = notch
  notches
}

// Returns the rooms whose valves are set differently.
pub fn Trial.moved_since(self, before: Trial) -> List<Size> {
  List<Size>.filled_by(@notches.size, at => at).filter(at => @notches[at] != before.notches[at])
}

// Returns the first room whose valve is wider than it was.
pub fn Trial.opened_since(self, before: Trial) -> Size? {
  for at, notch in @notches {
    if notch > before.notches[at] { return at }
  }

  none
}
