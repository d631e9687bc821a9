// The caller's description of a heating system.
//
// Nothing here has a `where`, because a value that broke one would abort the C program. Mistakes
// are reported by `Invalid` instead.

// Each choice of speeds takes a whole search, so no more than this many are balanced.
pub const max_choices = 100

pub data Radiator {
  // The flow that the room needs, which has to be above zero.
  need: F64,
  // The settings that are marked on its valve, in any order, leaving out any that shuts it. This is
  // empty if there's nothing to adjust.
  marks: List<F64>,
}

// The flow that balancing aims for. With no reserve, that's the need, to the bit.
pub fn Radiator.target(self, reserve: F64) -> F64 {
  if reserve == 0.0 { @need } else { @need * (1.0 + reserve) }
}

// A `pipe` is anything with a fixed resistance, such as a boiler, a fitting or a bypass valve.
pub type Kind =
  | pipe
  | pump
  | radiator(Radiator)
  // A pump and its marked speeds, which are any finite numbers in any order, and say nothing of
  // strength. A repeat counts once. With none, it's the same as a `pump`.
  | pump_with_speeds(List<F64>)

// Something that carries water between two junctions, which can have any numbers. A flow is
// positive if it runs from `from` to `to`, and that's the way that a pump pushes.
pub data Part { from: Int, to: Int, kind: Kind }

pub data System {
  // Everywhere else, a part is named by its position in this list.
  parts: List<Part>,
  // How much the flows into a junction may differ from the flows out of it.
  tolerance: F64,
}

// A mistake in what the caller passed. Each number is the position of the part at fault.
pub type Invalid =
  | bad_tolerance
  | no_pump
  | no_radiator
  | joined_to_itself(Size)
  | bad_need(Size)
  | bad_mark(Size)
  | wrong_setting_count
  | no_such_setting(Size)
  | bad_speed(Size)
  // There are over 100 ways to choose the pumps' speeds. This only stops them from being balanced.
  | too_many_choices
  // The reserve is below 0, above 1 or not a number.
  | bad_reserve

pub Invalid is Shown {
  fn text(self) -> Text {
    match self {
      :bad_tolerance => "the tolerance has to be a finite number above zero"
      :no_pump => "the system has no pump"
      :no_radiator => "the system has no radiator"
      :joined_to_itself(at) => "part {at} starts and ends at the same junction"
      :bad_need(at) => "part {at} has to need a finite flow above zero"
      :bad_mark(at) => "part {at} has a mark that isn't a finite number"
      :wrong_setting_count => "there has to be one setting for each part"
      :no_such_setting(at) => "part {at} doesn't have the setting that it was given"
      :bad_speed(at) => "part {at} has a speed that isn't a finite number"
      :too_many_choices => "can't balance more than {max_choices} choices of the pumps' speeds"
      :bad_reserve => "the reserve has to be a number from 0 to 1"
    }
  }
}

pub spec fn is_a_pump(part: Part) -> Bool { part.kind is :pump | :pump_with_speeds(_) }

pub fn Part.is_pump(self) -> Bool {
  claim result == is_a_pump(self)

  @kind is :pump | :pump_with_speeds(_)
}

// Returns the flow that a radiator needs, or none for any other part.
pub fn Part.need(self) -> F64? {
  if @kind is :radiator(radiator) { radiator.need } else { none }
}

// Whether the part can be set this way. Only a part that has no marks or speeds has the setting
// none.
pub fn Part.has_setting(self, setting: F64?) -> Bool {
  marked: [F64] = match @kind {
    :radiator(radiator) => radiator.marks
    :pump_with_speeds(speeds) => speeds
    :pipe | :pump => []
  }

  if setting is some(mark) { marked.has(mark) } else { marked.is_empty() }
}

pub spec fn are_marked(parts: [Part], settings: [F64?]) -> Bool {
  settings.size == parts.size and every at in 0..parts.size { is_marked(parts[at], settings[at]) }
}

pub spec fn is_marked(part: Part, setting: F64?) -> Bool {
  match (part.kind, setting) {
    (:radiator(radiator), some(chosen)) => any mark in radiator.marks { identical(mark, chosen) }
    (:radiator(radiator), none) => radiator.marks.size == 0
    (:pump_with_speeds(speeds), some(chosen)) => any speed in speeds { identical(speed, chosen) }
    (:pump_with_speeds(speeds), none) => speeds.size == 0
    else => setting is none
  }
}

// Each pump that lists speeds has one of them, and every other part has none.
pub spec fn are_speeds(parts: [Part], speeds: [F64?]) -> Bool {
  speeds.size == parts.size and every at in 0..parts.size {
    if parts[at].kind is :radiator(_) {
      speeds[at] is none
    } else {
      is_marked(parts[at], speeds[at])
    }
  }
}

// The settings differ from the speeds only at the radiators.
pub spec fn keeps_speeds(parts: [Part], speeds: [F64?], settings: [F64?]) -> Bool {
  speeds.size == parts.size and settings.size == parts.size and every at in 0..parts.size {
    if parts[at].kind is not :radiator(_) { identical(settings[at], speeds[at]) }
  }
}

// The system has this mistake, at the part that it names.
pub spec fn has_mistake(system: System, mistake: Invalid) -> Bool {
  parts = system.parts
  match mistake {
    :bad_tolerance => not (system.tolerance.is_finite() and system.tolerance > 0.0)
    :no_pump => every part in parts { not is_a_pump(part) }
    :no_radiator => every part in parts { part.kind is not :radiator(_) }
    :joined_to_itself(at) => at < parts.size and parts[at].from == parts[at].to
    :bad_need(at) => at < parts.size
      and parts[at].kind is :radiator(radiator)
      and not (radiator.need.is_finite() and radiator.need > 0.0)
    :bad_mark(at) => at < parts.size
      and parts[at].kind is :radiator(radiator)
      and any mark in radiator.marks { not mark.is_finite() }
    :bad_speed(at) => at < parts.size
      and parts[at].kind is :pump_with_speeds(speeds)
      and any speed in speeds { not speed.is_finite() }
    :wrong_setting_count | :no_such_setting(_) | :too_many_choices | :bad_reserve => false
  }
}

// The settings have this mistake, at the part that it names.
pub spec fn has_wrong_setting(parts: [Part], settings: [F64?], mistake: Invalid) -> Bool {
  if settings.size != parts.size { return mistake is :wrong_setting_count }
  :no_such_setting(at) = mistake else return false
  at < parts.size and match (parts[at].kind, settings[at]) {
    (:radiator(radiator), some(chosen)) => every mark in radiator.marks { mark != chosen }
    (:radiator(radiator), none) => radiator.marks.size > 0
    (:pump_with_speeds(speeds), some(chosen)) => every speed in speeds { speed != chosen }
    (:pump_with_speeds(speeds), none) => speeds.size > 0
    else => settings[at] is not none
  }
}

pub fn System.validate(self) fails Invalid {
  claim if succeeds {
    every mistake: Invalid { not has_mistake(self, mistake) }
  }

  claim if fails mistake { has_mistake(self, mistake) }

  if not is_positive(@tolerance) { fail :bad_tolerance }
  if not @parts.any(part => part.is_pump()) { fail :no_pump }
  if not @parts.any(part => part.kind is :radiator(_)) { fail :no_radiator }

  for at, part in @parts {
    if part.from == part.to { fail :joined_to_itself(at) }
    if part.kind is :pump_with_speeds(speeds) and not speeds.all(speed => speed.is_finite()) {
      fail :bad_speed(at)
    }

    :radiator(radiator) = part.kind else continue
    if not is_positive(radiator.need) { fail :bad_need(at) }
    if not radiator.marks.all(mark => mark.is_finite()) { fail :bad_mark(at) }
  }
}

pub fn System.validate_settings(self, settings: [F64?]) fails Invalid {
  claim if succeeds {
    every mistake: Invalid { not has_wrong_setting(@parts, settings, mistake) }
  }

  claim if fails mistake { has_wrong_setting(@parts, settings, mistake) }

  if settings.size != @parts.size { fail :wrong_setting_count }
  for at, part in @parts {
    if not part.has_setting(settings[at]) { fail :no_such_setting(at) }
  }
}

fn is_positive(number: F64) -> Bool { number.is_finite() and number > 0.0 }
