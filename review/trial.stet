// Runs a history again beside the way it really went, so that a remedy can correct one of the two.

must only panic explicitly

import ../model/engine { Action, Control, Engine, setting }
import ./history { History, Replay }

// What went wrong in the corrected run that didn't in the real one.
pub data Harm {
  // When it first primed while the real run didn't.
  primed_at: Size? = none,

  // When its plug melted, if the real run's was still whole.
  plug_melted_at: Size? = none,

  // Whether its water has ever been low, and lower than the real run's.
  has_cost_water: Bool = false,
}

// In each second, a remedy calls `begin_second`, makes its corrections, and calls `end_second`.
pub type Trial {
  pub readonly real: Replay,
  pub readonly corrected: Replay,
  pub readonly harm: Harm = Harm {},
}

pub fn Trial.new(start: Replay) -> Trial { Trial { real: start, corrected: start } }

pub fn Trial.second(self) -> Size { @real.engine.second }

// Does this second's deeds in both runs. `instead_of` says what the corrected run does for each.
pub fn Trial.begin_second(edit self, history: History, instead_of: fn(Action, Engine) -> Action) {
  // A correction lasts a second, so the crew's own setting holds as soon as it isn't at fault.
  for control in Control.all { @set(setting(control, @real.engine.controls.at(control))) }
  @set(:gradient(@real.engine.gradient))

  while @real.next_action(history) is some(action) {
    @real.apply(action)
    @corrected.apply(instead_of(action, @corrected.engine))
  }
}

// Does something in the corrected run alone, as a deed of its crew.
pub fn Trial.correct(edit self, action: Action) { @corrected.apply(action) }

// Changes a setting in the corrected run. It's no deed, so it never restarts the door's ten
// seconds.
pub fn Trial.set(edit self, action: Action) {
  if not @corrected.engine.already_has(action) { @corrected.engine.apply(action) }
}

pub fn Trial.end_second(edit self) {
  @corrected.engine.step()
  @real.engine.step()

  (real, corrected) = (@real.engine, @corrected.engine)
  if @is_low_and_lower() { @harm.has_cost_water = true }

  is_priming_alone = corrected.is_priming() and not real.is_priming()
  if is_priming_alone and @harm.primed_at is none { @harm.primed_at = corrected.second }

  has_melted_first = corrected.boiler.is_plug_melted() and not real.boiler.is_plug_melted()
  if has_melted_first and @harm.plug_melted_at is none { @harm.plug_melted_at = corrected.second }
}

// Whether the corrected run has its warning on, and less water than the real run.
pub fn Trial.is_low_and_lower(self) -> Bool {
  corrected = @corrected.engine
  corrected.is_water_low() and corrected.true_level_mm() < @real.engine.true_level_mm()
}
