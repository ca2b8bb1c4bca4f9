// Runs a history again with one cause put right for a time, beside the history as it really went.

must only panic explicitly

import ../model/engine { Action, Control, Movement }
import ../model/units { Gradient }
import ./causes { Cause }
import ./history { History, Replay }

// How far the water may fall below the real run's before the crew would have noticed.
const noticed_mm = 20

// A cause, and the first and last seconds in which the crew may put it right. They may prepare for
// it at any time up to the last.
pub data Remedy {
  cause: Cause,
  from: Size,
  to: Size,
  may_prepare: Bool,
  may_correct: Bool = true,

  // The gradient at the shortage's worst moment.
  worst_gradient: Gradient,
}

pub type Trial {
  pub readonly remedy: Remedy,
  pub readonly real: Replay,
  pub readonly corrected: Replay,

  // The first second in which the corrected run was fed more than the real one, to keep its level
  // up.
  pub readonly topped_up_at: Size? = none,

  // Whether it has left the injector on without steam to spare, because the level was low.
  pub readonly has_left_feed_on: Bool = false,

  // Whether it has done anything to prepare, and whether it has primed when the real run didn't.
  pub readonly has_prepared: Bool = false,
  pub readonly has_primed: Bool = false,

  // Whether its water has ever been low, and lower than the real run's.
  pub readonly has_cost_water: Bool = false,

  // When its plug melted, if the real run's was still whole.
  pub readonly plug_melted_at: Size? = none,
}

pub fn Trial.run(remedy: Remedy, start: Replay, until: Int, history: History) -> Trial {
  var trial = Trial { remedy, real: start, corrected: start }
  trial.run_until(until, history)
  trial
}

pub fn Trial.run_until(edit self, second: Int, history: History) {
  while @real.engine.second < second { @step(history) }
}

fn Trial.step(edit self, history: History) {
  (cause, now) = (@remedy.cause, @real.engine.second)
  is_careful = @remedy.may_correct and @remedy.from <= now <= @remedy.to

  // A correction lasts a second, so the crew's own setting holds as soon as it isn't at fault.
  for control in Control.all {
    @set(:move(Movement { control, percent: @real.engine.controls.at(control) }))
  }

  @set(:gradient(@real.engine.gradient))

  while @real.next_action(history) is some(action) {
    @real.apply(action)
    @corrected.apply(if is_careful { cause.instead_of(action, @corrected.engine) } else { action })
  }

  is_preparing = @remedy.may_prepare and now <= @remedy.to
  if is_preparing and cause.preparation(@corrected.engine) is some(action) {
    @corrected.apply(action)
    @has_prepared = true
  }

  if is_careful
      and cause.correction(@corrected, @real.engine, @remedy.worst_gradient) is some(action) {
    @corrected.apply(action)
  }

  if cause == :water_under_load {
    // Only a low level keeps the correction from shutting the injector.
    if is_careful and cause.is_at_work(@corrected, @remedy.worst_gradient) {
      @has_left_feed_on = true
    }
  } else if cause.supply == :steam {
    @top_up_water()
  }

  @corrected.engine.step()
  @real.engine.step()
  @note_harm()
}

fn Trial.note_harm(edit self) {
  (real, corrected) = (@real.engine, @corrected.engine)
  if @is_low_and_lower() { @has_cost_water = true }
  if corrected.is_priming() and not real.is_priming() { @has_primed = true }

  has_melted_first = corrected.boiler.is_plug_melted() and not real.boiler.is_plug_melted()
  if has_melted_first and @plug_melted_at is none { @plug_melted_at = corrected.second }
}

// An engine that steams better drinks more, and its crew would have fed it by the glass. With the
// real run's feed alone, it could boil dry, and a good remedy would seem to do harm. The feed is
// never turned down, since that would add to the gain by a remedy that the link doesn't name.
fn Trial.top_up_water(edit self) {
  now = @corrected.engine
  can_feed_more = now.controls.injector < 100 and now.boiler.water.tank > 0
  is_far_lower = @real.engine.true_level_mm() - now.true_level_mm() > noticed_mm
  if can_feed_more and (is_far_lower or @is_low_and_lower()) {
    @set(:move(Movement { control: :injector, percent: 100 }))
    if @topped_up_at is none { @topped_up_at = @real.engine.second }
  }
}

// Whether the corrected run has its warning on, and less water than the real run.
fn Trial.is_low_and_lower(self) -> Bool {
  corrected = @corrected.engine
  corrected.is_water_low() and corrected.true_level_mm() < @real.engine.true_level_mm()
}

fn Trial.set(edit self, action: Action) {
  if not @corrected.engine.already_has(action) { @corrected.engine.apply(action) }
}
