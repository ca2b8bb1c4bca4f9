// Runs a history again with one cause put right, beside the history as it really went.

must only panic explicitly

import ../model/engine { Action, Control, Movement }
import ./causes { Cause }
import ./history { History, Replay }

// How far the water may stray from the real run's before the crew would have noticed.
const noticed_mm = 20

pub type Trial { cause: Cause, pub readonly real: Replay, pub readonly corrected: Replay }

pub fn Trial.new(cause: Cause, from: Replay) -> Trial {
  Trial { cause, real: from, corrected: from }
}

pub fn Trial.step(edit self, history: History) {
  // A correction lasts a second, so the crew's own setting holds as soon as it isn't at fault.
  for control in Control.all {
    @set(:move(Movement { control, percent: @real.engine.controls.at(control) }))
  }

  @set(:gradient(@real.engine.gradient))

  while @real.next_action(history) is some(action) {
    @real.apply(action)
    @corrected.apply(@cause.instead_of(action, @corrected.engine))
  }

  if @cause.correction(@corrected) is some(action) { @corrected.apply(action) }
  if @cause.supply == :steam and @cause != :water_under_load { @match_water() }

  @corrected.engine.step()
  @real.engine.step()
}

// An engine that steams better drinks more, and its crew would have fed it by the glass. With the
// real run's feed alone, it could boil dry, and a good remedy would seem to do harm.
fn Trial.match_water(edit self) {
  surplus = @corrected.engine.true_level_mm() - @real.engine.true_level_mm()
  if surplus.abs() > noticed_mm {
    @set(:move(Movement { control: :injector, percent: if surplus < 0 { 100 } else { 0 } }))
  }
}

fn Trial.set(edit self, action: Action) {
  if not @corrected.engine.already_has(action) { @corrected.engine.apply(action) }
}
