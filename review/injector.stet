// The remedy for an injector that cooled the boiler. It's the only one that feeds less, so it's the
// only one that has to fill the boiler beforehand, hold back at a low level, and make excuses.

must only panic explicitly

import ../model/engine { Engine, setting }
import ../model/units { Gradient }
import ./blame
import ./causes { Cause, safe_level_mm }
import ./inquiry { Inquiry }
import ./remedy { Outcome, Remedy }
import ./stretches { Part, Span }
import ./trial { Trial }

// The boiler is filled beforehand at this percent of the set pressure, up to this level.
const filling_pressure_percent = 95
const well_filled_mm = 200

pub data InjectorRemedy { inquiry: read Inquiry }

pub InjectorRemedy is Remedy {
  fn gain(self, first: Part, last: Part) -> Int { @gain_of(@best_attempt(Span.new(first, last))) }

  fn is_excused(self, first: Part, last: Part) -> Bool {
    span = Span.new(first, last)
    at_worst = @best_attempt(span)
    var later = copy at_worst
    @run(edit later, span, until: @inquiry.checked_until)

    // Nobody may be taught to buy steam with water that they need, then or over the summit.
    later.trial.harm.has_cost_water
      or (at_worst.has_filled and @is_all_from_filling(at_worst, span))
  }

  fn outcome(self, first: Part, last: Part) -> Outcome {
    span = Span.new(first, last)
    var attempt = @best_attempt(span)
    @run(edit attempt, span, until: @inquiry.checked_until)
    Attempt { trial, has_filled, has_left_feed_on, .. } = attempt
    Outcome { harm: trial.harm, has_filled, has_left_feed_on }
  }
}

// The remedy has two halves, which may be tried together or apart.
table Plan      | fills: Bool | shuts_off: Bool {
  both_halves   | true        | true
  only_fill     | true        | false
  only_shut_off | false       | true
}

data Attempt { plan: Plan, trial: Trial, has_filled: Bool = false, has_left_feed_on: Bool = false }

// If filling and the crew's own feed overfill the boiler, that would only save steam by slowing the
// train, so the filling is left out.
fn InjectorRemedy.best_attempt(self, span: Span) -> Attempt {
  filled = @attempt(:both_halves, span)
  if filled.trial.harm.primed_at is none { filled } else { @attempt(:only_shut_off, span) }
}

// Filling can give a clear gain even where the lapses were harmless. So shutting the injector off
// has to be worth something too, either by itself or on top of that.
fn InjectorRemedy.is_all_from_filling(self, both_halves: Attempt, span: Span) -> Bool {
  by_itself = @gain_of(@attempt(:only_shut_off, span))
  on_top = @gain_of(both_halves) - @gain_of(@attempt(:only_fill, span))
  max(by_itself, on_top) < blame.least_extra(:steam)
}

// Follows a plan up to the worst moment.
fn InjectorRemedy.attempt(self, plan: Plan, span: Span) -> Attempt {
  var attempt = Attempt {
    plan,
    trial: if plan.fills { Trial.new(@inquiry.before) } else { Trial.new(span.start) },
  }

  @run(edit attempt, span, until: @inquiry.shortage.worst.second)
  attempt
}

fn InjectorRemedy.gain_of(self, at_worst: Attempt) -> Int {
  @inquiry.gain_of(at_worst.trial.corrected.engine)
}

fn InjectorRemedy.run(self, edit attempt: Attempt, span: Span, until: Int) {
  while attempt.trial.second() < until {
    attempt.trial.begin_second(@inquiry.history, (action, _) => action)
    attempt.work_injector(span, @inquiry.shortage.worst.gradient)
    attempt.trial.end_second()
  }
}

fn Attempt.work_injector(edit self, span: Span, worst_gradient: Gradient) {
  now = @trial.corrected.engine
  is_careful = @plan.shuts_off and span.covers(now.second)
  if @plan.fills and now.second <= span.to and is_time_to_fill(now) {
    @has_filled = true
    @trial.correct(setting(:injector, 100))
  } else if is_careful and Cause.water_under_load.is_lapse(@trial.corrected, worst_gradient) {
    // At a low level the crew has no choice. What it should have done was fill the boiler earlier.
    if now.true_level_mm() <= safe_level_mm {
      @has_left_feed_on = true
    } else {
      @trial.correct(setting(:injector, 0))
    }
  }
}

fn is_time_to_fill(now: Engine) -> Bool {
  now.controls.injector < 100
    and now.boiler.water.tank > 0
    and now.boiler.pressure_percent() >= filling_pressure_percent
    and now.true_level_mm() < well_filled_mm
}
