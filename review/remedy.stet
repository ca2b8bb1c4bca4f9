// What comes of putting a mistake right for a time. The injector's remedy is in injector.stet, and
// every other cause has the plain one here.

must only panic explicitly

import ../model/engine { setting }
import ../model/units { Percent }
import ./causes { Cause }
import ./inquiry { Inquiry }
import ./stretches { Part, Span }
import ./trial { Harm, Trial }

// All that a remedy needed and cost, for as long as it's checked.
pub data Outcome {
  harm: Harm,

  // The first second in which it fed more than the real run, to keep its level up.
  topped_up_at: Size? = none,

  // Whether it filled the boiler beforehand, and whether it left the injector on at a low level.
  has_filled: Bool = false,
  has_left_feed_on: Bool = false,
}

// Each member is about putting right two parts of a mistake, and all between them.
pub trait Remedy {
  // How much more there would have been at the worst moment.
  gain(self, first: Part, last: Part) -> Int

  // Whether those lapses are let off, whatever would be gained without them.
  is_excused(self, first: Part, last: Part) -> Bool

  // What else comes of it.
  outcome(self, first: Part, last: Part) -> Outcome
}

// Corrects each lapse of a cause, and if it's a remedy for steam, keeps the level up.
pub data PlainRemedy { cause: Cause, inquiry: read Inquiry }

pub PlainRemedy is Remedy {
  fn gain(self, first: Part, last: Part) -> Int {
    attempt = @run(Span.new(first, last), until: @inquiry.shortage.worst.second)
    @inquiry.gain_of(attempt.trial.corrected.engine)
  }

  fn is_excused(self, _first: Part, _last: Part) -> Bool { false }

  fn outcome(self, first: Part, last: Part) -> Outcome {
    attempt = @run(Span.new(first, last), until: @inquiry.checked_until)
    Outcome { harm: attempt.trial.harm, topped_up_at: attempt.topped_up_at }
  }
}

// The glass as the remedy's last second ends, before whatever is done in the next.
pub fn PlainRemedy.glass_after(self, first: Part, last: Part) -> Percent {
  attempt = @run(Span.new(first, last), until: last.to + 1)
  attempt.trial.corrected.engine.readings().gauge_percent
}

data Attempt { trial: Trial, topped_up_at: Size? }

fn PlainRemedy.run(self, span: Span, until: Int) -> Attempt {
  cause = @cause
  var trial = Trial.new(span.start), topped_up_at: Size? = none
  while trial.second() < until {
    is_careful = span.covers(trial.second())
    trial.begin_second(@inquiry.history, (action, now) => {
      if is_careful { cause.instead_of(action, now) } else { action }
    })

    if is_careful
        and @sees_lapse(trial)
        and cause.correction(trial.corrected.engine) is some(action) {
      trial.correct(action)
    }

    if cause.supply == :steam and needs_topping_up(trial) {
      trial.set(setting(:injector, 100))
      if topped_up_at is none { topped_up_at = trial.second() }
    }

    trial.end_second()
  }

  Attempt { trial, topped_up_at }
}

fn PlainRemedy.sees_lapse(self, trial: Trial) -> Bool {
  watched = if @cause.is_judged_on_real_run() { trial.real } else { trial.corrected }
  @cause.is_lapse(watched, @inquiry.shortage.worst.gradient)
}

// How far the water may fall below the real run's before the crew would have noticed.
const noticed_mm = 20

// An engine that steams better drinks more, and its crew would have fed it by the glass. With the
// real run's feed alone, it could boil dry, and a good remedy would seem to do harm. The feed is
// never turned down, since that would add to the gain by a remedy that the link doesn't name.
fn needs_topping_up(trial: Trial) -> Bool {
  now = trial.corrected.engine
  can_feed_more = now.controls.injector < 100 and now.boiler.water.tank > 0
  is_far_lower = trial.real.engine.true_level_mm() - now.true_level_mm() > noticed_mm
  can_feed_more and (is_far_lower or trial.is_low_and_lower())
}
