// Puts an outlook into words that an instructor might use, with each time told from the second of
// asking.

must only panic explicitly

import ./outlook { InTime, Onset, Outlook }

pub fn describe(outlook: Outlook) -> Text {
  match outlook {
    :clear => "Nothing runs short in the next 15 minutes.\n"
    :in_time(told) => {
      left_alone = runs_short(told.left_alone, told.asked_at)
      start = if told.start_by == told.asked_at {
        "now"
      } else {
        "within {span(time_to_start(told))}"
      }

      "Left alone, {left_alone}. Start {start}.\n"
    }
    :too_late(told) => {
      left_alone = runs_short(told.left_alone, told.asked_at)
      starting_now = runs_short(told.starting_now, told.asked_at)
      "Left alone, {left_alone}. Even starting now, {starting_now}.\n"
    }
  }
}

fn runs_short(onset: Onset, asked_at: Size) -> Text {
  when = span(time_to_shortage(onset, asked_at))
  "{onset.supply.name} runs short in {when}, at {onset.metre.with_commas()} m"
}

// In seconds. From a minute up it's to the nearest whole minute, and a half goes up.
fn time_to_shortage(onset: Onset, asked_at: Size) -> Int {
  spec late_by = asked_at + result - onset.second

  claim if onset.second < asked_at + 60 {
    late_by == 0
  } else {
    result % 60 == 0 and -30 < late_by <= 30
  }

  exact = onset.second - asked_at
  if exact < 60 { exact } else { (exact + 30) / 60 * 60 }
}

// In seconds. From a minute up it's rounded down to whole minutes, and never up, since a start in
// the very next second after `start_by` runs short.
fn time_to_start(told: InTime) -> Int {
  spec early_by = told.start_by - (told.asked_at + result)

  claim if told.start_by < told.asked_at + 60 {
    early_by == 0
  } else {
    result % 60 == 0 and early_by < 60
  }

  // **Never too late.** A crew that takes all the time it's told has still started by `start_by`.
  claim told.asked_at + result <= told.start_by

  exact = told.start_by - told.asked_at
  if exact < 60 { exact } else { exact / 60 * 60 }
}

// A time that has been rounded already.
fn span(seconds: Int) -> Text {
  if seconds < 60 { seconds.with_noun("second") } else { (seconds / 60).with_noun("minute") }
}
