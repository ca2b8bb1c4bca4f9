// Puts an outlook into words that an instructor might use.

must only panic explicitly

import ../review/words { clock }
import ./outlook { Onset, Outlook }

pub fn describe(outlook: Outlook) -> Text {
  match outlook {
    :clear => "Nothing runs short in the next 15 minutes.\n"
    :in_time(told) =>
      "Left alone, {runs_short(told.left_alone)}. Start by {clock(told.start_by)}.\n"
    :too_late(told) => "Left alone, {runs_short(told.left_alone)}. Even starting now, {runs_short(told.starting_now)}.\n"
  }
}

fn runs_short(onset: Onset) -> Text {
  "{onset.supply.name} runs short at {clock(onset.second)}, at {onset.metre.with_commas()} m"
}
