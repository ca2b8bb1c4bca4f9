// Runs copies of the engine on along a line, to see what would run short, and how long the fireman
// can leave it.

must only panic explicitly

import ../model/engine { Engine }
import ../review/shortages { Supply }
import ./fireman
import ./line { Line }

const ahead_seconds = 15 * 60

// The first coming second that ends with a supply short, and the whole metres run by then.
pub data Onset { supply: Supply, second: Size, metre: Int }

// The good fireman avoids every shortage by starting at any second from now to `start_by`, and not
// by starting in the next.
pub data InTime { left_alone: Onset, start_by: Size }

pub data TooLate { left_alone: Onset, starting_now: Onset }

// It's clear if nothing runs short when left alone.
pub type Outlook = clear | in_time(InTime) | too_late(TooLate)

pub fn look_ahead(now: Engine, line: Line) -> Outlook {
  until = now.second + ahead_seconds
  left_alone = first_onset(now, line, starts_at: until, until) else return :clear
  if first_onset(now, line, starts_at: now.second, until) is some(starting_now) {
    return :too_late(TooLate { left_alone, starting_now })
  }

  // A start may do well though an earlier one runs short, so each has to be tried in turn.
  var waiting = now
  loop {
    start_by = waiting.second
    run_second(edit waiting, line, starts_at: until)
    if waiting.second == left_alone.second
        or first_onset(waiting, line, starts_at: waiting.second, until) is not none {
      return :in_time(InTime { left_alone, start_by })
    }
  }
}

// What first runs short up to a second, if the good fireman starts at another.
fn first_onset(from: Engine, line: Line, starts_at: Int, until: Int) -> Onset? {
  var engine = from
  while engine.second < until {
    run_second(edit engine, line, starts_at)
    if onset_in(engine) is some(onset) { return onset }
  }

  none
}

fn run_second(edit engine: Engine, line: Line, starts_at: Int) {
  line.drive(edit engine)
  if engine.second >= starts_at { fireman.tend(edit engine, engine.second - starts_at) }
  engine.step()
}

// If both are short, water is named.
fn onset_in(engine: Engine) -> Onset? {
  supply = try [Supply.water, :steam].first_where(supply => supply.is_short(engine))
  Onset { supply, second: engine.second, metre: engine.train.metres() }
}
