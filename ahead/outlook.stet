// Runs copies of the engine on along a line, to see what would run short, and how long the fireman
// can leave it.

must only panic explicitly

import ../model/engine { Engine }
import ../review/shortages { Supply }
import ./fireman
import ./line { Line }

const ahead_seconds = 15 * 60

// The first coming second that ends with a supply short, and the whole metres run by then.
pub data Onset { supply: Supply, second: Size, metre: Int }

// The good fireman avoids every shortage by starting at any second from now to `start_by`, and not
// by starting in the next.
pub data InTime { left_alone: Onset, start_by: Size, asked_at: Size }

pub data TooLate { left_alone: Onset, starting_now: Onset, asked_at: Size }

// It's clear if nothing runs short when left alone. Its seconds are all on the run's clock, and
// `asked_at` is the one at which the trainer asked.
pub type Outlook = clear | in_time(InTime) | too_late(TooLate)

// What a crew first runs short of in so many seconds, if the good fireman starts at `starts_at`.
pub spec fn trip(engine: Engine, line: Line, starts_at: Int, seconds: Int) -> Onset? {
  require starts_at >= 0

  if seconds <= 0 { return none }

  next = second_later(engine, line, starts_at)
  lack(next) else trip(next, line, starts_at, seconds - 1)
}

// For claims only. It stays apart from `run_second`, so that a slip there would show.
fn second_later(engine: Engine, line: Line, starts_at: Int) -> Engine {
  proved require starts_at >= 0

  var next = engine
  line.drive(edit next)
  if next.second >= starts_at { fireman.tend(edit next, next.second - starts_at) }
  next.step()
  next
}

// What's short, as the rules give it.
spec fn lack(engine: Engine) -> Onset? {
  (second, metre) = (engine.second, engine.train.distance_mm.floor_div(1000))
  if engine.true_level_mm() < 50 { return Onset { supply: :water, second, metre } }

  is_pressure_low = 100 * engine.boiler.pressure() < 85 * engine.boiler.set_pressure
  if is_pressure_low and engine.controls.regulator > 0 {
    Onset { supply: :steam, second, metre }
  } else {
    none
  }
}

// Whether each thing that an outlook says is what a crew would find.
pub spec fn Outlook.is_true(self, now: Engine, line: Line) -> Bool {
  left_alone = trip(now, line, now.second + 900, 900)
  match self {
    :clear => left_alone is none
    :in_time(told) => {
      left_alone == told.left_alone
        and told.asked_at == now.second
        and told.start_by >= now.second
        and (every start in now.second..=told.start_by { trip(now, line, start, 900) is none })
        and trip(now, line, told.start_by + 1, 900) is not none
    }
    :too_late(told) => {
      left_alone == told.left_alone
        and told.asked_at == now.second
        and trip(now, line, now.second, 900) == told.starting_now
    }
  }
}

pub fn look_ahead(now: Engine, line: Line) -> Outlook {
  claim result.is_true(now, line)

  until = now.second + ahead_seconds
  left_alone = first_onset(now, line, starts_at: until, until) else return :clear
  if first_onset(now, line, starts_at: now.second, until) is some(starting_now) {
    return :too_late(TooLate { left_alone, starting_now, asked_at: now.second })
  }

  // A start may do well though an earlier one runs short, so each has to be tried in turn.
  var waiting = now
  loop {
    invariant now.second <= waiting.second < until
    invariant every start in now.second..=waiting.second { trip(now, line, start, 900) is none }
    invariant every start in waiting.second..=until {
      trip(now, line, start, 900) == trip(waiting, line, start, until - waiting.second)
    }

    start_by = waiting.second
    run_second(edit waiting, line, starts_at: until)
    if onset_in(waiting) is not none
        or first_onset(waiting, line, starts_at: waiting.second, until) is not none {
      return :in_time(InTime { left_alone, start_by, asked_at: now.second })
    }
  }
}

// What first runs short up to a second, if the good fireman starts at another.
fn first_onset(from: Engine, line: Line, starts_at: Int, until: Int) -> Onset? {
  proved require starts_at >= 0

  claim result == trip(from, line, starts_at, until - from.second)

  var engine = from
  while engine.second < until {
    invariant engine.second >= from.second
    invariant trip(engine, line, starts_at, until - engine.second)
      == trip(from, line, starts_at, until - from.second)

    run_second(edit engine, line, starts_at)
    if onset_in(engine) is some(onset) { return onset }
  }

  none
}

fn run_second(edit engine: Engine, line: Line, starts_at: Int) {
  proved require starts_at >= 0

  line.drive(edit engine)
  if engine.second >= starts_at { fireman.tend(edit engine, engine.second - starts_at) }
  engine.step()
}

// If both are short, water is named.
fn onset_in(engine: Engine) -> Onset? {
  supply = try [Supply.water, :steam].first_where(supply => supply.is_short(engine))
  Onset { supply, second: engine.second, metre: engine.train.metres() }
}
