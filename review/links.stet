// Links each shortage to what came before it.
//
// Nothing is blamed on suspicion. For each cause, the time before the shortage is run again with
// only some stretches of it put right, and those are named if the engine then does clearly better.

must only panic explicitly

import ./blame
import ./causes { Cause }
import ./history { Deed, History, Replay }
import ./shortages { Shortage }
import ./trial { Remedy, Trial }

pub data Link {
  cause: Cause,

  // From the first second of the first stretch that's blamed to the last second of the last.
  from_second: Size,
  to_second: Size,

  // The action that began the first stretch, or the last shovelful before a fire was left thin.
  // It's absent if things had been that way since the run began.
  deed: Deed?,

  // How much more there would have been at the worst moment, in kPa of steam or mm of water, had
  // the cause been put right between those times and at no other.
  gain: Int,

  // How many separate stretches there were between those times. One may have short breaks in it.
  stretch_count: Size,
}

// The links are in order of their gain, greatest first. There may be none.
pub data Finding { shortage: Shortage, links: List<Link> }

// How long before a shortage its causes are looked for, and how long after it a remedy is checked.
const look_back_seconds = 15 * 60
const look_ahead_seconds = 5 * 60

// A break of up to this long doesn't end a stretch.
const break_seconds = 60

// The shortages have to be in the order that they began, so that one replay can serve them all.
pub fn explain(history: History, shortages: [Shortage], now: Size) -> List<Finding> {
  var findings = List<Finding>(), before = history.replay()
  for shortage in shortages {
    while before.engine.second < shortage.first.second - look_back_seconds { before.step(history) }

    var links = Cause.all.filter_map(cause => link(cause, shortage, history, before, now))
    links.sort_with((a, b) => a.gain > b.gain)
    findings.push(Finding { shortage, links })
  }

  findings
}

fn link(cause: Cause, shortage: Shortage, history: History, before: Replay, now: Size) -> Link? {
  if cause.supply != shortage.supply { return none }
  stretches = find_stretches(cause, history, before, shortage.worst.second)

  blamed = try blame.choose(cause.supply, stretches.size, (first, last) => {
    // Only the injector's remedy does anything before the first stretch.
    start = if cause == :water_under_load { before } else { stretches[first].start }
    gain_of(remedy_for(cause, stretches[first], stretches[last]), shortage, history, start)
  })

  first = stretches[blamed.first]
  remedy = remedy_for(cause, first, stretches[blamed.last])

  // Nobody may be taught to buy steam with water that they need, then or over the summit.
  checked_until = min(shortage.last.second + look_ahead_seconds, now)
  if cause == :water_under_load and costs_water(remedy, history, before, checked_until) {
    return none
  }

  deed =
    history.deeds.first_items(first.deeds_done).last_where(deed => cause.begins_with(deed.action))
  Link {
    cause,
    from_second: remedy.from,
    to_second: remedy.to,
    deed,
    gain: blamed.gain,
    stretch_count: blamed.last - blamed.first + 1,
  }
}

fn remedy_for(cause: Cause, first: Stretch, last: Stretch) -> Remedy {
  Remedy { cause, from: first.start.engine.second, to: last.to }
}

// How much more a remedy would have left at the shortage's worst moment.
fn gain_of(remedy: Remedy, shortage: Shortage, history: History, start: Replay) -> Int {
  var trial = Trial.new(remedy, start)
  while trial.real.engine.second < shortage.worst.second { trial.step(history) }

  supply = shortage.supply
  supply.amount(trial.corrected.engine.readings()) - supply.amount(shortage.worst)
}

// Whether a remedy would ever leave the water low when it really wasn't.
fn costs_water(remedy: Remedy, history: History, before: Replay, until: Int) -> Bool {
  var trial = Trial.new(remedy, before)
  while trial.real.engine.second < until {
    trial.step(history)
    if trial.corrected.engine.is_water_low() and not trial.real.engine.is_water_low() {
      return true
    }
  }

  false
}

// A time in which a cause was at work.
data Stretch {
  // The run as its first second began, and its last second.
  start: Replay,
  to: Size,

  // How many deeds had been done at its first lapse, which may be some way into that first second.
  deeds_done: Size,
}

// Watches the history as it really went, and gives the stretches in order.
fn find_stretches(cause: Cause, history: History, before: Replay, until: Size) -> List<Stretch> {
  var replay = before, stretches = List<Stretch>()
  while replay.engine.second < until {
    start = replay
    while replay.next_action(history) is some(action) {
      if cause.instead_of(action, replay.engine) != action {
        note_lapse(edit stretches, start, replay.done)
      }

      replay.apply(action)
    }

    if cause.is_at_work(replay) { note_lapse(edit stretches, start, replay.done) }
    replay.engine.step()
  }

  stretches
}

fn note_lapse(edit stretches: List<Stretch>, start: Replay, deeds_done: Size) {
  now = start.engine.second
  if edit stretches.last() is some(stretch) and now - stretch.to <= break_seconds {
    stretch.to = now
  } else {
    stretches.push(Stretch { start, to: now, deeds_done })
  }
}
