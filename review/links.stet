// Links each shortage to what came before it.
//
// Nothing is blamed on suspicion. For each cause, the time before the shortage is run again with
// only that put right, and the cause is named if the engine then does clearly better.

must only panic explicitly

import ./causes { Cause }
import ./history { Deed, History, Replay }
import ./shortages { Shortage, Supply }
import ./trial { Trial }

pub data Link {
  cause: Cause,

  // Its longest spell before the shortage was at its worst, which may have short breaks in it.
  from_second: Size,
  to_second: Size,

  // The action that began that spell, or the last shovelful before a fire was left thin. It's
  // absent if things had been that way since the run began.
  deed: Deed?,

  // How much more there would have been at the worst moment, in kPa of steam or mm of water.
  gain: Int,
}

// The links are in order of their gain, greatest first. There may be none.
pub data Finding { shortage: Shortage, links: List<Link> }

// How long before a shortage its causes are looked for, and how long after it a remedy is checked.
const look_back_seconds = 15 * 60
const look_ahead_seconds = 5 * 60

// A break of up to this long doesn't end a spell.
const break_seconds = 60

// Less than this would hardly show on a gauge.
table least_gain(supply: Supply) -> Int {
  :steam => 25
  :water => 10
}

// The shortages have to be in the order that they began, so that one replay can serve them all.
pub fn explain(history: History, shortages: [Shortage], now: Size) -> List<Finding> {
  var findings = List<Finding>(), before = history.replay()
  for shortage in shortages {
    while before.engine.second < shortage.first.second - look_back_seconds { before.step(history) }

    var links = Cause.all.filter_map(cause => link(cause, shortage, history, before, now))
    links.sort_with((a, b) => a.gain > b.gain)
    findings.push(Finding { shortage, links })
  }

  findings
}

fn link(cause: Cause, shortage: Shortage, history: History, before: Replay, now: Size) -> Link? {
  supply = shortage.supply
  if cause.supply != supply { return none }
  spell = try longest_spell(cause, history, before, shortage.worst.second)

  var trial = Trial.new(cause, before)
  while trial.real.engine.second < shortage.worst.second { trial.step(history) }
  gain = supply.amount(trial.corrected.engine.readings()) - supply.amount(shortage.worst)
  if gain < least_gain(supply) { return none }

  // Nobody may be taught to buy steam with water that they need, then or over the summit.
  checked_until = min(shortage.last.second + look_ahead_seconds, now)
  if cause == :water_under_load and costs_water(cause, history, before, checked_until) {
    return none
  }

  deed =
    history.deeds.first_items(spell.deeds_done).last_where(deed => cause.begins_with(deed.action))
  Link { cause, from_second: spell.from, to_second: spell.to, deed, gain }
}

// Whether putting a cause right would ever leave the water low when it really wasn't.
fn costs_water(cause: Cause, history: History, before: Replay, until: Int) -> Bool {
  var trial = Trial.new(cause, before)
  while trial.real.engine.second < until {
    trial.step(history)
    if trial.corrected.engine.is_water_low() and not trial.real.engine.is_water_low() {
      return true
    }
  }

  false
}

// A stretch of time in which a cause was at work, and how many deeds had been done as it began.
data Spell { from: Size, to: Size, deeds_done: Size }

// Watches the history as it really went. Of spells that are equally long, this gives the last.
fn longest_spell(cause: Cause, history: History, before: Replay, until: Size) -> Spell? {
  var replay = before, spells = List<Spell>()
  while replay.engine.second < until {
    while replay.next_action(history) is some(action) {
      if cause.instead_of(action, replay.engine) != action { note_lapse(edit spells, replay) }
      replay.apply(action)
    }

    if cause.is_at_work(replay) { note_lapse(edit spells, replay) }
    replay.engine.step()
  }

  spells.max_by(spell => (spell.to - spell.from, spell.from))
}

fn note_lapse(edit spells: List<Spell>, replay: Replay) {
  now = replay.engine.second
  if edit spells.last() is some(spell) and now - spell.to <= break_seconds {
    spell.to = now
  } else {
    spells.push(Spell { from: now, to: now, deeds_done: replay.done })
  }
}
