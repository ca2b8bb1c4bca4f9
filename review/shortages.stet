// Finds the times in a run when steam or water ran short.

must only panic explicitly

import ../model/engine { Engine, Readings }
import ./history { History }

// Steam is short below 85% of the set pressure, while the regulator is open. Water is short while
// the low-water warning is on.
pub type Supply = steam | water

pub data Shortage {
  supply: Supply,

  // The readings in its first second, in the first that it was at its worst, and in its last.
  first: Readings,
  worst: Readings,
  last: Readings,
}

// A supply that runs short again within this many seconds hasn't really recovered.
const recovery_seconds = 60

pub fn Supply.is_short(self, engine: Engine) -> Bool {
  match self {
    :steam => {
      engine.controls.regulator > 0
        and engine.boiler.pressure() * 100 < engine.boiler.set_pressure * 85
    }
    :water => engine.is_water_low()
  }
}

// How much there is: kilopascals of steam, or millimetres of water over the firebox.
pub fn Supply.amount(self, readings: Readings) -> Int {
  match self {
    :steam => readings.pressure_kpa
    :water => readings.true_level_mm
  }
}

// A melted plug ends the search, since all that follows comes from that.
pub fn find(history: History, until: Size) -> List<Shortage> {
  var found = List<Shortage>(), replay = history.replay()
  while replay.engine.second < until and not replay.engine.boiler.is_plug_melted() {
    replay.step(history)
    for supply in Supply.all {
      if supply.is_short(replay.engine) { note(edit found, supply, replay.engine.readings()) }
    }
  }

  found
}

fn note(edit found: List<Shortage>, supply: Supply, now: Readings) {
  if edit found.last_where(shortage => shortage.supply == supply) is some(latest)
      and now.second - latest.last.second <= recovery_seconds {
    latest.last = now
    if supply.amount(now) < supply.amount(latest.worst) { latest.worst = now }
    return
  }

  found.push(Shortage { supply, first: now, worst: now, last: now })
}
