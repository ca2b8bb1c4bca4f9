// The part of a run that's looked at to explain one shortage.

must only panic explicitly

import ../model/engine { Engine }
import ./history { History, Replay }
import ./shortages { Shortage }

// How long before a shortage its causes are looked for.
pub const look_back_seconds = 15 * 60

// How long after a shortage a remedy is still checked for what it does to the water.
pub const checked_after_seconds = 5 * 60

pub data Inquiry {
  history: read History,
  shortage: Shortage,

  // The run at the first second in which causes are looked for.
  before: Replay,

  // The second at which a remedy stops being checked.
  checked_until: Size,
}

pub spec fn Inquiry.has_kept_time(self) -> Bool { @before.has_kept_time(@history) }

// How much more of the supply an engine has at the worst moment than there really was.
pub fn Inquiry.gain_of(self, at_worst: Engine) -> Int {
  supply = @shortage.supply
  supply.amount(at_worst.readings()) - supply.amount(@shortage.worst)
}
