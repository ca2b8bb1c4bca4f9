// Runs a copy of the engine on along a line, to see what would run short.

must only panic explicitly

import ../model/engine { Engine }
import ../review/shortages { Supply }
import ./line { Line }

const ahead_seconds = 15 * 60

// The first coming second that ends with a supply short, and the whole metres run by then.
pub data Onset { supply: Supply, second: Size, metre: Int }

pub fn look_ahead(now: Engine, line: Line) -> Onset? {
  var engine = now
  for _ in 0..ahead_seconds {
    line.drive(edit engine)
    engine.step()
    if onset_in(engine) is some(onset) { return onset }
  }

  none
}

// If both are short, water is named.
fn onset_in(engine: Engine) -> Onset? {
  supply = try [Supply.water, :steam].first_where(supply => supply.is_short(engine))
  Onset { supply, second: engine.second, metre: engine.train.metres() }
}
