// Checks the shortages, which come from a replay, against an instructor who watched the readings
// in each second of the run itself.

import ../firing { Run, Setup }
import ../helpers { Step, take_step }
import ../model/boiler { SetPressure }
import ../model/level { Depth }
import ../model/units { Percent }

// The steepest gradients and heaviest trains would soon melt the plug or stop the train, so these
// are from -30 to 30, and up to 255 tonnes. A wait is left out, since nobody would watch it.
fn gentle(step: Step) -> Step {
  match step {
    :tilt(gradient) => :tilt(gradient % 31)
    :couple(kg) => :couple(1000 * (kg % 256))
    :wait(_) => :wait(0)
    else => step
  }
}

fn noted_by_hand(seen: [Readings], set_pressure: Int) -> List<Shortage> {
  melted_at = seen.first_where(now => now.is_plug_melted)?.second else seen.size
  watched = seen[..melted_at]
  low_steam =
    watched.filter(now => now.controls.regulator > 0 and 20 * now.pressure_kpa < 17 * set_pressure)
  low_water = watched.filter(now => now.is_water_low)
  all = spells(:steam, low_steam, now => now.pressure_kpa)
    + spells(:water, low_water, now => now.true_level_mm)
  all.sorted_by(shortage => shortage.first.second)
}

// Splits the seconds in which a supply was short, wherever they're over a minute apart.
fn spells(supply: Supply, short: [Readings], amount: fn(Readings) -> Int) -> List<Shortage> {
  var found = List<Shortage>(), from = 0
  for at, last in short {
    if short.get(at + 1) is some(next) and next.second - last.second <= 60 { continue }

    spell = short[from..at + 1]
    worst = spell.min_by(now => (amount(now), now.second)) else never
    found.push(Shortage { supply, first: spell[0], worst, last })
    from = at + 1
  }

  found
}

test "the shortages are just those that an instructor saw" (
  set_pressure: SetPressure,
  depth: Depth,
  regulator: Percent,
  steps: List<(Step, u8)>,
) {
  // It begins with little steam to spare.
  setup = Setup {
    set_pressure_kpa: set_pressure,
    pressure_kpa: set_pressure * 9 / 10,
    level_mm: depth,
  }

  var run = Run.new(setup), seen = List<Readings>()
  run.move(:door, 20)
  run.move(:regulator, regulator)
  for (step, seconds) in steps {
    take_step(edit run, gentle(step))
    for _ in 0..seconds {
      run.advance(1)
      seen.push(run.readings())
    }
  }

  expect run.shortages() == noted_by_hand(seen, set_pressure)
}
