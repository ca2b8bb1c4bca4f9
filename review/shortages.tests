// Checks the shortages, which come from a replay, against an instructor who watched the readings
// in each second of the run itself.

import ../firing { Run, Setup }
import ../model/boiler { SetPressure }
import ../model/engine { Control }
import ../model/fire { PatchNumber }
import ../model/level { Depth }
import ../model/units { Percent }

type Slope = Int where -30 <= it <= 30
type Step = shovel(PatchNumber, u16) | move(Control, Percent) | tilt(Slope) | couple(u8)

fn take_step(edit run: Run, step: Step) {
  match step {
    // This is refused if the door has been shut.
    :shovel(patch, grams) => run.shovel(patch, grams) catch _ {}
    :move(control, percent) => run.move(control, percent)
    :tilt(gradient) => run.set_gradient(gradient)
    :couple(tonnes) => run.set_train_weight(1000 * Int(tonnes))
  }
}

fn noted_by_hand(seen: [Readings], set_pressure: Int) -> List<Shortage> {
  melted_at = seen.first_where(now => now.is_plug_melted)?.second else seen.size
  watched = seen[..melted_at]
  low_steam =
    watched.filter(now => now.controls.regulator > 0 and 20 * now.pressure_kpa < 17 * set_pressure)
  low_water = watched.filter(now => now.is_water_low)
  all = spells(:steam, low_steam, now => now.pressure_kpa)
    + spells(:water, low_water, now => now.true_level_mm)
  all.sorted_by(shortage => shortage.first.second)
}

// Splits the seconds in which a supply was short, wherever they're over a minute apart.
fn spells(supply: Supply, short: [Readings], amount: fn(Readings) -> Int) -> List<Shortage> {
  var found = List<Shortage>(), from = 0
  for at, last in short {
    if short.get(at + 1) is some(next) and next.second - last.second <= 60 { continue }

    spell = short[from..at + 1]
    worst = spell.min_by(now => (amount(now), now.second)) else never
    found.push(Shortage { supply, first: spell[0], worst, last })
    from = at + 1
  }

  found
}

test "the shortages are just those that an instructor saw" (
  set_pressure: SetPressure,
  depth: Depth,
  regulator: Percent,
  steps: List<(Step, u8)>,
) {
  // It begins with little steam to spare.
  setup = Setup {
    set_pressure_kpa: set_pressure,
    pressure_kpa: set_pressure * 9 / 10,
    level_mm: depth,
  }

  var run = Run.new(setup), seen = List<Readings>()
  run.move(:door, 20)
  run.move(:regulator, regulator)
  for (step, seconds) in steps {
    take_step(edit run, step)
    for _ in 0..seconds {
      run.advance(1)
      seen.push(run.readings())
    }
  }

  expect run.shortages() == noted_by_hand(seen, set_pressure)
}
