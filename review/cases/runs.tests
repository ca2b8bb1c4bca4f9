// Ways to make the runs that the tests of several causes need.

import /firing { Run, Setup }
import /model/engine { Control, setting }
import ../history { Deed }

// An engine with a good fire, climbing about as hard as that fire can keep up with.
pub fn climbing(setup: Setup = Setup { each_patch_g: 22_000, level_mm: 70 }) -> Run {
  var run = Run.new(setup)
  run.set_gradient(18)
  run.move(:cutoff, 32)
  run.move(:regulator, 100)
  run.move(:door, 15)
  run.move(:injector, 60)
  run
}

// Lets time pass, with just enough feed to keep the warning off.
pub fn feed_for(edit run: Run, seconds: Int) {
  for _ in 0..seconds {
    run.move(:injector, if run.readings().true_level_mm < 80 { 100 } else { 0 })
    run.advance(1)
  }
}

// Fires a shovelful every so many seconds, going round the first few patches.
pub fn fire_for(edit run: Run, seconds: Int, every_seconds: Int = 15, patches: Int = 12) {
  for _ in 0..seconds / every_seconds {
    run.shovel(run.readings().second / every_seconds % patches, 5000)
    feed_for(edit run, every_seconds)
  }
}

// The door on a crack, and the driver set for a climb of 15 in 1,000.
pub fn begin_the_climb(edit run: Run, regulator: Int = 100) {
  run.move(:door, 15)
  run.move(:cutoff, 35)
  run.move(:regulator, regulator)
  run.set_gradient(15)
}

pub fn moved(second: Size, control: Control, percent: Int) -> Deed {
  Deed { second, action: setting(control, percent) }
}

const well_prepared = Setup { pressure_kpa: 1550, level_mm: 240, each_patch_g: 22_000 }

// Does each deed at its second, on an engine that nobody fires.
pub fn play(take deeds: List<Deed>, until: Int, setup: Setup = well_prepared) -> Run {
  var run = Run.new(setup)
  deeds.sort_by(deed => deed.second)
  for deed in deeds {
    run.advance(deed.second - run.readings().second)
    match deed.action {
      :move(movement) => run.move(movement.control, movement.percent)
      :gradient(gradient) => run.set_gradient(gradient)
      else => panic("nobody fires or couples")
    }
  }

  run.advance(until - run.readings().second)
  run
}

// Seven minutes in the station, and then a climb.
pub fn onto_the_hill(gradient: Int) -> List<Deed> {
  [
    moved(0, :door, 15),
    moved(0, :blower, 40),
    moved(420, :blower, 0),
    moved(420, :regulator, 100),
    moved(420, :cutoff, 40),
    Deed { second: 420, action: :gradient(gradient) },
  ]
}
