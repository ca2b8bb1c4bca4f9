// The good fireman, by whose work the look ahead judges how long things can be left.

must only panic explicitly

import ../model/engine { Controls, Engine, Shovelful, setting }
import ../model/fire { PatchNumber }

const full_grate_g = 300_000
const shovelful_g = 5000
const seconds_per_shovelful = 10

// He feeds below this true level, whatever it costs.
const least_mm = 75

// With steam to spare, he fills the boiler to this on level track.
const filled_mm = 225

spec fn has_pressure(engine: Engine, percent: Int) -> Bool {
  100 * engine.boiler.pressure() >= percent * engine.boiler.set_pressure
}

// Whether a patch has least coal, and is the lowest-numbered of those that do.
spec fn is_thinnest(engine: Engine, at: PatchNumber) -> Bool {
  grams = engine.fire.patches[at].grams()
  every other, patch in engine.fire.patches {
    grams < patch.grams() or (grams == patch.grams() and at <= other)
  }
}

// Does what he does in one second, after the driver, having worked for so many before it.
pub fn tend(edit engine: Engine, seconds_worked: Int) {
  spec was = old engine
  spec has_room = was.boiler.water.boiler < 4_800_000 + 225 * 8000
  spec is_feeding = was.true_level_mm() < 75 or (has_room and has_pressure(was, 90))
  spec is_firing = seconds_worked % 10 == 0 and was.fire.on_grate() < 300_000
  spec grams = if is_firing { min(5000, was.fire.bunker) } else { 0 }

  claim engine.controls == Controls {
    ..was.controls,
    door: 15,
    damper: 100,
    blower: if has_pressure(was, 95) { 0 } else { 100 },
    injector: if is_feeding { 100 } else { 0 },
  }

  claim engine.fire.bunker == was.fire.bunker - grams
  claim every at, patch in was.fire.patches {
    engine.fire.patches[at].burning == patch.burning
      and engine.fire.patches[at].fresh
        == patch.fresh + if is_thinnest(was, at) { grams } else { 0 }
  }

  claim identical(engine.boiler, was.boiler) and identical(engine.train, was.train)
  claim engine.gradient == was.gradient and engine.second == was.second

  pressure_percent = engine.boiler.pressure_percent()
  wants_water =
    engine.true_level_mm() < least_mm or (pressure_percent >= 90 and engine.level_on(0) < filled_mm)

  engine.apply(setting(:door, 15))
  engine.apply(setting(:damper, 100))
  engine.apply(setting(:blower, if pressure_percent < 95 { 100 } else { 0 }))
  engine.apply(setting(:injector, if wants_water { 100 } else { 0 }))
  if seconds_worked % seconds_per_shovelful == 0 and engine.fire.on_grate() < full_grate_g {
    engine.apply(:shovel(Shovelful { patch: engine.fire.thinnest_patch(), grams: shovelful_g }))
  }
}
