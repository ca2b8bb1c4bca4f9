// The good fireman, by whose work the look ahead judges how long things can be left.

must only panic explicitly

import ../model/engine { Engine, Shovelful, setting }

const full_grate_g = 300_000
const shovelful_g = 5000
const seconds_per_shovelful = 10

// He feeds below this true level, whatever it costs.
const least_mm = 75

// With steam to spare, he fills the boiler to this on level track.
const filled_mm = 225

// Does what he does in one second, after the driver, having worked for so many before it.
pub fn tend(edit engine: Engine, seconds_worked: Int) {
  pressure_percent = engine.boiler.pressure_percent()
  wants_water =
    engine.true_level_mm() < least_mm or (pressure_percent >= 90 and engine.level_on(0) < filled_mm)

  engine.apply(setting(:door, 15))
  engine.apply(setting(:damper, 100))
  engine.apply(setting(:blower, if pressure_percent < 95 { 100 } else { 0 }))
  engine.apply(setting(:injector, if wants_water { 100 } else { 0 }))
  if seconds_worked % seconds_per_shovelful == 0 and engine.fire.on_grate() < full_grate_g {
    engine.apply(:shovel(Shovelful { patch: engine.fire.thinnest_patch(), grams: shovelful_g }))
  }
}
