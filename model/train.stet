// The cylinders, and the train that they pull.

must only panic explicitly

import ./units { Gradient, Kilopascals, Percent, SteamFlow }

// What's behind the engine, in kilograms. The top of the range is far more than it can move.
pub type Weight = Int where 0 <= it <= 10_000_000

// Micrometres a second. The air holds even a runaway train well inside this range.
type Speed = Int where 0 <= it <= 300_000_000

const engine_kg = 70_000

// What the cylinders take and give in one second.
pub data Work { steam: SteamFlow, pull_newtons: Pull }

type Pull = Int where 0 <= it <= 180_000

pub type Train { pub weight: Weight, speed: Speed = 0, pub readonly distance_mm: Int = 0 }

pub fn Train.new(weight: Weight) -> Train { Train { weight } }

pub fn Train.speed_mm_per_s(self) -> Int { @speed / 1000 }

// The distance so far, rounded down.
pub fn Train.metres(self) -> Int { @distance_mm.floor_div(1000) }

// Steam passes the regulator and then the cylinders, and the pressure between them settles where
// the two flows agree. A short cutoff lets less in at each stroke, and gets more work from it.
pub fn Train.work(self, boiler: Kilopascals, regulator: Percent, cutoff: Percent) -> Work {
  // These are milligrams a second for each kilopascal. Standing cylinders still leak a little.
  supply = regulator * regulator * 12 / 10
  appetite = 60 + @speed_mm_per_s() * (cutoff + 5) * 38 / 10_000

  chest = boiler * supply / (supply + appetite)
  Work {
    steam: boiler * (supply * appetite / (supply + appetite)) / 1000,
    pull_newtons: chest * 103 * cutoff / (cutoff + 35),
  }
}

// Runs for one second. A train that stalls is held by its driver, and doesn't roll back.
pub fn Train.step(edit self, pull_newtons: Pull, brake: Percent, gradient: Gradient) {
  // These are micrometres a second, gained or lost in this second.
  pull = pull_newtons * 1_000_000 / (engine_kg + @weight)
  slope = 9810 * gradient
  drag = 20_000 + @speed_mm_per_s() * @speed_mm_per_s() / 20_000
  braking = 12_000 * brake

  @speed = max(@speed + pull - slope - drag - braking, 0)
  @distance_mm =
    @distance_mm.checked_add(@speed_mm_per_s()) else panic("a run is shorter than 900,000 years")
}
