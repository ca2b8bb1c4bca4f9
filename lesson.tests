// Tries the program's lesson on drawn hills, trains and fires: coal and water that go in minutes
// ahead get the train up sooner than waiting until they're needed.

import random
import ./firing { Run, Setup }
import ./helpers { pick }

// The train runs gently on the level until this second, and then meets the hill.
const foot = 480

data Trip {
  setup: Setup,
  gradient: Int,
  metres: Int,
  cutoff: Int,
  seconds_per_shovel: Int,

  // How long before the hill a fireman who looks ahead begins.
  lead: Int,
}

// Trains are from 18 to 712 tonnes, and take 60% to 90% of what the engine can pull up their hill.
fn draw_trip(seed: u64) -> Trip {
  var rng = random.new(seed)
  set_pressure_kpa = pick(edit rng, [1200, 1550, 1800])
  gradient = pick(edit rng, [10, 15, 20, 25, 33])
  cutoff = pick(edit rng, [25, 35, 45])
  pull_newtons = set_pressure_kpa * 103 * cutoff / (cutoff + 35)
  setup = Setup {
    set_pressure_kpa,
    pressure_kpa: set_pressure_kpa - 100,
    level_mm: pick(edit rng, [110, 150]),
    each_patch_g: pick(edit rng, [6000, 12_000, 18_000, 24_000]),
    train_kg: pull_newtons * pick(edit rng, [60, 75, 90]) / (gradient + 2) - 70_000,
  }

  Trip {
    setup,
    gradient,
    metres: pick(edit rng, [4000, 5500, 7000]),
    cutoff,
    seconds_per_shovel: pick(edit rng, [6, 9, 12]),
    lead: pick(edit rng, [180, 270, 360]),
  }
}

// Every fireman keeps 300 kg on the grate once he has begun, and 100 mm over the firebox.
table Fireman     | fires_ahead: Bool | feeds_ahead: Bool {
  waits           | false             | false
  builds_the_fire | true              | false
  looks_ahead     | true              | true
}

// The seconds from the foot to the summit, and the grams of coal and water for the whole trip.
data Climb { seconds: Int, was_short: Bool, coal: Int, water: Int }

// One who looks ahead only fills the boiler while there's steam to spare, and then leaves two
// minutes for the pressure to come round.
fn climb(trip: Trip, fireman: Fireman) -> Climb {
  setup = trip.setup
  var run = Run.new(setup), shovelfuls = 0, summit_mm = 0, was_short = false
  run.move(:regulator, 25)
  run.move(:cutoff, trip.cutoff)
  run.move(:door, 20)
  run.move(:blower, 30)
  loop {
    now = run.readings()
    if now.second == foot {
      summit_mm = now.distance_mm + 1000 * trip.metres
      run.set_gradient(trip.gradient)
      run.move(:regulator, 100)
    }

    is_on_hill = now.second >= foot
    if is_on_hill and now.pressure_kpa * 100 < setup.set_pressure_kpa * 85 { was_short = true }
    if is_on_hill and now.distance_mm >= summit_mm {
      (coal, water) = (setup.bunker_g - now.coal_g.bunker, setup.tank_g - now.water_g.tank)
      return Climb { seconds: now.second - foot, was_short, coal, water }
    }

    if now.second > 7200 or now.is_plug_melted { panic("the train never gets up") }

    is_ahead = now.second >= foot - trip.lead
    is_firing = is_on_hill or (is_ahead and fireman.fires_ahead)
    wants_coal = is_firing and now.coal_g.grate < 300_000
    if wants_coal and now.second % trip.seconds_per_shovel == 0 and now.coal_g.bunker > 0 {
      run.shovel(shovelfuls % 12, 5000)
      shovelfuls += 1
    }

    has_steam_to_spare = now.pressure_kpa * 100 >= setup.set_pressure_kpa * 98
    is_filling = is_ahead and fireman.feeds_ahead and has_steam_to_spare and now.second < foot - 120
    run.move(
      :injector,
      if now.true_level_mm < (if is_filling { 200 } else { 100 }) { 100 } else { 0 },
    )
    run.advance(1)
  }
}

// The same trip, with only the coal and water that another fireman used.
fn Trip.rationed(self, other: Climb) -> Trip {
  Trip { ..self, setup: Setup { ..@setup, bunker_g: other.coal, tank_g: other.water } }
}

// There's nothing to gain on a hill that leaves steam to spare, or that the train can rush.
fn Climb.was_hard(self) -> Bool { @was_short and @seconds > 240 }

test "with no more coal or water, a fireman who looks ahead is up a hard hill sooner" (seed: u64) {
  trip = draw_trip(seed)
  late = climb(trip, :waits)
  if not late.was_hard() { return }

  expect climb(trip.rationed(late), :looks_ahead).seconds < late.seconds
  expect climb(trip.rationed(late), :builds_the_fire).seconds < late.seconds
}

test "over a well built fire, water that goes in ahead helps too" (seed: u64) {
  drawn = draw_trip(seed)
  trip = Trip { ..drawn, setup: Setup { ..drawn.setup, each_patch_g: 24_000 }, lead: 360 }
  late = climb(trip, :builds_the_fire)
  if not late.was_hard() { return }

  expect climb(trip.rationed(late), :looks_ahead).seconds < late.seconds
}

// This also keeps the tests above from passing by finding no hill hard.
test "most of the hills are hard, and over all of them looking ahead saves a quarter of the time" {
  var hard = 0, late_seconds = 0, early_seconds = 0
  for seed in 0..40 {
    trip = draw_trip(u64(seed))
    late = climb(trip, :waits)
    if late.was_hard() { hard += 1 }
    late_seconds += late.seconds
    early_seconds += climb(trip.rationed(late), :looks_ahead).seconds
  }

  expect hard > 20
  expect early_seconds < late_seconds * 3 / 4
}
