// Ways to draw a trip from a seed. Some tests name seeds that were chosen for the trips they give,
// so don't change what these draw, or in what order. Add another way instead.

import random
import /firing { Run, Setup }
import /helpers { pick }
import /model/engine { Control, Controls, Shovelful }
import /model/units { Gradient }

// What the first crew did in one second.
pub data Turn { controls: Controls, gradient: Gradient, train_kg: Int, shovelful: Shovelful? }
pub data Trip { setup: Setup, turns: List<Turn> }

// Sets all but the shovelful.
pub fn Turn.set(self, edit run: Run) {
  for control in Control.all { run.move(control, @controls.at(control)) }
  run.set_gradient(@gradient)
  run.set_train_weight(@train_kg)
}

// Up to 25 minutes, in which the crew keeps falling into each mistake and out of it again. Some
// crews change things often, and some leave them alone for minutes.
pub fn draw_trip(seed: u64) -> Trip {
  var rng = random.new(seed)
  setup = Setup {
    pressure_kpa: pick(edit rng, [1400, 1550]),
    level_mm: rng.between(70, 240),
    each_patch_g: pick(edit rng, [12_000, 22_000, 22_000, 42_000]),
  }

  patches = pick(edit rng, [5, 12])
  var turns = List<Turn>()
  pace = pick(edit rng, [1, 1, 5])
  for _ in 0..rng.between(6, 15) / pace {
    controls = Controls {
      regulator: pick(edit rng, [0, 30, 100]),
      cutoff: pick(edit rng, [25, 35, 60]),
      damper: pick(edit rng, [30, 100, 100]),
      blower: pick(edit rng, [0, 60]),
      injector: pick(edit rng, [0, 0, 50, 100]),
      door: pick(edit rng, [15, 15, 100]),
    }

    gradient = pick(edit rng, [-15, 0, 10, 18])
    every_seconds = pick(edit rng, [4, 15, 1000, 1000])
    for second in 1..=rng.between(20, 100) * pace {
      shovelful = Shovelful { patch: rng.below(patches), grams: 5000 }
      is_due = second % every_seconds == 0
      turns.push(Turn {
        controls,
        gradient,
        train_kg: setup.train_kg,
        shovelful: if is_due { shovelful } else { none },
      })
    }
  }

  Trip { setup, turns }
}

// The same on any engine, with coal or water that may run out, and shovelfuls of all sizes. Coaches
// come and go, and the controls are often just either side of what counts as a mistake.
pub fn draw_odd_trip(seed: u64) -> Trip {
  var trip = draw_trip(seed), rng = random.new(~seed)
  trip.setup.set_pressure_kpa = rng.between(800, 1800)
  trip.setup.pressure_kpa = trip.setup.set_pressure_kpa - rng.below(200)
  trip.setup.bunker_g = pick(edit rng, [0, 62_000, 3_000_000, 3_000_000])
  trip.setup.tank_g = pick(edit rng, [0, 400_000, 9_000_000, 9_000_000])

  var coal_left = trip.setup.bunker_g, habit = copy trip.turns[0]
  for second, edit turn in trip.turns {
    if second % 150 == 0 {
      habit.train_kg = rng.between(0, 400_000)
      habit.gradient = pick(edit rng, [-30, -1, 0, 25])
      habit.controls = Controls {
        regulator: pick(edit rng, [0, 1, 60]),
        cutoff: pick(edit rng, [40, 41, 75]),
        brake: pick(edit rng, [0, 0, 20]),
        damper: pick(edit rng, [0, 1, 69, 70]),
        injector: pick(edit rng, [0, 1, 99]),
        door: pick(edit rng, [0, 25, 26]),
        gauge_cocks: pick(edit rng, [0, 100]),
      }
    }

    turn.train_kg = habit.train_kg
    if second / 150 % 2 == 1 {
      (turn.controls, turn.gradient) = (habit.controls, habit.gradient)
    }

    if turn.shovelful is some(usual) {
      grams = min(rng.between(1, 12_000), coal_left)
      coal_left -= grams
      turn.shovelful = if grams > 0 { Shovelful { patch: usual.patch, grams } } else { none }
    }
  }

  trip
}

// A wait in the station, in which the crew may fill the boiler, then a hard climb, and a summit.
// Its sudden fall often brings the warning in the same second, whatever was fed.
pub fn draw_hill_trip(seed: u64) -> Trip {
  var rng = random.new(seed)
  setup = Setup {
    pressure_kpa: pick(edit rng, [1400, 1550]),
    level_mm: rng.between(70, 200),
    each_patch_g: pick(edit rng, [12_000, 22_000]),
    train_kg: 150_000,
  }

  up = Controls {
    regulator: 100,
    cutoff: 32,
    damper: pick(edit rng, [10, 50, 100]),
    injector: pick(edit rng, [40, 70, 100]),
    door: pick(edit rng, [15, 100]),
  }

  var turns = List<Turn>()
  climb = Turn { controls: up, gradient: 18, train_kg: setup.train_kg, shovelful: none }
  for injector in [0, 100] {
    standing = Controls { blower: 100, door: 15, injector }
    turns.grow_by(pick(edit rng, [0, 150, 300]), Turn { ..climb, controls: standing, gradient: 0 })
  }

  // Some crews feed all the way up, and some only for a moment.
  unfed = Turn { ..climb, controls: Controls { ..up, injector: 0 } }
  (seconds, is_brief) = (rng.between(120, 400), rng.below(3) == 0)
  turns.grow_by(seconds, if is_brief { unfed } else { climb })
  if is_brief { turns[turns.size - 1 - rng.below(seconds)] = climb }

  down = Controls { injector: pick(edit rng, [0, 100]) }
  descent = Turn { ..climb, controls: down, gradient: -rng.between(15, 50) }
  turns.grow_by(rng.between(10, 90), descent)
  Trip { setup, turns }
}

// A wait with steam to spare and no feed, and then a hard climb with just a few short bursts of it.
pub fn draw_sipping_trip(seed: u64) -> Trip {
  var rng = random.new(seed)
  setup = Setup { pressure_kpa: 1550, level_mm: rng.between(120, 180) }
  controls = Controls { blower: 100, door: 15 }
  standing = Turn { controls, gradient: 0, train_kg: setup.train_kg, shovelful: none }

  var turns = List.filled(rng.between(200, 420), standing)
  up = Controls { regulator: 100, cutoff: 40, damper: pick(edit rng, [0, 30]), door: 15 }
  for _ in 0..rng.between(2, 5) {
    for (injector, most_seconds) in [(0, 120), (100, 12)] {
      climb = Turn { ..standing, controls: Controls { ..up, injector }, gradient: 10 }
      turns.grow_by(rng.between(1, most_seconds), climb)
    }
  }

  Trip { setup, turns }
}

// An engine that stands with little water, while the crew plays with the draught.
pub fn draw_idle_trip(seed: u64) -> Trip {
  var rng = random.new(seed), turns = List<Turn>()
  setup = Setup { pressure_kpa: 1400, level_mm: rng.between(55, 70), each_patch_g: 22_000 }
  for seconds in [20, 20, 20, 900] {
    controls = Controls { damper: pick(edit rng, [0, 60, 100]), blower: pick(edit rng, [0, 40]) }
    turns.grow_by(seconds, Turn {
      controls,
      gradient: 0,
      train_kg: setup.train_kg,
      shovelful: none,
    })
  }

  Trip { setup, turns }
}

// A steady climb with a full tank, on which nobody shovels or feeds. It ends before the firebox is
// bare, but often not long before.
pub fn draw_neglected_trip(seed: u64) -> Trip {
  var rng = random.new(seed), turns = List<Turn>()
  setup = Setup { level_mm: rng.between(60, 170), each_patch_g: rng.between(8000, 14_000) }
  controls = Controls { regulator: 100, cutoff: rng.between(30, 40), door: 15 }
  turn = Turn { controls, gradient: rng.between(5, 15), train_kg: setup.train_kg, shovelful: none }

  var run = Run.new(setup)
  turn.set(edit run)
  last_mm = rng.between(2, 40)
  while turns.size < 900 and run.readings().true_level_mm > last_mm {
    run.advance(1)
    turns.push(turn)
  }

  Trip { setup, turns }
}

// A run up to a summit with steam to spare, on changing gradients and with a fitful feed, and then
// a fall that may steepen. The gauge's cocks may be shut for some of it.
pub fn draw_summit_trip(seed: u64) -> Trip {
  var rng = random.new(seed), turns = List<Turn>()
  fall = -rng.between(10, 70)
  setup = Setup {
    pressure_kpa: pick(edit rng, [1400, 1550]),
    level_mm: -3 * fall + rng.between(0, 30),
    each_patch_g: 25_000,
    tank_g: pick(edit rng, [300_000, 9_000_000, 9_000_000]),
  }

  before = List.filled_by(rng.between(2, 6), _ => pick(edit rng, [15, 15, 0, -5]))
  for gradient in before + [pick(edit rng, [fall / 2, fall]), fall] {
    controls = Controls {
      regulator: if gradient < 0 { 0 } else { pick(edit rng, [0, 30, 45]) },
      cutoff: 35,
      brake: if gradient < 0 { 60 } else { 0 },
      injector: pick(edit rng, [0, 0, 0, 0, 10, 20, 99, 100]),
      door: 15,
      gauge_cocks: pick(edit rng, [0, 100, 100]),
    }

    turn = Turn { controls, gradient, train_kg: setup.train_kg, shovelful: none }
    turns.grow_by(rng.between(5, 100), turn)
  }

  Trip { setup, turns }
}

// A short climb with a starved fire and no feed, and then a fall that all but bares the firebox. A
// better fire would have left less water for it.
pub fn draw_starved_trip(seed: u64) -> Trip {
  var rng = random.new(seed)
  setup = Setup { level_mm: rng.between(90, 130), each_patch_g: 22_000, train_kg: 120_000 }
  up = Controls {
    regulator: rng.between(50, 80),
    cutoff: 35,
    damper: pick(edit rng, [10, 30, 100]),
    door: pick(edit rng, [15, 100]),
  }

  climb = Turn { controls: up, gradient: 15, train_kg: setup.train_kg, shovelful: none }
  var turns = List.filled(rng.between(120, 240), climb)
  down = Controls { ..up, regulator: 0, brake: 12 }
  turns.grow_by(rng.between(1, 400), Turn {
    ..climb,
    controls: down,
    gradient: -rng.between(10, 25),
  })

  Trip { setup, turns }
}

// Some minutes of standing or coasting, in which the crew may feed or shut the damper whatever the
// pressure, and then a start with neither mistake.
pub fn draw_station_trip(seed: u64) -> Trip {
  var rng = random.new(seed), turns = List<Turn>()
  setup = Setup {
    pressure_kpa: rng.between(1200, 1550),
    level_mm: rng.between(80, 180),
    each_patch_g: pick(edit rng, [12_000, 25_000]),
  }

  away = Controls { regulator: rng.between(30, 60), cutoff: 35, door: 15 }
  leaving = Turn { controls: away, gradient: 0, train_kg: setup.train_kg, shovelful: none }
  gradient = pick(edit rng, [0, 0, -5])
  for _ in 0..rng.between(1, 3) {
    controls = Controls {
      ..away,
      regulator: 0,
      damper: pick(edit rng, [0, 0, 69, 100]),
      blower: pick(edit rng, [0, 50]),
      injector: pick(edit rng, [0, 0, 40, 100]),
    }

    turns.grow_by(rng.between(60, 240), Turn { ..leaving, controls, gradient })
  }

  turns.grow_by(rng.between(10, 120), leaving)
  Trip { setup, turns }
}

// A line that dips again and again, with breaks as short as a second, and no feed. The driver
// brakes on each fall, so that level track would have stopped the train and saved steam.
pub fn draw_rolling_trip(seed: u64) -> Trip {
  var rng = random.new(seed), turns = List<Turn>()
  setup = Setup { level_mm: rng.between(100, 170), each_patch_g: 25_000 }
  pulling = Controls { regulator: 70, cutoff: 35, door: 15 }
  for part in 0..rng.between(4, 7) {
    turn = Turn {
      controls: pulling,
      gradient: pick(edit rng, [0, 10]),
      train_kg: setup.train_kg,
      shovelful: none,
    }

    if part % 2 == 0 {
      turns.grow_by(pick(edit rng, [1, 40, 120, 240]), turn)
    } else {
      coasting = Controls { ..pulling, regulator: pick(edit rng, [0, 30]), brake: 8 }
      turns.grow_by(rng.between(10, 180), Turn {
        ..turn,
        controls: coasting,
        gradient: -rng.between(5, 20),
      })
    }
  }

  Trip { setup, turns }
}
