// Checks the debrief's promises against a second crew, who make the same trip by the library's own
// calls and put right just what one link names. They go by the readings, and share no code with
// the replays.

import random
import ../firing { Run, Setup, describe_finding }
import ../helpers { pick }
import ../model/engine { Controls, Readings, Shovelful }
import ../model/units { Gradient }
import ./causes { Cause }
import ./findings { Finding, Link }
import ./shortages { Shortage }

// What the first crew did in one second.
data Turn { controls: Controls, gradient: Gradient, train_kg: Int, shovelful: Shovelful? }
data Trip { setup: Setup, turns: List<Turn> }

// Up to 25 minutes, in which the crew keeps falling into each mistake and out of it again. Some
// crews change things often, and some leave them alone for minutes.
fn draw_trip(seed: u64) -> Trip {
  var rng = random.new(seed)
  setup = Setup {
    pressure_kpa: pick(edit rng, [1400, 1550]),
    level_mm: rng.between(70, 240),
    each_patch_g: pick(edit rng, [12_000, 22_000, 22_000, 42_000]),
  }

  patches = pick(edit rng, [5, 12])
  var turns = List<Turn>()
  pace = pick(edit rng, [1, 1, 5])
  for _ in 0..rng.between(6, 15) / pace {
    controls = Controls {
      regulator: pick(edit rng, [0, 30, 100]),
      cutoff: pick(edit rng, [25, 35, 60]),
      damper: pick(edit rng, [30, 100, 100]),
      blower: pick(edit rng, [0, 60]),
      injector: pick(edit rng, [0, 0, 50, 100]),
      door: pick(edit rng, [15, 15, 100]),
    }

    gradient = pick(edit rng, [-15, 0, 10, 18])
    every_seconds = pick(edit rng, [4, 15, 1000, 1000])
    for second in 1..=rng.between(20, 100) * pace {
      shovelful = Shovelful { patch: rng.below(patches), grams: 5000 }
      is_due = second % every_seconds == 0
      turns.push(Turn {
        controls,
        gradient,
        train_kg: setup.train_kg,
        shovelful: if is_due { shovelful } else { none },
      })
    }
  }

  Trip { setup, turns }
}

// The same on any engine, with coal or water that may run out, and shovelfuls of all sizes. Coaches
// come and go, and the controls are often just either side of what counts as a mistake.
fn draw_odd_trip(seed: u64) -> Trip {
  var trip = draw_trip(seed), rng = random.new(~seed)
  trip.setup.set_pressure_kpa = rng.between(800, 1800)
  trip.setup.pressure_kpa = trip.setup.set_pressure_kpa - rng.below(200)
  trip.setup.bunker_g = pick(edit rng, [0, 62_000, 3_000_000, 3_000_000])
  trip.setup.tank_g = pick(edit rng, [0, 400_000, 9_000_000, 9_000_000])

  var coal_left = trip.setup.bunker_g, habit = copy trip.turns[0]
  for second, edit turn in trip.turns {
    if second % 150 == 0 {
      habit.train_kg = rng.between(0, 400_000)
      habit.gradient = pick(edit rng, [-30, -1, 0, 25])
      habit.controls = Controls {
        regulator: pick(edit rng, [0, 1, 60]),
        cutoff: pick(edit rng, [40, 41, 75]),
        brake: pick(edit rng, [0, 0, 20]),
        damper: pick(edit rng, [0, 1, 69, 70]),
        injector: pick(edit rng, [0, 1, 99]),
        door: pick(edit rng, [0, 25, 26]),
        gauge_cocks: pick(edit rng, [0, 100]),
      }
    }

    turn.train_kg = habit.train_kg
    if second / 150 % 2 == 1 {
      (turn.controls, turn.gradient) = (habit.controls, habit.gradient)
    }

    if turn.shovelful is some(usual) {
      grams = min(rng.between(1, 12_000), coal_left)
      coal_left -= grams
      turn.shovelful = if grams > 0 { Shovelful { patch: usual.patch, grams } } else { none }
    }
  }

  trip
}

// A wait in the station, in which the crew may fill the boiler, then a hard climb, and a summit.
// Its sudden fall often brings the warning in the same second, whatever was fed.
fn draw_hill_trip(seed: u64) -> Trip {
  var rng = random.new(seed)
  setup = Setup {
    pressure_kpa: pick(edit rng, [1400, 1550]),
    level_mm: rng.between(70, 200),
    each_patch_g: pick(edit rng, [12_000, 22_000]),
    train_kg: 150_000,
  }

  up = Controls {
    regulator: 100,
    cutoff: 32,
    damper: pick(edit rng, [10, 50, 100]),
    injector: pick(edit rng, [40, 70, 100]),
    door: pick(edit rng, [15, 100]),
  }

  var turns = List<Turn>()
  climb = Turn { controls: up, gradient: 18, train_kg: setup.train_kg, shovelful: none }
  for injector in [0, 100] {
    standing = Controls { blower: 100, door: 15, injector }
    turns.grow_by(pick(edit rng, [0, 150, 300]), Turn { ..climb, controls: standing, gradient: 0 })
  }

  // Some crews feed all the way up, and some only for a moment.
  unfed = Turn { ..climb, controls: Controls { ..up, injector: 0 } }
  (seconds, is_brief) = (rng.between(120, 400), rng.below(3) == 0)
  turns.grow_by(seconds, if is_brief { unfed } else { climb })
  if is_brief { turns[turns.size - 1 - rng.below(seconds)] = climb }

  down = Controls { injector: pick(edit rng, [0, 100]) }
  descent = Turn { ..climb, controls: down, gradient: -rng.between(15, 50) }
  turns.grow_by(rng.between(10, 90), descent)
  Trip { setup, turns }
}

// A wait with steam to spare and no feed, and then a hard climb with just a few short bursts of it.
fn draw_sipping_trip(seed: u64) -> Trip {
  var rng = random.new(seed)
  setup = Setup { pressure_kpa: 1550, level_mm: rng.between(120, 180) }
  controls = Controls { blower: 100, door: 15 }
  standing = Turn { controls, gradient: 0, train_kg: setup.train_kg, shovelful: none }

  var turns = List.filled(rng.between(200, 420), standing)
  up = Controls { regulator: 100, cutoff: 40, damper: pick(edit rng, [0, 30]), door: 15 }
  for _ in 0..rng.between(2, 5) {
    for (injector, most_seconds) in [(0, 120), (100, 12)] {
      climb = Turn { ..standing, controls: Controls { ..up, injector }, gradient: 10 }
      turns.grow_by(rng.between(1, most_seconds), climb)
    }
  }

  Trip { setup, turns }
}

// An engine that stands with little water, while the crew plays with the draught.
fn draw_idle_trip(seed: u64) -> Trip {
  var rng = random.new(seed), turns = List<Turn>()
  setup = Setup { pressure_kpa: 1400, level_mm: rng.between(55, 70), each_patch_g: 22_000 }
  for seconds in [20, 20, 20, 900] {
    controls = Controls { damper: pick(edit rng, [0, 60, 100]), blower: pick(edit rng, [0, 40]) }
    turns.grow_by(seconds, Turn {
      controls,
      gradient: 0,
      train_kg: setup.train_kg,
      shovelful: none,
    })
  }

  Trip { setup, turns }
}

// A steady climb with a full tank, on which nobody shovels or feeds. It ends before the firebox is
// bare, but often not long before.
fn draw_neglected_trip(seed: u64) -> Trip {
  var rng = random.new(seed), turns = List<Turn>()
  setup = Setup { level_mm: rng.between(60, 170), each_patch_g: rng.between(8000, 14_000) }
  controls = Controls { regulator: 100, cutoff: rng.between(30, 40), door: 15 }
  turn = Turn { controls, gradient: rng.between(5, 15), train_kg: setup.train_kg, shovelful: none }

  var crew = Crew.new(Trip { setup, turns }, :late_coal)
  last_mm = rng.between(2, 40)
  while turns.size < 900 and crew.run.readings().true_level_mm > last_mm {
    crew.take_turn(turn, is_careful: false)
    crew.wait()
    turns.push(turn)
  }

  Trip { setup, turns }
}

// A run up to a summit with steam to spare, on changing gradients and with a fitful feed, and then
// a fall that may steepen. The gauge's cocks may be shut for some of it.
fn draw_summit_trip(seed: u64) -> Trip {
  var rng = random.new(seed), turns = List<Turn>()
  fall = -rng.between(10, 70)
  setup = Setup {
    pressure_kpa: pick(edit rng, [1400, 1550]),
    level_mm: -3 * fall + rng.between(0, 30),
    each_patch_g: 25_000,
    tank_g: pick(edit rng, [300_000, 9_000_000, 9_000_000]),
  }

  before = List.filled_by(rng.between(2, 6), _ => pick(edit rng, [15, 15, 0, -5]))
  for gradient in before + [pick(edit rng, [fall / 2, fall]), fall] {
    controls = Controls {
      regulator: if gradient < 0 { 0 } else { pick(edit rng, [0, 30, 45]) },
      cutoff: 35,
      brake: if gradient < 0 { 60 } else { 0 },
      injector: pick(edit rng, [0, 0, 0, 0, 10, 20, 99, 100]),
      door: 15,
      gauge_cocks: pick(edit rng, [0, 100, 100]),
    }

    turn = Turn { controls, gradient, train_kg: setup.train_kg, shovelful: none }
    turns.grow_by(rng.between(5, 100), turn)
  }

  Trip { setup, turns }
}

// A short climb with a starved fire and no feed, and then a fall that all but bares the firebox. A
// better fire would have left less water for it.
fn draw_starved_trip(seed: u64) -> Trip {
  var rng = random.new(seed)
  setup = Setup { level_mm: rng.between(90, 130), each_patch_g: 22_000, train_kg: 120_000 }
  up = Controls {
    regulator: rng.between(50, 80),
    cutoff: 35,
    damper: pick(edit rng, [10, 30, 100]),
    door: pick(edit rng, [15, 100]),
  }

  climb = Turn { controls: up, gradient: 15, train_kg: setup.train_kg, shovelful: none }
  var turns = List.filled(rng.between(120, 240), climb)
  down = Controls { ..up, regulator: 0, brake: 12 }
  turns.grow_by(rng.between(1, 400), Turn {
    ..climb,
    controls: down,
    gradient: -rng.between(10, 25),
  })

  Trip { setup, turns }
}

// Some minutes of standing or coasting, in which the crew may feed or shut the damper whatever the
// pressure, and then a start with neither mistake.
fn draw_station_trip(seed: u64) -> Trip {
  var rng = random.new(seed), turns = List<Turn>()
  setup = Setup {
    pressure_kpa: rng.between(1200, 1550),
    level_mm: rng.between(80, 180),
    each_patch_g: pick(edit rng, [12_000, 25_000]),
  }

  away = Controls { regulator: rng.between(30, 60), cutoff: 35, door: 15 }
  leaving = Turn { controls: away, gradient: 0, train_kg: setup.train_kg, shovelful: none }
  gradient = pick(edit rng, [0, 0, -5])
  for _ in 0..rng.between(1, 3) {
    controls = Controls {
      ..away,
      regulator: 0,
      damper: pick(edit rng, [0, 0, 69, 100]),
      blower: pick(edit rng, [0, 50]),
      injector: pick(edit rng, [0, 0, 40, 100]),
    }

    turns.grow_by(rng.between(60, 240), Turn { ..leaving, controls, gradient })
  }

  turns.grow_by(rng.between(10, 120), leaving)
  Trip { setup, turns }
}

// A line that dips again and again, with breaks as short as a second, and no feed. The driver
// brakes on each fall, so that level track would have stopped the train and saved steam.
fn draw_rolling_trip(seed: u64) -> Trip {
  var rng = random.new(seed), turns = List<Turn>()
  setup = Setup { level_mm: rng.between(100, 170), each_patch_g: 25_000 }
  pulling = Controls { regulator: 70, cutoff: 35, door: 15 }
  for part in 0..rng.between(4, 7) {
    turn = Turn {
      controls: pulling,
      gradient: pick(edit rng, [0, 10]),
      train_kg: setup.train_kg,
      shovelful: none,
    }

    if part % 2 == 0 {
      turns.grow_by(pick(edit rng, [1, 40, 120, 240]), turn)
    } else {
      coasting = Controls { ..pulling, regulator: pick(edit rng, [0, 30]), brake: 8 }
      turns.grow_by(rng.between(10, 180), Turn {
        ..turn,
        controls: coasting,
        gradient: -rng.between(5, 20),
      })
    }
  }

  Trip { setup, turns }
}

// A cause, and the first and last seconds in which the crew may put it right. They may prepare for
// it at any time up to the last.
data Remedy {
  cause: Cause,
  from: Size,
  to: Size,
  may_prepare: Bool,
  may_correct: Bool = true,

  // The gradient at the shortage's worst moment.
  worst_gradient: Gradient,
}

// What a crew knows to do about the water, besides the remedy itself.
data Feeding {
  leaves_on_when_low: Bool = true,

  // The second from which they make up the water that a better fire boils away, if they ever do.
  makes_up_from: Int? = 0,
}

// A crew that knows how to avoid one mistake.
data Crew {
  run: Run,
  set_pressure: Int,
  cause: Cause,
  feeding: Feeding = Feeding {},

  // The gradient at the worst moment of the shortage that they're to avoid.
  fall: Int,
  door: Int = 0,
  door_used_at: Int = 0,
  free_to_fire_at: Int = 0,

  // The pressure as each second began, and for a second crew, as the first crew had it.
  pressures_found: List<Int> = [],
  real_pressures: List<Int> = [],

  // The seconds in which they saw that mistake, whether or not they put it right.
  lapses: List<Int> = [],

  // The true level as each second began and ended, and when they first had to make it up.
  levels_found: List<Int> = [],
  levels_left: List<Int> = [],
  fed_more_at: Int? = none,
  has_fed_earlier: Bool = false,
  has_left_feed_on: Bool = false,

  plug_melted_at: Size? = none,
  primed_seconds: Set<Int> = Set(),
}

fn Crew.new(trip: Trip, cause: Cause, fall: Int = 0) -> Crew {
  Crew { run: Run.new(trip.setup), set_pressure: trip.setup.set_pressure_kpa, cause, fall }
}

fn Crew.after(
  first: Crew,
  trip: Trip,
  cause: Cause,
  fall: Int,
  feeding: Feeding = Feeding {},
) -> Crew {
  Crew { ..Crew.new(trip, cause, fall), feeding, real_pressures: first.pressures_found }
}

fn Crew.has_pressure(self, percent: Int) -> Bool {
  100 * @run.readings().pressure_kpa >= percent * @set_pressure
}

fn Crew.wait(edit self) {
  found = @run.readings()
  @levels_found.push(found.true_level_mm)
  @pressures_found.push(found.pressure_kpa)
  @run.advance(1)
  now = @run.readings()
  @levels_left.push(now.true_level_mm)
  if now.is_priming { @primed_seconds.add(now.second) }
  if now.is_plug_melted and @plug_melted_at is none { @plug_melted_at = now.second }
}

fn Crew.take_turn(edit self, turn: Turn, is_careful: Bool) {
  for control in Control.all { @run.move(control, turn.controls.at(control)) }
  @run.set_gradient(turn.gradient)
  @run.set_train_weight(turn.train_kg)
  if @door <= 25 { @door_used_at = @run.readings().second }
  @door = turn.controls.door

  if turn.shovelful is some(shovelful) { @fire(shovelful, is_careful) }
  if @sees_mistake() {
    @lapses.push(@run.readings().second)
    if is_careful { @put_right() }
  }
}

fn Crew.fire(edit self, shovelful: Shovelful, is_careful: Bool) {
  now = @run.readings()
  thicker_by = grams_on(now, shovelful.patch) - grams_on(now, thinnest(now))
  is_uneven = @cause == :uneven_coal and thicker_by > 8000
  is_choking = @cause == :too_much_coal and now.coal_g.grate > 480_000
  if is_uneven or is_choking { @lapses.push(now.second) }
  if is_careful and is_choking { return }

  // They open the door if they have to, and fire what's left if that's less.
  patch = if is_careful and is_uneven { thinnest(now) } else { shovelful.patch }
  @run.move(:door, max(now.controls.door, 1))
  if now.coal_g.bunker > 0 { @run.shovel(patch, min(shovelful.grams, now.coal_g.bunker)) }
  @run.move(:door, now.controls.door)
  @door_used_at = now.second
  @free_to_fire_at = now.second + shovelful.grams / 500
}

fn Crew.sees_mistake(self) -> Bool {
  now = @run.readings()
  (set, is_steaming) = (now.controls, now.controls.regulator > 0)
  match @cause {
    :late_coal => now.coal_g.grate < 240_000 and now.second >= @free_to_fire_at
    :uneven_coal | :too_much_coal => false
    :door_left_open => set.door > 25 and now.second >= @door_used_at + 10
    :damper_shut => {
      real_kpa = @real_pressures.get(now.second) else now.pressure_kpa
      set.damper < 70 and (is_steaming or 10 * real_kpa < 9 * @set_pressure)
    }
    :water_under_load => set.injector > 0 and not @has_pressure(90)
    :long_cutoff => is_steaming and set.cutoff > 40 and now.speed_mm_per_s > 6000
    :late_water => set.injector < 100 and now.true_level_mm < 100
    :blowing_off => set.damper > 0 and @has_pressure(98)
    :downhill => now.gradient < 0
    :unready_for_fall => {
      // On a fall, the back of the firebox loses 3 mm for each metre in a thousand.
      level_mm = (now.water_g.boiler - 4_800_000).floor_div(8000)
      @fall < min(now.gradient, 0)
        and set.injector < 100
        and @has_pressure(90)
        and level_mm < min(100 - 3 * @fall, 250)
    }
  }
}

fn Crew.put_right(edit self) {
  now = @run.readings()
  match @cause {
    :late_coal => @fire(Shovelful { patch: thinnest(now), grams: 5000 }, is_careful: false)
    :uneven_coal | :too_much_coal => {}
    :door_left_open => @run.move(:door, 25)
    :damper_shut => @run.move(:damper, 100)
    :water_under_load if @feeding.leaves_on_when_low and now.true_level_mm <= 100 =>
      @has_left_feed_on = true
    :water_under_load => @run.move(:injector, 0)
    :long_cutoff => @run.move(:cutoff, 40)
    :late_water | :unready_for_fall => @run.move(:injector, 100)
    :blowing_off => @run.move(:damper, 0)
    :downhill => @run.set_gradient(0)
  }
}

fn grams_on(now: Readings, patch: Int) -> Int {
  now.patches[patch].fresh_g + now.patches[patch].burning_g
}

fn thinnest(now: Readings) -> Int {
  var best = 0
  for patch in 1..12 {
    if grams_on(now, patch) < grams_on(now, best) { best = patch }
  }

  best
}

// The first crew, who put nothing right.
fn first_crew(trip: Trip, cause: Cause, fall: Int = 0) -> Crew {
  var crew = Crew.new(trip, cause, fall)
  for turn in trip.turns {
    crew.take_turn(turn, is_careful: false)
    crew.wait()
  }

  crew
}

// A second crew, who are careful from one second to another, and stop at a third.
fn second_crew(
  trip: Trip,
  first: Crew,
  shortage: Shortage,
  remedy: Remedy,
  until: Int,
  feeding: Feeding = Feeding {},
) -> Crew {
  Remedy { cause, from, to, may_prepare, may_correct, worst_gradient } = remedy
  var crew = Crew.after(first, trip, cause, worst_gradient, feeding)
  for second, turn in trip.turns.first_items(until) {
    crew.take_turn(turn, is_careful: may_correct and from <= second <= to)

    now = crew.run.readings()
    if cause == :water_under_load {
      // The injector's remedy may include filling the boiler beforehand, with steam to spare.
      is_beforehand = may_prepare and shortage.first.second - 900 <= second <= to
      if is_beforehand and crew.has_pressure(95) and now.true_level_mm < 200 {
        crew.run.move(:injector, 100)
        if now.controls.injector < 100 and now.water_g.tank > 0 { crew.has_fed_earlier = true }
      }
    } else if cause.supply == :steam and feeding.makes_up_from is some(at) and at <= second {
      // They make up the extra water that a better fire boils away, at once if they're warned.
      shortfall = first.levels_found[second] - now.true_level_mm
      if shortfall > 20 or (now.is_water_low and shortfall > 0) {
        crew.run.move(:injector, 100)
        if now.controls.injector < 100 and now.water_g.tank > 0 {
          crew.fed_more_at = crew.fed_more_at else second
        }
      }
    }

    crew.wait()
  }

  crew
}

// How much more such a crew has at the worst moment.
fn gain_from(trip: Trip, first: Crew, shortage: Shortage, remedy: Remedy) -> Int {
  crew = second_crew(trip, first, shortage, remedy, shortage.worst.second)
  shortage.supply.amount(crew.run.readings()) - shortage.supply.amount(shortage.worst)
}

fn named_by(link: Link, shortage: Shortage) -> Remedy {
  Remedy {
    cause: link.cause,
    from: link.from_second,
    to: link.to_second,
    may_prepare: link.needs_earlier_feed,
    worst_gradient: shortage.worst.gradient,
  }
}

// What a link for these times would have to name. It feeds earlier, unless that makes it prime.
fn remedy_for(
  trip: Trip,
  first: Crew,
  shortage: Shortage,
  cause: Cause,
  from: Int,
  to: Int,
) -> Remedy {
  worst_gradient = shortage.worst.gradient
  remedy = Remedy { cause, from, to, may_prepare: cause == :water_under_load, worst_gradient }
  if not remedy.may_prepare { return remedy }

  crew = second_crew(trip, first, shortage, remedy, shortage.worst.second)
  Remedy { ..remedy, may_prepare: first.primed_seconds.has_all(crew.primed_seconds) }
}

fn gain_of(trip: Trip, first: Crew, shortage: Shortage, cause: Cause, from: Int, to: Int) -> Int {
  gain_from(trip, first, shortage, remedy_for(trip, first, shortage, cause, from, to))
}

test "a crew that puts right just what a link names gets its gain" (seed: u64) {
  trip = each(draw_trip(seed), draw_odd_trip(seed), draw_hill_trip(seed), draw_neglected_trip(seed))
  first = first_crew(trip, :downhill)
  for finding in first.run.debrief() {
    for link in finding.links {
      gain = gain_from(trip, first, finding.shortage, named_by(link, finding.shortage))
      expect (link.cause, link.gain) == (link.cause, gain)
    }
  }
}

// All that a volunteer learns from a link's line. He never sees its fields.
data Lesson { remedy: Remedy, feeding: Feeding, gain: Int, plug_melts_at: Int? }

table advice(cause: Cause) -> Str {
  :late_coal        => "Building the fire sooner"
  :uneven_coal      => "Firing the thinnest patch"
  :too_much_coal    => "Letting it burn through"
  :door_left_open   => "Closing it to a crack"
  :damper_shut      => "Opening it"
  :water_under_load => "Feeding only while there was steam to spare"
  :long_cutoff      => "Shortening it"
  :late_water       => "Feeding sooner"
  :blowing_off      => "Shutting the damper"
  :downhill         => "Level track"
  :unready_for_fall => "Feeding for it"
}

// The second that a word such as "14:58," stands for, if it's a time.
fn read_time(word: Str) -> Int? {
  (minutes, seconds) = word.trim_suffix(",").trim_suffix(".").cut(':')
  60 * (try minutes.to_int()) + (try (try seconds).to_int())
}

fn word_after(line: Str, phrase: Str) -> Str? { (try line.cut_text(phrase).1).words().first() }

fn time_after(line: Str, phrase: Str) -> Int? { read_time(try word_after(line, phrase)) }

fn read_lesson(line: Str, shortage: Shortage) -> Lesson? {
  gain = try word_after(line, " would have left ")
  times = line.cut(',').0.words().filter_map(word => read_time(word))
  remedy = Remedy {
    cause: Cause.all.first_where(cause => line.contains(advice(cause))) else panic("no advice"),
    from: times[0],
    to: times[times.size - 1],
    may_prepare: line.contains("That allows for filling the boiler beforehand."),
    worst_gradient: shortage.worst.gradient,
  }

  feeding = Feeding {
    leaves_on_when_low: line.contains(
      "leaving the injector on whenever the level was 100 mm or less."
    ),
    makes_up_from: if line.contains("That allows for more feed") {
      0
    } else {
      time_after(line, "More feed would have been needed from ")
    },
  }

  Lesson {
    remedy,
    feeding,
    gain: gain.replace(",", "").to_int() else panic("no gain"),
    plug_melts_at: time_after(line, "the fusible plug would have melted at "),
  }
}

fn lessons_of(finding: Finding) -> List<Lesson> {
  text = describe_finding(finding)
  lessons = text.lines().filter_map(line => read_lesson(line, finding.shortage))
  expect lessons.size == finding.links.size
  lessons
}

test "a crew that knows only a link's words and the notes gets its gain" (seed: u64) {
  set_time_limit(120s)
  trip = each(
    draw_trip(seed),
    draw_odd_trip(seed),
    draw_hill_trip(seed),
    draw_summit_trip(seed),
    draw_station_trip(seed),
  )
  first = first_crew(trip, :downhill)
  for finding in first.run.debrief() {
    (shortage, supply) = (finding.shortage, finding.shortage.supply)
    for lesson in lessons_of(finding) {
      crew =
        second_crew(trip, first, shortage, lesson.remedy, shortage.worst.second, lesson.feeding)
      gain = supply.amount(crew.run.readings()) - supply.amount(shortage.worst)
      expect (lesson.remedy.cause, gain) == (lesson.remedy.cause, lesson.gain)
    }
  }
}

test "and that crew is warned just when it would melt a plug that really held" (seed: u64) {
  trip = each(draw_trip(seed), draw_odd_trip(seed), draw_hill_trip(seed), draw_starved_trip(seed))
  first = first_crew(trip, :downhill)
  for finding in first.run.debrief() {
    shortage = finding.shortage
    for lesson in lessons_of(finding) {
      crew = second_crew(
        trip,
        first,
        shortage,
        lesson.remedy,
        shortage.last.second + 300,
        lesson.feeding,
      )
      is_sooner = crew.plug_melted_at is some(at) and at < (first.plug_melted_at else at + 1)
      expect lesson.plug_melts_at == if is_sooner { crew.plug_melted_at } else { none }
    }
  }
}

test "a link's words tell of just the feed that its remedy counts on" (seed: u64) {
  trip = each(draw_trip(seed), draw_odd_trip(seed), draw_hill_trip(seed), draw_starved_trip(seed))
  first = first_crew(trip, :downhill)
  for finding in first.run.debrief() {
    shortage = finding.shortage
    for lesson in lessons_of(finding) {
      crew = second_crew(trip, first, shortage, lesson.remedy, shortage.last.second + 300)
      expect lesson.feeding == Feeding {
        leaves_on_when_low: crew.has_left_feed_on,
        makes_up_from: crew.fed_more_at.map(at => if at < shortage.worst.second { 0 } else { at }),
      }
    }
  }
}

test "a link asks for more or earlier feed just when that crew had to give it" (seed: u64) {
  trip = each(draw_trip(seed), draw_odd_trip(seed), draw_hill_trip(seed), draw_neglected_trip(seed))
  first = first_crew(trip, :downhill)
  for finding in first.run.debrief() {
    for link in finding.links {
      shortage = finding.shortage
      remedy = remedy_for(trip, first, shortage, link.cause, link.from_second, link.to_second)
      crew = second_crew(trip, first, shortage, remedy, shortage.worst.second)
      expect (link.cause, link.needs_more_feed) == (link.cause, crew.fed_more_at is not none)
      expect link.needs_earlier_feed == crew.has_fed_earlier
    }
  }
}

test "a link warns of the plug just when that crew melts it before the first did" (seed: u64) {
  trip = each(draw_trip(seed), draw_odd_trip(seed), draw_hill_trip(seed), draw_neglected_trip(seed))
  first = first_crew(trip, :downhill)
  for finding in first.run.debrief() {
    for link in finding.links {
      remedy = named_by(link, finding.shortage)
      crew = second_crew(trip, first, finding.shortage, remedy, finding.shortage.last.second + 300)
      is_sooner = crew.plug_melted_at is some(at) and at < (first.plug_melted_at else at + 1)
      expect link.plug_melts_at == if is_sooner { crew.plug_melted_at } else { none }
    }
  }
}

test "a neglected fire is always named, and no remedy boils dry beside a full tank" (seed: u64) {
  run = first_crew(draw_neglected_trip(seed), :late_coal).run
  for finding in run.debrief().filter(finding => finding.shortage.supply == :steam) {
    expect finding.links.all(link => link.plug_melts_at is none)
    expect finding.links.any(link => link.cause == :late_coal)
  }
}

test "a link warns of priming just when that crew primes, and earlier feed never does" (seed: u64) {
  trip = each(draw_trip(seed), draw_odd_trip(seed), draw_hill_trip(seed), draw_summit_trip(seed))
  first = first_crew(trip, :downhill)
  for finding in first.run.debrief() {
    for link in finding.links {
      remedy = named_by(link, finding.shortage)
      crew = second_crew(trip, first, finding.shortage, remedy, finding.shortage.worst.second)
      has_primed = not first.primed_seconds.has_all(crew.primed_seconds)
      expect (link.cause, link.would_prime) == (link.cause, has_primed)
      expect not (has_primed and link.needs_earlier_feed)
    }
  }
}

test "a crew that feeds for a fall gets the link's gain, and sees its glass" (seed: u64) {
  trip = each(draw_summit_trip(seed), draw_hill_trip(seed))
  first = first_crew(trip, :downhill)
  for finding in first.run.debrief() {
    shortage = finding.shortage
    link = finding.links.first_where(link => link.cause == :unready_for_fall) else continue
    remedy = named_by(link, shortage)
    expect link.gain == gain_from(trip, first, shortage, remedy)

    crew = second_crew(trip, first, shortage, remedy, until: link.to_second + 1)
    expect link.gauge_percent == crew.run.readings().gauge_percent
  }
}

// This keeps the tests on such trips from passing by finding no link.
test "many of the drawn summits are blamed on the feed before them" {
  blamed = List.filled_by(40, seed => {
    findings = first_crew(draw_summit_trip(u64(seed)), :downhill).run.debrief()
    findings.any(finding => finding.links.any(link => link.cause == :unready_for_fall))
  })

  expect blamed.count(is_blamed => is_blamed) >= 15
}

test "many of the drawn waits are blamed on the injector, and many on the damper" {
  cause = each(Cause.water_under_load, :damper_shut)
  blamed = List.filled_by(40, seed => {
    findings = first_crew(draw_station_trip(u64(seed)), :downhill).run.debrief()
    findings.any(finding => finding.links.any(link => link.cause == cause))
  })

  expect blamed.count(is_blamed => is_blamed) >= 8
}

test "a fall is only blamed if the track fell all the way from there to the worst moment" (
  seed: u64,
) {
  trip = each(draw_rolling_trip(seed), draw_trip(seed), draw_odd_trip(seed))
  for finding in first_crew(trip, :downhill).run.debrief() {
    link = finding.links.first_where(link => link.cause == :downhill) else continue
    expect trip.turns[link.from_second..finding.shortage.worst.second].all(
      turn => turn.gradient < 0
    )
  }
}

// Whether a control that's set like this has a part in a mistake.
table is_at_fault(cause: Cause, control: Control, percent: Int) -> Bool {
  :door_left_open   | :door              | 26..=100 => true
  :damper_shut      | :damper            | 0..=69   => true
  :water_under_load | :injector          | 1..=100  => true
  :long_cutoff      | :cutoff            | 41..=100 => true
  :late_water       | :injector          | 0..=99   => true
  :unready_for_fall | :injector          | 0..=99   => true
  :blowing_off      | :damper or :blower | 1..=100  => true
  _                 | _                  | _        => false
}

test "the action that a link names has a part in the mistake, and still stands" (seed: u64) {
  trip = each(draw_trip(seed), draw_odd_trip(seed), draw_idle_trip(seed), draw_summit_trip(seed))
  for link in first_crew(trip, :downhill).run.debrief().flat_map(finding => finding.links) {
    some(deed) = link.deed else {
      // Then the engine was handed over that way, or nobody had fired yet.
      expect trip.turns[..link.from_second + 1].all(turn => is_as_handed_over(link.cause, turn))
      continue
    }

    since = trip.turns[deed.second..link.from_second + 1]
    match deed.action {
      :move(movement) => {
        expect is_at_fault(link.cause, movement.control, movement.percent)
        expect since.all(turn => turn.controls.at(movement.control) == movement.percent)
      }
      :gradient(gradient) => {
        expect link.cause == :downhill and gradient < 0
        expect since.all(turn => turn.gradient == gradient)
      }
      :shovel(shovelful) => {
        expect link.cause is :late_coal | :uneven_coal | :too_much_coal
        expect since[0].shovelful == shovelful and since[1..].all(turn => turn.shovelful is none)
      }
      :train_kg(_) => panic("a train's weight is no mistake")
    }
  }
}

fn is_as_handed_over(cause: Cause, turn: Turn) -> Bool {
  match cause {
    :late_coal => turn.shovelful is none
    :long_cutoff => turn.controls.cutoff == 75
    :late_water | :unready_for_fall => turn.controls.injector == 0
    :blowing_off => turn.controls.damper == 100
    else => false
  }
}

// The first and last seconds of each stretch before a shortage. A minute's break ends one. Of the
// falls, only the one that the worst moment is on counts, and any break ends that.
fn stretches_before(shortage: Shortage, first: Crew) -> List<(Int, Int)> {
  longest_break = if first.cause == :downhill { 0 } else { 59 }
  var stretches = List<(Int, Int)>()
  for second in first.lapses.filter(
    at => shortage.first.second - 900 <= at < shortage.worst.second
  ) {
    if edit stretches.last() is some(stretch) and second - stretch.1 - 1 <= longest_break {
      stretch.1 = second
    } else {
      stretches.push((second, second))
    }
  }

  if first.cause == :downhill {
    stretches.retain(fall => fall.1 + 1 == shortage.worst.second)
  }

  stretches
}

// Where the crew had whatever is at fault in a mistake. No control is at fault in one about coal.
fn settings(cause: Cause, turn: Turn) -> List<Int> {
  match cause {
    :late_coal | :uneven_coal | :too_much_coal => []
    :door_left_open => [turn.controls.door]
    :damper_shut => [turn.controls.damper]
    :water_under_load | :late_water | :unready_for_fall => [turn.controls.injector]
    :long_cutoff => [turn.controls.cutoff]
    :blowing_off => [turn.controls.damper, turn.controls.blower]
    :downhill => [turn.gradient]
  }
}

// The seconds at which a link may begin: the first of each stretch, and within one the first lapse
// from each movement on.
fn starts_before(shortage: Shortage, trip: Trip, first: Crew) -> List<Int> {
  var starts = List<Int>()
  for (from, to) in stretches_before(shortage, first) {
    starts.push(from)
    for at in from + 1..=to {
      if settings(first.cause, trip.turns[at]) != settings(first.cause, trip.turns[at - 1]) {
        starts.push_unique(first.lapses.first_where(lapse => lapse >= at) else panic("no lapse"))
      }
    }
  }

  starts
}

test "a link goes back as far as the harm does, and no further" (seed: u64) {
  set_time_limit(120s)
  expect_links_to_match_the_harm(
    each(draw_trip(seed), draw_odd_trip(seed), draw_idle_trip(seed), draw_sipping_trip(seed))
  )
}

test "that holds over a summit" (seed: u64) {
  set_time_limit(120s)
  expect_links_to_match_the_harm(draw_summit_trip(seed))
}

test "that holds on a line that dips again and again" (seed: u64) {
  set_time_limit(120s)
  expect_links_to_match_the_harm(draw_rolling_trip(seed))
}

test "that holds in the station and while coasting" (seed: u64) {
  expect_links_to_match_the_harm(draw_station_trip(seed))
}

test "that holds on trips where only being careful after the last lapse would gain enough" {
  expect_links_to_match_the_harm(draw_trip(each(1325, 3347, 5431)))
}

fn expect_links_to_match_the_harm(trip: Trip) {
  findings = first_crew(trip, :downhill).run.debrief()
  for cause in Cause.all {
    var first = first_crew(trip, cause)
    (least, least_extra) = if cause.supply == :steam { (25, 10) } else { (10, 4) }
    for finding in findings.filter(finding => finding.shortage.supply == cause.supply) {
      shortage = finding.shortage
      if cause == :unready_for_fall { first = first_crew(trip, cause, shortage.worst.gradient) }
      stretches = stretches_before(shortage, first)
      links = finding.links.filter(link => link.cause == cause)
      until = links.first()?.to_second else stretches.last()?.1 else 0
      starts = starts_before(shortage, trip, first).filter(from => from <= until)
      gains = starts.map(from => gain_of(trip, first, shortage, cause, from, until))

      [link] = links else {
        // The injector is let off in two more cases, which the next test tries.
        expect links.is_empty()
        expect cause == :water_under_load or gains.all(gain => gain < least)
        continue
      }

      start = starts.find(link.from_second) else panic("no start")
      named = stretches.filter(stretch => stretch.1 >= link.from_second)
      expect named[link.stretch_count - 1].1 == link.to_second
      expect link.gain >= least and gains.all(gain => gain < link.gain + least_extra)

      // Beginning any later would lose the link, or lose too much of what could be gained.
      for at in start + 1..starts.size {
        expect gains[at] < least
          or gains.any(gain => gain >= gains[at] + least_extra)
          or is_let_off(trip, first, shortage, starts[at], until)
      }
    }
  }
}

test "the injector is let off just for water that was needed, or that cost next to nothing" (
  seed: u64,
) {
  set_time_limit(120s)
  trip = each(
    draw_trip(seed),
    draw_odd_trip(seed),
    draw_hill_trip(seed),
    draw_sipping_trip(seed),
    draw_station_trip(seed),
  )
  first = first_crew(trip, :water_under_load)
  for finding in first.run.debrief().filter(finding => finding.shortage.supply == :steam) {
    shortage = finding.shortage
    if finding.links.first_where(link => link.cause == :water_under_load) is some(link) {
      expect not brings_low_water(trip, first, shortage, link.from_second, link.to_second)
      expect cost_of_feed(trip, first, shortage, link.from_second, link.to_second) >= 10
      continue
    }

    // If feeding differently would clearly have helped, one such way has to have such an excuse.
    stretches = stretches_before(shortage, first)
    spans = starts_before(shortage, trip, first).flat_map(
      from => stretches.filter(stretch => from <= stretch.1).map(stretch => (from, stretch.1))
    )
    helpful = spans.filter(
      ((from, to)) => gain_of(trip, first, shortage, :water_under_load, from, to) >= 25
    )
    if helpful.any(((from, to)) => from == stretches[0].0 or to == stretches.last()?.1) {
      expect helpful.any(((from, to)) => {
        brings_low_water(trip, first, shortage, from, to)
          or cost_of_feed(trip, first, shortage, from, to) < 10
      })
    }
  }
}

test "an excuse for the later feed doesn't let off what came just before it" (seed: u64) {
  trip = each(draw_trip(seed), draw_sipping_trip(seed))
  first = first_crew(trip, :water_under_load)
  for finding in first.run.debrief().filter(finding => finding.shortage.supply == :steam) {
    shortage = finding.shortage
    ends = stretches_before(shortage, first).map(stretch => stretch.1)
    to = ends.last() else continue
    starts = starts_before(shortage, trip, first)
    gains = starts.map(from => gain_of(trip, first, shortage, first.cause, from, to))

    // The latest start that does about as well as the best, and has no excuse.
    for at, from in reverse starts {
      is_close = gains[at] >= 25 and gains.all(gain => gain < gains[at] + 10)
      if not is_close or is_let_off(trip, first, shortage, from, to) { continue }

      // It's the link, unless the last stretch adds nothing.
      earlier = ends.filter(end => from <= end < to)
      if earlier.all(end => gain_of(trip, first, shortage, first.cause, from, end) < gains[at]) {
        link = finding.links.first_where(link => link.cause == :water_under_load)
        expect link?.from_second == from and link?.to_second == to
      }

      break
    }
  }
}

// Whether there's an excuse for the first crew's mistake between these times.
fn is_let_off(trip: Trip, first: Crew, shortage: Shortage, from: Int, to: Int) -> Bool {
  first.cause == :water_under_load
    and (brings_low_water(trip, first, shortage, from, to)
      or cost_of_feed(trip, first, shortage, from, to) < 10)
}

// What a crew loses by feeding under load between these times as the first crew did. It may or may
// not have filled the boiler earlier, so this is the greater of the two.
fn cost_of_feed(trip: Trip, first: Crew, shortage: Shortage, from: Int, to: Int) -> Int {
  remedy = remedy_for(trip, first, shortage, :water_under_load, from, to)
  [remedy, Remedy { ..remedy, may_prepare: false }]
      .map(careful => {
        careless = Remedy { ..careful, may_correct: false }
        gain_from(trip, first, shortage, careful) - gain_from(trip, first, shortage, careless)
      })
      .max()
    else never
}

// Whether feeding differently ever leaves the water low, and lower than the first crew had it, up
// to five minutes after the shortage.
fn brings_low_water(trip: Trip, first: Crew, shortage: Shortage, from: Int, to: Int) -> Bool {
  remedy = remedy_for(trip, first, shortage, :water_under_load, from, to)
  crew = second_crew(trip, first, shortage, remedy, until: shortage.last.second + 300)
  for second, level in crew.levels_left {
    if level < 50 and level < first.levels_left[second] { return true }
  }

  false
}

test "a link begins and ends with stretches that made things worse" (seed: u64) {
  trip = each(draw_trip(seed), draw_odd_trip(seed))
  for finding in first_crew(trip, :downhill).run.debrief() {
    for link in finding.links.filter(link => link.stretch_count > 1) {
      first = first_crew(trip, link.cause, finding.shortage.worst.gradient)
      (shortage, from, to) = (finding.shortage, link.from_second, link.to_second)
      named = stretches_before(shortage, first).filter(stretch => from <= stretch.1 <= to)
      expect gain_of(trip, first, shortage, link.cause, named[1].0, to) < link.gain
        or is_let_off(trip, first, shortage, named[1].0, to)
      expect gain_of(trip, first, shortage, link.cause, from, named[named.size - 2].1) < link.gain
    }
  }
}

fn expect_gains_with_the_same_feed(trip: Trip) {
  first = first_crew(trip, :downhill)
  for finding in first.run.debrief() {
    shortage = finding.shortage
    for link in finding.links {
      if link.needs_earlier_feed or link.needs_more_feed { continue }

      var crew = Crew.after(first, trip, link.cause, shortage.worst.gradient)
      for second, turn in trip.turns[..shortage.worst.second] {
        crew.take_turn(turn, is_careful: link.from_second <= second <= link.to_second)
        crew.run.advance(1)
      }

      supply = shortage.supply
      expect supply.amount(crew.run.readings()) - supply.amount(shortage.worst) == link.gain
    }
  }
}

test "a crew needn't change its feed to get a gain, unless the link says so" (seed: u64) {
  expect_gains_with_the_same_feed(each(draw_trip(seed), draw_odd_trip(seed)))
}

test "that holds on trips where a different feed would add to a gain, or save the plug" {
  expect_gains_with_the_same_feed(draw_trip(each(9, 5225, 21_474_836_491)))
}
