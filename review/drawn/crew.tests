// Crews who make a trip by the library's own calls. The first makes it as it was drawn, and a
// second puts one mistake right. They go by the readings and NOTES.md, and share no code with the
// replays.

import /firing { Run }
import /model/engine { Readings, Shovelful }
import /model/units { Gradient }
import ../causes { Cause }
import ../findings { Link }
import ../shortages { Shortage }
import ./trips { Trip, Turn }

// A cause, and the first and last seconds in which the crew may put it right. They may prepare for
// it at any time up to the last.
pub data Remedy {
  cause: Cause,
  from: Size,
  to: Size,
  may_prepare: Bool,
  may_correct: Bool = true,

  // The gradient at the shortage's worst moment.
  worst_gradient: Gradient,
}

// What a crew knows to do about the water, besides the remedy itself.
pub data Feeding {
  leaves_on_when_low: Bool = true,

  // The second from which they make up the water that a better fire boils away, if they ever do.
  makes_up_from: Int? = 0,
}

// A crew that knows how to avoid one mistake.
pub data Crew {
  run: Run,
  set_pressure: Int,
  cause: Cause,
  feeding: Feeding = Feeding {},

  // The gradient at the worst moment of the shortage that they're to avoid.
  fall: Int,
  door: Int = 0,
  door_used_at: Int = 0,
  free_to_fire_at: Int = 0,

  // The pressure as each second began, and for a second crew, as the first crew had it.
  pressures_found: List<Int> = [],
  real_pressures: List<Int> = [],

  // The seconds in which they saw that mistake, whether or not they put it right.
  lapses: List<Int> = [],

  // The true level as each second began and ended, and when they first had to make it up.
  levels_found: List<Int> = [],
  levels_left: List<Int> = [],
  fed_more_at: Int? = none,
  has_fed_earlier: Bool = false,
  has_left_feed_on: Bool = false,

  plug_melted_at: Size? = none,
  primed_seconds: Set<Int> = Set(),
}

fn Crew.new(trip: Trip, cause: Cause, fall: Int = 0) -> Crew {
  Crew { run: Run.new(trip.setup), set_pressure: trip.setup.set_pressure_kpa, cause, fall }
}

pub fn Crew.after(
  first: Crew,
  trip: Trip,
  cause: Cause,
  fall: Int,
  feeding: Feeding = Feeding {},
) -> Crew {
  Crew { ..Crew.new(trip, cause, fall), feeding, real_pressures: first.pressures_found }
}

fn Crew.has_pressure(self, percent: Int) -> Bool {
  100 * @run.readings().pressure_kpa >= percent * @set_pressure
}

fn Crew.wait(edit self) {
  found = @run.readings()
  @levels_found.push(found.true_level_mm)
  @pressures_found.push(found.pressure_kpa)
  @run.advance(1)
  now = @run.readings()
  @levels_left.push(now.true_level_mm)
  if now.is_priming { @primed_seconds.add(now.second) }
  if now.is_plug_melted and @plug_melted_at is none { @plug_melted_at = now.second }
}

pub fn Crew.take_turn(edit self, turn: Turn, is_careful: Bool) {
  turn.set(edit @run)
  if @door <= 25 { @door_used_at = @run.readings().second }
  @door = turn.controls.door

  if turn.shovelful is some(shovelful) { @fire(shovelful, is_careful) }
  if @sees_mistake() {
    @lapses.push(@run.readings().second)
    if is_careful { @put_right() }
  }
}

fn Crew.fire(edit self, shovelful: Shovelful, is_careful: Bool) {
  now = @run.readings()
  thicker_by = grams_on(now, shovelful.patch) - grams_on(now, thinnest(now))
  is_uneven = @cause == :uneven_coal and thicker_by > 8000
  is_choking = @cause == :too_much_coal and now.coal_g.grate > 480_000
  if is_uneven or is_choking { @lapses.push(now.second) }
  if is_careful and is_choking { return }

  // They open the door if they have to, and fire what's left if that's less.
  patch = if is_careful and is_uneven { thinnest(now) } else { shovelful.patch }
  @run.move(:door, max(now.controls.door, 1))
  if now.coal_g.bunker > 0 { @run.shovel(patch, min(shovelful.grams, now.coal_g.bunker)) }
  @run.move(:door, now.controls.door)
  @door_used_at = now.second
  @free_to_fire_at = now.second + shovelful.grams / 500
}

fn Crew.sees_mistake(self) -> Bool {
  now = @run.readings()
  (set, is_steaming) = (now.controls, now.controls.regulator > 0)
  match @cause {
    :late_coal => now.coal_g.grate < 240_000 and now.second >= @free_to_fire_at
    :uneven_coal | :too_much_coal => false
    :door_left_open => set.door > 25 and now.second >= @door_used_at + 10
    :damper_shut => {
      real_kpa = @real_pressures.get(now.second) else now.pressure_kpa
      set.damper < 70 and (is_steaming or 10 * real_kpa < 9 * @set_pressure)
    }
    :water_under_load => set.injector > 0 and not @has_pressure(90)
    :long_cutoff => is_steaming and set.cutoff > 40 and now.speed_mm_per_s > 6000
    :late_water => set.injector < 100 and now.true_level_mm < 100
    :blowing_off => set.damper > 0 and @has_pressure(98)
    :downhill => now.gradient < 0
    :unready_for_fall => {
      // On a fall, the back of the firebox loses 3 mm for each metre in a thousand.
      level_mm = (now.water_g.boiler - 4_800_000).floor_div(8000)
      @fall < min(now.gradient, 0)
        and set.injector < 100
        and @has_pressure(90)
        and level_mm < min(100 - 3 * @fall, 250)
    }
  }
}

fn Crew.put_right(edit self) {
  now = @run.readings()
  match @cause {
    :late_coal => @fire(Shovelful { patch: thinnest(now), grams: 5000 }, is_careful: false)
    :uneven_coal | :too_much_coal => {}
    :door_left_open => @run.move(:door, 25)
    :damper_shut => @run.move(:damper, 100)
    :water_under_load if @feeding.leaves_on_when_low and now.true_level_mm <= 100 =>
      @has_left_feed_on = true
    :water_under_load => @run.move(:injector, 0)
    :long_cutoff => @run.move(:cutoff, 40)
    :late_water | :unready_for_fall => @run.move(:injector, 100)
    :blowing_off => @run.move(:damper, 0)
    :downhill => @run.set_gradient(0)
  }
}

fn grams_on(now: Readings, patch: Int) -> Int {
  now.patches[patch].fresh_g + now.patches[patch].burning_g
}

fn thinnest(now: Readings) -> Int {
  var best = 0
  for patch in 1..12 {
    if grams_on(now, patch) < grams_on(now, best) { best = patch }
  }

  best
}

// The first crew, who put nothing right.
pub fn first_crew(trip: Trip, cause: Cause, fall: Int = 0) -> Crew {
  var crew = Crew.new(trip, cause, fall)
  for turn in trip.turns {
    crew.take_turn(turn, is_careful: false)
    crew.wait()
  }

  crew
}

// A second crew, who are careful from one second to another, and stop at a third.
pub fn second_crew(
  trip: Trip,
  first: Crew,
  shortage: Shortage,
  remedy: Remedy,
  until: Int,
  feeding: Feeding = Feeding {},
) -> Crew {
  Remedy { cause, from, to, may_prepare, may_correct, worst_gradient } = remedy
  var crew = Crew.after(first, trip, cause, worst_gradient, feeding)
  for second, turn in trip.turns.first_items(until) {
    crew.take_turn(turn, is_careful: may_correct and from <= second <= to)

    now = crew.run.readings()
    if cause == :water_under_load {
      // The injector's remedy may include filling the boiler beforehand, with steam to spare.
      is_beforehand = may_prepare and shortage.first.second - 900 <= second <= to
      if is_beforehand and crew.has_pressure(95) and now.true_level_mm < 200 {
        crew.run.move(:injector, 100)
        if now.controls.injector < 100 and now.water_g.tank > 0 { crew.has_fed_earlier = true }
      }
    } else if cause.supply == :steam and feeding.makes_up_from is some(at) and at <= second {
      // They make up the extra water that a better fire boils away, at once if they're warned.
      shortfall = first.levels_found[second] - now.true_level_mm
      if shortfall > 20 or (now.is_water_low and shortfall > 0) {
        crew.run.move(:injector, 100)
        if now.controls.injector < 100 and now.water_g.tank > 0 {
          crew.fed_more_at = crew.fed_more_at else second
        }
      }
    }

    crew.wait()
  }

  crew
}

// How much more such a crew has at the worst moment.
pub fn gain_from(trip: Trip, first: Crew, shortage: Shortage, remedy: Remedy) -> Int {
  crew = second_crew(trip, first, shortage, remedy, shortage.worst.second)
  shortage.supply.amount(crew.run.readings()) - shortage.supply.amount(shortage.worst)
}

pub fn named_by(link: Link, shortage: Shortage) -> Remedy {
  Remedy {
    cause: link.cause,
    from: link.from_second,
    to: link.to_second,
    may_prepare: link.needs_earlier_feed,
    worst_gradient: shortage.worst.gradient,
  }
}

// What a link for these times would have to name. It feeds earlier, unless that makes it prime.
pub fn remedy_for(
  trip: Trip,
  first: Crew,
  shortage: Shortage,
  cause: Cause,
  from: Int,
  to: Int,
) -> Remedy {
  worst_gradient = shortage.worst.gradient
  remedy = Remedy { cause, from, to, may_prepare: cause == :water_under_load, worst_gradient }
  if not remedy.may_prepare { return remedy }

  crew = second_crew(trip, first, shortage, remedy, shortage.worst.second)
  Remedy { ..remedy, may_prepare: first.primed_seconds.has_all(crew.primed_seconds) }
}

pub fn gain_of(
  trip: Trip,
  first: Crew,
  shortage: Shortage,
  cause: Cause,
  from: Int,
  to: Int,
) -> Int {
  gain_from(trip, first, shortage, remedy_for(trip, first, shortage, cause, from, to))
}
