// Crews who make a trip by the library's own calls. The first makes it as it was drawn, and a
// second puts one mistake right. They go by the readings and NOTES.md, and share no code with the
// replays.

import /firing { Run }
import /model/engine { Readings, Shovelful }
import ../causes { Cause }
import ../findings { Link }
import ../shortages { Shortage }
import ./trips { Trip, Turn }

// What a second crew sets out to do.
pub data Plan {
  // They put this mistake right from one second to another, unless `corrects` is false.
  cause: Cause,
  from: Int,
  to: Int,
  corrects: Bool = true,

  // Whether they fill the boiler beforehand, which only the injector's remedy may call for.
  fills_beforehand: Bool = false,
  feeding: Feeding = Feeding {},
}

// What a crew knows to do about the water, besides the remedy itself. These defaults are all that
// NOTES.md tells them.
pub data Feeding {
  leaves_on_when_low: Bool = true,

  // The second from which they make up the water that a better fire boils away, if they ever do.
  makes_up_from: Int? = 0,
}

pub data Crew {
  run: Run,
  set_pressure: Int,

  // The mistake that they watch for, if any, and the gradient at its shortage's worst moment.
  cause: Cause? = none,
  fall: Int = 0,
  feeding: Feeding = Feeding {},

  door: Int = 0,
  door_used_at: Int = 0,
  free_to_fire_at: Int = 0,

  // The pressure as each second began, and for a second crew, as the first crew had it.
  pressures_found: List<Int> = [],
  real_pressures: List<Int> = [],

  // The seconds in which they saw that mistake, whether or not they put it right.
  lapses: List<Int> = [],

  // The true level as each second began and ended, and when they first had to make it up.
  levels_found: List<Int> = [],
  levels_left: List<Int> = [],
  fed_more_at: Int? = none,
  has_fed_earlier: Bool = false,
  has_left_feed_on: Bool = false,

  plug_melted_at: Size? = none,
  primed_seconds: Set<Int> = Set(),
}

fn Crew.new(trip: Trip) -> Crew {
  Crew { run: Run.new(trip.setup), set_pressure: trip.setup.set_pressure_kpa }
}

fn Crew.has_pressure(self, percent: Int) -> Bool {
  100 * @run.readings().pressure_kpa >= percent * @set_pressure
}

fn Crew.wait(edit self) {
  found = @run.readings()
  @levels_found.push(found.true_level_mm)
  @pressures_found.push(found.pressure_kpa)
  @run.advance(1)
  now = @run.readings()
  @levels_left.push(now.true_level_mm)
  if now.is_priming { @primed_seconds.add(now.second) }
  if now.is_plug_melted and @plug_melted_at is none { @plug_melted_at = now.second }
}

fn Crew.take_turn(edit self, turn: Turn, is_careful: Bool) {
  turn.set(edit @run)
  if @door <= 25 { @door_used_at = @run.readings().second }
  @door = turn.controls.door

  if turn.shovelful is some(shovelful) { @fire(shovelful, is_careful) }
  if @sees_mistake() {
    @lapses.push(@run.readings().second)
    if is_careful { @put_right() }
  }
}

fn Crew.fire(edit self, shovelful: Shovelful, is_careful: Bool) {
  now = @run.readings()
  thicker_by = grams_on(now, shovelful.patch) - grams_on(now, thinnest(now))
  is_uneven = @cause == :uneven_coal and thicker_by > 8000
  is_choking = @cause == :too_much_coal and now.coal_g.grate > 480_000
  if is_uneven or is_choking { @lapses.push(now.second) }
  if is_careful and is_choking { return }

  // They open the door if they have to, and fire what's left if that's less.
  patch = if is_careful and is_uneven { thinnest(now) } else { shovelful.patch }
  @run.move(:door, max(now.controls.door, 1))
  if now.coal_g.bunker > 0 { @run.shovel(patch, min(shovelful.grams, now.coal_g.bunker)) }
  @run.move(:door, now.controls.door)
  @door_used_at = now.second
  @free_to_fire_at = now.second + shovelful.grams / 500
}

fn Crew.sees_mistake(self) -> Bool {
  now = @run.readings()
  (set, is_steaming) = (now.controls, now.controls.regulator > 0)
  cause = @cause else return false
  match cause {
    :late_coal => now.coal_g.grate < 240_000 and now.second >= @free_to_fire_at
    :uneven_coal | :too_much_coal => false
    :door_left_open => set.door > 25 and now.second >= @door_used_at + 10
    :damper_shut => {
      real_kpa = @real_pressures.get(now.second) else now.pressure_kpa
      set.damper < 70 and (is_steaming or 10 * real_kpa < 9 * @set_pressure)
    }
    :water_under_load => set.injector > 0 and not @has_pressure(90)
    :long_cutoff => is_steaming and set.cutoff > 40 and now.speed_mm_per_s > 6000
    :late_water => set.injector < 100 and now.true_level_mm < 100
    :blowing_off => set.damper > 0 and @has_pressure(98)
    :downhill => now.gradient < 0
    :unready_for_fall => {
      // On a fall, the back of the firebox loses 3 mm for each metre in a thousand.
      level_mm = (now.water_g.boiler - 4_800_000).floor_div(8000)
      @fall < min(now.gradient, 0)
        and set.injector < 100
        and @has_pressure(90)
        and level_mm < min(100 - 3 * @fall, 250)
    }
  }
}

fn Crew.put_right(edit self) {
  now = @run.readings()
  cause = @cause else return
  match cause {
    :late_coal => @fire(Shovelful { patch: thinnest(now), grams: 5000 }, is_careful: false)
    :uneven_coal | :too_much_coal => {}
    :door_left_open => @run.move(:door, 25)
    :damper_shut => @run.move(:damper, 100)
    :water_under_load if @feeding.leaves_on_when_low and now.true_level_mm <= 100 =>
      @has_left_feed_on = true
    :water_under_load => @run.move(:injector, 0)
    :long_cutoff => @run.move(:cutoff, 40)
    :late_water | :unready_for_fall => @run.move(:injector, 100)
    :blowing_off => @run.move(:damper, 0)
    :downhill => @run.set_gradient(0)
  }
}

fn grams_on(now: Readings, patch: Int) -> Int {
  now.patches[patch].fresh_g + now.patches[patch].burning_g
}

fn thinnest(now: Readings) -> Int {
  var best = 0
  for patch in 1..12 {
    if grams_on(now, patch) < grams_on(now, best) { best = patch }
  }

  best
}

// The first crew, who put nothing right.
pub fn first_crew(trip: Trip) -> Crew { make_trip(Crew.new(trip), trip) }

fn make_trip(take handed_over: Crew, trip: Trip) -> Crew {
  var crew = handed_over
  for turn in trip.turns {
    crew.take_turn(turn, is_careful: false)
    crew.wait()
  }

  crew
}

// A shortage that the first crew had, and the links that the debrief gave it.
pub data Episode { trip: Trip, first: Crew, shortage: Shortage, links: List<Link> }

pub fn episodes(trip: Trip) -> List<Episode> {
  first = first_crew(trip)
  first.run.debrief()
    .map(found => Episode { trip, first, shortage: found.shortage, links: found.links })
}

// A remedy is checked until five minutes after the shortage.
pub fn Episode.checked_until(self) -> Int { @shortage.last.second + 300 }

fn Episode.crew_watching(self, cause: Cause) -> Crew {
  Crew { ..Crew.new(@trip), cause, fall: @shortage.worst.gradient }
}

// The seconds of the whole trip in which the first crew made a mistake.
pub fn Episode.lapses(self, cause: Cause) -> List<Int> {
  make_trip(@crew_watching(cause), @trip).lapses
}

// A second crew, who follow a plan until a second, or the end of the trip.
pub fn Episode.second_crew(self, plan: Plan, until: Int) -> Crew {
  var crew = @crew_watching(plan.cause)
  (crew.feeding, crew.real_pressures) = (plan.feeding, @first.pressures_found)
  for second, turn in @trip.turns.first_items(until) {
    crew.take_turn(turn, is_careful: plan.corrects and plan.from <= second <= plan.to)
    if plan.cause == :water_under_load {
      is_beforehand = @shortage.first.second - 900 <= second <= plan.to
      if plan.fills_beforehand and is_beforehand { crew.fill_boiler() }
    } else if plan.cause.supply == :steam {
      crew.make_up_water(real_level_mm: @first.levels_found[second])
    }

    crew.wait()
  }

  crew
}

fn Crew.fill_boiler(edit self) {
  now = @run.readings()
  if not @has_pressure(95) or now.true_level_mm >= 200 { return }
  @run.move(:injector, 100)
  if now.controls.injector < 100 and now.water_g.tank > 0 { @has_fed_earlier = true }
}

// They make up the extra water that a better fire boils away, at once if they're warned.
fn Crew.make_up_water(edit self, real_level_mm: Int) {
  now = @run.readings()
  has_begun = @feeding.makes_up_from is some(at) and at <= now.second
  shortfall = real_level_mm - now.true_level_mm
  if has_begun and (shortfall > 20 or (now.is_water_low and shortfall > 0)) {
    @run.move(:injector, 100)
    if now.controls.injector < 100 and now.water_g.tank > 0 {
      @fed_more_at = @fed_more_at else now.second
    }
  }
}

// How much more a second crew has at the worst moment.
pub fn Episode.gain_from(self, plan: Plan) -> Int {
  (supply, worst) = (@shortage.supply, @shortage.worst)
  supply.amount(@second_crew(plan, until: worst.second).run.readings()) - supply.amount(worst)
}

// Whether a second crew's boiler primes by the worst moment, in a second when the first's didn't.
pub fn Episode.primes_with(self, plan: Plan) -> Bool {
  crew = @second_crew(plan, until: @shortage.worst.second)
  not @first.primed_seconds.has_all(crew.primed_seconds)
}

// What a link for these times would have to call for. The injector's remedy fills the boiler
// beforehand, unless that makes it prime.
pub fn Episode.plan_for(self, cause: Cause, from: Int, to: Int) -> Plan {
  plan = Plan { cause, from, to }
  filling = Plan { ..plan, fills_beforehand: true }
  if cause == :water_under_load and not @primes_with(filling) { filling } else { plan }
}
