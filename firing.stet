// A steam locomotive's fire, boiler and cylinders, for a trainer that's written in C.
//
// The trainer begins a Run, reports what the crew does and what the line is like, advances the
// clock, and draws the readings. A number that's out of range is refused, and changes nothing.

must only panic explicitly

import ./ahead/advice
import ./ahead/line { Line, Section, is_line }
import ./ahead/outlook { Outlook }
import ./model/boiler { Boiler, SetPressure, TankWater }
import ./model/engine { Action, Control, Controls, Engine, Movement, Readings, Shovelful }
import ./model/fire { Coal, Fire, PatchNumber, max_coal_g, patch_count }
import ./model/level { Depth }
import ./model/train { Train, Weight }
import ./model/units { Gradient, Percent }
import ./review/findings { Finding }
import ./review/history { Deed, History }
import ./review/links
import ./review/shortages { Shortage }
import ./review/words

// How the engine is handed over. It stands on level track, with a fire that has burnt through.
pub data Setup {
  // The safety valve opens above this. From 800 to 1,800.
  set_pressure_kpa: Int = 1550,

  // From 0 to the set pressure.
  pressure_kpa: Int = 1450,

  // The water over the firebox, from 0 to 350. The glass shows from 25 to 225.
  level_mm: Int = 150,

  // Up to 50 tonnes.
  tank_g: Int = 9_000_000,

  // The bunker and the twelve patches hold up to 20 tonnes between them.
  bunker_g: Int = 3_000_000,
  each_patch_g: Int = 12_000,

  // What's behind the engine, up to 10,000 tonnes.
  train_kg: Int = 230_000,
}

// An engine that's ready to leave with six coaches. Start from this, and change what differs.
export fn usual_setup() -> Setup { Setup {} }

// Why a call did nothing.
pub table Refusal     | message: Str {
  bad_set_pressure    | "the set pressure must be from 800 to 1,800 kPa"
  bad_pressure        | "the pressure must be from 0 to the set pressure"
  bad_level           | "the water level must be from 0 to 350 mm"
  bad_tank            | "the tank must hold from 0 to 50 tonnes"
  bad_coal            | "the bunker and the grate must hold from 0 to 20 tonnes in all"
  bad_weight          | "the train must weigh from 0 to 10,000 tonnes"
  bad_gradient        | "the gradient must be from -100 to 100 in a thousand"
  bad_percent         | "a control must be set from 0 to 100"
  bad_patch           | "the patch must be from 0 to 11"
  bad_seconds         | "time can't go backward"
  empty_shovel        | "a shovelful must be at least a gram"
  not_enough_coal     | "there isn't that much coal in the bunker"
  door_shut           | "the firehole door is shut"
  plug_melted         | "the fusible plug has melted"
  bad_second          | "a line can't be followed from before the run began"
  bad_metre           | "a section can't begin before the run's start"
  metres_out_of_order | "each section must begin further on than the one before"
}

export fn describe_refusal(refusal: Refusal) -> Str { refusal.message }

// One volunteer's turn on the footplate.
pub type Run { engine: Engine, history: History }
  // The engine has the coal, the water and the safety valve that it was handed over with.
  claim @engine.fire.loaded == @all_coal()
  claim @engine.boiler.loaded == @all_water()
  claim @engine.boiler.set_pressure == @set_pressure()

// What the run began with. Each call claims to leave `history.start` alone. One `every method`
// claim could say that, but the C header would list it as not proved.
spec fn Run.all_coal(self) -> Int { @history.start.fire.loaded }
spec fn Run.all_water(self) -> Int { @history.start.boiler.loaded }
spec fn Run.set_pressure(self) -> Int { @history.start.boiler.set_pressure }

spec fn Setup.is_in_range(self) -> Bool {
  800 <= @set_pressure_kpa <= 1800
    and 0 <= @pressure_kpa <= @set_pressure_kpa
    and 0 <= @level_mm <= 350
    and 0 <= @tank_g <= 50_000_000
    and @bunker_g >= 0
    and @each_patch_g >= 0
    and @bunker_g + 12 * @each_patch_g <= 20_000_000
    and 0 <= @train_kg <= 10_000_000
}

spec fn Setup.describes(self, engine: Engine) -> Bool {
  engine.second == 0
    and engine.gradient == 0
    and engine.boiler.pressure() == @pressure_kpa
    and not engine.boiler.is_plug_melted()
    and engine.true_level_mm() == @level_mm
    and engine.boiler.water.tank == @tank_g
    and engine.fire.bunker == @bunker_g
    and engine.fire.patches.all(patch => patch.fresh == 0 and patch.burning == @each_patch_g)
    and engine.train.weight == @train_kg
}

// Begins a run at second 0. The trainer frees it when it's done.
export fn Run.new(setup: Setup) -> Run fails Refusal {
  claim succeeds == setup.is_in_range()
  claim if succeeds {
    result.all_coal() == setup.bunker_g + 12 * setup.each_patch_g
      and result.all_water() == setup.tank_g + 4_800_000 + 8000 * setup.level_mm
      and result.set_pressure() == setup.set_pressure_kpa
  }

  claim if succeeds { setup.describes(result.engine) }

  set_pressure = SetPressure.of(setup.set_pressure_kpa) else fail :bad_set_pressure
  if not 0 <= setup.pressure_kpa <= set_pressure { fail :bad_pressure }
  depth = Depth.of(setup.level_mm) else fail :bad_level
  tank = TankWater.of(setup.tank_g) else fail :bad_tank
  bunker = Coal.of(setup.bunker_g) else fail :bad_coal
  each_patch = Coal.of(setup.each_patch_g) else fail :bad_coal
  if bunker + patch_count * each_patch > max_coal_g { fail :bad_coal }
  weight = Weight.of(setup.train_kg) else fail :bad_weight

  boiler = Boiler.new(set_pressure, setup.pressure_kpa, depth, tank)
  start = Engine.new(Fire.new(bunker, each_patch), boiler, Train.new(weight))
  Run { engine: start, history: History { start, deeds: [] } }
}

// The parts of the engine that a call may change.
type Part = fire | boiler | train | controls | gradient | clock

spec fn changes_only(parts: [Part], was: Engine, now: Engine) -> Bool {
  (parts.has(:fire) or identical(now.fire, was.fire))
    and (parts.has(:boiler) or identical(now.boiler, was.boiler))
    and (parts.has(:train) or identical(now.train, was.train))
    and (parts.has(:controls) or now.controls == was.controls)
    and (parts.has(:gradient) or now.gradient == was.gradient)
    and (parts.has(:clock) or now.second == was.second)
}

// A trainer may send every control in every frame, so only what changes something is kept.
fn Run.act(edit self, action: Action) {
  if @engine.already_has(action) { return }
  @history.deeds.push(Deed { second: @engine.second, action })
  @engine.apply(action)
}

// Puts coal from the bunker on one patch, through a door that isn't shut.
export fn Run.shovel(edit self, patch: Int, grams: Int) fails Refusal {
  spec was = old @engine

  claim succeeds == (0 <= patch < 12 and 1 <= grams <= was.fire.bunker and was.controls.door > 0)
  claim identical(@history.start, old @history.start)
  claim if fails { identical(self, old self) }
  claim if succeeds {
    @engine.fire.bunker == was.fire.bunker - grams
      and @engine.fire.patches[patch].fresh == was.fire.patches[patch].fresh + grams
      and @engine.fire.patches[patch].burning == was.fire.patches[patch].burning
  }

  claim changes_only([:fire], was, @engine)
  claim every other in 0..12 {
    other == patch or @engine.fire.patches[other] == was.fire.patches[other]
  }

  number = PatchNumber.of(patch) else fail :bad_patch
  if grams < 1 { fail :empty_shovel }
  if grams > @engine.fire.bunker { fail :not_enough_coal }
  if @engine.controls.door == 0 { fail :door_shut }
  @act(:shovel(Shovelful { patch: number, grams }))
}

// This names each field itself, so that a slip in `Controls.at` would show.
spec fn with_setting(controls: Controls, control: Control, percent: Percent) -> Controls {
  match control {
    :regulator => Controls { ..controls, regulator: percent }
    :cutoff => Controls { ..controls, cutoff: percent }
    :brake => Controls { ..controls, brake: percent }
    :damper => Controls { ..controls, damper: percent }
    :blower => Controls { ..controls, blower: percent }
    :injector => Controls { ..controls, injector: percent }
    :door => Controls { ..controls, door: percent }
    :gauge_cocks => Controls { ..controls, gauge_cocks: percent }
  }
}

// Sets a valve, a lever or the door, from 0 to 100.
export fn Run.move(edit self, control: Control, percent: Int) fails Refusal {
  claim succeeds == (0 <= percent <= 100)
  claim identical(@history.start, old @history.start)
  claim if fails { identical(self, old self) }
  claim if succeeds {
    @engine.controls == with_setting(old @engine.controls, control, percent)
  }

  claim changes_only([:controls], old @engine, @engine)

  setting = Percent.of(percent) else fail :bad_percent
  @act(:move(Movement { control, percent: setting }))
}

// Sets the gradient under the train, in metres of rise to the kilometre. 20 is 1 in 50 uphill.
export fn Run.set_gradient(edit self, per_thousand: Int) fails Refusal {
  claim succeeds == (-100 <= per_thousand <= 100)
  claim identical(@history.start, old @history.start)
  claim if succeeds { @engine.gradient == per_thousand } else { identical(self, old self) }
  claim changes_only([:gradient], old @engine, @engine)

  gradient = Gradient.of(per_thousand) else fail :bad_gradient
  @act(:gradient(gradient))
}

// Sets what's behind the engine, as when coaches are added at a station.
export fn Run.set_train_weight(edit self, kg: Int) fails Refusal {
  claim succeeds == (0 <= kg <= 10_000_000)
  claim identical(@history.start, old @history.start)
  claim if succeeds { @engine.train.weight == kg } else { identical(self, old self) }
  claim changes_only([:train], old @engine, @engine)
  claim @engine.train.speed_mm_per_s() == (old @engine.train).speed_mm_per_s()
  claim @engine.train.distance_mm == old @engine.train.distance_mm

  weight = Weight.of(kg) else fail :bad_weight
  @act(:train_kg(weight))
}

// Whether the plug melts in the second after this many, with the warning on at both ends of it.
spec fn melts_with_warning(start: Engine, seconds: Int) -> Bool {
  start.later(seconds) is some(was)
    and start.later(seconds + 1) is some(now)
    and not was.boiler.is_plug_melted()
    and now.boiler.is_plug_melted()
    and was.is_water_low()
    and now.is_water_low()
}

// Water only goes from the tank to the boiler and out, and never by a way that's shut.
spec fn water_takes_open_ways(start: Engine, end: Engine) -> Bool {
  (was, now, controls) = (start.boiler.water, end.boiler.water, start.controls)
  passes(was.tank - now.tank, is_open: controls.injector > 0)
    and passes(now.cylinders - was.cylinders, is_open: controls.regulator > 0)
    and passes(now.blower - was.blower, is_open: controls.blower > 0)
    and passes(now.melted_plug - was.melted_plug, is_open: end.boiler.is_plug_melted())
    and now.safety_valve >= was.safety_valve
}

spec fn passes(grams: Int, is_open: Bool) -> Bool {
  if is_open { grams >= 0 } else { grams == 0 }
}

// Lets time pass, with the controls as they are.
export fn Run.advance(edit self, seconds: Int) fails Refusal {
  spec was = old @engine.boiler

  claim succeeds == (seconds >= 0)
  claim identical(@history.start, old @history.start)
  claim if fails { identical(self, old self) }

  // The clock moves by just that much, and nothing that the trainer has set moves by itself.
  claim if succeeds { @engine.second == old @engine.second + seconds }
  claim changes_only([:fire, :boiler, :train, :clock], old @engine, @engine)
  claim @engine.train.weight == old @engine.train.weight
  claim @engine.fire.bunker == old @engine.fire.bunker

  // A long wait is just so many waits of a second, so it can't skip a moment that a rule is about.
  claim if succeeds { (old @engine).later(seconds) == @engine }

  // **Coal** and **Water.** Totals would still add up if a gram were counted in the wrong place.
  claim @engine.fire.burnt >= old @engine.fire.burnt
  claim @engine.fire.smoked >= old @engine.fire.smoked
  claim water_takes_open_ways(old @engine, @engine)

  // **Safety valve.** Above its setting, steam does leave by it.
  claim if seconds > 0 and was.pressure() > was.set_pressure {
    @engine.boiler.water.safety_valve > was.water.safety_valve
  }

  // A shut valve passes nothing.
  claim if seconds == 1 and not was.is_valve_open {
    @engine.boiler.water.safety_valve == was.water.safety_valve
  }

  // **Warning.** It's on both before and after the second in which the plug melts, though it may be
  // off again by the end of a long wait. A wait that begins with it off is safe for 20 seconds.
  claim if @engine.boiler.is_plug_melted() and not was.is_plug_melted() {
    (any second in 0..seconds { melts_with_warning(old @engine, second) })
      and (seconds > 1 or @engine.is_water_low())
      and (seconds > 20 or (old @engine).is_water_low())
  }

  if seconds < 0 { fail :bad_seconds }
  for done in 0..seconds {
    invariant @engine.second == old @engine.second + done
    invariant (old @engine).later(done) == @engine
    invariant if @engine.boiler.is_plug_melted() and not was.is_plug_melted() {
      any second in 0..done { melts_with_warning(old @engine, second) }
    }

    invariant if done > 0 and not (old @engine).is_water_low() and not was.is_plug_melted() {
      @engine.boiler.seconds_bare < done
    }

    invariant water_takes_open_ways(old @engine, @engine)
    invariant if done == 1 and not was.is_valve_open {
      @engine.boiler.water.safety_valve == was.water.safety_valve
    }

    invariant if done == 0 { identical(@engine.boiler, was) }
    invariant if done > 0 and was.pressure() > was.set_pressure {
      @engine.boiler.water.safety_valve > was.water.safety_valve
    }

    @engine.step()
  }
}

// Whether the water is under this many millimetres deep, so many centimetres behind the middle of
// the boiler. The firebox is from 100 to 300. This counts in grams, at 8,000 to a millimetre, so
// nothing rounds.
spec fn is_under(mm: Int, cm: Int, boiler_g: Int, gradient: Int) -> Bool {
  boiler_g - 4_800_000 + 80 * gradient * cm < mm * 8000
}

// What there is to draw at this moment.
export fn Run.readings(self) -> Readings {
  spec coal = result.coal_g
  spec water = result.water_g

  // **Coal** and **Water.** Every gram that the run began with is somewhere in the readings.
  claim coal.bunker + coal.grate + coal.burnt + coal.smoke == @all_coal()
  claim water.total() == @all_water()

  // **Safety valve.** It's open above its setting, and the pressure never runs away.
  claim if result.pressure_kpa > @set_pressure() { result.is_safety_valve_open }
  claim result.pressure_kpa <= @set_pressure() + 50

  // These are the things that the other calls make their claims about.
  claim result.pressure_kpa == @engine.boiler.pressure() and water == @engine.boiler.water
  claim result.second == @engine.second and result.controls == @engine.controls
  claim result.speed_mm_per_s == @engine.train.speed_mm_per_s()
  claim result.distance_mm == @engine.train.distance_mm
  claim result.is_plug_melted == @engine.boiler.is_plug_melted()
  claim result.is_water_low == @engine.is_water_low()
  claim result.is_safety_valve_open == @engine.boiler.is_valve_open
  claim coal.bunker == @engine.fire.bunker
  claim coal.burnt == @engine.fire.burnt and coal.smoke == @engine.fire.smoked
  claim every at, patch in @engine.fire.patches {
    result.patches[at].fresh_g == patch.fresh and result.patches[at].burning_g == patch.burning
  }

  // **Warning.** It's on if any part of the firebox has too little water, and only then.
  claim result.gradient == @engine.gradient
  claim every cm in 100..=300 {
    if is_under(50, cm, water.boiler, result.gradient) { result.is_water_low }
  }

  claim if result.is_water_low {
    is_under(50, 100, water.boiler, result.gradient)
      or is_under(50, 300, water.boiler, result.gradient)
  }

  // **True level.** The warning goes by this reading, which is the least depth over the firebox,
  // rounded down.
  spec true_mm = result.true_level_mm

  claim result.is_water_low == (true_mm < 50)
  claim every cm in 100..=300 { not is_under(true_mm, cm, water.boiler, result.gradient) }
  claim is_under(true_mm + 1, 100, water.boiler, result.gradient)
    or is_under(true_mm + 1, 300, water.boiler, result.gradient)

  @engine.readings()
}

// What would run short in the next 15 minutes, and how long a good fireman can leave it, if the
// driver follows a line from a second, which may be past. The run doesn't keep the line.
export fn Run.look_ahead(self, sections: [Section], followed_from: Int) -> Outlook fails Refusal {
  claim succeeds
    == (not @engine.boiler.is_plug_melted() and followed_from >= 0 and is_line(sections))
  claim if succeeds { result.is_true(@engine, Line.new(sections, followed_from)) }

  // **Start by.** A crew that starts by the time it's told runs short of nothing.
  claim if succeeds and result is :in_time(told) {
    every start in @engine.second..=told.start_by {
      outlook.trip(@engine, Line.new(sections, followed_from), start, 900) is none
    }
  }

  if @engine.boiler.is_plug_melted() { fail :plug_melted }
  if followed_from < 0 { fail :bad_second }
  for at, section in sections {
    if section.metre < 0 { fail :bad_metre }
    if at > 0 and section.metre <= sections[at - 1].metre { fail :metres_out_of_order }
    if Gradient.of(section.gradient) is none { fail :bad_gradient }
    for percent in [section.regulator, section.cutoff, section.brake] {
      if Percent.of(percent) is none { fail :bad_percent }
    }
  }

  outlook.look_ahead(@engine, Line.new(sections, followed_from))
}

// An outlook in English, as one line that ends with a newline. Its times are told from the second
// of asking, and the time to start within is never rounded up.
export fn describe_outlook(outlook: Outlook) -> Text { advice.describe(outlook) }

// The times so far when steam or water ran short, in the order that they began. This replays the
// run.
export fn Run.shortages(self) -> List<Shortage> { shortages.find(@history, until: @engine.second) }

// Each shortage so far, with the earlier actions that led to it. This replays the run, so call it
// at a stop and not in every frame.
export fn Run.debrief(self) -> List<Finding> {
  // **Blame.** A link names what was done before the worst moment, and promises a clear gain.
  claim every finding in result {
    finding.links.all(link => link.is_fair(finding.shortage, @history))
  }

  claim result.map(finding => finding.shortage) == @shortages()
  claim result.all(finding => finding.has_greatest_first())

  links.explain(@history, @shortages(), now: @engine.second)
}

// A finding in English: a line for the shortage, and an indented one for each link. Each line ends
// with a newline. Times are minutes and seconds from the start of the run.
export fn describe_finding(finding: Finding) -> Text { words.describe(finding) }
