// The whole locomotive: what can be done to it, and how its parts drive each other.
//
// An Engine is a plain value, and the same actions always give the same result. So a copy of one
// can be run again, to see what would have happened otherwise.

must only panic explicitly

import ./boiler { Boiler, Demand, WaterAccount }
import ./fire { Coal, Draught, Fire, PatchNumber, patch_count }
import ./level { TrueLevel }
import ./train { Train, Weight }
import ./units { Gradient, Kilopascals, Percent }

// Each is set from 0, which is shut or off, to 100. The cutoff is the part of each stroke for which
// steam is let in. The gauge's cocks are open at anything above 0.
pub type Control = regulator | cutoff | brake | damper | blower | injector | door | gauge_cocks

pub data Shovelful { patch: PatchNumber, grams: Coal }
pub data Movement { control: Control, percent: Percent }
pub type Action = shovel(Shovelful) | move(Movement) | gradient(Gradient) | train_kg(Weight)

pub fn setting(control: Control, percent: Percent) -> Action {
  :move(Movement { control, percent })
}

// Where each control is. A run begins with these settings.
pub data Controls {
  regulator: Percent = 0,
  cutoff: Percent = 75,
  brake: Percent = 0,
  damper: Percent = 100,
  blower: Percent = 0,
  injector: Percent = 0,
  door: Percent = 0,
  gauge_cocks: Percent = 100,
}

pub fn Controls.at(self, control: Control) -> edit Percent {
  match control {
    :regulator => @regulator
    :cutoff => @cutoff
    :brake => @brake
    :damper => @damper
    :blower => @blower
    :injector => @injector
    :door => @door
    :gauge_cocks => @gauge_cocks
  }
}

// Where the coal is, in grams. What's burnt includes its ash.
pub data CoalAccount { bunker: Coal, grate: Coal, burnt: Coal, smoke: Coal }

// The coal on one patch. Fresh coal looks black, and gives no heat until it has caught.
pub data PatchReading { fresh_g: Coal, burning_g: Coal }

// All that the cab shows, and what an instructor would see besides.
pub data Readings {
  // Since the run began.
  second: Size,
  pressure_kpa: Kilopascals,
  is_safety_valve_open: Bool,

  // From a clear chimney to a black one.
  smoke_percent: Percent,
  speed_mm_per_s: Int,
  distance_mm: Int,

  // How full the glass looks. A climb and hard steaming both flatter it, and shut cocks freeze it.
  gauge_percent: Percent,

  // The least depth of water anywhere over the firebox. It's negative if a part is bare.
  true_level_mm: TrueLevel,
  is_water_low: Bool,

  // The boiler is so full that water reaches the cylinders, which lose half their pull.
  is_priming: Bool,

  // The firebox was bare for too long, and the engine will make no more steam.
  is_plug_melted: Bool,
  heat_kw: Int,
  patches: [PatchReading; patch_count],
  controls: Controls,
  gradient: Gradient,
  coal_g: CoalAccount,
  water_g: WaterAccount,
}

pub type Engine {
  pub readonly fire: Fire,
  pub readonly boiler: Boiler,
  pub readonly train: Train,
  pub readonly controls: Controls = Controls {},
  pub readonly gradient: Gradient = 0,
  pub readonly second: Size = 0,

  // What the glass held when its cocks were shut.
  trapped: Percent = 0,
}
  // Nothing adds to the coal and water that it began with, or alters the safety valve.
  claim every method {
    @fire.loaded == old @fire.loaded
      and @boiler.loaded == old @boiler.loaded
      and @boiler.set_pressure == old @boiler.set_pressure
  }

pub fn Engine.new(fire: Fire, boiler: Boiler, train: Train) -> Engine {
  Engine { fire, boiler, train }
}

// Whether an action would leave everything as it is.
pub fn Engine.already_has(self, action: Action) -> Bool {
  match action {
    :shovel(_) => false
    :move(movement) => @controls.at(movement.control) == movement.percent
    :gradient(gradient) => @gradient == gradient
    :train_kg(weight) => @train.weight == weight
  }
}

// A shovel takes what's left, if that's less. A replay that has fired more than the crew did can
// run out of coal where they didn't.
pub fn Engine.apply(edit self, action: Action) {
  match action {
    :shovel(shovelful) => @fire.shovel(shovelful.patch, min(shovelful.grams, @fire.bunker))
    :move(movement) => {
      @trapped = @gauge()
      @controls.at(movement.control) = movement.percent
    }
    :gradient(gradient) => @gradient = gradient
    :train_kg(weight) => @train.weight = weight
  }
}

// Runs for one second.
pub fn Engine.step(edit self) {
  // **Warning.** The plug never melts while the warning is off.
  claim if @boiler.is_plug_melted() and not (old @boiler).is_plug_melted() { @is_water_low() }

  pressure = @boiler.pressure()
  work = @train.work(pressure, @controls.regulator, @controls.cutoff)
  pull = if @is_priming() { work.pull_newtons / 2 } else { work.pull_newtons }
  blower = @controls.blower * pressure / 2500

  if @boiler.is_plug_melted() {
    @fire.smother()
  } else {
    @fire.step(Draught {
      exhaust: work.steam,
      blower,
      damper: @controls.damper,
      door: @controls.door,
    })
  }

  @boiler.step(
    @fire.heat,
    Demand { cylinders: work.steam, blower, injector: @controls.injector },
    @gradient,
  )
  @train.step(pull, @controls.brake, @gradient)
  @second = Size.of(@second + 1) else panic("a run is shorter than 900,000 years")
}

// The engine after so many steps, for claims. It's none if the clock or the distance runs out.
pub spec fn Engine.later(self, seconds: Int) -> Engine? {
  if seconds <= 0 { self } else { stepped(try @later(seconds - 1)) }
}

fn stepped(engine: Engine) -> Engine? {
  var next = engine
  next.step()
  next
}

fn Engine.gauge(self) -> Percent {
  if @controls.gauge_cocks == 0 { @trapped } else { @boiler.gauge(@gradient) }
}

pub fn Engine.true_level_mm(self) -> TrueLevel { @level_on(@gradient) }

// What the true level would be on a gradient, with the water that's in the boiler now.
pub fn Engine.level_on(self, gradient: Gradient) -> TrueLevel {
  level.over_firebox(@boiler.water.boiler, gradient)
}

pub fn Engine.is_water_low(self) -> Bool { level.is_low(@boiler.water.boiler, @gradient) }

pub fn Engine.is_priming(self) -> Bool { level.is_priming(@boiler.water.boiler) }

pub fn Engine.readings(self) -> Readings {
  var patches = [PatchReading { fresh_g: 0, burning_g: 0 }; patch_count]
  for at, patch in @fire.patches {
    patches[at] = PatchReading { fresh_g: patch.fresh, burning_g: patch.burning }
  }

  Readings {
    second: @second,
    pressure_kpa: @boiler.pressure(),
    is_safety_valve_open: @boiler.is_valve_open,
    smoke_percent: @fire.smoke,
    speed_mm_per_s: @train.speed_mm_per_s(),
    distance_mm: @train.distance_mm,
    gauge_percent: @gauge(),
    true_level_mm: @true_level_mm(),
    is_water_low: @is_water_low(),
    is_priming: @is_priming(),
    is_plug_melted: @boiler.is_plug_melted(),
    heat_kw: @fire.heat / 1000,
    patches,
    controls: @controls,
    gradient: @gradient,
    coal_g: CoalAccount {
      bunker: @fire.bunker,
      grate: @fire.on_grate(),
      burnt: @fire.burnt,
      smoke: @fire.smoked,
    },
    water_g: @boiler.water,
  }
}
