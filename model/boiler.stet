// The boiler: its water, its pressure, its safety valve and its fusible plug.

must only panic explicitly

import ./level { full_g }
import ./steam { Temperature, degree, outdoors }
import ./units { BlowerFlow, Gradient, Kilopascals, Percent, SteamFlow, Water, Watts }

// Fifty tonnes is more than any tender holds.
pub type TankWater = Int where 0 <= it <= 50_000_000
pub type SetPressure = Int where 800 <= it <= 1800

// The valve pops open, and stays open until the pressure is this far below its setting.
const blowdown_kpa = 30

// The injector is worked by steam, and won't pick up below this pressure.
pub const injector_kpa = 300

const joules_per_gram_of_steam = 2000

// The plug in the firebox's roof melts once it has been bare for this long. Steam then blows down
// on the fire, and no more heat reaches the water.
const melting_seconds = 20

// The safety valve is sized for a fire under at least this much water. The plug melts before
// there's less.
const least_water_to_heat = 3_000_000

// Grams in one second.
type Flow = Int where 0 <= it <= 100_000

// What is asked of the boiler in one second.
pub data Demand { cylinders: SteamFlow, blower: BlowerFlow, injector: Percent }

// Where the water is, in grams. Steam counts as water.
pub data WaterAccount {
  tank: Water,
  boiler: Water,
  cylinders: Water = 0,
  blower: Water = 0,
  safety_valve: Water = 0,
  melted_plug: Water = 0,
}

pub spec fn WaterAccount.total(self) -> Int {
  @tank + @boiler + @cylinders + @blower + @safety_valve + @melted_plug
}

pub type Boiler {
  pub readonly loaded: Water,
  pub readonly water: WaterAccount,
  pub readonly set_pressure: SetPressure,
  pub readonly is_valve_open: Bool = false,
  pub readonly seconds_bare: Int = 0,
  temperature: Temperature,

  // The steam that left in the last second. Its bubbles lift the water in the gauge.
  boiling: Flow = 0,
} where 0 <= seconds_bare <= melting_seconds
  // **Water.** Every gram is somewhere.
  claim @water.total() == @loaded
  // **Safety valve.**
  claim if @pressure() > @set_pressure { @is_valve_open }
  // **No runaway.**
  claim steam.pressure_at(@temperature) <= @set_pressure + 50
  // The steepest climb covers the firebox with 4 tonnes, and a second takes under 50 kg of that.
  claim @is_plug_melted() or @water.boiler >= 4_000_000 - 50_000 * @seconds_bare

pub fn Boiler.new(
  set_pressure: SetPressure,
  pressure: Kilopascals,
  depth: level.Depth,
  tank: TankWater,
) -> Boiler {
  proved require pressure <= set_pressure

  boiler = level.grams_at(depth)
  Boiler {
    loaded: tank + boiler,
    water: WaterAccount { tank, boiler },
    set_pressure,
    temperature: steam.temperature_at(pressure),
  }
}

pub fn Boiler.pressure(self) -> Kilopascals {
  if @water.boiler == 0 { 0 } else { steam.pressure_at(@temperature) }
}

// Of the set pressure, rounded down.
pub fn Boiler.pressure_percent(self) -> Int { 100 * @pressure() / @set_pressure }

pub fn Boiler.is_plug_melted(self) -> Bool { @seconds_bare == melting_seconds }

pub fn Boiler.gauge(self, gradient: Gradient) -> Percent {
  level.in_glass(@water.boiler, gradient, froth_mm: @boiling / 100)
}

// The valve lifts further as the pressure rises, until it passes more than any fire can make.
fn Boiler.valve_flow(self) -> Int {
  if @is_valve_open { 1000 + 200 * max(@pressure() - @set_pressure, 0) } else { 0 }
}

fn Boiler.injector_flow(self, injector: Percent) -> Int {
  if @pressure() < injector_kpa { return 0 }
  room = max(full_g - @water.boiler, 0)
  min(30 * injector, min(@water.tank, room))
}

// Takes one second's heat, gives out steam and takes in water.
pub fn Boiler.step(edit self, fire_heat: Watts, demand: Demand, gradient: Gradient) {
  claim @loaded == old @loaded and @set_pressure == old @set_pressure

  // **Safety valve.** Above its setting it's more than open: steam does leave by it.
  claim if (old self).pressure() > @set_pressure { @water.safety_valve > old @water.safety_valve }

  // The account is true to what left: a shut valve passes nothing.
  claim if not old @is_valve_open { @water.safety_valve == old @water.safety_valve }

  // The valve is served first, so nothing else can starve it.
  steam_left = if @pressure() > 0 { @water.boiler } else { 0 }
  valve = min(@valve_flow(), steam_left)
  cylinders = min(demand.cylinders, steam_left - valve)
  blower = min(demand.blower, steam_left - valve - cylinders)
  leak = if @is_plug_melted() {
    min(@pressure(), steam_left - valve - cylinders - blower)
  } else {
    0
  }

  fed = @injector_flow(demand.injector)
  heat = if @is_plug_melted() { 0 } else { fire_heat }

  @boiling = valve + cylinders + blower + leak
  @temperature = warmed(@temperature, @water.boiler, heat, @boiling, fed)

  // A second adds at most 26 kPa, and from 20 kPa over its setting the valve beats any fire.
  proof steam.pressure_follows(old @temperature, @temperature)

  @water = WaterAccount {
    tank: @water.tank - fed,
    boiler: @water.boiler + fed - @boiling,
    cylinders: @water.cylinders + cylinders,
    blower: @water.blower + blower,
    safety_valve: @water.safety_valve + valve,
    melted_plug: @water.melted_plug + leak,
  }

  closes_at = if @is_valve_open { @set_pressure - blowdown_kpa } else { @set_pressure }
  @is_valve_open = steam.pressure_at(@temperature) > closes_at

  if @seconds_bare < melting_seconds {
    @seconds_bare = if level.over_firebox(@water.boiler, gradient) < 0 {
      @seconds_bare + 1
    } else {
      0
    }
  }
}

// The temperature after a second in which some water is boiled away, and some cold water fed in.
fn warmed(temperature: Temperature, water: Water, heat: Watts, boiled: Flow, fed: Flow) -> Int {
  claim if heat <= boiled * joules_per_gram_of_steam { result <= temperature }
  claim if water >= least_water_to_heat { result <= temperature + 600_000 }
  claim result >= outdoors or (boiled > 0 and temperature <= steam.boiling)

  // These are joules for each degree. Water takes 4.3 a gram, and the boiler's steel has its share.
  stored = 5_500_000 + water * 43 / 10
  lost = 500 + fed * 43 / 10

  joules = heat - boiled * joules_per_gram_of_steam - lost * (temperature - outdoors) / degree
  temperature + joules * degree / stored
}
