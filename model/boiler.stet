// The boiler: its water, its pressure and its safety valve.

must only panic explicitly

import ./steam { Temperature, degree, outdoors }
import ./units { Kilopascals, Percent, SteamFlow, Watts }

// Fifty tonnes is more than any tender holds.
pub type TankWater = Int where 0 <= it <= 50_000_000
pub type Water = Int where 0 <= it <= 60_000_000
pub type SetPressure = Int where 800 <= it <= 1800

// The water's depth over the firebox on level track. At the top of the range, the boiler is full.
pub type StartingLevel = Int where 0 <= it <= full_mm

const full_mm = 350
const grams_to_cover_firebox = 4_800_000
const grams_per_mm = 8000
const full_g = grams_to_cover_firebox + full_mm * grams_per_mm

// The valve pops open, and stays open until the pressure is this far below its setting.
const blowdown_kpa = 30

// The injector is worked by steam, and won't pick up below this pressure.
pub const injector_kpa = 300

const joules_per_gram_of_steam = 2000

// The safety valve is sized for a fire under at least this much water.
const least_water_to_heat = 3_000_000

// Grams in one second.
type Flow = Int where 0 <= it <= 100_000

// What is asked of the boiler in one second.
pub data Demand { cylinders: SteamFlow, blower: SteamFlow, injector: Percent }

// Where the water is, in grams. Steam counts as water.
pub data WaterAccount {
  tank: Water,
  boiler: Water,
  cylinders: Water = 0,
  blower: Water = 0,
  safety_valve: Water = 0,
}

pub spec fn WaterAccount.total(self) -> Int {
  @tank + @boiler + @cylinders + @blower + @safety_valve
}

pub type Boiler {
  pub readonly loaded: Water,
  pub readonly water: WaterAccount,
  pub readonly set_pressure: SetPressure,
  pub readonly is_valve_open: Bool = false,
  temperature: Temperature,
}
  // **Water.** Every gram is somewhere.
  claim @water.total() == @loaded
  // **Safety valve.**
  claim if @pressure() > @set_pressure { @is_valve_open }
  // **No runaway.**
  claim steam.pressure_at(@temperature) <= @set_pressure + 50

pub fn Boiler.new(
  set_pressure: SetPressure,
  pressure: Kilopascals,
  level: StartingLevel,
  tank: TankWater,
) -> Boiler {
  proved require pressure <= set_pressure

  boiler = grams_to_cover_firebox + level * grams_per_mm
  Boiler {
    loaded: tank + boiler,
    water: WaterAccount { tank, boiler },
    set_pressure,
    temperature: steam.temperature_at(pressure),
  }
}

pub fn Boiler.pressure(self) -> Kilopascals {
  if @water.boiler == 0 { 0 } else { steam.pressure_at(@temperature) }
}

// The valve lifts further as the pressure rises, until it passes more than any fire can make.
fn Boiler.valve_flow(self) -> Int {
  if @is_valve_open { 1000 + 200 * max(@pressure() - @set_pressure, 0) } else { 0 }
}

fn Boiler.injector_flow(self, injector: Percent) -> Int {
  if @pressure() < injector_kpa { return 0 }
  room = max(full_g - @water.boiler, 0)
  min(30 * injector, min(@water.tank, room))
}

// Takes one second's heat, gives out steam and takes in water.
pub fn Boiler.step(edit self, heat: Watts, demand: Demand) {
  proved require heat == 0 or @water.boiler >= least_water_to_heat
  claim @loaded == old @loaded and @set_pressure == old @set_pressure

  // The valve is served first, so nothing else can starve it.
  steam_left = if @pressure() > 0 { @water.boiler } else { 0 }
  valve = min(@valve_flow(), steam_left)
  cylinders = min(demand.cylinders, steam_left - valve)
  blower = min(demand.blower, steam_left - valve - cylinders)
  boiled = valve + cylinders + blower
  fed = @injector_flow(demand.injector)

  @temperature = warmed(@temperature, @water.boiler, heat, boiled, fed)
  proof steam.pressure_follows(old @temperature, @temperature)
  @water = WaterAccount {
    tank: @water.tank - fed,
    boiler: @water.boiler + fed - boiled,
    cylinders: @water.cylinders + cylinders,
    blower: @water.blower + blower,
    safety_valve: @water.safety_valve + valve,
  }

  pressure = steam.pressure_at(@temperature)
  closes_at = if @is_valve_open { @set_pressure - blowdown_kpa } else { @set_pressure }
  @is_valve_open = pressure > closes_at
}

// The temperature after a second in which some water is boiled away, and some cold water fed in.
fn warmed(temperature: Temperature, water: Water, heat: Watts, boiled: Flow, fed: Flow) -> Int {
  claim if heat <= boiled * joules_per_gram_of_steam { result <= temperature }
  claim if water >= least_water_to_heat { result <= temperature + 600_000 }
  claim result >= outdoors or (boiled > 0 and temperature <= steam.boiling)

  // These are joules for each degree. Water takes 4.3 a gram, and the boiler's steel has its share.
  stored = 5_500_000 + water * 43 / 10
  lost = 500 + fed * 43 / 10

  joules = heat - boiled * joules_per_gram_of_steam - lost * (temperature - outdoors) / degree
  temperature + joules * degree / stored
}
