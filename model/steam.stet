// The pressure of steam over water at a given temperature.

must only panic explicitly

import ./units { Kilopascals }

// Temperatures are in millionths of a degree Celsius, since a second changes one very little.
pub const degree = 1_000_000
pub const outdoors = 15 * degree
pub const boiling = 100 * degree
pub const hottest = 220 * degree

pub type Temperature = Int where outdoors <= it <= hottest

// From a steam table, at every ten degrees from boiling.
const pressures: [Kilopascals; 14] = [
  0, 42, 97, 169, 260, 375, 517, 691, 902, 1154, 1454, 1807, 2219, 2219,
]

pub fn pressure_at(temperature: Temperature) -> Kilopascals {
  if temperature <= boiling { return 0 }

  span = 10 * degree
  row = (temperature - boiling) / span
  beyond = (temperature - boiling) % span
  pressures[row] + (pressures[row + 1] - pressures[row]) * beyond / span
}

// Pressure never falls as the water warms, and never jumps.
pub proof fn pressure_follows(before: Temperature, after: Temperature) {
  claim if after <= before { pressure_at(after) <= pressure_at(before) }
  claim if after <= before + 600_000 { pressure_at(after) <= pressure_at(before) + 26 }
}

// The hottest water whose steam is at no more than this pressure.
pub fn temperature_at(pressure: Kilopascals) -> Temperature {
  claim pressure_at(result) == min(pressure, 2219)

  var low: Temperature = boiling, high = hottest + 1
  while high - low > 1 {
    invariant pressure_at(low) <= pressure and low < high <= hottest + 1
    invariant high > hottest or pressure_at(high) > pressure

    middle = (low + high) / 2
    if pressure_at(middle) <= pressure { low = middle } else { high = middle }
  }

  low
}

expect pressure_at(outdoors) == 0
expect pressure_at(200 * degree) == 1454

// A finer table gives 1,297 kPa.
expect pressure_at(195 * degree) == 1304

test "each pressure has its temperature" {
  for pressure in 0..=2219 { expect pressure_at(temperature_at(pressure)) == pressure }
}
