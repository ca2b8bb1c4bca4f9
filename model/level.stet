// Where the water stands in the boiler. Heights are in millimetres above the firebox's roof.
//
// Water stays level while the boiler tilts about its middle. So on a gradient of 1 in 1,000, the
// depth changes by a millimetre for each metre behind the middle.

must only panic explicitly

import ./units { Gradient, Percent, Water }

// The warning is on when any part of the firebox has less than this over it.
export const low_water_mm = 50

const full_mm = 350
const grams_to_cover_firebox = 4_800_000
const grams_per_mm = 8000
pub const full_g = grams_to_cover_firebox + full_mm * grams_per_mm

// Metres behind the middle of the boiler. The gauge glass is at the back of the firebox.
const firebox_front = 1
const firebox_back = 3

const glass_bottom_mm = 25
const glass_top_mm = 225

// Above this, water is carried into the cylinders with the steam.
const priming_mm = 250

// A depth on level track, from a firebox that's just covered to a full boiler.
pub type Depth = Int where 0 <= it <= full_mm

// A depth on any gradient. The range has room for any amount of water.
pub type TrueLevel = Int where -1000 <= it <= 10_000

pub fn grams_at(depth: Depth) -> Water { grams_to_cover_firebox + depth * grams_per_mm }

fn at_middle(water: Water) -> Int { (water - grams_to_cover_firebox).floor_div(grams_per_mm) }

// The true level: the least depth anywhere over the firebox. It's negative if a part is bare.
pub fn over_firebox(water: Water, gradient: Gradient) -> TrueLevel {
  at_middle(water) + gradient * if gradient > 0 { firebox_front } else { firebox_back }
}

pub fn is_low(water: Water, gradient: Gradient) -> Bool {
  over_firebox(water, gradient) < low_water_mm
}

pub fn is_priming(water: Water) -> Bool { at_middle(water) > priming_mm }

// How much of the glass is filled. It shows nothing of what's above or below it.
pub fn in_glass(water: Water, gradient: Gradient, froth_mm: Size) -> Percent {
  height = at_middle(water) + gradient * firebox_back + froth_mm
  shown = height.clamp(glass_bottom_mm, glass_top_mm) - glass_bottom_mm
  100 * shown / (glass_top_mm - glass_bottom_mm)
}

test over_firebox {
  5_600_000, 0   => 100
  5_600_000, 20  => 120
  5_600_000, -20 => 40
  4_799_999, 0   => -1
}

test is_low {
  5_200_000, 0   => false
  5_199_999, 0   => true
  5_040_000, 20  => false
  5_600_000, -20 => true
}

test in_glass {
  5_800_000, 0, 0   => 50
  5_800_000, 20, 0  => 80
  5_800_000, -20, 0 => 20
  5_800_000, 0, 20  => 60
  4_000_000, 0, 0   => 0
  7_000_000, 0, 0   => 100
}

test "on a hard climb, the glass is nearly half full when the water is already low" {
  expect is_low(grams_at(29), 20) and in_glass(grams_at(29), 20, 20) == 42
}

expect is_priming(grams_at(251)) and not is_priming(grams_at(250))
