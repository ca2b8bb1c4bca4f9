// The quantities that pass between the parts of the engine. One step of the model is one second,
// so a flow in grams a second is also the grams that move in a step.

// How far a valve or a door is open, or how much of a scale is filled.
pub type Percent = Int where 0 <= it <= 100

// Grams of steam a second. The top of the range is more than the regulator can pass.
pub type SteamFlow = Int where 0 <= it <= 30_000
pub type BlowerFlow = Int where 0 <= it <= 100

// The most heat that the firebox plates and the tubes can pass to the water.
pub const max_watts = 10_000_000

pub type Watts = Int where 0 <= it <= max_watts

// Pressure above the atmosphere's, in kilopascals.
pub type Kilopascals = Int where 0 <= it <= 2300

// Metres of rise in a kilometre ahead of the chimney, so 20 is a climb of 1 in 50. No railway is
// steeper than this range without a rack.
pub type Gradient = Int where -100 <= it <= 100

// Grams of water, up to a full tank and a full boiler.
pub type Water = Int where 0 <= it <= 60_000_000
