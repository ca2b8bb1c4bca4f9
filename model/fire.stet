// The fire: twelve patches of coal, and the air that's drawn through them.

must only panic explicitly

import ./units { BlowerFlow, Percent, SteamFlow, Watts, max_watts }

// The grate has four rows of three patches. They're numbered from the left of the row by the door.
export const patch_count = 12

// Twenty tonnes is more than any tender holds.
pub const max_coal_g = 20_000_000

pub type PatchNumber = Int where 0 <= it < patch_count
pub type Coal = Int where 0 <= it <= max_coal_g

// Grams of air a second.
type AirFlow = Int where 0 <= it <= 15_000

// How freely a path lets air through. Only the ratios between paths matter.
type PatchOpening = Int where 1 <= it <= 200_001
type BedOpening = Int where 1 <= it <= 200_001 * patch_count

const air_per_gram_of_coke = 11
const air_per_gram_of_gas = 14
const joules_per_gram_burnt = 25_000

// All air leaves by the chimney hot, so air that burns nothing cools the boiler.
const joules_per_gram_of_air = 350

// How long fresh coal takes to catch on a bright fire, and the brickwork to pass on a change.
const catching_seconds = 150
const warming_seconds = 40

// Fresh coal only blocks and chills the fire, until it has caught and become burning coal.
pub type Patch {
  pub readonly fresh: Coal = 0,
  pub readonly burning: Coal,

  // Burning that hasn't yet added up to a whole gram. Without it, a quiet fire would last forever.
  owed_mg: Int = 0,
} where 0 <= owed_mg < 1000

pub fn Patch.grams(self) -> Int { @fresh + @burning }

// A bare patch passes nine times the air of a well covered one, and so robs the others.
fn Patch.opening(self) -> PatchOpening { 1 + 600_000_000 / (3000 + @grams()) }

// The thousandths of its air that a patch can use. Most of it slips through a thin one.
fn Patch.air_use(self) -> Int {
  claim 0 <= result <= 1000

  glow = @burning * @burning
  glow * 1000 / (glow + 9000 * 9000 + @burning * @fresh)
}

// Burns as much as this air allows, and returns the grams.
fn Patch.burn(edit self, air: AirFlow) -> Coal {
  claim @grams() + result == (old self).grams()

  due_mg = @owed_mg + air * @air_use() / air_per_gram_of_coke
  burnt = min(due_mg / 1000, @burning)
  @owed_mg = due_mg % 1000
  @burning -= burnt
  burnt
}

// Some fresh coal catches, from the coal under it and from the glow of the rest of the fire. A
// quarter of that comes off as gas, whose grams are returned.
fn Patch.kindle(edit self, glow: Coal) -> Coal {
  proved require @grams() <= max_coal_g
  claim @grams() + result == (old self).grams()

  bright = 12_000
  caught = (@fresh * min(@burning + glow, bright)).ceil_div(bright * catching_seconds)
  gas = caught / 4
  @fresh -= caught
  @burning += caught - gas
  gas
}

// What draws air through the fire, and the ways in.
pub data Draught {
  // The steam that goes up the chimney from the cylinders, and from the blower.
  exhaust: SteamFlow,
  blower: BlowerFlow,
  damper: Percent,
  door: Percent,
}

data Air { through_grate: AirFlow, through_door: AirFlow }

// The damper and the bed are one path to the chimney. The door is another, which spoils the first.
fn Draught.air(self, bed: BedOpening) -> Air {
  jet = @exhaust + 10 * @blower
  suction = 400 + 14_000 * jet / (jet + 3500)
  damper = 20_000 + 200 * @damper * @damper
  grate = bed * damper / (bed + damper)
  door = 2500 * @door
  all = grate + door + 100_000
  Air { through_grate: suction * grate / all, through_door: suction * door / all }
}

pub type Fire {
  pub readonly loaded: Coal,
  pub readonly bunker: Coal,
  pub readonly patches: [Patch; patch_count],
  pub readonly burnt: Coal = 0,
  pub readonly smoked: Coal = 0,
  pub readonly heat: Watts = 0,

  // How dark the chimney is, from clear to black.
  pub readonly smoke: Percent = 0,
}
  // **Coal.** Every gram is somewhere.
  claim @bunker + @patches.sum(p => p.fresh + p.burning) + @burnt + @smoked == @loaded

// A level fire that has burnt through, with this much on each patch.
pub fn Fire.new(bunker: Coal, each_patch: Coal) -> Fire {
  proved require bunker + patch_count * each_patch <= max_coal_g

  Fire {
    loaded: bunker + patch_count * each_patch,
    bunker,
    patches: [Patch { burning: each_patch }; patch_count],
  }
}

pub fn Fire.on_grate(self) -> Coal { @patches.sum(p => p.fresh + p.burning) }

// The lowest-numbered, on a tie.
pub fn Fire.thinnest_patch(self) -> PatchNumber {
  @patches.find_min_by(patch => patch.grams()) else never
}

pub fn Fire.shovel(edit self, patch: PatchNumber, grams: Coal) {
  proved require grams <= @bunker

  @bunker -= grams
  @patches[patch].fresh += grams
}

// Burns for one second.
pub fn Fire.step(edit self, draught: Draught) {
  claim @loaded == old @loaded and @bunker == old @bunker
  claim @burnt >= old @burnt and @smoked >= old @smoked

  var openings: [PatchOpening; patch_count] = [1; patch_count]
  for at, patch in @patches { openings[at] = patch.opening() }

  bed = openings.sum()
  air = draught.air(bed)
  glow = @patches.sum(p => p.burning) / (4 * patch_count)

  var coke = 0, gas = 0
  for at in 0..patch_count {
    // What has left the patches so far is all in `coke` and `gas`, to be counted below.
    invariant @patches.sum(p => p.fresh + p.burning) + coke + gas == (old self).on_grate()

    coke += @patches[at].burn(air.through_grate * openings[at] / bed)
    gas += @patches[at].kindle(glow)
  }

  // Gas burns above the bed, in air from the door or air that the bed left, which mixes badly.
  left_over = max(air.through_grate - coke * air_per_gram_of_coke, 0)
  flame = min(gas, (air.through_door + left_over / 2) / air_per_gram_of_gas)
  soot = gas - flame
  @burnt += coke + flame
  @smoked += soot

  all_air = air.through_grate + air.through_door
  @smoke = 100 * soot / (soot + 10 + all_air / 60)

  given = (coke + flame) * joules_per_gram_burnt - all_air * joules_per_gram_of_air
  @heat = (@heat * (warming_seconds - 1) + given.clamp(0, max_watts)) / warming_seconds
}

// A second under the steam from a melted plug, in which nothing burns.
pub fn Fire.smother(edit self) { (@heat, @smoke) = (0, 0) }
