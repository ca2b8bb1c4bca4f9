const working = Draught { exhaust: 2000, blower: 0, damper: 100, door: 0 }
const standing = Draught { ..working, exhaust: 0 }

fn Fire.burn_for(edit self, seconds: Int, draught: Draught) {
  for _ in 0..seconds { @step(draught) }
}

// Keeps every patch at its depth for twenty minutes, apart from the first few, which get nothing.
fn kept_up(depth: Coal, draught: Draught, neglected: Int = 0) -> Fire {
  require 5_000_000 + patch_count * depth <= max_coal_g

  var fire = Fire.new(5_000_000, depth)
  for _ in 0..1200 {
    fire.step(draught)
    for at in neglected..patch_count { fire.shovel(at, depth - fire.patches[at].grams()) }
  }

  fire
}

test "a shovelful goes from the bunker to its own patch" {
  var fire = Fire.new(100_000, 10_000)
  fire.shovel(7, 4321)
  expect fire.bunker == 95_679 and fire.on_grate() == 124_321
  expect fire.patches[7].fresh == 4321 and fire.patches[7].burning == 10_000
}

test "a good fire makes about as much heat as a hard climb takes" {
  expect 5_500_000 < kept_up(25_000, working).heat < 6_000_000
}

test "a thin fire and a choked one both make less heat" {
  expect kept_up(each(8000, 120_000), working).heat < 4_000_000
}

test "a neglected patch burns into a hole, which costs a tenth of the heat" {
  expect kept_up(20_000, working, neglected: 1).heat < kept_up(20_000, working).heat * 9 / 10
}

test "an open door and a shut damper each cost heat" {
  draught = each(Draught { ..working, door: 100 }, Draught { ..working, damper: 0 })
  expect kept_up(25_000, draught).heat < 4_000_000
}

test "a door that's ajar clears the smoke of a thick fire" {
  expect kept_up(30_000, working).smoke > 30
  expect kept_up(30_000, Draught { ..working, door: 20 }).smoke < 5
}

test "fresh coal chills the fire first, and pays minutes later" {
  var left = Fire.new(1_000_000, 12_000)
  left.burn_for(120, working)

  var fed = copy left
  for at in 0..patch_count { fed.shovel(at, 8000) }
  fed.burn_for(10, working)
  left.burn_for(10, working)
  expect fed.burnt - left.burnt < 500

  fed.burn_for(230, working)
  left.burn_for(230, working)
  expect fed.heat > left.heat + 1_500_000
}

test "a standing fire burns slowly, and the blower wakes it" {
  var quiet = Fire.new(0, 12_000), blown = Fire.new(0, 12_000)
  quiet.burn_for(120, standing)
  blown.burn_for(120, Draught { ..standing, blower: 60 })
  expect 1000 < quiet.burnt < 3000
  expect blown.burnt > 3 * quiet.burnt
}

test "coal doesn't light itself" {
  var fire = Fire.new(50_000, 0)
  fire.shovel(0, 50_000)
  fire.burn_for(60, working)
  expect fire.patches[0].fresh == 50_000 and fire.heat == 0
}

test "every gram is kept under any draught" (steps: List<(PatchNumber, Coal, Draught)>) {
  var fire = Fire.new(19_000_000, 10_000)
  for (patch, grams, draught) in steps {
    fire.shovel(patch, min(grams, fire.bunker))
    fire.burn_for(5, draught)
    expect fire.bunker + fire.on_grate() + fire.burnt + fire.smoked == 19_120_000
  }
}
