import ../firing { Run, Setup }
import ../model/engine { Control, Movement, Shovelful }

// An engine with a good fire, climbing about as hard as that fire can keep up with.
fn climbing(setup: Setup = Setup { each_patch_g: 22_000, level_mm: 70 }) -> Run {
  var run = Run.new(setup)
  run.set_gradient(18)
  run.move(:cutoff, 32)
  run.move(:regulator, 100)
  run.move(:door, 15)
  run.move(:injector, 60)
  run
}

// Lets time pass, with just enough feed to keep the warning off.
fn feed_for(edit run: Run, seconds: Int) {
  for _ in 0..seconds {
    run.move(:injector, if run.readings().true_level_mm < 80 { 100 } else { 0 })
    run.advance(1)
  }
}

// Fires a shovelful every so many seconds, going round the first few patches.
fn fire_for(edit run: Run, seconds: Int, every_seconds: Int = 15, patches: Int = 12) {
  for _ in 0..seconds / every_seconds {
    run.shovel(run.readings().second / every_seconds % patches, 5000)
    feed_for(edit run, every_seconds)
  }
}

fn main_link(run: Run, supply: Supply) -> Link {
  finding = run.debrief().first_where(f => f.shortage.supply == supply) else panic("none short")
  finding.links.first() else panic("no link")
}

fn moved(second: Size, control: Control, percent: Int) -> Deed {
  Deed { second, action: :move(Movement { control, percent }) }
}

test "steady firing leaves nothing to explain" {
  var run = climbing()
  fire_for(edit run, 780)
  expect run.debrief().is_empty()
}

test "a shortage is traced to the last shovelful before a long gap" {
  var run = climbing()
  fire_for(edit run, 60)
  feed_for(edit run, 720)

  link = main_link(run, :steam)
  expect link.cause == :late_coal and link.to_second > 700
  expect link.deed == Deed { second: 45, action: :shovel(Shovelful { patch: 3, grams: 5000 }) }
}

test "enough coal in the wrong place is uneven firing" {
  var run = climbing()
  fire_for(edit run, 840, patches: 6)
  link = main_link(run, :steam)
  expect link.cause == :uneven_coal and link.deed?.second == link.from_second
}

test "heaping coal on chokes the fire" {
  var run = climbing()
  fire_for(edit run, 600, every_seconds: 1)
  expect main_link(run, :steam).cause == :too_much_coal
}

test "a shut damper is traced to its movement" {
  var run = climbing()
  fire_for(edit run, 120)
  run.move(:damper, 5)
  fire_for(edit run, 480)
  link = main_link(run, :steam)
  expect link.cause == :damper_shut and link.deed == moved(120, :damper, 5)
}

test "the gain is what a second crew gets by really shutting the door" {
  var careless = climbing(), careful = climbing()
  careless.move(:door, 100)
  careful.move(:door, 100)
  careless.advance(10)
  careful.advance(10)
  careful.move(:door, 25)
  careless.advance(400)

  finding = careless.debrief()[0]
  careful.advance(finding.shortage.worst.second - 10)
  link = finding.links.first_where(link => link.cause == :door_left_open) else panic("no link")
  expect link.gain == careful.readings().pressure_kpa - finding.shortage.worst.pressure_kpa
  expect link.from_second == 10 and link.deed == moved(0, :door, 100)
}

test "a door that's only opened to fire isn't blamed" {
  var run = climbing(Setup { each_patch_g: 5000, level_mm: 240 })
  run.move(:injector, 0)
  for patch in 0..12 {
    run.move(:door, 100)
    run.advance(4)
    run.shovel(patch, 2000)
    run.advance(4)
    run.move(:door, 0)
    run.advance(30)
  }

  expect run.debrief().map(finding => finding.links.map(link => link.cause)) == [[:late_coal]]
}

test "a thin fire isn't blamed on the crew when the bunker is empty" {
  var run = climbing(Setup { each_patch_g: 5000, bunker_g: 0 })
  run.move(:injector, 0)
  run.advance(300)
  expect run.debrief().map(finding => finding.links.size) == [0]
}

fn causes_of(run: Run, supply: Supply) -> List<Cause> {
  findings = run.debrief().filter(finding => finding.shortage.supply == supply)
  findings.flat_map(finding => finding.links.map(link => link.cause))
}

test "an injector that's left on under load is blamed for the steam" {
  var run = climbing(Setup { each_patch_g: 22_000, pressure_kpa: 1400 })
  run.advance(30)
  run.move(:injector, 100)
  run.advance(240)
  link = main_link(run, :steam)
  expect link.cause == :water_under_load and link.deed == moved(0, :injector, 60)
}

test "but not if that water was needed over the summit" {
  for (gradient, is_blamed) in [(0, true), (-30, false)] {
    var run = climbing(Setup { each_patch_g: 22_000, pressure_kpa: 1400, train_kg: 150_000 })
    run.move(:injector, 100)
    run.advance(240)
    run.set_gradient(gradient)
    run.advance(10)
    expect causes_of(run, :water).is_empty()
    expect causes_of(run, :steam).has(:water_under_load) == is_blamed
  }
}

test "a long cutoff at speed is put down to the driver" {
  var run = climbing()
  fire_for(edit run, 240)
  run.move(:cutoff, 75)
  fire_for(edit run, 120)
  link = main_link(run, :steam)
  expect link.cause == :long_cutoff and link.deed == moved(240, :cutoff, 75)
}

test "low water is traced to turning the injector off" {
  var run = climbing(Setup { each_patch_g: 22_000 })
  run.advance(60)
  run.move(:injector, 0)
  run.advance(600)
  link = main_link(run, :water)
  expect link.cause == :late_water and link.deed == moved(60, :injector, 0)
}

test "water that went through the safety valve is traced to the blower" {
  var run = Run.new(Setup { level_mm: 100, tank_g: 0 })
  run.advance(30)
  run.move(:blower, 100)
  run.advance(600)
  link = main_link(run, :water)
  expect link.cause == :blowing_off and link.deed == moved(30, :blower, 100)
}

test "a summit is blamed for just what the gradient took" {
  var run = Run.new(Setup { level_mm: 105, each_patch_g: 0 })
  run.advance(30)
  run.set_gradient(-20)
  run.advance(5)
  link = main_link(run, :water)
  expect link.cause == :downhill and link.gain == 60
  expect link.deed == Deed { second: 30, action: :gradient(-20) }
}

test "a thin fire is blamed even if a better one would have needed more water" {
  var run = climbing(Setup { each_patch_g: 9000, level_mm: 60, train_kg: 170_000 })
  feed_for(edit run, 840)
  link = main_link(run, :steam)
  expect link.cause == :late_coal and link.gain > 200
}
