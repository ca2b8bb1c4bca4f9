// An injector that cooled the boiler: what its remedy allows for, and its two excuses.

import /firing { Run, Setup }
import ./debriefs { causes_of, line_about, lines_of, only_finding, only_link }
import ./runs { climbing, moved }

test "an injector that's left on under load is blamed for the steam" {
  var run = climbing(Setup { each_patch_g: 22_000, pressure_kpa: 1400 })
  run.advance(30)
  run.move(:injector, 100)
  run.advance(240)
  link = only_finding(run, :steam).links[0]
  expect link.cause == :water_under_load and link.deed == moved(30, :injector, 100)
}

test "an injector that's left on in the station is blamed" {
  var run = Run.new(Setup {})
  run.move(:injector, 100)
  run.advance(240)
  run.move(:injector, 0)
  run.move(:cutoff, 35)
  run.move(:regulator, 30)
  run.advance(240)
  expect run.shortages().map(s => (s.worst.pressure_kpa, s.worst.second)) == [(1016, 270)]
  expect lines_of(only_finding(run, :steam)) == [
    "From 0:25 to 3:59, the injector cooled a boiler that needed its heat (injector to 100% at 0:00). Feeding only while there was steam to spare would have left 369 kPa more.",
  ]
}

// ---- What the remedy allows for ----

test "a link says so if its gain allows for leaving the injector on at a low level" {
  var run = Run.new(Setup {})
  run.move(:door, 15)
  run.move(:cutoff, 35)
  run.move(:regulator, 100)
  run.move(:injector, 100)
  run.set_gradient(10)
  for shovelful in 0..90 {
    run.shovel(shovelful % 12, 5000)
    run.advance(10)
  }

  expect run.shortages().map(shortage => shortage.worst.pressure_kpa) == [829]
  expect lines_of(only_finding(run, :steam)) == [
    "From 0:21 to 14:58, the injector cooled a boiler that needed its heat (injector to 100% at 0:00). Feeding only while there was steam to spare would have left 108 kPa more. That allows for leaving the injector on whenever the level was 100 mm or less.",
  ]
}

test "a link says so if its gain allows for filling the boiler beforehand" {
  var run = climbing(Setup { each_patch_g: 22_000, pressure_kpa: 1550 })
  run.advance(120)
  run.move(:injector, 100)
  run.advance(240)
  expect line_about(run, :water_under_load)
    .ends_with(" kPa more. That allows for filling the boiler beforehand.")
}

test "the injector's link may allow both for feed at a low level and for filling beforehand" {
  var run = Run.new(Setup {})
  run.move(:door, 15)
  run.move(:blower, 100)
  for shovelful in 0..90 {
    if shovelful == 12 {
      run.move(:blower, 0)
      run.move(:cutoff, 35)
      run.move(:regulator, 100)
      run.move(:injector, 100)
      run.set_gradient(10)
    }

    run.shovel(shovelful % 12, 5000)
    run.advance(10)
  }

  expect lines_of(only_finding(run, :steam)) == [
    "From 3:13 to 14:58, the injector cooled a boiler that needed its heat (injector to 100% at 2:00). Feeding only while there was steam to spare would have left 37 kPa more. That allows for leaving the injector on whenever the level was 100 mm or less. That allows for filling the boiler beforehand.",
  ]
}

test "the injector's gain doesn't come from filling the boiler until it primes" {
  var run = Run.new(Setup { pressure_kpa: 1550, each_patch_g: 22_000 })
  run.move(:door, 15)
  run.move(:blower, 100)
  run.advance(300)

  // There's room for this, but not for filling the boiler in the first five minutes as well.
  run.move(:injector, 100)
  run.advance(300)
  run.move(:blower, 0)
  run.move(:regulator, 100)
  run.move(:cutoff, 40)
  run.set_gradient(10)

  var careful = copy run
  run.advance(120)
  for _ in 0..120 {
    careful.move(:injector, if careful.readings().pressure_kpa < 1395 { 0 } else { 100 })
    careful.advance(1)
  }

  gain = careful.readings().pressure_kpa - run.readings().pressure_kpa
  link = only_link(run, :water_under_load)
  expect link.gain == gain and not link.needs_earlier_feed
}

// ---- Water that was needed ----

test "the injector isn't blamed if its water was needed over the summit" {
  for (gradient, is_blamed) in [(0, true), (-30, false)] {
    var run = climbing(Setup { each_patch_g: 22_000, pressure_kpa: 1400, train_kg: 150_000 })
    run.move(:injector, 100)
    run.advance(240)
    run.set_gradient(gradient)
    run.advance(10)
    expect causes_of(run, :water).is_empty()
    expect causes_of(run, :steam).has(:water_under_load) == is_blamed
  }
}

fn go_over_the_summit(edit run: Run) {
  run.set_gradient(-38)
  run.move(:regulator, 0)
  run.move(:injector, 0)
  run.advance(30)
}

test "the injector isn't blamed if the water was low anyway, and less would melt the plug" {
  setup = Setup { each_patch_g: 22_000, pressure_kpa: 1400, level_mm: 70, train_kg: 150_000 }
  var run = climbing(setup), thrifty = climbing(setup)
  run.move(:injector, 100)
  run.advance(240)
  for _ in 0..240 {
    thrifty.move(:injector, if thrifty.readings().true_level_mm > 100 { 0 } else { 100 })
    thrifty.advance(1)
  }

  go_over_the_summit(edit run)
  go_over_the_summit(edit thrifty)
  expect run.readings().is_water_low and not run.readings().is_plug_melted
  expect thrifty.readings().is_plug_melted
  expect run.shortages()[0].supply == :steam
  expect not causes_of(run, :steam).has(:water_under_load)
}

test "the injector's water counts as needed for five minutes after the shortage, and no longer" {
  for (seconds, is_blamed) in [(299, false), (300, true)] {
    var run = climbing(Setup { each_patch_g: 22_000, pressure_kpa: 1400, train_kg: 150_000 })
    run.move(:injector, 100)
    run.advance(240)
    run.move(:regulator, 0)
    run.move(:injector, 0)
    run.move(:damper, 0)
    run.advance(seconds)
    run.set_gradient(-30)
    run.advance(10)
    expect run.shortages().map(s => (s.supply, s.last.second)) == [(:steam, 240)]
    expect causes_of(run, :steam).has(:water_under_load) == is_blamed
  }
}

// ---- Feed that cost next to nothing ----

// Two minutes up a hill with the damper shut, after a wait in which the boiler wasn't filled.
fn climbing_unfilled() -> Run {
  var run = Run.new(Setup { pressure_kpa: 1550, level_mm: 130 })
  run.move(:door, 15)
  run.move(:blower, 100)
  run.advance(420)
  run.move(:blower, 0)
  run.move(:damper, 0)
  run.move(:regulator, 100)
  run.move(:cutoff, 40)
  run.set_gradient(10)
  run.advance(120)
  run
}

test "a second's feed isn't blamed for all that a fuller boiler would have given" {
  var run = climbing_unfilled()
  var without = copy run
  without.advance(181)
  run.move(:injector, 100)
  run.advance(1)
  run.move(:injector, 0)
  run.advance(180)
  expect without.readings().pressure_kpa - run.readings().pressure_kpa <= 1
  expect causes_of(run, :steam).has(:damper_shut)
  expect not causes_of(run, :steam).has(:water_under_load)
}

test "two short feeds are blamed together, if the second alone costs too little to be named" {
  (pause, stretch_count, gain) = each((30, 1, 60), (90, 2, 52))
  var run = climbing_unfilled()
  for seconds in [pause, 60] {
    run.move(:injector, 100)
    run.advance(8)
    run.move(:injector, 0)
    run.advance(seconds)
  }

  link = only_link(run, :water_under_load)
  expect (link.from_second, link.to_second, link.gain) == (540, 555 + pause, gain)
  expect link.stretch_count == stretch_count and link.needs_earlier_feed
}
