import ./helpers { Step, take_step }

test "a run begins as it was set up" {
  now = Run.new(usual_setup()).readings()
  expect now.second == 0 and now.pressure_kpa == 1450 and now.true_level_mm == 150
  expect now.coal_g.bunker == 3_000_000 and now.coal_g.grate == 144_000
  expect now.water_g.tank == 9_000_000 and now.water_g.boiler == 6_000_000
}

test "a run begins with the damper and the gauge's cocks open, in full gear, and all else shut" {
  expect Run.new(usual_setup()).readings().controls == Controls {
    regulator: 0,
    cutoff: 75,
    brake: 0,
    damper: 100,
    blower: 0,
    injector: 0,
    door: 0,
    gauge_cocks: 100,
  }
}

test "a setup is refused for the number that's wrong" {
  expect Run.new(Setup { set_pressure_kpa: each(799, 1801) }) fails :bad_set_pressure
  expect Run.new(Setup { pressure_kpa: each(-1, 1551) }) fails :bad_pressure
  expect Run.new(Setup { level_mm: each(-1, 351) }) fails :bad_level
  expect Run.new(Setup { tank_g: each(-1, 50_000_001) }) fails :bad_tank
  expect Run.new(Setup { bunker_g: each(-1, 19_856_001) }) fails :bad_coal
  expect Run.new(Setup { each_patch_g: each(-1, Int.max_value()) }) fails :bad_coal
  expect Run.new(Setup { train_kg: each(-1, 10_000_001) }) fails :bad_weight
}

test "a refused call says why, and changes nothing" {
  var run = Run.new(Setup { bunker_g: 5000 })
  before = run.readings()
  expect run.shovel(0, 5000) fails :door_shut
  expect run.shovel(each(-1, 12), 5000) fails :bad_patch
  expect run.shovel(0, each(0, -1)) fails :empty_shovel
  expect run.shovel(0, 5001) fails :not_enough_coal
  expect run.move(:door, each(-1, 101)) fails :bad_percent
  expect run.set_gradient(each(-101, 101)) fails :bad_gradient
  expect run.set_train_weight(each(-1, 10_000_001)) fails :bad_weight
  expect run.advance(-1) fails :bad_seconds
  expect run.readings() == before
}

test "the last of the coal can be fired" {
  var run = Run.new(Setup { bunker_g: 5000 })
  run.move(:door, 1)
  run.shovel(11, 5000)
  expect run.readings().coal_g.bunker == 0 and run.readings().patches[11].fresh_g == 5000
}

test "adding coaches slows the train" {
  var light = Run.new(Setup {}), heavy = Run.new(Setup {})
  heavy.set_train_weight(530_000)
  light.move(:regulator, 30)
  heavy.move(:regulator, 30)
  light.advance(10)
  heavy.advance(10)
  expect 0 < heavy.readings().speed_mm_per_s < light.readings().speed_mm_per_s * 6 / 10
}

test "the rules hold in the readings, whatever the crew does" (depth: Depth, steps: List<Step>) {
  var run = Run.new(Setup { level_mm: depth, pressure_kpa: 1540 })
  for step in steps {
    take_step(edit run, step)
    now = run.readings()
    (coal, water) = (now.coal_g, now.water_g)
    expect coal.bunker + coal.grate + coal.burnt + coal.smoke == 3_144_000
    expect coal.grate == now.patches.sum(patch => patch.fresh_g + patch.burning_g)

    spent = water.cylinders + water.blower + water.safety_valve + water.melted_plug
    expect water.tank + water.boiler + spent == 13_800_000 + 8000 * depth
    expect now.pressure_kpa <= if now.is_safety_valve_open { 1600 } else { 1550 }

    middle = F64(water.boiler - 4_800_000) / 8000.0
    ends = [middle + F64(now.gradient), middle + 3.0 * F64(now.gradient)]
    expect now.is_water_low == ends.any(mm => mm < 50.0)
  }
}

test "a replay of the history ends where the run is" (steps: List<Step>) {
  var run = Run.new(Setup {})
  for step in steps { take_step(edit run, step) }
  run.advance(1)

  var replay = run.history.replay()
  for _ in 0..run.readings().second { replay.step(run.history) }
  expect replay.engine.readings() == run.readings()
}

test "sending the same settings again adds nothing to the history" {
  var run = Run.new(Setup {})
  for _ in 0..100 {
    run.move(:door, 30)
    run.set_gradient(5)
    run.set_train_weight(230_000)
    run.advance(1)
  }

  expect run.history.deeds.size == 2
}

test "low pressure is only a shortage while the regulator is open" {
  var run = Run.new(Setup { pressure_kpa: 1000 })
  run.advance(30)
  expect run.shortages().is_empty()

  run.move(:regulator, 100)
  run.advance(30)
  expect run.shortages().map(s => (s.supply, s.first.second, s.last.second)) == [(:steam, 31, 60)]
  expect run.shortages()[0].worst.pressure_kpa == run.readings().pressure_kpa < 1000
}

test "water that's low again within a minute is the same shortage" {
  var run = Run.new(Setup { level_mm: 90 })
  for (gradient, seconds) in [(-15, 10), (0, 59), (-20, 10), (0, 60), (-15, 5)] {
    run.set_gradient(gradient)
    run.advance(seconds)
  }

  expect run.shortages().map(s => (s.first.second, s.worst.second, s.last.second))
    == [(1, 70, 79), (140, 140, 144)]
}

test "nothing is found after the plug has melted" {
  var run = Run.new(Setup { level_mm: 10 })
  run.set_gradient(-20)
  run.move(:regulator, 20)
  run.advance(3600)
  expect run.shortages().map(s => (s.supply, s.last.second)) == [(:water, 20)]
}

test "a plug that melts in a long wait is reported, though the warning is off again by its end" {
  var run = Run.new(Setup { level_mm: 0, pressure_kpa: 1550 })
  run.set_gradient(-3)
  run.move(:injector, 100)
  run.advance(600)
  expect run.readings().is_plug_melted and not run.readings().is_water_low
  expect run.shortages().map(s => (s.supply, s.last.second, s.last.is_plug_melted))
    == [(:water, 20, true)]
}

test "only what was really done, and done earlier, is blamed" (steps: List<Step>) {
  var run = Run.new(Setup { pressure_kpa: 1300, level_mm: 80, each_patch_g: 8000 })
  run.move(:regulator, 60)
  run.move(:door, 100)
  for step in steps { take_step(edit run, step) }
  run.advance(60)

  for finding in run.debrief() {
    for link in finding.links {
      expect link.cause.supply == finding.shortage.supply and link.gain >= 10
      expect link.from_second <= link.to_second < finding.shortage.worst.second
      if link.deed is some(deed) {
        expect run.history.deeds.has(deed) and deed.second <= link.from_second
      }
    }
  }
}

test "steam is short just below 85% of the set pressure" {
  for (pressure, count) in [(849, 1), (851, 0)] {
    var run = Run.new(Setup { set_pressure_kpa: 1000, pressure_kpa: pressure })
    run.move(:regulator, 1)
    run.advance(1)
    expect run.shortages().size == count
  }
}

// Eight minutes on the level, and then ten at 1 in 50. The fireman gives 400 kg of coal and 1,080
// kg of water, at a steady rate for twelve minutes from the second that's given.
fn over_the_hill(begins_at: Int) -> Run {
  var run = Run.new(Setup {})
  run.move(:regulator, 30)
  run.move(:cutoff, 35)
  run.move(:door, 20)
  run.move(:blower, 30)
  for second in 0..1080 {
    if second == 480 {
      run.set_gradient(20)
      run.move(:regulator, 100)
    }

    is_working = begins_at <= second < begins_at + 720
    if is_working and (second - begins_at) % 9 == 0 { run.shovel(second / 9 % 12, 5000) }
    run.move(:injector, if is_working { 50 } else { 0 })
    run.advance(1)
  }

  run
}

test "the same coal and water do more good minutes before the hill than on it" {
  (early, late) = (over_the_hill(60), over_the_hill(360))
  expect early.readings().coal_g.bunker == 2_600_000 == late.readings().coal_g.bunker
  expect early.readings().water_g.tank == 7_920_000 == late.readings().water_g.tank

  expect early.shortages().all(shortage => shortage.supply != :steam)
  expect early.readings().distance_mm > late.readings().distance_mm + 3_000_000
  expect late.debrief()[0].links.map(link => link.cause) == [:late_coal, :water_under_load]
}
