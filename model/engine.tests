fn with_depth(depth: level.Depth) -> Engine {
  Engine.new(
    Fire.new(1_000_000, 20_000),
    Boiler.new(1550, 1400, depth, 9_000_000),
    Train.new(230_000),
  )
}

fn Engine.move(edit self, control: Control, percent: Percent) {
  @apply(:move(Movement { control, percent }))
}

fn Engine.after(edit self, seconds: Int) -> Readings {
  for _ in 0..seconds { @step() }
  @readings()
}

test "each control moves alone" {
  moved = each(Control.all)
  var engine = with_depth(150)
  engine.move(moved, 42)
  for control in Control.all {
    expect engine.controls.at(control)
      == if control == moved { 42 } else { Controls {}.at(control) }
  }
}

test "the exhaust draws the fire, and the train gets under way" {
  var standing = with_depth(150), working = with_depth(150)
  working.move(:regulator, 60)
  working.move(:cutoff, 40)
  (still, moving) = (standing.after(90), working.after(90))
  expect still.distance_mm == 0 and still.water_g.cylinders == 0
  expect moving.speed_mm_per_s > 10_000 and moving.heat_kw > 4 * still.heat_kw
}

test "the blower spends a little steam to raise more" {
  var quiet = with_depth(150), blown = with_depth(150)
  blown.move(:blower, 50)
  expect blown.after(90).pressure_kpa > quiet.after(90).pressure_kpa + 50
  expect 2000 < blown.readings().water_g.blower < 3000
}

test "going over the summit brings the warning at once" {
  var engine = with_depth(90)
  engine.apply(:gradient(20))
  expect engine.readings().gauge_percent == 62 and not engine.readings().is_water_low
  engine.apply(:gradient(-20))
  expect engine.readings().gauge_percent == 2 and engine.readings().is_water_low
}

test "shut cocks freeze the gauge, but not the warning" {
  var engine = with_depth(125)
  engine.move(:gauge_cocks, 0)
  engine.apply(:gradient(-30))
  engine.move(:brake, 100)
  frozen = engine.after(5)
  expect frozen.gauge_percent == 50 and frozen.is_water_low and frozen.true_level_mm == 35

  engine.move(:gauge_cocks, 100)
  expect engine.readings().gauge_percent == 5
}

test "an overfull boiler primes, and pulls worse" {
  var usual = with_depth(150), brimming = with_depth(300)
  usual.move(:regulator, 50)
  brimming.move(:regulator, 50)
  expect brimming.after(10).speed_mm_per_s < usual.after(10).speed_mm_per_s * 6 / 10
  expect brimming.readings().is_priming and not usual.readings().is_priming
}

test "priming costs just half the pull" {
  var brimming = with_depth(251), train = Train.new(230_000)
  brimming.move(:regulator, 100)
  train.step(train.work(1400, 100, 75).pull_newtons / 2, 0, 0)
  expect brimming.after(1).speed_mm_per_s == train.speed_mm_per_s() > 100
}

test "the smoke and heat that are read are the fire's" {
  var engine = with_depth(150)
  engine.move(:blower, 50)
  for patch in 0..patch_count { engine.apply(:shovel(Shovelful { patch, grams: 20_000 })) }
  now = engine.after(60)
  expect now.smoke_percent == engine.fire.smoke > 0
  expect now.heat_kw == engine.fire.heat / 1000 > 100
}

test "a melted plug stops the fire" {
  var engine = with_depth(0)
  engine.apply(:gradient(-5))
  (melted, later) = (engine.after(20), engine.after(60))
  expect melted.is_plug_melted and later.heat_kw == 0 and later.coal_g == melted.coal_g
}
