const idle = Demand { cylinders: 0, blower: 0, injector: 0 }

fn in_steam(pressure: Kilopascals) -> Boiler {
  require pressure <= 1550

  Boiler.new(1550, pressure, 150, 9_000_000)
}

fn Boiler.run_for(edit self, seconds: Int, heat: Watts, demand: Demand) {
  for _ in 0..seconds { @step(heat, demand, 0) }
}

test "a megawatt raises about a kilopascal a second" {
  var boiler = in_steam(1400)
  boiler.run_for(60, 1_100_000, idle)
  expect 1450 < boiler.pressure() < 1470
}

test "the cylinders spend pressure and water" {
  var boiler = in_steam(1400)
  boiler.run_for(60, 0, Demand { ..idle, cylinders: 2000 })
  expect 1150 < boiler.pressure() < 1200
  expect boiler.water.cylinders == 120_000 and boiler.water.boiler == 5_880_000
}

test "the injector trades pressure for water" {
  var boiler = in_steam(1400)
  boiler.run_for(60, 0, Demand { ..idle, injector: 100 })
  expect 1250 < boiler.pressure() < 1280
  expect boiler.water.tank == 8_820_000 and boiler.water.boiler == 6_180_000
}

test "the injector needs steam, water in the tank and room in the boiler" {
  for (start, fed) in [
    (in_steam(299), 0),
    (Boiler.new(1550, 1400, 150, 4321), 4321),
    (Boiler.new(1550, 1400, 349, 9_000_000), 8000),
  ] {
    var boiler = copy start
    boiler.run_for(60, 0, Demand { ..idle, injector: 100 })
    expect boiler.water.boiler == start.water.boiler + fed
  }
}

test "the injector picks up at 300 kPa" {
  var boiler = in_steam(300)
  boiler.run_for(1, 0, Demand { ..idle, injector: 100 })
  expect boiler.water.tank == 8_997_000
}

test "the safety valve opens just above its setting, and shuts a little below" {
  var boiler = in_steam(1540)
  while boiler.pressure() <= 1550 {
    expect not boiler.is_valve_open and boiler.water.safety_valve == 0
    boiler.step(500_000, idle, 0)
  }

  expect boiler.is_valve_open and boiler.pressure() == 1551
  while boiler.is_valve_open { boiler.step(500_000, idle, 0) }
  expect 1518 <= boiler.pressure() <= 1520
  expect boiler.water.safety_valve == 6_000_000 - boiler.water.boiler > 0
}

test "the safety valve holds the fiercest fire" {
  setting = each(800, 1550, 1800)
  var boiler = Boiler.new(setting, setting, 150, 9_000_000)
  for _ in 0..200 {
    boiler.step(10_000_000, idle, 0)
    expect boiler.pressure() <= setting + 50
  }
}

test "a boiler without a fire goes cold, and gives no steam" {
  var boiler = in_steam(100)
  boiler.run_for(600, 0, Demand { ..idle, cylinders: 2000 })
  left = boiler.water.boiler
  boiler.run_for(600, 0, Demand { ..idle, cylinders: 2000 })
  expect boiler.pressure() == 0 and boiler.water.boiler == left
}

test "the gauge reads high while steam is drawn, and drops when it's shut off" {
  var boiler = in_steam(1400)
  boiler.run_for(1, 0, Demand { ..idle, cylinders: 2000 })
  expect boiler.gauge(0) == 72
  boiler.run_for(1, 0, idle)
  expect boiler.gauge(0) == 62
}

test "the plug stands a moment bare, but not twenty seconds" {
  var boiler = Boiler.new(1550, 1400, 50, 9_000_000)
  for _ in 0..19 { boiler.step(1_000_000, idle, -20) }
  boiler.step(1_000_000, idle, 0)
  for _ in 0..19 { boiler.step(1_000_000, idle, -20) }
  expect not boiler.is_plug_melted()

  boiler.step(1_000_000, idle, -20)
  expect boiler.is_plug_melted()

  // Covering it again mends nothing, and the steam is lost.
  boiler.run_for(3600, 5_000_000, idle)
  expect boiler.is_plug_melted() and boiler.pressure() < 100
  expect boiler.water.melted_plug == 5_200_000 - boiler.water.boiler > 500_000
}

test "the plug is safe while the firebox is just covered" {
  var boiler = Boiler.new(1550, 1400, 0, 9_000_000)
  boiler.run_for(60, 0, idle)
  expect not boiler.is_plug_melted()
}
