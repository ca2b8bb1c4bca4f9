// Drives at a steady boiler pressure until the speed has settled.
fn settled(weight: Weight, pressure: Kilopascals, cutoff: Percent, gradient: Gradient) -> Train {
  var train = Train.new(weight)
  for _ in 0..1200 {
    train.step(train.work(pressure, 100, cutoff).pull_newtons, 0, gradient)
  }

  train
}

// At 12.9 m/s, the slope takes 58.9 kN and drag 8.5 kN, and the cylinders give 67.5 kN.
test "six coaches climb 1 in 50 at the speed where the forces balance" {
  train = settled(230_000, 1550, 34, 20)
  expect 12_800 < train.speed_mm_per_s() < 13_000
  expect 2600 < train.work(1550, 100, 34).steam < 2650
}

test "less pressure, more weight and a steeper hill each slow the train" {
  usual = settled(230_000, 1550, 40, 20).speed_mm_per_s()
  for train in [
    settled(230_000, 1400, 40, 20),
    settled(260_000, 1550, 40, 20),
    settled(230_000, 1550, 40, 22),
  ] {
    expect 0 < train.speed_mm_per_s() < usual - 1000
  }
}

test "a train that can't climb stands still" {
  expect settled(230_000, 700, 75, 20).distance_mm == 0
}

test "a shut regulator passes no steam" (pressure: Kilopascals, cutoff: Percent, train: Train) {
  expect train.work(pressure, 0, cutoff) == Work { steam: 0, pull_newtons: 0 }
}

test "a short cutoff gets more pull from each gram" {
  train = settled(230_000, 1550, 34, 20)
  (short, long) = (train.work(1550, 100, 20), train.work(1550, 100, 70))
  expect short.pull_newtons < long.pull_newtons
  expect short.pull_newtons / short.steam > long.pull_newtons / long.steam
}

test "a train rolls downhill, and the brake stops it on the steepest" {
  var train = Train.new(230_000)
  for _ in 0..60 { train.step(0, 0, -10) }
  expect 4600 < train.speed_mm_per_s() < 4700 and 140_000 < train.distance_mm < 145_000

  for _ in 0..30 { train.step(0, 100, -100) }
  expect train.speed_mm_per_s() == 0
}
