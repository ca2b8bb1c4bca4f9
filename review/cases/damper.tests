// A damper that starved the fire of air.

import /firing { Run, Setup }
import ./debriefs { causes_of, lines_of, only_finding, only_link }
import ./runs { begin_the_climb, climbing, fire_for, moved, onto_the_hill, play }

test "a shut damper is traced to its movement" {
  var run = climbing()
  fire_for(edit run, 120)
  run.move(:damper, 5)
  fire_for(edit run, 480)
  link = only_finding(run, :steam).links[0]
  expect link.cause == :damper_shut and link.deed == moved(120, :damper, 5)
}

test "a damper that was rightly shut isn't blamed for the one on the hill" {
  gently = [moved(0, :regulator, 15), moved(0, :cutoff, 25), moved(0, :damper, 30)]
  dampers = [moved(240, :damper, 100), moved(540, :damper, 30)]
  run = play(onto_the_hill(10) + gently + dampers, until: 720)
  expect run.shortages().map(s => s.worst.pressure_kpa) == [965]

  link = only_link(run, :damper_shut)
  expect (link.from_second, link.to_second, link.gain) == (540, 719, 158)
  expect link.deed == moved(540, :damper, 30) and link.stretch_count == 1
}

test "a damper that was a little shut isn't blamed for shutting it further" {
  gently = [moved(0, :regulator, 15), moved(0, :cutoff, 25), moved(0, :damper, 65)]
  run = play(onto_the_hill(10) + gently + [moved(450, :damper, 20)], until: 660)
  expect run.shortages().map(s => s.worst.pressure_kpa) == [903]

  link = only_link(run, :damper_shut)
  expect (link.from_second, link.to_second, link.gain) == (450, 659, 299)
  expect link.deed == moved(450, :damper, 20) and link.stretch_count == 1
}

test "a break of exactly a minute ends a stretch" {
  (break_length, stretch_count) = each((59, 1), (60, 2))
  var run = Run.new(Setup { level_mm: 200 })
  run.move(:cutoff, 35)
  run.move(:regulator, 60)
  run.set_gradient(10)
  for (damper, seconds) in [(20, 120), (100, break_length), (20, 180 - break_length)] {
    run.move(:damper, damper)
    run.advance(seconds)
  }

  link = only_link(run, :damper_shut)
  expect (link.from_second, link.to_second, link.stretch_count) == (0, 299, stretch_count)
}

test "a damper that's left shut in the station without steam to spare is blamed" {
  var run = Run.new(Setup { pressure_kpa: 1200, each_patch_g: 25_000 })
  run.move(:door, 15)
  run.move(:cutoff, 35)
  run.move(:blower, 50)
  run.move(:damper, 0)
  run.advance(480)
  run.move(:damper, 100)
  run.move(:regulator, 40)
  run.advance(240)
  expect run.shortages().map(s => (s.worst.pressure_kpa, s.worst.second)) == [(1193, 496)]
  expect lines_of(only_finding(run, :steam)) == [
    "From 0:00 to 7:59, the damper starved the fire of air (damper to 0% at 0:00). Opening it would have left 332 kPa more. More feed would have been needed from 9:20, to keep the level up.",
  ]
}

// Three minutes in the station with the damper at a setting, and then a hard start with it open.
fn leaving_after(damper: Int) -> Run {
  var run = Run.new(Setup { pressure_kpa: 1450, level_mm: 200, each_patch_g: 25_000 })
  run.move(:door, 15)
  run.move(:blower, 50)
  run.move(:damper, damper)
  run.advance(180)
  expect run.readings().pressure_kpa >= 1395

  run.move(:damper, 100)
  run.move(:regulator, 100)
  run.advance(90)
  run
}

test "a damper that's shut in the station with steam to spare is no mistake, though it cost steam" {
  (shut, open) = (leaving_after(damper: 0), leaving_after(damper: 100))
  expect open.readings().pressure_kpa - shut.readings().pressure_kpa >= 25
  expect shut.shortages().map(s => (s.supply, s.worst.second)) == [(:steam, 270)]
  expect not causes_of(shut, :steam).has(:damper_shut)
}

test "a link says from when more feed is needed, if that's after the worst moment" {
  var run = Run.new(Setup { level_mm: 100, each_patch_g: 22_000, train_kg: 120_000 })
  run.move(:door, 15)
  run.move(:cutoff, 35)
  run.move(:regulator, 60)
  run.set_gradient(15)
  run.move(:damper, 10)
  run.advance(180)
  run.set_gradient(-20)
  run.move(:regulator, 0)
  run.move(:brake, 12)

  told = "From 0:00 to 2:59, the damper starved the fire of air (damper to 10% at 0:00). Opening it would have left 384 kPa more."
  expect lines_of(only_finding(run, :steam)) == [told]

  run.advance(300)
  expect lines_of(only_finding(run, :steam))
    == ["{told} More feed would have been needed from 3:00, to keep the level up."]
}

test "the damper's remedy is checked for five minutes after the shortage, and no longer" {
  (falls_at, ending) = each(
    (479, "384 kPa more. More feed would have been needed from 7:59, to keep the level up."),
    (480, "384 kPa more."),
  )

  var run = Run.new(Setup { level_mm: 100, each_patch_g: 22_000, train_kg: 120_000 })
  begin_the_climb(edit run, regulator: 60)
  run.move(:damper, 10)
  run.advance(180)
  run.move(:regulator, 0)
  run.move(:brake, 12)
  run.advance(falls_at - 180)
  run.set_gradient(-20)
  run.advance(540 - falls_at)
  [told] = lines_of(only_finding(run, :steam)) else panic("not just one link")
  expect told.ends_with("Opening it would have left {ending}") and not told.contains("plug")
}
