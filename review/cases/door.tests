// A door that was left open. Its tests also show how a link's times are chosen.

import /firing { Run, Setup }
import ./debriefs { line_about, lines_of, only_finding, only_link }
import ./runs { begin_the_climb, climbing, moved, onto_the_hill, play }

test "the gain is what a second crew gets by really shutting the door" {
  var careless = climbing(), careful = climbing()
  careless.move(:door, 100)
  careful.move(:door, 100)
  careless.advance(10)
  careful.advance(10)
  careful.move(:door, 25)
  careless.advance(400)

  finding = careless.debrief()[0]
  careful.advance(finding.shortage.worst.second - 10)
  link = finding.links.first_where(link => link.cause == :door_left_open) else panic("no link")
  expect link.gain == careful.readings().pressure_kpa - finding.shortage.worst.pressure_kpa
  expect link.from_second == 10 and link.deed == moved(0, :door, 100)
}

test "a door that's only opened to fire isn't blamed" {
  var run = climbing(Setup { each_patch_g: 5000, level_mm: 240 })
  run.move(:injector, 0)
  for patch in 0..12 {
    run.move(:door, 100)
    run.advance(4)
    run.shovel(patch, 2000)
    run.advance(4)
    run.move(:door, 0)
    run.advance(30)
  }

  expect run.debrief().map(finding => finding.links.map(link => link.cause)) == [[:late_coal]]
}

test "a link may name a movement that closed the door, but not far enough" {
  var run = Run.new(Setup { level_mm: 240, each_patch_g: 22_000 })
  begin_the_climb(edit run, regulator: 30)
  run.advance(60)
  run.move(:door, 100)
  run.advance(60)
  run.move(:door, 60)
  run.advance(1)
  run.move(:regulator, 100)
  run.advance(359)
  expect lines_of(only_finding(run, :steam))[0]
    == "From 2:00 to 7:58, the door stood open (door to 60% at 2:00). Closing it to a crack would have left 169 kPa more."
}

// Onto the hill, with the door wide open between each pair of times.
fn with_door_open(openings: [(Size, Size)], until: Int) -> Run {
  var deeds = onto_the_hill(18)
  for (from, to) in openings {
    deeds.extend([moved(from, :door, 100), moved(to, :door, 15)])
  }

  play(deeds, until)
}

test "a door that's only open on the hill is blamed" {
  link = only_link(with_door_open([(540, 780)], until: 780), :door_left_open)
  expect (link.from_second, link.to_second, link.gain) == (550, 779, 232)
  expect link.deed == moved(540, :door, 100) and link.stretch_count == 1
}

test "a door that's only open in the station leaves nothing short" {
  expect with_door_open([(0, 300)], until: 780).debrief().is_empty()
}

test "a door that was open in the station isn't blamed for the one on the hill" {
  run = with_door_open([(0, 300), (540, 780)], until: 780)
  expect run.shortages().map(s => (s.first.second, s.worst.pressure_kpa)) == [(698, 1204)]

  link = only_link(run, :door_left_open)
  expect (link.from_second, link.to_second, link.gain) == (550, 779, 238)
  expect link.deed == moved(540, :door, 100) and link.stretch_count == 1
  expect not link.needs_more_feed
}

test "two openings that both did harm share a link" {
  link = only_link(with_door_open([(480, 590), (680, 780)], until: 780), :door_left_open)
  expect (link.from_second, link.to_second, link.gain) == (490, 779, 138)
  expect link.deed == moved(480, :door, 100) and link.stretch_count == 2
}

test "a link says how many stretches it covers, if there are several" {
  var run = Run.new(Setup { pressure_kpa: 1550, level_mm: 240, each_patch_g: 22_000 })
  run.move(:door, 15)
  run.move(:blower, 40)
  run.advance(420)
  run.move(:blower, 0)
  run.move(:regulator, 100)
  run.move(:cutoff, 40)
  run.set_gradient(18)
  for (door, seconds) in [(15, 60), (100, 110), (15, 90), (100, 100)] {
    run.move(:door, door)
    run.advance(seconds)
  }

  expect line_about(run, :door_left_open)
    == "In 2 stretches from 8:10 to 12:59, the door stood open (door to 100% at 8:00). Closing it to a crack would have left 138 kPa more."
}

test "small lapses are reported together, without the earlier ones that add nothing" {
  run = with_door_open([(480, 510), (570, 600), (660, 690), (750, 780), (840, 870)], until: 900)
  link = only_link(run, :door_left_open)
  expect (link.from_second, link.to_second, link.gain) == (670, 869, 50)
  expect link.deed == moved(660, :door, 100) and link.stretch_count == 3
}

test "a last opening that came too late to matter isn't blamed with the one that did" {
  run = with_door_open([(720, 840), (943, 955)], until: 955)
  expect run.shortages().map(s => s.worst.second) == [955]

  link = only_link(run, :door_left_open)
  expect (link.from_second, link.to_second, link.stretch_count) == (730, 839, 1)
  expect link.deed == moved(720, :door, 100) and link.gain == 73
}

test "a door that's shut for 40 seconds before the hill isn't blamed for the station" {
  run = with_door_open([(0, 390), (430, 780)], until: 780)
  expect run.shortages().map(s => s.worst.pressure_kpa) == [1184]

  link = only_link(run, :door_left_open)
  expect (link.from_second, link.to_second, link.gain) == (440, 779, 239)
  expect link.deed == moved(430, :door, 100) and link.stretch_count == 1
  expect link.needs_more_feed
}

test "a door that moves more often than there's time to try isn't blamed for the station" {
  doors =
    List.filled_by(780, at => moved(at, :door, if 390 <= at < 430 { 15 } else { 100 - at % 2 }))
  careless = play(onto_the_hill(18) + doors, until: 780)
  link = only_link(careless, :door_left_open)
  expect (link.from_second, link.to_second) == (516, 779) and link.deed == moved(516, :door, 100)

  careful = play(onto_the_hill(18) + doors[..516] + [moved(516, :door, 25)], until: 780)
  expect link.gain == careful.readings().pressure_kpa - careless.readings().pressure_kpa
}

test "an opening before a break of 40 seconds is blamed if it did harm too" {
  link = only_link(with_door_open([(480, 590), (630, 780)], until: 780), :door_left_open)
  expect (link.from_second, link.to_second, link.gain) == (490, 779, 202)
  expect link.deed == moved(480, :door, 100) and link.stretch_count == 1
}
