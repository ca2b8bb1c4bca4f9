import ../firing { Run, Setup, describe_finding }
import ../model/engine { Control, Shovelful }
import ./cases/debriefs { causes_of, line_about, only_finding, only_link }
import ./cases/runs { climbing, feed_for, fire_for, moved, onto_the_hill, play }
import ./history { Deed }

test "steady firing leaves nothing to explain" {
  var run = climbing()
  fire_for(edit run, 780)
  expect run.debrief().is_empty()
}

test "a shortage is traced to the last shovelful before a long gap" {
  var run = climbing()
  fire_for(edit run, 60)
  feed_for(edit run, 720)

  link = only_finding(run, :steam).links[0]
  expect link.cause == :late_coal and link.to_second > 700
  expect link.deed == Deed { second: 45, action: :shovel(Shovelful { patch: 3, grams: 5000 }) }
}

test "enough coal in the wrong place is uneven firing" {
  var run = climbing()
  fire_for(edit run, 840, patches: 6)
  link = only_finding(run, :steam).links[0]
  expect link.cause == :uneven_coal and link.deed?.second == link.from_second
}

test "heaping coal on chokes the fire" {
  var run = climbing()
  fire_for(edit run, 600, every_seconds: 1)
  expect only_finding(run, :steam).links[0].cause == :too_much_coal
}

test "a shut damper is traced to its movement" {
  var run = climbing()
  fire_for(edit run, 120)
  run.move(:damper, 5)
  fire_for(edit run, 480)
  link = only_finding(run, :steam).links[0]
  expect link.cause == :damper_shut and link.deed == moved(120, :damper, 5)
}

test "the gain is what a second crew gets by really shutting the door" {
  var careless = climbing(), careful = climbing()
  careless.move(:door, 100)
  careful.move(:door, 100)
  careless.advance(10)
  careful.advance(10)
  careful.move(:door, 25)
  careless.advance(400)

  finding = careless.debrief()[0]
  careful.advance(finding.shortage.worst.second - 10)
  link = finding.links.first_where(link => link.cause == :door_left_open) else panic("no link")
  expect link.gain == careful.readings().pressure_kpa - finding.shortage.worst.pressure_kpa
  expect link.from_second == 10 and link.deed == moved(0, :door, 100)
}

test "a door that's only opened to fire isn't blamed" {
  var run = climbing(Setup { each_patch_g: 5000, level_mm: 240 })
  run.move(:injector, 0)
  for patch in 0..12 {
    run.move(:door, 100)
    run.advance(4)
    run.shovel(patch, 2000)
    run.advance(4)
    run.move(:door, 0)
    run.advance(30)
  }

  expect run.debrief().map(finding => finding.links.map(link => link.cause)) == [[:late_coal]]
}

test "a thin fire isn't blamed on the crew when the bunker is empty" {
  var run = climbing(Setup { each_patch_g: 5000, bunker_g: 0 })
  run.move(:injector, 0)
  run.advance(300)
  expect run.debrief().map(finding => finding.links.size) == [0]
}

test "an injector that's left on under load is blamed for the steam" {
  var run = climbing(Setup { each_patch_g: 22_000, pressure_kpa: 1400 })
  run.advance(30)
  run.move(:injector, 100)
  run.advance(240)
  link = only_finding(run, :steam).links[0]
  expect link.cause == :water_under_load and link.deed == moved(30, :injector, 100)
}

test "but not if that water was needed over the summit" {
  for (gradient, is_blamed) in [(0, true), (-30, false)] {
    var run = climbing(Setup { each_patch_g: 22_000, pressure_kpa: 1400, train_kg: 150_000 })
    run.move(:injector, 100)
    run.advance(240)
    run.set_gradient(gradient)
    run.advance(10)
    expect causes_of(run, :water).is_empty()
    expect causes_of(run, :steam).has(:water_under_load) == is_blamed
  }
}

test "nor if the water was low over the summit anyway, and less feed would have melted the plug" {
  setup = Setup { each_patch_g: 22_000, pressure_kpa: 1400, level_mm: 70, train_kg: 150_000 }
  var run = climbing(setup), thrifty = climbing(setup)
  run.move(:injector, 100)
  run.advance(240)
  for _ in 0..240 {
    thrifty.move(:injector, if thrifty.readings().true_level_mm > 100 { 0 } else { 100 })
    thrifty.advance(1)
  }

  go_over_the_summit(edit run)
  go_over_the_summit(edit thrifty)
  expect run.readings().is_water_low and not run.readings().is_plug_melted
  expect thrifty.readings().is_plug_melted
  expect run.shortages()[0].supply == :steam
  expect not causes_of(run, :steam).has(:water_under_load)
}

fn go_over_the_summit(edit run: Run) {
  run.set_gradient(-38)
  run.move(:regulator, 0)
  run.move(:injector, 0)
  run.advance(30)
}

test "that looks five minutes past the end of the shortage, and no further" {
  for (seconds, is_blamed) in [(299, false), (300, true)] {
    var run = climbing(Setup { each_patch_g: 22_000, pressure_kpa: 1400, train_kg: 150_000 })
    run.move(:injector, 100)
    run.advance(240)
    run.move(:regulator, 0)
    run.move(:injector, 0)
    run.move(:damper, 0)
    run.advance(seconds)
    run.set_gradient(-30)
    run.advance(10)
    expect run.shortages().map(s => (s.supply, s.last.second)) == [(:steam, 240)]
    expect causes_of(run, :steam).has(:water_under_load) == is_blamed
  }
}

test "the injector's gain doesn't come from filling the boiler until it primes" {
  var run = Run.new(Setup { pressure_kpa: 1550, each_patch_g: 22_000 })
  run.move(:door, 15)
  run.move(:blower, 100)
  run.advance(300)

  // There's room for this, but not for filling the boiler in the first five minutes as well.
  run.move(:injector, 100)
  run.advance(300)
  run.move(:blower, 0)
  run.move(:regulator, 100)
  run.move(:cutoff, 40)
  run.set_gradient(10)

  var careful = copy run
  run.advance(120)
  for _ in 0..120 {
    careful.move(:injector, if careful.readings().pressure_kpa < 1395 { 0 } else { 100 })
    careful.advance(1)
  }

  gain = careful.readings().pressure_kpa - run.readings().pressure_kpa
  link = only_link(run, :water_under_load)
  expect link.gain == gain and not link.needs_earlier_feed
}

test "a link says so if its gain allows for filling the boiler beforehand" {
  var run = climbing(Setup { each_patch_g: 22_000, pressure_kpa: 1550 })
  run.advance(120)
  run.move(:injector, 100)
  run.advance(240)
  expect line_about(run, :water_under_load)
    .ends_with(" kPa more. That allows for filling the boiler beforehand.")
}

// Two minutes up a hill with the damper shut, after a wait in which the boiler wasn't filled.
fn climbing_unfilled() -> Run {
  var run = Run.new(Setup { pressure_kpa: 1550, level_mm: 130 })
  run.move(:door, 15)
  run.move(:blower, 100)
  run.advance(420)
  run.move(:blower, 0)
  run.move(:damper, 0)
  run.move(:regulator, 100)
  run.move(:cutoff, 40)
  run.set_gradient(10)
  run.advance(120)
  run
}

test "a second's feed isn't blamed for all that a fuller boiler would have given" {
  var run = climbing_unfilled()
  var without = copy run
  without.advance(181)
  run.move(:injector, 100)
  run.advance(1)
  run.move(:injector, 0)
  run.advance(180)
  expect without.readings().pressure_kpa - run.readings().pressure_kpa <= 1
  expect causes_of(run, :steam).has(:damper_shut)
  expect not causes_of(run, :steam).has(:water_under_load)
}

test "two short feeds are blamed together, if the second alone costs too little to be named" {
  (pause, stretch_count, gain) = each((30, 1, 60), (90, 2, 52))
  var run = climbing_unfilled()
  for seconds in [pause, 60] {
    run.move(:injector, 100)
    run.advance(8)
    run.move(:injector, 0)
    run.advance(seconds)
  }

  link = only_link(run, :water_under_load)
  expect (link.from_second, link.to_second, link.gain) == (540, 555 + pause, gain)
  expect link.stretch_count == stretch_count and link.needs_earlier_feed
}

test "a long cutoff at speed is put down to the driver" {
  var run = climbing()
  fire_for(edit run, 240)
  run.move(:cutoff, 75)
  fire_for(edit run, 120)
  link = only_finding(run, :steam).links[0]
  expect link.cause == :long_cutoff and link.deed == moved(240, :cutoff, 75)
}

test "low water is traced to turning the injector off" {
  var run = climbing(Setup { each_patch_g: 22_000 })
  run.advance(60)
  run.move(:injector, 0)
  run.advance(600)
  link = only_finding(run, :water).links[0]
  expect link.cause == :late_water and link.deed == moved(60, :injector, 0)
}

test "water that went through the safety valve is traced to the blower" {
  var run = Run.new(Setup { level_mm: 100, tank_g: 0 })
  run.advance(30)
  run.move(:blower, 100)
  run.advance(600)
  link = only_finding(run, :water).links[0]
  expect link.cause == :blowing_off and link.deed == moved(30, :blower, 100)
}

test "shutting the blower off isn't blamed for drawing the fire" {
  has_moved_damper = each(false, true)
  var run = Run.new(Setup { pressure_kpa: 1500, level_mm: 70, each_patch_g: 22_000 })
  if has_moved_damper { run.move(:damper, 90) }
  run.move(:blower, 30)
  run.advance(10)
  run.move(:blower, 0)
  run.advance(1500)
  deed = only_link(run, :blowing_off).deed
  expect deed == if has_moved_damper { moved(0, :damper, 90) } else { none }
}

type Quarters = Int where 0 <= it <= 4
data Nudge { pause_quarters: Quarters, is_blower: Bool, quarters: Quarters }
type Nudges = List<Nudge> where it.size <= 12

// A movement that changed something, and whether it turned its control up.
data Change { deed: Deed, control: Control, percent: Int, is_up: Bool }

test "a hard draught is put down to what turned it up, if any such movement stands" (
  nudges: Nudges,
) {
  var run = Run.new(Setup { level_mm: 70, each_patch_g: 25_000 }), changes = List<Change>()
  for nudge in nudges {
    run.advance(10 * nudge.pause_quarters)
    now = run.readings()
    control: Control = if nudge.is_blower { :blower } else { :damper }
    (was, percent) = (now.controls.at(control), 25 * nudge.quarters)
    run.move(control, percent)
    if percent != was {
      changes.push(Change {
        deed: moved(now.second, control, percent),
        control,
        percent,
        is_up: percent > was,
      })
    }
  }

  run.advance(1500)
  for link in run.debrief().flat_map(f => f.links).filter(link => link.cause == :blowing_off) {
    var standing = List<Change>()
    for change in changes.filter(change => change.deed.second <= link.from_second) {
      standing.retain(earlier => earlier.control != change.control)
      if change.control == :damper or change.percent > 0 { standing.push(change) }
    }

    // Closing the damper saves water, so it's never named while the blower is on.
    blower = standing.first_where(change => change.control == :blower)
    closing = standing.first_where(change => change.control == :damper and not change.is_up)
    if blower is not none { expect link.deed != closing?.deed }

    expect link.deed == (standing.last_where(change => change.is_up) else blower else closing)?.deed
  }
}

test "a summit is blamed for just what the gradient took" {
  var run = Run.new(Setup { level_mm: 105, each_patch_g: 0 })
  run.advance(30)
  run.set_gradient(-20)
  run.advance(5)
  link = only_finding(run, :water).links[0]
  expect link.cause == :downhill and link.gain == 60
  expect link.deed == Deed { second: 30, action: :gradient(-20) }
}

test "a thin fire is blamed even if a better one would have needed more water" {
  var run = climbing(Setup { each_patch_g: 9000, level_mm: 60, train_kg: 170_000 })
  feed_for(edit run, 840)
  link = only_finding(run, :steam).links[0]
  expect link.cause == :late_coal and link.gain > 200
}

test "and then the link says that its gain allows for more feed" {
  var run = climbing(Setup { each_patch_g: 9000, level_mm: 60, train_kg: 170_000 })
  feed_for(edit run, 840)
  expect line_about(run, :late_coal)
    .ends_with(" kPa more. That allows for more feed, to keep the level up.")
}

test "a link doesn't ask for more feed from an empty tank" {
  var run = climbing(Setup { each_patch_g: 9000, level_mm: 240, tank_g: 0 })
  run.advance(600)
  link = only_finding(run, :steam).links[0]
  expect link.cause == :late_coal and not link.needs_more_feed
}

test "a link says so if a better fire would have boiled the firebox bare and melted the plug" {
  setup = Setup { each_patch_g: 9000, level_mm: 120, tank_g: 0, train_kg: 170_000 }
  var run = climbing(setup), keen = climbing(setup)
  run.advance(600)
  for shovelful in 0..60 {
    if keen.readings().coal_g.grate < 240_000 { keen.shovel(shovelful % 12, 5000) }
    keen.advance(10)
  }

  expect run.shortages().map(shortage => shortage.supply) == [:steam]
  expect keen.readings().is_plug_melted
  expect only_link(run, :late_coal).gain == 75
  expect describe_finding(run.debrief()[0]).ends_with(
    " more. But the water would have run short, and the fusible plug would have melted at 8:46.\n"
  )
}

// A climb on which a beginner neither shovels nor feeds.
fn neglected(seconds: Int) -> Run {
  var run = Run.new(Setup {})
  run.move(:door, 15)
  run.move(:regulator, 100)
  run.move(:cutoff, 36)
  run.set_gradient(10)
  run.advance(seconds)
  run
}

test "a neglected fire is named, though the water is low too" {
  run = neglected(780)
  steam = run.shortages()[0]
  expect (steam.first.second, steam.worst.second, steam.worst.pressure_kpa) == (143, 779, 442)

  link = only_link(run, :late_coal)
  expect (link.from_second, link.to_second, link.gain) == (0, 778, 518)
  expect link.needs_more_feed and link.plug_melts_at is none
  expect only_finding(run, :water).links[0].gain == 99
}

test "building that fire doesn't melt the plug while the tank is full" {
  run = neglected(600)
  expect run.shortages()[0].worst.pressure_kpa == 555

  link = only_link(run, :late_coal)
  expect (link.from_second, link.to_second, link.gain) == (0, 599, 457)
  expect link.needs_more_feed and link.plug_melts_at is none
}

test "a link asks for more feed unless the injector was already full on" {
  for (injector, needs_more_feed) in [(99, true), (100, false)] {
    var run = climbing(Setup { each_patch_g: 9000, level_mm: 60, train_kg: 170_000 })
    run.move(:injector, injector)
    run.advance(600)
    expect only_link(run, :late_coal).needs_more_feed == needs_more_feed
  }
}

// Onto the hill, with the door wide open between each pair of times.
fn with_door_open(openings: [(Size, Size)], until: Int) -> Run {
  var deeds = onto_the_hill(18)
  for (from, to) in openings {
    deeds.extend([moved(from, :door, 100), moved(to, :door, 15)])
  }

  play(deeds, until)
}

test "a door that was open in the station isn't blamed for the one on the hill" {
  run = with_door_open([(0, 300), (540, 780)], until: 780)
  expect run.shortages().map(s => (s.first.second, s.worst.pressure_kpa)) == [(698, 1204)]

  link = only_link(run, :door_left_open)
  expect (link.from_second, link.to_second, link.gain) == (550, 779, 238)
  expect link.deed == moved(540, :door, 100) and link.stretch_count == 1
  expect not link.needs_more_feed
}

test "a door that's only open on the hill is blamed" {
  link = only_link(with_door_open([(540, 780)], until: 780), :door_left_open)
  expect (link.from_second, link.to_second, link.gain) == (550, 779, 232)
  expect link.deed == moved(540, :door, 100) and link.stretch_count == 1
}

test "a door that's only open in the station leaves nothing short" {
  expect with_door_open([(0, 300)], until: 780).debrief().is_empty()
}

test "two openings that both did harm share a link" {
  link = only_link(with_door_open([(480, 590), (680, 780)], until: 780), :door_left_open)
  expect (link.from_second, link.to_second, link.gain) == (490, 779, 138)
  expect link.deed == moved(480, :door, 100) and link.stretch_count == 2
}

test "a break of exactly a minute ends a stretch" {
  (break_length, stretch_count) = each((59, 1), (60, 2))
  var run = Run.new(Setup { level_mm: 200 })
  run.move(:cutoff, 35)
  run.move(:regulator, 60)
  run.set_gradient(10)
  for (damper, seconds) in [(20, 120), (100, break_length), (20, 180 - break_length)] {
    run.move(:damper, damper)
    run.advance(seconds)
  }

  link = only_link(run, :damper_shut)
  expect (link.from_second, link.to_second, link.stretch_count) == (0, 299, stretch_count)
}

test "small lapses are reported together, without the earlier ones that add nothing" {
  run = with_door_open([(480, 510), (570, 600), (660, 690), (750, 780), (840, 870)], until: 900)
  link = only_link(run, :door_left_open)
  expect (link.from_second, link.to_second, link.gain) == (670, 869, 50)
  expect link.deed == moved(660, :door, 100) and link.stretch_count == 3
}

test "a damper that was rightly shut isn't blamed for the one on the hill" {
  gently = [moved(0, :regulator, 15), moved(0, :cutoff, 25), moved(0, :damper, 30)]
  dampers = [moved(240, :damper, 100), moved(540, :damper, 30)]
  run = play(onto_the_hill(10) + gently + dampers, until: 720)
  expect run.shortages().map(s => s.worst.pressure_kpa) == [965]

  link = only_link(run, :damper_shut)
  expect (link.from_second, link.to_second, link.gain) == (540, 719, 158)
  expect link.deed == moved(540, :damper, 30) and link.stretch_count == 1
}

test "a door that's shut for 40 seconds before the hill isn't blamed for the station" {
  run = with_door_open([(0, 390), (430, 780)], until: 780)
  expect run.shortages().map(s => s.worst.pressure_kpa) == [1184]

  link = only_link(run, :door_left_open)
  expect (link.from_second, link.to_second, link.gain) == (440, 779, 239)
  expect link.deed == moved(430, :door, 100) and link.stretch_count == 1
  expect link.needs_more_feed
}

test "nor is it if the door moves more often than there's time to try" {
  doors =
    List.filled_by(780, at => moved(at, :door, if 390 <= at < 430 { 15 } else { 100 - at % 2 }))
  careless = play(onto_the_hill(18) + doors, until: 780)
  link = only_link(careless, :door_left_open)
  expect (link.from_second, link.to_second) == (516, 779) and link.deed == moved(516, :door, 100)

  careful = play(onto_the_hill(18) + doors[..516] + [moved(516, :door, 25)], until: 780)
  expect link.gain == careful.readings().pressure_kpa - careless.readings().pressure_kpa
}

test "but an opening before such a break is blamed if it did harm too" {
  link = only_link(with_door_open([(480, 590), (630, 780)], until: 780), :door_left_open)
  expect (link.from_second, link.to_second, link.gain) == (490, 779, 202)
  expect link.deed == moved(480, :door, 100) and link.stretch_count == 1
}

test "a damper that was a little shut isn't blamed for shutting it further" {
  gently = [moved(0, :regulator, 15), moved(0, :cutoff, 25), moved(0, :damper, 65)]
  run = play(onto_the_hill(10) + gently + [moved(450, :damper, 20)], until: 660)
  expect run.shortages().map(s => s.worst.pressure_kpa) == [903]

  link = only_link(run, :damper_shut)
  expect (link.from_second, link.to_second, link.gain) == (450, 659, 299)
  expect link.deed == moved(450, :damper, 20) and link.stretch_count == 1
}

test "a gentle fall isn't blamed for the steep one that follows it" {
  var run = Run.new(Setup { level_mm: 120, each_patch_g: 0 })
  run.advance(60)
  for fall in 1..=30 {
    run.set_gradient(-fall)
    run.advance(1)
  }

  run.advance(30)
  expect run.shortages().map(s => (s.worst.second, s.worst.true_level_mm)) == [(90, 30)]

  link = only_link(run, :downhill)
  expect (link.from_second, link.to_second, link.gain) == (89, 89, 90)
  expect link.deed == Deed { second: 89, action: :gradient(-30) } and link.stretch_count == 1
}

test "a last opening that came too late to matter isn't blamed with the one that did" {
  run = with_door_open([(720, 840), (943, 955)], until: 955)
  expect run.shortages().map(s => s.worst.second) == [955]

  link = only_link(run, :door_left_open)
  expect (link.from_second, link.to_second, link.stretch_count) == (730, 839, 1)
  expect link.deed == moved(720, :door, 100) and link.gain == 73
}

test "the gain from a shorter cutoff doesn't count on shutting the injector off too" {
  var careless = climbing(Setup { each_patch_g: 22_000, level_mm: 200, train_kg: 100_000 })
  careless.advance(240)
  var careful = copy careless
  careless.move(:cutoff, 75)
  careful.move(:cutoff, 40)
  careless.advance(300)
  careful.advance(300)

  link = only_link(careless, :long_cutoff)
  expect (link.from_second, link.to_second) == (240, 539)
  expect link.gain == careful.readings().pressure_kpa - careless.readings().pressure_kpa
}

test "a link says so if the water that a shorter cutoff saves would have made the boiler prime" {
  var careless = climbing(Setup { each_patch_g: 22_000, level_mm: 233, train_kg: 100_000 })
  careless.move(:injector, 100)
  careless.advance(60)
  var careful = copy careless
  careless.move(:cutoff, 75)
  careful.move(:cutoff, 40)
  careless.advance(300)
  careful.advance(300)

  expect careful.readings().is_priming and not careless.readings().is_priming
  expect line_about(careless, :long_cutoff).ends_with(
    " But the boiler would have been so full that it primed, and the engine would have lost pull."
  )
}

// Five minutes up a hill with little or no feed, and then a steep fall.
fn over_the_summit(level_mm: Int, injector: Int, tank_g: Int = 9_000_000) -> Run {
  var run = Run.new(Setup { pressure_kpa: 1550, level_mm, each_patch_g: 25_000, tank_g })
  run.move(:door, 15)
  run.move(:regulator, 45)
  run.move(:cutoff, 35)
  run.move(:injector, injector)
  run.set_gradient(15)
  run.advance(300)
  run.set_gradient(-25)
  run.move(:regulator, 0)
  run.move(:brake, 18)
  run.advance(10)
  run.move(:injector, 100)
  run.advance(170)
  run
}

test "low water over a summit is traced to the feed on the way up" {
  run = over_the_summit(level_mm: 150, injector: 10)
  finding = only_finding(run, :water)
  expect (finding.shortage.worst.true_level_mm, finding.shortage.worst.second) == (37, 302)
  expect finding.links.map(link => link.gain) == [75, 63, 14]
  expect line_about(run, :unready_for_fall)
    == "From 0:00 to 4:59, the boiler held too little for the fall ahead (injector left at 10% from 0:00). Feeding for it would have left 63 mm more. The glass would have been 100% full at 5:00."
}

test "that names no action if the injector was never moved" {
  run = over_the_summit(level_mm: 130, injector: 0)
  finding = only_finding(run, :water)
  expect (finding.shortage.worst.true_level_mm, finding.shortage.worst.second) == (0, 309)
  expect finding.links.map(link => link.gain) == [88, 75, 19, 13]
  expect line_about(run, :unready_for_fall)
    == "From 0:00 to 4:59, the boiler held too little for the fall ahead. Feeding for it would have left 88 mm more. The glass would have been 96% full at 5:00."
}

test "nobody is told to feed for a fall from an empty tank" {
  causes = causes_of(over_the_summit(level_mm: 130, injector: 0, tank_g: 0), :water)
  expect causes.has(:downhill) and not causes.has(:unready_for_fall)
}

test "the feed for a fall stops before the boiler primes" {
  var run = Run.new(Setup { pressure_kpa: 1550, level_mm: 220, each_patch_g: 25_000 })
  run.advance(300)
  run.set_gradient(-70)
  run.move(:brake, 100)
  run.advance(20)
  worst = only_finding(run, :water).shortage.worst
  expect (worst.true_level_mm, worst.second) == (3, 301)

  link = only_link(run, :unready_for_fall)
  expect (link.from_second, link.to_second, link.gain) == (0, 299, 37) and not link.would_prime
}

test "low water that's worst on the level isn't put down to a fall" {
  var run = Run.new(Setup { pressure_kpa: 1550, level_mm: 45 })
  run.set_gradient(20)
  run.advance(120)
  run.set_gradient(0)
  run.advance(5)
  causes = causes_of(run, :water)
  expect causes.has(:late_water) and not causes.has(:unready_for_fall)
}

test "the glass that a link gives is frozen if its cocks were shut" {
  var run = Run.new(Setup { pressure_kpa: 1550, level_mm: 105, each_patch_g: 25_000 })
  run.move(:gauge_cocks, 0)
  run.advance(120)
  run.set_gradient(-20)
  run.advance(5)
  expect run.readings().gauge_percent == 40
  expect only_link(run, :unready_for_fall).gauge_percent == 40
}

// Three minutes in the station with the damper at a setting, and then a hard start with it open.
fn leaving_after(damper: Int) -> Run {
  var run = Run.new(Setup { pressure_kpa: 1450, level_mm: 200, each_patch_g: 25_000 })
  run.move(:door, 15)
  run.move(:blower, 50)
  run.move(:damper, damper)
  run.advance(180)
  expect run.readings().pressure_kpa >= 1395

  run.move(:damper, 100)
  run.move(:regulator, 100)
  run.advance(90)
  run
}

test "a damper that's shut in the station with steam to spare is no mistake, though it cost steam" {
  (shut, open) = (leaving_after(damper: 0), leaving_after(damper: 100))
  expect open.readings().pressure_kpa - shut.readings().pressure_kpa >= 25
  expect shut.shortages().map(s => (s.supply, s.worst.second)) == [(:steam, 270)]
  expect not causes_of(shut, :steam).has(:damper_shut)
}
