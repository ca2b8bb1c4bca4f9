// The three mistakes with coal: too little, too much, and in the wrong place.

import /firing { Run, Setup, describe_finding }
import /model/engine { Shovelful }
import ../history { Deed }
import ./debriefs { line_about, lines_of, only_finding, only_link }
import ./runs { begin_the_climb, climbing, feed_for, fire_for }

test "steady firing leaves nothing to explain" {
  var run = climbing()
  fire_for(edit run, 780)
  expect run.debrief().is_empty()
}

// ---- Too little coal ----

test "a shortage is traced to the last shovelful before a long gap" {
  var run = climbing()
  fire_for(edit run, 60)
  feed_for(edit run, 720)

  link = only_finding(run, :steam).links[0]
  expect link.cause == :late_coal and link.to_second > 700
  expect link.deed == Deed { second: 45, action: :shovel(Shovelful { patch: 3, grams: 5000 }) }
}

test "a thin fire isn't blamed on the crew when the bunker is empty" {
  var run = climbing(Setup { each_patch_g: 5000, bunker_g: 0 })
  run.move(:injector, 0)
  run.advance(300)
  expect run.debrief().map(finding => finding.links.size) == [0]
}

test "a thin fire is blamed even if a better one would have needed more water" {
  var run = climbing(Setup { each_patch_g: 9000, level_mm: 60, train_kg: 170_000 })
  feed_for(edit run, 840)
  link = only_finding(run, :steam).links[0]
  expect link.cause == :late_coal and link.gain > 200
}

test "a link about a thin fire says so if its gain allows for more feed" {
  var run = climbing(Setup { each_patch_g: 9000, level_mm: 60, train_kg: 170_000 })
  feed_for(edit run, 840)
  expect line_about(run, :late_coal)
    .ends_with(" kPa more. That allows for more feed, to keep the level up.")
}

test "a link doesn't ask for more feed from an empty tank" {
  var run = climbing(Setup { each_patch_g: 9000, level_mm: 240, tank_g: 0 })
  run.advance(600)
  link = only_finding(run, :steam).links[0]
  expect link.cause == :late_coal and not link.needs_more_feed
}

test "a link asks for more feed unless the injector was already full on" {
  for (injector, needs_more_feed) in [(99, true), (100, false)] {
    var run = climbing(Setup { each_patch_g: 9000, level_mm: 60, train_kg: 170_000 })
    run.move(:injector, injector)
    run.advance(600)
    expect only_link(run, :late_coal).needs_more_feed == needs_more_feed
  }
}

test "a link says so if a better fire would have boiled the firebox bare and melted the plug" {
  setup = Setup { each_patch_g: 9000, level_mm: 120, tank_g: 0, train_kg: 170_000 }
  var run = climbing(setup), keen = climbing(setup)
  run.advance(600)
  for shovelful in 0..60 {
    if keen.readings().coal_g.grate < 240_000 { keen.shovel(shovelful % 12, 5000) }
    keen.advance(10)
  }

  expect run.shortages().map(shortage => shortage.supply) == [:steam]
  expect keen.readings().is_plug_melted
  expect only_link(run, :late_coal).gain == 75
  expect describe_finding(run.debrief()[0]).ends_with(
    " more. But the water would have run short, and the fusible plug would have melted at 8:46.\n"
  )
}

// A climb on which a beginner neither shovels nor feeds.
fn neglected(seconds: Int) -> Run {
  var run = Run.new(Setup {})
  run.move(:door, 15)
  run.move(:regulator, 100)
  run.move(:cutoff, 36)
  run.set_gradient(10)
  run.advance(seconds)
  run
}

test "a neglected fire is named, though the water is low too" {
  run = neglected(780)
  steam = run.shortages()[0]
  expect (steam.first.second, steam.worst.second, steam.worst.pressure_kpa) == (143, 779, 442)

  link = only_link(run, :late_coal)
  expect (link.from_second, link.to_second, link.gain) == (0, 778, 518)
  expect link.needs_more_feed and link.plug_melts_at is none
  expect only_finding(run, :water).links[0].gain == 99
}

test "building a neglected fire doesn't melt the plug while the tank is full" {
  run = neglected(600)
  expect run.shortages()[0].worst.pressure_kpa == 555

  link = only_link(run, :late_coal)
  expect (link.from_second, link.to_second, link.gain) == (0, 599, 457)
  expect link.needs_more_feed and link.plug_melts_at is none
}

// ---- Uneven firing ----

test "enough coal in the wrong place is uneven firing" {
  var run = climbing()
  fire_for(edit run, 840, patches: 6)
  link = only_finding(run, :steam).links[0]
  expect link.cause == :uneven_coal and link.deed?.second == link.from_second
}

test "coal that only goes on the row by the door is told as uneven firing" {
  var run = Run.new(Setup { each_patch_g: 22_000 })
  begin_the_climb(edit run)
  run.move(:injector, 60)
  for shovelful in 0..90 {
    run.shovel(shovelful % 3, 5000)
    run.advance(10)
  }

  expect run.shortages().map(s => s.worst.pressure_kpa) == [926]
  expect lines_of(only_finding(run, :steam)) == [
    "From 1:00 to 14:50, coal went on thick patches while a thin one drew cold air (5,000 g on patch 0 at 1:00). Firing the thinnest patch would have left 369 kPa more.",
  ]
}

// ---- Too much coal ----

test "heaping coal on chokes the fire" {
  var run = climbing()
  fire_for(edit run, 600, every_seconds: 1)
  expect only_finding(run, :steam).links[0].cause == :too_much_coal
}

test "a shovelful every two seconds is told as choking the fire" {
  var run = Run.new(Setup { level_mm: 240, each_patch_g: 22_000 })
  begin_the_climb(edit run)
  for shovelful in 0..240 {
    run.shovel(shovelful % 12, 5000)
    run.advance(2)
  }

  expect run.shortages().map(s => s.worst.pressure_kpa) == [1297]
  expect lines_of(only_finding(run, :steam)) == [
    "From 1:38 to 7:58, coal went on a fire that was already choked (5,000 g on patch 1 at 1:38). Letting it burn through would have left 226 kPa more. That allows for more feed, to keep the level up.",
  ]
}
