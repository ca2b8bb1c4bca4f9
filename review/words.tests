import ../firing { Run, Setup }
import ../model/engine { Movement }
import ../model/units { Percent }
import ./cases/debriefs { line_about, lines_of, only_finding }
import ./cases/runs { begin_the_climb, moved, play }
import ./history { Deed }

test "a shortage is told with the action that led to it" {
  var run = Run.new(Setup { level_mm: 105, each_patch_g: 0, tank_g: 0 })
  run.move(:gauge_cocks, 0)
  run.advance(65)
  run.set_gradient(-20)
  run.advance(5)
  [finding] = run.debrief() else panic("not just one")
  expect describe(finding).lines() == [
    "Water was low from 1:06 to 1:10, and fell to 45 mm at 1:06. The glass was 40% full as the warning came.",
    "  The gauge's cocks were shut, so it couldn't move.",
    "  The tank was empty.",
    "  At 1:05, the falling gradient sent the water off the firebox (gradient to -20 in 1,000 at 1:05). Level track would have left 60 mm more.",
  ]
}

test "a link says how many stretches it covers, if there are several" {
  var run = Run.new(Setup { pressure_kpa: 1550, level_mm: 240, each_patch_g: 22_000 })
  run.move(:door, 15)
  run.move(:blower, 40)
  run.advance(420)
  run.move(:blower, 0)
  run.move(:regulator, 100)
  run.move(:cutoff, 40)
  run.set_gradient(18)
  for (door, seconds) in [(15, 60), (100, 110), (15, 90), (100, 100)] {
    run.move(:door, door)
    run.advance(seconds)
  }

  expect line_about(run, :door_left_open)
    == "In 2 stretches from 8:10 to 12:59, the door stood open (door to 100% at 8:00). Closing it to a crack would have left 138 kPa more."
}

test "turning the feed up doesn't read as the mistake" {
  var run = Run.new(Setup { level_mm: 130, each_patch_g: 22_000 })
  run.move(:door, 15)
  run.move(:regulator, 60)
  run.move(:cutoff, 30)
  run.set_gradient(5)
  run.advance(60)
  run.move(:injector, 20)
  run.advance(420)
  expect line_about(run, :late_water)
    == "From 3:55 to 7:58, the water was getting low and had too little feed (injector left at 20% from 1:00). Feeding sooner would have left 64 mm more."
}

test "too little feed or a hard draught is told as a setting that was left, and no other cause is" (
  percent: Percent,
  second: u16,
) {
  cause = each(Cause.all)
  link = Link {
    cause,
    from_second: second,
    to_second: second,
    deed: Deed { second, action: :move(Movement { control: :injector, percent }) },
    gain: 30,
    stretch_count: 1,
    needs_more_feed: false,
    needs_earlier_feed: false,
    would_prime: false,
    plug_melts_at: none,
    gauge_percent: none,
    needs_feed_when_low: false,
    more_feed_from: none,
  }

  is_left = cause is :late_water | :unready_for_fall | :blowing_off
  how = if is_left { "left at {percent}% from" } else { "to {percent}% at" }
  expect lesson(link).contains(" (injector {how} {clock(second)}). ")
}

test "a shortage with no link says so" {
  var run = Run.new(Setup { pressure_kpa: 0, each_patch_g: 0, bunker_g: 0 })
  run.move(:regulator, 50)
  run.advance(10)
  [finding] = run.debrief() else panic("not just one")
  expect describe(finding).lines() == [
    "Steam was short from 0:01 to 0:10, and fell to 0 kPa at 0:01.",
    "  The bunker was empty.",
    "  No one change beforehand was found to help much.",
  ]
}

test "a melted plug is told, though the level was no lower by then" {
  var run = Run.new(Setup { level_mm: 10, pressure_kpa: 200 })
  run.set_gradient(-20)
  run.advance(60)
  expect describe(run.debrief()[0]).lines()[1..4] == [
    "  There was too little steam to work the injector.",
    "  Part of the firebox was bare.",
    "  The fusible plug melted, and stopped the fire.",
  ]
}

test clock {
  0    => "0:00"
  605  => "10:05"
  7200 => "120:00"
}

test "a link says so if its gain allows for leaving the injector on at a low level" {
  var run = Run.new(Setup {})
  run.move(:door, 15)
  run.move(:cutoff, 35)
  run.move(:regulator, 100)
  run.move(:injector, 100)
  run.set_gradient(10)
  for shovelful in 0..90 {
    run.shovel(shovelful % 12, 5000)
    run.advance(10)
  }

  expect run.shortages().map(shortage => shortage.worst.pressure_kpa) == [829]
  expect lines_of(only_finding(run, :steam)) == [
    "From 0:21 to 14:58, the injector cooled a boiler that needed its heat (injector to 100% at 0:00). Feeding only while there was steam to spare would have left 108 kPa more. That allows for leaving the injector on whenever the level was 100 mm or less.",
  ]
}

test "a link says from when more feed is needed, if that's after the worst moment" {
  var run = Run.new(Setup { level_mm: 100, each_patch_g: 22_000, train_kg: 120_000 })
  run.move(:door, 15)
  run.move(:cutoff, 35)
  run.move(:regulator, 60)
  run.set_gradient(15)
  run.move(:damper, 10)
  run.advance(180)
  run.set_gradient(-20)
  run.move(:regulator, 0)
  run.move(:brake, 12)

  told = "From 0:00 to 2:59, the damper starved the fire of air (damper to 10% at 0:00). Opening it would have left 384 kPa more."
  expect lines_of(only_finding(run, :steam)) == [told]

  run.advance(300)
  expect lines_of(only_finding(run, :steam))
    == ["{told} More feed would have been needed from 3:00, to keep the level up."]
}

test "an injector that's left on in the station is blamed" {
  var run = Run.new(Setup {})
  run.move(:injector, 100)
  run.advance(240)
  run.move(:injector, 0)
  run.move(:cutoff, 35)
  run.move(:regulator, 30)
  run.advance(240)
  expect run.shortages().map(s => (s.worst.pressure_kpa, s.worst.second)) == [(1016, 270)]
  expect lines_of(only_finding(run, :steam)) == [
    "From 0:25 to 3:59, the injector cooled a boiler that needed its heat (injector to 100% at 0:00). Feeding only while there was steam to spare would have left 369 kPa more.",
  ]
}

test "so is a damper that's left shut there without steam to spare" {
  var run = Run.new(Setup { pressure_kpa: 1200, each_patch_g: 25_000 })
  run.move(:door, 15)
  run.move(:cutoff, 35)
  run.move(:blower, 50)
  run.move(:damper, 0)
  run.advance(480)
  run.move(:damper, 100)
  run.move(:regulator, 40)
  run.advance(240)
  expect run.shortages().map(s => (s.worst.pressure_kpa, s.worst.second)) == [(1193, 496)]
  expect lines_of(only_finding(run, :steam)) == [
    "From 0:00 to 7:59, the damper starved the fire of air (damper to 0% at 0:00). Opening it would have left 332 kPa more. More feed would have been needed from 9:20, to keep the level up.",
  ]
}

// An engine that stands with a good fire, and the door on a crack.
fn standing(movements: List<Deed>, until: Int) -> Run {
  play([moved(0, :door, 15)] + movements, until, Setup { each_patch_g: 25_000 })
}

test "the blower is named for drawing the fire hard, and not the damper that was closed after it" {
  run = standing([moved(0, :blower, 100), moved(30, :damper, 50)], until: 900)
  expect lines_of(only_finding(run, :water))[0]
    == "From 1:04 to 14:58, the fire was drawn hard at full pressure (blower left at 100% from 0:00). Shutting the damper would have left 92 mm more."
}

test "it's still named if it was eased too" {
  run = standing(
    [moved(0, :blower, 100), moved(20, :blower, 90), moved(30, :damper, 50)],
    until: 1000,
  )
  expect lines_of(only_finding(run, :water))[0]
    == "From 1:06 to 16:33, the fire was drawn hard at full pressure (blower left at 90% from 0:20). Shutting the damper would have left 97 mm more."
}

test "but the damper is named if it was opened after the blower" {
  run = standing(
    [moved(0, :damper, 20), moved(10, :blower, 100), moved(30, :damper, 100)],
    until: 900,
  )
  expect lines_of(only_finding(run, :water))[0]
    == "From 1:23 to 14:59, the fire was drawn hard at full pressure (damper left at 100% from 0:30). Shutting the damper would have left 106 mm more."
}

// Three minutes down a fall, and then five up a hill, with no feed.
fn after_a_dip() -> Run {
  var run = Run.new(Setup { level_mm: 170, each_patch_g: 25_000 })
  run.move(:door, 15)
  run.move(:cutoff, 35)
  run.move(:regulator, 40)
  run.advance(60)
  run.set_gradient(-15)
  run.move(:regulator, 0)
  run.move(:brake, 8)
  run.advance(180)
  run.set_gradient(10)
  run.move(:brake, 0)
  run.move(:regulator, 70)
  run.advance(300)
  run
}

test "low water on a climb isn't put down to a fall that ended minutes before" {
  var run = after_a_dip()
  run.advance(120)
  expect lines_of(only_finding(run, :water)) == [
    "From 7:32 to 10:57, the water was getting low and had too little feed. Feeding sooner would have left 85 mm more.",
  ]
}

test "low water on a second fall is put down to just that one" {
  var run = after_a_dip()
  run.set_gradient(-10)
  run.move(:regulator, 0)
  run.move(:brake, 8)
  run.advance(30)
  [late, unready, fall] = lines_of(only_finding(run, :water)) else panic("not three links")
  expect late.contains("Feeding sooner would have left 51 mm more.")
  expect unready.contains("Feeding for it would have left 35 mm more.")
  expect fall
    == "From 9:00 to 9:25, the falling gradient sent the water off the firebox (gradient to -10 in 1,000 at 9:00). Level track would have left 30 mm more."
}

test "coal that only goes on the row by the door is told as uneven firing" {
  var run = Run.new(Setup { each_patch_g: 22_000 })
  begin_the_climb(edit run)
  run.move(:injector, 60)
  for shovelful in 0..90 {
    run.shovel(shovelful % 3, 5000)
    run.advance(10)
  }

  expect run.shortages().map(s => s.worst.pressure_kpa) == [926]
  expect lines_of(only_finding(run, :steam)) == [
    "From 1:00 to 14:50, coal went on thick patches while a thin one drew cold air (5,000 g on patch 0 at 1:00). Firing the thinnest patch would have left 369 kPa more.",
  ]
}

test "a shovelful every two seconds is told as choking the fire" {
  var run = Run.new(Setup { level_mm: 240, each_patch_g: 22_000 })
  begin_the_climb(edit run)
  for shovelful in 0..240 {
    run.shovel(shovelful % 12, 5000)
    run.advance(2)
  }

  expect run.shortages().map(s => s.worst.pressure_kpa) == [1297]
  expect lines_of(only_finding(run, :steam)) == [
    "From 1:38 to 7:58, coal went on a fire that was already choked (5,000 g on patch 1 at 1:38). Letting it burn through would have left 226 kPa more. That allows for more feed, to keep the level up.",
  ]
}

test "a link about a cutoff that was never moved names no action" {
  var run = Run.new(Setup { level_mm: 240, each_patch_g: 22_000 })
  run.move(:door, 15)
  run.move(:regulator, 100)
  run.advance(180)
  expect run.shortages().map(s => s.worst.pressure_kpa) == [1020]
  expect lines_of(only_finding(run, :steam)) == [
    "From 0:21 to 2:59, the driver used a long cutoff at speed. Shortening it would have left 210 kPa more.",
  ]
}

test "a link may name a movement that closed the door, but not far enough" {
  var run = Run.new(Setup { level_mm: 240, each_patch_g: 22_000 })
  begin_the_climb(edit run, regulator: 30)
  run.advance(60)
  run.move(:door, 100)
  run.advance(60)
  run.move(:door, 60)
  run.advance(1)
  run.move(:regulator, 100)
  run.advance(359)
  expect lines_of(only_finding(run, :steam))[0]
    == "From 2:00 to 7:58, the door stood open (door to 60% at 2:00). Closing it to a crack would have left 169 kPa more."
}

test "the injector's link may allow both for feed at a low level and for filling beforehand" {
  var run = Run.new(Setup {})
  run.move(:door, 15)
  run.move(:blower, 100)
  for shovelful in 0..90 {
    if shovelful == 12 {
      run.move(:blower, 0)
      run.move(:cutoff, 35)
      run.move(:regulator, 100)
      run.move(:injector, 100)
      run.set_gradient(10)
    }

    run.shovel(shovelful % 12, 5000)
    run.advance(10)
  }

  expect lines_of(only_finding(run, :steam)) == [
    "From 3:13 to 14:58, the injector cooled a boiler that needed its heat (injector to 100% at 2:00). Feeding only while there was steam to spare would have left 37 kPa more. That allows for leaving the injector on whenever the level was 100 mm or less. That allows for filling the boiler beforehand.",
  ]
}

test "the damper's remedy is checked for five minutes after the shortage, and no longer" {
  (falls_at, ending) = each(
    (479, "384 kPa more. More feed would have been needed from 7:59, to keep the level up."),
    (480, "384 kPa more."),
  )

  var run = Run.new(Setup { level_mm: 100, each_patch_g: 22_000, train_kg: 120_000 })
  begin_the_climb(edit run, regulator: 60)
  run.move(:damper, 10)
  run.advance(180)
  run.move(:regulator, 0)
  run.move(:brake, 12)
  run.advance(falls_at - 180)
  run.set_gradient(-20)
  run.advance(540 - falls_at)
  [told] = lines_of(only_finding(run, :steam)) else panic("not just one link")
  expect told.ends_with("Opening it would have left {ending}") and not told.contains("plug")
}

test "a fall only ends once a whole second is spent off it" {
  (level_seconds, from, gain) = each((0, "0:00", 45), (1, "2:01", 35))
  var run = Run.new(Setup { level_mm: 130, each_patch_g: 25_000 })
  run.move(:door, 15)
  run.move(:cutoff, 35)
  run.move(:regulator, 60)
  run.set_gradient(-10)
  run.advance(120)
  run.set_gradient(0)
  run.advance(level_seconds)
  run.set_gradient(-10)
  run.advance(180 - level_seconds)
  expect only_finding(run, :water).links[1].cause == :downhill
  expect line_about(run, :downhill)
    == "From {from} to 4:58, the falling gradient sent the water off the firebox (gradient to -10 in 1,000 at {from}). Level track would have left {gain} mm more."
}
