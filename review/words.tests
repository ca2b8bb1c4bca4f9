// The words that don't depend on a cause. Each cause's own words are tested with it, in cases/.

import ../firing { Run, Setup }
import ../model/engine { Movement }
import ../model/units { Percent }
import ./history { Deed }

test "a shortage is told with the action that led to it" {
  var run = Run.new(Setup { level_mm: 105, each_patch_g: 0, tank_g: 0 })
  run.move(:gauge_cocks, 0)
  run.advance(65)
  run.set_gradient(-20)
  run.advance(5)
  [finding] = run.debrief() else panic("not just one")
  expect describe(finding).lines() == [
    "Water was low from 1:06 to 1:10, and fell to 45 mm at 1:06. The glass was 40% full as the warning came.",
    "  The gauge's cocks were shut, so it couldn't move.",
    "  The tank was empty.",
    "  At 1:05, the falling gradient sent the water off the firebox (gradient to -20 in 1,000 at 1:05). Level track would have left 60 mm more.",
  ]
}

test "too little feed or a hard draught is told as a setting that was left, and no other cause is" (
  percent: Percent,
  second: u16,
) {
  cause = each(Cause.all)
  link = Link {
    cause,
    from_second: second,
    to_second: second,
    deed: Deed { second, action: :move(Movement { control: :injector, percent }) },
    gain: 30,
    stretch_count: 1,
    needs_more_feed: false,
    needs_earlier_feed: false,
    would_prime: false,
    plug_melts_at: none,
    gauge_percent: none,
    needs_feed_when_low: false,
    more_feed_from: none,
  }

  is_left = cause is :late_water | :unready_for_fall | :blowing_off
  how = if is_left { "left at {percent}% from" } else { "to {percent}% at" }
  expect lesson(link).contains(" (injector {how} {clock(second)}). ")
}

test "a shortage with no link says so" {
  var run = Run.new(Setup { pressure_kpa: 0, each_patch_g: 0, bunker_g: 0 })
  run.move(:regulator, 50)
  run.advance(10)
  [finding] = run.debrief() else panic("not just one")
  expect describe(finding).lines() == [
    "Steam was short from 0:01 to 0:10, and fell to 0 kPa at 0:01.",
    "  The bunker was empty.",
    "  No one change beforehand was found to help much.",
  ]
}

test "a melted plug is told, though the level was no lower by then" {
  var run = Run.new(Setup { level_mm: 10, pressure_kpa: 200 })
  run.set_gradient(-20)
  run.advance(60)
  expect describe(run.debrief()[0]).lines()[1..4] == [
    "  There was too little steam to work the injector.",
    "  Part of the firebox was bare.",
    "  The fusible plug melted, and stopped the fire.",
  ]
}

test clock {
  0    => "0:00"
  605  => "10:05"
  7200 => "120:00"
}
