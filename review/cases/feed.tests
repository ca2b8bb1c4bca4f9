// Too little feed, as the level fell and before a fall.

import /firing { Run, Setup }
import ./debriefs { causes_of, line_about, only_finding, only_link }
import ./runs { climbing, moved }

// ---- Feeding too late ----

test "low water is traced to turning the injector off" {
  var run = climbing(Setup { each_patch_g: 22_000 })
  run.advance(60)
  run.move(:injector, 0)
  run.advance(600)
  link = only_finding(run, :water).links[0]
  expect link.cause == :late_water and link.deed == moved(60, :injector, 0)
}

test "turning the feed up doesn't read as the mistake" {
  var run = Run.new(Setup { level_mm: 130, each_patch_g: 22_000 })
  run.move(:door, 15)
  run.move(:regulator, 60)
  run.move(:cutoff, 30)
  run.set_gradient(5)
  run.advance(60)
  run.move(:injector, 20)
  run.advance(420)
  expect line_about(run, :late_water)
    == "From 3:55 to 7:58, the water was getting low and had too little feed (injector left at 20% from 1:00). Feeding sooner would have left 64 mm more."
}

// ---- Too little water for a fall ----

// Five minutes up a hill with little or no feed, and then a steep fall.
fn over_the_summit(level_mm: Int, injector: Int, tank_g: Int = 9_000_000) -> Run {
  var run = Run.new(Setup { pressure_kpa: 1550, level_mm, each_patch_g: 25_000, tank_g })
  run.move(:door, 15)
  run.move(:regulator, 45)
  run.move(:cutoff, 35)
  run.move(:injector, injector)
  run.set_gradient(15)
  run.advance(300)
  run.set_gradient(-25)
  run.move(:regulator, 0)
  run.move(:brake, 18)
  run.advance(10)
  run.move(:injector, 100)
  run.advance(170)
  run
}

test "low water over a summit is traced to the feed on the way up" {
  run = over_the_summit(level_mm: 150, injector: 10)
  finding = only_finding(run, :water)
  expect (finding.shortage.worst.true_level_mm, finding.shortage.worst.second) == (37, 302)
  expect finding.links.map(link => link.gain) == [75, 63, 14]
  expect line_about(run, :unready_for_fall)
    == "From 0:00 to 4:59, the boiler held too little for the fall ahead (injector left at 10% from 0:00). Feeding for it would have left 63 mm more. The glass would have been 100% full at 5:00."
}

test "a link about feeding for a fall names no action if the injector was never moved" {
  run = over_the_summit(level_mm: 130, injector: 0)
  finding = only_finding(run, :water)
  expect (finding.shortage.worst.true_level_mm, finding.shortage.worst.second) == (0, 309)
  expect finding.links.map(link => link.gain) == [88, 75, 19, 13]
  expect line_about(run, :unready_for_fall)
    == "From 0:00 to 4:59, the boiler held too little for the fall ahead. Feeding for it would have left 88 mm more. The glass would have been 96% full at 5:00."
}

test "nobody is told to feed for a fall from an empty tank" {
  causes = causes_of(over_the_summit(level_mm: 130, injector: 0, tank_g: 0), :water)
  expect causes.has(:downhill) and not causes.has(:unready_for_fall)
}

test "the feed for a fall stops before the boiler primes" {
  var run = Run.new(Setup { pressure_kpa: 1550, level_mm: 220, each_patch_g: 25_000 })
  run.advance(300)
  run.set_gradient(-70)
  run.move(:brake, 100)
  run.advance(20)
  worst = only_finding(run, :water).shortage.worst
  expect (worst.true_level_mm, worst.second) == (3, 301)

  link = only_link(run, :unready_for_fall)
  expect (link.from_second, link.to_second, link.gain) == (0, 299, 37) and not link.would_prime
}

test "low water that's worst on the level isn't put down to a fall" {
  var run = Run.new(Setup { pressure_kpa: 1550, level_mm: 45 })
  run.set_gradient(20)
  run.advance(120)
  run.set_gradient(0)
  run.advance(5)
  causes = causes_of(run, :water)
  expect causes.has(:late_water) and not causes.has(:unready_for_fall)
}

test "the glass that a link gives is frozen if its cocks were shut" {
  var run = Run.new(Setup { pressure_kpa: 1550, level_mm: 105, each_patch_g: 25_000 })
  run.move(:gauge_cocks, 0)
  run.advance(120)
  run.set_gradient(-20)
  run.advance(5)
  expect run.readings().gauge_percent == 40
  expect only_link(run, :unready_for_fall).gauge_percent == 40
}
