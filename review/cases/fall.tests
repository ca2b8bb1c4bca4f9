// A falling gradient that sent the water off the firebox.

import /firing { Run, Setup }
import ../history { Deed }
import ./debriefs { line_about, lines_of, only_finding, only_link }

test "a summit is blamed for just what the gradient took" {
  var run = Run.new(Setup { level_mm: 105, each_patch_g: 0 })
  run.advance(30)
  run.set_gradient(-20)
  run.advance(5)
  link = only_finding(run, :water).links[0]
  expect link.cause == :downhill and link.gain == 60
  expect link.deed == Deed { second: 30, action: :gradient(-20) }
}

test "a gentle fall isn't blamed for the steep one that follows it" {
  var run = Run.new(Setup { level_mm: 120, each_patch_g: 0 })
  run.advance(60)
  for fall in 1..=30 {
    run.set_gradient(-fall)
    run.advance(1)
  }

  run.advance(30)
  expect run.shortages().map(s => (s.worst.second, s.worst.true_level_mm)) == [(90, 30)]

  link = only_link(run, :downhill)
  expect (link.from_second, link.to_second, link.gain) == (89, 89, 90)
  expect link.deed == Deed { second: 89, action: :gradient(-30) } and link.stretch_count == 1
}

test "a fall only ends once a whole second is spent off it" {
  (level_seconds, from, gain) = each((0, "0:00", 45), (1, "2:01", 35))
  var run = Run.new(Setup { level_mm: 130, each_patch_g: 25_000 })
  run.move(:door, 15)
  run.move(:cutoff, 35)
  run.move(:regulator, 60)
  run.set_gradient(-10)
  run.advance(120)
  run.set_gradient(0)
  run.advance(level_seconds)
  run.set_gradient(-10)
  run.advance(180 - level_seconds)
  expect only_finding(run, :water).links[1].cause == :downhill
  expect line_about(run, :downhill)
    == "From {from} to 4:58, the falling gradient sent the water off the firebox (gradient to -10 in 1,000 at {from}). Level track would have left {gain} mm more."
}

// Three minutes down a fall, and then five up a hill, with no feed.
fn after_a_dip() -> Run {
  var run = Run.new(Setup { level_mm: 170, each_patch_g: 25_000 })
  run.move(:door, 15)
  run.move(:cutoff, 35)
  run.move(:regulator, 40)
  run.advance(60)
  run.set_gradient(-15)
  run.move(:regulator, 0)
  run.move(:brake, 8)
  run.advance(180)
  run.set_gradient(10)
  run.move(:brake, 0)
  run.move(:regulator, 70)
  run.advance(300)
  run
}

test "low water on a climb isn't put down to a fall that ended minutes before" {
  var run = after_a_dip()
  run.advance(120)
  expect lines_of(only_finding(run, :water)) == [
    "From 7:32 to 10:57, the water was getting low and had too little feed. Feeding sooner would have left 85 mm more.",
  ]
}

test "low water on a second fall is put down to just that one" {
  var run = after_a_dip()
  run.set_gradient(-10)
  run.move(:regulator, 0)
  run.move(:brake, 8)
  run.advance(30)
  [late, unready, fall] = lines_of(only_finding(run, :water)) else panic("not three links")
  expect late.contains("Feeding sooner would have left 51 mm more.")
  expect unready.contains("Feeding for it would have left 35 mm more.")
  expect fall
    == "From 9:00 to 9:25, the falling gradient sent the water off the firebox (gradient to -10 in 1,000 at 9:00). Level track would have left 30 mm more."
}
