// A long cutoff at speed.

import /firing { Run, Setup }
import ./debriefs { line_about, lines_of, only_finding, only_link }
import ./runs { climbing, fire_for, moved }

test "a long cutoff at speed is put down to the driver" {
  var run = climbing()
  fire_for(edit run, 240)
  run.move(:cutoff, 75)
  fire_for(edit run, 120)
  link = only_finding(run, :steam).links[0]
  expect link.cause == :long_cutoff and link.deed == moved(240, :cutoff, 75)
}

test "a link about a cutoff that was never moved names no action" {
  var run = Run.new(Setup { level_mm: 240, each_patch_g: 22_000 })
  run.move(:door, 15)
  run.move(:regulator, 100)
  run.advance(180)
  expect run.shortages().map(s => s.worst.pressure_kpa) == [1020]
  expect lines_of(only_finding(run, :steam)) == [
    "From 0:21 to 2:59, the driver used a long cutoff at speed. Shortening it would have left 210 kPa more.",
  ]
}

test "the gain from a shorter cutoff doesn't count on shutting the injector off too" {
  var careless = climbing(Setup { each_patch_g: 22_000, level_mm: 200, train_kg: 100_000 })
  careless.advance(240)
  var careful = copy careless
  careless.move(:cutoff, 75)
  careful.move(:cutoff, 40)
  careless.advance(300)
  careful.advance(300)

  link = only_link(careless, :long_cutoff)
  expect (link.from_second, link.to_second) == (240, 539)
  expect link.gain == careful.readings().pressure_kpa - careless.readings().pressure_kpa
}

test "a link says so if the water that a shorter cutoff saves would have made the boiler prime" {
  var careless = climbing(Setup { each_patch_g: 22_000, level_mm: 233, train_kg: 100_000 })
  careless.move(:injector, 100)
  careless.advance(60)
  var careful = copy careless
  careless.move(:cutoff, 75)
  careful.move(:cutoff, 40)
  careless.advance(300)
  careful.advance(300)

  expect careful.readings().is_priming and not careless.readings().is_priming
  expect line_about(careless, :long_cutoff).ends_with(
    " But the boiler would have been so full that it primed, and the engine would have lost pull."
  )
}
