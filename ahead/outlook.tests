import ../firing { Run, Setup }
import ./line { Section }

fn section(metre: Int, gradient: Int, regulator: Int, cutoff: Int, brake: Int) -> Section {
  Section { metre, gradient, regulator, cutoff, brake }
}

const hill: List<Section> = [
  section(0, 0, 25, 25, 0),
  section(2000, 20, 100, 35, 0),
  section(6000, -20, 0, 25, 14),
]

test "left alone, steam runs short on the hill" {
  expect Run.new(Setup {}).look_ahead(hill, 120)
    == Onset { supply: :steam, second: 463, metre: 3725 }
}

test "nothing runs short if the hill is too far off, or there's no line" {
  run = Run.new(Setup {})
  expect run.look_ahead(hill, each(900, Int.max_value())) is none
  expect run.look_ahead([], 120) is none
  expect run.look_ahead([section(each(1, Int.max_value()), -100, 100, 75, 0)], 0) is none
}

test "a line is refused for the number that's wrong, even where the train would never come" {
  run = Run.new(Setup {})
  expect run.look_ahead([hill[1], each(hill[1], hill[0])], 0) fails :metres_out_of_order
  expect run.look_ahead([section(-1, 0, 0, 0, 0)], 0) fails :bad_metre
  expect run.look_ahead(hill + [section(900_000, each(-101, 101), 0, 0, 0)], 0) fails :bad_gradient
  expect run.look_ahead(hill, -1) fails :bad_second

  percent = each(-1, 101)
  expect run.look_ahead(hill + [section(900_000, 0, percent, 0, 0)], 0) fails :bad_percent
  expect run.look_ahead(hill + [section(900_000, 0, 0, percent, 0)], 0) fails :bad_percent
  expect run.look_ahead(hill + [section(900_000, 0, 0, 0, percent)], 0) fails :bad_percent
}

test "there's no looking ahead once the plug has melted" {
  var run = Run.new(Setup { level_mm: 0 })
  run.set_gradient(-10)
  run.advance(19)
  expect run.look_ahead([], 0) succeeds
  run.advance(1)
  expect run.look_ahead([], 0) fails :plug_melted
}
