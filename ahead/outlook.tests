import ../firing { Run, Setup, describe_outlook }
import ./line { Section }

fn section(metre: Int, gradient: Int, regulator: Int, cutoff: Int, brake: Int) -> Section {
  Section { metre, gradient, regulator, cutoff, brake }
}

const hill: List<Section> = [
  section(0, 0, 25, 25, 0),
  section(2000, 20, 100, 35, 0),
  section(6000, -20, 0, 25, 14),
]

const on_the_hill = Onset { supply: :steam, second: 463, metre: 3725 }

test "left alone, steam runs short on the hill, and there's time to start" {
  expect Run.new(Setup {}).look_ahead(hill, 120)
    == :in_time(InTime { left_alone: on_the_hill, start_by: 273, asked_at: 0 })
}

// The driver follows the hill from 2:00, and hasn't left the level.
fn under_way(until: Int) -> Run {
  var run = Run.new(Setup {})
  run.advance(min(until, 120))
  if until < 120 { return run }

  run.move(:regulator, 25)
  run.move(:cutoff, 25)
  run.advance(until - 120)
  run
}

test "only the second of asking changes, up to the last moment to start" {
  asked_at = each(240, 273)
  expect under_way(asked_at).look_ahead(hill, 120)
    == :in_time(InTime { left_alone: on_the_hill, start_by: 273, asked_at })
  expect under_way(274).look_ahead(hill, 120) is :too_late(_)
}

test "after the last moment to start, a look ahead says what runs short even so" {
  starting_now = Onset { supply: :water, second: 711, metre: 6013 }
  expect under_way(300).look_ahead(hill, 120)
    == :too_late(TooLate { left_alone: on_the_hill, starting_now, asked_at: 300 })
}

const rise: List<Section> = [
  section(0, 0, 25, 25, 0),
  section(3000, 9, 100, 35, 0),
  section(7500, -5, 0, 25, 3),
]

test "the time to start by is before the first start that fails, though a later one doesn't" {
  var run = Run.new(Setup { level_mm: 200, each_patch_g: 22_000 })
  left_alone = Onset { supply: :water, second: 526, metre: 8788 }
  expect run.look_ahead(rise, 0) == :in_time(InTime { left_alone, start_by: 286, asked_at: 0 })

  for second in 0..=363 {
    if second is 287 | 363 {
      expect (run.look_ahead(rise, 0) is :too_late(_)) == (second == 287)
    }

    now = rise.last_where(part => part.metre * 1000 <= run.readings().distance_mm)
      else panic("none")
    run.set_gradient(now.gradient)
    run.move(:regulator, now.regulator)
    run.move(:cutoff, now.cutoff)
    run.advance(1)
  }
}

test "if both supplies are short already, water is named for the next second" {
  var run = Run.new(Setup { pressure_kpa: 1000, level_mm: 40 })
  run.move(:regulator, 30)
  run.advance(10)
  expect run.shortages().map(shortage => shortage.last.second) == [10, 10]

  onset = Onset { supply: :water, second: 11, metre: 11 }
  expect run.look_ahead([], 0)
    == :too_late(TooLate { left_alone: onset, starting_now: onset, asked_at: 10 })
  expect describe_outlook(run.look_ahead([], 0))
    == "Left alone, water runs short in 1 second, at 11 m. Even starting now, water runs short in 1 second, at 11 m.\n"
}

test "nothing runs short if the hill is too far off, or there's no line" {
  run = Run.new(Setup {})
  expect run.look_ahead(hill, each(900, Int.max_value())) == :clear
  expect run.look_ahead([], 120) == :clear
  expect run.look_ahead([section(each(1, Int.max_value()), -100, 100, 75, 0)], 0) == :clear
}

test "each kind of answer is told in a line" {
  expect describe_outlook(under_way(240).look_ahead(hill, 120))
    == "Left alone, steam runs short in 4 minutes, at 3,725 m. Start within 33 seconds.\n"
  expect describe_outlook(under_way(300).look_ahead(hill, 120))
    == "Left alone, steam runs short in 3 minutes, at 3,725 m. Even starting now, water runs short in 7 minutes, at 6,013 m.\n"
  expect describe_outlook(Run.new(Setup {}).look_ahead(each(hill, []), 900))
    == "Nothing runs short in the next 15 minutes.\n"
}

test "the line's times count down from the second of asking" {
  (asked_at, shortage, start) = each(
    (10, "8 minutes", "within 4 minutes"),
    (13, "8 minutes", "within 4 minutes"),
    (14, "7 minutes", "within 4 minutes"),
    (213, "4 minutes", "within 1 minute"),
    (214, "4 minutes", "within 59 seconds"),
    (272, "3 minutes", "within 1 second"),
    (273, "3 minutes", "now"),
  )

  expect describe_outlook(under_way(asked_at).look_ahead(hill, 120))
    == "Left alone, steam runs short in {shortage}, at 3,725 m. Start {start}.\n"
}

test "with 4:33 to start in, the crew isn't told 5 minutes, which would be too late" {
  expect describe_outlook(under_way(0).look_ahead(hill, 120))
    == "Left alone, steam runs short in 8 minutes, at 3,725 m. Start within 4 minutes.\n"
  expect under_way(4 * 60).look_ahead(hill, 120) is :in_time(_)
  expect under_way(5 * 60).look_ahead(hill, 120) is :too_late(_)
}

test "an answer that's kept gives the same line after the run has moved on" {
  var run = under_way(10)
  answer = run.look_ahead(hill, 120)
  expect answer == :in_time(InTime { left_alone: on_the_hill, start_by: 273, asked_at: 10 })

  run.advance(110)
  run.move(:regulator, 25)
  run.move(:cutoff, 25)
  run.advance(60)
  expect describe_outlook(answer)
    == "Left alone, steam runs short in 8 minutes, at 3,725 m. Start within 4 minutes.\n"
}

test "a line is refused for the number that's wrong, even where the train would never come" {
  run = Run.new(Setup {})
  expect run.look_ahead([hill[1], each(hill[1], hill[0])], 0) fails :metres_out_of_order
  expect run.look_ahead([section(-1, 0, 0, 0, 0)], 0) fails :bad_metre
  expect run.look_ahead(hill + [section(900_000, each(-101, 101), 0, 0, 0)], 0) fails :bad_gradient
  expect run.look_ahead(hill, -1) fails :bad_second

  percent = each(-1, 101)
  expect run.look_ahead(hill + [section(900_000, 0, percent, 0, 0)], 0) fails :bad_percent
  expect run.look_ahead(hill + [section(900_000, 0, 0, percent, 0)], 0) fails :bad_percent
  expect run.look_ahead(hill + [section(900_000, 0, 0, 0, percent)], 0) fails :bad_percent
}

test "there's no looking ahead once the plug has melted" {
  var run = Run.new(Setup { level_mm: 0 })
  run.set_gradient(-10)
  run.advance(19)
  expect run.look_ahead([], 0) succeeds
  run.advance(1)
  expect run.look_ahead([], 0) fails :plug_melted
}

test "looking ahead changes nothing in the run or its debrief" {
  var asked = under_way(240), unasked = under_way(240)
  asked.move(:regulator, 100)
  unasked.move(:regulator, 100)
  for _ in 0..4 {
    _ = asked.look_ahead(hill, 120)
    asked.advance(60)
    unasked.advance(60)
  }

  expect asked.readings() == unasked.readings()
  expect asked.debrief() == unasked.debrief() and not asked.debrief().is_empty()
}
