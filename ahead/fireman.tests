// Checks the look ahead against a crew who really make the trip, by the library's own calls. They
// go by the readings, and share no code with it.

import random
import ../firing { Run, Setup, describe_outlook }
import ../helpers { pick }
import ../model/engine { Control }
import ./line { Section }
import ./outlook { Onset }

// A run so far, and what it's asked.
data Question { run: Run, set_pressure: Int, line: List<Section>, followed_from: Int }

// Any engine, with coal or water that may run out, and with its controls left anywhere.
fn draw_question(seed: u64) -> Question {
  var rng = random.new(seed)
  set_pressure = pick(edit rng, [1550, 1550, rng.between(800, 1800)])
  var run = Run.new(Setup {
    set_pressure_kpa: set_pressure,
    pressure_kpa: set_pressure - rng.below(set_pressure / 8),
    level_mm: rng.between(60, 240),
    each_patch_g: pick(edit rng, [12_000, 22_000, 26_000]),
    bunker_g: pick(edit rng, [0, 62_000, 3_000_000, 3_000_000]),
    tank_g: pick(edit rng, [400_000, 9_000_000, 9_000_000]),
    train_kg: rng.between(50_000, 300_000),
  })

  for control in Control.all {
    if rng.below(3) == 0 {
      run.move(control, rng.below(if control == :brake { 3 } else { 40 }))
    }
  }

  run.advance(rng.below(60))

  // Some sections are so short that the train passes them within a second.
  var line = List<Section>(), metre = pick(edit rng, [0, 0, 0, 100])
  for _ in 0..rng.below(8) {
    gradient = pick(edit rng, [-20, -5, 0, 0, 9, 15])
    line.push(Section {
      metre,
      gradient,
      regulator: if gradient < 0 { 0 } else { rng.between(20, 30 + 4 * gradient) },
      cutoff: rng.between(20, 40),
      brake: max(-gradient / 2, 0),
    })

    metre += pick(edit rng, [1, rng.between(300, 3000), rng.between(300, 3000)])
  }

  Question { run, set_pressure, line, followed_from: rng.below(200) }
}

// What the crew first run short of in 15 minutes, if the fireman starts at a second.
fn Question.make_trip(self, starts_at: Int) -> Onset? {
  var run = copy @run
  for _ in 0..900 {
    second = run.readings().second
    if second >= @followed_from { drive(edit run, @line) }
    if second >= starts_at { fire(edit run, @set_pressure, second - starts_at) }
    run.advance(1)

    now = run.readings()
    onset = Onset { supply: :water, second: now.second, metre: now.distance_mm / 1000 }
    if now.is_water_low { return onset }
    if now.controls.regulator > 0 and 100 * now.pressure_kpa < 85 * @set_pressure {
      return Onset { ..onset, supply: :steam }
    }
  }

  none
}

fn drive(edit run: Run, line: [Section]) {
  distance_mm = run.readings().distance_mm
  section = line.last_where(section => 1000 * section.metre <= distance_mm) else return
  run.set_gradient(section.gradient)
  run.move(:regulator, section.regulator)
  run.move(:cutoff, section.cutoff)
  run.move(:brake, section.brake)
}

fn fire(edit run: Run, set_pressure: Int, seconds_worked: Int) {
  now = run.readings()
  run.move(:door, 15)
  run.move(:damper, 100)
  run.move(:blower, if 100 * now.pressure_kpa < 95 * set_pressure { 100 } else { 0 })

  has_room = now.water_g.boiler < 4_800_000 + 225 * 8000
  is_feeding = now.true_level_mm < 75 or (has_room and 10 * now.pressure_kpa >= 9 * set_pressure)
  run.move(:injector, if is_feeding { 100 } else { 0 })

  if seconds_worked % 10 == 0 and now.coal_g.grate < 300_000 and now.coal_g.bunker > 0 {
    grams = now.patches.map(patch => patch.fresh_g + patch.burning_g)
    thinnest = grams.find_where(these => grams.all(those => these <= those)) else panic("none")
    run.shovel(thinnest, min(5000, now.coal_g.bunker))
  }
}

// How many seconds a crew who only hear the line think that they have.
fn seconds_heard(line: Str) -> Int {
  advice = line.cut_text(". Start ").1 else panic("no time to start")
  match advice.words().list() {
    ["now."] => 0
    ["within", count, unit] => {
      number = count.to_int() else panic("not a number")
      if unit.starts_with("minute") { 60 * number } else { number }
    }
    else => panic("not understood")
  }
}

const never_starts = 1_000_000

test "a crew that makes the trip finds it just as they were told" (seed: u64, wait: u16) {
  set_time_limit(120s)
  question = draw_question(seed)
  now = question.run.readings().second
  left_alone = question.make_trip(never_starts)
  answer = question.run.look_ahead(question.line, question.followed_from)
  match answer {
    :clear => expect left_alone is none
    :in_time(told) => {
      expect left_alone == told.left_alone and told.asked_at == now and told.start_by >= now
      last_heard = now + seconds_heard(describe_outlook(answer))
      expect told.start_by - 60 < last_heard <= told.start_by
      for start in [now, now + Int(wait) % (told.start_by - now + 1), last_heard, told.start_by] {
        expect question.make_trip(start) is none
      }

      expect question.make_trip(told.start_by + 1) is not none
    }
    :too_late(told) => {
      expect left_alone == told.left_alone and told.asked_at == now
      expect question.make_trip(now) == told.starting_now
    }
  }
}

// This keeps that test from passing by never meeting one of the answers.
test "the drawn questions get each kind of answer" {
  answers = List.filled_by(40, seed => {
    question = draw_question(u64(seed))
    question.run.look_ahead(question.line, question.followed_from)
  })

  expect answers.count(answer => answer is :clear) >= 5
  expect answers.count(answer => answer is :in_time(_)) >= 5
  expect answers.count(answer => answer is :too_late(_)) >= 5
}

// A standing engine whose water goes by the safety valve, and is low so many seconds from now.
fn low_in(seconds: Int) -> Question {
  var run = Run.new(Setup { pressure_kpa: 1550, level_mm: 170, each_patch_g: 25_000 })
  run.move(:blower, 30)
  var later = copy run
  later.advance(3600)
  run.advance(later.shortages()[0].first.second - seconds)
  Question { run, set_pressure: 1550, line: [], followed_from: 0 }
}

test "a look ahead sees the 900th second, and not the next" {
  expect low_in(901).run.look_ahead([], 0) == :clear

  question = low_in(900)
  :in_time(told) = question.run.look_ahead([], 0) else panic("not in time")
  expect told.left_alone.second == question.run.readings().second + 900

  // A second's feed is enough, so every start that there is has been tried.
  expect told.start_by == told.left_alone.second - 1
  expect question.make_trip(told.start_by) is none
}
