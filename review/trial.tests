// Checks the debrief's promises against a second crew, who make the same trip by the library's own
// calls and put right just what one link names.

import ./causes { Cause }
import ./drawn/crew {
  Crew, Feeding, Remedy, first_crew, gain_from, gain_of, named_by, remedy_for, second_crew,
}
import ./drawn/reader { lessons_of }
import ./drawn/trips {
  Trip, Turn, draw_hill_trip, draw_idle_trip, draw_neglected_trip, draw_odd_trip, draw_rolling_trip,
  draw_sipping_trip, draw_starved_trip, draw_station_trip, draw_summit_trip, draw_trip,
}
import ./shortages { Shortage }

test "a crew that puts right just what a link names gets its gain" (seed: u64) {
  trip = each(draw_trip(seed), draw_odd_trip(seed), draw_hill_trip(seed), draw_neglected_trip(seed))
  first = first_crew(trip, :downhill)
  for finding in first.run.debrief() {
    for link in finding.links {
      gain = gain_from(trip, first, finding.shortage, named_by(link, finding.shortage))
      expect (link.cause, link.gain) == (link.cause, gain)
    }
  }
}

test "a crew that knows only a link's words and the notes gets its gain" (seed: u64) {
  set_time_limit(120s)
  trip = each(
    draw_trip(seed),
    draw_odd_trip(seed),
    draw_hill_trip(seed),
    draw_summit_trip(seed),
    draw_station_trip(seed),
  )
  first = first_crew(trip, :downhill)
  for finding in first.run.debrief() {
    (shortage, supply) = (finding.shortage, finding.shortage.supply)
    for lesson in lessons_of(finding) {
      crew =
        second_crew(trip, first, shortage, lesson.remedy, shortage.worst.second, lesson.feeding)
      gain = supply.amount(crew.run.readings()) - supply.amount(shortage.worst)
      expect (lesson.remedy.cause, gain) == (lesson.remedy.cause, lesson.gain)
    }
  }
}

test "and that crew is warned just when it would melt a plug that really held" (seed: u64) {
  trip = each(draw_trip(seed), draw_odd_trip(seed), draw_hill_trip(seed), draw_starved_trip(seed))
  first = first_crew(trip, :downhill)
  for finding in first.run.debrief() {
    shortage = finding.shortage
    for lesson in lessons_of(finding) {
      crew = second_crew(
        trip,
        first,
        shortage,
        lesson.remedy,
        shortage.last.second + 300,
        lesson.feeding,
      )
      is_sooner = crew.plug_melted_at is some(at) and at < (first.plug_melted_at else at + 1)
      expect lesson.plug_melts_at == if is_sooner { crew.plug_melted_at } else { none }
    }
  }
}

test "a link's words tell of just the feed that its remedy counts on" (seed: u64) {
  trip = each(draw_trip(seed), draw_odd_trip(seed), draw_hill_trip(seed), draw_starved_trip(seed))
  first = first_crew(trip, :downhill)
  for finding in first.run.debrief() {
    shortage = finding.shortage
    for lesson in lessons_of(finding) {
      crew = second_crew(trip, first, shortage, lesson.remedy, shortage.last.second + 300)
      expect lesson.feeding == Feeding {
        leaves_on_when_low: crew.has_left_feed_on,
        makes_up_from: crew.fed_more_at.map(at => if at < shortage.worst.second { 0 } else { at }),
      }
    }
  }
}

test "a link asks for more or earlier feed just when that crew had to give it" (seed: u64) {
  trip = each(draw_trip(seed), draw_odd_trip(seed), draw_hill_trip(seed), draw_neglected_trip(seed))
  first = first_crew(trip, :downhill)
  for finding in first.run.debrief() {
    for link in finding.links {
      shortage = finding.shortage
      remedy = remedy_for(trip, first, shortage, link.cause, link.from_second, link.to_second)
      crew = second_crew(trip, first, shortage, remedy, shortage.worst.second)
      expect (link.cause, link.needs_more_feed) == (link.cause, crew.fed_more_at is not none)
      expect link.needs_earlier_feed == crew.has_fed_earlier
    }
  }
}

test "a link warns of the plug just when that crew melts it before the first did" (seed: u64) {
  trip = each(draw_trip(seed), draw_odd_trip(seed), draw_hill_trip(seed), draw_neglected_trip(seed))
  first = first_crew(trip, :downhill)
  for finding in first.run.debrief() {
    for link in finding.links {
      remedy = named_by(link, finding.shortage)
      crew = second_crew(trip, first, finding.shortage, remedy, finding.shortage.last.second + 300)
      is_sooner = crew.plug_melted_at is some(at) and at < (first.plug_melted_at else at + 1)
      expect link.plug_melts_at == if is_sooner { crew.plug_melted_at } else { none }
    }
  }
}

test "a neglected fire is always named, and no remedy boils dry beside a full tank" (seed: u64) {
  run = first_crew(draw_neglected_trip(seed), :late_coal).run
  for finding in run.debrief().filter(finding => finding.shortage.supply == :steam) {
    expect finding.links.all(link => link.plug_melts_at is none)
    expect finding.links.any(link => link.cause == :late_coal)
  }
}

test "a link warns of priming just when that crew primes, and earlier feed never does" (seed: u64) {
  trip = each(draw_trip(seed), draw_odd_trip(seed), draw_hill_trip(seed), draw_summit_trip(seed))
  first = first_crew(trip, :downhill)
  for finding in first.run.debrief() {
    for link in finding.links {
      remedy = named_by(link, finding.shortage)
      crew = second_crew(trip, first, finding.shortage, remedy, finding.shortage.worst.second)
      has_primed = not first.primed_seconds.has_all(crew.primed_seconds)
      expect (link.cause, link.would_prime) == (link.cause, has_primed)
      expect not (has_primed and link.needs_earlier_feed)
    }
  }
}

test "a crew that feeds for a fall gets the link's gain, and sees its glass" (seed: u64) {
  trip = each(draw_summit_trip(seed), draw_hill_trip(seed))
  first = first_crew(trip, :downhill)
  for finding in first.run.debrief() {
    shortage = finding.shortage
    link = finding.links.first_where(link => link.cause == :unready_for_fall) else continue
    remedy = named_by(link, shortage)
    expect link.gain == gain_from(trip, first, shortage, remedy)

    crew = second_crew(trip, first, shortage, remedy, until: link.to_second + 1)
    expect link.gauge_percent == crew.run.readings().gauge_percent
  }
}

// This keeps the tests on such trips from passing by finding no link.
test "many of the drawn summits are blamed on the feed before them" {
  blamed = List.filled_by(40, seed => {
    findings = first_crew(draw_summit_trip(u64(seed)), :downhill).run.debrief()
    findings.any(finding => finding.links.any(link => link.cause == :unready_for_fall))
  })

  expect blamed.count(is_blamed => is_blamed) >= 15
}

test "many of the drawn waits are blamed on the injector, and many on the damper" {
  cause = each(Cause.water_under_load, :damper_shut)
  blamed = List.filled_by(40, seed => {
    findings = first_crew(draw_station_trip(u64(seed)), :downhill).run.debrief()
    findings.any(finding => finding.links.any(link => link.cause == cause))
  })

  expect blamed.count(is_blamed => is_blamed) >= 8
}

test "a fall is only blamed if the track fell all the way from there to the worst moment" (
  seed: u64,
) {
  trip = each(draw_rolling_trip(seed), draw_trip(seed), draw_odd_trip(seed))
  for finding in first_crew(trip, :downhill).run.debrief() {
    link = finding.links.first_where(link => link.cause == :downhill) else continue
    expect trip.turns[link.from_second..finding.shortage.worst.second].all(
      turn => turn.gradient < 0
    )
  }
}

// Whether a control that's set like this has a part in a mistake.
table is_at_fault(cause: Cause, control: Control, percent: Int) -> Bool {
  :door_left_open   | :door              | 26..=100 => true
  :damper_shut      | :damper            | 0..=69   => true
  :water_under_load | :injector          | 1..=100  => true
  :long_cutoff      | :cutoff            | 41..=100 => true
  :late_water       | :injector          | 0..=99   => true
  :unready_for_fall | :injector          | 0..=99   => true
  :blowing_off      | :damper or :blower | 1..=100  => true
  _                 | _                  | _        => false
}

test "the action that a link names has a part in the mistake, and still stands" (seed: u64) {
  trip = each(draw_trip(seed), draw_odd_trip(seed), draw_idle_trip(seed), draw_summit_trip(seed))
  for link in first_crew(trip, :downhill).run.debrief().flat_map(finding => finding.links) {
    some(deed) = link.deed else {
      // Then the engine was handed over that way, or nobody had fired yet.
      expect trip.turns[..link.from_second + 1].all(turn => is_as_handed_over(link.cause, turn))
      continue
    }

    since = trip.turns[deed.second..link.from_second + 1]
    match deed.action {
      :move(movement) => {
        expect is_at_fault(link.cause, movement.control, movement.percent)
        expect since.all(turn => turn.controls.at(movement.control) == movement.percent)
      }
      :gradient(gradient) => {
        expect link.cause == :downhill and gradient < 0
        expect since.all(turn => turn.gradient == gradient)
      }
      :shovel(shovelful) => {
        expect link.cause is :late_coal | :uneven_coal | :too_much_coal
        expect since[0].shovelful == shovelful and since[1..].all(turn => turn.shovelful is none)
      }
      :train_kg(_) => panic("a train's weight is no mistake")
    }
  }
}

fn is_as_handed_over(cause: Cause, turn: Turn) -> Bool {
  match cause {
    :late_coal => turn.shovelful is none
    :long_cutoff => turn.controls.cutoff == 75
    :late_water | :unready_for_fall => turn.controls.injector == 0
    :blowing_off => turn.controls.damper == 100
    else => false
  }
}

// The first and last seconds of each stretch before a shortage. A minute's break ends one. Of the
// falls, only the one that the worst moment is on counts, and any break ends that.
fn stretches_before(shortage: Shortage, first: Crew) -> List<(Int, Int)> {
  longest_break = if first.cause == :downhill { 0 } else { 59 }
  var stretches = List<(Int, Int)>()
  for second in first.lapses.filter(
    at => shortage.first.second - 900 <= at < shortage.worst.second
  ) {
    if edit stretches.last() is some(stretch) and second - stretch.1 - 1 <= longest_break {
      stretch.1 = second
    } else {
      stretches.push((second, second))
    }
  }

  if first.cause == :downhill {
    stretches.retain(fall => fall.1 + 1 == shortage.worst.second)
  }

  stretches
}

// Where the crew had whatever is at fault in a mistake. No control is at fault in one about coal.
fn settings(cause: Cause, turn: Turn) -> List<Int> {
  match cause {
    :late_coal | :uneven_coal | :too_much_coal => []
    :door_left_open => [turn.controls.door]
    :damper_shut => [turn.controls.damper]
    :water_under_load | :late_water | :unready_for_fall => [turn.controls.injector]
    :long_cutoff => [turn.controls.cutoff]
    :blowing_off => [turn.controls.damper, turn.controls.blower]
    :downhill => [turn.gradient]
  }
}

// The seconds at which a link may begin: the first of each stretch, and within one the first lapse
// from each movement on.
fn starts_before(shortage: Shortage, trip: Trip, first: Crew) -> List<Int> {
  var starts = List<Int>()
  for (from, to) in stretches_before(shortage, first) {
    starts.push(from)
    for at in from + 1..=to {
      if settings(first.cause, trip.turns[at]) != settings(first.cause, trip.turns[at - 1]) {
        starts.push_unique(first.lapses.first_where(lapse => lapse >= at) else panic("no lapse"))
      }
    }
  }

  starts
}

test "a link goes back as far as the harm does, and no further" (seed: u64) {
  set_time_limit(120s)
  expect_links_to_match_the_harm(
    each(draw_trip(seed), draw_odd_trip(seed), draw_idle_trip(seed), draw_sipping_trip(seed))
  )
}

test "that holds over a summit" (seed: u64) {
  set_time_limit(120s)
  expect_links_to_match_the_harm(draw_summit_trip(seed))
}

test "that holds on a line that dips again and again" (seed: u64) {
  set_time_limit(120s)
  expect_links_to_match_the_harm(draw_rolling_trip(seed))
}

test "that holds in the station and while coasting" (seed: u64) {
  expect_links_to_match_the_harm(draw_station_trip(seed))
}

test "that holds on trips where only being careful after the last lapse would gain enough" {
  expect_links_to_match_the_harm(draw_trip(each(1325, 3347, 5431)))
}

fn expect_links_to_match_the_harm(trip: Trip) {
  findings = first_crew(trip, :downhill).run.debrief()
  for cause in Cause.all {
    var first = first_crew(trip, cause)
    (least, least_extra) = if cause.supply == :steam { (25, 10) } else { (10, 4) }
    for finding in findings.filter(finding => finding.shortage.supply == cause.supply) {
      shortage = finding.shortage
      if cause == :unready_for_fall { first = first_crew(trip, cause, shortage.worst.gradient) }
      stretches = stretches_before(shortage, first)
      links = finding.links.filter(link => link.cause == cause)
      until = links.first()?.to_second else stretches.last()?.1 else 0
      starts = starts_before(shortage, trip, first).filter(from => from <= until)
      gains = starts.map(from => gain_of(trip, first, shortage, cause, from, until))

      [link] = links else {
        // The injector is let off in two more cases, which the next test tries.
        expect links.is_empty()
        expect cause == :water_under_load or gains.all(gain => gain < least)
        continue
      }

      start = starts.find(link.from_second) else panic("no start")
      named = stretches.filter(stretch => stretch.1 >= link.from_second)
      expect named[link.stretch_count - 1].1 == link.to_second
      expect link.gain >= least and gains.all(gain => gain < link.gain + least_extra)

      // Beginning any later would lose the link, or lose too much of what could be gained.
      for at in start + 1..starts.size {
        expect gains[at] < least
          or gains.any(gain => gain >= gains[at] + least_extra)
          or is_let_off(trip, first, shortage, starts[at], until)
      }
    }
  }
}

test "the injector is let off just for water that was needed, or that cost next to nothing" (
  seed: u64,
) {
  set_time_limit(120s)
  trip = each(
    draw_trip(seed),
    draw_odd_trip(seed),
    draw_hill_trip(seed),
    draw_sipping_trip(seed),
    draw_station_trip(seed),
  )
  first = first_crew(trip, :water_under_load)
  for finding in first.run.debrief().filter(finding => finding.shortage.supply == :steam) {
    shortage = finding.shortage
    if finding.links.first_where(link => link.cause == :water_under_load) is some(link) {
      expect not brings_low_water(trip, first, shortage, link.from_second, link.to_second)
      expect cost_of_feed(trip, first, shortage, link.from_second, link.to_second) >= 10
      continue
    }

    // If feeding differently would clearly have helped, one such way has to have such an excuse.
    stretches = stretches_before(shortage, first)
    spans = starts_before(shortage, trip, first).flat_map(
      from => stretches.filter(stretch => from <= stretch.1).map(stretch => (from, stretch.1))
    )
    helpful = spans.filter(
      ((from, to)) => gain_of(trip, first, shortage, :water_under_load, from, to) >= 25
    )
    if helpful.any(((from, to)) => from == stretches[0].0 or to == stretches.last()?.1) {
      expect helpful.any(((from, to)) => {
        brings_low_water(trip, first, shortage, from, to)
          or cost_of_feed(trip, first, shortage, from, to) < 10
      })
    }
  }
}

test "an excuse for the later feed doesn't let off what came just before it" (seed: u64) {
  trip = each(draw_trip(seed), draw_sipping_trip(seed))
  first = first_crew(trip, :water_under_load)
  for finding in first.run.debrief().filter(finding => finding.shortage.supply == :steam) {
    shortage = finding.shortage
    ends = stretches_before(shortage, first).map(stretch => stretch.1)
    to = ends.last() else continue
    starts = starts_before(shortage, trip, first)
    gains = starts.map(from => gain_of(trip, first, shortage, first.cause, from, to))

    // The latest start that does about as well as the best, and has no excuse.
    for at, from in reverse starts {
      is_close = gains[at] >= 25 and gains.all(gain => gain < gains[at] + 10)
      if not is_close or is_let_off(trip, first, shortage, from, to) { continue }

      // It's the link, unless the last stretch adds nothing.
      earlier = ends.filter(end => from <= end < to)
      if earlier.all(end => gain_of(trip, first, shortage, first.cause, from, end) < gains[at]) {
        link = finding.links.first_where(link => link.cause == :water_under_load)
        expect link?.from_second == from and link?.to_second == to
      }

      break
    }
  }
}

// Whether there's an excuse for the first crew's mistake between these times.
fn is_let_off(trip: Trip, first: Crew, shortage: Shortage, from: Int, to: Int) -> Bool {
  first.cause == :water_under_load
    and (brings_low_water(trip, first, shortage, from, to)
      or cost_of_feed(trip, first, shortage, from, to) < 10)
}

// What a crew loses by feeding under load between these times as the first crew did. It may or may
// not have filled the boiler earlier, so this is the greater of the two.
fn cost_of_feed(trip: Trip, first: Crew, shortage: Shortage, from: Int, to: Int) -> Int {
  remedy = remedy_for(trip, first, shortage, :water_under_load, from, to)
  [remedy, Remedy { ..remedy, may_prepare: false }]
      .map(careful => {
        careless = Remedy { ..careful, may_correct: false }
        gain_from(trip, first, shortage, careful) - gain_from(trip, first, shortage, careless)
      })
      .max()
    else never
}

// Whether feeding differently ever leaves the water low, and lower than the first crew had it, up
// to five minutes after the shortage.
fn brings_low_water(trip: Trip, first: Crew, shortage: Shortage, from: Int, to: Int) -> Bool {
  remedy = remedy_for(trip, first, shortage, :water_under_load, from, to)
  crew = second_crew(trip, first, shortage, remedy, until: shortage.last.second + 300)
  for second, level in crew.levels_left {
    if level < 50 and level < first.levels_left[second] { return true }
  }

  false
}

test "a link begins and ends with stretches that made things worse" (seed: u64) {
  trip = each(draw_trip(seed), draw_odd_trip(seed))
  for finding in first_crew(trip, :downhill).run.debrief() {
    for link in finding.links.filter(link => link.stretch_count > 1) {
      first = first_crew(trip, link.cause, finding.shortage.worst.gradient)
      (shortage, from, to) = (finding.shortage, link.from_second, link.to_second)
      named = stretches_before(shortage, first).filter(stretch => from <= stretch.1 <= to)
      expect gain_of(trip, first, shortage, link.cause, named[1].0, to) < link.gain
        or is_let_off(trip, first, shortage, named[1].0, to)
      expect gain_of(trip, first, shortage, link.cause, from, named[named.size - 2].1) < link.gain
    }
  }
}

fn expect_gains_with_the_same_feed(trip: Trip) {
  first = first_crew(trip, :downhill)
  for finding in first.run.debrief() {
    shortage = finding.shortage
    for link in finding.links {
      if link.needs_earlier_feed or link.needs_more_feed { continue }

      var crew = Crew.after(first, trip, link.cause, shortage.worst.gradient)
      for second, turn in trip.turns[..shortage.worst.second] {
        crew.take_turn(turn, is_careful: link.from_second <= second <= link.to_second)
        crew.run.advance(1)
      }

      supply = shortage.supply
      expect supply.amount(crew.run.readings()) - supply.amount(shortage.worst) == link.gain
    }
  }
}

test "a crew needn't change its feed to get a gain, unless the link says so" (seed: u64) {
  expect_gains_with_the_same_feed(each(draw_trip(seed), draw_odd_trip(seed)))
}

test "that holds on trips where a different feed would add to a gain, or save the plug" {
  expect_gains_with_the_same_feed(draw_trip(each(9, 5225, 21_474_836_491)))
}
