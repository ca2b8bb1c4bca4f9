// Checks what a link blames: its cause, its action and its times. The lapses, and what each choice
// of times would gain, come from the crews.

import /model/engine { Control }
import ../causes { Cause }
import ../shortages { Shortage }
import ./crew { Episode, Plan, episodes, first_crew }
import ./trips {
  Trip, Turn, draw_hill_trip, draw_idle_trip, draw_odd_trip, draw_rolling_trip, draw_sipping_trip,
  draw_station_trip, draw_summit_trip, draw_trip,
}

// On how many of forty such trips a cause is blamed.
fn times_blamed(cause: Cause, draw: fn(u64) -> Trip) -> Int {
  runs = List.filled_by(40, seed => first_crew(draw(u64(seed))).run)
  runs.count(run => run.debrief().any(finding => finding.links.any(link => link.cause == cause)))
}

// These two keep the tests on such trips from passing by finding no link.
test "many of the drawn summits are blamed on the feed before them" {
  expect times_blamed(:unready_for_fall, draw_summit_trip) >= 15
}

test "many of the drawn waits are blamed on the injector, and many on the damper" {
  expect times_blamed(each(Cause.water_under_load, :damper_shut), draw_station_trip) >= 8
}

test "a fall is only blamed if the track fell all the way from there to the worst moment" (
  seed: u64,
) {
  trip = each(draw_rolling_trip(seed), draw_trip(seed), draw_odd_trip(seed))
  for finding in first_crew(trip).run.debrief() {
    link = finding.links.first_where(link => link.cause == :downhill) else continue
    expect trip.turns[link.from_second..finding.shortage.worst.second].all(
      turn => turn.gradient < 0
    )
  }
}

// Whether a control that's set like this has a part in a mistake.
table is_at_fault(cause: Cause, control: Control, percent: Int) -> Bool {
  :door_left_open   | :door              | 26..=100 => true
  :damper_shut      | :damper            | 0..=69   => true
  :water_under_load | :injector          | 1..=100  => true
  :long_cutoff      | :cutoff            | 41..=100 => true
  :late_water       | :injector          | 0..=99   => true
  :unready_for_fall | :injector          | 0..=99   => true
  :blowing_off      | :damper or :blower | 1..=100  => true
  _                 | _                  | _        => false
}

test "the action that a link names has a part in the mistake, and still stands" (seed: u64) {
  trip = each(draw_trip(seed), draw_odd_trip(seed), draw_idle_trip(seed), draw_summit_trip(seed))
  for link in first_crew(trip).run.debrief().flat_map(finding => finding.links) {
    some(deed) = link.deed else {
      // Then the engine was handed over that way, or nobody had fired yet.
      expect trip.turns[..link.from_second + 1].all(turn => is_as_handed_over(link.cause, turn))
      continue
    }

    since = trip.turns[deed.second..link.from_second + 1]
    match deed.action {
      :move(movement) => {
        expect is_at_fault(link.cause, movement.control, movement.percent)
        expect since.all(turn => turn.controls.at(movement.control) == movement.percent)
      }
      :gradient(gradient) => {
        expect link.cause == :downhill and gradient < 0
        expect since.all(turn => turn.gradient == gradient)
      }
      :shovel(shovelful) => {
        expect link.cause is :late_coal | :uneven_coal | :too_much_coal
        expect since[0].shovelful == shovelful and since[1..].all(turn => turn.shovelful is none)
      }
      :train_kg(_) => panic("a train's weight is no mistake")
    }
  }
}

fn is_as_handed_over(cause: Cause, turn: Turn) -> Bool {
  match cause {
    :late_coal => turn.shovelful is none
    :long_cutoff => turn.controls.cutoff == 75
    :late_water | :unready_for_fall => turn.controls.injector == 0
    :blowing_off => turn.controls.damper == 100
    else => false
  }
}

// One mistake that the first crew made before a shortage, and the seconds in which they made it.
data Mistake { episode: read Episode, cause: Cause, lapses: List<Int> }

fn Mistake.new(episode: Episode, cause: Cause) -> Mistake {
  Mistake { episode, cause, lapses: episode.lapses(cause) }
}

// The first and last seconds of each stretch before the shortage. A minute's break ends one. Of the
// falls, only the one that the worst moment is on counts, and any break ends that.
fn Mistake.stretches(self) -> List<(Int, Int)> {
  Shortage { first, worst, .. } = @episode.shortage
  longest_break = if @cause == :downhill { 0 } else { 59 }
  var stretches = List<(Int, Int)>()
  for second in @lapses.filter(at => first.second - 900 <= at < worst.second) {
    if edit stretches.last() is some(stretch) and second - stretch.1 - 1 <= longest_break {
      stretch.1 = second
    } else {
      stretches.push((second, second))
    }
  }

  if @cause == :downhill { stretches.retain(fall => fall.1 + 1 == worst.second) }
  stretches
}

// Where the crew had whatever is at fault in a mistake. No control is at fault in one about coal.
fn settings(cause: Cause, turn: Turn) -> List<Int> {
  match cause {
    :late_coal | :uneven_coal | :too_much_coal => []
    :door_left_open => [turn.controls.door]
    :damper_shut => [turn.controls.damper]
    :water_under_load | :late_water | :unready_for_fall => [turn.controls.injector]
    :long_cutoff => [turn.controls.cutoff]
    :blowing_off => [turn.controls.damper, turn.controls.blower]
    :downhill => [turn.gradient]
  }
}

// The seconds at which a link may begin: the first of each stretch, and within one the first lapse
// from each movement on.
fn Mistake.starts(self) -> List<Int> {
  turns = @episode.trip.turns
  var starts = List<Int>()
  for (from, to) in @stretches() {
    starts.push(from)
    for at in from + 1..=to {
      if settings(@cause, turns[at]) != settings(@cause, turns[at - 1]) {
        starts.push_unique(@lapses.first_where(lapse => lapse >= at) else panic("no lapse"))
      }
    }
  }

  starts
}

// What a link for these times would gain.
fn Mistake.gain_of(self, from: Int, to: Int) -> Int {
  @episode.gain_from(@episode.plan_for(@cause, from, to))
}

// Whether there's an excuse for the mistake between these times. Only the injector has any.
fn Mistake.is_let_off(self, from: Int, to: Int) -> Bool {
  if @cause != :water_under_load { return false }
  plan = @episode.plan_for(@cause, from, to)
  brings_low_water(@episode, plan) or cost_of_feed(@episode, plan) < 10
}

// Whether feeding differently ever leaves the water low, and lower than the first crew had it.
fn brings_low_water(episode: Episode, plan: Plan) -> Bool {
  for second, level in episode.second_crew(plan, episode.checked_until()).levels_left {
    if level < 50 and level < episode.first.levels_left[second] { return true }
  }

  false
}

// What a crew loses by feeding under load as the first crew did. It may or may not have filled the
// boiler earlier, so this is the greater of the two.
fn cost_of_feed(episode: Episode, plan: Plan) -> Int {
  costs = [plan, Plan { ..plan, fills_beforehand: false }].map(careful => {
    episode.gain_from(careful) - episode.gain_from(Plan { ..careful, corrects: false })
  })

  costs.max() else never
}

test "a link goes back as far as the harm does, and no further" (seed: u64) {
  set_time_limit(120s)
  expect_links_to_match_the_harm(
    each(draw_trip(seed), draw_odd_trip(seed), draw_idle_trip(seed), draw_sipping_trip(seed))
  )
}

test "over a summit, a link goes back just as far as the harm" (seed: u64) {
  set_time_limit(120s)
  expect_links_to_match_the_harm(draw_summit_trip(seed))
}

test "on a line that dips again and again, a link goes back just as far as the harm" (seed: u64) {
  set_time_limit(120s)
  expect_links_to_match_the_harm(draw_rolling_trip(seed))
}

test "in the station and while coasting, a link goes back just as far as the harm" (seed: u64) {
  expect_links_to_match_the_harm(draw_station_trip(seed))
}

test "a link matches the harm where only being careful after the last lapse would gain enough" {
  expect_links_to_match_the_harm(draw_trip(each(1325, 3347, 5431)))
}

fn expect_links_to_match_the_harm(trip: Trip) {
  for episode in episodes(trip) {
    for cause in Cause.all.filter(cause => cause.supply == episode.shortage.supply) {
      expect_link_to_match(Mistake.new(episode, cause))
    }
  }
}

fn expect_link_to_match(mistake: Mistake) {
  (cause, stretches) = (mistake.cause, mistake.stretches())
  (least, least_extra) = if cause.supply == :steam { (25, 10) } else { (10, 4) }
  links = mistake.episode.links.filter(link => link.cause == cause)
  until = links.first()?.to_second else stretches.last()?.1 else 0
  starts = mistake.starts().filter(from => from <= until)
  gains = starts.map(from => mistake.gain_of(from, until))

  [link] = links else {
    // The injector is let off in two more cases, which the next test tries.
    expect links.is_empty()
    expect cause == :water_under_load or gains.all(gain => gain < least)
    return
  }

  start = starts.find(link.from_second) else panic("no start")
  named = stretches.filter(stretch => stretch.1 >= link.from_second)
  expect named[link.stretch_count - 1].1 == link.to_second
  expect link.gain >= least and gains.all(gain => gain < link.gain + least_extra)

  // Beginning any later would lose the link, or lose too much of what could be gained.
  for at in start + 1..starts.size {
    expect gains[at] < least
      or gains.any(gain => gain >= gains[at] + least_extra)
      or mistake.is_let_off(starts[at], until)
  }
}

test "the injector is let off just for water that was needed, or that cost next to nothing" (
  seed: u64,
) {
  set_time_limit(120s)
  trip = each(
    draw_trip(seed),
    draw_odd_trip(seed),
    draw_hill_trip(seed),
    draw_sipping_trip(seed),
    draw_station_trip(seed),
  )

  for episode in episodes(trip).filter(episode => episode.shortage.supply == :steam) {
    feed = Mistake.new(episode, :water_under_load)
    if episode.links.first_where(link => link.cause == feed.cause) is some(link) {
      expect not feed.is_let_off(link.from_second, link.to_second)
      continue
    }

    // If feeding differently would clearly have helped, one such way has to have such an excuse.
    stretches = feed.stretches()
    spans = feed.starts().flat_map(
      from => stretches.filter(stretch => from <= stretch.1).map(stretch => (from, stretch.1))
    )
    helpful = spans.filter(((from, to)) => feed.gain_of(from, to) >= 25)
    if helpful.any(((from, to)) => from == stretches[0].0 or to == stretches.last()?.1) {
      expect helpful.any(((from, to)) => feed.is_let_off(from, to))
    }
  }
}

test "an excuse for the later feed doesn't let off what came just before it" (seed: u64) {
  trip = each(draw_trip(seed), draw_sipping_trip(seed))
  for episode in episodes(trip).filter(episode => episode.shortage.supply == :steam) {
    feed = Mistake.new(episode, :water_under_load)
    ends = feed.stretches().map(stretch => stretch.1)
    to = ends.last() else continue
    starts = feed.starts()
    gains = starts.map(from => feed.gain_of(from, to))

    // The latest start that does about as well as the best, and has no excuse.
    for at, from in reverse starts {
      is_close = gains[at] >= 25 and gains.all(gain => gain < gains[at] + 10)
      if not is_close or feed.is_let_off(from, to) { continue }

      // It's the link, unless the last stretch adds nothing.
      earlier = ends.filter(end => from <= end < to)
      if earlier.all(end => feed.gain_of(from, end) < gains[at]) {
        link = episode.links.first_where(link => link.cause == feed.cause)
        expect link?.from_second == from and link?.to_second == to
      }

      break
    }
  }
}

test "a link begins and ends with stretches that made things worse" (seed: u64) {
  for episode in episodes(each(draw_trip(seed), draw_odd_trip(seed))) {
    for link in episode.links.filter(link => link.stretch_count > 1) {
      mistake = Mistake.new(episode, link.cause)
      (from, to) = (link.from_second, link.to_second)
      named = mistake.stretches().filter(stretch => from <= stretch.1 <= to)
      expect mistake.gain_of(named[1].0, to) < link.gain or mistake.is_let_off(named[1].0, to)
      expect mistake.gain_of(from, named[named.size - 2].1) < link.gain
    }
  }
}
