// Checks what a link promises against a second crew, who put right just what it names.

import ../findings { Link }
import ./crew { Episode, Feeding, Plan, episodes, first_crew }
import ./reader { Lesson, lessons_in_words }
import ./trips {
  Trip, draw_hill_trip, draw_neglected_trip, draw_odd_trip, draw_starved_trip, draw_station_trip,
  draw_summit_trip, draw_trip,
}

// What a crew does who go by a link's fields, and feed in every way that NOTES.md allows.
fn named_by(link: Link) -> Plan {
  Plan {
    cause: link.cause,
    from: link.from_second,
    to: link.to_second,
    fills_beforehand: link.needs_earlier_feed,
  }
}

// Each link twice: once by its fields, and once by its words alone.
fn lessons_both_ways(episode: Episode) -> List<Lesson> {
  in_fields = episode.links.map(link => {
    Lesson { plan: named_by(link), gain: link.gain, plug_melts_at: link.plug_melts_at }
  })

  in_fields + lessons_in_words(episode)
}

test "a crew that follows a link's fields, or just its words, gets its gain" (seed: u64) {
  set_time_limit(120s)
  trip = each(
    draw_trip(seed),
    draw_odd_trip(seed),
    draw_hill_trip(seed),
    draw_neglected_trip(seed),
    draw_summit_trip(seed),
    draw_station_trip(seed),
  )

  for episode in episodes(trip) {
    for lesson in lessons_both_ways(episode) {
      expect (lesson.plan, episode.gain_from(lesson.plan)) == (lesson.plan, lesson.gain)
    }
  }
}

fn expect_gains_with_the_real_feed(trip: Trip) {
  for episode in episodes(trip) {
    for link in episode.links.filter(
      link => not link.needs_earlier_feed and not link.needs_more_feed
    ) {
      plan = Plan { ..named_by(link), feeding: Feeding { makes_up_from: none } }
      expect (plan, episode.gain_from(plan)) == (plan, link.gain)
    }
  }
}

test "a crew needn't change its feed to get a gain, unless the link says so" (seed: u64) {
  expect_gains_with_the_real_feed(each(draw_trip(seed), draw_odd_trip(seed)))
}

test "a gain counts on no untold feed, even where that would add to it or save the plug" {
  expect_gains_with_the_real_feed(draw_trip(each(9, 5225, 21_474_836_491)))
}

// The kinds of trip on which a remedy may run short of water.
fn draw_thirsty_trip(seed: u64) -> Trip {
  each(
    draw_trip(seed),
    draw_odd_trip(seed),
    draw_hill_trip(seed),
    draw_neglected_trip(seed),
    draw_starved_trip(seed),
  )
}

test "a link's fields and words warn just when its crew would melt a plug that really held" (
  seed: u64,
) {
  set_time_limit(120s)
  for episode in episodes(draw_thirsty_trip(seed)) {
    for lesson in lessons_both_ways(episode) {
      melted_at = episode.second_crew(lesson.plan, episode.checked_until()).plug_melted_at
      is_sooner = melted_at is some(at) and at < (episode.first.plug_melted_at else at + 1)
      expect lesson.plug_melts_at == if is_sooner { melted_at } else { none }
    }
  }
}

test "a link's fields and words tell of just the feed that its crew had to give" (seed: u64) {
  set_time_limit(120s)
  for episode in episodes(draw_thirsty_trip(seed)) {
    lessons = lessons_in_words(episode)
    for at, link in episode.links {
      plan = episode.plan_for(link.cause, link.from_second, link.to_second)
      crew = episode.second_crew(plan, episode.checked_until())
      is_fed_for_gain = crew.fed_more_at is some(second) and second < episode.shortage.worst.second

      expect (link.cause, link.needs_more_feed) == (link.cause, is_fed_for_gain)
      expect link.more_feed_from == if is_fed_for_gain { none } else { crew.fed_more_at }
      expect link.needs_earlier_feed == crew.has_fed_earlier
      expect link.needs_feed_when_low == crew.has_left_feed_on

      feeding = Feeding {
        leaves_on_when_low: crew.has_left_feed_on,
        makes_up_from: if is_fed_for_gain { 0 } else { crew.fed_more_at },
      }

      expect lessons[at].plan == Plan { ..plan, fills_beforehand: crew.has_fed_earlier, feeding }
    }
  }
}

test "a neglected fire is always named, and no remedy boils dry beside a full tank" (seed: u64) {
  run = first_crew(draw_neglected_trip(seed)).run
  for finding in run.debrief().filter(finding => finding.shortage.supply == :steam) {
    expect finding.links.all(link => link.plug_melts_at is none)
    expect finding.links.any(link => link.cause == :late_coal)
  }
}

test "a link warns of priming just when its crew primes, and earlier feed never does" (seed: u64) {
  trip = each(draw_trip(seed), draw_odd_trip(seed), draw_hill_trip(seed), draw_summit_trip(seed))
  for episode in episodes(trip) {
    for link in episode.links {
      has_primed = episode.primes_with(named_by(link))
      expect (link.cause, link.would_prime) == (link.cause, has_primed)
      expect not (has_primed and link.needs_earlier_feed)
    }
  }
}

// The test of gains draws these trips too.
test "a crew that feeds for a fall sees the link's glass" (seed: u64) {
  for episode in episodes(each(draw_summit_trip(seed), draw_hill_trip(seed))) {
    link = episode.links.first_where(link => link.cause == :unready_for_fall) else continue
    crew = episode.second_crew(named_by(link), until: link.to_second + 1)
    expect link.gauge_percent == crew.run.readings().gauge_percent
  }
}
