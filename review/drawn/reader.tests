// Reads a link's words as a volunteer would, with no look at its fields or at words.stet.

import /firing { describe_finding }
import ../causes { Cause }
import ../findings { Finding }
import ./crew { Episode, Feeding, Plan }

// What a link says to do, and what it promises.
pub data Lesson { plan: Plan, gain: Int, plug_melts_at: Int? }

table advice(cause: Cause) -> Str {
  :late_coal        => "Building the fire sooner"
  :uneven_coal      => "Firing the thinnest patch"
  :too_much_coal    => "Letting it burn through"
  :door_left_open   => "Closing it to a crack"
  :damper_shut      => "Opening it"
  :water_under_load => "Feeding only while there was steam to spare"
  :long_cutoff      => "Shortening it"
  :late_water       => "Feeding sooner"
  :blowing_off      => "Shutting the damper"
  :downhill         => "Level track"
  :unready_for_fall => "Feeding for it"
}

// The second that a word such as "14:58," stands for, if it's a time.
fn read_time(word: Str) -> Int? {
  (minutes, seconds) = word.trim_suffix(",").trim_suffix(".").cut(':')
  60 * (try minutes.to_int()) + (try (try seconds).to_int())
}

fn word_after(line: Str, phrase: Str) -> Str? { (try line.cut_text(phrase).1).words().first() }

fn time_after(line: Str, phrase: Str) -> Int? { read_time(try word_after(line, phrase)) }

fn read_feeding(line: Str) -> Feeding {
  Feeding {
    leaves_on_when_low: line.contains(
      "leaving the injector on whenever the level was 100 mm or less."
    ),
    makes_up_from: if line.contains("That allows for more feed") {
      0
    } else {
      time_after(line, "More feed would have been needed from ")
    },
  }
}

fn read_lesson(line: Str) -> Lesson? {
  gain = try word_after(line, " would have left ")
  times = line.cut(',').0.words().filter_map(word => read_time(word))
  plan = Plan {
    cause: Cause.all.first_where(cause => line.contains(advice(cause))) else panic("no advice"),
    from: times[0],
    to: times[times.size - 1],
    fills_beforehand: line.contains("That allows for filling the boiler beforehand."),
    feeding: read_feeding(line),
  }

  Lesson {
    plan,
    gain: gain.replace(",", "").to_int() else panic("no gain"),
    plug_melts_at: time_after(line, "the fusible plug would have melted at "),
  }
}

// All that a volunteer learns from the words of each link, in order.
pub fn lessons_in_words(episode: Episode) -> List<Lesson> {
  text = describe_finding(Finding { shortage: episode.shortage, links: episode.links })
  lessons = text.lines().filter_map(line => read_lesson(line))
  expect lessons.size == episode.links.size
  lessons
}
