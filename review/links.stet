// Links each shortage to what came before it.
//
// Nothing is blamed on suspicion. For each cause, the time before the shortage is run again with
// only some stretches of it put right, and those are named if the engine then does clearly better.

must only panic explicitly

import ../model/units { Percent }
import ./blame
import ./causes { Cause }
import ./history { Deed, History, Replay }
import ./shortages { Shortage }
import ./trial { Remedy, Trial }

pub data Link {
  cause: Cause,

  // From the first lapse that's blamed to the last second of the last stretch. The first may be
  // partway through a stretch, if the control that's at fault, or the gradient, moved again there.
  from_second: Size,
  to_second: Size,

  // The action that stood at the first lapse, or the last shovelful before a fire was left thin.
  // It's absent if things had been that way since the run began.
  deed: Deed?,

  // How much more there would have been at the worst moment, in kPa of steam or mm of water, had
  // the cause been put right between those times and at no other.
  gain: Int,

  // How many separate stretches there were between those times. One may have short breaks in it.
  stretch_count: Size,

  // Whether the remedy boils away so much more water that the gain allows for more feed. That's the
  // injector full on, whenever the level is over 20 mm below what it really was, or below it at all
  // with the low-water warning on.
  needs_more_feed: Bool,

  // Whether the injector's remedy includes filling the boiler to 200 mm whenever there's 95% of the
  // set pressure, from a quarter of an hour before the shortage until the link ends.
  needs_earlier_feed: Bool,

  // Whether the remedy would have made the boiler prime by the worst moment, when it really didn't.
  // A train that has lost pull takes less steam, so some of the gain may come of that.
  would_prime: Bool,

  // When the remedy would have melted the fusible plug for want of water, if it was really whole
  // then. The mistake is still a mistake, but putting it right alone isn't safe.
  plug_melts_at: Size?,

  // How full the glass would have looked as `to_second` ended, had the crew fed for a fall. Only
  // that cause has it.
  gauge_percent: Percent?,

  // Whether the injector's remedy ever leaves it on without steam to spare, because the true level
  // is 100 mm or less. A crew that shuts it off then too can melt the plug.
  needs_feed_when_low: Bool,

  // The first second of such feed as `needs_more_feed` tells of, if it's only needed once the worst
  // moment has come. The gain doesn't count on it then, but the plug's safety does.
  more_feed_from: Size?,
}

pub spec fn Link.is_fair(self, shortage: Shortage, history: History) -> Bool {
  @cause.supply == shortage.supply
    and (@cause is not :downhill | :unready_for_fall or shortage.worst.gradient < 0)
    and (@gauge_percent is not none) == (@cause == :unready_for_fall)
    and @gain >= blame.clear_gain(shortage.supply)
    and @from_second <= @to_second < shortage.worst.second
    and match @deed {
      some(deed) => history.deeds.has(deed) and deed.second <= @from_second
      none => true
    }
}

// The links are in order of their gain, greatest first. There may be none.
pub data Finding { shortage: Shortage, links: List<Link> }

pub spec fn Finding.has_greatest_first(self) -> Bool {
  every at in 1..@links.size { @links[at - 1].gain >= @links[at].gain }
}

// How long before a shortage its causes are looked for, and how long after it a remedy is checked.
const look_back_seconds = 15 * 60
const look_ahead_seconds = 5 * 60

// A break of this long or more ends a stretch.
const break_seconds = 60

// Each movement that's tried costs a replay up to the worst moment. One cause may spend about this
// much on those, which keeps the debrief of an hour's shortage within a second.
const replay_budget_seconds = 400_000

// The shortages have to be in the order that they began, so that one replay can serve them all.
pub fn explain(history: History, shortages: [Shortage], now: Size) -> List<Finding> {
  claim result.map(finding => finding.shortage) == shortages
  claim result.all(finding => finding.has_greatest_first())
  claim every finding in result {
    finding.links.all(link => link.is_fair(finding.shortage, history))
  }

  var findings = List<Finding>(), before = history.replay()
  for shortage in shortages {
    invariant before.has_kept_time(history)

    while before.engine.second < shortage.first.second - look_back_seconds { before.step(history) }

    var links = Cause.all.filter_map(cause => link(cause, shortage, history, before, now))
    links.sort_with((a, b) => a.gain > b.gain)
    findings.push(Finding { shortage, links })
  }

  findings
}

fn link(cause: Cause, shortage: Shortage, history: History, before: Replay, now: Size) -> Link? {
  claim if before.has_kept_time(history) and result is some(found) {
    found.is_fair(shortage, history)
  }

  if not cause.may_explain(shortage) { return none }
  until = shortage.worst.second
  checked_until = min(shortage.last.second + look_ahead_seconds, now)
  parts = find_parts(cause, shortage, history, before)

  // A link may begin with any part, but it ends with a whole stretch.
  ends = List<Size>
    .filled_by(parts.size, at => at)
    .filter(at => at + 1 == parts.size or parts[at + 1].begins_stretch)
  most_tried = replay_budget_seconds.ceil_div(max(until - before.engine.second, 1))
  blamed = try blame.search(
    shortage.supply,
    parts.size,
    ends,
    most_tried,
    (first, last) => {
      gain_at_worst(
        try_remedy(cause, parts[first], parts[last], shortage, history, before),
        shortage,
      )
    },
    (first, last) => {
      cause == :water_under_load
        and is_feed_let_off(parts[first], parts[last], shortage, history, before, checked_until)
    },
  )

  (first, last) = (parts[blamed.first], parts[blamed.last])
  var trial = try_remedy(cause, first, last, shortage, history, before)
  (needs_more_feed, would_prime) = (trial.topped_up_at is not none, trial.has_primed)
  trial.run_until(checked_until, history)

  Link {
    cause,
    from_second: first.start.engine.second,
    to_second: last.to,
    deed: cause.deed_behind(history.start.controls, history.deeds.first_items(first.deeds_done)),
    gain: blamed.gain,
    stretch_count: ends.count(end => blamed.first <= end <= blamed.last),
    needs_more_feed,
    needs_earlier_feed: trial.has_prepared,
    would_prime,
    plug_melts_at: trial.plug_melted_at,
    gauge_percent: if cause == :unready_for_fall {
      gauge_after(trial.remedy, first, history)
    } else {
      none
    },
    needs_feed_when_low: trial.has_left_feed_on,
    more_feed_from: if needs_more_feed { none } else { trial.topped_up_at },
  }
}

// The glass as a remedy's last second ends, before whatever is done in the next.
fn gauge_after(remedy: Remedy, first: Part, history: History) -> Percent {
  Trial.run(remedy, first.start, remedy.to + 1, history).corrected.engine.readings().gauge_percent
}

// A trial that has put right these two parts and those between them, and run up to the worst
// moment.
fn try_remedy(
  cause: Cause,
  first: Part,
  last: Part,
  shortage: Shortage,
  history: History,
  before: Replay,
) -> Trial {
  until = shortage.worst.second
  remedy = Remedy {
    cause,
    from: first.start.engine.second,
    to: last.to,
    may_prepare: false,
    worst_gradient: shortage.worst.gradient,
  }

  // Only the injector's remedy does anything before the first part. If that and the crew's own
  // feed overfill the boiler, it would only save steam by slowing the train, so it's left out.
  if cause == :water_under_load {
    prepared = Trial.run(Remedy { ..remedy, may_prepare: true }, before, until, history)
    if not prepared.has_primed { return prepared }
  }

  Trial.run(remedy, first.start, until, history)
}

// The trial has to have run up to the worst moment.
fn gain_at_worst(trial: Trial, shortage: Shortage) -> Int {
  shortage.supply.amount(trial.corrected.engine.readings()) - shortage.supply.amount(shortage.worst)
}

// Whether the feed in these parts has an excuse, whatever would be gained without it.
fn is_feed_let_off(
  first: Part,
  last: Part,
  shortage: Shortage,
  history: History,
  before: Replay,
  checked_until: Size,
) -> Bool {
  trial = try_remedy(:water_under_load, first, last, shortage, history, before)

  // Nobody may be taught to buy steam with water that they need, then or over the summit.
  var later = copy trial
  later.run_until(checked_until, history)
  later.has_cost_water
    or (trial.has_prepared and not did_harm_itself(trial, shortage, history, before))
}

// Preparing can give a clear gain even where the stretches were harmless. So putting them right has
// to be worth something too, either by itself or on top of that.
fn did_harm_itself(trial: Trial, shortage: Shortage, history: History, before: Replay) -> Bool {
  (remedy, until) = (trial.remedy, shortage.worst.second)
  unprepared = Trial.run(Remedy { ..remedy, may_prepare: false }, before, until, history)
  only_prepared = Trial.run(Remedy { ..remedy, may_correct: false }, before, until, history)
  on_top = gain_at_worst(trial, shortage) - gain_at_worst(only_prepared, shortage)
  max(gain_at_worst(unprepared, shortage), on_top) >= blame.least_extra(shortage.supply)
}

// A stretch is a time in which a cause was at work. It has a new part from the first lapse after
// each movement of what's at fault.
data Part {
  // The run as its first second began, and its last second.
  start: Replay,
  to: Size,

  // How many deeds had been done at its first lapse, which may be some way into that first second.
  deeds_done: Size,
  begins_stretch: Bool,
}

// Whether parts follow each other, end before a second, and begin after the deeds they count.
spec fn are_in_order(parts: [Part], history: History, until: Int) -> Bool {
  every at, part in parts {
    part.start.engine.second <= part.to < until
      and history.is_done_by(part.deeds_done, part.start.engine.second)
      and every earlier in 0..at { parts[earlier].to < part.start.engine.second }
  }
}

// Watches the history as it really went, up to the worst moment, and gives the parts in order.
fn find_parts(cause: Cause, shortage: Shortage, history: History, before: Replay) -> List<Part> {
  claim if before.has_kept_time(history) { are_in_order(result, history, shortage.worst.second) }

  until = shortage.worst.second
  var replay = before, parts = List<Part>(), moved_at = 0
  while replay.engine.second < until {
    invariant moved_at <= replay.engine.second
    invariant if before.has_kept_time(history) {
      replay.has_kept_time(history)
        and are_in_order(parts, history, min(replay.engine.second, until))
    }

    start = replay
    while replay.next_action(history) is some(action) {
      invariant moved_at <= replay.engine.second
      invariant if before.has_kept_time(history) {
        replay.has_kept_time(history) and are_in_order(parts, history, replay.engine.second + 1)
      }

      if cause.instead_of(action, replay.engine) != action {
        note_lapse(edit parts, start, replay.done, moved_at)
      }

      if cause.is_moved_by(action) { moved_at = replay.engine.second }
      replay.apply(action)
    }

    if cause.is_at_work(replay, shortage.worst.gradient) {
      note_lapse(edit parts, start, replay.done, moved_at)
    } else if cause == :downhill {
      // The water comes back as soon as a fall ends, so that one has no part in the shortage.
      parts.clear()
    }

    replay.engine.step()
  }

  parts
}

fn note_lapse(edit parts: List<Part>, start: Replay, deeds_done: Size, moved_at: Int) {
  now = start.engine.second
  begins_stretch = not (parts.last() is some(latest) and now - latest.to <= break_seconds)
  if edit parts.last() is some(part) and not begins_stretch and moved_at <= part.to {
    part.to = now
  } else {
    parts.push(Part { start, to: now, deeds_done, begins_stretch })
  }
}
