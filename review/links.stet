// Links each shortage to what came before it.
//
// Nothing is blamed on suspicion. For each cause, the time before the shortage is run again with
// only some stretches of it put right, and those are named if the engine then does clearly better.

must only panic explicitly

import ../model/units { Percent }
import ./blame
import ./causes { Cause }
import ./findings { Finding, Link }
import ./history { History }
import ./inquiry { Inquiry, checked_after_seconds, look_back_seconds }
import ./shortages { Shortage }
import ./stretches { Part, find_parts }
import ./trial { Remedy, Trial }

// Each movement that's tried costs a replay up to the worst moment. One cause may spend about this
// much on those, which keeps the debrief of an hour's shortage within a second.
const replay_budget_seconds = 400_000

// The shortages have to be in the order that they began, so that one replay can serve them all.
pub fn explain(history: History, shortages: [Shortage], now: Size) -> List<Finding> {
  claim result.map(finding => finding.shortage) == shortages
  claim result.all(finding => finding.has_greatest_first())
  claim every finding in result {
    finding.links.all(link => link.is_fair(finding.shortage, history))
  }

  var findings = List<Finding>(), before = history.replay()
  for shortage in shortages {
    invariant before.has_kept_time(history)

    while before.engine.second < shortage.first.second - look_back_seconds { before.step(history) }

    checked_until = min(shortage.last.second + checked_after_seconds, now)
    inquiry = Inquiry { history, shortage, before, checked_until }
    var links = Cause.all.filter_map(cause => link(cause, inquiry))
    links.sort_with((a, b) => a.gain > b.gain)
    findings.push(Finding { shortage, links })
  }

  findings
}

fn link(cause: Cause, inquiry: Inquiry) -> Link? {
  claim if inquiry.has_kept_time() and result is some(found) {
    found.is_fair(inquiry.shortage, inquiry.history)
  }

  Inquiry { history, shortage, before, checked_until } = inquiry
  if not cause.may_explain(shortage) { return none }
  until = shortage.worst.second
  parts = find_parts(cause, inquiry)

  // A link may begin with any part, but it ends with a whole stretch.
  ends = List<Size>
    .filled_by(parts.size, at => at)
    .filter(at => at + 1 == parts.size or parts[at + 1].begins_stretch)
  most_tried = replay_budget_seconds.ceil_div(max(until - before.engine.second, 1))
  blamed = try blame.search(
    shortage.supply,
    parts.size,
    ends,
    most_tried,
    (first, last) => gain_at_worst(try_remedy(cause, parts[first], parts[last], inquiry), inquiry),
    (first, last) => {
      cause == :water_under_load and is_feed_let_off(parts[first], parts[last], inquiry)
    },
  )

  (first, last) = (parts[blamed.first], parts[blamed.last])
  var trial = try_remedy(cause, first, last, inquiry)
  (needs_more_feed, would_prime) = (trial.topped_up_at is not none, trial.has_primed)
  trial.run_until(checked_until, history)

  Link {
    cause,
    from_second: first.start.engine.second,
    to_second: last.to,
    deed: cause.deed_behind(history.start.controls, history.deeds.first_items(first.deeds_done)),
    gain: blamed.gain,
    stretch_count: ends.count(end => blamed.first <= end <= blamed.last),
    needs_more_feed,
    needs_earlier_feed: trial.has_prepared,
    would_prime,
    plug_melts_at: trial.plug_melted_at,
    gauge_percent: if cause == :unready_for_fall {
      gauge_after(trial.remedy, first, history)
    } else {
      none
    },
    needs_feed_when_low: trial.has_left_feed_on,
    more_feed_from: if needs_more_feed { none } else { trial.topped_up_at },
  }
}

// The glass as a remedy's last second ends, before whatever is done in the next.
fn gauge_after(remedy: Remedy, first: Part, history: History) -> Percent {
  Trial.run(remedy, first.start, remedy.to + 1, history).corrected.engine.readings().gauge_percent
}

// A trial that has put right these two parts and those between them, and run up to the worst
// moment.
fn try_remedy(cause: Cause, first: Part, last: Part, inquiry: Inquiry) -> Trial {
  Inquiry { history, shortage, before, .. } = inquiry
  until = shortage.worst.second
  remedy = Remedy {
    cause,
    from: first.start.engine.second,
    to: last.to,
    may_prepare: false,
    worst_gradient: shortage.worst.gradient,
  }

  // Only the injector's remedy does anything before the first part. If that and the crew's own
  // feed overfill the boiler, it would only save steam by slowing the train, so it's left out.
  if cause == :water_under_load {
    prepared = Trial.run(Remedy { ..remedy, may_prepare: true }, before, until, history)
    if not prepared.has_primed { return prepared }
  }

  Trial.run(remedy, first.start, until, history)
}

// The trial has to have run up to the worst moment.
fn gain_at_worst(trial: Trial, inquiry: Inquiry) -> Int { inquiry.gain_of(trial.corrected.engine) }

// Whether the feed in these parts has an excuse, whatever would be gained without it.
fn is_feed_let_off(first: Part, last: Part, inquiry: Inquiry) -> Bool {
  trial = try_remedy(:water_under_load, first, last, inquiry)

  // Nobody may be taught to buy steam with water that they need, then or over the summit.
  var later = copy trial
  later.run_until(inquiry.checked_until, inquiry.history)
  later.has_cost_water or (trial.has_prepared and not did_harm_itself(trial, inquiry))
}

// Preparing can give a clear gain even where the stretches were harmless. So putting them right has
// to be worth something too, either by itself or on top of that.
fn did_harm_itself(trial: Trial, inquiry: Inquiry) -> Bool {
  Inquiry { history, shortage, before, .. } = inquiry
  (remedy, until) = (trial.remedy, shortage.worst.second)
  unprepared = Trial.run(Remedy { ..remedy, may_prepare: false }, before, until, history)
  only_prepared = Trial.run(Remedy { ..remedy, may_correct: false }, before, until, history)
  on_top = gain_at_worst(trial, inquiry) - gain_at_worst(only_prepared, inquiry)
  max(gain_at_worst(unprepared, inquiry), on_top) >= blame.least_extra(shortage.supply)
}
