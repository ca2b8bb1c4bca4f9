// Links each shortage to what came before it.
//
// Nothing is blamed on suspicion. For each cause, the time before the shortage is run again with
// only some stretches of it put right, and those are named if the engine then does clearly better.

must only panic explicitly

import ./blame
import ./causes { Cause }
import ./findings { Finding, Link }
import ./history { History }
import ./injector { InjectorRemedy }
import ./inquiry { Inquiry, checked_after_seconds, look_back_seconds }
import ./remedy { PlainRemedy, Remedy }
import ./shortages { Shortage }
import ./stretches { find_parts }

// Each movement that's tried costs a replay up to the worst moment. One cause may spend about this
// much on those, which keeps the debrief of an hour's shortage within a second.
const replay_budget_seconds = 400_000

// The shortages have to be in the order that they began, so that one replay can serve them all.
pub fn explain(history: History, shortages: [Shortage], now: Size) -> List<Finding> {
  claim result.map(finding => finding.shortage) == shortages
  claim result.all(finding => finding.has_greatest_first())
  claim every finding in result {
    finding.links.all(link => link.is_fair(finding.shortage, history))
  }

  var findings = List<Finding>(), before = history.replay()
  for shortage in shortages {
    invariant before.has_kept_time(history)

    while before.engine.second < shortage.first.second - look_back_seconds { before.step(history) }

    checked_until = min(shortage.last.second + checked_after_seconds, now)
    inquiry = Inquiry { history, shortage, before, checked_until }
    var links = Cause.all.filter_map(cause => link(cause, inquiry))
    links.sort_with((a, b) => a.gain > b.gain)
    findings.push(Finding { shortage, links })
  }

  findings
}

fn link(cause: Cause, inquiry: Inquiry) -> Link? {
  claim if inquiry.has_kept_time() and result is some(found) {
    found.is_fair(inquiry.shortage, inquiry.history)
  }

  if not cause.could_have_caused(inquiry.shortage) { return none }
  match cause {
    :water_under_load => link_by(InjectorRemedy { inquiry }, cause, inquiry)
    else => link_by(PlainRemedy { cause, inquiry }, cause, inquiry)
  }
}

// Finds the span in which a cause's remedy is worth naming, and says what comes of it.
fn link_by(remedy: any Remedy, cause: Cause, inquiry: Inquiry) -> Link? {
  proved require cause.could_have_caused(inquiry.shortage)

  claim if inquiry.has_kept_time() and result is some(found) {
    found.is_fair(inquiry.shortage, inquiry.history)
  }

  Inquiry { history, shortage, before, .. } = inquiry
  worst_at = shortage.worst.second
  parts = find_parts(cause, inquiry)

  // A link may begin with any part, but it ends with a whole stretch.
  ends = List<Size>
    .filled_by(parts.size, at => at)
    .filter(at => at + 1 == parts.size or parts[at + 1].begins_stretch)
  most_tried = replay_budget_seconds.ceil_div(max(worst_at - before.engine.second, 1))
  blamed = try blame.search(
    shortage.supply,
    parts.size,
    ends,
    most_tried,
    (first, last) => remedy.gain(parts[first], parts[last]),
    (first, last) => remedy.is_excused(parts[first], parts[last]),
  )

  (first, last) = (parts[blamed.first], parts[blamed.last])
  outcome = remedy.outcome(first, last)
  needs_more_feed = outcome.topped_up_at is some(at) and at < worst_at

  Link {
    cause,
    from_second: first.start.engine.second,
    to_second: last.to,
    deed: cause.deed_behind(history.start.controls, history.deeds.first_items(first.deeds_done)),
    gain: blamed.gain,
    stretch_count: ends.count(end => blamed.first <= end <= blamed.last),
    needs_more_feed,
    needs_earlier_feed: outcome.has_filled,
    would_prime: outcome.harm.primed_at is some(at) and at <= worst_at,
    plug_melts_at: outcome.harm.plug_melted_at,
    gauge_percent: if cause == :unready_for_fall {
      PlainRemedy { cause, inquiry }.glass_after(first, last)
    } else {
      none
    },
    needs_feed_when_low: outcome.has_left_feed_on,
    more_feed_from: if needs_more_feed { none } else { outcome.topped_up_at },
  }
}
