// Finds the times before a shortage at which one mistake was really made.

must only panic explicitly

import ./causes { Cause }
import ./history { History, Replay }
import ./inquiry { Inquiry }

// A break of this long or more ends a stretch.
const break_seconds = 60

// A stretch is a time in which a cause was at work. It has a new part from the first lapse after
// each movement of what's at fault.
pub data Part {
  // The run as its first second began, and its last second.
  start: Replay,
  to: Size,

  // How many deeds had been done at its first lapse, which may be some way into that first second.
  deeds_done: Size,
  begins_stretch: Bool,
}

// The time from the start of one part to the end of another, with any breaks between.
pub data Span { start: read Replay, to: Size }

pub fn Span.new(first: Part, last: Part) -> Span { Span { start: first.start, to: last.to } }

pub fn Span.covers(self, second: Int) -> Bool { @start.engine.second <= second <= @to }

// Whether parts follow each other, end before a second, and begin after the deeds they count.
pub spec fn are_in_order(parts: [Part], history: History, until: Int) -> Bool {
  every at, part in parts {
    part.start.engine.second <= part.to < until
      and history.is_done_by(part.deeds_done, part.start.engine.second)
      and every earlier in 0..at { parts[earlier].to < part.start.engine.second }
  }
}

// Watches the history as it really went, up to the worst moment, and gives the parts in order.
pub fn find_parts(cause: Cause, inquiry: Inquiry) -> List<Part> {
  claim if inquiry.has_kept_time() {
    are_in_order(result, inquiry.history, inquiry.shortage.worst.second)
  }

  Inquiry { history, shortage, before, .. } = inquiry
  until = shortage.worst.second
  var replay = before, parts = List<Part>(), moved_at = 0
  while replay.engine.second < until {
    invariant moved_at <= replay.engine.second
    invariant if before.has_kept_time(history) {
      replay.has_kept_time(history)
        and are_in_order(parts, history, min(replay.engine.second, until))
    }

    start = replay
    while replay.next_action(history) is some(action) {
      invariant moved_at <= replay.engine.second
      invariant if before.has_kept_time(history) {
        replay.has_kept_time(history) and are_in_order(parts, history, replay.engine.second + 1)
      }

      if cause.is_lapse_to_do(action, replay.engine) {
        note_lapse(edit parts, start, replay.done, moved_at)
      }

      if cause.moves_control_at_fault(action) { moved_at = replay.engine.second }
      replay.apply(action)
    }

    if cause.is_lapse(replay, shortage.worst.gradient) {
      note_lapse(edit parts, start, replay.done, moved_at)
    } else if cause.is_undone_by_a_break() {
      parts.clear()
    }

    replay.engine.step()
  }

  parts
}

fn note_lapse(edit parts: List<Part>, start: Replay, deeds_done: Size, moved_at: Int) {
  now = start.engine.second
  begins_stretch = match parts.last() {
    some(latest) => seconds_between(latest.to, now) >= break_seconds
    none => true
  }

  if edit parts.last() is some(part) and not begins_stretch and moved_at <= part.to {
    part.to = now
  } else {
    parts.push(Part { start, to: now, deeds_done, begins_stretch })
  }
}

// Neither of the two seconds is counted.
fn seconds_between(earlier: Size, later: Size) -> Int { later - earlier - 1 }
