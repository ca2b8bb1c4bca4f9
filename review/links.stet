// Links each shortage to what came before it.
//
// Nothing is blamed on suspicion. For each cause, the time before the shortage is run again with
// only some stretches of it put right, and those are named if the engine then does clearly better.

must only panic explicitly

import ./blame
import ./causes { Cause }
import ./history { Deed, History, Replay }
import ./shortages { Shortage }
import ./trial { Remedy, Trial }

pub data Link {
  cause: Cause,

  // From the first second of the first stretch that's blamed to the last second of the last.
  from_second: Size,
  to_second: Size,

  // The action that began the first stretch, or the last shovelful before a fire was left thin.
  // It's absent if things had been that way since the run began.
  deed: Deed?,

  // How much more there would have been at the worst moment, in kPa of steam or mm of water, had
  // the cause been put right between those times and at no other.
  gain: Int,

  // How many separate stretches there were between those times. One may have short breaks in it.
  stretch_count: Size,

  // Whether the remedy boils away so much more water that the gain allows for more feed. That's the
  // injector full on, whenever the level is over 20 mm below what it really was, or below it at all
  // with the low-water warning on.
  needs_more_feed: Bool,

  // Whether the injector's remedy includes filling the boiler to 200 mm whenever there's steam to
  // spare, from a quarter of an hour before the shortage until the link ends.
  needs_earlier_feed: Bool,

  // Whether the remedy would have made the boiler prime by the worst moment, when it really didn't.
  // A train that has lost pull takes less steam, so some of the gain may come of that.
  would_prime: Bool,

  // When the remedy would have melted the fusible plug for want of water, if it was really whole
  // then. The mistake is still a mistake, but putting it right alone isn't safe.
  plug_melts_at: Size?,
}

pub spec fn Link.is_fair(self, shortage: Shortage, history: History) -> Bool {
  @cause.supply == shortage.supply
    and @gain >= blame.clear_gain(shortage.supply)
    and @from_second <= @to_second < shortage.worst.second
    and match @deed {
      some(deed) => history.deeds.has(deed) and deed.second <= @from_second
      none => true
    }
}

// The links are in order of their gain, greatest first. There may be none.
pub data Finding { shortage: Shortage, links: List<Link> }

pub spec fn Finding.has_greatest_first(self) -> Bool {
  every at in 1..@links.size { @links[at - 1].gain >= @links[at].gain }
}

// How long before a shortage its causes are looked for, and how long after it a remedy is checked.
const look_back_seconds = 15 * 60
const look_ahead_seconds = 5 * 60

// A break of up to this long doesn't end a stretch.
const break_seconds = 60

// The shortages have to be in the order that they began, so that one replay can serve them all.
pub fn explain(history: History, shortages: [Shortage], now: Size) -> List<Finding> {
  claim result.map(finding => finding.shortage) == shortages
  claim result.all(finding => finding.has_greatest_first())
  claim every finding in result {
    finding.links.all(link => link.is_fair(finding.shortage, history))
  }

  var findings = List<Finding>(), before = history.replay()
  for shortage in shortages {
    invariant before.has_kept_time(history)

    while before.engine.second < shortage.first.second - look_back_seconds { before.step(history) }

    var links = Cause.all.filter_map(cause => link(cause, shortage, history, before, now))
    links.sort_with((a, b) => a.gain > b.gain)
    findings.push(Finding { shortage, links })
  }

  findings
}

fn link(cause: Cause, shortage: Shortage, history: History, before: Replay, now: Size) -> Link? {
  claim if before.has_kept_time(history) and result is some(found) {
    found.is_fair(shortage, history)
  }

  supply = shortage.supply
  if cause.supply != supply { return none }
  stretches = find_stretches(cause, history, before, shortage.worst.second)

  blamed = try blame.choose(supply, stretches, (first, last) => {
    gain_at_worst(try_remedy(cause, first, last, history, before, shortage.worst.second), shortage)
  })

  (first, last) = (stretches[blamed.first], stretches[blamed.last])
  var trial = try_remedy(cause, first, last, history, before, shortage.worst.second)
  if trial.has_prepared and not did_harm_itself(trial, shortage, history, before) { return none }
  (needs_more_feed, would_prime) = (trial.is_topped_up, trial.has_primed)

  // Nobody may be taught to buy steam with water that they need, then or over the summit.
  trial.run_until(min(shortage.last.second + look_ahead_seconds, now), history)
  if cause == :water_under_load and trial.has_cost_water { return none }

  Link {
    cause,
    from_second: first.start.engine.second,
    to_second: last.to,
    deed: cause.deed_behind(history.deeds.first_items(first.deeds_done)),
    gain: blamed.gain,
    stretch_count: blamed.last - blamed.first + 1,
    needs_more_feed,
    needs_earlier_feed: trial.has_prepared,
    would_prime,
    plug_melts_at: trial.plug_melted_at,
  }
}

// A trial that has put right these two stretches and those between them, and run up to a second.
fn try_remedy(
  cause: Cause,
  first: Stretch,
  last: Stretch,
  history: History,
  before: Replay,
  until: Size,
) -> Trial {
  remedy = Remedy { cause, from: first.start.engine.second, to: last.to, may_prepare: false }

  // Only the injector's remedy does anything before the first stretch. If that and the crew's own
  // feed overfill the boiler, it would only save steam by slowing the train, so it's left out.
  if cause == :water_under_load {
    prepared = Trial.run(Remedy { ..remedy, may_prepare: true }, before, until, history)
    if not prepared.has_primed { return prepared }
  }

  Trial.run(remedy, first.start, until, history)
}

// The trial has to have run up to the worst moment.
fn gain_at_worst(trial: Trial, shortage: Shortage) -> Int {
  shortage.supply.amount(trial.corrected.engine.readings()) - shortage.supply.amount(shortage.worst)
}

// Preparing can give a clear gain even where the stretches were harmless. So putting them right has
// to be worth something too, either by itself or on top of that.
fn did_harm_itself(trial: Trial, shortage: Shortage, history: History, before: Replay) -> Bool {
  (remedy, until) = (trial.remedy, shortage.worst.second)
  unprepared = Trial.run(Remedy { ..remedy, may_prepare: false }, before, until, history)
  only_prepared = Trial.run(Remedy { ..remedy, may_correct: false }, before, until, history)
  on_top = gain_at_worst(trial, shortage) - gain_at_worst(only_prepared, shortage)
  max(gain_at_worst(unprepared, shortage), on_top) >= blame.least_extra(shortage.supply)
}

// A time in which a cause was at work.
data Stretch {
  // The run as its first second began, and its last second.
  start: Replay,
  to: Size,

  // How many deeds had been done at its first lapse, which may be some way into that first second.
  deeds_done: Size,
}

// Whether stretches follow each other, end before a second, and begin after the deeds they count.
spec fn are_in_order(stretches: [Stretch], history: History, until: Int) -> Bool {
  every at, stretch in stretches {
    stretch.start.engine.second <= stretch.to < until
      and history.is_done_by(stretch.deeds_done, stretch.start.engine.second)
      and every earlier in 0..at { stretches[earlier].to < stretch.start.engine.second }
  }
}

// Watches the history as it really went, and gives the stretches in order.
fn find_stretches(cause: Cause, history: History, before: Replay, until: Size) -> List<Stretch> {
  claim if before.has_kept_time(history) { are_in_order(result, history, until) }

  var replay = before, stretches = List<Stretch>()
  while replay.engine.second < until {
    invariant if before.has_kept_time(history) {
      replay.has_kept_time(history)
        and are_in_order(stretches, history, min(replay.engine.second, until))
    }

    start = replay
    while replay.next_action(history) is some(action) {
      invariant if before.has_kept_time(history) {
        replay.has_kept_time(history) and are_in_order(stretches, history, replay.engine.second + 1)
      }

      if cause.instead_of(action, replay.engine) != action {
        note_lapse(edit stretches, start, replay.done)
      }

      replay.apply(action)
    }

    if cause.is_at_work(replay) { note_lapse(edit stretches, start, replay.done) }
    replay.engine.step()
  }

  stretches
}

fn note_lapse(edit stretches: List<Stretch>, start: Replay, deeds_done: Size) {
  now = start.engine.second
  if edit stretches.last() is some(stretch) and now - stretch.to <= break_seconds {
    stretch.to = now
  } else {
    stretches.push(Stretch { start, to: now, deeds_done })
  }
}
