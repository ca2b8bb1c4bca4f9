// Chooses which parts of one mistake a link blames. They're known here by their positions in time.

must only panic explicitly

import ./shortages { Supply }

// Less than this would hardly show on a gauge, so the cause isn't named.
table least_gain(supply: Supply) -> Int {
  :steam => 25
  :water => 10
}

// Earlier parts that together add less than this aren't worth going back for.
pub table least_extra(supply: Supply) -> Int {
  :steam => 10
  :water => 4
}

// The same two figures as the rules give them, for claims.
pub spec fn clear_gain(supply: Supply) -> Int {
  if supply == :steam { 25 } else { 10 }
}

spec fn clear_extra(supply: Supply) -> Int {
  if supply == :steam { 10 } else { 4 }
}

// The parts from the first to the last, and the gain from just those. `best` is the start that
// would have gained most, which may be a little more.
pub data Blame { first: Size, last: Size, gain: Int, best: Size }

spec fn is_rising(positions: [Size]) -> Bool {
  every at, position in positions {
    every earlier in 0..at { positions[earlier] < position }
  }
}

// A link may begin with any of `count` parts, and end with any of `ends`, which end the stretches.
// `gain_of` says what's gained by putting right the parts from one to another, and `is_let_off`
// whether they have an excuse all the same.
//
// The first part of every stretch is tried. If there are more than `most_tried` others, only about
// that many are, evenly spread. The start that's chosen is then moved by smaller and smaller steps.
pub fn search(
  supply: Supply,
  count: Size,
  ends: [Size],
  most_tried: Size,
  gain_of: fn(Size, Size) -> Int,
  is_let_off: fn(Size, Size) -> Bool,
) -> Blame? {
  proved require most_tried > 0 and is_rising(ends) and ends.all(end => end < count)

  claim if result is some(blame) {
    blame.first <= blame.last < count
      and blame.gain == gain_of(blame.first, blame.last)
      and blame.gain >= clear_gain(supply)
      and not is_let_off(blame.first, blame.last)
  }

  // Within the limit, no start is passed over.
  claim if count - ends.size <= most_tried {
    result == choose(supply, List<Size>.filled_by(count, at => at), ends, gain_of, is_let_off)
  }

  all = List<Size>.filled_by(count, at => at)
  if count - ends.size <= most_tried { return choose(supply, all, ends, gain_of, is_let_off) }

  var step = count.ceil_div(most_tried)
  spread = all.filter(at => at % step == 0 or ends.has(at - 1))
  var blamed = try choose(supply, spread, ends, gain_of, is_let_off)
  while step > 1 {
    invariant blamed.first <= blamed.last < count

    step = step.ceil_div(2)

    // The best start stays in, since what's left out is measured against it.
    Blame { first, last, best, .. } = blamed
    near = all.filter(at => at == best or at == first - step or at == first or at == first + step)
    prove all[first] == first
    prove near.has(first)
    blamed = try choose(supply, near, [last], gain_of, is_let_off)
  }

  blamed
}

// Gains don't add up, and one part may undo another, so each choice has to be tried as a whole.
fn choose(
  supply: Supply,
  starts: [Size],
  ends: [Size],
  gain_of: fn(Size, Size) -> Int,
  is_let_off: fn(Size, Size) -> Bool,
) -> Blame? {
  proved require is_rising(starts) and is_rising(ends)
  proved require ends.is_empty() or (not starts.is_empty() and starts[0] <= ends[0])

  claim if result is some(blame) {
    starts.has(blame.first) and ends.has(blame.last) and blame.first <= blame.last
  }

  // The gain is that of just the parts that are blamed, and it's a clear one.
  claim if result is some(blame) {
    blame.gain == gain_of(blame.first, blame.last) and blame.gain >= clear_gain(supply)
  }

  claim if result is some(blame) { not is_let_off(blame.first, blame.last) }

  // Both ends did harm, since beginning later would gain less or be let off, and ending earlier
  // would gain less.
  claim if result is some(blame) {
    every start in starts {
      if blame.first < start <= blame.last {
        gain_of(start, blame.last) < blame.gain or is_let_off(start, blame.last)
      }
    }
  }

  claim if result is some(blame) {
    every end in ends {
      if blame.first <= end < blame.last { gain_of(blame.first, end) < blame.gain }
    }
  }

  // Beginning earlier wouldn't gain clearly more.
  claim if result is some(blame) {
    every start in starts {
      if start < blame.first {
        gain_of(start, blame.last) < blame.gain + clear_extra(supply)
      }
    }
  }

  claim if result is none {
    is_harmless(supply, starts, ends, gain_of) or any end in ends {
      any start in starts {
        start <= end and gain_of(start, end) >= clear_gain(supply) and is_let_off(start, end)
      }
    }
  }

  var last = try ends.last()
  loop {
    decreases last

    invariant ends.has(last)

    // The end only moves back to where a clear gain ends, unless there's none to be found.
    invariant last == ends[ends.size - 1]
      or (any start in starts { start <= last and gain_of(start, last) >= clear_gain(supply) })
      or is_harmless(supply, starts, ends, gain_of)

    gains =
      starts[..starts.partition_point(start => start <= last)].map(start => gain_of(start, last))
    first = first_to_blame(supply, gains, at => is_let_off(starts[at], last))

    // Later stretches that add nothing aren't blamed, and mustn't hide the harm of earlier ones.
    // So a tie goes to the earlier end. The best place to begin may then be different.
    // If every close start is let off, the latest is used, since an earlier end may have no excuse.
    from = starts[first else first_to_blame(supply, gains, _ => false) else 0]
    best_end = ends.filter(end => from <= end <= last).max_by(end => gain_of(from, end)) else never
    if best_end == last {
      best = starts[gains.find_max_by(gain => gain) else never]
      return first.map(at => Blame { first: from, last, gain: gains[at], best })
    }

    last = best_end
  }
}

// Whether there's no clear gain from the very first start on, or up to the very last end.
spec fn is_harmless(
  supply: Supply,
  starts: [Size],
  ends: [Size],
  gain_of: fn(Size, Size) -> Int,
) -> Bool {
  every end in ends {
    every start in starts {
      if start <= end and (start == starts[0] or end == ends[ends.size - 1]) {
        gain_of(start, end) < clear_gain(supply)
      }
    }
  }
}

// Each gain is from putting right one part and all that follow it. The greatest needn't be the
// first, since an earlier part may have done good.
fn first_to_blame(supply: Supply, gains: [Int], is_let_off: fn(Size) -> Bool) -> Size? {
  // It's the latest of those that are close to the best, and have no excuse.
  claim if result is some(at) {
    at < gains.size and is_close(supply, gains, at) and not is_let_off(at)
  }

  claim every later in 0..gains.size {
    if later > (result else -1) and is_close(supply, gains, later) { is_let_off(later) }
  }

  // A clear gain is never passed over without an excuse.
  claim if result is none and gains.any(gain => gain >= clear_gain(supply)) {
    any at in 0..gains.size { gains[at] >= clear_gain(supply) and is_let_off(at) }
  }

  best = try gains.max()
  for at, gain in reverse gains {
    if gain >= least_gain(supply) and gain > best - least_extra(supply) and not is_let_off(at) {
      return at
    }
  }

  none
}

// Whether a gain is a clear one, and no other is clearly greater.
spec fn is_close(supply: Supply, gains: [Int], at: Int) -> Bool {
  0 <= at < gains.size
    and gains[at] >= clear_gain(supply)
    and gains.all(gain => gain < gains[at] + clear_extra(supply))
}
