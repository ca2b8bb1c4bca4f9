// Chooses which stretches of one mistake a link blames.

must only panic explicitly

import ./shortages { Supply }

// Less than this would hardly show on a gauge, so the cause isn't named.
table least_gain(supply: Supply) -> Int {
  :steam => 25
  :water => 10
}

// Earlier stretches that together add less than this aren't worth going back for.
pub table least_extra(supply: Supply) -> Int {
  :steam => 10
  :water => 4
}

// The same two figures as the rules give them, for claims.
pub spec fn clear_gain(supply: Supply) -> Int {
  if supply == :steam { 25 } else { 10 }
}

spec fn clear_extra(supply: Supply) -> Int {
  if supply == :steam { 10 } else { 4 }
}

// The stretches from the first to the last, by their positions, and the gain from just those.
pub data Blame { first: Size, last: Size, gain: Int }

// `gain_of` says what's gained by putting right the stretches from one to another. Gains
// don't add up, and one stretch may undo another, so each choice has to be tried as a whole.
pub fn choose<T>(supply: Supply, stretches: [T], gain_of: fn(T, T) -> Int) -> Blame? {
  claim if result is some(blame) { blame.first <= blame.last < stretches.size }

  // The gain is that of just the stretches that are blamed, and it's a clear one.
  claim if result is some(blame) {
    blame.gain == gain_of(stretches[blame.first], stretches[blame.last])
      and blame.gain >= clear_gain(supply)
  }

  // Both ends did harm, since beginning later or ending earlier would gain less.
  claim if result is some(blame) {
    every at in blame.first..blame.last {
      gain_of(stretches[at + 1], stretches[blame.last]) < blame.gain
        and gain_of(stretches[blame.first], stretches[at]) < blame.gain
    }
  }

  // Beginning earlier wouldn't gain clearly more.
  claim if result is some(blame) {
    every at in 0..blame.first {
      gain_of(stretches[at], stretches[blame.last]) < blame.gain + clear_extra(supply)
    }
  }

  claim if result is none { is_harmless(supply, stretches, gain_of) }

  if stretches.is_empty() { return none }
  var last = stretches.size - 1
  loop {
    decreases last

    invariant 0 <= last < stretches.size

    // The end only moves back to where a clear gain ends, unless there's none to be found.
    invariant last == stretches.size - 1
      or (any at in 0..=last {
        gain_of(stretches[at], stretches[last]) >= clear_gain(supply)
      })
      or is_harmless(supply, stretches, gain_of)

    gains = stretches[..last + 1].map(stretch => gain_of(stretch, stretches[last]))
    first = first_to_blame(supply, gains)

    // Later stretches that add nothing aren't blamed, and mustn't hide the harm of earlier ones.
    // So a tie goes to the earlier end. The best place to begin may then be different.
    from = first else 0
    by_end = stretches[from..last + 1].map(stretch => gain_of(stretches[from], stretch))
    end = from + (by_end.find_max_by(gain => gain) else never)
    if end == last {
      return first.map(at => Blame { first: at, last, gain: gains[at] })
    }

    last = end
  }
}

// Whether there's no clear gain from the very first stretch on, or up to the very last.
spec fn is_harmless<T: Exact>(supply: Supply, stretches: [T], gain_of: fn(T, T) -> Int) -> Bool {
  every stretch in stretches {
    gain_of(stretches[0], stretch) < clear_gain(supply)
      and gain_of(stretch, stretches[stretches.size - 1]) < clear_gain(supply)
  }
}

// Each gain is from putting right one stretch and all that follow it. The greatest needn't be the
// first, since an earlier stretch may have done good.
fn first_to_blame(supply: Supply, gains: [Int]) -> Size? {
  spec least = clear_gain(supply)

  // Whatever is blamed made things clearly worse, and a clear gain is never passed over.
  claim if result is some(at) { at < gains.size and gains[at] >= least }
  claim if result is none { gains.all(gain => gain < least) }

  // It's the latest of those that are close to the best.
  claim if result is some(at) { gains.all(gain => gain < gains[at] + clear_extra(supply)) }
  claim if result is some(at) {
    every later in at + 1..gains.size { gains[later] < gains[at] }
  }

  best = try gains.max()
  gains.find_last_where(gain => gain >= least_gain(supply) and gain > best - least_extra(supply))
}
