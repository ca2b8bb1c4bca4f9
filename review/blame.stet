// Chooses which stretches of one mistake a link blames.

must only panic explicitly

import ./shortages { Supply }

// Less than this would hardly show on a gauge, so the cause isn't named.
table least_gain(supply: Supply) -> Int {
  :steam => 25
  :water => 10
}

// Earlier stretches that together add less than this aren't worth going back for.
table least_extra(supply: Supply) -> Int {
  :steam => 10
  :water => 4
}

// The stretches from the first to the last, by their positions, and the gain from just those.
pub data Blame { first: Size, last: Size, gain: Int }

// `gain_of` says what's gained by putting right the stretches from one to another. Gains
// don't add up, and one stretch may undo another, so each choice has to be tried as a whole.
pub fn choose<T>(supply: Supply, stretches: [T], gain_of: fn(T, T) -> Int) -> Blame? {
  claim if result is some(blame) { blame.first <= blame.last < stretches.size }

  if stretches.is_empty() { return none }
  var last = stretches.size - 1
  loop {
    gains = stretches[..last + 1].map(stretch => gain_of(stretch, stretches[last]))
    first = first_to_blame(supply, gains)

    // Later stretches that add nothing aren't blamed, and mustn't hide the harm of earlier ones.
    // So a tie goes to the earlier end. The best place to begin may then be different.
    from = first else 0
    by_end = stretches[from..last + 1].map(stretch => gain_of(stretches[from], stretch))
    end = from + (by_end.find_max_by(gain => gain) else never)
    if end == last {
      return first.map(at => Blame { first: at, last, gain: gains[at] })
    }

    last = end
  }
}

// Each gain is from putting right one stretch and all that follow it. The greatest needn't be the
// first, since an earlier stretch may have done good.
fn first_to_blame(supply: Supply, gains: [Int]) -> Size? {
  spec least = if supply == :steam { 25 } else { 10 }

  // Whatever is blamed made things clearly worse, and a clear gain is never passed over.
  claim if result is some(at) { at < gains.size and gains[at] >= least }
  claim if result is none { gains.all(gain => gain < least) }

  best = try gains.max()
  gains.find_last_where(gain => gain >= least_gain(supply) and gain > best - least_extra(supply))
}
