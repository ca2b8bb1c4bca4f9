// Chooses which stretches of one mistake a link blames.

must only panic explicitly

import ./shortages { Supply }

// Less than this would hardly show on a gauge, so the cause isn't named.
table least_gain(supply: Supply) -> Int {
  :steam => 25
  :water => 10
}

// Earlier stretches that together add less than this aren't worth going back for.
table least_extra(supply: Supply) -> Int {
  :steam => 10
  :water => 4
}

// The stretches from the first to the last, by their positions, and the gain from just those.
pub data Blame { first: Size, last: Size, gain: Int }

// `gain_of` says what's gained by putting right the stretches from one position to another. Gains
// don't add up, and one stretch may undo another, so each choice has to be tried as a whole.
pub fn choose(supply: Supply, count: Size, gain_of: fn(Size, Size) -> Int) -> Blame? {
  if count == 0 { return none }
  var last = count - 1
  loop {
    gains = List.filled_by(last + 1, first => gain_of(first, last))
    first = first_to_blame(supply, gains)

    // Later stretches that add nothing aren't blamed, and mustn't hide the harm of earlier ones.
    // Without them, the best place to begin may be different.
    end = best_end(first else 0, last, gain_of)
    if end == last {
      return first.map(at => Blame { first: at, last, gain: gains[at] })
    }

    last = end
  }
}

// The earliest stretch at which to stop, of those that gain the most.
fn best_end(first: Size, last: Size, gain_of: fn(Size, Size) -> Int) -> Size {
  var best = first, most = gain_of(first, first)
  for end in first + 1..=last {
    gain = gain_of(first, end)
    if gain > most { (best, most) = (end, gain) }
  }

  best
}

// Each gain is from putting right one stretch and all that follow it. The greatest needn't be the
// first, since an earlier stretch may have done good.
fn first_to_blame(supply: Supply, gains: [Int]) -> Size? {
  best = try gains.max()
  gains.find_last_where(gain => gain >= least_gain(supply) and gain > best - least_extra(supply))
}
