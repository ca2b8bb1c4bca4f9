fn first_blamed(supply: Supply, gains: [Int]) -> Size? { first_to_blame(supply, gains, _ => false) }

test first_blamed {
  :steam, [238, 238]           => 1
  :steam, [39, 30]             => 1
  :steam, [40, 30]             => 0
  :steam, [36, 46, 50, 40, 19] => 2
  :steam, [42, 36, 30]         => 1
  :steam, [25, 24]             => 0
  :steam, [24, 24]             => none
  :steam, [-80, 30]            => 1
  :water, [15, 12]             => 1
  :water, [16, 12]             => 0
  :water, [11, 10, 9]          => 1
  :water, [9]                  => none
}

test "an earlier start stands in for one that's let off, if it does about as well" {
  expect first_to_blame(:steam, [60, 60, 58, 55], at => at >= 2) == 1
  expect first_to_blame(:steam, [45, 60, 58, 55], at => at >= 1) is none
}

// The first and last that are blamed, and the gain, if each stretch costs so many kPa by itself.
fn blamed(costs: [Int]) -> (Int, Int, Int)? {
  positions = List<Size>.filled_by(costs.size, at => at)
  blame = try choose(
    :steam,
    positions,
    positions,
    (first, last) => costs[first..last + 1].sum(),
    (_, _) => false,
  )
  (blame.first, blame.last, blame.gain)
}

test blamed {
  []            => none
  [0, 0, 0]     => none
  [9, 9, 9]     => (0, 2, 27)
  [100, 1]      => (0, 1, 101)
  [100, 0, 0]   => (0, 0, 100)
  [100, -90]    => (0, 0, 100)
  [50, -60, 5]  => (0, 0, 50)
  [50, 0, 50]   => (0, 2, 100)
  [5, 100, -90] => (1, 1, 100)
}

// The same, if they're the parts of just one stretch.
fn blamed_within(costs: [Int]) -> (Int, Int, Int)? {
  starts = List<Size>.filled_by(costs.size, at => at)
  blame = try choose(
    :steam,
    starts,
    starts.last_items(1),
    (first, last) => costs[first..last + 1].sum(),
    (_, _) => false,
  )
  (blame.first, blame.last, blame.gain)
}

test blamed_within {
  [9, 100]     => (1, 1, 100)
  [10, 100]    => (0, 1, 110)
  [6, 6, 100]  => (1, 2, 106)
  [5, 20]      => (0, 1, 25)
  [-60, 70]    => (1, 1, 70)
  [100, 0, -5] => (0, 2, 95)
}

type Count = Int where 1 <= it <= 5000
type Cost = Int where 1 <= it <= 40

test "a search with little time finds where harm that follows harmless parts begins" (
  harmless: Count,
  harmful: Count,
  cost: Cost,
  most_tried: Cost,
) {
  count = harmless + harmful
  blame = search(
    :steam,
    count,
    [count - 1],
    most_tried,
    (first, _) => { 25 + cost * (count - max(first, harmless)) },
    (_, _) => false,
  )

  expect blame?.first == min(harmless + 9 / cost, count - 1)
}

test "a search with little time still tries the first part of every stretch" (
  count: Count,
  most_tried: Cost,
) {
  ends: [Size] = [count - 1, count + 50]
  blame = search(
    :steam,
    count + 51,
    ends,
    most_tried,
    (first, _) => if first == count { 30 } else { 0 },
    (_, _) => false,
  )
  expect blame?.first == count
}
