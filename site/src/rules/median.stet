// The middle of some numbers, which a few wild ones can't drag away.

// Of the two in the middle of an even count, this is the higher. It's 0 if there are none.
pub fn of(numbers: [Int]) -> Int {
  claim is_median(result, numbers)

  if numbers.is_empty() { return 0 }
  in_order = numbers.sorted()
  middle = numbers.size / 2
  in_order[middle]
}

pub spec fn is_median(middle: Int, numbers: [Int]) -> Bool {
  if numbers.is_empty() { return middle == 0 }
  numbers.has(middle)
    and 2 * numbers.count(number => number < middle) <= numbers.size
    and 2 * numbers.count(number => number <= middle) > numbers.size
}

test of {
  []             => 0
  [9, -4, 1]     => 1
  [3, 900, 1, 2] => 3
}
