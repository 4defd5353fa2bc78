// The order in which places are tried, where the middle is the best.

// The middle of a range, and then each step to either side of it.
pub fn outward(low: F64, high: F64, step: F64) -> List<F64> {
  if low > high { return [] }

  middle = (low + high) / 2
  var numbers: List<F64> = [middle], offset = step
  while middle + offset <= high {
    numbers.extend([middle - offset, middle + offset])
    offset += step
  }

  numbers
}

expect outward(0, 10, 2) == [5, 3, 7, 1, 9]
expect outward(1, 0, 2).is_empty()
