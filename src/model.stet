// What each stage has to work out for one pixel, in exact arithmetic that can't wrap. None of this
// is built. The stages' claims are stated in these terms, so it mustn't call their code.

// Three values, of which the order doesn't matter.
pub spec data Sorted { low: Int, middle: Int, high: Int }

pub spec fn sorted(a: Int, b: Int, c: Int) -> Sorted {
  opaque
  Sorted {
    low: min(min(a, b), c),
    middle: max(min(a, b), min(max(a, b), c)),
    high: max(max(a, b), c),
  }
}

// The median of a square of nine, from its three columns.
pub spec fn median(a: Sorted, b: Sorted, c: Sorted) -> Int {
  opaque
  sorted(
    sorted(a.low, b.low, c.low).high,
    sorted(a.middle, b.middle, c.middle).middle,
    sorted(a.high, b.high, c.high).low,
  ).middle
}

// That really is the median: it has at most four of the nine on either side.
pub proof fn median_is_fifth_of_nine(square: [u16; 9]) {
  found = median(
    sorted(square[0], square[1], square[2]),
    sorted(square[3], square[4], square[5]),
    sorted(square[6], square[7], square[8]),
  )
  claim square.count(value => value < found) <= 4 and square.count(value => value > found) <= 4
}
