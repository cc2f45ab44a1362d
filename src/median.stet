// The median filter, which removes specks of false colour from a plane of colour differences.
import ./difference { Difference }
import ./rolling { Window }

inline fn least(a: Difference, b: Difference, c: Difference) -> Difference { min(min(a, b), c) }

inline fn greatest(a: Difference, b: Difference, c: Difference) -> Difference { max(max(a, b), c) }

inline fn middle(a: Difference, b: Difference, c: Difference) -> Difference {
  max(min(a, b), min(max(a, b), c))
}

// This only takes minimums and maximums, so it runs in vectors.
inline fn median(square: [Difference; 9]) -> Difference {
  claim square.count(value => value < result) <= 4 and square.count(value => value > result) <= 4

  [a, b, c, d, e, f, g, h, i] = square
  middle(
    greatest(least(a, b, c), least(d, e, f), least(g, h, i)),
    middle(middle(a, b, c), middle(d, e, f), middle(g, h, i)),
    least(greatest(a, b, c), greatest(d, e, f), greatest(g, h, i)),
  )
}

pub simd fn filter_row(plane: Window<Difference>, edit out: [Difference]) {
  require out.size == plane.width

  for x in 0..plane.width {
    out[x] = median([
      plane.above(x, -1),
      plane.above(x),
      plane.above(x, 1),
      plane.here(x, -1),
      plane.here(x),
      plane.here(x, 1),
      plane.below(x, -1),
      plane.below(x),
      plane.below(x, 1),
    ])
  }
}

test "it's the fifth of the nine in order" (square: [Difference; 9]) {
  expect median(square) == square.sorted()[4]
}
