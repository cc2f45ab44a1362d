// The median filter, which removes specks of false colour from a plane of colour differences.
//
// Each column of three is sorted once, and serves three pixels. The median of a square is then the
// middle one of: the greatest of its columns' lows, the middle of their middles, and the least of
// their highs.
import ./difference { Difference }
import ./strip { Lanes, Pair, Phase, lanes, phases, rotate }

// The larger is found without a maximum, since fewer of a processor's units can take one.
fn ordered(a: Difference, b: Difference) -> (Difference, Difference) {
  claim result.0 == min(a, b) and result.1 == max(a, b)

  low = min(a, b)
  (low, a ^ b ^ low)
}

// The same again with no minimum either, but one more instruction. Using it for some of the work
// keeps all of the units busy. Without the conversions, the compiler would make it a minimum.
fn compared(a: Difference, b: Difference) -> (Difference, Difference) {
  claim result.0 == min(a, b) and result.1 == max(a, b)

  low = if i16(a) < i16(b) { a } else { b }
  (low, a ^ b ^ low)
}

// Here and below, neighbouring calls have the same `a` and `b`, and the compiler shares that work.
fn sorted(a: Difference, b: Difference, c: Difference) -> (Difference, Difference, Difference) {
  (low, high) = compared(a, b)
  (least, rest) = ordered(low, c)
  (between, greatest) = compared(rest, high)
  (least, between, greatest)
}

fn middle(a: Difference, b: Difference, c: Difference) -> Difference {
  (low, high) = ordered(a, b)
  max(low, min(high, c))
}

type Column = (Difference, Difference, Difference)

inline fn median(a: Column, b: Column, c: Column) -> Difference {
  middle(max(max(a.0, b.0), c.0), middle(a.1, b.1, c.1), min(min(a.2, b.2), c.2))
}

// What `filter` works out for one pixel.
fn median_of_square(square: [Difference; 9]) -> Difference {
  claim square.count(value => value < result) <= 4 and square.count(value => value > result) <= 4

  [a, b, c, d, e, f, g, h, i] = square
  median(sorted(a, b, c), sorted(d, e, f), sorted(g, h, i))
}

// Sorted columns, one in each lane.
data Columns { lows: Lanes<Difference>, middles: Lanes<Difference>, highs: Lanes<Difference> }

inline fn Columns.new(a: Lanes<Difference>, b: Lanes<Difference>, c: Lanes<Difference>) -> Columns {
  var lows = copy a, middles = copy a, highs = copy a
  for k in 0..lanes { (lows[k], middles[k], highs[k]) = sorted(a[k], b[k], c[k]) }
  Columns { lows, middles, highs }
}

inline fn Columns.rotated(self, count: u8) -> Columns {
  Columns {
    lows: rotate(@lows, count),
    middles: rotate(@middles, count),
    highs: rotate(@highs, count),
  }
}

inline fn Columns.at(self, k: strip.Lane) -> Column { (@lows[k], @middles[k], @highs[k]) }

// Filters the last row of `kept` and the first of `fresh`, and then keeps `fresh`.
pub simd fn filter(
  edit kept: Pair<Difference>,
  fresh: Pair<Difference>,
  edit out: Pair<Difference>,
) {
  for row in 0..2 {
    first = columns_at(edit kept, fresh, row, 0)
    last = columns_at(edit kept, fresh, row, phases - 1)
    var before = last.rotated(lanes - 1), even = first
    for pair in 0..phases / 2 {
      (second, third) = (2 * pair + 1, 2 * pair + 2)
      odd = if third == phases { last } else { columns_at(edit kept, fresh, row, second) }
      after = if third == phases {
        first.rotated(1)
      } else {
        columns_at(edit kept, fresh, row, third)
      }

      for k in 0..lanes {
        out[row][2 * pair][k] = median(even.at(k), odd.at(k), before.at(k))
      }

      for k in 0..lanes {
        out[row][second][k] = median(even.at(k), odd.at(k), after.at(k))
      }

      (before, even) = (odd, after)
    }
  }
}

// Sorts one phase's columns for the first or the second row. That's the last use of that row of
// `kept`, so the fresh one takes its place.
inline fn columns_at(
  edit kept: Pair<Difference>,
  fresh: Pair<Difference>,
  row: Size,
  phase: Phase,
) -> Columns {
  outer = if row == 0 { kept[0][phase] } else { fresh[1][phase] }
  columns = Columns(kept[1][phase], fresh[0][phase], outer)
  kept[row][phase] = fresh[row][phase]
  columns
}

test "it's the fifth of the nine in order" (square: [Difference; 9]) {
  expect median_of_square(square) == square.sorted()[4]
}
