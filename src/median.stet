// The median filter, which removes specks of false colour from a plane of colour differences.
//
// Each column of three is sorted once, and serves three pixels. The median of a square is then the
// middle one of: the greatest of its columns' lows, the middle of their middles, and the least of
// their highs.
import ./difference { Difference }
import ./model { Sorted }
import ./strip { Lane, Lanes, Offset, Pair, Phase, Row, around, lanes, near, phases, rotate }

// The larger is found without a maximum, since fewer of a processor's units can take one.
fn ordered(a: Difference, b: Difference) -> (Difference, Difference) {
  claim result.0 == min(a, b) and result.1 == max(a, b)

  low = min(a, b)
  (low, a ^ b ^ low)
}

// The same again with no minimum either, but one more instruction. Using it for some of the work
// keeps all of the units busy. Without the conversions, the compiler would make it a minimum.
fn compared(a: Difference, b: Difference) -> (Difference, Difference) {
  claim result.0 == min(a, b) and result.1 == max(a, b)

  low = if i16(a) < i16(b) { a } else { b }
  (low, a ^ b ^ low)
}

// Here and below, neighbouring calls have the same `a` and `b`, and the compiler shares that work.
fn sorted(a: Difference, b: Difference, c: Difference) -> Column {
  claim exact(result) == model.sorted(a, b, c) == model.sorted(c, a, b)

  (low, high) = compared(a, b)
  (least, rest) = ordered(low, c)
  (between, greatest) = compared(rest, high)
  (least, between, greatest)
}

fn middle(a: Difference, b: Difference, c: Difference) -> Difference {
  (low, high) = ordered(a, b)
  max(low, min(high, c))
}

type Column = (Difference, Difference, Difference)

spec fn exact(column: Column) -> Sorted {
  Sorted { low: column.0, middle: column.1, high: column.2 }
}

// `a` and `b` are side by side, and `c` is on either side of them.
inline fn median(a: Column, b: Column, c: Column) -> Difference {
  claim result == model.median(exact(a), exact(b), exact(c))
  claim result == model.median(exact(c), exact(a), exact(b))

  middle(max(max(a.0, b.0), c.0), middle(a.1, b.1, c.1), min(min(a.2, b.2), c.2))
}

// Sorted columns, one in each lane.
data Columns { lows: Lanes<Difference>, middles: Lanes<Difference>, highs: Lanes<Difference> }

inline fn Columns.new(a: Lanes<Difference>, b: Lanes<Difference>, c: Lanes<Difference>) -> Columns {
  claim every k in 0..lanes {
    exact(result.at(k)) == model.sorted(a[k], b[k], c[k]) == model.sorted(c[k], a[k], b[k])
  }

  var lows = copy a, middles = copy a, highs = copy a
  for k in 0..lanes { (lows[k], middles[k], highs[k]) = sorted(a[k], b[k], c[k]) }
  Columns { lows, middles, highs }
}

inline fn Columns.rotated(self, count: u8) -> Columns {
  Columns {
    lows: rotate(@lows, count),
    middles: rotate(@middles, count),
    highs: rotate(@highs, count),
  }
}

inline fn Columns.at(self, k: Lane) -> Column { (@lows[k], @middles[k], @highs[k]) }

pub type DifferenceRows = [Row<Difference>; 3]

pub spec fn column(rows: DifferenceRows, phase: Phase, k: Lane, offset: Offset) -> Sorted {
  opaque
  model.sorted(
    near(rows[0], phase, k, offset),
    near(rows[1], phase, k, offset),
    near(rows[2], phase, k, offset),
  )
}

// The median of the square around a pixel of the middle row.
pub spec fn median_at(rows: DifferenceRows, phase: Phase, k: Lane) -> Int {
  opaque
  model.median(column(rows, phase, k, -1), column(rows, phase, k, 0), column(rows, phase, k, 1))
}

spec fn Columns.are(self, rows: DifferenceRows, phase: Phase, offset: Offset) -> Bool {
  every k in 0..lanes { exact(@at(k)) == column(rows, phase, k, offset) }
}

// The first `count` phases of `out` are done.
pub spec fn are_medians(out: Row<Difference>, rows: DifferenceRows, count: Int) -> Bool {
  every phase in 0..min(count, phases) {
    every k in 0..lanes { out[phase][k] == median_at(rows, phase, k) }
  }
}

// Filters the last row of `kept` and the first of `fresh`, and then keeps `fresh`.
pub simd fn filter(
  edit kept: Pair<Difference>,
  fresh: Pair<Difference>,
  edit out: Pair<Difference>,
) {
  claim every row in 0..2 { are_medians(out[row], around(old kept, fresh, row), phases) }
  claim kept == fresh

  for row in 0..2 {
    invariant every r in 0..2 {
      kept[r] == if r < row { fresh[r] } else { (old kept)[r] }
    }

    spec rows = around(old kept, fresh, row)
    first = columns_at(edit kept, fresh, row, 0)
    last = columns_at(edit kept, fresh, row, phases - 1)
    var before = last.rotated(lanes - 1), even = first
    for pair in 0..phases / 2 {
      invariant kept[1 - row] == if row == 1 { fresh[0] } else { (old kept)[1] }
      invariant every p in 0..phases {
        kept[row][p] == if 2 * pair < p < phases - 1 { (old kept)[row][p] } else { fresh[row][p] }
      }

      invariant if pair < phases / 2 {
        before.are(rows, 2 * pair, -1) and even.are(rows, 2 * pair, 0)
      }

      (second, third) = (2 * pair + 1, 2 * pair + 2)
      odd = if third == phases { last } else { columns_at(edit kept, fresh, row, second) }
      after = if third == phases {
        first.rotated(1)
      } else {
        columns_at(edit kept, fresh, row, third)
      }

      prove odd.are(rows, second, 0) and after.are(rows, second, 1)
      for k in 0..lanes {
        invariant are_medians(out[row], rows, 2 * pair)
        invariant every j in 0..k { out[row][2 * pair][j] == median_at(rows, 2 * pair, j) }

        prove column(rows, 2 * pair, k, 1) == column(rows, second, k, 0)
        out[row][2 * pair][k] = median(even.at(k), odd.at(k), before.at(k))
      }

      for k in 0..lanes {
        invariant are_medians(out[row], rows, second)
        invariant every j in 0..k { out[row][second][j] == median_at(rows, second, j) }

        prove column(rows, second, k, -1) == column(rows, 2 * pair, k, 0)
        out[row][second][k] = median(even.at(k), odd.at(k), after.at(k))
      }

      (before, even) = (odd, after)
    }
  }
}

// Sorts one phase's columns for the first or the second row. That's the last use of that row of
// `kept`, so the fresh one takes its place.
inline fn columns_at(
  edit kept: Pair<Difference>,
  fresh: Pair<Difference>,
  row: Size,
  phase: Phase,
) -> Columns {
  proved require row < 2
  claim every k in 0..lanes {
    exact(result.at(k)) == column(around(old kept, fresh, row), phase, k, 0)
  }

  claim kept[row] == (old kept)[row].with_item_at(phase, fresh[row][phase])
  claim kept[1 - row] == (old kept)[1 - row]

  outer = if row == 0 { kept[0][phase] } else { fresh[1][phase] }
  columns = Columns(kept[1][phase], fresh[0][phase], outer)
  kept[row][phase] = fresh[row][phase]
  columns
}

test "it gives the fifth of the nine in order" (square: [Difference; 9], phase: Phase) {
  var rows = [strip.filled(Difference(0)); 3], out = [strip.filled(Difference(0)); 2]
  for i, value in square {
    x = phases + phase + i % 3 - 1
    rows[i / 3][x % phases][x / phases] = value
  }

  var kept = [rows[0], rows[1]]
  filter(edit kept, [rows[2], rows[2]], edit out)
  expect out[0][phase][1] == square.sorted()[4]
}
