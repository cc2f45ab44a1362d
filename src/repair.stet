// Finds stuck photosites, and replaces their readings.
import ./rolling { Window }
import ./sensor { Calibration, Reading }

// The nearest photosites of the same colour are this far away.
pub const reach = 2

// Readings that differ by no more than this are alike.
const tolerance = 16

// A photosite is stuck if it reads as dark or as full, and no more than one of its eight neighbours
// of the same colour is like it. So a thin line and the corner of a highlight are left alone, while
// a pair of stuck photosites can't vouch for each other.
pub simd fn repair_row(calibration: Calibration, readings: Window<Reading>, edit out: [Reading]) {
  require out.size == readings.width

  for x in 0..readings.width {
    own = readings.here(x)
    across = Pair { a: readings.here(x, -reach), b: readings.here(x, reach) }
    down = Pair { a: readings.above(x), b: readings.below(x) }
    falling = Pair { a: readings.above(x, -reach), b: readings.below(x, reach) }
    rising = Pair { a: readings.below(x, -reach), b: readings.above(x, reach) }

    alike = across.like(own) + down.like(own) + falling.like(own) + rising.like(own)
    is_extreme = (own <= calibration.black) | (own >= calibration.white)
    best = across.without(own)
      .or_closer(down.without(own))
      .or_closer(falling.without(own))
      .or_closer(rising.without(own))
    out[x] = if is_extreme & (alike <= 1) { (best.a + best.b) >> 1 } else { own }
  }
}

// The neighbours on opposite sides of a photosite.
data Pair { a: Reading, b: Reading }

inline fn is_like(a: Reading, b: Reading) -> Bool { (a - b).abs() <= tolerance }

inline fn Pair.like(self, own: Reading) -> i16 { i16(is_like(@a, own)) + i16(is_like(@b, own)) }

// A neighbour that's like a stuck photosite is probably stuck too, so the opposite one stands in.
inline fn Pair.without(self, stuck: Reading) -> Pair {
  Pair { a: if is_like(@a, stuck) { @b } else { @a }, b: if is_like(@b, stuck) { @a } else { @b } }
}

// The pair that agrees best lies along any edge.
inline fn Pair.or_closer(self, other: Pair) -> Pair {
  if (other.a - other.b).abs() < (@a - @b).abs() { other } else { self }
}
