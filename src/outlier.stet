// Repair's rule for a dark or full photosite that has no ground. It's stuck if no more than one of
// its eight neighbours of the same colour is like it, counting its *backing* from the photosites
// that touch it. So a thin line and a glint are left alone, while a pair of stuck photosites can't
// vouch for each other.
import arrays
import ./balance
import ./model
import ./repair { is_given }
import ./rolling { ReadingRows, Window, reach }
import ./sensor { Calibration, Reading, colour_at, full_scale, is_odd }
import ./shot { Shot }

// Readings that differ by no more than this are always alike.
const least_tolerance = 16

// A photosite stands out if it's this many times nearer to white or black than those beside it.
const contrast = 4

// How many like neighbours the photosites that touch one are worth.
pub type Backing = i16 where 0 <= it <= 2

// `readings` is row `y`'s window.
pub fn mended(
  calibration: Calibration,
  rows: ReadingRows,
  readings: Window,
  x: Size,
  y: Size,
) -> Reading {
  require x < readings.width
  claim every shot: Shot {
    if is_given(shot, calibration, rows) and readings.shows(shot, y) {
      result == model.repaired(
        calibration,
        shot.reading(x, y),
        shot.neighbours(x, y),
        shot.backing(x, y),
      )
    }
  }

  // Backing is slow to find, and can only save a photosite.
  own = readings.here(x)
  if judged(calibration, readings, x, 0) == own { return own }
  site = Site { calibration, x, y, is_full: own >= calibration.white }
  judged(calibration, readings, x, site.backing(rows))
}

// The reading that this rule gives a photosite, if it has that much backing.
pub inline fn judged(
  calibration: Calibration,
  readings: Window,
  x: Size,
  backing: Backing,
) -> Reading {
  require x < readings.width
  claim result == model.repaired(calibration, readings.here(x), readings.neighbours(x), backing)

  own = readings.here(x)
  across = NeighbourPair { a: readings.here(x, -reach), b: readings.here(x, reach) }
  down = NeighbourPair { a: readings.above(x), b: readings.below(x) }
  falling = NeighbourPair { a: readings.above(x, -reach), b: readings.below(x, reach) }
  rising = NeighbourPair { a: readings.below(x, -reach), b: readings.above(x, reach) }

  // White scales often fill a single healthy photosite. So where the neighbours vary, the bright
  // ones count as like it from further away.
  is_full = own >= calibration.white
  highest = max(max(across.high(), down.high()), max(falling.high(), rising.high()))
  lowest = min(min(across.low(), down.low()), min(falling.low(), rising.low()))
  tolerance = least_tolerance + if is_full { (highest - lowest) >> 1 } else { 0 }
  suspect = Suspect { reading: own, tolerance }

  alike = across.like(suspect) + down.like(suspect) + falling.like(suspect) + rising.like(suspect)
  is_stuck = calibration.is_extreme(own) & (alike + backing <= 1)
  best = across.without(suspect)
    .or_closer(down.without(suspect))
    .or_closer(falling.without(suspect))
    .or_closer(rising.without(suspect))
  if is_stuck { (best.a + best.b) >> 1 } else { own }
}

// If this is true, two neighbours read just the same as the photosite, as in a blown highlight.
pub inline fn has_twins(readings: Window, x: Size) -> Bool {
  require x < readings.width
  claim if result { readings.neighbours(x).count_near(readings.here(x), 16) >= 2 }

  own = readings.here(x)
  ((readings.here(x, -reach) == own) | (readings.above(x) == own))
    & ((readings.here(x, reach) == own) | (readings.below(x) == own))
}

data Suspect { reading: Reading, tolerance: i16 }

inline fn Suspect.is_like(self, other: Reading) -> Bool {
  i16((other - @reading).abs()) <= @tolerance
}

// The neighbours on opposite sides of a photosite.
data NeighbourPair { a: Reading, b: Reading }

inline fn NeighbourPair.high(self) -> Reading { max(@a, @b) }

inline fn NeighbourPair.low(self) -> Reading { min(@a, @b) }

inline fn NeighbourPair.like(self, suspect: Suspect) -> i16 {
  i16(suspect.is_like(@a)) + i16(suspect.is_like(@b))
}

// A neighbour that's like a stuck photosite may be stuck too, so the opposite one stands in.
inline fn NeighbourPair.without(self, stuck: Suspect) -> NeighbourPair {
  NeighbourPair {
    a: if stuck.is_like(@a) { @b } else { @a },
    b: if stuck.is_like(@b) { @a } else { @b },
  }
}

// The pair that agrees best lies along any edge.
inline fn NeighbourPair.or_closer(self, other: NeighbourPair) -> NeighbourPair {
  if (other.a - other.b).abs() < (@a - @b).abs() { other } else { self }
}

// A photosite that's full, or else dark.
data Site { calibration: Calibration, x: Size, y: Size, is_full: Bool }

spec fn Site.is_in(self, shot: Shot, rows: ReadingRows) -> Bool {
  is_given(shot, @calibration, rows) and @is_full == (shot.reading(@x, @y) >= @calibration.white)
}

// A line or a glint covers some of the photosites that touch this one too, so they stand out.
// Beside an edge they also do, but no more than one of them does so on both of its sides.
fn Site.backing(self, rows: ReadingRows) -> Backing {
  claim every shot: Shot {
    if @is_in(shot, rows) { result == shot.backing(@x, @y) }
  }

  touching = [(-1, -1), (0, -1), (1, -1), (-1, 0), (1, 0), (-1, 1), (0, 1), (1, 1)]
  sides = arrays.map(touching, ((i, j)) => @standing(rows, i, j))
  if sides.count(n => n == 2) >= 2 { 2 } else { i16(sides.any(n => n > 0)) }
}

// Compares the photosite that's `i` across and `j` down with the next of its colour on each side of
// the way there, and counts those that it stands out from.
fn Site.standing(self, rows: ReadingRows, i: Int, j: Int) -> Int {
  claim every shot: Shot {
    if @is_in(shot, rows) { result == shot.standing(@x, @y, i, j) }
  }

  (first, second) = if i == 0 {
    (@gap(rows, -reach, j), @gap(rows, reach, j))
  } else if j == 0 {
    (@gap(rows, i, -reach), @gap(rows, i, reach))
  } else {
    (@gap(rows, -i, j), @gap(rows, i, -j))
  }

  // At a border, one side has to do for both.
  (some(gap), some(a), some(b)) =
    (@gap(rows, i, j), first else second, second else first) else return 0
  Int(contrast * gap < a) + Int(contrast * gap < b)
}

// How far the photosite that's `i` across and `j` down comes out from this one's white or black.
fn Site.gap(self, rows: ReadingRows, i: Int, j: Int) -> Int? {
  claim every shot: Shot {
    if is_given(shot, @calibration, rows) { result == shot.gap(@is_full, @x + i, @y + j) }
  }

  (x, y) = (@x + i, @y + j)
  light = balance.light_of(@calibration, colour_at(is_odd(x), is_odd(y)), try rows.reading(x, y))
  Int(if @is_full { full_scale - light } else { light })
}
