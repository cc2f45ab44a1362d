// Finds stuck photosites, and replaces their readings.
import arrays
import ./balance
import ./model
import ./rolling { Offset, Rows, Window, inward, reach }
import ./sensor { Calibration, Reading, colour_at, full_scale, is_odd }
import ./shot { Shot }

// Readings that differ by no more than this are always alike.
const least_tolerance = 16

// A photosite stands out if it's this many times nearer to white or black than those beside it.
const contrast = 4

// Stuck photosites are rare, so two quick tests clear most blocks of this many.
const block = 32

// How many like neighbours the photosites that touch one are worth.
type Backing = i16 where 0 <= it <= 2

spec fn is_given(shot: Shot, calibration: Calibration, rows: Rows) -> Bool {
  shot.calibration == calibration and rows.were_given(shot)
}

// Its neighbours of the same colour are enough to show that a photosite is left alone.
spec fn is_cleared(calibration: Calibration, readings: Window, x: Size) -> Bool {
  opaque

  require x < readings.width

  own = readings.here(x)
  model.repaired(calibration, own, readings.neighbours(x), 0) == own
    and not (is_extreme(calibration, own) and may_be_lone(readings, x))
}

// A photosite only has a ground if its own colour runs straight past it.
pub proof fn ground_is_among_neighbours(shot: Shot, x: Int, y: Int) {
  claim if shot.ground(x, y) is some(ground) { shot.neighbours(x, y).runs_straight(ground) }
}

pub fn repair_row(calibration: Calibration, rows: Rows, y: Size, edit out: [Reading]) {
  require out.size == rows.frame.width
  claim every shot: Shot {
    if is_given(shot, calibration, rows) {
      every x in 0..out.size { out[x] == shot.repaired(x, y) }
    }
  }

  readings = rows.window(y)
  out.copy_from(readings.row())
  var x = next_suspect(calibration, readings, 0)
  while x < out.size {
    invariant every later in x..out.size { out[later] == readings.here(later) }
    invariant every shot: Shot {
      if is_given(shot, calibration, rows) {
        every done in 0..min(x, out.size) { out[done] == shot.repaired(done, y) }
      }
    }

    out[x] = mended(calibration, rows, x, y)
    x = next_suspect(calibration, readings, x + 1)
  }
}

// The other colours are slow to look at. So this skips the photosites from `from` on that are left
// alone whatever those read.
simd fn next_suspect(calibration: Calibration, readings: Window, from: Size) -> Size {
  require from <= readings.width
  claim from <= result <= readings.width
  claim every x in from..result { is_cleared(calibration, readings, x) }

  width = readings.width
  if width < block { return from }

  for next in from..width by block {
    start = min(next, width - block)
    var own: [Reading; block] = [0; block], extremes = u32(0), suspects = u32(0), changes = u32(0)
    for k in 0..block { own[k] = readings.here(start + k) }
    for k in 0..block {
      extremes |= if is_extreme(calibration, own[k]) { u32(1) << k } else { 0 }
    }

    // Each quick test only clears photosites that repair would leave alone.
    prove every j in 0..block {
      has_bit32(extremes, j) or is_cleared(calibration, readings, start + j)
    }

    if extremes == 0 { continue }

    for k in 0..block {
      invariant every j in 0..k {
        has_bit32(suspects, j) or is_cleared(calibration, readings, start + j)
      }

      suspects |= if has_twins(readings, start + k) { 0 } else { u32(1) << k }
    }

    if extremes & suspects == 0 { continue }

    for k in 0..block {
      invariant every j in 0..k {
        has_bit32(changes, j)
          or may_be_lone(readings, start + j)
          or is_cleared(calibration, readings, start + j)
      }

      changes |= if repaired(calibration, readings, start + k, 0) == own[k] {
        0
      } else {
        u32(1) << k
      }
    }

    changes |= lone_ones(readings, start, extremes & suspects)
    if changes == 0 { continue }

    for x in next..start + block {
      if (changes >> (x - start)) & 1 == 1 { return x }
    }
  }

  width
}

// Which of a block's `candidates` may be lone. Few even have two opposite neighbours that agree.
inline fn lone_ones(readings: Window, start: Size, candidates: u32) -> u32 {
  require start + block <= readings.width
  claim every j in 0..block {
    has_bit32(result, j) or not (has_bit32(candidates, j) and may_be_lone(readings, start + j))
  }

  var agreeing = u32(0), lone = u32(0)
  for k in 0..block {
    x = start + k
    agrees = (readings.above(x) == readings.below(x))
      | (readings.here(x, -reach) == readings.here(x, reach))
    agreeing |= if agrees { u32(1) << k } else { 0 }
  }

  if agreeing & candidates == 0 { return 0 }

  for k in 0..block {
    invariant every j in 0..k { has_bit32(lone, j) or not may_be_lone(readings, start + j) }

    lone |= if may_be_lone(readings, start + k) { u32(1) << k } else { 0 }
  }

  lone & candidates
}

fn mended(calibration: Calibration, rows: Rows, x: Size, y: Size) -> Reading {
  require x < rows.frame.width
  claim every shot: Shot {
    if is_given(shot, calibration, rows) { result == shot.repaired(x, y) }
  }

  readings = rows.window(y)
  prove every shot: Shot {
    if shot.ground(x, y) is some(ground) { shot.neighbours(x, y).runs_straight(ground) }
  } by {
    ground_is_among_neighbours(shot, x, y)
  }

  own = readings.here(x)
  if not is_extreme(calibration, own) { return own }
  site = Site { calibration, x, y, is_full: own >= calibration.white }
  if may_be_lone(readings, x) and site.ground(rows) is some(reading) { return reading }

  // Backing can only save a photosite.
  if repaired(calibration, readings, x, 0) == own { return own }
  repaired(calibration, readings, x, site.backing(rows))
}

// A photosite that's full, or else dark.
data Site { calibration: Calibration, x: Size, y: Size, is_full: Bool }

spec fn Site.is_in(self, shot: Shot, rows: Rows) -> Bool {
  is_given(shot, @calibration, rows) and @is_full == (shot.reading(@x, @y) >= @calibration.white)
}

// If all that's around this photosite is one flat colour, or two that meet at an upright or level
// edge, it can't be part of a line or a glint. So it should read as its own side does, whatever
// it's like. A border hides too much to be sure of an edge.
fn Site.ground(self, rows: Rows) -> Reading? {
  claim every shot: Shot {
    if @is_in(shot, rows) { result == shot.ground(@x, @y) }
  }

  (is_upright, is_level) = (@runs_straight(rows, true), @runs_straight(rows, false))
  is_inside = reach <= @x < rows.frame.width - reach and reach <= @y < rows.frame.height - reach
  if is_upright and (is_level or is_inside) { return @near(rows, 0, reach) }
  if is_level and is_inside { @near(rows, reach, 0) } else { none }
}

// Apart from this photosite, the five by five around it don't change down their columns, or else
// along their rows. And its own line is part of one side, unlike a dash.
fn Site.runs_straight(self, rows: Rows, is_upright: Bool) -> Bool {
  claim every shot: Shot {
    if @is_in(shot, rows) { result == shot.runs_straight(@x, @y, is_upright) }
  }

  (first, last) = (@line(rows, is_upright, -2), @line(rows, is_upright, 2))
  var own = @line(rows, is_upright, 0)
  own[2] = own[0]
  (own == first or own == last)
    and is_even(first)
    and is_even(last)
    and is_even(@line(rows, is_upright, -1))
    and is_even(@line(rows, is_upright, 1))
}

fn is_even(line: [Reading; 5]) -> Bool { line[0] == line[2] == line[4] and line[1] == line[3] }

// One of those columns or rows.
fn Site.line(self, rows: Rows, is_upright: Bool, side: Offset) -> [Reading; 5] {
  claim every shot: Shot {
    if @is_in(shot, rows) {
      every at in 0..5 { result[at] == shot.beside(@x, @y, is_upright, side, at - 2) }
    }
  }

  var line: [Reading; 5] = [0; 5]
  for at in 0..5 {
    line[at] = if is_upright { @near(rows, side, at - 2) } else { @near(rows, at - 2, side) }
  }

  line
}

// The reading that's `i` across and `j` down. At a border, the other side stands in.
fn Site.near(self, rows: Rows, i: Offset, j: Offset) -> Reading {
  claim every shot: Shot {
    if @is_in(shot, rows) { result == shot.near(@x, @y, i, j) }
  }

  rows.reading(inward(@x, i, rows.frame.width), inward(@y, j, rows.frame.height))
    else panic("it's inside the picture")
}

// A line or a glint covers some of the photosites that touch this one too, so they stand out.
// Beside an edge they also do, but no more than one of them does so on both of its sides.
fn Site.backing(self, rows: Rows) -> Backing {
  claim every shot: Shot {
    if @is_in(shot, rows) { result == shot.backing(@x, @y) }
  }

  touching = [(-1, -1), (0, -1), (1, -1), (-1, 0), (1, 0), (-1, 1), (0, 1), (1, 1)]
  sides = arrays.map(touching, ((i, j)) => @standing(rows, i, j))
  if sides.count(n => n == 2) >= 2 { 2 } else { i16(sides.any(n => n > 0)) }
}

// Compares the photosite that's `i` across and `j` down with the next of its colour on each side of
// the way there, and counts those that it stands out from.
fn Site.standing(self, rows: Rows, i: Int, j: Int) -> Int {
  claim every shot: Shot {
    if @is_in(shot, rows) { result == shot.standing(@x, @y, i, j) }
  }

  (first, second) = if i == 0 {
    (@gap(rows, -reach, j), @gap(rows, reach, j))
  } else if j == 0 {
    (@gap(rows, i, -reach), @gap(rows, i, reach))
  } else {
    (@gap(rows, -i, j), @gap(rows, i, -j))
  }

  // At a border, one side has to do for both.
  (some(gap), some(a), some(b)) =
    (@gap(rows, i, j), first else second, second else first) else return 0
  Int(contrast * gap < a) + Int(contrast * gap < b)
}

// How far the photosite that's `i` across and `j` down comes out from this one's white or black.
fn Site.gap(self, rows: Rows, i: Int, j: Int) -> Int? {
  claim every shot: Shot {
    if is_given(shot, @calibration, rows) { result == shot.gap(@is_full, @x + i, @y + j) }
  }

  (x, y) = (@x + i, @y + j)
  light = balance.light_of(@calibration, colour_at(is_odd(x), is_odd(y)), try rows.reading(x, y))
  Int(if @is_full { full_scale - light } else { light })
}

inline fn is_extreme(calibration: Calibration, reading: Reading) -> Bool {
  (reading >= calibration.white) | (reading <= calibration.black)
}

// Its own colour runs straight past this photosite, which differs from it. That's a quick test for
// whether its ground could change it.
inline fn may_be_lone(readings: Window, x: Size) -> Bool {
  require x < readings.width
  claim every ground: Int {
    if readings.neighbours(x).runs_straight(ground) { result or ground == readings.here(x) }
  }

  (a, b, c) = (readings.above(x, -reach), readings.above(x), readings.above(x, reach))
  (d, own, e) = (readings.here(x, -reach), readings.here(x), readings.here(x, reach))
  (f, g, h) = (readings.below(x, -reach), readings.below(x), readings.below(x, reach))
  is_upright = (a == d) & (d == f) & (c == e) & (e == h) & (b == g) & ((b == d) | (b == e))
  is_level = (a == b) & (b == c) & (f == g) & (g == h) & (d == e) & ((d == b) | (d == g))
  (is_upright & (own != b)) | (is_level & (own != d))
}

// If this is true, two neighbours read just the same as the photosite, as in a blown highlight.
inline fn has_twins(readings: Window, x: Size) -> Bool {
  require x < readings.width
  claim if result { readings.neighbours(x).count_near(readings.here(x), 16) >= 2 }

  own = readings.here(x)
  ((readings.here(x, -reach) == own) | (readings.above(x) == own))
    & ((readings.here(x, reach) == own) | (readings.below(x) == own))
}

// A photosite is stuck if it reads as dark or as full, and no more than one of its eight neighbours
// of the same colour is like it, counting its backing. So a thin line and a glint are left alone,
// while a pair of stuck photosites can't vouch for each other.
inline fn repaired(
  calibration: Calibration,
  readings: Window,
  x: Size,
  backing: Backing,
) -> Reading {
  require x < readings.width
  claim result == model.repaired(calibration, readings.here(x), readings.neighbours(x), backing)

  own = readings.here(x)
  across = Pair { a: readings.here(x, -reach), b: readings.here(x, reach) }
  down = Pair { a: readings.above(x), b: readings.below(x) }
  falling = Pair { a: readings.above(x, -reach), b: readings.below(x, reach) }
  rising = Pair { a: readings.below(x, -reach), b: readings.above(x, reach) }

  // White scales often fill a single healthy photosite. So where the neighbours vary, the bright
  // ones count as like it from further away.
  is_full = own >= calibration.white
  highest = max(max(across.high(), down.high()), max(falling.high(), rising.high()))
  lowest = min(min(across.low(), down.low()), min(falling.low(), rising.low()))
  tolerance = least_tolerance + if is_full { (highest - lowest) >> 1 } else { 0 }
  suspect = Suspect { reading: own, tolerance }

  alike = across.like(suspect) + down.like(suspect) + falling.like(suspect) + rising.like(suspect)
  is_stuck = is_extreme(calibration, own) & (alike + backing <= 1)
  best = across.without(suspect)
    .or_closer(down.without(suspect))
    .or_closer(falling.without(suspect))
    .or_closer(rising.without(suspect))
  if is_stuck { (best.a + best.b) >> 1 } else { own }
}

data Suspect { reading: Reading, tolerance: i16 }

inline fn Suspect.is_like(self, other: Reading) -> Bool {
  i16((other - @reading).abs()) <= @tolerance
}

// The neighbours on opposite sides of a photosite.
data Pair { a: Reading, b: Reading }

inline fn Pair.high(self) -> Reading { max(@a, @b) }

inline fn Pair.low(self) -> Reading { min(@a, @b) }

inline fn Pair.like(self, suspect: Suspect) -> i16 {
  i16(suspect.is_like(@a)) + i16(suspect.is_like(@b))
}

// A neighbour that's like a stuck photosite may be stuck too, so the opposite one stands in.
inline fn Pair.without(self, stuck: Suspect) -> Pair {
  Pair { a: if stuck.is_like(@a) { @b } else { @a }, b: if stuck.is_like(@b) { @a } else { @b } }
}

// The pair that agrees best lies along any edge.
inline fn Pair.or_closer(self, other: Pair) -> Pair {
  if (other.a - other.b).abs() < (@a - @b).abs() { other } else { self }
}
