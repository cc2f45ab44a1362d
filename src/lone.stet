// Repair's rule for a photosite that's alone. If all that's within two pixels of it is one flat
// colour, or two that meet at an upright or level edge, it can't be part of a line or a glint. So
// it should read as its own side does, which is its *ground*.
import ./rolling { Offset, ReadingRows, Window, inward, reach }
import ./sensor { Reading }
import ./shot { Shot }

// It's none unless the photosite is alone. A border hides too much to be sure of an edge.
pub fn ground(rows: ReadingRows, x: Size, y: Size) -> Reading? {
  claim every shot: Shot {
    if rows.were_given(shot) { result == shot.ground(x, y) }
  }

  square = Square { x, y }
  (is_upright, is_level) = (square.runs_straight(rows, true), square.runs_straight(rows, false))
  is_inside = reach <= x < rows.frame.width - reach and reach <= y < rows.frame.height - reach
  if is_upright and (is_level or is_inside) { return square.near(rows, 0, reach) }
  if is_level and is_inside { square.near(rows, reach, 0) } else { none }
}

// The five by five photosites around one.
data Square { x: Size, y: Size }

// Apart from the middle one, they don't change down their columns, or else along their rows. And
// the middle line is part of one side, unlike a dash.
fn Square.runs_straight(self, rows: ReadingRows, is_upright: Bool) -> Bool {
  claim every shot: Shot {
    if rows.were_given(shot) { result == shot.runs_straight(@x, @y, is_upright) }
  }

  (first, last) = (@line(rows, is_upright, -2), @line(rows, is_upright, 2))
  var own = @line(rows, is_upright, 0)
  own[2] = own[0]
  (own == first or own == last)
    and is_even(first)
    and is_even(last)
    and is_even(@line(rows, is_upright, -1))
    and is_even(@line(rows, is_upright, 1))
}

fn is_even(line: [Reading; 5]) -> Bool { line[0] == line[2] == line[4] and line[1] == line[3] }

// One of those columns or rows.
fn Square.line(self, rows: ReadingRows, is_upright: Bool, side: Offset) -> [Reading; 5] {
  claim every shot: Shot {
    if rows.were_given(shot) {
      every at in 0..5 { result[at] == shot.beside(@x, @y, is_upright, side, at - 2) }
    }
  }

  var line: [Reading; 5] = [0; 5]
  for at in 0..5 {
    line[at] = if is_upright { @near(rows, side, at - 2) } else { @near(rows, at - 2, side) }
  }

  line
}

// The reading that's `i` across and `j` down. At a border, the other side stands in.
fn Square.near(self, rows: ReadingRows, i: Offset, j: Offset) -> Reading {
  claim every shot: Shot {
    if rows.were_given(shot) { result == shot.near(@x, @y, i, j) }
  }

  rows.reading(inward(@x, i, rows.frame.width), inward(@y, j, rows.frame.height))
    else panic("it's inside the picture")
}

// A photosite only has a ground if its own colour runs straight past it.
pub proof fn ground_is_among_neighbours(shot: Shot, x: Int, y: Int) {
  claim if shot.ground(x, y) is some(ground) { shot.neighbours(x, y).runs_straight(ground) }
}

// Its own colour runs straight past this photosite, which differs from it. That's a quick test for
// whether its ground could change it.
pub inline fn may_be_lone(readings: Window, x: Size) -> Bool {
  require x < readings.width
  claim every ground: Int {
    if readings.neighbours(x).runs_straight(ground) { result or ground == readings.here(x) }
  }

  (a, b, c) = (readings.above(x, -reach), readings.above(x), readings.above(x, reach))
  (d, own, e) = (readings.here(x, -reach), readings.here(x), readings.here(x, reach))
  (f, g, h) = (readings.below(x, -reach), readings.below(x), readings.below(x, reach))
  is_upright = (a == d) & (d == f) & (c == e) & (e == h) & (b == g) & ((b == d) | (b == e))
  is_level = (a == b) & (b == c) & (f == g) & (g == h) & (d == e) & ((d == b) | (d == g))
  (is_upright & (own != b)) | (is_level & (own != d))
}

// That needs two opposite neighbours that agree, which is quicker still to test.
pub inline fn has_even_neighbours(readings: Window, x: Size) -> Bool {
  require x < readings.width
  claim result or not may_be_lone(readings, x)

  (readings.above(x) == readings.below(x)) | (readings.here(x, -reach) == readings.here(x, reach))
}
