// Demosaicing works on colour differences: red minus green, and blue minus green. Fine detail is
// mostly in brightness, so they change slowly and interpolate well. The mosaic and the two
// differences together make a full picture, in which each photosite keeps what it saw.
import ./density { Density }
import ./rolling { Rows, Window }
import ./sensor { Colour, ColourRow, Frame, colour_at, full_scale, is_odd }

pub type Difference = i16 where -full_scale <= it <= full_scale

// Both planes always have the same rows.
pub data Differences { red: Rows<Difference>, blue: Rows<Difference> }

pub fn Differences.new(frame: Frame, depth: Size) -> Differences {
  rows = Rows.new<Difference>(frame, depth, 0)
  Differences { red: rows, blue: rows }
}

// Interpolation overshoots beside a highlight or a shadow, and that has to clip.
inline fn clip(value: i16) -> Density { value.clamp(0, full_scale) }

// The difference at a red or blue photosite, from five photosites in a line through it. Green is
// the mean of its neighbours, corrected by how the photosite's own colour curves.
inline fn difference_along(line: [Density; 5]) -> Difference {
  claim never panics

  // A flat patch gets its exact difference.
  claim if line[0] == line[2] == line[4] and line[1] == line[3] { result == line[2] - line[1] }

  green = (2 * (line[1] + line[2] + line[3]) - line[0] - line[4] + 2) >> 2
  line[2] - clip(green)
}

// What this and `vertical_row` write at a green photosite means nothing, and is never used.
pub simd fn horizontal_row(mosaic: Window<Density>, edit out: [Difference]) {
  require out.size == mosaic.width

  for x in 0..mosaic.width {
    out[x] = difference_along([
      mosaic.here(x, -2),
      mosaic.here(x, -1),
      mosaic.here(x),
      mosaic.here(x, 1),
      mosaic.here(x, 2),
    ])
  }
}

// `near` reaches one row each way, and `far` reaches two.
pub simd fn vertical_row(near: Window<Density>, far: Window<Density>, edit out: [Difference]) {
  require out.size == near.width, far.width == near.width

  for x in 0..near.width {
    out[x] =
      difference_along([far.above(x), near.above(x), near.here(x), near.below(x), far.below(x)])
  }
}

// Spreads red's or blue's difference from its own photosites to every pixel.
pub simd fn spread_row(sites: Window<Difference>, y: Size, colour: Colour, edit out: [Difference]) {
  require out.size == sites.width, colour != :green

  is_red = colour == :red
  has_sites = is_odd(y) == is_red
  for x in 0..sites.width {
    beside = sites.here(x, -1) + sites.here(x, 1)
    over = sites.above(x) + sites.below(x)
    corners = sites.above(x, -1) + sites.above(x, 1) + sites.below(x, -1) + sites.below(x, 1)
    is_in_column = is_odd(x) != is_red
    out[x] = if has_sites {
      if is_in_column { sites.here(x) } else { (beside + 1) >> 1 }
    } else {
      if is_in_column { (over + 1) >> 1 } else { (corners + 2) >> 2 }
    }
  }
}

// The red, green and blue of a pixel whose photosite saw `own` of the given colour.
inline fn compose(colour: Colour, own: Density, red: Difference, blue: Difference) -> [Density; 3] {
  claim never panics
  claim result[Int(colour)] == own

  // A colour that's out of range clips, and never wraps: it stays on its own side of green.
  claim if red >= 0 { result[0] >= result[1] } else { result[0] <= result[1] }
  claim if blue >= 0 { result[2] >= result[1] } else { result[2] <= result[1] }

  green = own - if colour == :red { red } else if colour == :blue { blue } else { 0 }
  [clip(green + red), clip(green), clip(green + blue)]
}

pub fn Differences.compose(self, mosaic: Rows<Density>, y: Size, edit out: ColourRow) {
  compose_row(mosaic.row(y), y, @red.row(y), @blue.row(y), edit out)
}

simd fn compose_row(
  own: [Density],
  y: Size,
  red: [Difference],
  blue: [Difference],
  edit out: ColourRow,
) {
  require red.size == own.size, blue.size == own.size, out.red.size == own.size

  for x in 0..own.size {
    pixel = compose(colour_at(is_odd(x), is_odd(y)), own[x], red[x], blue[x])
    out.red[x] = pixel[0]
    out.green[x] = pixel[1]
    out.blue[x] = pixel[2]
  }
}

// On a grey ramp or a grey ridge, there's no colour.
expect difference_along([100, 200, 300, 400, 500]) == 0
expect difference_along([100, 500, 900, 500, 100]) == 0

// An overshoot clips.
expect difference_along([0, 4095, 4000, 4095, 0]) == -95
expect compose(:green, 4000, 500, -4050) == [4095, 4000, 0]
expect compose(:red, 300, 100, 50) == [300, 200, 250]
