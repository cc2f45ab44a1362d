// Plain bilinear interpolation: each missing colour is the mean of its nearest photosites.
import ./rolling { Window }
import ./sensor { ColourRow, Light, colour_at, is_odd }
import ./strip { Colours, Row, lanes, left, phases, right }
import ./mosaic { Mosaic }

pub simd fn interpolate_row(mosaic: Window<Light>, y: Size, edit out: ColourRow) {
  require out.red.size == mosaic.width

  is_red_row = is_odd(y)
  for x in 0..mosaic.width {
    own = mosaic.here(x)
    beside = mosaic.here(x, -1) + mosaic.here(x, 1)
    over = mosaic.above(x) + mosaic.below(x)
    corners = mosaic.above(x, -1) + mosaic.above(x, 1) + mosaic.below(x, -1) + mosaic.below(x, 1)

    is_green = colour_at(is_odd(x), is_red_row) == :green
    of_this_row = if is_green { (beside + 1) >> 1 } else { own }
    of_next_row = if is_green { (over + 1) >> 1 } else { (corners + 2) >> 2 }
    out.red[x] = if is_red_row { of_this_row } else { of_next_row }
    out.green[x] = if is_green { own } else { (beside + over + 2) >> 2 }
    out.blue[x] = if is_red_row { of_next_row } else { of_this_row }
  }
}

// Makes row `y` of one strip.
pub fn interpolate(mosaic: Mosaic, strip_number: Size, y: Size, edit out: Colours) {
  above = mosaic.row(strip_number, y - 1)
  here = mosaic.row(strip_number, y)
  below = mosaic.row(strip_number, y + 1)
  if is_odd(y) {
    red_row(above, here, below, edit out)
  } else {
    blue_row(above, here, below, edit out)
  }
}

simd fn red_row(above: Row<Light>, here: Row<Light>, below: Row<Light>, edit out: Colours) {
  any_row(true, above, here, below, edit out)
}

simd fn blue_row(above: Row<Light>, here: Row<Light>, below: Row<Light>, edit out: Colours) {
  any_row(false, above, here, below, edit out)
}

type Sum = i16 where 0 <= it <= 2 * sensor.full_scale

inline fn any_row(
  is_red_row: Bool,
  above: Row<Light>,
  here: Row<Light>,
  below: Row<Light>,
  edit out: Colours,
) {
  var over = strip.filled(Sum(0))
  for phase in 0..phases {
    for k in 0..lanes { over[phase][k] = above[phase][k] + below[phase][k] }
  }

  (of_this_row, of_next_row) = if is_red_row { (0, 2) } else { (2, 0) }
  for phase in 0..phases {
    (before, after) = (left(here, phase), right(here, phase))
    (over_before, over_after) = (left(over, phase), right(over, phase))
    is_green = colour_at(phase % 2 == 1, is_red_row) == :green
    for k in 0..lanes {
      (own, beside) = (here[phase][k], before[k] + after[k])
      corners = over_before[k] + over_after[k]
      out[of_this_row][phase][k] = if is_green { (beside + 1) >> 1 } else { own }
      out[1][phase][k] = if is_green { own } else { (beside + over[phase][k] + 2) >> 2 }
      out[of_next_row][phase][k] = if is_green {
        (over[phase][k] + 1) >> 1
      } else {
        (corners + 2) >> 2
      }
    }
  }
}
