// Plain bilinear interpolation: each missing colour is the mean of its nearest photosites.
import ./sensor { Light, colour_at }
import ./strip { Colours, Row, beside, lanes, phases }
import ./mosaic { Mosaic }

// Makes rows `y` and `y + 1` of one strip.
pub simd fn interpolate(mosaic: Mosaic, strip_number: Size, y: Size, edit out: [Colours; 2]) {
  require y % 2 == 0

  (above, below) = (mosaic.row(strip_number, y - 1), mosaic.row(strip_number, y + 2))
  (blue_row, red_row) = (mosaic.row(strip_number, y), mosaic.row(strip_number, y + 1))
  interpolate_row(false, above, blue_row, red_row, edit out[0])
  interpolate_row(true, blue_row, red_row, below, edit out[1])
}

type Sum = i16 where 0 <= it <= 2 * sensor.full_scale

inline fn interpolate_row(
  is_red_row: Bool,
  above: Row<Light>,
  here: Row<Light>,
  below: Row<Light>,
  edit out: Colours,
) {
  var over = strip.filled(Sum(0))
  for phase in 0..phases {
    for k in 0..lanes { over[phase][k] = above[phase][k] + below[phase][k] }
  }

  (of_this_row, of_next_row) = if is_red_row { (0, 2) } else { (2, 0) }
  for phase in 0..phases {
    (before, after) = (beside(here, phase, -1), beside(here, phase, 1))
    (over_before, over_after) = (beside(over, phase, -1), beside(over, phase, 1))
    is_green = colour_at(phase % 2 == 1, is_red_row) == :green
    for k in 0..lanes {
      (own, across) = (here[phase][k], before[k] + after[k])
      corners = over_before[k] + over_after[k]
      out[of_this_row][phase][k] = if is_green { (across + 1) >> 1 } else { own }
      out[1][phase][k] = if is_green { own } else { (across + over[phase][k] + 2) >> 2 }
      out[of_next_row][phase][k] = if is_green {
        (over[phase][k] + 1) >> 1
      } else {
        (corners + 2) >> 2
      }
    }
  }
}
