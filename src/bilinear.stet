// Plain bilinear interpolation: each missing colour is the mean of its nearest photosites.
import ./rolling { Window }
import ./sensor { ColourRow, Light, colour_at, is_odd }

pub simd fn interpolate_row(mosaic: Window<Light>, y: Size, edit out: ColourRow) {
  require out.red.size == mosaic.width

  is_red_row = is_odd(y)
  for x in 0..mosaic.width {
    own = mosaic.here(x)
    beside = mosaic.here(x, -1) + mosaic.here(x, 1)
    over = mosaic.above(x) + mosaic.below(x)
    corners = mosaic.above(x, -1) + mosaic.above(x, 1) + mosaic.below(x, -1) + mosaic.below(x, 1)

    is_green = colour_at(is_odd(x), is_red_row) == :green
    of_this_row = if is_green { (beside + 1) >> 1 } else { own }
    of_next_row = if is_green { (over + 1) >> 1 } else { (corners + 2) >> 2 }
    out.red[x] = if is_red_row { of_this_row } else { of_next_row }
    out.green[x] = if is_green { own } else { (beside + over + 2) >> 2 }
    out.blue[x] = if is_red_row { of_next_row } else { of_this_row }
  }
}
