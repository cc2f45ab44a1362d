// Plain bilinear interpolation: each missing colour is the mean of its nearest photosites.
import ./model { mean, mean_of_four }
import ./place { Place }
import ./shot { Shot }
import ./sensor { Light, colour_at }
import ./strip { Colours, Lane, Phase, Row, beside, lanes, near, phases }
import ./mosaic { Mosaic }

// Makes rows `y` and `y + 1` of one strip.
pub simd fn interpolate(mosaic: Mosaic, strip_number: Size, y: Size, edit out: [Colours; 2]) {
  require y % 2 == 0
  claim every shot: Shot {
    if mosaic.was_given(shot) {
      every row in 0..2 {
        Place { shot, number: strip_number }.has_bilinear(out[row], y + row)
      }
    }
  }

  (above, below) = (mosaic.row(strip_number, y - 1), mosaic.row(strip_number, y + 2))
  (blue_row, red_row) = (mosaic.row(strip_number, y), mosaic.row(strip_number, y + 1))
  interpolate_row(false, above, blue_row, red_row, edit out[0])
  interpolate_row(true, blue_row, red_row, below, edit out[1])
  prove every shot: Shot {
    if mosaic.was_given(shot) {
      every row in 0..2 {
        Place { shot, number: strip_number }.has_bilinear(out[row], y + row)
      }
    }
  } by {
    place = Place { shot, number: strip_number }

    // One for each row.
    is_bilinear(
      place,
      y,
      LightRows { is_red: false, above, here: blue_row, below: red_row },
      out[0],
    )
    is_bilinear(
      place,
      y + 1,
      LightRows { is_red: true, above: blue_row, here: red_row, below },
      out[1],
    )
  }
}

spec data LightRows { is_red: Bool, above: Row<Light>, here: Row<Light>, below: Row<Light> }

spec fn LightRows.mean(self, plane: Int, phase: Phase, k: Lane) -> Int {
  opaque
  (left, right) = (near(@here, phase, k, -1), near(@here, phase, k, 1))
  (up, down) = (@above[phase][k], @below[phase][k])
  is_green = (phase % 2 == 1) == @is_red
  if plane == 1 {
    return if is_green { @here[phase][k] } else { mean_of_four(left, right, up, down) }
  }

  if (plane == 0) == @is_red {
    return if is_green { mean(left, right) } else { @here[phase][k] }
  }

  if is_green { return mean(up, down) }
  mean_of_four(
    near(@above, phase, k, -1),
    near(@above, phase, k, 1),
    near(@below, phase, k, -1),
    near(@below, phase, k, 1),
  )
}

// The first `count` phases of `out` are done.
spec fn LightRows.give(self, out: Colours, count: Int) -> Bool {
  every plane in 0..3 {
    every phase in 0..min(count, phases) {
      every k in 0..lanes { out[plane][phase][k] == @mean(plane, phase, k) }
    }
  }
}

proof fn is_bilinear(place: Place, y: Int, rows: LightRows, out: Colours) {
  require rows.give(out, phases), rows.is_red == (y.floor_mod(2) == 1)
  require place.has_lights(rows.above, y - 1),
    place.has_lights(rows.here, y),
    place.has_lights(rows.below, y + 1)
  claim place.has_bilinear(out, y)

  prove every plane in 0..3 {
    every phase in 0..phases {
      every k in 0..lanes {
        if place.is_good(phase, k, strip.halo) {
          rows.mean(plane, phase, k) == place.shot.bilinear(plane, place.x(phase, k), y)
        }
      }
    }
  } by {
    cases phase, rows.is_red
  }
}

type Sum = i16 where 0 <= it <= 2 * sensor.full_scale

inline fn interpolate_row(
  is_red_row: Bool,
  above: Row<Light>,
  here: Row<Light>,
  below: Row<Light>,
  edit out: Colours,
) {
  spec rows = LightRows { is_red: is_red_row, above, here, below }
  claim rows.give(out, phases)

  var over = strip.filled(Sum(0))
  for phase in 0..phases {
    invariant every p in 0..phase {
      every k in 0..lanes { over[p][k] == above[p][k] + below[p][k] }
    }

    for k in 0..lanes { over[phase][k] = above[phase][k] + below[phase][k] }
  }

  (of_this_row, of_next_row) = if is_red_row { (0, 2) } else { (2, 0) }
  for phase in 0..phases {
    invariant rows.give(out, phase)

    (before, after) = (beside(here, phase, -1), beside(here, phase, 1))
    (over_before, over_after) = (beside(over, phase, -1), beside(over, phase, 1))
    is_green = colour_at(phase % 2 == 1, is_red_row) == :green
    for k in 0..lanes {
      invariant every plane in 0..3 {
        every j in 0..k { out[plane][phase][j] == rows.mean(plane, phase, j) }
      }

      (own, across) = (here[phase][k], before[k] + after[k])
      corners = over_before[k] + over_after[k]
      out[of_this_row][phase][k] = if is_green { (across + 1) >> 1 } else { own }
      out[1][phase][k] = if is_green { own } else { (across + over[phase][k] + 2) >> 2 }
      out[of_next_row][phase][k] = if is_green {
        (over[phase][k] + 1) >> 1
      } else {
        (corners + 2) >> 2
      }
    }
  }
}
