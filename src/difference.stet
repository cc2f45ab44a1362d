// Demosaicing works on colour differences: red minus green, and blue minus green. Fine detail is
// mostly in brightness, so they change slowly and interpolate well. The mosaic and the two
// differences together make a full picture, in which each photosite keeps what it saw.
import ./density { Density }
import ./model { Tint }
import ./sensor { Colour, colour_at, full_scale }
import ./strip { Colours, Lane, Lanes, Pair, Phase, Row, beside, lanes, near, phases }

// A difference is kept with `neutral` added, so that it's never negative.
pub type Difference = u16 where it < 2 * neutral
pub const neutral = 4096

// Two rows of red's differences, and the same two of blue's.
pub data Differences { red: Pair<Difference>, blue: Pair<Difference> }

pub fn Differences.new() -> Differences {
  rows = [strip.filled(Difference(neutral)); 2]
  Differences { red: rows, blue: rows }
}

// Interpolation overshoots beside a highlight or a shadow, and that has to clip.
inline fn clip(value: i16) -> Density { value.clamp(0, full_scale) }

// The difference at a red or blue photosite, from five photosites in a line through it. Green is
// the mean of its neighbours, corrected by how the photosite's own colour curves.
inline fn difference_along(line: [Density; 5]) -> Difference {
  claim never panics
  claim result == model.difference_along(line[0], line[1], line[2], line[3], line[4])

  // A flat patch gets its exact difference.
  claim if line[0] == line[2] == line[4] and line[1] == line[3] {
    result == neutral + line[2] - line[1]
  }

  green = (2 * (line[1] + line[2] + line[3]) - line[0] - line[4] + 2) >> 2
  u16(neutral + line[2] - clip(green))
}

// The differences at the red and blue photosites of a row of tiles. They fit in one row, since
// red's are in the even phases and blue's are in the odd ones.
pub type Sites = Row<Difference>

pub spec fn across_at(here: Pair<Density>, phase: Phase, k: Lane) -> Int {
  opaque
  row = here[1 - phase % 2]
  model.difference_along(
    near(row, phase, k, -2),
    near(row, phase, k, -1),
    row[phase][k],
    near(row, phase, k, 1),
    near(row, phase, k, 2),
  )
}

pub spec fn down_at(
  above: Pair<Density>,
  here: Pair<Density>,
  below: Pair<Density>,
  phase: Phase,
  k: Lane,
) -> Int {
  opaque
  (a, b, c, d) = (above[1][phase][k], here[0][phase][k], here[1][phase][k], below[0][phase][k])
  if phase % 2 == 0 {
    model.difference_along(a, b, c, d, below[1][phase][k])
  } else {
    model.difference_along(above[0][phase][k], a, b, c, d)
  }
}

// The first `count` phases of `out` are done.
pub spec fn are_sites(
  out: [Sites; 2],
  above: Pair<Density>,
  here: Pair<Density>,
  below: Pair<Density>,
  count: Int,
) -> Bool {
  every phase in 0..min(count, phases) {
    every k in 0..lanes {
      out[0][phase][k] == across_at(here, phase, k)
        and out[1][phase][k] == down_at(above, here, below, phase, k)
    }
  }
}

// Each pair is a row of tiles. `out` gets the middle one's horizontal and vertical differences.
pub simd fn find_sites(
  above: Pair<Density>,
  here: Pair<Density>,
  below: Pair<Density>,
  edit out: [Sites; 2],
) {
  claim are_sites(out, above, here, below, phases)

  for phase in 0..phases {
    is_red = phase % 2 == 0
    row = if is_red { here[1] } else { here[0] }
    across = [
      beside(row, phase, -2),
      beside(row, phase, -1),
      row[phase],
      beside(row, phase, 1),
      beside(row, phase, 2),
    ]
    for k in 0..lanes {
      invariant every j in 0..k { out[0][phase][j] == across_at(here, phase, j) }

      out[0][phase][k] =
        difference_along([across[0][k], across[1][k], across[2][k], across[3][k], across[4][k]])
    }

    for k in 0..lanes {
      invariant are_sites(out, above, here, below, phase)
      invariant every j in 0..k { out[1][phase][j] == down_at(above, here, below, phase, j) }

      (a, b, c, d) = (above[1][phase][k], here[0][phase][k], here[1][phase][k], below[0][phase][k])
      out[1][phase][k] = difference_along(
        if is_red { [a, b, c, d, below[1][phase][k]] } else { [above[0][phase][k], a, b, c, d] }
      )
    }
  }
}

fn mean(a: Difference, b: Difference) -> Difference { u16((u32(a) + u32(b) + 1) >> 1) }

// The differences of one phase of a row.
pub data Spread { red: Lanes<Difference>, blue: Lanes<Difference> }

pub spec fn Spread.at(self, k: Lane) -> Tint { Tint { red: @red[k], blue: @blue[k] } }

pub spec fn spread_at(above: Sites, below: Sites, is_red_row: Bool, phase: Phase, k: Lane) -> Tint {
  opaque
  own = if is_red_row { above } else { below }
  (of_this_row, of_next_row) = if (phase % 2 == 1) == is_red_row {
    (
      model.mean(near(own, phase, k, -1), near(own, phase, k, 1)),
      model.mean(above[phase][k], below[phase][k]),
    )
  } else {
    (
      Int(own[phase][k]),
      model.mean_of_four(
        near(above, phase, k, -1),
        near(above, phase, k, 1),
        near(below, phase, k, -1),
        near(below, phase, k, 1),
      ),
    )
  }

  if is_red_row {
    Tint { red: of_this_row, blue: of_next_row }
  } else {
    Tint { red: of_next_row, blue: of_this_row }
  }
}

// Spreads each colour's difference from its own photosites, for one of the two rows where `above`
// and `below` meet. The first has red photosites, and the second has blue ones. This is quicker to
// do again than to keep.
pub inline fn spread(above: Sites, below: Sites, is_red_row: Bool, phase: Phase) -> Spread {
  claim every k in 0..lanes {
    result.at(k) == spread_at(above, below, is_red_row, phase, k)
  }

  (above_left, above_right) = (beside(above, phase, -1), beside(above, phase, 1))
  (below_left, below_right) = (beside(below, phase, -1), beside(below, phase, 1))
  is_green = colour_at(phase % 2 == 1, is_red_row) == :green
  var of_this_row = if is_red_row { copy above[phase] } else { copy below[phase] }
  var of_next_row: Lanes<Difference> = [0; lanes]
  for k in 0..lanes {
    if is_green {
      of_this_row[k] = if is_red_row {
        mean(above_left[k], above_right[k])
      } else {
        mean(below_left[k], below_right[k])
      }

      of_next_row[k] = mean(above[phase][k], below[phase][k])
    } else {
      of_next_row[k] =
        ((above_left[k] + below_left[k]) + (above_right[k] + below_right[k]) + 2) >> 2
    }
  }

  if is_red_row {
    Spread { red: of_this_row, blue: of_next_row }
  } else {
    Spread { red: of_next_row, blue: of_this_row }
  }
}

// The red, green and blue of a pixel whose photosite saw `own` of the given colour.
inline fn compose(colour: Colour, own: Density, red: Difference, blue: Difference) -> [Density; 3] {
  claim never panics
  claim every plane in 0..3 {
    result[plane] == model.composed(plane, colour, own, Tint { red, blue })
  }

  claim result[Int(colour)] == own

  // A colour that's out of range clips, and never wraps: it stays on its own side of green.
  claim if red >= neutral { result[0] >= result[1] } else { result[0] <= result[1] }
  claim if blue >= neutral { result[2] >= result[1] } else { result[2] <= result[1] }

  match colour {
    :red => [own, clip(own + neutral - i16(red)), clip(own - i16(red) + i16(blue))]
    :green => [clip(own - neutral + i16(red)), own, clip(own - neutral + i16(blue))]
    :blue => [clip(own - i16(blue) + i16(red)), clip(own + neutral - i16(blue)), own]
  }
}

pub spec fn Differences.at(self, row: Int, phase: Phase, k: Lane) -> Tint {
  require 0 <= row < 2

  Tint { red: @red[row][phase][k], blue: @blue[row][phase][k] }
}

pub spec fn Differences.composed_at(
  self,
  mosaic: Pair<Density>,
  row: Int,
  plane: Int,
  phase: Phase,
  k: Lane,
) -> Int {
  opaque

  require 0 <= row < 2

  model.composed(
    plane,
    colour_at(phase % 2 == 1, row == 1),
    mosaic[row][phase][k],
    @at(row, phase, k),
  )
}

// The first `count` phases of both rows are done, counting on from the first row to the second.
pub spec fn Differences.compose_to(
  self,
  out: [Colours; 2],
  mosaic: Pair<Density>,
  count: Int,
) -> Bool {
  every row in 0..2 {
    every plane in 0..3 {
      every phase in 0..phases {
        every k in 0..lanes {
          if phases * row + phase < count {
            out[row][plane][phase][k] == @composed_at(mosaic, row, plane, phase, k)
          }
        }
      }
    }
  }
}

// Puts together the two rows of a row of tiles.
pub simd fn Differences.compose(self, mosaic: Pair<Density>, edit out: [Colours; 2]) {
  claim @compose_to(out, mosaic, 2 * phases)

  for row in 0..2 {
    for phase in 0..phases {
      colour = colour_at(phase % 2 == 1, row == 1)
      var pixels: [Lanes<Density>; 3] = [[0; lanes]; 3]
      for k in 0..lanes {
        invariant every plane in 0..3 {
          every j in 0..k {
            pixels[plane][j] == @composed_at(mosaic, row, plane, phase, j)
          }
        }

        pixel = compose(colour, mosaic[row][phase][k], @red[row][phase][k], @blue[row][phase][k])
        (pixels[0][k], pixels[1][k], pixels[2][k]) = (pixel[0], pixel[1], pixel[2])
      }

      for plane in 0..3 {
        invariant @compose_to(out, mosaic, phases * row + phase)
        invariant every done in 0..plane { out[row][done][phase] == pixels[done] }

        out[row][plane][phase] = pixels[plane]
      }
    }
  }
}

// On a grey ramp or a grey ridge, there's no colour.
expect difference_along([100, 200, 300, 400, 500]) == neutral
expect difference_along([100, 500, 900, 500, 100]) == neutral

// An overshoot clips.
expect difference_along([0, 4095, 4000, 4095, 0]) == neutral - 95
expect compose(:green, 4000, neutral + 500, neutral - 4050) == [4095, 4000, 0]
expect compose(:red, 300, neutral + 100, neutral + 50) == [300, 200, 250]
