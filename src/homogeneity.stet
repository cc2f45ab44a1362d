// Judges which direction of interpolation suits each pixel. The wrong direction makes zips and
// false colour, so the right one is where more of a pixel's neighbours look like it.
import hint
import ./density { Density }
import ./difference { Difference, Differences, neutral }
import ./sensor { Colour, colour_at, full_scale }
import ./strip { Lane, Lanes, Pair, Phase, Row, beside, lanes, phases, rotate }

// How many more neighbours look like a pixel in the horizontal picture than in the vertical one.
pub type Vote = i16 where -4 <= it <= 4

// The colour space is made of densities, with a brightness, R + 2G + B, and two axes of colour,
// R - G and B - G. All three have a constant added, which no contrast sees.
type Brightness = i16 where 0 <= it

// A row of the picture that one direction gives.
pub type View { brightness: Row<Brightness>, red: Row<Difference>, blue: Row<Difference> }

pub fn View.new() -> View {
  grey = strip.filled(Difference(neutral))
  View { brightness: strip.filled(Brightness(0)), red: grey, blue: grey }
}

// What's left of a difference once the colour that it stands for has clipped.
fn clipped(difference: Difference, green: Density) -> Difference {
  difference.clamp(u16(neutral - green), u16(neutral + full_scale - green))
}

// A red or blue photosite's green, and its own difference once that green has clipped.
fn green_at(own: Density, difference: Difference) -> (Density, Difference) {
  green = i16(min(u16(neutral + own).saturating_sub(difference), full_scale))
  (green, u16(neutral + own - green))
}

inline fn View.set(
  edit self,
  phase: Phase,
  k: Lane,
  green: Density,
  red: Difference,
  blue: Difference,
) {
  @brightness[phase][k] = 4 * green + i16(red) + i16(blue)
  @red[phase][k] = red
  @blue[phase][k] = blue
}

// Makes both directions' views of a row with red photosites, and of the row with blue ones below
// it.
pub simd fn look(
  red_row: Row<Density>,
  blue_row: Row<Density>,
  candidates: [Differences; 2],
  edit out: [[View; 2]; 2],
) {
  hint.no_inline()
  for row in 0..2 {
    for phase in 0..phases {
      own = if row == 0 { red_row[phase] } else { blue_row[phase] }
      colour = colour_at(phase % 2 == 1, row == 0)
      for direction in 0..2 {
        for k in 0..lanes {
          red = candidates[direction].red[row][phase][k]
          blue = candidates[direction].blue[row][phase][k]
          (green, site) = if colour == :green {
            (own[k], red)
          } else {
            green_at(own[k], if colour == :red { red } else { blue })
          }

          out[row][direction].set(
            phase,
            k,
            green,
            if colour == :red { site } else { clipped(red, green) },
            if colour == :blue { site } else { clipped(blue, green) },
          )
        }
      }
    }
  }
}

// How unlike two pixels are, lane by lane.
data Contrasts { brightness: Lanes<u16>, colour: Lanes<u16> }

const no_contrasts = Contrasts { brightness: [0; lanes], colour: [0; lanes] }

// Between one phase of `view`, and the pixels that are `offset` to the right of it in `other`.
inline fn contrasts(view: View, phase: Phase, other: View, offset: strip.Offset) -> Contrasts {
  brightness = beside(other.brightness, phase, offset)
  (red, blue) = (beside(other.red, phase, offset), beside(other.blue, phase, offset))
  var bright = [u16(0); lanes], colour = [u16(0); lanes]
  for k in 0..lanes {
    bright[k] = (brightness[k] - view.brightness[phase][k]).abs()
    colour[k] = distance(red[k], view.red[phase][k]) + distance(blue[k], view.blue[phase][k])
  }

  Contrasts { brightness: bright, colour }
}

fn distance(a: Difference, b: Difference) -> Difference { (i16(a) - i16(b)).abs() }

inline fn Contrasts.rotated(self, count: u8) -> Contrasts {
  Contrasts { brightness: rotate(@brightness, count), colour: rotate(@colour, count) }
}

// Keeps the latest row of each direction's picture, and its contrasts with the row above it.
pub type Judge { views: [View; 2], up: [[Contrasts; 2]; phases] }

pub fn Judge.new() -> Judge {
  Judge { views: [View(); 2], up: [[no_contrasts; 2]; phases] }
}

// Takes the next row of both pictures, and votes on the one before it.
pub simd fn Judge.vote(edit self, below: [View; 2], edit out: Row<Vote>) {
  hint.no_inline()
  last = [
    contrasts(@views[0], phases - 1, @views[0], 1),
    contrasts(@views[1], phases - 1, @views[1], 1),
  ]
  var left = [last[0].rotated(lanes - 1), last[1].rotated(lanes - 1)]
  for phase in 0..phases {
    right = if phase == phases - 1 {
      last
    } else {
      [contrasts(@views[0], phase, @views[0], 1), contrasts(@views[1], phase, @views[1], 1)]
    }

    down = [contrasts(@views[0], phase, below[0], 0), contrasts(@views[1], phase, below[1], 0)]
    out[phase] = votes(
      [left[0], right[0], @up[phase][0], down[0]],
      [left[1], right[1], @up[phase][1], down[1]],
    )
    @up[phase] = down
    left = right
  }

  @views = below
}

// Takes each picture's contrasts with the left, right, upper and lower neighbours.
inline fn votes(horizontal: [Contrasts; 4], vertical: [Contrasts; 4]) -> Lanes<Vote> {
  var out: Lanes<Vote> = [0; lanes]
  for k in 0..lanes {
    // The limit for looking alike is the contrast that the calmer picture has along its own
    // direction.
    brightness = min(
      max(horizontal[0].brightness[k], horizontal[1].brightness[k]),
      max(vertical[2].brightness[k], vertical[3].brightness[k]),
    )
    colour = min(
      max(horizontal[0].colour[k], horizontal[1].colour[k]),
      max(vertical[2].colour[k], vertical[3].colour[k]),
    )

    out[k] = count_within(horizontal, k, brightness, colour)
      - count_within(vertical, k, brightness, colour)
  }

  out
}

inline fn count_within(sides: [Contrasts; 4], k: Lane, brightness: u16, colour: u16) -> i16 {
  i16((sides[0].brightness[k] <= brightness) & (sides[0].colour[k] <= colour))
    + i16((sides[1].brightness[k] <= brightness) & (sides[1].colour[k] <= colour))
    + i16((sides[2].brightness[k] <= brightness) & (sides[2].colour[k] <= colour))
    + i16((sides[3].brightness[k] <= brightness) & (sides[3].colour[k] <= colour))
}

type ColumnTotal = i16 where -12 <= it <= 12

// Takes each pixel from the direction that wins the vote of its 3 by 3 square, or the mean for a
// tie. The rows are the last of `kept` and the first of `fresh`, which is then kept.
pub simd fn choose(
  edit kept: Pair<Vote>,
  fresh: Pair<Vote>,
  candidates: [Differences; 2],
  edit out: Differences,
) {
  hint.no_inline()
  for row in 0..2 {
    outer = if row == 0 { kept[0] } else { fresh[1] }
    var columns = strip.filled(ColumnTotal(0))
    for phase in 0..phases {
      for k in 0..lanes {
        columns[phase][k] = kept[1][phase][k] + fresh[0][phase][k] + outer[phase][k]
      }
    }

    for phase in 0..phases {
      far = beside(columns, phase, if phase % 2 == 0 { -1 } else { 1 })
      for k in 0..lanes {
        total = columns[phase / 2 * 2][k] + columns[phase / 2 * 2 + 1][k] + far[k]
        out.red[row][phase][k] =
          winner(total, candidates[0].red[row][phase][k], candidates[1].red[row][phase][k])
        out.blue[row][phase][k] =
          winner(total, candidates[0].blue[row][phase][k], candidates[1].blue[row][phase][k])
      }
    }
  }

  kept = fresh
}

fn winner(total: i16, across: Difference, down: Difference) -> Difference {
  if total > 0 { across } else if total < 0 { down } else { (across + down) >> 1 }
}
