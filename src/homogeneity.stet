// Judges which direction of interpolation suits each pixel. The wrong direction makes zips and
// false colour, so the right one is where more of a pixel's neighbours look like it.
import ./density { Density }
import ./difference { Difference, Differences, Sites, Spread, neutral, spread, spread_at }
import ./model { Contrast, Look, Sides, Tint }
import ./sensor { Colour, colour_at, full_scale }
import ./strip {
  Lane, Lanes, Offset, Pair, Phase, Row, around, beside, lanes, near, phases, rotate,
}

// How many more neighbours look like a pixel in the horizontal picture than in the vertical one.
pub type Vote = i16 where -4 <= it <= 4

// The colour space is made of densities, with a brightness, R + 2G + B, and two axes of colour,
// R - G and B - G. All three have a constant added, which no contrast sees.
type Brightness = i16 where 0 <= it

// How the pixels of one phase look, in the picture that one direction gives.
data Looks { brightness: Lanes<Brightness>, red: Lanes<Difference>, blue: Lanes<Difference> }

spec fn Looks.at(self, k: Lane) -> Look {
  Look { brightness: @brightness[k], red: @red[k], blue: @blue[k] }
}

inline fn Looks.rotated(self, count: u8) -> Looks {
  claim every k in 0..lanes { result.at(k) == @at((k + count) % lanes) }

  Looks {
    brightness: rotate(@brightness, count),
    red: rotate(@red, count),
    blue: rotate(@blue, count),
  }
}

// What's left of a difference once the colour that it stands for has clipped.
fn clipped(difference: Difference, green: Density) -> Difference {
  difference.clamp(u16(neutral - green), u16(neutral + full_scale - green))
}

fn green_at(own: Density, difference: Difference) -> Density {
  i16(min(u16(neutral + own).saturating_sub(difference), full_scale))
}

// Takes photosites of the given colour.
inline fn Looks.new(colour: Colour, own: Lanes<Density>, differences: Spread) -> Looks {
  claim every k in 0..lanes {
    result.at(k) == model.look(colour, own[k], differences.at(k))
  }

  var brightness: Lanes<Brightness> = [0; lanes]
  var red = copy differences.red
  var blue = copy differences.blue
  for k in 0..lanes {
    invariant every j in 0..k {
      Look { brightness: brightness[j], red: red[j], blue: blue[j] }
        == model.look(colour, own[j], differences.at(j))
    }

    green = match colour {
      :red => green_at(own[k], red[k])
      :green => own[k]
      :blue => green_at(own[k], blue[k])
    }

    kept = u16(neutral + own[k] - green)
    red[k] = if colour == :red { kept } else { clipped(red[k], green) }
    blue[k] = if colour == :blue { kept } else { clipped(blue[k], green) }
    brightness[k] = 4 * green + i16(red[k]) + i16(blue[k])
  }

  Looks { brightness, red, blue }
}

// How unlike two pixels are, lane by lane.
data Contrasts { brightness: Lanes<u16>, colour: Lanes<u16> }

const no_contrasts = Contrasts { brightness: [0; lanes], colour: [0; lanes] }

spec fn Contrasts.at(self, k: Lane) -> Contrast {
  Contrast { brightness: @brightness[k], colour: @colour[k] }
}

inline fn Contrasts.new(a: Looks, b: Looks) -> Contrasts {
  claim every k in 0..lanes { result.at(k) == model.contrast(a.at(k), b.at(k)) }

  var brightness = [u16(0); lanes], colour = [u16(0); lanes]
  for k in 0..lanes {
    brightness[k] = (a.brightness[k] - b.brightness[k]).abs()
    colour[k] = distance(a.red[k], b.red[k]) + distance(a.blue[k], b.blue[k])
  }

  Contrasts { brightness, colour }
}

fn distance(a: Difference, b: Difference) -> Difference { (i16(a) - i16(b)).abs() }

inline fn Contrasts.rotated(self, count: u8) -> Contrasts {
  claim every k in 0..lanes { result.at(k) == @at((k + count) % lanes) }

  Contrasts { brightness: rotate(@brightness, count), colour: rotate(@colour, count) }
}

pub type Direction = Int where 0 <= it < 2

// Keeps the latest row of each direction's picture, and its contrasts with the row above it.
pub type Judge { looks: [[Looks; 2]; phases], up: [[Contrasts; 2]; phases] }

pub fn Judge.new() -> Judge {
  black = Looks { brightness: [0; lanes], red: [0; lanes], blue: [0; lanes] }
  Judge { looks: [[black; 2]; phases], up: [[no_contrasts; 2]; phases] }
}

// The pixel that's `offset` to the right of the one in lane `k` of a phase, in the latest row.
// Direction 0 is horizontal, and 1 is vertical.
pub spec fn Judge.look(self, direction: Direction, phase: Phase, k: Lane, offset: Offset) -> Look {
  other = phase + offset
  if other < 0 {
    return @looks[other + phases][direction].at(if k == 0 { lanes - 1 } else { k - 1 })
  }

  if other >= phases {
    return @looks[other - phases][direction].at(if k == lanes - 1 { 0 } else { k + 1 })
  }

  @looks[other][direction].at(k)
}

pub spec fn Judge.contrast_above(self, direction: Direction, phase: Phase, k: Lane) -> Contrast {
  @up[phase][direction].at(k)
}

// What a judge is given for its next row.
pub spec data NextRow { is_red: Bool, mosaic: Row<Density>, above: [Sites; 2], below: [Sites; 2] }

pub spec fn NextRow.look(self, direction: Direction, phase: Phase, k: Lane) -> Look {
  opaque
  tint = spread_at(@above[direction], @below[direction], @is_red, phase, k)
  model.look(colour_at(phase % 2 == 1, @is_red), @mosaic[phase][k], tint)
}

pub spec fn Judge.sides(self, next: NextRow, direction: Direction, phase: Phase, k: Lane) -> Sides {
  own = @look(direction, phase, k, 0)
  Sides {
    left: model.contrast(@look(direction, phase, k, -1), own),
    right: model.contrast(own, @look(direction, phase, k, 1)),
    up: @contrast_above(direction, phase, k),
    down: model.contrast(own, next.look(direction, phase, k)),
  }
}

pub spec fn Judge.vote(self, next: NextRow, phase: Phase, k: Lane) -> Int {
  opaque
  model.vote(@sides(next, 0, phase, k), @sides(next, 1, phase, k))
}

// In the first `count` phases, `out` has the votes on the row that `before` had, and this judge has
// moved on to the next.
pub spec fn Judge.has_added(
  self,
  before: Judge,
  next: NextRow,
  out: Row<Vote>,
  count: Int,
) -> Bool {
  every phase in 0..min(count, phases) {
    every k in 0..lanes {
      out[phase][k] == before.vote(next, phase, k) and every direction in 0..2 {
        @look(direction, phase, k, 0) == next.look(direction, phase, k)
          and @contrast_above(direction, phase, k)
            == model.contrast(before.look(direction, phase, k, 0), next.look(direction, phase, k))
      }
    }
  }
}

// Takes the first of the two rows where `above` and `below` meet, and votes on the row before it.
pub simd fn Judge.add_red_row(
  edit self,
  mosaic: Row<Density>,
  above: [Sites; 2],
  below: [Sites; 2],
  edit out: Row<Vote>,
) {
  claim @has_added(old self, NextRow { is_red: true, mosaic, above, below }, out, phases)

  @add_row(true, mosaic, above, below, edit out)
}

// Takes the second of them.
pub simd fn Judge.add_blue_row(
  edit self,
  mosaic: Row<Density>,
  above: [Sites; 2],
  below: [Sites; 2],
  edit out: Row<Vote>,
) {
  claim @has_added(old self, NextRow { is_red: false, mosaic, above, below }, out, phases)

  @add_row(false, mosaic, above, below, edit out)
}

inline fn Judge.add_row(
  edit self,
  is_red_row: Bool,
  mosaic: Row<Density>,
  above: [Sites; 2],
  below: [Sites; 2],
  edit out: Row<Vote>,
) {
  spec given = NextRow { is_red: is_red_row, mosaic, above, below }
  claim @has_added(old self, given, out, phases)

  last = both_contrasts(@looks[phases - 1], [@looks[0][0].rotated(1), @looks[0][1].rotated(1)])
  var left = [last[0].rotated(lanes - 1), last[1].rotated(lanes - 1)]
  for phase in 0..phases {
    invariant @has_added(old self, given, out, phase)
    invariant if phase < phases {
      every d in 0..2 {
        every k in 0..lanes { left[d].at(k) == (old self).sides(given, d, phase, k).left }
      }
    }

    colour = colour_at(phase % 2 == 1, is_red_row)
    next = [
      Looks(colour, mosaic[phase], spread(above[0], below[0], is_red_row, phase)),
      Looks(colour, mosaic[phase], spread(above[1], below[1], is_red_row, phase)),
    ]

    prove every d in 0..2 {
      every k in 0..lanes { next[d].at(k) == given.look(d, phase, k) }
    }

    down = both_contrasts(@looks[phase], next)
    right = if phase == phases - 1 {
      last
    } else {
      both_contrasts(@looks[phase], @looks[phase + 1])
    }

    prove every d in 0..2 {
      every k in 0..lanes { right[d].at(k) == (old self).sides(given, d, phase, k).right }
    }

    prove every d in 0..2 {
      every k in 0..lanes { down[d].at(k) == (old self).sides(given, d, phase, k).down }
    }

    @looks[phase] = next
    up = copy @up[phase]
    @up[phase] = down
    out[phase] = votes([left[0], right[0], up[0], down[0]], [left[1], right[1], up[1], down[1]])
    prove every k in 0..lanes { out[phase][k] == (old self).vote(given, phase, k) }
    left = right
  }
}

inline fn both_contrasts(a: [Looks; 2], b: [Looks; 2]) -> [Contrasts; 2] {
  [Contrasts(a[0], b[0]), Contrasts(a[1], b[1])]
}

spec fn sides_at(sides: [Contrasts; 4], k: Lane) -> Sides {
  Sides { left: sides[0].at(k), right: sides[1].at(k), up: sides[2].at(k), down: sides[3].at(k) }
}

// Takes each picture's contrasts with the left, right, upper and lower neighbours.
inline fn votes(horizontal: [Contrasts; 4], vertical: [Contrasts; 4]) -> Lanes<Vote> {
  claim every k in 0..lanes {
    result[k] == model.vote(sides_at(horizontal, k), sides_at(vertical, k))
  }

  var out: Lanes<Vote> = [0; lanes]
  for k in 0..lanes {
    invariant every j in 0..k {
      out[j] == model.vote(sides_at(horizontal, j), sides_at(vertical, j))
    }

    // The limit for looking alike is the contrast that the calmer picture has along its own
    // direction.
    brightness = min(
      max(horizontal[0].brightness[k], horizontal[1].brightness[k]),
      max(vertical[2].brightness[k], vertical[3].brightness[k]),
    )
    colour = min(
      max(horizontal[0].colour[k], horizontal[1].colour[k]),
      max(vertical[2].colour[k], vertical[3].colour[k]),
    )

    out[k] = count_within(horizontal, k, brightness, colour)
      - count_within(vertical, k, brightness, colour)
  }

  out
}

inline fn count_within(sides: [Contrasts; 4], k: Lane, brightness: u16, colour: u16) -> i16 {
  i16((sides[0].brightness[k] <= brightness) & (sides[0].colour[k] <= colour))
    + i16((sides[1].brightness[k] <= brightness) & (sides[1].colour[k] <= colour))
    + i16((sides[2].brightness[k] <= brightness) & (sides[2].colour[k] <= colour))
    + i16((sides[3].brightness[k] <= brightness) & (sides[3].colour[k] <= colour))
}

type ColumnTotal = i16 where -12 <= it <= 12

pub spec fn column_total(rows: [Row<Vote>; 3], phase: Phase, k: Lane, offset: Offset) -> Int {
  near(rows[0], phase, k, offset)
    + near(rows[1], phase, k, offset)
    + near(rows[2], phase, k, offset)
}

// What `choose` is given.
pub spec data Ballot { kept: Pair<Vote>, fresh: Pair<Vote>, above: [Sites; 2], below: [Sites; 2] }

pub spec fn Ballot.winner(self, row: Int, phase: Phase, k: Lane) -> Tint {
  opaque
  rows = around(@kept, @fresh, row)
  model.winner(
    column_total(rows, phase, k, -1)
      + column_total(rows, phase, k, 0)
      + column_total(rows, phase, k, 1),
    spread_at(@above[0], @below[0], row == 0, phase, k),
    spread_at(@above[1], @below[1], row == 0, phase, k),
  )
}

// The first `count` vectors of `out` are done, taking both rows of each phase in turn.
pub spec fn Ballot.gives(self, out: Differences, count: Int) -> Bool {
  every row in 0..2 {
    every phase in 0..phases {
      every k in 0..lanes {
        if 2 * phase + row < count { out.at(row, phase, k) == @winner(row, phase, k) }
      }
    }
  }
}

// Takes each pixel from the direction that wins the vote of its 3 by 3 square, or the mean for a
// tie. The rows are the last of `kept` and the first of `fresh`, which is then kept.
// They're where `above` and `below` meet.
pub simd fn choose(
  edit kept: Pair<Vote>,
  fresh: Pair<Vote>,
  above: [Sites; 2],
  below: [Sites; 2],
  edit out: Differences,
) {
  spec ballot = Ballot { kept: old kept, fresh, above, below }
  claim ballot.gives(out, 2 * phases)
  claim kept == fresh

  for phase in 0..phases {
    for row in 0..2 {
      // Two phases share two columns of their squares.
      (even, odd) = (
        column_totals(kept, fresh, row, phase / 2 * 2, 0),
        column_totals(kept, fresh, row, phase / 2 * 2, 1),
      )
      far = column_totals(kept, fresh, row, phase, if phase % 2 == 0 { -1 } else { 1 })
      across = spread(above[0], below[0], row == 0, phase)
      down = spread(above[1], below[1], row == 0, phase)
      for k in 0..lanes {
        invariant ballot.gives(out, 2 * phase + row)
        invariant every j in 0..k { out.at(row, phase, j) == ballot.winner(row, phase, j) }

        total = even[k] + odd[k] + far[k]
        prove Tint {
          red: winner(total, across.red[k], down.red[k]),
          blue: winner(total, across.blue[k], down.blue[k]),
        } == ballot.winner(row, phase, k)

        out.red[row][phase][k] = winner(total, across.red[k], down.red[k])
        out.blue[row][phase][k] = winner(total, across.blue[k], down.blue[k])
      }
    }
  }

  for row in 0..2 { strip.copy_row(fresh[row], edit kept[row]) }
}

inline fn column_totals(
  kept: Pair<Vote>,
  fresh: Pair<Vote>,
  row: Size,
  phase: Phase,
  offset: Offset,
) -> Lanes<ColumnTotal> {
  claim every k in 0..lanes {
    result[k] == column_total(around(kept, fresh, row), phase, k, offset)
  }

  (upper, lower) = (beside(kept[1], phase, offset), beside(fresh[0], phase, offset))
  outer = if row == 0 { beside(kept[0], phase, offset) } else { beside(fresh[1], phase, offset) }
  var totals: Lanes<ColumnTotal> = [0; lanes]
  for k in 0..lanes { totals[k] = upper[k] + lower[k] + outer[k] }
  totals
}

fn winner(total: i16, across: Difference, down: Difference) -> Difference {
  if total > 0 { across } else if total < 0 { down } else { (across + down) >> 1 }
}
