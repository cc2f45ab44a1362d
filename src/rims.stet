// Where white meets a bright colour, a pixel can get the other side's colour differences. If its
// own photosite saw little, as a blue one does in yellow, they then drag all three colours down,
// and leave a dark dot. But one colour is bright on both sides, and so at all of its photosites.
// This finds such rims, a tile of the mosaic at a time, and lifts the pixels that are darker than
// that.
//
// A dark line that's one pixel wide can miss one colour's photosites too. So nothing is lifted near
// readings that could be such a line.
import ./density { Density }
import ./difference { Difference, Differences, neutral }
import ./strip { Colours, Lane, Lanes, Pair, Phase, Row, beside, lanes, phases, rotate }

// Twice the light is about this much more density.
const stop = 455

// One value for each tile in a row of them. Tile `t` of a lane has phases `2 * t` and `2 * t + 1`.
pub const tiles = phases / 2
pub type Tile = Int where 0 <= it < tiles
pub type Tiles = [Lanes<Density>; tiles]

pub const blank: [Tiles; 3] = [[[0; lanes]; tiles]; 3]

// A row of tiles, with two more above it and two below.
pub type Rows = [read Pair<Density>; 5]

pub type End = lowest | highest

inline fn End.of(self, a: Density, b: Density) -> Density {
  if self == :lowest { min(a, b) } else { max(a, b) }
}

inline fn End.of_five(self, a: Density, b: Density, c: Density, d: Density, e: Density) -> Density {
  @of(@of(@of(a, b), @of(c, d)), e)
}

// The tiles that are `offset` to the right of some. A row's ends are joined.
inline fn tiles_beside(row: Tiles, tile: Tile, offset: strip.Offset) -> Lanes<Density> {
  other = tile + offset
  if other < 0 { return rotate(row[other + tiles], lanes - 1) }
  if other >= tiles { return rotate(row[other - tiles], 1) }
  row[other]
}

inline fn End.of_column(self, rows: Rows, row: Size, phase: Phase, k: Lane) -> Density {
  require row < 2

  @of_five(
    rows[0][row][phase][k],
    rows[1][row][phase][k],
    rows[2][row][phase][k],
    rows[3][row][phase][k],
    rows[4][row][phase][k],
  )
}

// Gives each tile the lowest or the highest density of each colour, within two tiles of it.
inline fn End.find(self, rows: Rows, edit out: [Tiles; 3]) {
  for plane in 0..3 {
    var columns: Tiles = [[0; lanes]; tiles]
    for tile in 0..tiles {
      (even, odd) = (2 * tile, 2 * tile + 1)
      for k in 0..lanes {
        columns[tile][k] = match plane {
          0 => @of_column(rows, 1, even, k)
          1 => @of(@of_column(rows, 0, even, k), @of_column(rows, 1, odd, k))
          else => @of_column(rows, 0, odd, k)
        }
      }
    }

    for tile in 0..tiles {
      (a, b) = (tiles_beside(columns, tile, -2), tiles_beside(columns, tile, -1))
      (d, e) = (tiles_beside(columns, tile, 1), tiles_beside(columns, tile, 2))
      for k in 0..lanes {
        out[plane][tile][k] = @of_five(a[k], b[k], columns[tile][k], d[k], e[k])
      }
    }
  }
}

pub simd fn find_lows(rows: Rows, edit out: [Tiles; 3]) { End.lowest.find(rows, edit out) }

pub simd fn find_highs(rows: Rows, edit out: [Tiles; 3]) { End.highest.find(rows, edit out) }

inline fn least(three: [Density; 3]) -> Density { min(min(three[0], three[1]), three[2]) }

inline fn greatest(three: [Density; 3]) -> Density { max(max(three[0], three[1]), three[2]) }

inline fn of_tile(planes: [Tiles; 3], tile: Tile, k: Lane) -> [Density; 3] {
  [planes[0][tile][k], planes[1][tile][k], planes[2][tile][k]]
}

inline fn of_pixel(row: Colours, phase: Phase, k: Lane) -> [Density; 3] {
  [row[0][phase][k], row[1][phase][k], row[2][phase][k]]
}

// A pixel is clearly darker than all of the nearby photosites of some colour.
inline fn is_dark(pixel: [Density; 3], lows: [Density; 3]) -> Bool {
  greatest(pixel) < greatest(lows) - stop / 4
}

// Most rows have no such pixel, and need no more work.
pub simd fn has_dark(pixels: [Colours; 2], lows: [Tiles; 3]) -> Bool {
  var found = u32(0)
  for phase in 0..phases {
    for k in 0..lanes {
      around = of_tile(lows, phase / 2, k)
      is_either = is_dark(of_pixel(pixels[0], phase, k), around)
        | is_dark(of_pixel(pixels[1], phase, k), around)
      found |= if is_either { u32(1) << k } else { 0 }
    }
  }

  found != 0
}

// How much darker a line through the middle of a square is than the square's other six photosites.
inline fn line_depth(above: [Density; 3], here: [Density; 3], below: [Density; 3]) -> Density {
  (across, down) = (min(here[0], here[2]), min(above[1], below[1]))
  (falling, rising) = (min(above[0], below[2]), min(below[0], above[2]))
  (sides, corners) = (min(across, down), min(falling, rising))
  straight = max(
    min(down, corners) - greatest(here),
    min(across, corners) - greatest([above[1], here[1], below[1]]),
  )
  slanting = max(
    min(sides, rising) - greatest([above[0], here[1], below[2]]),
    min(sides, falling) - greatest([below[0], here[1], above[2]]),
  )
  max(max(straight, slanting), 0)
}

// The photosites of one phase, and those that touch them in their row.
data Threes { left: Lanes<Density>, middle: Lanes<Density>, right: Lanes<Density> }

inline fn Threes.new(row: Row<Density>, phase: Phase) -> Threes {
  Threes { left: beside(row, phase, -1), middle: row[phase], right: beside(row, phase, 1) }
}

inline fn Threes.at(self, k: Lane) -> [Density; 3] { [@left[k], @middle[k], @right[k]] }

// The deeper of the lines through the two photosites of a column of a tile.
inline fn lines_in(
  above: Pair<Density>,
  here: Pair<Density>,
  below: Pair<Density>,
  phase: Phase,
) -> Lanes<Density> {
  (a, b) = (Threes(above[1], phase), Threes(here[0], phase))
  (c, d) = (Threes(here[1], phase), Threes(below[0], phase))
  var depths: Lanes<Density> = [0; lanes]
  for k in 0..lanes {
    depths[k] = max(line_depth(a.at(k), b.at(k), c.at(k)), line_depth(b.at(k), c.at(k), d.at(k)))
  }

  depths
}

// Gives each tile of the middle row the deepest line through it, or through a tile beside it.
pub simd fn find_lines(
  above: Pair<Density>,
  here: Pair<Density>,
  below: Pair<Density>,
  edit out: Tiles,
) {
  var own: Tiles = [[0; lanes]; tiles]
  for tile in 0..tiles {
    (even, odd) =
      (lines_in(above, here, below, 2 * tile), lines_in(above, here, below, 2 * tile + 1))
    for k in 0..lanes { own[tile][k] = max(even[k], odd[k]) }
  }

  for tile in 0..tiles {
    (left, right) = (tiles_beside(own, tile, -1), tiles_beside(own, tile, 1))
    for k in 0..lanes { out[tile][k] = greatest([left[k], own[tile][k], right[k]]) }
  }
}

inline fn is_rim(lows: [Density; 3], highs: [Density; 3], line: Density) -> Bool {
  contrast = greatest(highs) - least(lows)

  // One colour is this bright throughout, and the others are somewhere, since white is near.
  level = min(greatest(lows), least(highs))
  (3 * (greatest(highs) - level) < contrast) & (2 * line < contrast) & (line < 3 * stop)
}

// Lifts each colour of a rim's dark pixels to its lowest photosite. `lines` has those in this row
// of tiles and in the two that touch it, in any order.
pub simd fn lift(
  lows: [Tiles; 3],
  highs: [Tiles; 3],
  lines: [Tiles; 3],
  edit pixels: [Colours; 2],
) {
  for row in 0..2 {
    for phase in 0..phases {
      var lifted: [Lanes<Density>; 3] = [[0; lanes]; 3]
      for k in 0..lanes {
        (pixel, floor) = (of_pixel(pixels[row], phase, k), of_tile(lows, phase / 2, k))
        is_dot = is_dark(pixel, floor)
          & is_rim(floor, of_tile(highs, phase / 2, k), greatest(of_tile(lines, phase / 2, k)))
        for plane in 0..3 {
          lifted[plane][k] = if is_dot { max(pixel[plane], floor[plane]) } else { pixel[plane] }
        }
      }

      for plane in 0..3 { pixels[row][plane][phase] = lifted[plane] }
    }
  }
}

// A red or blue photosite that's three stops below all eight that touch it is in a strong colour,
// and not in a dark line. So its green isn't left far below the darkest of those.
inline fn held(
  difference: Difference,
  above: [Density; 3],
  here: [Density; 3],
  below: [Density; 3],
) -> Difference {
  floor = min(min(least(above), least(below)), min(here[0], here[2]))
  most = u16(neutral + here[1] - floor)
  if (here[1] + 3 * stop < floor) & (difference > most + stop / 2) { most } else { difference }
}

// Holds up the red and blue photosites of the middle row of tiles, before they're composed. That
// takes away the worst dots, and looks just one pixel away, so it also works beside dark detail.
pub simd fn hold(
  above: Pair<Density>,
  here: Pair<Density>,
  below: Pair<Density>,
  edit differences: Differences,
) {
  for tile in 0..tiles {
    (even, odd) = (2 * tile, 2 * tile + 1)
    (a, b, c) = (Threes(here[0], even), Threes(here[1], even), Threes(below[0], even))
    for k in 0..lanes {
      differences.red[1][even][k] = held(differences.red[1][even][k], a.at(k), b.at(k), c.at(k))
    }

    (d, e, f) = (Threes(above[1], odd), Threes(here[0], odd), Threes(here[1], odd))
    for k in 0..lanes {
      differences.blue[0][odd][k] = held(differences.blue[0][odd][k], d.at(k), e.at(k), f.at(k))
    }
  }
}
