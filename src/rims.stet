// Where white meets a bright colour, a pixel can get the other side's colour differences. If its
// own photosite saw little, as a blue one does in yellow, they then drag all three colours down,
// and leave a dark dot. But one colour is bright on both sides, and so at all of its photosites.
// This finds such rims, a tile of the mosaic at a time, and lifts the pixels that are darker than
// that.
//
// A dark line that's one pixel wide can miss one colour's photosites too. So nothing is lifted near
// readings that could be such a line.
//
// That all needs a bright neighbourhood. Elsewhere, src/pits.stet has taken away the worst dots.
import ./density { Density, stop }
import ./model { Three }
import ./strip { Colours, Lane, Lanes, Offset, Pair, Phase, lanes, phases, rotate }
import ./threes { Threes, exact, greatest, least, three_at }

// One value for each tile in a row of them. Tile `t` of a lane has phases `2 * t` and `2 * t + 1`.
pub const tiles = phases / 2
pub type Tile = Int where 0 <= it < tiles
pub type Tiles = [Lanes<Density>; tiles]

pub const blank: [Tiles; 3] = [[[0; lanes]; tiles]; 3]

// A row of tiles, with two more above it and two below.
pub type Rows = [read Pair<Density>; 5]

pub type End = lowest | highest

inline fn End.of(self, a: Density, b: Density) -> Density {
  if self == :lowest { min(a, b) } else { max(a, b) }
}

inline fn End.of_five(self, a: Density, b: Density, c: Density, d: Density, e: Density) -> Density {
  @of(@of(@of(a, b), @of(c, d)), e)
}

// Where the tile is that's `offset` to the right of the one in lane `k`. A row's ends are joined.
pub spec fn next_tile(tile: Tile, offset: Offset) -> Tile { (tile + offset).floor_mod(tiles) }

pub spec fn next_lane(tile: Tile, k: Lane, offset: Offset) -> Lane {
  if tile + offset < 0 {
    return if k == 0 { lanes - 1 } else { k - 1 }
  }

  if tile + offset < tiles { k } else if k == lanes - 1 { 0 } else { k + 1 }
}

// The tiles that are `offset` to the right of some.
inline fn tiles_beside(row: Tiles, tile: Tile, offset: Offset) -> Lanes<Density> {
  claim every k in 0..lanes {
    result[k] == row[next_tile(tile, offset)][next_lane(tile, k, offset)]
  }

  other = tile + offset
  if other < 0 { return rotate(row[other + tiles], lanes - 1) }
  if other >= tiles { return rotate(row[other - tiles], 1) }
  row[other]
}

inline fn End.of_column(self, rows: Rows, row: Size, phase: Phase, k: Lane) -> Density {
  require row < 2

  @of_five(
    rows[0][row][phase][k],
    rows[1][row][phase][k],
    rows[2][row][phase][k],
    rows[3][row][phase][k],
    rows[4][row][phase][k],
  )
}

spec fn end_in_tile(is_high: Bool, pair: Pair<Density>, plane: Int, tile: Tile, k: Lane) -> Int {
  (even, odd) = (2 * tile, 2 * tile + 1)
  if plane == 0 { return pair[1][even][k] }
  if plane == 1 { model.end(is_high, pair[0][even][k], pair[1][odd][k]) } else { pair[0][odd][k] }
}

pub spec fn end_in_column(is_high: Bool, rows: Rows, plane: Int, tile: Tile, k: Lane) -> Int {
  opaque
  model.end_of_five(
    is_high,
    end_in_tile(is_high, rows[0], plane, tile, k),
    end_in_tile(is_high, rows[1], plane, tile, k),
    end_in_tile(is_high, rows[2], plane, tile, k),
    end_in_tile(is_high, rows[3], plane, tile, k),
    end_in_tile(is_high, rows[4], plane, tile, k),
  )
}

pub spec fn end_at(is_high: Bool, rows: Rows, plane: Int, tile: Tile, k: Lane) -> Int {
  opaque
  model.end_of_five(
    is_high,
    end_in_column(is_high, rows, plane, next_tile(tile, -2), next_lane(tile, k, -2)),
    end_in_column(is_high, rows, plane, next_tile(tile, -1), next_lane(tile, k, -1)),
    end_in_column(is_high, rows, plane, tile, k),
    end_in_column(is_high, rows, plane, next_tile(tile, 1), next_lane(tile, k, 1)),
    end_in_column(is_high, rows, plane, next_tile(tile, 2), next_lane(tile, k, 2)),
  )
}

// The first `count` tiles of each lane are done, counting on from one plane to the next.
pub spec fn are_ends(out: [Tiles; 3], is_high: Bool, rows: Rows, count: Int) -> Bool {
  every plane in 0..3 {
    every tile in 0..tiles {
      every k in 0..lanes {
        if tiles * plane + tile < count {
          out[plane][tile][k] == end_at(is_high, rows, plane, tile, k)
        }
      }
    }
  }
}

// Gives each tile the lowest or the highest density of each colour, within two tiles of it.
inline fn End.find(self, rows: Rows, edit out: [Tiles; 3]) {
  claim are_ends(out, self == :highest, rows, 3 * tiles)

  spec is_high = self == :highest
  for plane in 0..3 {
    var columns: Tiles = [[0; lanes]; tiles]
    for tile in 0..tiles {
      (even, odd) = (2 * tile, 2 * tile + 1)
      for k in 0..lanes {
        invariant every t in 0..tile + 1 {
          every j in 0..lanes {
            if t < tile or j < k { columns[t][j] == end_in_column(is_high, rows, plane, t, j) }
          }
        }

        columns[tile][k] = match plane {
          0 => @of_column(rows, 1, even, k)
          1 => @of(@of_column(rows, 0, even, k), @of_column(rows, 1, odd, k))
          else => @of_column(rows, 0, odd, k)
        }
      }
    }

    for tile in 0..tiles {
      (a, b) = (tiles_beside(columns, tile, -2), tiles_beside(columns, tile, -1))
      (d, e) = (tiles_beside(columns, tile, 1), tiles_beside(columns, tile, 2))
      for k in 0..lanes {
        invariant are_ends(out, is_high, rows, tiles * plane + tile)
        invariant every j in 0..k { out[plane][tile][j] == end_at(is_high, rows, plane, tile, j) }

        out[plane][tile][k] = @of_five(a[k], b[k], columns[tile][k], d[k], e[k])
      }
    }
  }
}

pub simd fn find_lows(rows: Rows, edit out: [Tiles; 3]) {
  claim are_ends(out, false, rows, 3 * tiles)

  End.lowest.find(rows, edit out)
}

pub simd fn find_highs(rows: Rows, edit out: [Tiles; 3]) {
  claim are_ends(out, true, rows, 3 * tiles)

  End.highest.find(rows, edit out)
}

inline fn of_tile(planes: [Tiles; 3], tile: Tile, k: Lane) -> [Density; 3] {
  [planes[0][tile][k], planes[1][tile][k], planes[2][tile][k]]
}

inline fn of_pixel(row: Colours, phase: Phase, k: Lane) -> [Density; 3] {
  [row[0][phase][k], row[1][phase][k], row[2][phase][k]]
}

pub spec fn tile_at(planes: [Tiles; 3], phase: Phase, k: Lane) -> Three {
  exact(of_tile(planes, phase / 2, k))
}

pub spec fn pixel_at(row: Colours, phase: Phase, k: Lane) -> Three {
  exact(of_pixel(row, phase, k))
}

// A pixel is clearly darker than all of the nearby photosites of some colour.
inline fn is_dark(pixel: [Density; 3], lows: [Density; 3]) -> Bool {
  claim result == model.is_dark(exact(pixel), exact(lows))

  greatest(pixel) < greatest(lows) - stop / 4
}

pub spec fn is_dark_at(pixels: [Colours; 2], lows: [Tiles; 3], phase: Phase, k: Lane) -> Bool {
  opaque
  model.is_dark(pixel_at(pixels[0], phase, k), tile_at(lows, phase, k))
    or model.is_dark(pixel_at(pixels[1], phase, k), tile_at(lows, phase, k))
}

inline fn has_dark_at(pixels: [Colours; 2], lows: [Tiles; 3], phase: Phase, k: Lane) -> Bool {
  claim result == is_dark_at(pixels, lows, phase, k)

  around = of_tile(lows, phase / 2, k)
  is_dark(of_pixel(pixels[0], phase, k), around) | is_dark(of_pixel(pixels[1], phase, k), around)
}

// Neither row has such a pixel in its first `count` phases.
pub spec fn are_bright(pixels: [Colours; 2], lows: [Tiles; 3], count: Int) -> Bool {
  every phase in 0..min(count, phases) {
    every k in 0..lanes { not is_dark_at(pixels, lows, phase, k) }
  }
}

// Most rows have no such pixel, and need no more work.
pub simd fn has_dark(pixels: [Colours; 2], lows: [Tiles; 3]) -> Bool {
  claim result or are_bright(pixels, lows, phases)

  var found = u32(0)
  for phase in 0..phases {
    for k in 0..lanes {
      invariant found != 0 or are_bright(pixels, lows, phase)
      invariant found != 0 or every j in 0..k { not is_dark_at(pixels, lows, phase, j) }

      found |= if has_dark_at(pixels, lows, phase, k) { u32(1) << k } else { 0 }
    }
  }

  found != 0
}

// One colour is bright throughout, and the others are somewhere, since white is near.
inline fn is_rim(lows: [Density; 3], highs: [Density; 3]) -> Bool {
  claim result == model.is_rim(exact(lows), exact(highs))

  3 * (greatest(highs) - min(greatest(lows), least(highs))) < greatest(highs) - least(lows)
}

pub spec fn is_dot_at(
  pixels: [Colours; 2],
  lows: [Tiles; 3],
  highs: [Tiles; 3],
  phase: Phase,
  k: Lane,
) -> Bool {
  opaque
  is_dark_at(pixels, lows, phase, k)
    and model.is_rim(tile_at(lows, phase, k), tile_at(highs, phase, k))
}

// Neither row has a dark pixel at a rim in its first `count` phases.
pub spec fn are_clear(
  pixels: [Colours; 2],
  lows: [Tiles; 3],
  highs: [Tiles; 3],
  count: Int,
) -> Bool {
  every phase in 0..min(count, phases) {
    every k in 0..lanes { not is_dot_at(pixels, lows, highs, phase, k) }
  }
}

// Most dark pixels are only the shadow between two scales, and aren't at a rim.
pub simd fn has_dots(pixels: [Colours; 2], lows: [Tiles; 3], highs: [Tiles; 3]) -> Bool {
  claim result or are_clear(pixels, lows, highs, phases)

  var found = u32(0)
  for phase in 0..phases {
    for k in 0..lanes {
      invariant found != 0 or are_clear(pixels, lows, highs, phase)
      invariant found != 0 or every j in 0..k { not is_dot_at(pixels, lows, highs, phase, j) }

      is_dot = has_dark_at(pixels, lows, phase, k)
        & is_rim(of_tile(lows, phase / 2, k), of_tile(highs, phase / 2, k))
      found |= if is_dot { u32(1) << k } else { 0 }
    }
  }

  found != 0
}

// How much darker a line through the middle of a square is than the square's other six photosites.
inline fn line_depth(above: [Density; 3], here: [Density; 3], below: [Density; 3]) -> Density {
  claim result == model.line_depth(exact(above), exact(here), exact(below))

  (across, down) = (min(here[0], here[2]), min(above[1], below[1]))
  (falling, rising) = (min(above[0], below[2]), min(below[0], above[2]))
  (sides, corners) = (min(across, down), min(falling, rising))
  straight = max(
    min(down, corners) - greatest(here),
    min(across, corners) - greatest([above[1], here[1], below[1]]),
  )
  slanting = max(
    min(sides, rising) - greatest([above[0], here[1], below[2]]),
    min(sides, falling) - greatest([below[0], here[1], above[2]]),
  )
  max(max(straight, slanting), 0)
}

pub spec fn line_in_column(
  above: Pair<Density>,
  here: Pair<Density>,
  below: Pair<Density>,
  phase: Phase,
  k: Lane,
) -> Int {
  opaque
  (upper, lower) = (three_at(here[0], phase, k), three_at(here[1], phase, k))
  max(
    model.line_depth(three_at(above[1], phase, k), upper, lower),
    model.line_depth(upper, lower, three_at(below[0], phase, k)),
  )
}

// The deeper of the lines through the two photosites of a column of a tile.
inline fn lines_in(
  above: Pair<Density>,
  here: Pair<Density>,
  below: Pair<Density>,
  phase: Phase,
) -> Lanes<Density> {
  claim every k in 0..lanes { result[k] == line_in_column(above, here, below, phase, k) }

  (a, b) = (Threes(above[1], phase), Threes(here[0], phase))
  (c, d) = (Threes(here[1], phase), Threes(below[0], phase))
  var depths: Lanes<Density> = [0; lanes]
  for k in 0..lanes {
    depths[k] = max(line_depth(a.at(k), b.at(k), c.at(k)), line_depth(b.at(k), c.at(k), d.at(k)))
  }

  depths
}

// The deepest line through the tile that's `offset` to the right of one.
pub spec fn line_in_tile(
  above: Pair<Density>,
  here: Pair<Density>,
  below: Pair<Density>,
  tile: Tile,
  k: Lane,
  offset: Offset,
) -> Int {
  (phase, lane) = (2 * next_tile(tile, offset), next_lane(tile, k, offset))
  max(
    line_in_column(above, here, below, phase, lane),
    line_in_column(above, here, below, phase + 1, lane),
  )
}

pub spec fn line_at(
  above: Pair<Density>,
  here: Pair<Density>,
  below: Pair<Density>,
  tile: Tile,
  k: Lane,
) -> Int {
  opaque
  max(
    max(
      line_in_tile(above, here, below, tile, k, -1),
      line_in_tile(above, here, below, tile, k, 0),
    ),
    line_in_tile(above, here, below, tile, k, 1),
  )
}

// The first `count` tiles of each lane are done.
pub spec fn are_lines(
  out: Tiles,
  above: Pair<Density>,
  here: Pair<Density>,
  below: Pair<Density>,
  count: Int,
) -> Bool {
  every tile in 0..min(count, tiles) {
    every k in 0..lanes { out[tile][k] == line_at(above, here, below, tile, k) }
  }
}

// Gives each tile of the middle row the deepest line through it, or through a tile beside it.
pub simd fn find_lines(
  above: Pair<Density>,
  here: Pair<Density>,
  below: Pair<Density>,
  edit out: Tiles,
) {
  claim are_lines(out, above, here, below, tiles)

  var own: Tiles = [[0; lanes]; tiles]
  for tile in 0..tiles {
    invariant every t in 0..tile {
      every j in 0..lanes { own[t][j] == line_in_tile(above, here, below, t, j, 0) }
    }

    (even, odd) =
      (lines_in(above, here, below, 2 * tile), lines_in(above, here, below, 2 * tile + 1))
    for k in 0..lanes {
      invariant every t in 0..tile + 1 {
        every j in 0..lanes {
          if t < tile or j < k { own[t][j] == line_in_tile(above, here, below, t, j, 0) }
        }
      }

      own[tile][k] = max(even[k], odd[k])
    }
  }

  for tile in 0..tiles {
    (left, right) = (tiles_beside(own, tile, -1), tiles_beside(own, tile, 1))
    for k in 0..lanes {
      invariant every j in 0..k { out[tile][j] == line_at(above, here, below, tile, j) }

      out[tile][k] = greatest([left[k], own[tile][k], right[k]])
    }
  }
}

// A line that's this deep may be a dark one.
inline fn is_line(lows: [Density; 3], highs: [Density; 3], depth: Density) -> Bool {
  (2 * depth >= greatest(highs) - least(lows)) | (depth >= 3 * stop)
}

inline fn without_dot(
  pixel: [Density; 3],
  lows: [Density; 3],
  highs: [Density; 3],
  line: Density,
) -> [Density; 3] {
  claim every plane in 0..3 {
    result[plane] == model.lifted(plane, exact(pixel), exact(lows), exact(highs), line)
  }

  is_dot = is_dark(pixel, lows) & is_rim(lows, highs) & (not is_line(lows, highs, line))
  [
    if is_dot { max(pixel[0], lows[0]) } else { pixel[0] },
    if is_dot { max(pixel[1], lows[1]) } else { pixel[1] },
    if is_dot { max(pixel[2], lows[2]) } else { pixel[2] },
  ]
}

pub spec fn lifted_at(
  lows: [Tiles; 3],
  highs: [Tiles; 3],
  lines: [Tiles; 3],
  row: Colours,
  plane: Int,
  phase: Phase,
  k: Lane,
) -> Int {
  opaque
  model.lifted(
    plane,
    pixel_at(row, phase, k),
    tile_at(lows, phase, k),
    tile_at(highs, phase, k),
    tile_at(lines, phase, k).greatest(),
  )
}

// The first `count` phases of both rows are done, counting on from the first row to the second. The
// rest are as they were `before`.
pub spec fn are_lifted(
  out: [Colours; 2],
  lows: [Tiles; 3],
  highs: [Tiles; 3],
  lines: [Tiles; 3],
  before: [Colours; 2],
  count: Int,
) -> Bool {
  every row in 0..2 {
    every plane in 0..3 {
      every phase in 0..phases {
        every k in 0..lanes {
          out[row][plane][phase][k]
            == if phases * row + phase < count {
              lifted_at(lows, highs, lines, before[row], plane, phase, k)
            } else {
              before[row][plane][phase][k]
            }
        }
      }
    }
  }
}

// Lifts each colour of a rim's dark pixels to its lowest photosite. `lines` has those in this row
// of tiles and in the two that touch it, in any order.
pub simd fn lift(
  lows: [Tiles; 3],
  highs: [Tiles; 3],
  lines: [Tiles; 3],
  edit pixels: [Colours; 2],
) {
  claim are_lifted(pixels, lows, highs, lines, old pixels, 2 * phases)

  for row in 0..2 {
    for phase in 0..phases {
      invariant are_lifted(pixels, lows, highs, lines, old pixels, phases * row + phase)

      var lifted: [Lanes<Density>; 3] = [[0; lanes]; 3]
      for k in 0..lanes {
        invariant every plane in 0..3 {
          every j in 0..k {
            lifted[plane][j] == lifted_at(lows, highs, lines, (old pixels)[row], plane, phase, j)
          }
        }

        pixel = without_dot(
          of_pixel(pixels[row], phase, k),
          of_tile(lows, phase / 2, k),
          of_tile(highs, phase / 2, k),
          greatest(of_tile(lines, phase / 2, k)),
        )
        (lifted[0][k], lifted[1][k], lifted[2][k]) = (pixel[0], pixel[1], pixel[2])
      }

      pixels[row][0][phase] = lifted[0]
      pixels[row][1][phase] = lifted[1]
      pixels[row][2][phase] = lifted[2]
    }
  }
}
