// Where white meets a bright colour, a pixel can get the other side's colour differences. If its
// own photosite saw little, as a blue one does in yellow, they then drag all three colours down,
// and leave a dark dot. But one colour is bright on both sides, and so at all of its photosites.
// This finds such rims, a tile of the mosaic at a time, and lifts the pixels that are darker than
// that.
//
// A dark line that's one pixel wide can miss one colour's photosites too. So nothing is lifted near
// readings that could be such a line.
//
// That all needs a bright neighbourhood. Elsewhere, src/pits.stet has taken away the worst dots.
import masks { bitmask_x32 }
import ./density { Density, stop }
import ./model { Three }
import ./nearby { Ends }
import ./strip { Colours, Lane, Lanes, Phase, lanes, phases }
import ./threes { exact, greatest, least }
import ./tiling { Tile, Tiles, tiles }

// A dot is darker than the nearby photosites by more than this.
const dot_margin = stop / 4

// A line that's this deep is a dark one, however much contrast there is around it.
const sure_line_depth = 3 * stop

inline fn of_tile(planes: [Tiles; 3], tile: Tile, k: Lane) -> [Density; 3] {
  [planes[0][tile][k], planes[1][tile][k], planes[2][tile][k]]
}

inline fn of_pixel(row: Colours, phase: Phase, k: Lane) -> [Density; 3] {
  [row[0][phase][k], row[1][phase][k], row[2][phase][k]]
}

pub spec fn tile_at(planes: [Tiles; 3], phase: Phase, k: Lane) -> Three {
  exact(of_tile(planes, phase / 2, k))
}

pub spec fn pixel_at(row: Colours, phase: Phase, k: Lane) -> Three {
  exact(of_pixel(row, phase, k))
}

// A pixel is clearly darker than all of the nearby photosites of some colour.
inline fn is_dark(pixel: [Density; 3], lows: [Density; 3]) -> Bool {
  claim result == model.is_dark(exact(pixel), exact(lows))

  greatest(pixel) < greatest(lows) - dot_margin
}

pub spec fn is_dark_at(pixels: [Colours; 2], lows: [Tiles; 3], phase: Phase, k: Lane) -> Bool {
  opaque
  model.is_dark(pixel_at(pixels[0], phase, k), tile_at(lows, phase, k))
    or model.is_dark(pixel_at(pixels[1], phase, k), tile_at(lows, phase, k))
}

inline fn has_dark_at(pixels: [Colours; 2], lows: [Tiles; 3], phase: Phase, k: Lane) -> Bool {
  claim result == is_dark_at(pixels, lows, phase, k)

  around = of_tile(lows, phase / 2, k)
  is_dark(of_pixel(pixels[0], phase, k), around) | is_dark(of_pixel(pixels[1], phase, k), around)
}

// One colour is bright throughout, and the others are somewhere, since white is near.
inline fn is_rim(lows: [Density; 3], highs: [Density; 3]) -> Bool {
  claim result == model.is_rim(exact(lows), exact(highs))

  3 * (greatest(highs) - min(greatest(lows), least(highs))) < greatest(highs) - least(lows)
}

pub spec fn is_dot_at(pixels: [Colours; 2], ends: Ends, phase: Phase, k: Lane) -> Bool {
  opaque
  is_dark_at(pixels, ends.lows, phase, k)
    and model.is_rim(tile_at(ends.lows, phase, k), tile_at(ends.highs, phase, k))
}

inline fn has_dot_at(pixels: [Colours; 2], ends: Ends, phase: Phase, k: Lane) -> Bool {
  claim result == is_dot_at(pixels, ends, phase, k)

  has_dark_at(pixels, ends.lows, phase, k)
    & is_rim(of_tile(ends.lows, phase / 2, k), of_tile(ends.highs, phase / 2, k))
}

// Whether a test passes for any column of a strip.
inline fn is_anywhere(passes: pure fn(Phase, Lane) -> Bool) -> Bool {
  claim result or every phase in 0..phases {
    every k in 0..lanes { not passes(phase, k) }
  }

  var found = u32(0)
  for phase in 0..phases { found |= bitmask_x32(k => passes(phase, k)) }

  found != 0
}

// Neither row has a dark pixel.
pub spec fn are_bright(pixels: [Colours; 2], lows: [Tiles; 3]) -> Bool {
  every phase in 0..phases {
    every k in 0..lanes { not is_dark_at(pixels, lows, phase, k) }
  }
}

simd fn has_dark(pixels: [Colours; 2], lows: [Tiles; 3]) -> Bool {
  claim result or are_bright(pixels, lows)

  is_anywhere((phase, k) => has_dark_at(pixels, lows, phase, k))
}

// Neither row has a dark pixel at a rim.
pub spec fn are_clear(pixels: [Colours; 2], ends: Ends) -> Bool {
  every phase in 0..phases {
    every k in 0..lanes { not is_dot_at(pixels, ends, phase, k) }
  }
}

simd fn has_dots(pixels: [Colours; 2], ends: Ends) -> Bool {
  claim result or are_clear(pixels, ends)

  is_anywhere((phase, k) => has_dot_at(pixels, ends, phase, k))
}

// The lows have been found. So have the highs, unless no pixel is dark.
pub spec fn are_found(
  rows: nearby.TileRows,
  pixels: [Colours; 2],
  ends: Ends,
  has_any: Bool,
) -> Bool {
  has_highs = nearby.are_ends(ends.highs, true, rows, 3 * tiles)
  nearby.are_ends(ends.lows, false, rows, 3 * tiles)
    and if has_any {
      has_highs
    } else {
      are_bright(pixels, ends.lows) or (has_highs and are_clear(pixels, ends))
    }
}

// Whether the pixels of the middle row of tiles have anything to lift. It only finds as much of
// `ends` as it takes to tell.
pub inline fn find_dots(rows: nearby.TileRows, pixels: [Colours; 2], edit ends: Ends) -> Bool {
  claim are_found(rows, pixels, ends, result)

  // Most rows have no dark pixel.
  nearby.find_lows(rows, edit ends.lows)
  if not has_dark(pixels, ends.lows) { return false }

  // Most dark pixels are only the shadow between two scales, and aren't at a rim.
  nearby.find_highs(rows, edit ends.highs)
  has_dots(pixels, ends)
}

// A line that's this deep may be a dark one.
inline fn is_line(lows: [Density; 3], highs: [Density; 3], depth: Density) -> Bool {
  (2 * depth >= greatest(highs) - least(lows)) | (depth >= sure_line_depth)
}

inline fn without_dot(
  pixel: [Density; 3],
  lows: [Density; 3],
  highs: [Density; 3],
  line: Density,
) -> [Density; 3] {
  claim every plane in 0..3 {
    result[plane] == model.lifted(plane, exact(pixel), exact(lows), exact(highs), line)
  }

  is_dot = is_dark(pixel, lows) & is_rim(lows, highs) & (not is_line(lows, highs, line))
  [
    if is_dot { max(pixel[0], lows[0]) } else { pixel[0] },
    if is_dot { max(pixel[1], lows[1]) } else { pixel[1] },
    if is_dot { max(pixel[2], lows[2]) } else { pixel[2] },
  ]
}

pub spec fn lifted_at(
  ends: Ends,
  lines: [Tiles; 3],
  row: Colours,
  plane: Int,
  phase: Phase,
  k: Lane,
) -> Int {
  opaque
  model.lifted(
    plane,
    pixel_at(row, phase, k),
    tile_at(ends.lows, phase, k),
    tile_at(ends.highs, phase, k),
    tile_at(lines, phase, k).greatest(),
  )
}

// The first `count` phases of both rows are done, counting on from the first row to the second. The
// rest are as they were `before`.
pub spec fn are_lifted(
  out: [Colours; 2],
  ends: Ends,
  lines: [Tiles; 3],
  before: [Colours; 2],
  count: Int,
) -> Bool {
  every row in 0..2 {
    every plane in 0..3 {
      every phase in 0..phases {
        every k in 0..lanes {
          out[row][plane][phase][k]
            == if phases * row + phase < count {
              lifted_at(ends, lines, before[row], plane, phase, k)
            } else {
              before[row][plane][phase][k]
            }
        }
      }
    }
  }
}

// Lifts each colour of a rim's dark pixels to its lowest photosite. `lines` has those in this row
// of tiles and in the two that touch it, in any order.
pub simd fn lift(ends: Ends, lines: [Tiles; 3], edit pixels: [Colours; 2]) {
  claim are_lifted(pixels, ends, lines, old pixels, 2 * phases)

  for row in 0..2 {
    for phase in 0..phases {
      invariant are_lifted(pixels, ends, lines, old pixels, phases * row + phase)

      var lifted: [Lanes<Density>; 3] = [[0; lanes]; 3]
      for k in 0..lanes {
        invariant every plane in 0..3 {
          every j in 0..k {
            lifted[plane][j] == lifted_at(ends, lines, (old pixels)[row], plane, phase, j)
          }
        }

        pixel = without_dot(
          of_pixel(pixels[row], phase, k),
          of_tile(ends.lows, phase / 2, k),
          of_tile(ends.highs, phase / 2, k),
          greatest(of_tile(lines, phase / 2, k)),
        )
        (lifted[0][k], lifted[1][k], lifted[2][k]) = (pixel[0], pixel[1], pixel[2])
      }

      pixels[row][0][phase] = lifted[0]
      pixels[row][1][phase] = lifted[1]
      pixels[row][2][phase] = lifted[2]
    }
  }
}
