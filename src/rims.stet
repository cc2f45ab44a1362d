// Where white meets a bright colour, a pixel can get the other side's colour differences. If its
// own photosite saw little, as a blue one does in yellow, they then drag all three colours down,
// and leave a dark dot. But one colour is bright on both sides, and so at all of its photosites.
// This finds such rims, a tile of the mosaic at a time, and lifts the pixels that are darker than
// that.
//
// A dark line that's one pixel wide can miss one colour's photosites too. So nothing is lifted near
// readings that could be such a line.
//
// That all needs a bright neighbourhood. Elsewhere, src/pits.stet has taken away the worst dots.
import ./density { Density, stop }
import ./model { Three }
import ./strip { Colours, Lane, Lanes, Phase, lanes, phases }
import ./threes { exact, greatest, least }
import ./tiling { Tile, Tiles }

inline fn of_tile(planes: [Tiles; 3], tile: Tile, k: Lane) -> [Density; 3] {
  [planes[0][tile][k], planes[1][tile][k], planes[2][tile][k]]
}

inline fn of_pixel(row: Colours, phase: Phase, k: Lane) -> [Density; 3] {
  [row[0][phase][k], row[1][phase][k], row[2][phase][k]]
}

pub spec fn tile_at(planes: [Tiles; 3], phase: Phase, k: Lane) -> Three {
  exact(of_tile(planes, phase / 2, k))
}

pub spec fn pixel_at(row: Colours, phase: Phase, k: Lane) -> Three {
  exact(of_pixel(row, phase, k))
}

// A pixel is clearly darker than all of the nearby photosites of some colour.
inline fn is_dark(pixel: [Density; 3], lows: [Density; 3]) -> Bool {
  claim result == model.is_dark(exact(pixel), exact(lows))

  greatest(pixel) < greatest(lows) - stop / 4
}

pub spec fn is_dark_at(pixels: [Colours; 2], lows: [Tiles; 3], phase: Phase, k: Lane) -> Bool {
  opaque
  model.is_dark(pixel_at(pixels[0], phase, k), tile_at(lows, phase, k))
    or model.is_dark(pixel_at(pixels[1], phase, k), tile_at(lows, phase, k))
}

inline fn has_dark_at(pixels: [Colours; 2], lows: [Tiles; 3], phase: Phase, k: Lane) -> Bool {
  claim result == is_dark_at(pixels, lows, phase, k)

  around = of_tile(lows, phase / 2, k)
  is_dark(of_pixel(pixels[0], phase, k), around) | is_dark(of_pixel(pixels[1], phase, k), around)
}

// Neither row has such a pixel in its first `count` phases.
pub spec fn are_bright(pixels: [Colours; 2], lows: [Tiles; 3], count: Int) -> Bool {
  every phase in 0..min(count, phases) {
    every k in 0..lanes { not is_dark_at(pixels, lows, phase, k) }
  }
}

// Most rows have no such pixel, and need no more work.
pub simd fn has_dark(pixels: [Colours; 2], lows: [Tiles; 3]) -> Bool {
  claim result or are_bright(pixels, lows, phases)

  var found = u32(0)
  for phase in 0..phases {
    for k in 0..lanes {
      invariant found != 0 or are_bright(pixels, lows, phase)
      invariant found != 0 or every j in 0..k { not is_dark_at(pixels, lows, phase, j) }

      found |= if has_dark_at(pixels, lows, phase, k) { u32(1) << k } else { 0 }
    }
  }

  found != 0
}

// One colour is bright throughout, and the others are somewhere, since white is near.
inline fn is_rim(lows: [Density; 3], highs: [Density; 3]) -> Bool {
  claim result == model.is_rim(exact(lows), exact(highs))

  3 * (greatest(highs) - min(greatest(lows), least(highs))) < greatest(highs) - least(lows)
}

pub spec fn is_dot_at(
  pixels: [Colours; 2],
  lows: [Tiles; 3],
  highs: [Tiles; 3],
  phase: Phase,
  k: Lane,
) -> Bool {
  opaque
  is_dark_at(pixels, lows, phase, k)
    and model.is_rim(tile_at(lows, phase, k), tile_at(highs, phase, k))
}

// Neither row has a dark pixel at a rim in its first `count` phases.
pub spec fn are_clear(
  pixels: [Colours; 2],
  lows: [Tiles; 3],
  highs: [Tiles; 3],
  count: Int,
) -> Bool {
  every phase in 0..min(count, phases) {
    every k in 0..lanes { not is_dot_at(pixels, lows, highs, phase, k) }
  }
}

// Most dark pixels are only the shadow between two scales, and aren't at a rim.
pub simd fn has_dots(pixels: [Colours; 2], lows: [Tiles; 3], highs: [Tiles; 3]) -> Bool {
  claim result or are_clear(pixels, lows, highs, phases)

  var found = u32(0)
  for phase in 0..phases {
    for k in 0..lanes {
      invariant found != 0 or are_clear(pixels, lows, highs, phase)
      invariant found != 0 or every j in 0..k { not is_dot_at(pixels, lows, highs, phase, j) }

      is_dot = has_dark_at(pixels, lows, phase, k)
        & is_rim(of_tile(lows, phase / 2, k), of_tile(highs, phase / 2, k))
      found |= if is_dot { u32(1) << k } else { 0 }
    }
  }

  found != 0
}

// A line that's this deep may be a dark one.
inline fn is_line(lows: [Density; 3], highs: [Density; 3], depth: Density) -> Bool {
  (2 * depth >= greatest(highs) - least(lows)) | (depth >= 3 * stop)
}

inline fn without_dot(
  pixel: [Density; 3],
  lows: [Density; 3],
  highs: [Density; 3],
  line: Density,
) -> [Density; 3] {
  claim every plane in 0..3 {
    result[plane] == model.lifted(plane, exact(pixel), exact(lows), exact(highs), line)
  }

  is_dot = is_dark(pixel, lows) & is_rim(lows, highs) & (not is_line(lows, highs, line))
  [
    if is_dot { max(pixel[0], lows[0]) } else { pixel[0] },
    if is_dot { max(pixel[1], lows[1]) } else { pixel[1] },
    if is_dot { max(pixel[2], lows[2]) } else { pixel[2] },
  ]
}

pub spec fn lifted_at(
  lows: [Tiles; 3],
  highs: [Tiles; 3],
  lines: [Tiles; 3],
  row: Colours,
  plane: Int,
  phase: Phase,
  k: Lane,
) -> Int {
  opaque
  model.lifted(
    plane,
    pixel_at(row, phase, k),
    tile_at(lows, phase, k),
    tile_at(highs, phase, k),
    tile_at(lines, phase, k).greatest(),
  )
}

// The first `count` phases of both rows are done, counting on from the first row to the second. The
// rest are as they were `before`.
pub spec fn are_lifted(
  out: [Colours; 2],
  lows: [Tiles; 3],
  highs: [Tiles; 3],
  lines: [Tiles; 3],
  before: [Colours; 2],
  count: Int,
) -> Bool {
  every row in 0..2 {
    every plane in 0..3 {
      every phase in 0..phases {
        every k in 0..lanes {
          out[row][plane][phase][k]
            == if phases * row + phase < count {
              lifted_at(lows, highs, lines, before[row], plane, phase, k)
            } else {
              before[row][plane][phase][k]
            }
        }
      }
    }
  }
}

// Lifts each colour of a rim's dark pixels to its lowest photosite. `lines` has those in this row
// of tiles and in the two that touch it, in any order.
pub simd fn lift(
  lows: [Tiles; 3],
  highs: [Tiles; 3],
  lines: [Tiles; 3],
  edit pixels: [Colours; 2],
) {
  claim are_lifted(pixels, lows, highs, lines, old pixels, 2 * phases)

  for row in 0..2 {
    for phase in 0..phases {
      invariant are_lifted(pixels, lows, highs, lines, old pixels, phases * row + phase)

      var lifted: [Lanes<Density>; 3] = [[0; lanes]; 3]
      for k in 0..lanes {
        invariant every plane in 0..3 {
          every j in 0..k {
            lifted[plane][j] == lifted_at(lows, highs, lines, (old pixels)[row], plane, phase, j)
          }
        }

        pixel = without_dot(
          of_pixel(pixels[row], phase, k),
          of_tile(lows, phase / 2, k),
          of_tile(highs, phase / 2, k),
          greatest(of_tile(lines, phase / 2, k)),
        )
        (lifted[0][k], lifted[1][k], lifted[2][k]) = (pixel[0], pixel[1], pixel[2])
      }

      pixels[row][0][phase] = lifted[0]
      pixels[row][1][phase] = lifted[1]
      pixels[row][2][phase] = lifted[2]
    }
  }
}
