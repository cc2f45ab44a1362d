// Finds readings that could be a thin dark line, which src/rims.stet mustn't lift. A line's *depth*
// is how much darker three photosites in a straight row are than the other six of their square.
import ./density { Density }
import ./model
import ./strip { Lane, Lanes, Offset, Pair, Phase, lanes }
import ./threes { Threes, exact, greatest, three_at }
import ./tiling { Tile, Tiles, next_lane, next_tile, tiles, tiles_beside }

// How much darker a line through the middle of a square is than the square's other six photosites.
inline fn line_depth(above: [Density; 3], here: [Density; 3], below: [Density; 3]) -> Density {
  claim result == model.line_depth(exact(above), exact(here), exact(below))

  (across, down) = (min(here[0], here[2]), min(above[1], below[1]))
  (falling, rising) = (min(above[0], below[2]), min(below[0], above[2]))
  (sides, corners) = (min(across, down), min(falling, rising))
  straight = max(
    min(down, corners) - greatest(here),
    min(across, corners) - greatest([above[1], here[1], below[1]]),
  )
  slanting = max(
    min(sides, rising) - greatest([above[0], here[1], below[2]]),
    min(sides, falling) - greatest([below[0], here[1], above[2]]),
  )
  max(max(straight, slanting), 0)
}

pub spec fn line_in_column(
  above: Pair<Density>,
  here: Pair<Density>,
  below: Pair<Density>,
  phase: Phase,
  k: Lane,
) -> Int {
  opaque
  (upper, lower) = (three_at(here[0], phase, k), three_at(here[1], phase, k))
  max(
    model.line_depth(three_at(above[1], phase, k), upper, lower),
    model.line_depth(upper, lower, three_at(below[0], phase, k)),
  )
}

// The deeper of the lines through the two photosites of a column of a tile.
inline fn lines_in(
  above: Pair<Density>,
  here: Pair<Density>,
  below: Pair<Density>,
  phase: Phase,
) -> Lanes<Density> {
  claim every k in 0..lanes { result[k] == line_in_column(above, here, below, phase, k) }

  (a, b) = (Threes(above[1], phase), Threes(here[0], phase))
  (c, d) = (Threes(here[1], phase), Threes(below[0], phase))
  var depths: Lanes<Density> = [0; lanes]
  for k in 0..lanes {
    depths[k] = max(line_depth(a.at(k), b.at(k), c.at(k)), line_depth(b.at(k), c.at(k), d.at(k)))
  }

  depths
}

// The deepest line through the tile that's `offset` to the right of one.
pub spec fn line_in_tile(
  above: Pair<Density>,
  here: Pair<Density>,
  below: Pair<Density>,
  tile: Tile,
  k: Lane,
  offset: Offset,
) -> Int {
  (phase, lane) = (2 * next_tile(tile, offset), next_lane(tile, k, offset))
  max(
    line_in_column(above, here, below, phase, lane),
    line_in_column(above, here, below, phase + 1, lane),
  )
}

pub spec fn line_at(
  above: Pair<Density>,
  here: Pair<Density>,
  below: Pair<Density>,
  tile: Tile,
  k: Lane,
) -> Int {
  opaque
  max(
    max(
      line_in_tile(above, here, below, tile, k, -1),
      line_in_tile(above, here, below, tile, k, 0),
    ),
    line_in_tile(above, here, below, tile, k, 1),
  )
}

// The first `count` tiles of each lane are done.
pub spec fn are_lines(
  out: Tiles,
  above: Pair<Density>,
  here: Pair<Density>,
  below: Pair<Density>,
  count: Int,
) -> Bool {
  every tile in 0..min(count, tiles) {
    every k in 0..lanes { out[tile][k] == line_at(above, here, below, tile, k) }
  }
}

// Gives each tile of the middle row the deepest line through it, or through a tile beside it.
pub simd fn find_lines(
  above: Pair<Density>,
  here: Pair<Density>,
  below: Pair<Density>,
  edit out: Tiles,
) {
  claim are_lines(out, above, here, below, tiles)

  var own: Tiles = [[0; lanes]; tiles]
  for tile in 0..tiles {
    invariant every t in 0..tile {
      every j in 0..lanes { own[t][j] == line_in_tile(above, here, below, t, j, 0) }
    }

    (even, odd) =
      (lines_in(above, here, below, 2 * tile), lines_in(above, here, below, 2 * tile + 1))
    for k in 0..lanes {
      invariant every t in 0..tile + 1 {
        every j in 0..lanes {
          if t < tile or j < k { own[t][j] == line_in_tile(above, here, below, t, j, 0) }
        }
      }

      own[tile][k] = max(even[k], odd[k])
    }
  }

  for tile in 0..tiles {
    (left, right) = (tiles_beside(own, tile, -1), tiles_beside(own, tile, 1))
    for k in 0..lanes {
      invariant every j in 0..k { out[tile][j] == line_at(above, here, below, tile, j) }

      out[tile][k] = greatest([left[k], own[tile][k], right[k]])
    }
  }
}
