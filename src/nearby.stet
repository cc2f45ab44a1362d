// Finds each colour's lowest and highest photosites near each tile, which src/rims.stet goes by.
import ./density { Density }
import ./model
import ./strip { Lane, Pair, Phase, lanes }
import ./tiling { Tile, Tiles, blank, next_lane, next_tile, tiles, tiles_beside }

// A row of tiles, with two more above it and two below.
pub type TileRows = [read Pair<Density>; 5]

// For each colour, the lowest and the highest density within two tiles of each in a row.
pub data Ends { lows: [Tiles; 3] = blank, highs: [Tiles; 3] = blank }

type End = lowest | highest

inline fn End.of(self, a: Density, b: Density) -> Density {
  if self == :lowest { min(a, b) } else { max(a, b) }
}

inline fn End.of_five(self, a: Density, b: Density, c: Density, d: Density, e: Density) -> Density {
  @of(@of(@of(a, b), @of(c, d)), e)
}

inline fn End.of_column(self, rows: TileRows, row: Size, phase: Phase, k: Lane) -> Density {
  require row < 2

  @of_five(
    rows[0][row][phase][k],
    rows[1][row][phase][k],
    rows[2][row][phase][k],
    rows[3][row][phase][k],
    rows[4][row][phase][k],
  )
}

spec fn end_in_tile(is_high: Bool, pair: Pair<Density>, plane: Int, tile: Tile, k: Lane) -> Int {
  (even, odd) = (2 * tile, 2 * tile + 1)
  if plane == 0 { return pair[1][even][k] }
  if plane == 1 { model.end(is_high, pair[0][even][k], pair[1][odd][k]) } else { pair[0][odd][k] }
}

pub spec fn end_in_column(is_high: Bool, rows: TileRows, plane: Int, tile: Tile, k: Lane) -> Int {
  opaque
  model.end_of_five(
    is_high,
    end_in_tile(is_high, rows[0], plane, tile, k),
    end_in_tile(is_high, rows[1], plane, tile, k),
    end_in_tile(is_high, rows[2], plane, tile, k),
    end_in_tile(is_high, rows[3], plane, tile, k),
    end_in_tile(is_high, rows[4], plane, tile, k),
  )
}

pub spec fn end_at(is_high: Bool, rows: TileRows, plane: Int, tile: Tile, k: Lane) -> Int {
  opaque
  model.end_of_five(
    is_high,
    end_in_column(is_high, rows, plane, next_tile(tile, -2), next_lane(tile, k, -2)),
    end_in_column(is_high, rows, plane, next_tile(tile, -1), next_lane(tile, k, -1)),
    end_in_column(is_high, rows, plane, tile, k),
    end_in_column(is_high, rows, plane, next_tile(tile, 1), next_lane(tile, k, 1)),
    end_in_column(is_high, rows, plane, next_tile(tile, 2), next_lane(tile, k, 2)),
  )
}

// The first `count` tiles of each lane are done, counting on from one plane to the next.
pub spec fn are_ends(out: [Tiles; 3], is_high: Bool, rows: TileRows, count: Int) -> Bool {
  every plane in 0..3 {
    every tile in 0..tiles {
      every k in 0..lanes {
        if tiles * plane + tile < count {
          out[plane][tile][k] == end_at(is_high, rows, plane, tile, k)
        }
      }
    }
  }
}

// Gives each tile the lowest or the highest density of each colour, within two tiles of it.
inline fn End.find(self, rows: TileRows, edit out: [Tiles; 3]) {
  claim are_ends(out, self == :highest, rows, 3 * tiles)

  spec is_high = self == :highest
  for plane in 0..3 {
    var columns: Tiles = [[0; lanes]; tiles]
    for tile in 0..tiles {
      (even, odd) = (2 * tile, 2 * tile + 1)
      for k in 0..lanes {
        invariant every t in 0..tile + 1 {
          every j in 0..lanes {
            if t < tile or j < k { columns[t][j] == end_in_column(is_high, rows, plane, t, j) }
          }
        }

        columns[tile][k] = match plane {
          0 => @of_column(rows, 1, even, k)
          1 => @of(@of_column(rows, 0, even, k), @of_column(rows, 1, odd, k))
          else => @of_column(rows, 0, odd, k)
        }
      }
    }

    for tile in 0..tiles {
      (a, b) = (tiles_beside(columns, tile, -2), tiles_beside(columns, tile, -1))
      (d, e) = (tiles_beside(columns, tile, 1), tiles_beside(columns, tile, 2))
      for k in 0..lanes {
        invariant are_ends(out, is_high, rows, tiles * plane + tile)
        invariant every j in 0..k { out[plane][tile][j] == end_at(is_high, rows, plane, tile, j) }

        out[plane][tile][k] = @of_five(a[k], b[k], columns[tile][k], d[k], e[k])
      }
    }
  }
}

pub simd fn find_lows(rows: TileRows, edit out: [Tiles; 3]) {
  claim are_ends(out, false, rows, 3 * tiles)

  End.lowest.find(rows, edit out)
}

pub simd fn find_highs(rows: TileRows, edit out: [Tiles; 3]) {
  claim are_ends(out, true, rows, 3 * tiles)

  End.highest.find(rows, edit out)
}
