// A strip's rows, taken a tile of the mosaic at a time.
import ./density { Density }
import ./strip { Lane, Lanes, Offset, lanes, phases, rotate }

// One value for each tile in a row of them. Tile `t` of a lane has phases `2 * t` and `2 * t + 1`.
pub const tiles = phases / 2
pub type Tile = Int where 0 <= it < tiles
pub type Tiles = [Lanes<Density>; tiles]

pub const blank: [Tiles; 3] = [[[0; lanes]; tiles]; 3]

// Where the tile is that's `offset` to the right of the one in lane `k`. A row's ends are joined.
pub spec fn next_tile(tile: Tile, offset: Offset) -> Tile { (tile + offset).floor_mod(tiles) }

pub spec fn next_lane(tile: Tile, k: Lane, offset: Offset) -> Lane {
  if tile + offset < 0 {
    return if k == 0 { lanes - 1 } else { k - 1 }
  }

  if tile + offset < tiles { k } else if k == lanes - 1 { 0 } else { k + 1 }
}

// The tiles that are `offset` to the right of some.
pub inline fn tiles_beside(row: Tiles, tile: Tile, offset: Offset) -> Lanes<Density> {
  claim every k in 0..lanes {
    result[k] == row[next_tile(tile, offset)][next_lane(tile, k, offset)]
  }

  other = tile + offset
  if other < 0 { return rotate(row[other + tiles], lanes - 1) }
  if other >= tiles { return rotate(row[other - tiles], 1) }
  row[other]
}
