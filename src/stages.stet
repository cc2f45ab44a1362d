// A lemma for each stage of the directed method: given the right rows of a shot's picture, it makes
// the right rows for the next stage.
import ./dark_lines
import ./density { Density, density_of }
import ./difference { Difference, Differences, Sites, are_sites, spread_at }
import ./homogeneity { Ballot, Direction, Judge, NextRow, Vote, column_total }
import ./median { are_medians }
import ./nearby { Ends }
import ./pits
import ./place { Place }
import ./rims
import ./sensor { Colour, Light }
import ./strip { Colours, Lane, Offset, Pair, Phase, Row, around, halo, lanes, near, phases }
import ./threes
import ./tiling { Tile, Tiles, next_lane, next_tile, tiles }

pub proof fn convert(
  place: Place,
  y: Int,
  upper: Row<Light>,
  lower: Row<Light>,
  out: Pair<Density>,
) {
  require every phase in 0..phases {
    every k in 0..lanes {
      out[0][phase][k] == density_of(upper[phase][k])
        and out[1][phase][k] == density_of(lower[phase][k])
    }
  }

  claim if place.has_lights(upper, y) and place.has_lights(lower, y + 1) {
    place.has_densities(out, y)
  }
}

pub proof fn find_sites(
  place: Place,
  y: Int,
  above: Pair<Density>,
  here: Pair<Density>,
  below: Pair<Density>,
  out: [Sites; 2],
) {
  require are_sites(out, above, here, below, phases)
  require place.has_densities(above, y - 2),
    place.has_densities(here, y),
    place.has_densities(below, y + 2)
  claim place.has_sites(out, y)

  prove every phase in 0..phases {
    every k in 0..lanes {
      if place.is_good(phase, k, 2) {
        out[0][phase][k] == place.shot.site(0, place.x(phase, k), y + 1 - phase % 2)
      }
    }
  }

  prove every phase in 0..phases {
    every k in 0..lanes {
      if place.is_good(phase, k, 2) {
        out[1][phase][k] == place.shot.site(1, place.x(phase, k), y + 1 - phase % 2)
      }
    }
  }
}

// `y` is the row with red photosites, where `above` and `below` meet.
proof fn spread(
  place: Place,
  y: Int,
  above: [Sites; 2],
  below: [Sites; 2],
  is_red: Bool,
  direction: Direction,
  phase: Phase,
  k: Lane,
) {
  require y.floor_mod(2) == 1, place.has_sites(above, y - 1), place.has_sites(below, y + 1)
  require place.is_good(phase, k, 3)
  claim spread_at(above[direction], below[direction], is_red, phase, k)
    == place.shot.tint(direction, place.x(phase, k), if is_red { y } else { y + 1 })
}

// `y` is the row that the judge is given.
pub proof fn add_row(
  place: Place,
  y: Int,
  before: Judge,
  next: NextRow,
  after: Judge,
  votes: Row<Vote>,
  mosaic: Pair<Density>,
) {
  red_y = if next.is_red { y } else { y - 1 }

  require after.has_added(before, next, votes, phases), red_y.floor_mod(2) == 1
  require place.has_sites(next.above, red_y - 1), place.has_sites(next.below, red_y + 1)
  require next.mosaic == mosaic[y.floor_mod(2)], place.has_densities(mosaic, y - y.floor_mod(2))

  claim place.has_looks(after, y)
  claim if place.has_looks(before, y - 1) { place.has_contrasts(after, y) }
  claim if place.has_looks(before, y - 1) and place.has_contrasts(before, y - 1) {
    place.has_votes(votes, y - 1)
  }

  prove every direction in 0..2 {
    every phase in 0..phases {
      every k in 0..lanes {
        if place.is_good(phase, k, 3) {
          next.look(direction, phase, k) == place.shot.look(direction, place.x(phase, k), y)
        }
      }
    }
  } by {
    spread(place, red_y, next.above, next.below, next.is_red, direction, phase, k)
  }

  if place.has_looks(before, y - 1) and place.has_contrasts(before, y - 1) {
    prove every direction in 0..2 {
      every phase in 0..phases {
        every k in 0..lanes {
          if place.is_good(phase, k, 4) {
            before.sides(next, direction, phase, k)
              == place.shot.sides(direction, place.x(phase, k), y - 1)
          }
        }
      }
    } by {
      looks_beside(place, y - 1, before, direction, phase, k, -1)
      looks_beside(place, y - 1, before, direction, phase, k, 1)
    }
  }
}

proof fn looks_beside(
  place: Place,
  y: Int,
  judge: Judge,
  direction: Direction,
  phase: Phase,
  k: Lane,
  offset: Offset,
) {
  require place.has_looks(judge, y), place.is_good(phase, k, 4), -1 <= offset <= 1
  claim judge.look(direction, phase, k, offset)
    == place.shot.look(direction, place.x(phase, k) + offset, y)
}

// `y` is the first row that's chosen.
pub proof fn choose(place: Place, y: Int, ballot: Ballot, out: Differences) {
  require ballot.gives(out, 2 * phases), y.floor_mod(2) == 1
  require place.has_votes(ballot.kept[0], y - 1), place.has_votes(ballot.kept[1], y)
  require place.has_votes(ballot.fresh[0], y + 1), place.has_votes(ballot.fresh[1], y + 2)
  require place.has_sites(ballot.above, y - 1), place.has_sites(ballot.below, y + 1)
  claim place.has_differences(out, 0, y)

  prove every row in 0..2 {
    every phase in 0..phases {
      every k in 0..lanes {
        if place.is_good(phase, k, 5) {
          out.at(row, phase, k) == place.shot.chosen(place.x(phase, k), y + row)
        }
      }
    }
  } by {
    spread(place, y, ballot.above, ballot.below, row == 0, 0, phase, k)
    spread(place, y, ballot.above, ballot.below, row == 0, 1, phase, k)
    rows = around(ballot.kept, ballot.fresh, row)
    votes_beside(place, y + row, rows, phase, k, -1)
    votes_beside(place, y + row, rows, phase, k, 0)
    votes_beside(place, y + row, rows, phase, k, 1)
  }
}

proof fn votes_beside(
  place: Place,
  y: Int,
  rows: [Row<Vote>; 3],
  phase: Phase,
  k: Lane,
  offset: Offset,
) {
  require place.has_votes(rows[0], y - 1),
    place.has_votes(rows[1], y),
    place.has_votes(rows[2], y + 1)
  require place.is_good(phase, k, 5), -1 <= offset <= 1
  claim column_total(rows, phase, k, offset)
    == place.shot.column_total(place.x(phase, k) + offset, y)
}

// `y` is the first row that's filtered, and `passes` is how many its input has been through.
pub proof fn filter(
  place: Place,
  y: Int,
  colour: Colour,
  passes: Int,
  kept: Pair<Difference>,
  fresh: Pair<Difference>,
  out: Pair<Difference>,
) {
  require passes >= 0, every row in 0..2 { are_medians(out[row], around(kept, fresh, row), phases) }
  require place.has_filtered(kept, colour, passes, y - 1),
    place.has_filtered(fresh, colour, passes, y + 1)
  claim place.has_filtered(out, colour, passes + 1, y)

  prove every row in 0..2 {
    every phase in 0..phases {
      every k in 0..lanes {
        every offset in -1..2 {
          if place.is_good(phase, k, 6 + passes) {
            median.column(around(kept, fresh, row), phase, k, offset)
              == place.shot.column(colour, passes, place.x(phase, k) + offset, y + row)
          }
        }
      }
    }
  }

  prove every row in 0..2 {
    every phase in 0..phases {
      every k in 0..lanes {
        if place.is_good(phase, k, 6 + passes) {
          median.median_at(around(kept, fresh, row), phase, k)
            == place.shot.filtered(colour, passes + 1, place.x(phase, k), y + row)
        }
      }
    }
  }
}

proof fn three_at(place: Place, y: Int, pair: Pair<Density>, row: Size, phase: Phase, k: Lane) {
  require row < 2, place.has_densities(pair, y), place.is_good(phase, k, 1)
  claim threes.three_at(pair[row], phase, k) == place.shot.three(place.x(phase, k), y + row)
}

pub proof fn brighten_pits(
  place: Place,
  y: Int,
  rows: nearby.TileRows,
  before: Differences,
  out: Differences,
) {
  require pits.has_brightened(out, before, rows[1], rows[2], rows[3]), y.floor_mod(2) == 0
  require place.has_differences(before, 3, y), place.has_rows(rows, y)
  claim place.has_brightened(out, y)

  prove every phase in 0..phases {
    every k in 0..lanes {
      if place.is_good(phase, k, halo) {
        out.red[1][phase][k] == place.shot.brightened(:red, place.x(phase, k), y + 1)
          and out.blue[0][phase][k] == place.shot.brightened(:blue, place.x(phase, k), y)
      }
    }
  } by {
    three_at(place, y - 2, rows[1], 1, phase, k)
    three_at(place, y, rows[2], 0, phase, k)
    three_at(place, y, rows[2], 1, phase, k)
    three_at(place, y + 2, rows[3], 0, phase, k)
  }
}

pub proof fn compose(
  place: Place,
  y: Int,
  differences: Differences,
  mosaic: Pair<Density>,
  out: [Colours; 2],
) {
  require differences.compose_to(out, mosaic, 2 * phases), y.floor_mod(2) == 0
  require place.has_brightened(differences, y), place.has_densities(mosaic, y)
  claim place.has_composed(out, y)
}

// Both phases of a tile that's near a good one are good enough for the first stages.
proof fn tile_beside(place: Place, tile: Tile, k: Lane, offset: Offset) {
  (phase, lane) = (2 * next_tile(tile, offset), next_lane(tile, k, offset))

  require place.is_good(2 * tile, k, halo)

  claim place.x(phase, lane) == place.x(2 * tile, k) + 2 * offset
  claim place.is_good(phase, lane, 1) and place.is_good(phase + 1, lane, 1)
}

proof fn column_beside(
  place: Place,
  y: Int,
  is_high: Bool,
  rows: nearby.TileRows,
  plane: Int,
  tile: Tile,
  k: Lane,
  offset: Offset,
) {
  require place.has_rows(rows, y), place.is_good(2 * tile, k, halo)
  claim nearby.end_in_column(
    is_high,
    rows,
    plane,
    next_tile(tile, offset),
    next_lane(tile, k, offset),
  ) == place.shot.end_in_column(is_high, plane, place.x(2 * tile, k) + 2 * offset, y)

  tile_beside(place, tile, k, offset)
}

proof fn find_ends(place: Place, y: Int, is_high: Bool, rows: nearby.TileRows, out: [Tiles; 3]) {
  require nearby.are_ends(out, is_high, rows, 3 * tiles), place.has_rows(rows, y)
  claim place.has_ends(out, is_high, y)

  prove every plane in 0..3 {
    every tile in 0..tiles {
      every k in 0..lanes {
        if place.is_good(2 * tile, k, halo) {
          nearby.end_at(is_high, rows, plane, tile, k)
            == place.shot.end(is_high, plane, place.x(2 * tile, k), y)
        }
      }
    }
  } by {
    column_beside(place, y, is_high, rows, plane, tile, k, -2)
    column_beside(place, y, is_high, rows, plane, tile, k, -1)
    column_beside(place, y, is_high, rows, plane, tile, k, 0)
    column_beside(place, y, is_high, rows, plane, tile, k, 1)
    column_beside(place, y, is_high, rows, plane, tile, k, 2)
  }
}

pub proof fn find_lines(
  place: Place,
  y: Int,
  above: Pair<Density>,
  here: Pair<Density>,
  below: Pair<Density>,
  out: Tiles,
) {
  require dark_lines.are_lines(out, above, here, below, tiles)
  require place.has_densities(above, y - 2),
    place.has_densities(here, y),
    place.has_densities(below, y + 2)
  claim place.has_lines(out, y)

  prove every phase in 0..phases {
    every k in 0..lanes {
      if place.is_good(phase, k, 1) {
        dark_lines.line_in_column(above, here, below, phase, k)
          == place.shot.line_in_column(place.x(phase, k), y)
      }
    }
  } by {
    three_at(place, y - 2, above, 1, phase, k)
    three_at(place, y, here, 0, phase, k)
    three_at(place, y, here, 1, phase, k)
    three_at(place, y + 2, below, 0, phase, k)
  }

  prove every tile in 0..tiles {
    every k in 0..lanes {
      if place.is_good(2 * tile, k, halo) {
        dark_lines.line_at(above, here, below, tile, k)
          == place.shot.line_in_row(place.x(2 * tile, k), y)
      }
    }
  } by {
    // It takes the lines of three tiles.
    tile_beside(place, tile, k, -1)
    tile_beside(place, tile, k, 0)
    tile_beside(place, tile, k, 1)
  }
}

// A good pixel's tile is good too, and starts at the even column.
proof fn ends_at(place: Place, y: Int, is_high: Bool, ends: [Tiles; 3], phase: Phase, k: Lane) {
  x = place.x(phase, k)

  require place.has_ends(ends, is_high, y), place.is_good(phase, k, halo)

  claim place.is_good(2 * (phase / 2), k, halo)
    and place.x(2 * (phase / 2), k) == x - x.floor_mod(2)
  claim rims.tile_at(ends, phase, k) == place.shot.ends(is_high, x - x.floor_mod(2), y)
}

// If no pixel is dark, or none of those is at a rim, there's nothing to lift.
proof fn skip_lift(place: Place, y: Int, ends: Ends, pixels: [Colours; 2]) {
  is_bright = rims.are_bright(pixels, ends.lows)

  require is_bright or (rims.are_clear(pixels, ends) and place.has_ends(ends.highs, true, y))
  require place.has_composed(pixels, y), place.has_ends(ends.lows, false, y), y.floor_mod(2) == 0

  claim place.has_directed(pixels, y)

  prove every row in 0..2 {
    every plane in 0..3 {
      every phase in 0..phases {
        every k in 0..lanes {
          if place.is_good(phase, k, halo) {
            pixels[row][plane][phase][k] == place.shot.directed(plane, place.x(phase, k), y + row)
          }
        }
      }
    }
  } by {
    // The model only lifts a pixel that's dark and at a rim, going by its own tile.
    ends_at(place, y, false, ends.lows, phase, k)
    if is_bright {
      prove not rims.is_dark_at(pixels, ends.lows, phase, k)
    } else {
      ends_at(place, y, true, ends.highs, phase, k)
      prove not rims.is_dot_at(pixels, ends, phase, k)
    }
  }
}

pub proof fn find_dots(
  place: Place,
  y: Int,
  rows: nearby.TileRows,
  pixels: [Colours; 2],
  ends: Ends,
  has_any: Bool,
) {
  require rims.are_found(rows, pixels, ends, has_any), y.floor_mod(2) == 0
  require place.has_rows(rows, y), place.has_composed(pixels, y)
  claim if has_any {
    place.has_ends(ends.lows, false, y) and place.has_ends(ends.highs, true, y)
  } else {
    place.has_directed(pixels, y)
  }

  // Whichever ends were found are the shot's.
  find_ends(place, y, false, rows, ends.lows)
  if has_any or not rims.are_bright(pixels, ends.lows) {
    find_ends(place, y, true, rows, ends.highs)
  }

  if not has_any { skip_lift(place, y, ends, pixels) }
}

// `lines` goes round from `first`, which has the row of tiles above.
pub proof fn lift(
  place: Place,
  y: Int,
  ends: Ends,
  lines: [Tiles; 3],
  first: Size,
  before: [Colours; 2],
  out: [Colours; 2],
) {
  require rims.are_lifted(out, ends, lines, before, 2 * phases), y.floor_mod(2) == 0
  require place.has_composed(before, y),
    place.has_ends(ends.lows, false, y),
    place.has_ends(ends.highs, true, y)
  require place.has_lines(lines[first % 3], y - 2),
    place.has_lines(lines[(first + 1) % 3], y),
    place.has_lines(lines[(first + 2) % 3], y + 2)
  claim place.has_directed(out, y)

  prove every row in 0..2 {
    every plane in 0..3 {
      every phase in 0..phases {
        every k in 0..lanes {
          if place.is_good(phase, k, halo) {
            rims.lifted_at(ends, lines, before[row], plane, phase, k)
              == place.shot.directed(plane, place.x(phase, k), y + row)
          }
        }
      }
    }
  } by {
    // A pixel goes by its own tile's lows and highs.
    ends_at(place, y, false, ends.lows, phase, k)
    ends_at(place, y, true, ends.highs, phase, k)
  }
}
