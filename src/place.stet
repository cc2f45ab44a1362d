// Says what it means for a row of a strip to hold its part of a shot's picture.
import ./density { Density }
import ./difference { Difference, Differences, Sites }
import ./homogeneity { Judge, Vote }
import ./nearby
import ./sensor { Colour, Light }
import ./shot { Shot }
import ./strip { Colours, Lane, Pair, Phase, Row, halo, lanes, phases }
import ./tiling { Tiles, tiles }

// One strip of a shot.
pub spec data Place { shot: Shot, number: Int }

pub spec fn Place.x(self, phase: Phase, k: Lane) -> Int {
  @number * strip.width - halo + phases * k + phase
}

// Each stage spoils a few more pixels at both ends of a row. The last strip's rows end at the halo
// beyond the picture.
pub spec fn Place.is_good(self, phase: Phase, k: Lane, spoiled: Int) -> Bool {
  spoiled <= phases * k + phase < strip.span - spoiled
    and @x(phase, k) < @shot.frame.width + halo - spoiled
}

pub spec fn Place.has_lights(self, row: Row<Light>, y: Int) -> Bool {
  opaque
  every phase in 0..phases {
    every k in 0..lanes {
      if @is_good(phase, k, 0) { row[phase][k] == @shot.light(@x(phase, k), y) }
    }
  }
}

// Here and below, a pair is rows `y` and `y + 1`.
pub spec fn Place.has_densities(self, pair: Pair<Density>, y: Int) -> Bool {
  opaque
  every row in 0..2 {
    every phase in 0..phases {
      every k in 0..lanes {
        if @is_good(phase, k, 0) { pair[row][phase][k] == @shot.density(@x(phase, k), y + row) }
      }
    }
  }
}

// Blue's photosites are in row `y`, and red's are in the next.
pub spec fn Place.has_sites(self, sites: [Sites; 2], y: Int) -> Bool {
  opaque
  every direction in 0..2 {
    every phase in 0..phases {
      every k in 0..lanes {
        if @is_good(phase, k, 2) {
          sites[direction][phase][k] == @shot.site(direction, @x(phase, k), y + 1 - phase % 2)
        }
      }
    }
  }
}

pub spec fn Place.has_looks(self, judge: Judge, y: Int) -> Bool {
  opaque
  every direction in 0..2 {
    every phase in 0..phases {
      every k in 0..lanes {
        if @is_good(phase, k, 3) {
          judge.look(direction, phase, k, 0) == @shot.look(direction, @x(phase, k), y)
        }
      }
    }
  }
}

pub spec fn Place.has_contrasts(self, judge: Judge, y: Int) -> Bool {
  opaque
  every direction in 0..2 {
    every phase in 0..phases {
      every k in 0..lanes {
        if @is_good(phase, k, 3) {
          judge.contrast_above(direction, phase, k) == @shot.sides(direction, @x(phase, k), y).up
        }
      }
    }
  }
}

pub spec fn Place.has_votes(self, votes: Row<Vote>, y: Int) -> Bool {
  opaque
  every phase in 0..phases {
    every k in 0..lanes {
      if @is_good(phase, k, 4) { votes[phase][k] == @shot.vote(@x(phase, k), y) }
    }
  }
}

pub spec fn Place.has_filtered(
  self,
  pair: Pair<Difference>,
  colour: Colour,
  passes: Int,
  y: Int,
) -> Bool {
  opaque
  every row in 0..2 {
    every phase in 0..phases {
      every k in 0..lanes {
        if @is_good(phase, k, 5 + passes) {
          pair[row][phase][k] == @shot.filtered(colour, passes, @x(phase, k), y + row)
        }
      }
    }
  }
}

pub spec fn Place.has_differences(self, pair: Differences, passes: Int, y: Int) -> Bool {
  @has_filtered(pair.red, :red, passes, y) and @has_filtered(pair.blue, :blue, passes, y)
}

pub spec fn Place.has_brightened(self, pair: Differences, y: Int) -> Bool {
  opaque
  every row in 0..2 {
    every phase in 0..phases {
      every k in 0..lanes {
        if @is_good(phase, k, halo) {
          pair.red[row][phase][k] == @shot.brightened(:red, @x(phase, k), y + row)
            and pair.blue[row][phase][k] == @shot.brightened(:blue, @x(phase, k), y + row)
        }
      }
    }
  }
}

pub spec fn Place.has_composed(self, pair: [Colours; 2], y: Int) -> Bool {
  opaque
  every row in 0..2 {
    every plane in 0..3 {
      every phase in 0..phases {
        every k in 0..lanes {
          if @is_good(phase, k, halo) {
            pair[row][plane][phase][k] == @shot.composed(plane, @x(phase, k), y + row)
          }
        }
      }
    }
  }
}

// The rows of tiles from two above row `y` to two below it.
pub spec fn Place.has_rows(self, rows: nearby.TileRows, y: Int) -> Bool {
  @has_densities(rows[0], y - 4)
    and @has_densities(rows[1], y - 2)
    and @has_densities(rows[2], y)
    and @has_densities(rows[3], y + 2)
    and @has_densities(rows[4], y + 4)
}

pub spec fn Place.has_ends(self, ends: [Tiles; 3], is_high: Bool, y: Int) -> Bool {
  opaque
  every plane in 0..3 {
    every tile in 0..tiles {
      every k in 0..lanes {
        if @is_good(2 * tile, k, halo) {
          ends[plane][tile][k] == @shot.end(is_high, plane, @x(2 * tile, k), y)
        }
      }
    }
  }
}

pub spec fn Place.has_lines(self, lines: Tiles, y: Int) -> Bool {
  opaque
  every tile in 0..tiles {
    every k in 0..lanes {
      if @is_good(2 * tile, k, halo) { lines[tile][k] == @shot.line_in_row(@x(2 * tile, k), y) }
    }
  }
}

pub spec fn Place.has_directed(self, pair: [Colours; 2], y: Int) -> Bool {
  opaque
  every row in 0..2 {
    every plane in 0..3 {
      every phase in 0..phases {
        every k in 0..lanes {
          if @is_good(phase, k, halo) {
            pair[row][plane][phase][k] == @shot.directed(plane, @x(phase, k), y + row)
          }
        }
      }
    }
  }
}

pub spec fn Place.has_bilinear(self, row: Colours, y: Int) -> Bool {
  opaque
  every plane in 0..3 {
    every phase in 0..phases {
      every k in 0..lanes {
        if @is_good(phase, k, halo) {
          row[plane][phase][k] == @shot.bilinear(plane, @x(phase, k), y)
        }
      }
    }
  }
}
