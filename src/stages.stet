// A lemma for each stage of the directed method: given the right rows of a shot's picture, it makes
// the right rows for the next stage.
import ./density { Density, density_of }
import ./difference { Difference, Differences, Sites, are_sites, spread_at }
import ./homogeneity { Ballot, Direction, Judge, NextRow, Vote, column_total }
import ./median { are_medians }
import ./place { Place }
import ./sensor { Colour, Light }
import ./strip { Colours, Lane, Offset, Pair, Phase, Row, around, lanes, near, phases }

pub proof fn convert(
  place: Place,
  y: Int,
  upper: Row<Light>,
  lower: Row<Light>,
  out: Pair<Density>,
) {
  require every phase in 0..phases {
    every k in 0..lanes {
      out[0][phase][k] == density_of(upper[phase][k])
        and out[1][phase][k] == density_of(lower[phase][k])
    }
  }

  claim if place.has_lights(upper, y) and place.has_lights(lower, y + 1) {
    place.has_densities(out, y)
  }
}

pub proof fn find_sites(
  place: Place,
  y: Int,
  above: Pair<Density>,
  here: Pair<Density>,
  below: Pair<Density>,
  out: [Sites; 2],
) {
  require are_sites(out, above, here, below, phases)
  require place.has_densities(above, y - 2),
    place.has_densities(here, y),
    place.has_densities(below, y + 2)
  claim place.has_sites(out, y)

  prove every phase in 0..phases {
    every k in 0..lanes {
      if place.is_good(phase, k, 2) {
        out[0][phase][k] == place.shot.site(0, place.x(phase, k), y + 1 - phase % 2)
      }
    }
  }

  prove every phase in 0..phases {
    every k in 0..lanes {
      if place.is_good(phase, k, 2) {
        out[1][phase][k] == place.shot.site(1, place.x(phase, k), y + 1 - phase % 2)
      }
    }
  }
}

// `y` is the row with red photosites, where `above` and `below` meet.
proof fn spread(
  place: Place,
  y: Int,
  above: [Sites; 2],
  below: [Sites; 2],
  is_red: Bool,
  direction: Direction,
  phase: Phase,
  k: Lane,
) {
  require y.floor_mod(2) == 1, place.has_sites(above, y - 1), place.has_sites(below, y + 1)
  require place.is_good(phase, k, 3)
  claim spread_at(above[direction], below[direction], is_red, phase, k)
    == place.shot.tint(direction, place.x(phase, k), if is_red { y } else { y + 1 })
}

// `y` is the row that the judge is given.
pub proof fn add_row(
  place: Place,
  y: Int,
  before: Judge,
  next: NextRow,
  after: Judge,
  votes: Row<Vote>,
  tiles: Pair<Density>,
) {
  red_y = if next.is_red { y } else { y - 1 }

  require after.has_added(before, next, votes, phases), red_y.floor_mod(2) == 1
  require place.has_sites(next.above, red_y - 1), place.has_sites(next.below, red_y + 1)
  require next.mosaic == tiles[y.floor_mod(2)], place.has_densities(tiles, y - y.floor_mod(2))

  claim place.has_looks(after, y)
  claim if place.has_looks(before, y - 1) { place.has_contrasts(after, y) }
  claim if place.has_looks(before, y - 1) and place.has_contrasts(before, y - 1) {
    place.has_votes(votes, y - 1)
  }

  prove every direction in 0..2 {
    every phase in 0..phases {
      every k in 0..lanes {
        if place.is_good(phase, k, 3) {
          next.look(direction, phase, k) == place.shot.look(direction, place.x(phase, k), y)
        }
      }
    }
  } by {
    spread(place, red_y, next.above, next.below, next.is_red, direction, phase, k)
  }

  if place.has_looks(before, y - 1) and place.has_contrasts(before, y - 1) {
    prove every direction in 0..2 {
      every phase in 0..phases {
        every k in 0..lanes {
          if place.is_good(phase, k, 4) {
            before.sides(next, direction, phase, k)
              == place.shot.sides(direction, place.x(phase, k), y - 1)
          }
        }
      }
    } by {
      looks_beside(place, y - 1, before, direction, phase, k, -1)
      looks_beside(place, y - 1, before, direction, phase, k, 1)
    }
  }
}

proof fn looks_beside(
  place: Place,
  y: Int,
  judge: Judge,
  direction: Direction,
  phase: Phase,
  k: Lane,
  offset: Offset,
) {
  require place.has_looks(judge, y), place.is_good(phase, k, 4), -1 <= offset <= 1
  claim judge.look(direction, phase, k, offset)
    == place.shot.look(direction, place.x(phase, k) + offset, y)
}

// `y` is the first row that's chosen.
pub proof fn choose(place: Place, y: Int, ballot: Ballot, out: Differences) {
  require ballot.gives(out, 2 * phases), y.floor_mod(2) == 1
  require place.has_votes(ballot.kept[0], y - 1), place.has_votes(ballot.kept[1], y)
  require place.has_votes(ballot.fresh[0], y + 1), place.has_votes(ballot.fresh[1], y + 2)
  require place.has_sites(ballot.above, y - 1), place.has_sites(ballot.below, y + 1)
  claim place.has_differences(out, 0, y)

  prove every row in 0..2 {
    every phase in 0..phases {
      every k in 0..lanes {
        if place.is_good(phase, k, 5) {
          out.at(row, phase, k) == place.shot.chosen(place.x(phase, k), y + row)
        }
      }
    }
  } by {
    spread(place, y, ballot.above, ballot.below, row == 0, 0, phase, k)
    spread(place, y, ballot.above, ballot.below, row == 0, 1, phase, k)
    rows = around(ballot.kept, ballot.fresh, row)
    votes_beside(place, y + row, rows, phase, k, -1)
    votes_beside(place, y + row, rows, phase, k, 0)
    votes_beside(place, y + row, rows, phase, k, 1)
  }
}

proof fn votes_beside(
  place: Place,
  y: Int,
  rows: [Row<Vote>; 3],
  phase: Phase,
  k: Lane,
  offset: Offset,
) {
  require place.has_votes(rows[0], y - 1),
    place.has_votes(rows[1], y),
    place.has_votes(rows[2], y + 1)
  require place.is_good(phase, k, 5), -1 <= offset <= 1
  claim column_total(rows, phase, k, offset)
    == place.shot.column_total(place.x(phase, k) + offset, y)
}

// `y` is the first row that's filtered, and `passes` is how many its input has been through.
pub proof fn filter(
  place: Place,
  y: Int,
  colour: Colour,
  passes: Int,
  kept: Pair<Difference>,
  fresh: Pair<Difference>,
  out: Pair<Difference>,
) {
  require passes >= 0, every row in 0..2 { are_medians(out[row], around(kept, fresh, row), phases) }
  require place.has_filtered(kept, colour, passes, y - 1),
    place.has_filtered(fresh, colour, passes, y + 1)
  claim place.has_filtered(out, colour, passes + 1, y)

  prove every row in 0..2 {
    every phase in 0..phases {
      every k in 0..lanes {
        every offset in -1..2 {
          if place.is_good(phase, k, 6 + passes) {
            median.column(around(kept, fresh, row), phase, k, offset)
              == place.shot.column(colour, passes, place.x(phase, k) + offset, y + row)
          }
        }
      }
    }
  }

  prove every row in 0..2 {
    every phase in 0..phases {
      every k in 0..lanes {
        if place.is_good(phase, k, 6 + passes) {
          median.median_at(around(kept, fresh, row), phase, k)
            == place.shot.filtered(colour, passes + 1, place.x(phase, k), y + row)
        }
      }
    }
  }
}

pub proof fn compose(
  place: Place,
  y: Int,
  differences: Differences,
  mosaic: Pair<Density>,
  out: [Colours; 2],
) {
  require differences.compose_to(out, mosaic, 2 * phases), y.floor_mod(2) == 0
  require place.has_differences(differences, 3, y), place.has_densities(mosaic, y)
  claim place.has_directed(out, y)
}
