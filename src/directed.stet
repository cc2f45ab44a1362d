// Homogeneity-directed demosaicing of one strip, as a chain of stages over rolling rows. Each step
// takes two rows of the mosaic, and a stage trails the one before it by as many rows as it looks
// down:
//
//     stage                               rows behind the mosaic
//     differences at the photosites       2
//     each direction's whole picture      3
//     votes                               4
//     the chosen differences              5
//     each pass of the median filter      6, 7 and 8
//     pits, the pixels, and their rims    8
import ./dark_lines
import ./density { Density }
import ./difference { Differences, Sites }
import ./homogeneity { Ballot, Judge, NextRow, Vote }
import ./median
import ./nearby { Ends }
import ./pits
import ./place { Place }
import ./rims
import ./sensor { Level }
import ./stages
import ./strip { Colours, Pair, halo }
import ./tiling { Tiles }

const median_passes = 3

// The steps that it takes to fill the buffers, with the halo above a row and the halo below it.
pub const warm_up = halo

// A row of tiles is kept until it and the two below it have been through every stage.
const depth = halo / 2 + 3

// The dark lines of the three steps before `steps`. They're only found when they're needed.
data DarkLines { rows: [Tiles; 3] = tiling.blank, steps: Size = 0 }

// The rows that the stages keep from one step to the next. `sites` has three steps' rows for both
// directions, and each of `filters` has the last input to a pass of the filter.
pub type Demosaic {
  pub readonly steps: Size = 0,
  densities: [Pair<Density>; depth],
  sites: [[Sites; 2]; 3],
  judge: Judge,
  votes: Pair<Vote>,
  filters: [Differences; median_passes],
  lines: DarkLines,
}

pub fn Demosaic.new() -> Demosaic {
  Demosaic {
    densities: [[strip.filled(Density(0)); 2]; depth],
    sites: [Differences().red; 3],
    judge: Judge(),
    votes: [strip.filled(Vote(0)); 2],
    filters: [Differences(); median_passes],
    lines: DarkLines {},
  }
}

// The rows that only last for a step, which all strips share.
pub type Scratch {
  votes: Pair<Vote>,
  passes: [Differences; 2],
  ends: Ends,
  pub colours: [Colours; 2],
}

pub fn Scratch.new() -> Scratch {
  Scratch {
    votes: [strip.filled(Vote(0)); 2],
    passes: [Differences(); 2],
    ends: Ends {},
    colours: [[strip.filled(Level(0)); 3]; 2],
  }
}

// A way down one strip of a shot, from row `2 * first_tile`.
pub spec data Descent { place: Place, first_tile: Int }

// The first of the two rows that a step takes.
pub spec fn Descent.row(self, step: Int) -> Int { 2 * (@first_tile + step) }

spec fn Descent.has_densities(self, densities: [Pair<Density>; depth], steps: Int) -> Bool {
  every step in max(steps - depth, 0)..steps {
    @place.has_densities(densities[step % depth], @row(step))
  }
}

spec fn Descent.has_sites(self, sites: [[Sites; 2]; 3], steps: Int) -> Bool {
  every step in max(steps - 3, 2)..steps { @place.has_sites(sites[step % 3], @row(step - 1)) }
}

spec fn Descent.has_judge(self, judge: Judge, steps: Int) -> Bool {
  steps <= 3
    or (@place.has_looks(judge, @row(steps - 2)) and @place.has_contrasts(judge, @row(steps - 2)))
}

spec fn Descent.has_votes(self, votes: Pair<Vote>, steps: Int) -> Bool {
  steps <= 4
    or (@place.has_votes(votes[0], @row(steps - 3))
      and @place.has_votes(votes[1], @row(steps - 3) + 1))
}

// The latest input to a pass of the filter.
spec fn Descent.has_input(self, differences: Differences, pass: Int, steps: Int) -> Bool {
  steps <= 5 + pass or @place.has_differences(differences, pass, @row(steps - 1) - 5 - pass)
}

spec fn Descent.has_lines(self, lines: DarkLines, steps: Int) -> Bool {
  lines.steps <= steps and every step in max(lines.steps - 3, warm_up - 2)..lines.steps {
    @place.has_lines(lines.rows[step % 3], @row(step - 3))
  }
}

// Every buffer holds the rows of the shot's picture that the next step will read it for.
pub spec fn Demosaic.is_on(self, descent: Descent) -> Bool {
  descent.has_densities(@densities, @steps)
    and descent.has_sites(@sites, @steps)
    and descent.has_judge(@judge, @steps)
    and descent.has_votes(@votes, @steps)
    and descent.has_lines(@lines, @steps)
    and every pass in 0..median_passes { descent.has_input(@filters[pass], pass, @steps) }
}

// Forgets all of its rows.
pub fn Demosaic.restart(edit self) {
  claim @steps == 0 and every descent: Descent { @is_on(descent) }

  (@steps, @lines.steps) = (0, 0)
}

// Takes the next two rows of the mosaic, of which the first is even. Once `step` has reached
// `warm_up`, `scratch.colours` gets the densities of the two rows that are a halo above them.
pub fn Demosaic.advance(
  edit self,
  step: Size,
  upper: strip.Row<Level>,
  lower: strip.Row<Level>,
  has_wide_vectors: Bool,
  edit scratch: Scratch,
) {
  // A step that was skipped or repeated would leave the wrong rows in every buffer.
  require step == @steps
  claim @steps == step + 1
  claim every descent: Descent {
    if (old self).is_on(descent)
        and descent.place.has_lights(upper, descent.row(step))
        and descent.place.has_lights(lower, descent.row(step) + 1) {
      @is_on(descent)
        and (step < warm_up
          or descent.place.has_directed(scratch.colours, descent.row(step) - halo))
    }
  }

  @steps += 1
  add_densities(edit @densities, step, upper, lower, has_wide_vectors)

  // Each stage starts a step after the one before it, when it has rows above as well as below.
  if step < 2 { return }

  add_sites(edit @sites, step, @densities)
  if step < 3 { return }

  vote(edit @judge, step, @densities, @sites, edit scratch.votes)
  if step < 5 {
    @votes = scratch.votes
    return
  }

  choose(edit @votes, step, scratch.votes, @sites, edit scratch.passes[0])
  filter(edit @filters, step, edit scratch.passes)
  if step < warm_up { return }

  compose(edit scratch.passes[median_passes % 2], step, @densities, edit scratch.colours)
  lift(edit @lines, step, @densities, edit scratch.ends, edit scratch.colours)
}

inline fn add_densities(
  edit densities: [Pair<Density>; depth],
  step: Size,
  upper: strip.Row<Level>,
  lower: strip.Row<Level>,
  has_wide_vectors: Bool,
) {
  claim every descent: Descent {
    if descent.has_densities(old densities, step)
        and descent.place.has_lights(upper, descent.row(step))
        and descent.place.has_lights(lower, descent.row(step) + 1) {
      descent.has_densities(densities, step + 1)
    }
  } by {
    stages.convert(descent.place, descent.row(step), upper, lower, densities[step % depth])
  }

  density.convert(upper, has_wide_vectors, edit densities[step % depth][0])
  density.convert(lower, has_wide_vectors, edit densities[step % depth][1])
}

inline fn add_sites(edit sites: [[Sites; 2]; 3], step: Size, densities: [Pair<Density>; depth]) {
  require step >= 2
  claim every descent: Descent {
    if descent.has_sites(old sites, step) and descent.has_densities(densities, step + 1) {
      descent.has_sites(sites, step + 1)
    }
  } by {
    stages.find_sites(
      descent.place,
      descent.row(step - 1),
      densities[(step - 2) % depth],
      densities[(step - 1) % depth],
      densities[step % depth],
      sites[step % 3],
    )
  }

  (above, here) = (densities[(step - 2) % depth], densities[(step - 1) % depth])
  difference.find_sites(above, here, densities[step % depth], edit sites[step % 3])
}

inline fn vote(
  edit judge: Judge,
  step: Size,
  densities: [Pair<Density>; depth],
  sites: [[Sites; 2]; 3],
  edit out: Pair<Vote>,
) {
  require step >= 3
  claim every descent: Descent {
    if descent.has_judge(old judge, step)
        and descent.has_densities(densities, step + 1)
        and descent.has_sites(sites, step + 1) {
      descent.has_judge(judge, step + 1) and descent.has_votes(out, step + 1)
    }
  }

  (upper, lower) = (densities[(step - 2) % depth], densities[(step - 1) % depth])
  (above, below) = (sites[(step - 1) % 3], sites[step % 3])
  judge.add_red_row(upper[1], above, below, edit out[0])
  spec between = judge
  judge.add_blue_row(lower[0], above, below, edit out[1])
  prove every descent: Descent {
    if descent.has_judge(old judge, step)
        and descent.has_densities(densities, step + 1)
        and descent.has_sites(sites, step + 1) {
      descent.has_judge(judge, step + 1) and descent.has_votes(out, step + 1)
    }
  } by {
    y = descent.row(step - 1)
    stages.add_row(
      descent.place,
      y - 1,
      old judge,
      NextRow { is_red: true, mosaic: upper[1], above, below },
      between,
      out[0],
      upper,
    )
    stages.add_row(
      descent.place,
      y,
      between,
      NextRow { is_red: false, mosaic: lower[0], above, below },
      judge,
      out[1],
      lower,
    )
  }
}

inline fn choose(
  edit kept: Pair<Vote>,
  step: Size,
  fresh: Pair<Vote>,
  sites: [[Sites; 2]; 3],
  edit out: Differences,
) {
  require step >= 5
  claim kept == fresh
  claim every descent: Descent {
    if descent.has_votes(old kept, step)
        and descent.has_votes(fresh, step + 1)
        and descent.has_sites(sites, step + 1) {
      descent.has_input(out, 0, step + 1)
    }
  } by {
    ballot = Ballot {
      kept: old kept,
      fresh,
      above: sites[(step - 2) % 3],
      below: sites[(step - 1) % 3],
    }

    stages.choose(descent.place, descent.row(step) - 5, ballot, out)
  }

  homogeneity.choose(edit kept, fresh, sites[(step - 2) % 3], sites[(step - 1) % 3], edit out)
}

// The first pass's input is `passes[0]`, and each pass writes to the one that it doesn't read.
inline fn filter(
  edit filters: [Differences; median_passes],
  step: Size,
  edit passes: [Differences; 2],
) {
  require step >= 5
  claim every descent: Descent {
    if descent.has_input((old passes)[0], 0, step + 1)
        and (every pass in 0..median_passes {
          descent.has_input((old filters)[pass], pass, step)
        }) {
      descent.has_input(passes[median_passes % 2], median_passes, step + 1)
        and every pass in 0..median_passes { descent.has_input(filters[pass], pass, step + 1) }
    }
  }

  for pass in 0..median_passes {
    invariant step >= 5 + pass
      and every later in pass..median_passes { filters[later] == (old filters)[later] }
    invariant every descent: Descent {
      if descent.has_input((old passes)[0], 0, step + 1)
          and (every p in 0..median_passes { descent.has_input((old filters)[p], p, step) }) {
        descent.has_input(passes[pass % 2], pass, step + 1)
          and every done in 0..pass { descent.has_input(filters[done], done, step + 1) }
      }
    }

    if step < 6 + pass {
      filters[pass] = passes[pass % 2]
      return
    }

    passes.edit_two(
      pass % 2,
      1 - pass % 2,
      (edit fresh, edit out) => filter_once(edit filters[pass], step, pass, fresh, edit out),
    )
  }
}

inline fn filter_once(
  edit kept: Differences,
  step: Size,
  pass: Size,
  fresh: Differences,
  edit out: Differences,
) {
  proved require step >= 6 + pass
  claim kept == fresh
  claim every descent: Descent {
    if descent.has_input(old kept, pass, step) and descent.has_input(fresh, pass, step + 1) {
      descent.has_input(out, pass + 1, step + 1)
    }
  } by {
    y = descent.row(step) - 6 - pass
    stages.filter(descent.place, y, :red, pass, old kept.red, fresh.red, out.red)
    stages.filter(descent.place, y, :blue, pass, old kept.blue, fresh.blue, out.blue)
  }

  median.filter(edit kept.red, fresh.red, edit out.red)
  median.filter(edit kept.blue, fresh.blue, edit out.blue)
}

inline fn compose(
  edit differences: Differences,
  step: Size,
  densities: [Pair<Density>; depth],
  edit out: [Colours; 2],
) {
  require step >= warm_up
  claim every descent: Descent {
    if descent.has_input(old differences, median_passes, step + 1)
        and descent.has_densities(densities, step + 1) {
      descent.place.has_composed(out, descent.row(step) - halo)
    }
  } by {
    (y, around) = (descent.row(step) - halo, rows_at(densities, step))
    stages.brighten_pits(descent.place, y, around, old differences, differences)
    stages.compose(descent.place, y, differences, around[2], out)
  }

  rows = rows_at(densities, step)
  pits.brighten(rows[1], rows[2], rows[3], edit differences)
  differences.compose(rows[2], edit out)
}

// The rows of tiles around the one that a step finishes.
inline fn rows_at(densities: [Pair<Density>; depth], step: Size) -> nearby.TileRows {
  require step >= warm_up
  claim every descent: Descent {
    if descent.has_densities(densities, step + 1) {
      descent.place.has_rows(result, descent.row(step) - halo)
    }
  }

  middle = step - halo / 2
  [
    densities[(middle - 2) % depth],
    densities[(middle - 1) % depth],
    densities[middle % depth],
    densities[(middle + 1) % depth],
    densities[(middle + 2) % depth],
  ]
}

// If a step's pixels have no dots, they're finished. If they have, `ends` is ready to lift them.
inline fn find_dots(
  step: Size,
  densities: [Pair<Density>; depth],
  pixels: [Colours; 2],
  edit ends: Ends,
) -> Bool {
  require step >= warm_up
  claim every descent: Descent {
    (place, y) = (descent.place, descent.row(step) - halo)
    if descent.has_densities(densities, step + 1) and place.has_composed(pixels, y) {
      if result {
        place.has_ends(ends.lows, false, y) and place.has_ends(ends.highs, true, y)
      } else {
        place.has_directed(pixels, y)
      }
    }
  } by {
    stages.find_dots(
      descent.place,
      descent.row(step) - halo,
      rows_at(densities, step),
      pixels,
      ends,
      result,
    )
  }

  rims.find_dots(rows_at(densities, step), pixels, edit ends)
}

inline fn lift(
  edit lines: DarkLines,
  step: Size,
  densities: [Pair<Density>; depth],
  edit ends: Ends,
  edit pixels: [Colours; 2],
) {
  require step >= warm_up
  claim every descent: Descent {
    if descent.has_lines(old lines, step)
        and descent.has_densities(densities, step + 1)
        and descent.place.has_composed(old pixels, descent.row(step) - halo) {
      descent.has_lines(lines, step + 1)
        and descent.place.has_directed(pixels, descent.row(step) - halo)
    }
  }

  if not find_dots(step, densities, pixels, edit ends) { return }
  add_lines(edit lines, step, densities)
  rims.lift(ends, lines.rows, edit pixels)
  prove every descent: Descent {
    if descent.has_lines(lines, step + 1)
        and descent.has_densities(densities, step + 1)
        and descent.place.has_composed(old pixels, descent.row(step) - halo) {
      descent.place.has_directed(pixels, descent.row(step) - halo)
    }
  } by {
    y = descent.row(step) - halo
    stages.lift(descent.place, y, ends, lines.rows, step - 2, old pixels, pixels)
  }
}

// Catches up with a step, whose lines are those in the row of tiles below the one that it finishes.
inline fn add_lines(edit lines: DarkLines, step: Size, densities: [Pair<Density>; depth]) {
  require step >= warm_up
  claim lines.steps == step + 1
  claim every descent: Descent {
    if descent.has_lines(old lines, step) and descent.has_densities(densities, step + 1) {
      descent.has_lines(lines, step + 1)
    }
  }

  for due in max(lines.steps, step - 2)..step + 1 {
    invariant every descent: Descent {
      if descent.has_lines(old lines, step) and descent.has_densities(densities, step + 1) {
        every done in step - 2..due {
          descent.place.has_lines(lines.rows[done % 3], descent.row(done - 3))
        }
      }
    }

    (above, here) = (densities[(due - 4) % depth], densities[(due - 3) % depth])
    below = densities[(due - 2) % depth]
    dark_lines.find_lines(above, here, below, edit lines.rows[due % 3])
    prove every descent: Descent {
      if descent.has_densities(densities, step + 1) {
        descent.place.has_lines(lines.rows[due % 3], descent.row(due - 3))
      }
    } by {
      stages.find_lines(
        descent.place,
        descent.row(due - 3),
        above,
        here,
        below,
        lines.rows[due % 3],
      )
    }
  }

  lines.steps = step + 1
}
