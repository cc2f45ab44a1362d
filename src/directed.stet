// Homogeneity-directed demosaicing of one strip, as a chain of stages over rolling rows. Each step
// takes two rows of the mosaic, and a stage trails the one before it by as many rows as it looks
// down:
//
//     stage                               rows behind the mosaic
//     differences at the photosites       2
//     each direction's whole picture      3
//     votes                               4
//     the chosen differences              5
//     each pass of the median filter      6, 7 and 8
import ./density { Density }
import ./difference { Differences, Sites }
import ./homogeneity { Judge, Vote }
import ./median
import ./sensor { Level }
import ./strip { Colours, Pair, halo }

const median_passes = 3

// The steps that it takes to fill the buffers, with the halo above a row and the halo below it.
pub const warm_up = halo

// A row of densities is kept until its differences have been through every stage.
const depth = halo / 2 + 1

// The rows that the stages keep from one step to the next. `sites` has three steps' rows for both
// directions, and each of `filters` has the last input to a pass of the filter.
pub type Demosaic {
  densities: [Pair<Density>; depth],
  sites: [[Sites; 2]; 3],
  judge: Judge,
  votes: Pair<Vote>,
  filters: [Differences; median_passes],
}

pub fn Demosaic.new() -> Demosaic {
  Demosaic {
    densities: [[strip.filled(Density(0)); 2]; depth],
    sites: [Differences().red; 3],
    judge: Judge(),
    votes: [strip.filled(Vote(0)); 2],
    filters: [Differences(); median_passes],
  }
}

// The rows that only last for a step, which all strips share.
pub type Scratch { votes: Pair<Vote>, passes: [Differences; 2], pub colours: [Colours; 2] }

pub fn Scratch.new() -> Scratch {
  Scratch {
    votes: [strip.filled(Vote(0)); 2],
    passes: [Differences(); 2],
    colours: [[strip.filled(Level(0)); 3]; 2],
  }
}

// Takes the next two rows of the mosaic, of which the first is even. Once `step` has reached
// `warm_up`, `scratch.colours` gets the densities of the two rows that are a halo above them.
pub fn Demosaic.advance(
  edit self,
  step: Size,
  upper: strip.Row<Level>,
  lower: strip.Row<Level>,
  has_wide_vectors: Bool,
  edit scratch: Scratch,
) {
  density.convert(upper, has_wide_vectors, edit @densities[step % depth][0])
  density.convert(lower, has_wide_vectors, edit @densities[step % depth][1])

  // Each stage starts a step after the one before it, when it has rows above as well as below.
  if step < 2 { return }

  (above, here) = (@densities[(step - 2) % depth], @densities[(step - 1) % depth])
  difference.find_sites(above, here, @densities[step % depth], edit @sites[step % 3])
  if step < 3 { return }

  (upper_sites, lower_sites) = (@sites[(step - 1) % 3], @sites[step % 3])
  @judge.add_red_row(above[1], upper_sites, lower_sites, edit scratch.votes[0])
  @judge.add_blue_row(here[0], upper_sites, lower_sites, edit scratch.votes[1])
  if step < 5 {
    @votes = scratch.votes
    return
  }

  homogeneity.choose(
    edit @votes,
    scratch.votes,
    @sites[(step - 2) % 3],
    @sites[(step - 1) % 3],
    edit scratch.passes[0],
  )
  for pass in 0..median_passes {
    if step < 6 + pass {
      @filters[pass] = scratch.passes[pass % 2]
      return
    }

    scratch.passes.edit_two(pass % 2, 1 - pass % 2, (edit fresh, edit out) => {
      median.filter(edit @filters[pass].red, fresh.red, edit out.red)
      median.filter(edit @filters[pass].blue, fresh.blue, edit out.blue)
    })
  }

  scratch.passes[median_passes % 2].compose(
    @densities[(step - halo / 2) % depth],
    edit scratch.colours,
  )
}
