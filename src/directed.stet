// Homogeneity-directed demosaicing, as a chain of stages over rolling rows. A stage trails the one
// before it by as many rows as it looks down:
//
//     stage                               rows behind the mosaic
//     differences at the photosites       2
//     each direction's whole picture      3
//     votes                               4
//     the chosen differences              5
//     each pass of the median filter      6, 7 and 8
//
// A buffer keeps the rows from the newest that's written to the oldest that's still read.
import ./density { Density }
import ./difference { Difference, Differences }
import ./homogeneity { View, Vote }
import ./median
import ./rolling { Rows }
import ./sensor { Colour, ColourRow, Frame, Light }

const median_passes = 3

// How far the finished rows trail the mosaic.
const lag = 5 + median_passes

type Direction = horizontal | vertical

// The picture that one direction gives. `planes` keeps the latest rows of `colours`.
type Candidate {
  direction: Direction,
  sites: Rows<Difference>,
  differences: Differences,
  colours: ColourRow,
  planes: [Rows<Density>; 3],
}

fn Candidate.new(frame: Frame, direction: Direction) -> Candidate {
  plane = Rows.new<Density>(frame, 3, 0)
  Candidate {
    direction,
    sites: Rows.new<Difference>(frame, 3, 0),
    differences: Differences(frame, 3),
    colours: ColourRow(frame.width),
    planes: [plane, plane, plane],
  }
}

fn Candidate.advance_sites(edit self, mosaic: Rows<Density>) {
  y = @sites.added
  if not mosaic.is_ready(y, 2) { return }
  match @direction {
    :horizontal => @sites.add((edit out) => difference.horizontal_row(mosaic.window(y), edit out))
    :vertical => @sites.add(
      (edit out) => difference.vertical_row(mosaic.window(y), mosaic.window(y, 2), edit out)
    )
  }
}

fn Candidate.advance_picture(edit self, mosaic: Rows<Density>) {
  y = @differences.red.added
  if not @sites.is_ready(y, 1) { return }
  @differences.red.add((edit out) => difference.spread_row(@sites.window(y), y, :red, edit out))
  @differences.blue.add((edit out) => difference.spread_row(@sites.window(y), y, :blue, edit out))
  @differences.compose(mosaic, y, edit @colours)
  for colour in Colour.all {
    @planes[Int(colour)].add((edit out) => out.copy_from(@colours.plane(colour)))
  }
}

fn Candidate.view(self, y: Size) -> View {
  View { red: @planes[0].window(y), green: @planes[1].window(y), blue: @planes[2].window(y) }
}

pub type Demosaic {
  mosaic: Rows<Density>,
  horizontal: Candidate,
  vertical: Candidate,
  votes: Rows<Vote>,
  chosen: Differences,
  filtered: [Differences; median_passes],
}

pub fn Demosaic.new(frame: Frame) -> Demosaic {
  Demosaic {
    mosaic: Rows.new<Density>(frame, lag + 1, 0),
    horizontal: Candidate(frame, :horizontal),
    vertical: Candidate(frame, :vertical),
    votes: Rows.new<Vote>(frame, 3, 0),
    chosen: Differences(frame, 3),
    filtered: [Differences(frame, 3); median_passes],
  }
}

// Moves each stage on by a row if it can. Returns true if that finished row `y`, whose densities
// are in `out`.
pub fn Demosaic.advance(edit self, lights: Rows<Light>, y: Size, edit out: ColourRow) -> Bool {
  @advance_mosaic(lights)
  @horizontal.advance_sites(@mosaic)
  @vertical.advance_sites(@mosaic)
  @horizontal.advance_picture(@mosaic)
  @vertical.advance_picture(@mosaic)
  @advance_votes()
  @advance_choice()
  advance_median(@chosen, edit @filtered[0])
  for pass in 1..median_passes { advance_median(@filtered[pass - 1], edit @filtered[pass]) }

  last = @filtered[median_passes - 1]
  if not last.red.is_ready(y) { return false }
  last.compose(@mosaic, y, edit out)
  true
}

fn Demosaic.advance_mosaic(edit self, lights: Rows<Light>) {
  y = @mosaic.added
  if lights.is_ready(y) {
    @mosaic.add((edit out) => density.convert_row(lights.row(y), edit out))
  }
}

fn Demosaic.advance_votes(edit self) {
  y = @votes.added
  if not @horizontal.planes[0].is_ready(y, 1) { return }
  @votes.add((edit out) => homogeneity.vote_row(@horizontal.view(y), @vertical.view(y), edit out))
}

fn Demosaic.advance_choice(edit self) {
  y = @chosen.red.added
  if not @votes.is_ready(y, 1) { return }
  votes = @votes.window(y)
  across = @horizontal.differences
  down = @vertical.differences
  @chosen.red.add(
    (edit out) => homogeneity.choose_row(votes, across.red.row(y), down.red.row(y), edit out)
  )
  @chosen.blue.add(
    (edit out) => homogeneity.choose_row(votes, across.blue.row(y), down.blue.row(y), edit out)
  )
}

fn advance_median(source: Differences, edit filtered: Differences) {
  y = filtered.red.added
  if not source.red.is_ready(y, 1) { return }
  filtered.red.add((edit out) => median.filter_row(source.red.window(y), edit out))
  filtered.blue.add((edit out) => median.filter_row(source.blue.window(y), edit out))
}
