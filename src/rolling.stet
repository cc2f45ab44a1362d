// The rolling buffer of readings that repair looks at, and the picture's borders.
import ./model { Neighbours, Opposites }
import ./sensor { Frame, Height, Reading, Width }
import ./shot { Shot, mirrored, next_of_colour }

// The nearest photosites of the same colour are this far away.
pub const reach = 2

// A row starts this far into its slot, which keeps its vectors aligned.
const margin = 32

const depth = 2 * reach + 1

pub type Offset = Int where -reach <= it <= reach

// Returns the position that stands in for `at`, in a row or a column of `size` pixels that's
// reflected about its outermost pixels, as often as it takes:  2 1 | 0 1 2 3 | 2 1 0 1
pub fn mirror(at: Int, size: Height) -> Size {
  claim result == mirrored(at, size)
  claim result < size
  claim if 0 <= at < size { result == at }

  // A border never puts a photosite of the wrong colour in the mosaic.
  claim (result - at) % 2 == 0

  if 0 <= at < size { return at }
  period = 2 * (size - 1)
  phase = at.floor_mod(period)
  min(phase, period - phase)
}

// Returns the position that's `step` from `at`. If that's beyond a border, the one that's as far on
// the other side stands in. That's for repair, where `mirror` would make pixel 1 its own neighbour.
pub fn inward(at: Size, step: Offset, size: Height) -> Size {
  require at < size
  claim result == next_of_colour(at, step, size)
  claim result < size
  claim if 0 <= at + step < size { result == at + step }
  claim (result - at - step) % 2 == 0

  if 0 <= at + step < size { return at + step }

  // In a picture that's under four pixels across, there may be only one of this colour.
  if 0 <= at - step < size { at - step } else { at }
}

// The pixel whose reading is at a position in a row with its borders:  2 3 | 0 1 2 3 4 | 1 2
spec fn reflected(at: Int, size: Int) -> Int {
  if at < 0 {
    next_of_colour(at + 2, -2, size)
  } else if at >= size {
    next_of_colour(at - 2, 2, size)
  } else {
    at
  }
}

// A row of readings, as it was handed over.
pub spec data Given { y: Int, readings: List<Reading> }

pub spec fn Given.is_from(self, shot: Shot) -> Bool {
  opaque
  @readings.size == shot.frame.width
    and every x, reading in @readings { reading == shot.reading(x, @y) }
}

// A slot has row `y` of the shot, and `border` more readings on each side.
spec fn has_row(slot: [Reading], shot: Shot, y: Int, border: Int) -> Bool {
  width = shot.frame.width
  0 <= border <= reach
    and slot.size == margin + width + reach
    and every at in margin - border..margin + width + border {
      slot[at] == shot.reading(reflected(at - margin, width), y)
    }
}

// The rows of readings from `first` up to `added`, each with a border on both sides. `given` has
// every row that was ever added, for the proofs alone.
pub type ReadingRows {
  pub readonly frame: Frame,
  slots: [List<Reading>; depth],
  pub readonly first: Size = 0,
  pub readonly added: Size = 0,
  pub readonly given: ProofOnly<List<Given>> = proof_only([]),
}
  claim @added - depth <= @first <= @added
  claim every slot in @slots { slot.size == margin + @frame.width + reach }
  claim every shot: Shot {
    if @were_given(shot) {
      every y in @first..@added { has_row(@slots[y % depth], shot, y, reach) }
    }
  }

// Each row so far was the shot's.
pub spec fn ReadingRows.were_given(self, shot: Shot) -> Bool {
  shot.frame == @frame and every row in @given { row.is_from(shot) }
}

pub fn ReadingRows.new(frame: Frame) -> ReadingRows {
  claim result.frame == frame and result.given.is_empty()

  slot = List.filled(margin + frame.width + reach, Reading(0))
  ReadingRows { frame, slots: [slot; depth] }
}

// Starts again, with the first row that row `y`'s window needs.
pub fn ReadingRows.start_at(edit self, y: Size) {
  @first = max(y - reach, 0)
  @added = @first
}

// Asks `fill` to write the next row, in place of the oldest.
pub fn ReadingRows.add<E>(edit self, fill: fn(Size, edit [Reading]) fails E) fails E {
  require @added < @frame.height
  claim if succeeds {
    @given.size == (old @given).size + 1 and @given[@given.size - 1].y == old @added
  }

  claim every shot: Shot {
    if @were_given(shot) { (old self).were_given(shot) }
  }

  // The oldest row is lost even if `fill` fails.
  @first = max(@first, @added + 1 - depth)
  width = @frame.width
  edit row = @slots[@added % depth]
  fill(@added, edit row[margin..margin + width])
  spec latest = Given { y: @added, readings: row[margin..margin + width] }
  add_borders(edit row, width)

  @given = proof_only(@given + [latest])
  @added += 1
}

fn add_borders(edit row: [Reading], width: Width) {
  require row.size == margin + width + reach
  claim every at in margin - reach..row.size {
    row[at] == (old row)[margin + reflected(at - margin, width)]
  }

  for left in 0..reach {
    right = width - 1 - left
    row[margin + left - reach] = row[margin + inward(left, -reach, width)]
    row[margin + right + reach] = row[margin + inward(right, reach, width)]
  }
}

// Whether there's all that row `y`'s window needs.
pub fn ReadingRows.is_ready(self, y: Size) -> Bool { @added >= min(y + reach + 1, @frame.height) }

// Row `y`, with the nearest rows of the same colours above and below it.
pub fn ReadingRows.window(self, y: Size) -> Window {
  require y < @frame.height
  claim result.width == @frame.width
  claim every shot: Shot {
    if @were_given(shot) { result.shows(shot, y) }
  }

  Window {
    width: @frame.width,
    upper: @with_borders(inward(y, -reach, @frame.height)),
    middle: @with_borders(y),
    lower: @with_borders(inward(y, reach, @frame.height)),
  }
}

// It's none outside the picture.
pub fn ReadingRows.reading(self, x: Int, y: Int) -> Reading? {
  claim every shot: Shot {
    if @were_given(shot) {
      result == if shot.has(x, y) { shot.reading(x, y) } else { none }
    }
  }

  if not (0 <= x < @frame.width and 0 <= y < @frame.height) { return none }
  @with_borders(y)[margin + x]
}

fn ReadingRows.with_borders(self, y: Size) -> [Reading] {
  claim every shot: Shot {
    if @were_given(shot) { has_row(result, shot, y, reach) }
  }

  if not (@first <= y < @added) { panic("the row isn't in its buffer") }
  @slots[y % depth]
}

// Three rows, which can be read a little to the left or right of any pixel with no test for edges.
pub type Window { pub readonly width: Width, upper: [Reading], middle: [Reading], lower: [Reading] }
  where middle.size == margin + width + reach, upper.size == middle.size, lower.size == middle.size

pub fn Window.row(self) -> [Reading] { @middle[margin..margin + @width] }

pub inline fn Window.above(self, x: Size, offset: Offset = 0) -> Reading {
  require x < @width

  @upper[margin + x + offset]
}

pub inline fn Window.here(self, x: Size, offset: Offset = 0) -> Reading {
  require x < @width

  @middle[margin + x + offset]
}

pub inline fn Window.below(self, x: Size, offset: Offset = 0) -> Reading {
  require x < @width

  @lower[margin + x + offset]
}

pub spec fn Window.neighbours(self, x: Size) -> Neighbours {
  require x < @width

  Neighbours {
    across: Opposites { a: @here(x, -2), b: @here(x, 2) },
    down: Opposites { a: @above(x), b: @below(x) },
    falling: Opposites { a: @above(x, -2), b: @below(x, 2) },
    rising: Opposites { a: @below(x, -2), b: @above(x, 2) },
  }
}

pub spec fn Window.shows(self, shot: Shot, y: Int) -> Bool {
  every x in 0..@width {
    @here(x) == shot.reading(x, y) and @neighbours(x) == shot.neighbours(x, y)
  }
}
