// The rolling buffer of readings that repair looks at, and the picture's borders.
import ./sensor { Frame, Height, Reading, Width }

// The nearest photosites of the same colour are this far away.
pub const reach = 2

// A row starts this far into its slot, which keeps its vectors aligned.
const margin = 32

const depth = 2 * reach + 1

pub type Offset = Int where -reach <= it <= reach

// Returns the position that stands in for `at`, in a row or a column of `size` pixels that's
// reflected about its outermost pixels, as often as it takes:  2 1 | 0 1 2 3 | 2 1 0 1
pub fn mirror(at: Int, size: Height) -> Size {
  claim result < size
  claim if 0 <= at < size { result == at }

  // A border never puts a photosite of the wrong colour in the mosaic.
  claim (result - at) % 2 == 0

  if 0 <= at < size { return at }
  period = 2 * (size - 1)
  phase = at.floor_mod(period)
  min(phase, period - phase)
}

// Like `mirror`, but about the outermost tile of the mosaic:  2 3 | 0 1 2 3. That's for repair,
// where pixel 1 mustn't be its own neighbour of the same colour.
fn reflect(at: Int, size: Size) -> Size {
  require size >= 2, -reach <= at < size + reach
  claim result < size
  claim if 0 <= at < size { result == at }
  claim (result - at) % 2 == 0

  if 0 <= at < size { return at }
  reflected = if at < 0 { at + 4 } else { at - 4 }

  // In a picture that's under four pixels across, there may be only one of this colour.
  if 0 <= reflected < size { reflected } else { at.floor_mod(2) }
}

// The latest few rows of readings, each with a border on both sides. Those before `first` are
// skipped.
pub type Rows {
  frame: Frame,
  slots: [List<Reading>; depth],
  first: Size = 0,
  pub readonly added: Size = 0,
}

pub fn Rows.new(frame: Frame) -> Rows {
  slot = List.filled(margin + frame.width + reach, Reading(0))
  Rows { frame, slots: [slot; depth] }
}

// Starts again, with the first row that row `y`'s window needs.
pub fn Rows.start_at(edit self, y: Size) {
  @first = max(y - reach, 0)
  @added = @first
}

// Adds the row that `fill` writes, in place of the oldest.
pub fn Rows.add<E>(edit self, fill: fn(edit [Reading]) fails E) fails E {
  require @added < @frame.height

  width = @frame.width
  edit row = @slots[@added % depth]
  fill(edit row[margin..margin + width])
  for step in 0..reach {
    for x in [-1 - step, width + step] { row[margin + x] = row[margin + reflect(x, width)] }
  }

  @added += 1
}

// Whether there's all that row `y`'s window needs.
pub fn Rows.is_ready(self, y: Size) -> Bool { @added >= min(y + reach + 1, @frame.height) }

// Row `y`, with the nearest rows of the same colours above and below it.
pub fn Rows.window(self, y: Size) -> Window {
  Window {
    width: @frame.width,
    upper: @with_borders(y - reach),
    middle: @with_borders(y),
    lower: @with_borders(y + reach),
  }
}

fn Rows.with_borders(self, y: Int) -> [Reading] {
  source = reflect(y, @frame.height)
  if not (max(@added - depth, @first) <= source < @added) { panic("the row isn't in its buffer") }
  @slots[source % depth]
}

// Three rows, which can be read a little to the left or right of any pixel with no test for edges.
pub type Window { pub readonly width: Width, upper: [Reading], middle: [Reading], lower: [Reading] }
  where middle.size == margin + width + reach, upper.size == middle.size, lower.size == middle.size

pub inline fn Window.above(self, x: Size, offset: Offset = 0) -> Reading {
  require x < @width

  @upper[margin + x + offset]
}

pub inline fn Window.here(self, x: Size, offset: Offset = 0) -> Reading {
  require x < @width

  @middle[margin + x + offset]
}

pub inline fn Window.below(self, x: Size, offset: Offset = 0) -> Reading {
  require x < @width

  @lower[margin + x + offset]
}
