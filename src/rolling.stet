// Rolling row buffers, which are all that a stage keeps of its output, and the picture's borders.
import ./sensor { Frame, Height, Width }

// No stage looks further than this from the pixel that it's working on.
const margin = 2

pub type Offset = Int where -margin <= it <= margin
pub type Reach = Int where 0 <= it <= margin

// What a stage sees beyond the edge of the picture:
//
//     pixels   2 1 | 0 1 2 3   a reflection about the outermost pixel
//     tiles    2 3 | 0 1 2 3   a reflection about the outermost tile of the mosaic
//
// Reflecting by pixels stays nearer, but makes pixel 1 its own neighbour of the same colour.
pub type Border = pixels | tiles

// Returns the position that stands in for `at`, in a row or a column of `size` pixels.
fn Border.reflect(self, at: Int, size: Size) -> Size {
  require size >= 2, -margin <= at < size + margin
  claim result < size
  claim if 0 <= at < size { result == at }

  // A border never puts a photosite of the wrong colour in the mosaic.
  claim (result - at) % 2 == 0

  if 0 <= at < size { return at }
  reflected = match self {
    :pixels => if at < 0 { -at } else { 2 * (size - 1) - at }
    :tiles => if at < 0 { at + 4 } else { at - 4 }
  }

  // In a picture that's under four pixels across, there may be only one of this colour.
  if 0 <= reflected < size { reflected } else { at.floor_mod(2) }
}

// Returns the position that stands in for `at`, in a row or a column of `size` pixels that's
// reflected about its outermost pixels, as often as it takes:  2 1 | 0 1 2 3 | 2 1 0 1
pub fn mirror(at: Int, size: Height) -> Size {
  claim result < size
  claim if 0 <= at < size { result == at }

  // A border never puts a photosite of the wrong colour in the mosaic.
  claim (result - at) % 2 == 0

  if 0 <= at < size { return at }
  period = 2 * (size - 1)
  phase = at.floor_mod(period)
  min(phase, period - phase)
}

// The latest few rows of one plane of a picture, each with a margin on both sides.
pub type Rows<T> { frame: Frame, border: Border, slots: List<List<T>>, pub readonly added: Size }

// `depth` is the number of rows to keep.
pub fn Rows.new<T: Plain>(
  frame: Frame,
  depth: Size,
  blank: T,
  border: Border = :pixels,
) -> Rows<T> {
  slots = List.filled(depth, List.filled(frame.width + 2 * margin, blank))
  Rows { frame, border, slots, added: 0 }
}

// Adds the row that `fill` writes, in place of the oldest.
pub fn Rows.add<T: Plain, E>(edit self, fill: fn(edit [T]) fails E) fails E {
  require @added < @frame.height

  width = @frame.width
  edit row = @slots[@added % @slots.size]
  fill(edit row[margin..margin + width])
  for step in 0..margin {
    for x in [-1 - step, width + step] { row[margin + x] = row[margin + @border.reflect(x, width)] }
  }

  @added += 1
}

// Whether a stage that looks `reach` rows up and down has all that it needs to make row `y`.
pub fn Rows.is_ready(self, y: Size, reach: Reach = 0) -> Bool {
  y < @frame.height and @added >= min(y + reach + 1, @frame.height)
}

pub fn Rows.row(self, y: Size) -> [T] { @with_margins(y)[margin..margin + @frame.width] }

// Row `y`, with the rows that are `reach` above and below it.
pub fn Rows.window(self, y: Size, reach: Reach = 1) -> Window<T> {
  Window {
    width: @frame.width,
    upper: @with_margins(y - reach),
    middle: @with_margins(y),
    lower: @with_margins(y + reach),
  }
}

fn Rows.with_margins(self, y: Int) -> [T] {
  source = @border.reflect(y, @frame.height)
  if not (@added - @slots.size <= source < @added) { panic("the row isn't in its buffer") }
  @slots[source % @slots.size]
}

// Three rows, which can be read a little to the left or right of any pixel with no test for edges.
pub type Window<T> { pub readonly width: Width, upper: [T], middle: [T], lower: [T] }
  where middle.size == width + 2 * margin, upper.size == middle.size, lower.size == middle.size

pub inline fn Window.above<T: Plain>(self, x: Size, offset: Offset = 0) -> T {
  require x < @width

  @upper[margin + x + offset]
}

pub inline fn Window.here<T: Plain>(self, x: Size, offset: Offset = 0) -> T {
  require x < @width

  @middle[margin + x + offset]
}

pub inline fn Window.below<T: Plain>(self, x: Size, offset: Offset = 0) -> T {
  require x < @width

  @lower[margin + x + offset]
}
