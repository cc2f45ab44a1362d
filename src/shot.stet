// The picture that a whole shot has to give, with src/model.stet's steps taken at every position.
// None of this is built, and it knows nothing of strips, buffers or the order of the work.
import ./model { Neighbours, Opposites, colour_of }
import ./sensor { Calibration, Frame, Light, Reading }

pub spec data Shot { frame: Frame, calibration: Calibration, rows: List<List<Reading>> }

pub spec fn Shot.reading(self, x: Int, y: Int) -> Reading {
  opaque
  if 0 <= y < @rows.size and 0 <= x < @rows[y].size { @rows[y][x] } else { 0 }
}

// The next position of the same colour, or the one on the other side if that's outside the picture.
pub spec fn next_of_colour(at: Int, step: Int, size: Int) -> Int {
  if 0 <= at + step < size { at + step } else if 0 <= at - step < size { at - step } else { at }
}

pub spec fn Shot.neighbours(self, x: Int, y: Int) -> Neighbours {
  (left, right) = (next_of_colour(x, -2, @frame.width), next_of_colour(x, 2, @frame.width))
  (up, down) = (next_of_colour(y, -2, @frame.height), next_of_colour(y, 2, @frame.height))
  Neighbours {
    across: Opposites { a: @reading(left, y), b: @reading(right, y) },
    down: Opposites { a: @reading(x, up), b: @reading(x, down) },
    falling: Opposites { a: @reading(left, up), b: @reading(right, down) },
    rising: Opposites { a: @reading(left, down), b: @reading(right, up) },
  }
}

pub spec fn Shot.repaired(self, x: Int, y: Int) -> Int {
  opaque
  model.repaired(@calibration, @reading(x, y), @neighbours(x, y))
}

// Beyond its borders, a picture is reflected about its outermost pixels, as often as it takes.
pub spec fn mirrored(at: Int, size: Int) -> Int {
  opaque

  require size >= 2
  claim 0 <= result < size and (result - at) % 2 == 0
  claim if 0 <= at < size { result == at }

  period = 2 * (size - 1)
  min(at.floor_mod(period), period - at.floor_mod(period))
}

pub spec fn Shot.light(self, x: Int, y: Int) -> Light {
  opaque
  reading = @repaired(mirrored(x, @frame.width), mirrored(y, @frame.height))
  i16(model.balanced(@calibration, colour_of(x, y), reading))
}
