// The stages that both methods share. Rows of readings are repaired, balanced and cut into strips.
//
// The later stages treat left like right and up like down. So the mosaic is mirrored about the
// picture's borders here, and that gives each of them the mirrored borders of its own input.
import ./balance
import ./raw
import ./repair
import ./rolling { Rows, mirror }
import ./sensor { Light, Reading }
import ./strip { Row, halo }

// The later stages finish this many rows of one strip before they go on to the next.
pub const batch = 8

// The rows of a batch, one above them, and the halo below.
const depth = 1 + batch + halo

// `repaired` is the latest row, with a halo on both sides. `lights` has the latest `depth` rows,
// each as a run of strips, and those before `first` are never made.
pub type Mosaic {
  pub readonly header: raw.Header,
  pub readonly strips: Size,
  readings: Rows,
  repaired: List<Reading>,
  lights: List<Row<Light>>,
  first: Size = 0,
  added: Size = 0,
}

pub fn Mosaic.new(header: raw.Header) -> Mosaic {
  strips = header.frame.width.ceil_div(strip.width)
  Mosaic {
    header,
    strips,
    readings: Rows(header.frame),
    repaired: List.filled(strips * strip.width + 2 * halo, Reading(0)),
    lights: List.filled(depth * strips, strip.filled(Light(0))),
  }
}

// Starts again, with the first row that's needed to finish the rows from `top` on.
pub fn Mosaic.start_at(edit self, top: Size) {
  // Rows are finished in pairs. If the last is alone, its partner mirrors the one above it.
  @first = max(min(top, @header.frame.height - 2) - halo, 0)
  @added = @first
  @readings.start_at(@first)
}

// Makes all that's needed to finish the rows before `end`. `read` has to write the readings of the
// row whose number it's given, and is asked for rows in order.
pub fn Mosaic.prepare<E>(edit self, end: Int, read: fn(Size, edit [Reading]) fails E) fails E {
  // The halo above the picture mirrors the rows below the first.
  needed = min(max(end + halo, halo + 1), @header.frame.height)
  while @added < needed {
    while not @readings.is_ready(@added) {
      y = @readings.added
      @readings.add((edit out) => read(y, edit out))
    }

    @add_row()
  }
}

fn Mosaic.add_row(edit self) {
  (calibration, width) = (@header.calibration, @header.frame.width)
  repair.repair_row(calibration, @readings.window(@added), edit @repaired[halo..halo + width])
  for step in 0..halo {
    for x in [-1 - step, width + step] { @repaired[halo + x] = @repaired[halo + mirror(x, width)] }
  }

  balance.balance_row(calibration, @added, @repaired, edit @lights.chunk(@added % depth, @strips))
  @added += 1
}

// Row `y` of one strip, which may be above or below the picture.
pub fn Mosaic.row(self, strip_number: Size, y: Int) -> read Row<Light> {
  source = mirror(y, @header.frame.height)
  if not (max(@added - depth, @first) <= source < @added) { panic("the row isn't in its buffer") }
  @lights[source % depth * @strips + strip_number]
}
