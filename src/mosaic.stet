// The stages that both methods share. Rows of readings are repaired, balanced and cut into strips.
//
// The later stages treat left like right and up like down. So the mosaic is mirrored about the
// picture's borders here, and that gives each of them the mirrored borders of its own input.
import ./balance
import ./correction { Correction }
import ./place { Place }
import ./raw
import ./repair
import ./rolling { Rows, mirror }
import ./sensor { Light, Reading, Width }
import ./shot { Shot, mirrored }
import ./strip { Row, halo }

// The later stages finish this many rows of one strip before they go on to the next.
pub const batch = 8

// The rows of a batch, one above them, and the halo below.
const depth = 1 + batch + halo

// `repaired` is the latest row, with a halo on both sides. `lights` has the rows from `first` up to
// `added`, each as a run of strips.
pub type Mosaic {
  pub readonly header: raw.Header,
  pub readonly correction: Correction,
  pub readonly strips: Size,
  readings: Rows,
  repaired: List<Reading>,
  lights: [List<Row<Light>>; depth],
  first: Size = 0,
  added: Size = 0,
}
  claim @readings.frame == @header.frame and @strips == @header.frame.width.ceil_div(strip.width)
  claim @added - depth <= @first <= @added
  claim every slot in @lights { slot.size == @strips }
  claim every shot: Shot {
    if @was_given(shot) {
      every y in @first..@added { has_row(@lights[y % depth], shot, y) }
    }
  }

// The header, the correction and each row so far were the shot's.
pub spec fn Mosaic.was_given(self, shot: Shot) -> Bool {
  shot.calibration == @header.calibration
    and shot.correction == @correction
    and @readings.were_given(shot)
}

spec fn has_row(strips: [Row<Light>], shot: Shot, y: Int) -> Bool {
  every number, row in strips { Place { shot, number }.has_lights(row, y) }
}

pub fn Mosaic.new(header: raw.Header, correction: Correction) -> Mosaic {
  claim result.header == header and result.correction == correction

  strips = header.frame.width.ceil_div(strip.width)
  Mosaic {
    header,
    correction,
    strips,
    readings: Rows(header.frame),
    repaired: List.filled(strips * strip.width + 2 * halo, Reading(0)),
    lights: [List.filled(strips, strip.filled(Light(0))); depth],
  }
}

// Starts again, with the first row that's needed to finish the rows from `top` on.
pub fn Mosaic.start_at(edit self, top: Size) {
  // Rows are finished in pairs. If the last is alone, its partner mirrors the one above it.
  @first = max(min(top, @header.frame.height - 2) - halo, 0)
  @added = @first
  @readings.start_at(@first)
}

// Makes all that's needed to finish the rows before `end`. `read` has to write the readings of the
// row whose number it's given, and is asked for rows in order.
pub fn Mosaic.prepare<E>(edit self, end: Int, read: fn(Size, edit [Reading]) fails E) fails E {
  claim every shot: Shot {
    if @was_given(shot) { (old self).was_given(shot) }
  }

  // The halo above the picture mirrors the rows below the first.
  needed = min(max(end + halo, halo + 1), @header.frame.height)
  while @added < needed {
    while not @readings.is_ready(@added) { @readings.add(read) }

    @add_row()
  }
}

fn Mosaic.add_row(edit self) {
  claim never allocates
  claim @readings == old @readings

  (calibration, width, y) = (@header.calibration, @header.frame.width, @added)
  repair.repair_row(calibration, @readings, y, edit @repaired[halo..halo + width])
  add_halos(edit @repaired, width)
  balance.balance_row(calibration, @correction, y, @repaired, edit @lights[y % depth])
  prove every shot: Shot {
    if @was_given(shot) { has_row(@lights[y % depth], shot, y) }
  } by {
    balanced_row_is_light(@lights[y % depth], @repaired, shot, y)
  }

  @first = max(@first, y + 1 - depth)
  @added += 1
}

proof fn balanced_row_is_light(strips: [Row<Light>], repaired: [Reading], shot: Shot, y: Int) {
  width = shot.frame.width

  require 0 <= y < shot.frame.height, repaired.size >= width + 2 * halo
  require every at in 0..width + 2 * halo {
    repaired[at] == shot.repaired(mirrored(at - halo, width), y)
  }

  require every number, row in strips {
    balance.is_balanced(row, shot.calibration, shot.correction, y, repaired, number, strip.phases)
  }

  claim has_row(strips, shot, y)
}

fn add_halos(edit row: [Reading], width: Width) {
  require row.size >= width + 2 * halo
  claim every at in 0..width + 2 * halo { row[at] == (old row)[halo + mirrored(at - halo, width)] }

  for step in 0..halo {
    invariant every at in halo - step..halo + width + step {
      row[at] == (old row)[halo + mirrored(at - halo, width)]
    }

    row[halo - 1 - step] = row[halo + mirror(-1 - step, width)]
    row[halo + width + step] = row[halo + mirror(width + step, width)]
  }
}

// Row `y` of one strip, which may be above or below the picture.
pub fn Mosaic.row(self, strip_number: Size, y: Int) -> read Row<Light> {
  claim every shot: Shot {
    if @was_given(shot) { Place { shot, number: strip_number }.has_lights(result, y) }
  }

  source = mirror(y, @header.frame.height)
  if not (@first <= source < @added) { panic("the row isn't in its buffer") }
  prove every shot: Shot {
    if shot.frame == @header.frame {
      every x: Int { shot.light(x, source) == shot.light(x, y) }
    }
  }

  @lights[source % depth][strip_number]
}
