// The stages that both methods share. Rows of readings are repaired, balanced and cut into strips.
//
// The later stages treat left like right and up like down. So the mosaic is mirrored about the
// picture's borders here, and that gives each of them the mirrored borders of its own input.
import ./balance
import ./correction { Correction }
import ./highlights { Raiser }
import ./model
import ./place { Place }
import ./raw
import ./repaired { RepairedRows }
import ./rolling { mirror }
import ./sensor { Light, Reading }
import ./shot { Shot, mirrored }
import ./strip { Row, halo }

// The later stages finish this many rows of one strip before they go on to the next.
pub const batch = 8

// The rows of a batch, one above them, and the halo below.
const depth = 1 + batch + halo

// `lights` has the rows from `first` up to `added`, each as a run of strips. There's only a
// `raiser` if a full photosite can fall short of white.
pub type Mosaic {
  pub readonly header: raw.Header,
  pub readonly correction: Correction,
  pub readonly strips: Size,
  readings: RepairedRows,
  raiser: Raiser?,
  lights: [List<Row<Light>>; depth],
  first: Size = 0,
  added: Size = 0,
}
  claim @readings.header == @header and @strips == @header.frame.width.ceil_div(strip.width)
  claim @raiser is not none or model.dims_none(@header.calibration, @correction)
  claim @added - depth <= @first <= @added
  claim every slot in @lights { slot.size == @strips }
  claim every shot: Shot {
    if @was_given(shot) {
      every y in @first..@added { has_row(@lights[y % depth], shot, y) }
    }
  }

// The header, the correction and each row so far were the shot's.
pub spec fn Mosaic.was_given(self, shot: Shot) -> Bool {
  shot.correction == @correction and @readings.were_given(shot)
}

spec fn has_row(strips: [Row<Light>], shot: Shot, y: Int) -> Bool {
  every number, row in strips { Place { shot, number }.has_lights(row, y) }
}

pub fn Mosaic.new(header: raw.Header, correction: Correction) -> Mosaic {
  claim result.header == header and result.correction == correction

  strips = header.frame.width.ceil_div(strip.width)
  Mosaic {
    header,
    correction,
    strips,
    readings: RepairedRows(header),
    raiser: if balance.dims_any(header.calibration, correction) {
      Raiser(header.frame.width)
    } else {
      none
    },
    lights: [List.filled(strips, strip.filled(Light(0))); depth],
  }
}

// How many repaired rows a row of light needs on each side of its own.
fn Mosaic.reach(self) -> Size {
  if @raiser is none { 0 } else { 1 }
}

// Starts again, with the first row that's needed to finish the rows from `top` on.
pub fn Mosaic.start_at(edit self, top: Size) {
  // Rows are finished in pairs. If the last is alone, its partner mirrors the one above it.
  @first = max(min(top, @header.frame.height - 2) - halo, 0)
  @added = @first
  @readings.start_at(max(@first - @reach(), 0))
}

// Makes all that's needed to finish the rows before `end`. `read` has to write the readings of the
// row whose number it's given, and is asked for rows in order.
pub fn Mosaic.prepare<E>(edit self, end: Int, read: fn(Size, edit [Reading]) fails E) fails E {
  claim every shot: Shot {
    if @was_given(shot) { (old self).was_given(shot) }
  }

  // The halo above the picture mirrors the rows below the first.
  needed = min(max(end + halo, halo + 1), @header.frame.height)
  while @added < needed {
    @readings.prepare(@added + 1 + @reach(), read)
    @add_row()
  }
}

fn Mosaic.add_row(edit self) {
  claim never allocates
  claim @readings == old @readings

  y = @added
  if edit @raiser is some(raiser) {
    raiser.raise(@readings, @correction, y)
    strip.deal_all(raiser.raised, edit @lights[y % depth])
    prove every shot: Shot {
      if @readings.were_given(shot) and shot.correction == @correction {
        has_row(@lights[y % depth], shot, y)
      }
    } by {
      dealt_row_is_light(@lights[y % depth], raiser.raised, shot, y)
    }
  } else {
    readings = @readings.row(y)
    balance.balance_row(@header.calibration, @correction, y, readings, edit @lights[y % depth])
    prove every shot: Shot {
      if @was_given(shot) { has_row(@lights[y % depth], shot, y) }
    } by {
      balanced_row_is_light(@lights[y % depth], readings, shot, y)
    }
  }

  @first = max(@first, y + 1 - depth)
  @added += 1
}

proof fn dealt_row_is_light(strips: [Row<Light>], lights: [Light], shot: Shot, y: Int) {
  require lights.size >= shot.frame.width + 2 * halo
  require every at in 0..shot.frame.width + 2 * halo { lights[at] == shot.light(at - halo, y) }
  require strip.are_dealt(strips, lights)
  claim has_row(strips, shot, y)
}

// If no colour is dimmed, a full photosite is already white, so raising it would change nothing.
proof fn balanced_row_is_light(strips: [Row<Light>], readings: [Reading], shot: Shot, y: Int) {
  require repaired.has_row(readings, shot, mirrored(y, shot.frame.height))
  require model.dims_none(shot.calibration, shot.correction)
  require every number, row in strips {
    balance.is_balanced(row, shot.calibration, shot.correction, y, readings, number, strip.phases)
  }

  claim has_row(strips, shot, y)
}

// Row `y` of one strip, which may be above or below the picture.
pub fn Mosaic.row(self, strip_number: Size, y: Int) -> read Row<Light> {
  claim every shot: Shot {
    if @was_given(shot) { Place { shot, number: strip_number }.has_lights(result, y) }
  }

  source = mirror(y, @header.frame.height)
  if not (@first <= source < @added) { panic("the row isn't in its buffer") }
  prove every shot: Shot {
    if shot.frame == @header.frame {
      every x: Int { shot.light(x, source) == shot.light(x, y) }
    }
  }

  @lights[source % depth][strip_number]
}
