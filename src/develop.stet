// The pipeline, which takes a sensor's readings a row at a time, and gives finished rows as soon as
// it has seen enough of the rows below them.
import ./balance
import ./bilinear
import ./directed
import ./ppm
import ./raw
import ./repair
import ./rolling { Rows }
import ./sensor { ColourRow, Light, Reading }
import ./tone

pub type Method = homogeneity | bilinear

pub type Developer {
  header: raw.Header,
  toner: tone.Toner,
  readings: Rows<Reading>,
  repaired: List<Reading>,
  mosaic: Rows<Light>,
  demosaic: directed.Demosaic?,  // Bilinear interpolation keeps no rows of its own.
  colours: ColourRow,
  pixels: List<u8>,
  finished: Size = 0,
}

pub fn Developer.new(header: raw.Header, method: Method, curve: tone.Curve) -> Developer {
  frame = header.frame
  Developer {
    header,
    toner: tone.Toner { curve, scale: if method == :bilinear { :light } else { :density } },
    readings: Rows.new<Reading>(frame, 2 * repair.reach + 1, 0, border: :tiles),
    repaired: List.filled(frame.width, Reading(0)),
    mosaic: Rows.new<Light>(frame, 3, 0),
    demosaic: match method {
      :homogeneity => directed.Demosaic(frame)
      :bilinear => none
    },
    colours: ColourRow(frame.width),
    pixels: List.filled(ppm.row_size(frame.width), u8(0)),
  }
}

// Passes `emit` any rows that this one lets it finish. The last row finishes all that are left.
pub fn Developer.add_row<E>(edit self, readings: [Reading], emit: fn([u8]) fails E) fails E {
  @readings.add((edit out) => out.copy_from(readings))
  loop {
    @advance_mosaic()
    if @advance_colours() {
      @toner.encode_row(@colours, edit @pixels)
      @finished += 1
      emit(@pixels)
    }

    // Each pass moves every stage on by at most a row, even at the bottom of the picture, so that
    // no stage can overwrite a row that a later one still needs.
    if @readings.added < @header.frame.height or @finished == @header.frame.height { return }
  }
}

fn Developer.advance_mosaic(edit self) {
  y = @mosaic.added
  if not @readings.is_ready(y, repair.reach) { return }
  calibration = @header.calibration
  repair.repair_row(calibration, @readings.window(y, repair.reach), edit @repaired)
  @mosaic.add((edit out) => balance.balance_row(calibration, y, @repaired, edit out))
}

// Returns true if the next row's colours are ready.
fn Developer.advance_colours(edit self) -> Bool {
  if edit @demosaic is some(stages) { return stages.advance(@mosaic, @finished, edit @colours) }
  if not @mosaic.is_ready(@finished, 1) { return false }
  bilinear.interpolate_row(@mosaic.window(@finished), @finished, edit @colours)
  true
}
