// The pipeline, which takes a sensor's readings a row at a time, and gives finished rows as soon as
// it has seen enough of the rows below them.
import ./balance
import ./bilinear
import ./ppm
import ./raw
import ./rolling { Rows }
import ./sensor { ColourRow, Light, Reading }
import ./tone

pub type Developer {
  header: raw.Header,
  codes: tone.Table,
  mosaic: Rows<Light>,
  colours: ColourRow,
  pixels: List<u8>,
  finished: Size = 0,
}

pub fn Developer.new(header: raw.Header, curve: tone.Curve) -> Developer {
  frame = header.frame
  Developer {
    header,
    codes: curve.table(),
    mosaic: Rows.new<Light>(frame, 3, 0),
    colours: ColourRow(frame.width),
    pixels: List.filled(ppm.row_size(frame.width), u8(0)),
  }
}

// Passes `emit` any rows that this one lets it finish. The last row finishes all that are left.
pub fn Developer.add_row<E>(edit self, readings: [Reading], emit: fn([u8]) fails E) fails E {
  y = @mosaic.added
  calibration = @header.calibration
  @mosaic.add((edit out) => balance.balance_row(calibration, y, readings, edit out))

  while @mosaic.is_ready(@finished, 1) {
    bilinear.interpolate_row(@mosaic.window(@finished), @finished, edit @colours)
    tone.encode_row(@codes, @colours, edit @pixels)
    @finished += 1
    emit(@pixels)
  }
}
