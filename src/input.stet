// Reads files a row at a time. A file's last row is only given out once nothing is known to follow
// it, so a file that's refused never yields a complete picture, even down a pipe.
import io
import system
import ./ppm
import ./raw
import ./sensor { Frame, Reading }

// A file that can be read, but can't be used.
pub data Refused { name: Text, reason: Text }

Refused is Shown {
  fn text(self) -> LogLine { "{@name} is refused: {system.unquoted_line(@reason)}" }
}

fn refusal(reader: io.Reader, reason: Str) -> Refused { Refused { name: reader.name, reason } }

pub type RawFile { reader: io.Reader, decoder: raw.Decoder }

// Reads standard input if there's no path.
pub fn RawFile.open(path: Path?) -> RawFile {
  var reader = io.reader_or_stdin(path)
  _ = reader.fill(raw.header_size)
  decoder = raw.Decoder.start(reader.buffered()) catch e { fail refusal(reader, e.message) }
  reader.skip(raw.header_size)
  RawFile { reader, decoder }
}

pub fn RawFile.header(self) -> raw.Header { @decoder.header }

pub fn RawFile.each_row<E>(edit self, visit: fn([Reading]) fails E) {
  frame = @decoder.header.frame
  size = raw.row_size(frame.width)
  var readings: List<Reading> = List.filled(frame.width, 0)
  for y in 0..frame.height {
    _ = @reader.fill(size)
    @decoder.read_row(@reader.buffered(), edit readings) catch e {
      fail refusal(@reader, e.message)
    }

    @reader.skip(size)
    if y == frame.height - 1 and @reader.fill(1) > 0 {
      fail refusal(@reader, raw.Damage.trailing_bytes.message)
    }

    visit(readings)
  }
}

pub type PictureFile {
  reader: io.Reader,
  pub readonly frame: Frame,
  pub readonly rows_read: Size = 0,
}

// Reads standard input if there's no path.
pub fn PictureFile.open(path: Path?) -> PictureFile {
  var reader = io.reader_or_stdin(path)
  frame = ppm.read_header(() => next_byte(edit reader)) catch ppm.Damage(damage) {
    fail refusal(reader, damage.message)
  }

  PictureFile { reader, frame }
}

pub fn PictureFile.refusal(self, reason: Str) -> Refused { refusal(@reader, reason) }

fn next_byte(edit reader: io.Reader) -> u8? {
  if reader.fill(1) == 0 { return none }
  byte = reader.buffered()[0]
  reader.skip(1)
  byte
}

pub fn PictureFile.next_row(edit self) -> List<u8> {
  require @rows_read < @frame.height

  size = ppm.row_size(@frame.width)
  if @reader.fill(size) < size { fail @refusal(ppm.Damage.truncated.message) }
  pixels = copy @reader.buffered()[..size]
  @reader.skip(size)
  @rows_read += 1
  if @rows_read == @frame.height and @reader.fill(1) > 0 {
    fail @refusal(ppm.Damage.trailing_bytes.message)
  }

  pixels
}
