// Reads files a row at a time. A file's last row is only given out once nothing is known to follow
// it, so a file that's refused never yields a complete picture, even down a pipe.
import io
import system
import ./raw
import ./sensor { Reading }

// A file that can be read, but can't be used.
pub data Refused { name: Text, reason: Text }

Refused is Shown {
  fn text(self) -> LogLine { "{@name} is refused: {system.unquoted_line(@reason)}" }
}

fn refusal(reader: io.Reader, reason: Str) -> Refused { Refused { name: reader.name, reason } }

pub type RawFile { reader: io.Reader, decoder: raw.Decoder }

// Reads standard input if there's no path.
pub fn RawFile.open(path: Path?) -> RawFile {
  var reader = io.reader_or_stdin(path)
  _ = reader.fill(raw.header_size)
  decoder = raw.Decoder.start(reader.buffered()) catch e { fail refusal(reader, e.message) }
  reader.skip(raw.header_size)
  RawFile { reader, decoder }
}

pub fn RawFile.header(self) -> raw.Header { @decoder.header }

pub fn RawFile.each_row<E>(edit self, visit: fn([Reading]) fails E) {
  frame = @decoder.header.frame
  size = raw.row_size(frame.width)
  var readings: List<Reading> = List.filled(frame.width, 0)
  for y in 0..frame.height {
    _ = @reader.fill(size)
    @decoder.read_row(@reader.buffered(), edit readings) catch e {
      fail refusal(@reader, e.message)
    }

    @reader.skip(size)
    if y == frame.height - 1 and @reader.fill(1) > 0 {
      fail refusal(@reader, raw.Damage.trailing_bytes.message)
    }

    visit(readings)
  }
}
