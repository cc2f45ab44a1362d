// Reads files a row at a time. A file's last row is only given out once nothing is known to follow
// it, so a file that's refused never yields a complete picture, even down a pipe.
import io
import system
import ./ppm
import ./raw
import ./sensor { Frame, Reading }
import ./well_formed {
  has_good_header, has_good_row, is_well_formed, long_at, reading_at, row_of, start_of,
}

// A file that can be read, but can't be used.
pub data Refused { name: Text, reason: Text }

Refused is Shown {
  fn text(self) -> LogLine { "{@name} is refused: {system.unquoted_line(@reason)}" }
}

fn refusal(reader: io.Reader, reason: Str) -> Refused { Refused { name: reader.name, reason } }

// A reader is only busy if its file has got shorter since it was opened.
inline fn fill_raw(edit reader: io.Reader, size: Size) -> Int {
  reader.fill(size) catch e {
    if e.reason is :busy { fail refusal(reader, raw.Damage.truncated.message) }
    fail e
  }
}

pub type RawFile { reader: io.Reader, decoder: raw.Decoder, pub readonly rows_read: Size = 0 }

// It has read this file's header and its first rows, and they're all good. If it has read the last
// row, the whole file is well formed.
spec fn RawFile.is_reading(self, contents: [u8]) -> Bool {
  at = start_of(contents, @rows_read)
  has_good_header(contents)
    and @decoder.header.is_at_start_of(contents)
    and @reader.end == system.no_limit
    and @reader.position() == at
    and @decoder.checksum == long_at(contents, at - 4)
    and every y in 0..@rows_read { has_good_row(contents, y) }
    and (@rows_read != @decoder.header.frame.height or is_well_formed(contents))
}

// Reads standard input if there's no path.
pub fn RawFile.open(path: Path?) -> RawFile {
  claim never uses files except [files.read]
  claim every contents: List<u8> {
    if succeeds and io.holds(result.reader.name, contents) {
      result.is_reading(contents) and result.rows_read == 0
    }
  }

  var reader = io.reader_or_stdin(path)
  _ = fill_raw(edit reader, raw.header_size)
  decoder = raw.Decoder.start(reader.buffered()) catch e { fail refusal(reader, e.message) }
  reader.skip(raw.header_size)
  RawFile { reader, decoder }
}

pub fn RawFile.header(self) -> raw.Header { @decoder.header }

pub fn RawFile.refusal(self, reason: Str) -> Refused { refusal(@reader, reason) }

// Reads the next row. The last is only given out if the whole file is well formed.
pub fn RawFile.read_row(edit self, edit readings: [Reading]) {
  claim never uses files except [files.read]
  claim every contents: List<u8> {
    if succeeds and io.holds(@reader.name, contents) and (old self).is_reading(contents) {
      @is_reading(contents)
        and (every x, reading in readings {
          reading == reading_at(row_of(contents, old @rows_read), x)
        })
        and (@rows_read != @decoder.header.frame.height or is_well_formed(contents))
    }
  }

  claim if succeeds { @rows_read == old @rows_read + 1 }

  @pass_row((edit decoder, bytes) => decoder.read_row(bytes, edit readings))
}

// Hands the next row's bytes to `decode`, and moves on.
inline fn RawFile.pass_row(edit self, decode: fn(edit raw.Decoder, [u8]) fails raw.Damage) {
  frame = @decoder.header.frame
  size = raw.row_size(frame.width)
  _ = fill_raw(edit @reader, size)
  decode(edit @decoder, @reader.buffered()) catch e { fail refusal(@reader, e.message) }
  prove every contents: List<u8> {
    if io.holds(@reader.name, contents) and (old self).is_reading(contents) {
      start_of(contents, @rows_read + 1) == @reader.position() + size <= contents.size
        and row_of(contents, @rows_read) == @reader.buffered()[..size]
        and has_good_row(contents, @rows_read)
    }
  }

  @reader.skip(size)
  if @rows_read == frame.height - 1 and fill_raw(edit @reader, 1) > 0 {
    fail refusal(@reader, raw.Damage.trailing_bytes.message)
  }

  @rows_read += 1
}

// Reads on until `count` rows have been read, in case the file is refused on the way.
pub fn RawFile.check_rows(edit self, count: Size) {
  claim never uses files except [files.read]
  claim every contents: List<u8> {
    if succeeds and io.holds(@reader.name, contents) and (old self).is_reading(contents) {
      @is_reading(contents)
    }
  }

  claim if succeeds { @rows_read == max(count, old @rows_read) }

  while @rows_read < count { @pass_row((edit decoder, bytes) => decoder.check_row(bytes)) }
}

// Reads row `y`, after checking any that come before it and haven't been read.
pub fn RawFile.read_row_at(edit self, y: Size, edit readings: [Reading]) {
  require y >= @rows_read
  claim every contents: List<u8> {
    if succeeds and io.holds(@reader.name, contents) and (old self).is_reading(contents) {
      @is_reading(contents)
        and every x, reading in readings { reading == reading_at(row_of(contents, y), x) }
    }
  }

  @check_rows(y)
  @read_row(edit readings)
}

pub type PictureFile {
  reader: io.Reader,
  pub readonly frame: Frame,
  pub readonly rows_read: Size = 0,
}

// Reads standard input if there's no path.
pub fn PictureFile.open(path: Path?) -> PictureFile {
  var reader = io.reader_or_stdin(path)
  frame = ppm.read_header(() => next_byte(edit reader)) catch ppm.Damage(damage) {
    fail refusal(reader, damage.message)
  }

  PictureFile { reader, frame }
}

pub fn PictureFile.name(self) -> Str { @reader.name }

pub fn PictureFile.refusal(self, reason: Str) -> Refused { refusal(@reader, reason) }

pub fn next_byte(edit reader: io.Reader) -> u8? {
  if reader.fill(1) == 0 { return none }
  byte = reader.buffered()[0]
  reader.skip(1)
  byte
}

// Fills `pixels`, which has to have room for a whole number of rows.
pub fn PictureFile.read_rows(edit self, edit pixels: [u8]) {
  size = ppm.row_size(@frame.width)
  for row in 0..pixels.size / size {
    if @reader.fill(size) < size { fail @refusal(ppm.Damage.truncated.message) }
    pixels.chunk(row, size).copy_from(@reader.buffered()[..size])
    @reader.skip(size)
    @rows_read += 1
    if @rows_read == @frame.height and @reader.fill(1) > 0 {
      fail @refusal(ppm.Damage.trailing_bytes.message)
    }
  }
}

// Reads on until `count` rows have been read, in case the file is refused on the way.
pub fn PictureFile.check_rows(edit self, count: Size) {
  var pixels = List.filled(ppm.row_size(@frame.width), u8(0))
  while @rows_read < count { @read_rows(edit pixels) }
}
