// Reads files on a disk at any row, so that each core can read its own band. Only a file with a
// good header and just the right size opens this way. Any other is left to src/input.stet, which
// reads it in order and says what's wrong with it.
import file_details
import io
import ./bands { Band }
import ./input
import ./ppm
import ./raw
import ./sensor { Frame, Reading }
import ./well_formed { has_good_header, has_good_row, has_right_size, reading_at, row_of, start_of }

// Rows of readings are read about this many bytes at a time.
const chunk_size = 64 * 1024

fn open_regular(path: Path?) -> io.File? {
  name = try path
  stat = try io.stat(name)
  if stat.kind is :file { io.open(name) } else { none }
}

// It's false for a pipe, a device or a link, and for a name that can't be looked up.
pub fn is_file_or_missing(path: Path) -> Bool {
  found = file_details.metadata(path, false) catch _ { return false }
  (found?.kind else :file) == :file
}

// The file had the right size when it was opened, so if it's too short now, someone is changing it.
fn read_all_of(file: io.File, at: Size, edit bytes: [u8]) {
  claim never uses files except [files.read]
  claim every contents: List<u8> {
    if succeeds and io.holds(file.name, contents) and bytes.size > 0 {
      appears_at(contents, bytes, at)
    }
  }

  if file.read_at(at, edit bytes) < bytes.size { fail file.error(:busy) }
}

pub type StoredRaw { file: io.File, decoder: raw.Decoder }

spec fn StoredRaw.is_for(self, contents: [u8]) -> Bool {
  has_good_header(contents)
    and has_right_size(contents)
    and @decoder.header.is_at_start_of(contents)
}

pub fn StoredRaw.open(path: Path?) -> StoredRaw? {
  claim never uses files except [files.read]
  claim every contents: List<u8> {
    if result is some(stored) and io.holds(stored.file.name, contents) { stored.is_for(contents) }
  }

  {
    file = try open_regular(path)
    decoder = raw.Decoder.start(try file.read_exact(0, raw.header_size))
    frame = decoder.header.frame
    if file.size() != raw.row_offset(frame.width, u32(frame.height)) { return none }
    StoredRaw { file, decoder }
  } catch _ {
    none
  }
}

pub fn StoredRaw.header(self) -> raw.Header { @decoder.header }

// One core's place in a raw file. `chunk` has the rows from `first` on, after the checksum before
// them. `checked` is the latest run of rows that have all passed.
pub type RawRows {
  decoder: raw.Decoder,
  chunk: List<u8>,
  first: Size = 0,
  end: Size = 0,
  checked: Band = Band { top: 0, bottom: 0 },
}

spec fn RawRows.has_chunk_of(self, contents: [u8]) -> Bool {
  (from, to) = (start_of(contents, @first) - raw.checksum_size, start_of(contents, @end))
  @end <= @first or (0 <= from <= to <= contents.size and contents[from..to].is_prefix_of(@chunk))
}

spec fn RawRows.is_reading(self, contents: [u8]) -> Bool {
  @decoder.header.is_at_start_of(contents)
    and @has_chunk_of(contents)
    and every y in @checked.top..@checked.bottom { has_good_row(contents, y) }
}

pub fn StoredRaw.rows(self) -> RawRows {
  claim every contents: List<u8> {
    if @is_for(contents) { result.is_reading(contents) }
  }

  frame = @header().frame
  row_size = raw.row_size(frame.width)
  count = min(chunk_size.ceil_div(row_size), frame.height)
  RawRows { decoder: @decoder, chunk: List.filled(raw.checksum_size + count * row_size, u8(0)) }
}

pub fn RawRows.read(edit self, stored: StoredRaw, y: Size, edit readings: [Reading]) {
  require y < stored.header().frame.height
  claim never uses files except [files.read]
  claim every contents: List<u8> {
    if succeeds
        and io.holds(stored.file.name, contents)
        and stored.is_for(contents)
        and (old self).is_reading(contents) {
      @is_reading(contents)
        and has_good_row(contents, y)
        and every x, reading in readings { reading == reading_at(row_of(contents, y), x) }
    }
  }

  frame = stored.header().frame
  row_size = raw.row_size(frame.width)
  if not (@first <= y < @end) {
    count = min((@chunk.size - raw.checksum_size) / row_size, frame.height - y)
    at = raw.row_offset(frame.width, u32(y)) - raw.checksum_size
    read_all_of(stored.file, at, edit @chunk[..raw.checksum_size + count * row_size])
    (@first, @end) = (y, y + count)
  }

  bytes = @chunk[(y - @first) * row_size..]
  @decoder.resume([bytes[0], bytes[1], bytes[2], bytes[3]])
  @decoder.read_row(bytes[raw.checksum_size..], edit readings)
  prove every contents: List<u8> {
    if io.holds(stored.file.name, contents)
        and stored.is_for(contents)
        and (old self).is_reading(contents) {
      @has_chunk_of(contents)
        and bytes[4..4 + row_size] == row_of(contents, y)
        and well_formed.long_at(bytes, 0)
          == well_formed.long_at(contents, start_of(contents, y) - 4)
        and has_good_row(contents, y)
    }
  }

  @checked = Band { top: if y == @checked.bottom { @checked.top } else { y }, bottom: y + 1 }
}

// Each band has to call this when it's done. It trusts the checksum above its first row, which is
// only safe if the band above has checked every row of its own.
pub fn RawRows.finish(self, band: Band) {
  require @checked.top <= band.top, band.bottom <= @checked.bottom
  claim every contents: List<u8> {
    if @is_reading(contents) {
      every y in band.top..band.bottom { has_good_row(contents, y) }
    }
  }
}

// `start` is where the pixels start.
pub type StoredPicture { file: io.File, pub readonly frame: Frame, start: Size }

pub fn StoredPicture.open(path: Path?) -> StoredPicture? {
  {
    file = try open_regular(path)
    var reader = file.reader()
    frame = ppm.read_header(() => input.next_byte(edit reader))
    start = reader.position()
    if file.size() != start + frame.height * ppm.row_size(frame.width) { return none }
    StoredPicture { file, frame, start }
  } catch _ {
    none
  }
}

// Fills `pixels`, from row `y` on.
pub fn StoredPicture.read_rows(self, y: Size, edit pixels: [u8]) {
  read_all_of(@file, @start + y * ppm.row_size(@frame.width), edit pixels)
}
