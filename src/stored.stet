// Reads files on a disk at any row, so that each core can read its own band. Only a file with a
// good header and just the right size opens this way. Any other is left to src/input.stet, which
// reads it in order and says what's wrong with it.
import file_details
import io
import ./input
import ./ppm
import ./raw
import ./sensor { Frame, Reading }

// Rows of readings are read about this many bytes at a time.
const chunk_size = 64 * 1024

fn open_regular(path: Path?) -> io.File? {
  name = try path
  stat = try io.stat(name)
  if stat.kind is :file { io.open(name) } else { none }
}

// It's false for a pipe, a device or a link, and for a name that can't be looked up.
pub fn is_file_or_missing(path: Path) -> Bool {
  found = file_details.metadata(path, false) catch _ { return false }
  (found?.kind else :file) == :file
}

// The file had the right size when it was opened, so if it's too short now, someone is changing it.
fn read_all_of(file: io.File, at: Size, edit bytes: [u8]) {
  if file.read_at(at, edit bytes) < bytes.size { fail file.error(:busy) }
}

pub type StoredRaw { file: io.File, decoder: raw.Decoder }

pub fn StoredRaw.open(path: Path?) -> StoredRaw? {
  {
    file = try open_regular(path)
    decoder = raw.Decoder.start(try file.read_exact(0, raw.header_size))
    frame = decoder.header.frame
    if file.size() != raw.row_offset(frame.width, u32(frame.height)) { return none }
    StoredRaw { file, decoder }
  } catch _ {
    none
  }
}

pub fn StoredRaw.header(self) -> raw.Header { @decoder.header }

// One core's place in a raw file. `chunk` has the rows from `first` on, after the checksum before
// them.
pub type RawRows { decoder: raw.Decoder, chunk: List<u8>, first: Size = 0, end: Size = 0 }

pub fn StoredRaw.rows(self) -> RawRows {
  frame = @header().frame
  row_size = raw.row_size(frame.width)
  count = min(chunk_size.ceil_div(row_size), frame.height)
  RawRows { decoder: @decoder, chunk: List.filled(raw.checksum_size + count * row_size, u8(0)) }
}

pub fn RawRows.read(edit self, stored: StoredRaw, y: Size, edit readings: [Reading]) {
  frame = stored.header().frame
  row_size = raw.row_size(frame.width)
  if not (@first <= y < @end) {
    count = min((@chunk.size - raw.checksum_size) / row_size, frame.height - y)
    at = raw.row_offset(frame.width, u32(y)) - raw.checksum_size
    read_all_of(stored.file, at, edit @chunk[..raw.checksum_size + count * row_size])
    (@first, @end) = (y, y + count)
  }

  bytes = @chunk[(y - @first) * row_size..]
  @decoder.resume([bytes[0], bytes[1], bytes[2], bytes[3]])
  @decoder.read_row(bytes[raw.checksum_size..], edit readings)
}

// `start` is where the pixels start.
pub type StoredPicture { file: io.File, pub readonly frame: Frame, start: Size }

pub fn StoredPicture.open(path: Path?) -> StoredPicture? {
  {
    file = try open_regular(path)
    var reader = file.reader()
    frame = ppm.read_header(() => input.next_byte(edit reader))
    start = reader.position()
    if file.size() != start + frame.height * ppm.row_size(frame.width) { return none }
    StoredPicture { file, frame, start }
  } catch _ {
    none
  }
}

// Fills `pixels`, from row `y` on.
pub fn StoredPicture.read_rows(self, y: Size, edit pixels: [u8]) {
  read_all_of(@file, @start + y * ppm.row_size(@frame.width), edit pixels)
}
