// Reads files on a disk at any row, so that each core can read its own band. Only a file with a
// good header and just the right size opens this way. Any other is left to src/input.stet, which
// reads it in order and says what's wrong with it.
import file_details
import io
import ./bands { Band }
import ./input
import ./ppm
import ./raw
import ./rolling
import ./sensor { Frame, Reading }
import ./strip
import ./well_formed {
  has_good_header, has_good_row, has_right_size, long_at, reading_at, row_of, start_of,
}

// Rows of readings are read about this many bytes at a time.
const chunk_size = 64 * 1024

fn open_regular(path: Path?) -> io.File? {
  name = try path
  stat = try io.stat(name)
  if stat.kind is :file { io.open(name) } else { none }
}

// It's false for a pipe, a device or a link, and for a name that can't be looked up.
pub fn is_file_or_missing(path: Path) -> Bool {
  found = file_details.metadata(path, false) catch _ { return false }
  (found?.kind else :file) == :file
}

// The file had the right size when it was opened, so if it's too short now, someone is changing it.
fn reads_all(file: io.File, at: Size, edit bytes: [u8]) -> Bool {
  claim never uses files except [files.read]
  claim every contents: List<u8> {
    if succeeds and result and io.holds(file.name, contents) and bytes.size > 0 {
      appears_at(contents, bytes, at)
    }
  }

  file.read_at(at, edit bytes) == bytes.size
}

pub type StoredRaw { file: io.File, decoder: raw.Decoder }

spec fn StoredRaw.is_for(self, contents: [u8]) -> Bool {
  has_good_header(contents)
    and has_right_size(contents)
    and @decoder.header.is_at_start_of(contents)
}

pub fn StoredRaw.open(path: Path?) -> StoredRaw? {
  claim never uses files except [files.read]
  claim every contents: List<u8> {
    if result is some(stored) and io.holds(stored.file.name, contents) { stored.is_for(contents) }
  }

  {
    file = try open_regular(path)
    decoder = raw.Decoder.start(try file.read_exact(0, raw.header_size))
    frame = decoder.header.frame
    if file.size() != raw.row_offset(frame.width, u32(frame.height)) { return none }
    StoredRaw { file, decoder }
  } catch _ {
    none
  }
}

pub fn StoredRaw.header(self) -> raw.Header { @decoder.header }

// Developing a band reads up to this many rows beyond it: the halo, one for raising full
// photosites, and those that repair looks at.
const overlap = strip.halo + 1 + rolling.reach

// The row where the band above `y` stops reading. The band below has read past there too.
fn seam(frame: Frame, y: Size) -> Size {
  if y == 0 { 0 } else { min(y + overlap, frame.height) }
}

// The bands didn't read one good file. A row was damaged or missing, or someone was writing another
// shot over it. A band can't tell which, nor whether it met the first fault, so the file has to be
// read again in order.
pub data ReadAgain {}

// The checksums that a band's rows had at the seams of its top and its bottom.
pub data Link { top: u32, bottom: u32 }

// A checksum stands for all of the file before it. So if each band starts where the last left off,
// they all read the same file, even if someone was writing another over it.
pub type Chain { checksum: u32, is_whole: Bool = true }

pub fn StoredRaw.chain(self) -> Chain { Chain { checksum: @decoder.checksum } }

// The bands have to be added in order.
pub fn Chain.add(edit self, link: Link) {
  claim @is_whole == (old @is_whole and link.top == old @checksum) and @checksum == link.bottom

  @is_whole = @is_whole and link.top == @checksum
  @checksum = link.bottom
}

// Nothing that the bands made can be used until they've all been added, and this has passed.
pub fn Chain.require_whole(self) fails ReadAgain {
  claim succeeds == @is_whole

  if not @is_whole { fail ReadAgain {} }
}

// One band's place in a raw file. `chunk` has the rows from `first` on, after the checksum before
// them. `checked` is the run of rows that have passed, which is none until it has read one.
pub type RawRows {
  band: Band,
  decoder: raw.Decoder,
  chunk: List<u8>,
  first: Size = 0,
  end: Size = 0,
  checked: Band? = none,
  at_top: u32? = none,
}

spec fn RawRows.has_chunk_of(self, contents: [u8]) -> Bool {
  (from, to) = (start_of(contents, @first) - raw.checksum_size, start_of(contents, @end))
  @end <= @first or (0 <= from <= to <= contents.size and contents[from..to].is_prefix_of(@chunk))
}

spec fn RawRows.is_reading(self, contents: [u8]) -> Bool {
  @decoder.header.is_at_start_of(contents)
    and @has_chunk_of(contents)
    and if @checked is some(run) {
      @decoder.checksum == long_at(contents, start_of(contents, run.bottom) - 4)
        and every y in run.top..run.bottom { has_good_row(contents, y) }
    } else {
      true
    }
}

pub fn StoredRaw.rows(self, band: Band) -> RawRows {
  claim every contents: List<u8> {
    if @is_for(contents) { result.is_reading(contents) }
  }

  row_size = raw.row_size(@header().frame.width)
  count = min(chunk_size.ceil_div(row_size), band.bottom - band.top + 2 * overlap)
  chunk = List.filled(raw.checksum_size + count * row_size, u8(0))
  RawRows { band, decoder: @decoder, chunk }
}

// Only the first row takes the checksum before it from the file. Each of the others has to be the
// next, and to follow on from the last.
pub fn RawRows.read(edit self, stored: StoredRaw, y: Size, edit readings: [Reading]) {
  require y < stored.header().frame.height, y == (@checked?.bottom else y)
  claim never uses files except [files.read]
  claim every contents: List<u8> {
    if succeeds
        and io.holds(stored.file.name, contents)
        and stored.is_for(contents)
        and (old self).is_reading(contents) {
      @is_reading(contents)
        and has_good_row(contents, y)
        and every x, reading in readings { reading == reading_at(row_of(contents, y), x) }
    }
  }

  frame = stored.header().frame
  row_size = raw.row_size(frame.width)
  if not (@first <= y < @end) {
    count = min((@chunk.size - raw.checksum_size) / row_size, frame.height - y)
    at = raw.row_offset(frame.width, u32(y)) - raw.checksum_size
    if not reads_all(stored.file, at, edit @chunk[..raw.checksum_size + count * row_size]) {
      fail ReadAgain {}
    }

    (@first, @end) = (y, y + count)
  }

  bytes = @chunk[(y - @first) * row_size..]
  if @checked is none { @decoder.resume([bytes[0], bytes[1], bytes[2], bytes[3]]) }
  if y == seam(frame, @band.top) { @at_top = @decoder.checksum }
  @decoder.read_row(bytes[raw.checksum_size..], edit readings) catch _ { fail ReadAgain {} }
  prove every contents: List<u8> {
    if io.holds(stored.file.name, contents)
        and stored.is_for(contents)
        and (old self).is_reading(contents) {
      @has_chunk_of(contents)
        and bytes[4..4 + row_size] == row_of(contents, y)
        and long_at(bytes, 0) == long_at(contents, start_of(contents, y) - 4)
        and has_good_row(contents, y)
    }
  }

  @checked = Band { top: @checked?.top else y, bottom: y + 1 }
}

// Each band has to call this when it's done, and it reads on to the seam below. The band has
// trusted the checksum above its first row, which is only safe if its link is part of a whole
// chain.
pub fn RawRows.finish(edit self, stored: StoredRaw) -> Link {
  claim never uses files except [files.read]
  claim every contents: List<u8> {
    if succeeds
        and io.holds(stored.file.name, contents)
        and stored.is_for(contents)
        and (old self).is_reading(contents) {
      every y in @band.top..@band.bottom { has_good_row(contents, y) }
    }
  }

  frame = stored.header().frame
  end = seam(frame, @band.bottom)
  var readings: List<Reading> = List.filled(frame.width, 0)
  while @checked is some(run) and run.bottom < end {
    invariant every contents: List<u8> {
      if io.holds(stored.file.name, contents)
          and stored.is_for(contents)
          and (old self).is_reading(contents) {
        @is_reading(contents)
      }
    }

    @read(stored, run.bottom, edit readings)
  }

  if not (@checked is some(run) and run.top <= @band.top and @band.bottom <= run.bottom == end) {
    panic("a band reads its own rows, and none past its seam")
  }

  // In a short last band, both seams are at the end of the file.
  Link { top: @at_top else @decoder.checksum, bottom: @decoder.checksum }
}

// `start` is where the pixels start.
pub type StoredPicture { file: io.File, pub readonly frame: Frame, start: Size }

pub fn StoredPicture.open(path: Path?) -> StoredPicture? {
  {
    file = try open_regular(path)
    var reader = file.reader()
    frame = ppm.read_header(() => input.next_byte(edit reader))
    start = reader.position()
    if file.size() != start + frame.height * ppm.row_size(frame.width) { return none }
    StoredPicture { file, frame, start }
  } catch _ {
    none
  }
}

// Fills `pixels`, from row `y` on.
pub fn StoredPicture.read_rows(self, y: Size, edit pixels: [u8]) {
  if not reads_all(@file, @start + y * ppm.row_size(@frame.width), edit pixels) {
    fail @file.error(:busy)
  }
}
