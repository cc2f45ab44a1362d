// The raw file format. Numbers are little-endian.
//
//     8 bytes  "WINGRAW1"
//     2        width
//     4        height
//     2, 2     the black and white readings
//     2, 2, 2  the gains for red, green and blue
//     4        checksum
//
// The rows follow, from the top. Each packs two readings into three bytes, with the left one in the
// low 12 bits, and ends with a checksum. If the width is odd, a reading of zero fills the last
// pair.
//
// A checksum is the CRC-32 of all that comes before it, apart from earlier checksums. So a row can
// be trusted as soon as it's read, and rows that have changed places are noticed.
import crc
import ./sensor { Calibration, Frame, Gain, Height, Reading, Width }
import ./well_formed { has_good_header, is_good_row, long_at, reading_at, short_at }

must not panic

pub const signature = "WINGRAW1"
pub const checksum_size = 4
pub const header_size = 28

pub data Header { frame: Frame, calibration: Calibration }

pub table Damage    | message: Str {
  not_raw           | "it isn't a wing raw file"
  truncated         | "it's truncated"
  header_checksum   | "its header is damaged"
  impossible_size   | "its width or height is below 2"
  impossible_levels | "its black and white levels are impossible"
  impossible_gain   | "it has a white-balance gain that's out of range"
  row_checksum      | "one of its rows is damaged"
  padding           | "one of its rows isn't padded with zeros"
  trailing_bytes    | "there's more data after its last row"
}

// The number of bytes in a row, with its checksum.
pub fn row_size(width: Width) -> Size { packed_size(width) + checksum_size }

fn packed_size(width: Width) -> Size { (width + 1) / 2 * 3 }

pub type Encoder { checksum: u32 }

// Appends the header to `out`, and returns the encoder for the rows that follow it.
pub fn Encoder.start(header: Header, edit out: List<u8>) -> Encoder {
  start = out.size
  calibration = header.calibration
  out.extend(signature)
  out.put_le16(u16(header.frame.width))
  out.put_le32(u32(header.frame.height))
  for level in [calibration.black, calibration.white] { out.put_le16(u16(level)) }
  for gain in [calibration.red, calibration.green, calibration.blue] { out.put_le16(u16(gain)) }

  checksum = crc.crc32(0, out[start..])
  out.put_le32(checksum)
  Encoder { checksum }
}

pub fn Encoder.add_row(edit self, readings: [Reading], edit out: List<u8>) {
  start = out.size
  for x in 0..readings.size by 2 {
    right = if x + 1 < readings.size { u32(readings[x + 1]) } else { 0 }
    out.extend((u32(readings[x]) | (right << 12)).le_bytes()[..3])
  }

  @checksum = crc.crc32(@checksum, out[start..])
  out.put_le32(@checksum)
}

pub spec fn Header.is_at_start_of(self, file: [u8]) -> Bool {
  @frame.width == well_formed.width_of(file)
    and @frame.height == well_formed.height_of(file)
    and @calibration.black == short_at(file, 14)
    and @calibration.white == short_at(file, 16)
    and @calibration.red == short_at(file, 18)
    and @calibration.green == short_at(file, 20)
    and @calibration.blue == short_at(file, 22)
}

pub type Decoder { pub readonly header: Header, pub readonly checksum: u32 }

// Reads the header at the start of `bytes`, which are only fewer than a header if the file is.
pub fn Decoder.start(bytes: [u8]) -> Decoder fails Damage {
  claim if bytes.size < header_size { fails }
  claim succeeds == has_good_header(bytes)
  claim if succeeds {
    result.header.is_at_start_of(bytes) and result.checksum == long_at(bytes, 24)
  }

  if not signature.bytes.starts_with(bytes.first_items(signature.size)) { fail :not_raw }
  if bytes.size < header_size { fail :truncated }
  checksum = crc.crc32(0, bytes[..header_size - checksum_size])
  if checksum != bytes.load_le32(header_size - checksum_size) { fail :header_checksum }

  width = Width.of(bytes.load_le16(8)) else fail :impossible_size
  height = Height.of(bytes.load_le32(10)) else fail :impossible_size
  black = bytes.load_le16(14)
  white = bytes.load_le16(16)
  if black >= white or white > sensor.full_scale { fail :impossible_levels }
  red = Gain.of(bytes.load_le16(18)) else fail :impossible_gain
  green = Gain.of(bytes.load_le16(20)) else fail :impossible_gain
  blue = Gain.of(bytes.load_le16(22)) else fail :impossible_gain

  calibration = Calibration { black: i16(black), white: i16(white), red, green, blue }
  Decoder { header: Header { frame: Frame { width, height }, calibration }, checksum }
}

// Where row `y` starts in the file. For the height, that's the file's size.
pub fn row_offset(width: Width, y: u32) -> Size { header_size + y * row_size(width) }

// Goes on from any row, given the bytes that come just before it. They're the last checksum, which
// is only known to be right if the rows above are read too.
pub fn Decoder.resume(edit self, before: [u8; checksum_size]) {
  claim @checksum == long_at(before, 0) and @header == old @header

  @checksum = before.load_le32(0)
}

// Checks the row at the start of `bytes`, and passes over it without unpacking it.
pub fn Decoder.check_row(edit self, bytes: [u8]) fails Damage {
  claim if bytes.size < row_size(@header.frame.width) { fails }
  claim succeeds == is_good_row(
    bytes.first_items(row_size(@header.frame.width)),
    @header.frame.width,
    old @checksum,
  )
  claim if succeeds {
    @checksum == long_at(bytes, packed_size(@header.frame.width))
  }

  claim @header == old @header

  width = @header.frame.width
  size = packed_size(width)
  if bytes.size < size + checksum_size { fail :truncated }
  @checksum = crc.crc32(@checksum, bytes[..size])
  if @checksum != bytes.load_le32(size) { fail :row_checksum }
  if width % 2 == 1 and bytes.load_le16(size - 2) >> 4 != 0 { fail :padding }
}

// Reads the row at the start of `bytes`, which are only fewer than a row if the file ends there.
pub fn Decoder.read_row(edit self, bytes: [u8], edit readings: [Reading]) fails Damage {
  require readings.size == @header.frame.width
  claim if bytes.size < row_size(@header.frame.width) { fails }
  claim succeeds == is_good_row(
    bytes.first_items(row_size(@header.frame.width)),
    @header.frame.width,
    old @checksum,
  )
  claim if succeeds {
    @checksum == long_at(bytes, packed_size(@header.frame.width))
  }

  claim if succeeds {
    every x, reading in readings { reading == reading_at(bytes, x) }
  }

  claim @header == old @header

  width = @header.frame.width
  @check_row(bytes)

  // Each load takes a byte more than its pair, which the checksum leaves room for.
  for pair in unpack_blocks(bytes, edit readings) / 2..width / 2 {
    invariant every x in 0..2 * pair { readings[x] == reading_at(bytes, x) }

    both = bytes.load_le32(3 * pair)
    readings[2 * pair] = i16(both & 0xfff)
    readings[2 * pair + 1] = i16((both >> 12) & 0xfff)
  }

  if width % 2 == 1 {
    readings[width - 1] = i16(bytes.load_le32(width / 2 * 3) & 0xfff)
  }
}

// Unpacks 32 readings at a time, for as long as a vector of bytes is left. Returns how many it did.
simd fn unpack_blocks(bytes: [u8], edit readings: [Reading]) -> Size {
  claim result <= readings.size and result % 2 == 0
  claim every x in 0..result { readings[x] == reading_at(bytes, x) }

  blocks = min(readings.size / 32, (bytes.size - 16) / 48)
  for block in 0..blocks {
    var packed = [u8(0); 64], spread = [u8(0); 64], words = [u16(0); 32]
    for k in 0..64 { packed[k] = bytes[48 * block + k] }

    // Both readings of a pair get a copy of its middle byte.
    for k in 0..64 { spread[k] = packed[k / 4 * 3 + (k % 4 + 1) / 2] }
    for k in 0..32 { words[k] = spread.load_le16(2 * k) }
    for k in 0..32 {
      invariant every x in 0..32 * block + k { readings[x] == reading_at(bytes, x) }

      prove words[k] == short_at(bytes, 48 * block + k / 2 * 3 + k % 2)
      readings[32 * block + k] = i16(if k % 2 == 0 { words[k] & 0xfff } else { words[k] >> 4 })
    }
  }

  32 * blocks
}
