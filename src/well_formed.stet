// What makes a raw file well formed, from the description at the top of src/raw.stet. None of this
// is built. The decoder's claims are stated in these terms, so it mustn't call its code.
import crc { crc32_of, crc32_of_concatenation, crc32_shows_change }

// The little-endian number of two bytes at a position.
pub spec fn short_at(bytes: [u8], at: Int) -> Int {
  claim 0 <= result < 65_536

  if 0 <= at and at + 2 <= bytes.size { Int(bytes[at]) + 256 * Int(bytes[at + 1]) } else { 0 }
}

pub spec fn long_at(bytes: [u8], at: Int) -> u32 {
  u32(short_at(bytes, at) + 65_536 * short_at(bytes, at + 2))
}

pub spec fn width_of(file: [u8]) -> Int { short_at(file, 8) }

pub spec fn height_of(file: [u8]) -> Int { long_at(file, 10) }

pub spec fn has_good_header(file: [u8]) -> Bool {
  file.size >= 28
    and file[..8] == "WINGRAW1".bytes
    and long_at(file, 24) == crc32_of(0, file[..24])
    and width_of(file) >= 2
    and height_of(file) >= 2
    and short_at(file, 14) < short_at(file, 16) <= 4095
    and 256 <= short_at(file, 18) < 4096
    and 256 <= short_at(file, 20) < 4096
    and 256 <= short_at(file, 22) < 4096
}

// The bytes in a row, without its checksum.
pub spec fn packed_size(width: Int) -> Int { 3 * width.ceil_div(2) }

pub spec fn reading_at(row: [u8], x: Int) -> Int {
  if x % 2 == 0 { short_at(row, x / 2 * 3) % 4096 } else { short_at(row, x / 2 * 3 + 1) / 16 }
}

// `before` is the checksum that comes before the row.
pub spec fn is_good_row(row: [u8], width: Int, before: u32) -> Bool {
  size = packed_size(width)
  width >= 0
    and row.size == size + 4
    and long_at(row, size) == crc32_of(before, row[..size])
    and (width % 2 == 0 or reading_at(row, width) == 0)
}

// Where row `y` starts. For the height, that's where the file ends.
pub spec fn start_of(file: [u8], y: Int) -> Int { 28 + y * (packed_size(width_of(file)) + 4) }

pub spec fn row_of(file: [u8], y: Int) -> [u8] {
  (start, end) = (start_of(file, y), start_of(file, y + 1))
  if 0 <= start <= end <= file.size { file[start..end] } else { [] }
}

// This only looks at the row and at the checksum just before it, so it's all that a band can know.
pub spec fn has_good_row(file: [u8], y: Int) -> Bool {
  opaque
  is_good_row(row_of(file, y), width_of(file), long_at(file, start_of(file, y) - 4))
}

pub spec fn has_right_size(file: [u8]) -> Bool { file.size == start_of(file, height_of(file)) }

pub spec fn is_well_formed(file: [u8]) -> Bool {
  has_good_header(file)
    and has_right_size(file)
    and every y in 0..height_of(file) { has_good_row(file, y) }
}

// The header and the first rows, without their checksums.
spec fn contents_of(file: [u8], rows: Int) -> [u8] {
  if rows <= 0 { return file.first_items(24) }
  contents_of(file, rows - 1) + row_of(file, rows - 1).first_items(packed_size(width_of(file)))
}

// If each row agrees with the checksum before it, in whatever order they were tried, then each
// checksum is the CRC-32 of everything up to it. So bands check the whole file between them.
pub proof fn checksums_chain(file: [u8], rows: Int) {
  require has_good_header(file), rows >= 0, every y in 0..rows { has_good_row(file, y) }
  decreases rows
  claim long_at(file, start_of(file, rows) - 4) == crc32_of(0, contents_of(file, rows))

  if rows > 0 {
    checksums_chain(file, rows - 1)
    prove has_good_row(file, rows - 1)

    // Going on from the CRC of some bytes gives the CRC of them all.
    packed = row_of(file, rows - 1)[..packed_size(width_of(file))]
    crc32_of_concatenation(0, contents_of(file, rows - 1), packed)
  }
}

// A well-formed file is no longer so if it's cut short, or has anything added.
pub proof fn other_lengths_show(file: [u8], longer: [u8]) {
  require file.is_prefix_of(longer), file.size < longer.size
  claim not (is_well_formed(file) and is_well_formed(longer))
}

// Nor is it if any one byte is changed.
pub proof fn a_changed_byte_shows(file: [u8], at: Int, byte: u8) {
  changed = file.with_item_at(at, byte)

  require is_well_formed(file), 0 <= at < file.size, byte != file[at]

  claim not is_well_formed(changed)

  if at < 24 {
    crc32_shows_change(0, file[..24], at, byte)
  } else if at >= 28 {
    // The row that has the byte fails, since the checksum before it is as it was.
    size = packed_size(width_of(file))
    y = (at - 28) / (size + 4)
    start = start_of(file, y)
    prove 0 <= y < height_of(file) and start <= at < start_of(file, y + 1) <= file.size
    prove width_of(changed) == width_of(file) and height_of(changed) == height_of(file)
    prove row_of(changed, y) == row_of(file, y).with_item_at(at - start, byte)
    prove has_good_row(file, y)
    a_changed_row_shows(row_of(file, y), width_of(file), long_at(file, start - 4), at - start, byte)
  }
}

proof fn a_changed_row_shows(row: [u8], width: Int, before: u32, at: Int, byte: u8) {
  require is_good_row(row, width, before), 0 <= at < row.size, byte != row[at]
  claim not is_good_row(row.with_item_at(at, byte), width, before)

  size = packed_size(width)
  if at < size { crc32_shows_change(before, row[..size], at, byte) }
}
