// What makes a raw file well formed, from the description at the top of src/raw.stet. None of this
// is built. The decoder's claims are stated in these terms, so it mustn't call its code.
import crc { crc32_of }

// The little-endian number of two bytes at a position.
pub spec fn short_at(bytes: [u8], at: Int) -> Int {
  claim 0 <= result < 65_536

  if 0 <= at and at + 2 <= bytes.size { Int(bytes[at]) + 256 * Int(bytes[at + 1]) } else { 0 }
}

pub spec fn long_at(bytes: [u8], at: Int) -> u32 {
  u32(short_at(bytes, at) + 65_536 * short_at(bytes, at + 2))
}

pub spec fn width_of(file: [u8]) -> Int { short_at(file, 8) }

pub spec fn height_of(file: [u8]) -> Int { long_at(file, 10) }

pub spec fn has_good_header(file: [u8]) -> Bool {
  file.size >= 28
    and file[..8] == "WINGRAW1".bytes
    and long_at(file, 24) == crc32_of(0, file[..24])
    and width_of(file) >= 2
    and height_of(file) >= 2
    and short_at(file, 14) < short_at(file, 16) <= 4095
    and 256 <= short_at(file, 18) < 4096
    and 256 <= short_at(file, 20) < 4096
    and 256 <= short_at(file, 22) < 4096
}

// The bytes in a row, without its checksum.
pub spec fn packed_size(width: Int) -> Int { 3 * width.ceil_div(2) }

pub spec fn reading_at(row: [u8], x: Int) -> Int {
  if x % 2 == 0 { short_at(row, x / 2 * 3) % 4096 } else { short_at(row, x / 2 * 3 + 1) / 16 }
}

// `before` is the checksum that comes before the row.
pub spec fn is_good_row(row: [u8], width: Int, before: u32) -> Bool {
  size = packed_size(width)
  width >= 0
    and row.size == size + 4
    and long_at(row, size) == crc32_of(before, row[..size])
    and (width % 2 == 0 or reading_at(row, width) == 0)
}
