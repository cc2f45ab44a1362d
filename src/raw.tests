import ./samples { raw_file, usual }

const sample_header = Header { frame: Frame { width: 3, height: 2 }, calibration: usual }

const sample_readings: List<Reading> = [0x123, 0x456, 0x789, 0xfff, 0, 0xabc]

fn decode(file: [u8]) -> (Header, List<Reading>) {
  var decoder = Decoder.start(file), readings = List<Reading>()
  frame = decoder.header.frame
  var row: List<Reading> = List.filled(frame.width, 0)
  for y in 0..frame.height {
    decoder.read_row(file[header_size + y * row_size(frame.width)..], edit row)
    readings.extend(row)
  }

  (decoder.header, readings)
}

// Returns the sample's header with one field changed, and a checksum that's right for it.
fn header_with(at: Size, value: u16) -> List<u8> {
  var header = raw_file(sample_header, [])
  header.store_le16(at, value)
  header.store_le32(24, crc.crc32(0, header[..24]))
  header
}

test "the format, worked by hand" {
  header = concat(["WINGRAW1", [3, 0, 2, 0, 0, 0, 64, 0, 0xc0, 0x0f, 0, 2, 0, 1, 0x80, 1]])
  first: List<u8> = [0x23, 0x61, 0x45, 0x89, 0x07, 0]
  second: List<u8> = [0xff, 0x0f, 0, 0xbc, 0x0a, 0]
  expect raw_file(sample_header, sample_readings) == concat([
    header,
    crc.crc32(0, header).le_bytes(),
    first,
    crc.crc32(0, header + first).le_bytes(),
    second,
    crc.crc32(0, header + first + second).le_bytes(),
  ])
}

test "any header reads back" (header: Header) {
  expect Decoder.start(raw_file(header, [])).header == header
}

test "rows of any width read back" (pairs: List<(Reading, Reading)>, calibration: Calibration) {
  if pairs.size < 2 { return }
  header = Header { frame: Frame { width: pairs.size, height: 2 }, calibration }
  readings: List<Reading> = pairs.map(pair => pair.0) + pairs.map(pair => pair.1)
  expect decode(raw_file(header, readings)) == (header, readings)
}

test "rows read back wherever their last whole vector ends" {
  header = Header { ..sample_header, frame: Frame { width: each(30..110), height: 2 } }
  readings = List.filled_by(2 * header.frame.width, i => Reading(i16(i * 2531 % 4096)))
  expect decode(raw_file(header, readings)) == (header, readings)
}

test "a file that's cut short anywhere is refused" {
  file = raw_file(sample_header, sample_readings)
  for size in 0..file.size { expect decode(file[..size]) fails :truncated }
}

test "a flipped bit anywhere is refused" {
  file = raw_file(sample_header, sample_readings)
  for bit in 0..8 * file.size {
    var damaged = copy file
    damaged[bit / 8] ^= u8(1) << (bit % 8)
    match bit / 8 {
      0..=7 => expect decode(damaged) fails :not_raw
      8..=27 => expect decode(damaged) fails :header_checksum
      else => expect decode(damaged) fails :row_checksum
    }
  }
}

test "rows that have changed places are refused" {
  file = raw_file(sample_header, sample_readings)
  expect decode(concat([file[..28], file[38..], file[28..38]])) fails :row_checksum
}

test "impossible fields are refused even with a good checksum" {
  expect Decoder.start(header_with(each(8, 10), each(0, 1))) fails :impossible_size
  expect Decoder.start(header_with(14, 4032)) fails :impossible_levels
  expect Decoder.start(header_with(16, 4096)) fails :impossible_levels
  expect Decoder.start(header_with(each(18, 20, 22), each(255, 4096))) fails :impossible_gain
}

test "padding has to be zero" {
  var file = List<u8>()
  var encoder = Encoder.start(sample_header, edit file)
  encoder.add_row([1, 2, 3, 4], edit file)
  expect decode(file) fails :padding
}
