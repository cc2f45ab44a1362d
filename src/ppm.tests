// Returns the frame, and how many bytes were read.
fn parse(bytes: [u8]) -> (Frame, Int) {
  var at = 0
  frame = read_header(() => {
    at += 1
    bytes.get(at - 1)
  })

  (frame, at)
}

test "any header reads back, and no pixel is read with it" (frame: Frame) {
  text = header(frame.width, frame.height)
  expect parse(text + "\n #") == (frame, text.size)
}

test "comments and extra spaces are skipped" {
  expect parse("P6# a scan\r\n 30\t# wide\n20  255\n") == (Frame { width: 30, height: 20 }, 31)
}

test "other headers are refused" {
  expect parse(
    each("", "P3\n2 2\n255\n", "P62 2 255\n", "P6\n-2 2\n255\n", "P6\n2x 2\n255\n")
  ) fails Damage.not_ppm
  expect parse(
    each("P6 1 2 255 ", "P6 65536 2 255 ", "P6 2 99999999999999999999 255 ")
  ) fails Damage.unsupported_size
  expect parse("P6\n2 2\n65535\n") fails Damage.not_eight_bit
  expect parse(each("P6", "P6\n2 2\n255", "P6 # no end")) fails Damage.truncated
}
