// Pictures, as binary PPM files: a header in text, and then a byte each of red, green and blue for
// every pixel.
import ./sensor { Frame, Height, Width }

must not panic

pub table Damage   | message: Str {
  not_ppm          | "it isn't a binary PPM picture"
  not_eight_bit    | "its maximum value isn't 255"
  unsupported_size | "it has to be from 2 to 65,535 pixels wide, and from 2 to 4,294,967,295 high"
  truncated        | "it's truncated"
  trailing_bytes   | "there's more data after its last row"
}

pub fn header(width: Size, height: Size) -> Text { "P6\n{width} {height}\n255\n" }

// A crop can be narrower than any picture that's read.
type RowWidth = Int where 1 <= it <= 0xffff

pub fn row_size(width: RowWidth) -> Size { 3 * width }

// Takes the header a byte at a time from `next`, since comments can make it any length.
pub fn read_header<E>(next: fn() -> u8? fails E) -> Frame fails E | Damage {
  if next() != 'P' or next() != '6' { fail Damage.not_ppm }
  if not next_outside_comment(next).is_space() { fail Damage.not_ppm }
  width = Width.of(read_number(next)) else fail Damage.unsupported_size
  height = Height.of(read_number(next)) else fail Damage.unsupported_size
  if read_number(next) != 255 { fail Damage.not_eight_bit }
  Frame { width, height }
}

// Reads any spaces, a number, and the one space that ends it.
fn read_number<E>(next: fn() -> u8? fails E) -> u32 fails E | Damage {
  var byte = next_outside_comment(next), number = u32(0)
  while byte.is_space() { byte = next_outside_comment(next) }
  while not byte.is_space() {
    digit = byte.to_digit(10) else fail Damage.not_ppm
    number = u32.of(10 * Int(number) + digit) else fail Damage.unsupported_size
    byte = next_outside_comment(next)
  }

  number
}

// A comment reads as the line break that ends it.
fn next_outside_comment<E>(next: fn() -> u8? fails E) -> u8 fails E | Damage {
  var byte = next() else fail Damage.truncated
  if byte != '#' { return byte }
  while byte is not '\n' | '\r' { byte = next() else fail Damage.truncated }
  byte
}
