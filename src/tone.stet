// Tone curves, which turn linear light into the 8-bit codes of a picture.
import ./sensor { ColourRow, Light, full_scale }

pub type Curve = natural | vivid | linear

// A curve's code for each level.
pub type Table = List<u8> where it.size == full_scale + 1

// The light that a code stands for: (t + 9t² + 6t³) / 16, which is close to sRGB.
pub fn light_of(code: u8) -> Light {
  t = Int(code)
  i16(full_scale * t * (255 * 255 + 9 * 255 * t + 6 * t * t) / (16 * 255 * 255 * 255))
}

pub fn Curve.table(self) -> Table {
  match self {
    :natural => natural_table()
    :vivid => natural_table().map(with_contrast)
    :linear => List.filled_by(full_scale + 1, light => u8((255 * light + 2047) / full_scale))
  }
}

// Gives each amount of light the code that stands for the nearest amount, so it undoes `light_of`.
fn natural_table() -> Table {
  var codes = List<u8>(), code = u8(0)
  for light in 0..=full_scale {
    while code < 255 and 2 * light > light_of(code) + light_of(code + 1) { code += 1 }
    codes.push(code)
  }

  codes
}

// An S-shaped curve: the mean of t and 3t² - 2t³.
fn with_contrast(code: u8) -> u8 {
  t = Int(code)
  u8((255 * 255 * (t + 1) + t * t * (3 * 255 - 2 * t)) / (2 * 255 * 255))
}

// Writes three bytes for each pixel.
pub fn encode_row(codes: Table, colours: ColourRow, edit pixels: [u8]) {
  require pixels.size == 3 * colours.red.size

  for x in 0..colours.red.size {
    pixels[3 * x] = codes[colours.red[x]]
    pixels[3 * x + 1] = codes[colours.green[x]]
    pixels[3 * x + 2] = codes[colours.blue[x]]
  }
}

test "every curve runs from black to white, and more light is never darker" {
  codes = each(Curve.all).table()
  expect codes[0] == 0 and codes[full_scale] == 255 and codes.is_sorted()
}

test "the natural curve gives back every code" {
  codes = Curve.natural.table()
  for code in 0..=255 { expect codes[light_of(u8(code))] == code }
}

test "points on each curve, worked by hand" {
  lights = [light_of(64), light_of(128), light_of(192)]
  expect lights == [233, 903, 2154]
  expect lights.map(light => Curve.vivid.table()[light]) == [52, 128, 204]
  expect lights.map(light => Curve.linear.table()[light]) == [15, 56, 134]
}
