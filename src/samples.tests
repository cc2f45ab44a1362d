// Readings and files for the tests to develop, and what the pipeline and the plain version make of
// them.
import random
import /test/whole_image
import ./camera { Camera }
import ./correction { Correction, Lamp, uncorrected, white_lamp }
import ./develop { Columns, Developer, Method, Recipe }
import ./raw
import ./sensor { Calibration, Frame, Reading, colour_at, is_odd }
import ./tone

// Readings that are all over the range, that are close enough to tie, that are only extremes, that
// are nearly all full, that are seldom extreme, or that are flat colours with a few stuck.
pub type Texture = wild | faint | harsh | blown | speckled | patchy

// Some sides are shorter than a stage's reach, and some are longer than the deepest buffer.
pub type Side = Int where 2 <= it <= 24

// White, yellow, orange, a deep shadow and black.
const palette: [[Int; 3]; 5] = [
  [2048, 4032, 2709],
  [2048, 2950, 64],
  [1680, 690, 79],
  [70, 76, 65],
  [64, 64, 64],
]

pub const usual = Calibration { black: 64, white: 4032, red: 512, green: 256, blue: 384 }

// With this one, a photosite's light is its reading.
pub const unit = Calibration { black: 0, white: 4095, red: 256, green: 256, blue: 256 }

pub const ten_by_nine = raw.Header { frame: Frame { width: 10, height: 9 }, calibration: usual }

// It leaves a full photosite of each colour at a different level below white.
pub const darker = Correction { exposure: 40, lamp: Lamp { red: 130, green: 100, blue: 70 } }

pub fn mosaic_of(frame: Frame, reading: fn(Int, Int) -> Reading) -> List<Reading> {
  List.filled_by(frame.width * frame.height, i => reading(i % frame.width, i / frame.width))
}

pub fn flat(frame: Frame, patch: [Reading; 3]) -> List<Reading> {
  mosaic_of(frame, (x, y) => patch[Int(colour_at(is_odd(x), is_odd(y)))])
}

pub fn noise(frame: Frame, texture: Texture, seed: u32) -> List<Reading> {
  var rng = random.new(seed)
  List.filled_by(frame.width * frame.height, at => Reading(i16(match texture {
    :wild => rng.below(4096)
    :faint => 60 + rng.below(40)
    :harsh => 4095 * rng.below(2)
    :blown => if rng.below(12) == 0 { rng.below(4096) } else { 4095 }
    :patchy => if rng.below(40) == 0 {
      4095 * rng.below(2)
    } else {
      patch(at % frame.width, at / frame.width, seed)
    }
    :speckled => if rng.below(50) == 0 { 4095 * rng.below(2) } else { 1000 + rng.below(500) }
  })))
}

// The seed chooses the patches' colours, and whether they lean.
fn patch(x: Int, y: Int, seed: u32) -> Int {
  var rng = random.new(seed + 100 * ((x + y * (seed % 2)) / 7) + y / 9)
  palette[rng.below(5)][Int(colour_at(is_odd(x), is_odd(y)))]
}

// What a healthy sensor reads of a scene.
pub fn shot_of(frame: Frame, pixel: fn(Int, Int) -> [u8; 3]) -> List<Reading> {
  body = Camera(100, white_lamp, 0, 1)
  var readings: List<Reading> = List.filled(frame.width * frame.height, 0)
  for y in 0..frame.height {
    pixels = List.filled_by(3 * frame.width, i => pixel(i / 3, y)[i % 3])
    body.expose_row(y, pixels, edit readings.chunk(y, frame.width))
  }

  readings
}

// What the pipeline makes of some readings.
pub fn developed(
  header: raw.Header,
  readings: [Reading],
  method: Method = :homogeneity,
  curve: tone.Curve = :natural,
  has_wide_vectors: Bool = true,
  correction: Correction = uncorrected,
) -> List<u8> {
  recipe = Recipe { correction, method, curve, has_wide_vectors }
  var developer = Developer(header, Columns.all(header.frame), recipe)
  var pixels = List.filled(3 * readings.size, u8(0))
  developer.develop(0, edit pixels, (y, edit row) => row.copy_from(readings.chunk(y, row.size)))
  pixels
}

pub fn is_grey(pixels: [u8]) -> Bool {
  pixels.chunks(3).all(pixel => pixel[0] == pixel[1] == pixel[2])
}

pub fn plain_shot(
  header: raw.Header,
  readings: [Reading],
  correction: Correction = uncorrected,
) -> whole_image.Shot {
  calibration = header.calibration
  whole_image.Shot {
    width: header.frame.width,
    height: header.frame.height,
    readings: readings.map(reading => Int(reading)),
    black: calibration.black,
    white: calibration.white,
    gains: [calibration.red, calibration.green, calibration.blue],
    exposure: correction.exposure,
    lamp: [correction.lamp.red, correction.lamp.green, correction.lamp.blue],
  }
}

pub fn whole(
  header: raw.Header,
  readings: [Reading],
  method: Method,
  curve: tone.Curve,
  correction: Correction = uncorrected,
) -> List<u8> {
  shot = plain_shot(header, readings, correction)
  picture = match method {
    :homogeneity => whole_image.homogeneity_directed(shot)
    :bilinear => whole_image.bilinear(shot)
  }

  whole_image.toned(picture, plain_curve(curve))
}

pub fn plain_curve(curve: tone.Curve) -> whole_image.Curve {
  whole_image.Curve.from_name(curve.name) else panic("the plain version has every curve")
}

pub fn raw_file(header: raw.Header, readings: [Reading]) -> List<u8> {
  var file = List<u8>()
  var encoder = raw.Encoder.start(header, edit file)
  for row in readings.chunks(header.frame.width) { encoder.add_row(row, edit file) }
  file
}

// A raw file that's tall enough to be cut into bands.
pub fn tall_raw(seed: u32 = 1) -> List<u8> {
  header = raw.Header { frame: Frame { width: 3, height: 1201 }, calibration: usual }
  raw_file(header, noise(header.frame, :wild, seed))
}

// That file, with a bit flipped in the checksum just before row `y`.
pub fn flipped_tall_raw(y: u32) -> List<u8> {
  var file = tall_raw()
  file[raw.row_offset(3, y) - 1] ^= 1
  file
}

// That file with a damaged row, a byte too short and a byte too long, and why each is refused. The
// row is each of the first, the middle and the last.
pub fn damaged_tall_raws() -> List<(List<u8>, Text)> {
  good = tall_raw()
  [
    (flipped_tall_raw(each(1, 601, 1201)), "one of its rows is damaged"),
    (copy good[..good.size - 1], "it's truncated"),
    (good + [0], "there's more data after its last row"),
  ]
}

// A flat orange picture of 3 by 4 pixels, which develops to 192, 128, 64.
pub fn orange_raw() -> List<u8> {
  frame = Frame { width: 3, height: 4 }
  header = raw.Header { frame, calibration: Calibration { ..unit, red: 512 } }
  raw_file(header, flat(frame, [1077, 903, 233]))
}

pub fn ppm_file(width: Size, height: Size, pixels: [u8]) -> List<u8> {
  concat(["P6\n{width} {height}\n255\n", pixels])
}

pub fn painted_ppm(width: Size, height: Size, pixel: fn(Int, Int) -> [u8; 3]) -> List<u8> {
  pixels = List.filled_by(3 * width * height, i => pixel(i / 3 % width, i / 3 / width)[i % 3])
  ppm_file(width, height, pixels)
}

pub fn flat_ppm(width: Size, height: Size, pixel: [u8]) -> List<u8> {
  painted_ppm(width, height, (_, _) => [pixel[0], pixel[1], pixel[2]])
}
