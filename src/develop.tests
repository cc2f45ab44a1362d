import arrays
import /test/whole_image
import ./correction { Lamp, uncorrected }
import ./samples { Texture, darker, flat, mosaic_of, noise, shot_of, unit, usual, whole }
import ./sensor { Calibration, Frame, colour_at, is_odd }
import ./shapes { Extent, Shape, Slant }

// Some sides are shorter than a stage's reach, and some are longer than the deepest buffer.
type Side = Int where 2 <= it <= 24

fn streamed(
  header: raw.Header,
  readings: [Reading],
  method: Method = :homogeneity,
  curve: tone.Curve = :natural,
  has_wide_vectors: Bool = true,
  correction: Correction = uncorrected,
) -> List<u8> {
  recipe = Recipe { correction, method, curve, has_wide_vectors }
  var developer = Developer(header, Columns.all(header.frame), recipe)
  var pixels = List.filled(3 * readings.size, u8(0))
  developer.develop(0, edit pixels, (y, edit row) => row.copy_from(readings.chunk(y, row.size)))
  pixels
}

test "the streamed picture matches the whole-image stages" (
  width: Side,
  height: Side,
  calibration: Calibration?,
  correction: Correction?,
  texture: Texture,
  method: Method,
  curve: tone.Curve,
  has_wide_vectors: Bool,
  seed: u32,
) {
  header = raw.Header { frame: Frame { width, height }, calibration: calibration else usual }
  readings = noise(header.frame, texture, seed)
  expect streamed(header, readings, method, curve, has_wide_vectors, correction else uncorrected)
    == whole(header, readings, method, curve, correction else uncorrected)
}

// Tries it both without and with full photosites to raise.
fn expect_match(header: raw.Header, readings: [Reading], method: Method) {
  correction = each(uncorrected, darker)
  expect streamed(header, readings, method, correction: correction)
    == whole(header, readings, method, :natural, correction)
}

test "they match at every small size, where the borders overlap" {
  header = raw.Header {
    frame: Frame { width: each(2..=6), height: each(2..=6) },
    calibration: usual,
  }

  readings = noise(header.frame, each(Texture.all), 1)
  method = each(Method.all)
  expect_match(header, readings, method)
}

test "they match on rows that are a few vectors wide" {
  header = raw.Header {
    frame: Frame { width: each(31, 32, 33, 75), height: 5 },
    calibration: usual,
  }

  readings = noise(header.frame, each(Texture.all), 2)
  expect_match(header, readings, :bilinear)
}

test "they match where strips meet, and where the last one is narrower than its halo" {
  header = raw.Header {
    frame: Frame { width: each(240, 243, 252, 500), height: 4 },
    calibration: usual,
  }

  readings = noise(header.frame, :wild, 3)
  method = each(Method.all)
  expect_match(header, readings, method)
}

test "they match wherever the last batch of rows ends" {
  header = raw.Header { frame: Frame { width: 5, height: each(7..=44) }, calibration: usual }
  readings = noise(header.frame, :wild, 4)
  method = each(Method.all)
  expect_match(header, readings, method)
}

test "any columns match the whole image's, on either side of where strips meet" {
  header = raw.Header { frame: Frame { width: 735, height: 2 }, calibration: usual }
  readings = noise(header.frame, :wild, 5)
  method = each(Method.all)
  full = whole(header, readings, method, :natural)
  recipe = Recipe { correction: uncorrected, method, curve: :natural, has_wide_vectors: false }
  edges = [0, 1, 239, 240, 241, 256, 480, 497, 734, 735]
  for i, left in edges {
    for right in edges[i + 1..] {
      width = right - left
      var developer = Developer(header, Columns { left, width }, recipe)
      var pixels = List.filled(3 * width * 2, u8(0))
      developer.develop(0, edit pixels, (y, edit row) => row.copy_from(readings.chunk(y, row.size)))
      expect pixels == whole_image.cropped(full, 735, left, 0, width, 2)
    }
  }
}

test "a flat patch of any colour stays flat" (
  width: Side,
  height: Side,
  calibration: Calibration?,
  correction: Correction?,
  patch: [Reading; 3],
  method: Method,
) {
  header = raw.Header { frame: Frame { width, height }, calibration: calibration else usual }
  readings = flat(header.frame, patch)
  pixels = streamed(header, readings, method, correction: correction else uncorrected)
  expect pixels.size == 3 * width * height
  for pixel in pixels.chunks(3) { expect pixel == pixels[..3] }
}

test "a blown picture is white, whatever the gains" (calibration: Calibration, over: Reading) {
  header = raw.Header { frame: Frame { width: 5, height: 4 }, calibration }
  readings = mosaic_of(header.frame, (_, _) => max(over, calibration.white))
  expect streamed(header, readings, each(Method.all)) == List.filled(60, u8(255))
}

test "a blown picture is neutral, whatever the options" (
  calibration: Calibration?,
  correction: Correction,
  over: [Reading; 3],
  curve: tone.Curve,
) {
  header = raw.Header { frame: Frame { width: 5, height: 4 }, calibration: calibration else usual }
  readings: List<Reading> =
    flat(header.frame, over).map(reading => max(reading, header.calibration.white))
  expect is_grey(streamed(header, readings, each(Method.all), curve, correction: correction))
}

// Half of these are full.
type Strong = Int where 0 <= it < 8192

test "a flat patch is never darker for more light or a higher exposure" (
  patches: [[Strong; 2]; 3],
  a: Correction,
  b: Correction,
  method: Method,
  curve: tone.Curve,
) {
  header = raw.Header { frame: Frame { width: 3, height: 2 }, calibration: usual }
  dim = flat(
    header.frame,
    arrays.map(patches, pair => Reading(i16(min(min(pair[0], pair[1]), 4095)))),
  )
  bright =
    flat(header.frame, arrays.map(patches, pair => Reading(i16(min(max(pair[0], pair[1]), 4095)))))
  lower = Correction { ..a, exposure: min(a.exposure, b.exposure) }
  higher = Correction { ..a, exposure: max(a.exposure, b.exposure) }
  (readings, correction) = each((bright, lower), (dim, higher))
  before = streamed(header, dim, method, curve, correction: lower)
  for i, code in streamed(header, readings, method, curve, correction: correction) {
    expect code >= before[i]
  }
}

const ten_by_nine = raw.Header { frame: Frame { width: 10, height: 9 }, calibration: usual }

test "a stuck photosite vanishes from a flat patch, even at a border" {
  healthy = flat(ten_by_nine.frame, [1500, 900, 400])
  var readings = copy healthy
  readings[each(0..90)] = each(usual.black, usual.white)
  correction = each(uncorrected, darker)
  expect streamed(ten_by_nine, readings, correction: correction)
    == streamed(ten_by_nine, healthy, correction: correction)
}

// Most of these are at or near black or white, where a stuck photosite hardly stands out.
type Shade = low(Slant, Extent) | high(Slant, Extent) | other(Reading)

fn Shade.reading(self) -> Reading {
  match self {
    :low(offset, times) => i16(usual.black + offset * times)
    :high(offset, times) => i16(usual.white + offset * times)
    :other(reading) => reading
  }
}

type Roomy = Int where 4 <= it <= 40

test "a lone stuck photosite leaves no trace on any flat colour" (
  width: Roomy,
  height: Roomy,
  patch: [Shade; 3],
  at: u16,
  correction: Correction?,
  method: Method,
) {
  header = raw.Header { frame: Frame { width, height }, calibration: usual }
  healthy = flat(header.frame, arrays.map(patch, shade => shade.reading()))
  var readings = copy healthy
  readings[at % readings.size] = each(usual.black, usual.white)
  expect streamed(header, readings, method, correction: correction else uncorrected)
    == streamed(header, healthy, method, correction: correction else uncorrected)
}

type Near = Int where -2 <= it <= 3
type Room = Int where 0 <= it <= 18

// `room` is how many pixels there are to the left, right, top and bottom, besides the first two.
test "a lone stuck photosite leaves no trace beside an upright or level edge between any colours" (
  room: [Room; 4],
  patches: [[Shade; 3]; 2],
  edge: Near,
  is_upright: Bool,
  correction: Correction?,
  method: Method,
) {
  frame = Frame { width: 5 + room[0] + room[1], height: 5 + room[2] + room[3] }
  (header, left, top) = (raw.Header { frame, calibration: usual }, 2 + room[0], 2 + room[2])
  healthy = mosaic_of(frame, (x, y) => {
    side = Int((if is_upright { x - left } else { y - top }) >= edge)
    patches[side][Int(colour_at(is_odd(x), is_odd(y)))].reading()
  })

  var readings = copy healthy
  readings[top * frame.width + left] = each(usual.black, usual.white)
  expect streamed(header, readings, method, correction: correction else uncorrected)
    == streamed(header, healthy, method, correction: correction else uncorrected)
}

test "any two stuck photosites vanish, unless one is at a border and the other is two further in" {
  header = raw.Header { frame: Frame { width: 6, height: 5 }, calibration: usual }
  healthy = flat(header.frame, [1500, 900, 400])
  (first, stuck) = (each(0..30), each(usual.black, usual.white))
  (x, y) = (first % 6, first / 6)
  own = 3 * first + Int(colour_at(is_odd(x), is_odd(y)))
  expected = streamed(header, healthy, :bilinear)[own]
  for second in 0..30 {
    var readings = copy healthy
    (readings[first], readings[second]) = (stuck, stuck)
    (i, j) = (second % 6 - x, second / 6 - y)
    is_inward =
      (i == 2 and x < 2) or (i == -2 and x >= 4) or (j == 2 and y < 2) or (j == -2 and y >= 3)
    is_missed = is_inward and i is -2 | 0 | 2 and j is -2 | 0 | 2
    expect (streamed(header, readings, :bilinear)[own] == expected) == not is_missed
  }
}

test "two neighbouring stuck photosites vanish, without blurring the edge that they're on" {
  healthy = mosaic_of(ten_by_nine.frame, (_, y) => if y < 5 { 1800 } else { 300 })
  var readings = copy healthy
  for at in [44, each(45, 46, 64, 66)] { readings[at] = usual.white }
  expect streamed(ten_by_nine, readings) == streamed(ten_by_nine, healthy)
}

test "a blown line that's one pixel wide isn't taken for stuck photosites" {
  readings = mosaic_of(ten_by_nine.frame, (x, _) => if x == 4 { usual.white } else { 300 })
  pixels = streamed(ten_by_nine, readings)
  for y in 0..9 {
    expect pixels[3 * (10 * y + 4) + Int(colour_at(false, is_odd(y)))] == 255
  }
}

test "a full photosite takes the light of one that touches it, but doesn't pass that on" {
  header = raw.Header { frame: Frame { width: 10, height: 9 }, calibration: unit }
  correction = Correction { exposure: 20, lamp: Lamp { red: 20, green: 100, blue: 100 } }

  // Green and blue are full at a fifth of white. One red photosite is brighter, and the rest
  // aren't.
  var readings = flat(header.frame, [100, 4095, 4095])
  readings[54] = 2154
  pixels = streamed(header, readings, each(Method.all), :linear, correction: correction)
  for at in 0..90 {
    (x, y) = (at % 10, at / 10)
    colour = colour_at(is_odd(x), is_odd(y))
    expect pixels[3 * at + Int(colour)]
      == if 3 <= x <= 5 and 4 <= y <= 6 { 134 } else if colour == :red { 6 } else { 51 }
  }
}

test "a glint of three pixels by three has no hole in its middle" {
  readings = mosaic_of(ten_by_nine.frame, (x, y) => {
    if 3 <= x <= 5 and 3 <= y <= 5 { usual.white } else { 300 }
  })

  expect streamed(ten_by_nine, readings)[3 * 44 + 1] == 255
}

// A white that just fills the green photosites doesn't fill the less sensitive ones.
table Ink | patch: [Reading; 3] | code: u8 {
  blown   | [4095, 4095, 4095]  | 255
  white   | [2048, 4032, 2709]  | 255
  black   | [64, 64, 64]        | 0
}

type Detail = Shape where it is not :edge(_, _, _)
type Ground = Int where 70 <= it <= 1900
type Middle = Int where 4 <= it <= 7

test "a white or black mark of any shape isn't taken for stuck photosites" (
  mark: Detail,
  ink: Ink,
  ground: [Ground; 3],
  left: Middle,
  top: Middle,
  method: Method,
) {
  header = raw.Header { frame: Frame { width: 16, height: 16 }, calibration: usual }
  readings = mosaic_of(header.frame, (x, y) => {
    colour = Int(colour_at(is_odd(x), is_odd(y)))
    if mark.covers(:fine, x - left, y - top) { ink.patch[colour] } else { i16(ground[colour]) }
  })

  // A line may lose its ends, which are at the borders. Where a border cuts a step of a line that's
  // under two pixels thick, what's left of the step juts out, and may be lost too.
  margin = if mark is :stripe(a, b, extra) and 0 < 2 * extra < max(a.abs(), b.abs()) {
    2
  } else {
    1
  }

  pixels = streamed(header, readings, method)
  for y in margin..16 - margin {
    for x in margin..16 - margin {
      own = pixels[3 * (16 * y + x) + Int(colour_at(is_odd(x), is_odd(y)))]
      if mark.covers(:fine, x - left, y - top) { expect own == ink.code }
    }
  }
}

type Midtone = Int where 500 <= it <= 1500

test "a stuck photosite isn't taken for detail beside a straight edge between any colours" (
  across: Slant,
  down: Slant,
  offset: Slant,
  patches: [[Reading; 3]; 2],
  healthy: [Midtone; 2],
  left: Middle,
  top: Middle,
) {
  header = raw.Header { frame: Frame { width: 12, height: 12 }, calibration: usual }
  own = Int(colour_at(is_odd(left), is_odd(top)))
  var readings = mosaic_of(header.frame, (x, y) => {
    side = Int(across * (x - left) + down * (y - top) > offset)
    colour = Int(colour_at(is_odd(x), is_odd(y)))
    if colour == own { i16(healthy[side]) } else { patches[side][colour] }
  })

  readings[12 * top + left] = each(usual.black, usual.white)
  expect 0 < streamed(header, readings, :bilinear)[3 * (12 * top + left) + own] < 255
}

fn is_grey(pixels: [u8]) -> Bool {
  pixels.chunks(3).all(pixel => pixel[0] == pixel[1] == pixel[2])
}

test "fine grey stripes stay grey in either direction, where bilinear makes a rainbow" {
  header = raw.Header { frame: Frame { width: 14, height: 14 }, calibration: unit }
  is_upright = each(true, false)
  period = each(3, 4, 5)
  readings = mosaic_of(header.frame, (x, y) => {
    if (if is_upright { x } else { y }) % period == 0 { 3000 } else { 400 }
  })

  expect is_grey(streamed(header, readings, :homogeneity))
  expect not is_grey(streamed(header, readings, :bilinear))
}

test "fine stripes of shading on a strong colour keep that colour" {
  header = raw.Header { frame: Frame { width: 14, height: 14 }, calibration: unit }
  (lit, shaded) = (flat(header.frame, [3992, 792, 72]), flat(header.frame, [992, 192, 12]))
  readings =
    mosaic_of(header.frame, (x, y) => if x % 3 == 0 { lit[14 * y + x] } else { shaded[14 * y + x] })
  pixels = streamed(header, readings)
  (light, dark) = (streamed(header, lit), streamed(header, shaded))
  for i in 0..14 * 14 {
    expect pixels[3 * i..3 * i + 3] == if i % 14 % 3 == 0 { light[..3] } else { dark[..3] }
  }
}

test "a healthy photosite that's just full, on a shaded white scale beside a vein, is left alone" {
  var readings = mosaic_of(ten_by_nine.frame, (x, y) => if y < 5 { i16(3000 + x) } else { 100 })
  readings[44] = usual.white
  expect streamed(ten_by_nine, readings, each(Method.all))[3 * 44 + 1] == 255
}

const white: [u8; 3] = [255, 255, 255]
const twenty_square = raw.Header { frame: Frame { width: 20, height: 20 }, calibration: usual }

// The brightest colour of each pixel, in the picture of a scene that has two colours.
fn brightest_codes(inside: [u8; 3], outside: [u8; 3], is_inside: fn(Int, Int) -> Bool) -> List<u8> {
  readings = shot_of(twenty_square.frame, (x, y) => if is_inside(x, y) { inside } else { outside })
  streamed(twenty_square, readings).chunks(3).map(rgb => max(max(rgb[0], rgb[1]), rgb[2]))
}

type Central = Int where 8 <= it <= 11

table Pigment | colour: [u8; 3] | least: u8 {
  yellow      | [255, 220, 0]   | 210
  orange      | [232, 108, 16]  | 125
}

test "no pixel is dark where white meets yellow or orange, in any shape" (
  shape: Shape,
  left: Central,
  top: Central,
) {
  pigment = each(Pigment.all)
  (inside, outside) = each((white, pigment.colour), (pigment.colour, white))
  for code in brightest_codes(inside, outside, (x, y) => shape.covers(:bold, x - left, y - top)) {
    expect code >= pigment.least
  }
}

test "a vein that crosses a rim of white and yellow leaves no dark dots beside it" (
  rim: (Slant, Slant),
  across: Slant,
  down: Slant,
  left: Central,
  top: Central,
) {
  in_vein = List.filled_by(400, at => {
    Shape.stripe(across, down, 0).covers(:bold, at % 20 - left, at / 20 - top)
  })

  readings = shot_of(twenty_square.frame, (x, y) => {
    if in_vein[20 * y + x] { return [25, 20, 15] }
    if rim.0 * (x - left) + rim.1 * (y - top) > 0 { white } else { Pigment.yellow.colour }
  })

  pixels = streamed(twenty_square, readings)
  for y in 3..17 {
    for x in 3..17 {
      touches_vein =
        [-1, 0, 1].any(j => in_vein[20 * (y + j) + x - 1..20 * (y + j) + x + 2].has(true))
      expect touches_vein or pixels.chunk(20 * y + x, 3).any(code => code >= 180)
    }
  }
}

type Bright = u8 where it >= 230
type Channel = Int where 0 <= it < 3

// It leaves out the places where a bright colour can give just the readings of a thin dark line:
// the borders, thin slanting stripes of green or purple, and a spot of three by two that has no
// green, once repair has taken one of its photosites for a dead one.
test "no pixel is dark where white meets any bright colour" (
  shape: Shape,
  left: Central,
  top: Central,
  others: [u8; 3],
  bright: Bright,
  channel: Channel,
) {
  var colour = others
  colour[channel] = bright
  (inside, outside) = each((white, colour), (colour, white))
  is_thin = shape is :stripe(a, b, extra) and a * b != 0 and extra < max(a.abs(), b.abs())
  is_green_or_purple =
    inside[1] > max(inside[0], inside[2]) or inside[1] < min(inside[0], inside[2])
  is_sliver =
    List.filled_by(400, at => shape.covers(:bold, at % 20 - left, at / 20 - top)).count(b => b) == 6
  if (is_thin and is_green_or_purple) or (is_sliver and tone.light_of(inside[1]) == 0) { return }
  codes = brightest_codes(inside, outside, (x, y) => shape.covers(:bold, x - left, y - top))
  for y in 5..15 {
    for x in 5..15 { expect codes[20 * y + x] >= 180 }
  }
}

test "a dark line that's one pixel wide stays dark on white, at any angle and length" (
  across: Slant,
  down: Slant,
  longer: Extent,
  left: Central,
  top: Central,
) {
  // A diagonal that's only on green photosites gets a cast, which is most of the room in these.
  (ink, most): ([u8; 3], u8) = each(([12; 3], 80), ([70, 40, 10], 130), ([100; 3], 170))

  // Three pixels that bend are only a speck.
  is_straight = across * down == 0 or across.abs() == down.abs()
  reach = each(max(1 + longer, if is_straight { 1 } else { 2 }), 20)
  covers = List.filled_by(400, at => {
    (x, y) = (at % 20 - left, at / 20 - top)
    Shape.stripe(across, down, 0).covers(:fine, x, y) and max(x.abs(), y.abs()) <= reach
  })

  for at, code in brightest_codes(ink, white, (x, y) => covers[20 * y + x]) {
    if covers[at] { expect code <= most }
  }
}

test "thin dark lines stay dark where they cross or turn a corner" {
  (left, top, start) = (each(9, 10), each(9, 10), each(0, 1))
  covers = List.filled_by(400, at => {
    (x, y) = (at % 20 - left, at / 20 - top)
    x * y == 0 and (start == 0 or x + y >= 0)
  })

  for at, code in brightest_codes([25, 20, 15], white, (x, y) => covers[20 * y + x]) {
    if covers[at] { expect code <= 60 }
  }
}
