// First that stuck photosites vanish, and then that real detail survives.
import arrays
import server/scenarios { CommandResult, read_file_bytes, run_command, write_file }
import ./correction { Correction, uncorrected }
import ./develop { Method }
import ./main { with_tool }
import ./raw
import ./samples { darker, developed, flat, flat_ppm, mosaic_of, painted_ppm, ten_by_nine, usual }
import ./sensor { Frame, colour_at, is_odd }
import ./shapes { Extent, Shape, Slant }

test "a stuck photosite vanishes from a flat patch, even at a border" {
  healthy = flat(ten_by_nine.frame, [1500, 900, 400])
  var readings = copy healthy
  readings[each(0..90)] = each(usual.black, usual.white)
  correction = each(uncorrected, darker)
  expect developed(ten_by_nine, readings, correction: correction)
    == developed(ten_by_nine, healthy, correction: correction)
}

// Most of these are at or near black or white, where a stuck photosite hardly stands out.
type Shade = low(Slant, Extent) | high(Slant, Extent) | other(Reading)

fn Shade.reading(self) -> Reading {
  match self {
    :low(offset, times) => i16(usual.black + offset * times)
    :high(offset, times) => i16(usual.white + offset * times)
    :other(reading) => reading
  }
}

type Roomy = Int where 4 <= it <= 40

test "a lone stuck photosite leaves no trace on any flat colour" (
  width: Roomy,
  height: Roomy,
  patch: [Shade; 3],
  at: u16,
  correction: Correction?,
  method: Method,
) {
  header = raw.Header { frame: Frame { width, height }, calibration: usual }
  healthy = flat(header.frame, arrays.map(patch, shade => shade.reading()))
  var readings = copy healthy
  readings[at % readings.size] = each(usual.black, usual.white)
  expect developed(header, readings, method, correction: correction else uncorrected)
    == developed(header, healthy, method, correction: correction else uncorrected)
}

type Near = Int where -2 <= it <= 3
type Room = Int where 0 <= it <= 18

// `room` is how many pixels there are to the left, right, top and bottom, besides the first two.
test "a lone stuck photosite leaves no trace beside an upright or level edge between any colours" (
  room: [Room; 4],
  patches: [[Shade; 3]; 2],
  edge: Near,
  is_upright: Bool,
  correction: Correction?,
  method: Method,
) {
  frame = Frame { width: 5 + room[0] + room[1], height: 5 + room[2] + room[3] }
  (header, left, top) = (raw.Header { frame, calibration: usual }, 2 + room[0], 2 + room[2])
  healthy = mosaic_of(frame, (x, y) => {
    side = Int((if is_upright { x - left } else { y - top }) >= edge)
    patches[side][Int(colour_at(is_odd(x), is_odd(y)))].reading()
  })

  var readings = copy healthy
  readings[top * frame.width + left] = each(usual.black, usual.white)
  expect developed(header, readings, method, correction: correction else uncorrected)
    == developed(header, healthy, method, correction: correction else uncorrected)
}

type Midtone = Int where 500 <= it <= 1500
type Middle = Int where 4 <= it <= 7

test "a stuck photosite isn't taken for detail beside a straight edge between any colours" (
  across: Slant,
  down: Slant,
  offset: Slant,
  patches: [[Reading; 3]; 2],
  healthy: [Midtone; 2],
  left: Middle,
  top: Middle,
) {
  header = raw.Header { frame: Frame { width: 12, height: 12 }, calibration: usual }
  own = Int(colour_at(is_odd(left), is_odd(top)))
  var readings = mosaic_of(header.frame, (x, y) => {
    side = Int(across * (x - left) + down * (y - top) > offset)
    colour = Int(colour_at(is_odd(x), is_odd(y)))
    if colour == own { i16(healthy[side]) } else { patches[side][colour] }
  })

  readings[12 * top + left] = each(usual.black, usual.white)
  expect 0 < developed(header, readings, :bilinear)[3 * (12 * top + left) + own] < 255
}

test "any two stuck photosites vanish, unless one is at a border and the other is two further in" {
  header = raw.Header { frame: Frame { width: 6, height: 5 }, calibration: usual }
  healthy = flat(header.frame, [1500, 900, 400])
  (first, stuck) = (each(0..30), each(usual.black, usual.white))
  (x, y) = (first % 6, first / 6)
  own = 3 * first + Int(colour_at(is_odd(x), is_odd(y)))
  expected = developed(header, healthy, :bilinear)[own]
  for second in 0..30 {
    var readings = copy healthy
    (readings[first], readings[second]) = (stuck, stuck)
    (i, j) = (second % 6 - x, second / 6 - y)
    is_inward =
      (i == 2 and x < 2) or (i == -2 and x >= 4) or (j == 2 and y < 2) or (j == -2 and y >= 3)
    is_missed = is_inward and i is -2 | 0 | 2 and j is -2 | 0 | 2
    expect (developed(header, readings, :bilinear)[own] == expected) == not is_missed
  }
}

test "two neighbouring stuck photosites vanish, without blurring the edge that they're on" {
  healthy = mosaic_of(ten_by_nine.frame, (_, y) => if y < 5 { 1800 } else { 300 })
  var readings = copy healthy
  for at in [44, each(45, 46, 64, 66)] { readings[at] = usual.white }
  expect developed(ten_by_nine, readings) == developed(ten_by_nine, healthy)
}

test "a dead photosite leaves no dot on flat orange, or in a brightened shadow" with scenarios {
  with_tool(() => {
    write_file("orange.ppm", flat_ppm(300, 90, [232, 108, 16]))
    expect run_command("shoot orange.ppm orange.raw") == CommandResult {}
    expect run_command("develop orange.raw out.ppm --crop 227,82,1,1") == CommandResult {}
    expect read_file_bytes("out.ppm") == flat_ppm(1, 1, [232, 108, 15])

    write_file("rust.ppm", flat_ppm(8, 8, [120, 60, 40]))
    expect run_command("shoot rust.ppm rust.raw --exposure 20 --stuck 15000 --seed 174")
      == CommandResult {}
    expect run_command("develop rust.raw out.ppm --exposure 500") == CommandResult {}
    expect read_file_bytes("out.ppm") == flat_ppm(8, 8, [120, 60, 39])
  })
}

test "a stuck photosite leaves no dot beside the edge between brown and cream" with scenarios {
  (brown, cream): ([u8; 3], [u8; 3]) = ([25, 20, 15], [240, 235, 220])
  (seed, at, expected) = each((889, "28,18", brown), (1993, "31,8", cream))
  with_tool(() => {
    write_file("edge.ppm", painted_ppm(60, 60, (x, _) => if x < 30 { brown } else { cream }))
    expect run_command("shoot edge.ppm edge.raw --seed {seed}") == CommandResult {}
    expect run_command("develop edge.raw out.ppm --crop {at},1,1") == CommandResult {}
    expect read_file_bytes("out.ppm") == flat_ppm(1, 1, expected)
  })
}

test "a stuck photosite leaves no dot beside an overexposed edge between greys" with scenarios {
  edge = painted_ppm(12, 8, (x, _) => [if x < 6 { 40 } else { 120 }; 3])
  with_tool(() => {
    write_file("edge.ppm", edge)
    expect run_command(
      "shoot edge.ppm edge.raw --exposure 450 --stuck 10000 --seed {each(51, 178)}"
    ) == CommandResult {}
    expect run_command("develop edge.raw out.ppm --light 450,450,450") == CommandResult {}
    expect read_file_bytes("out.ppm") == edge
    expect run_command("develop edge.raw - --light 450,450,450 --crop 4,4,4,3")
      == CommandResult { stdout: "P6\n4 3\n255\n" + "((((((xxxxxx".repeat(3) }
  })
}

test "a blown line that's one pixel wide isn't taken for stuck photosites" {
  readings = mosaic_of(ten_by_nine.frame, (x, _) => if x == 4 { usual.white } else { 300 })
  pixels = developed(ten_by_nine, readings)
  for y in 0..9 {
    expect pixels[3 * (10 * y + 4) + Int(colour_at(false, is_odd(y)))] == 255
  }
}

test "a glint of three pixels by three has no hole in its middle" {
  readings = mosaic_of(ten_by_nine.frame, (x, y) => {
    if 3 <= x <= 5 and 3 <= y <= 5 { usual.white } else { 300 }
  })

  expect developed(ten_by_nine, readings)[3 * 44 + 1] == 255
}

test "a healthy photosite that's just full, on a shaded white scale beside a vein, is left alone" {
  var readings = mosaic_of(ten_by_nine.frame, (x, y) => if y < 5 { i16(3000 + x) } else { 100 })
  readings[44] = usual.white
  expect developed(ten_by_nine, readings, each(Method.all))[3 * 44 + 1] == 255
}

// A white that just fills the green photosites doesn't fill the less sensitive ones.
table Ink | patch: [Reading; 3] | code: u8 {
  blown   | [4095, 4095, 4095]  | 255
  white   | [2048, 4032, 2709]  | 255
  black   | [64, 64, 64]        | 0
}

type Detail = Shape where it is not :edge(_, _, _)
type Ground = Int where 70 <= it <= 1900

test "a white or black mark of any shape isn't taken for stuck photosites" (
  mark: Detail,
  ink: Ink,
  ground: [Ground; 3],
  left: Middle,
  top: Middle,
  method: Method,
) {
  header = raw.Header { frame: Frame { width: 16, height: 16 }, calibration: usual }
  readings = mosaic_of(header.frame, (x, y) => {
    colour = Int(colour_at(is_odd(x), is_odd(y)))
    if mark.covers(:fine, x - left, y - top) { ink.patch[colour] } else { i16(ground[colour]) }
  })

  // A line may lose its ends, which are at the borders. Where a border cuts a step of a line that's
  // under two pixels thick, what's left of the step juts out, and may be lost too.
  margin = if mark is :stripe(a, b, extra) and 0 < 2 * extra < max(a.abs(), b.abs()) {
    2
  } else {
    1
  }

  pixels = developed(header, readings, method)
  for y in margin..16 - margin {
    for x in margin..16 - margin {
      own = pixels[3 * (16 * y + x) + Int(colour_at(is_odd(x), is_odd(y)))]
      if mark.covers(:fine, x - left, y - top) { expect own == ink.code }
    }
  }
}
