import /test/whole_image
import ./raw
import ./samples { Texture, flat, noise, plain_shot, unit, usual }
import ./sensor { Frame }

fn lamp_of(header: raw.Header, readings: [Reading], card: Rectangle, grey: Grey) -> Lamp {
  var rows = RepairedRows(header)
  survey(edit rows, card, (y, edit row) => row.copy_from(readings.chunk(y, row.size))).lamp(grey)
}

const middle = Rectangle { left: 2, top: 2, width: 4, height: 2 }

const plain = raw.Header { frame: Frame { width: 8, height: 6 }, calibration: unit }

test "each figure is rounded to the nearest, and a half goes up" {
  expect tone.light_of(128) == 903 and tone.light_of(7) == 8
  expect lamp_of(plain, flat(plain.frame, [903, 456, 457]), middle, 128)
    == Lamp { red: 100, green: 50, blue: 51 }

  // These are 12.5, 37.5 and 62.5 percent.
  expect lamp_of(plain, flat(plain.frame, [1, 3, 5]), middle, 7)
    == Lamp { red: 13, green: 38, blue: 63 }
}

test "the range is that of the rounded figures" {
  expect lamp_of(plain, flat(plain.frame, [86, 903, 903]), middle, 128).red == 10
  expect lamp_of(plain, flat(plain.frame, [233, 233, 2331]), middle, 64).blue == 1000
  expect lamp_of(plain, flat(plain.frame, [85, 903, 903]), middle, 128) fails :out_of_range
  expect lamp_of(plain, flat(plain.frame, [233, 233, 2332]), middle, 64) fails :out_of_range
}

test "light above white isn't clipped, and a reading below black is none" {
  header = raw.Header { ..plain, calibration: usual }
  var readings = flat(plain.frame, [4000, 2048, 1387])

  // Half of the blue photosites are in a dark stripe.
  for y in 0..3 { readings[16 * y + 3] = 0 }
  expect lamp_of(header, readings, middle, 255) == Lamp { red: 198, green: 50, blue: 25 }
}

test "a stuck photosite is repaired first, and only a full one in the rectangle counts as blown" {
  var readings = flat(plain.frame, [903, 903, 903])
  even = Lamp { red: 100, green: 100, blue: 100 }
  readings[each(0..48)] = each(0, 4095)
  expect lamp_of(plain, readings, middle, 128) == even

  x = each(0..8)
  readings = flat(plain.frame, [903, 903, 903])
  for y in 0..6 { readings[8 * y + x] = 4095 }
  if 2 <= x < 6 {
    expect lamp_of(plain, readings, middle, each(1, 128)) fails :blown
  } else {
    expect lamp_of(plain, readings, middle, 128) == even
  }
}

test "the largest card doesn't overflow" {
  count = 0xffff * 0xffff_ffff / 2
  calibration = Calibration { black: 0, white: 4095, red: 2560, green: 256, blue: 256 }
  found = Survey { calibration, tallies: [Tally { count, signal: 4094 * count }; 3] }
  expect found.lamp(255) == Lamp { red: 1000, green: 100, blue: 100 }
}

type Extra = Int where 0 <= it <= 5

test "the lamp is that of the whole repaired image" (
  across: [Extra; 3],
  down: [Extra; 3],
  calibration: Calibration?,
  texture: Texture,
  grey: Grey,
  seed: u32,
) {
  frame = Frame { width: 2 + across.sum(), height: 2 + down.sum() }
  header = raw.Header { frame, calibration: calibration else usual }
  card = Rectangle { left: across[0], top: down[0], width: 2 + across[1], height: 2 + down[1] }

  readings = noise(frame, texture, seed)
  figures = whole_image.card(
    plain_shot(header, readings),
    card.left,
    card.top,
    card.width,
    card.height,
    grey,
  )
  match figures {
    none => expect lamp_of(header, readings, card, grey) fails :blown
    some(rgb) if rgb.all(figure => 10 <= figure <= 1000) => expect lamp_of(
      header, readings, card, grey,
    ) == Lamp { red: rgb[0], green: rgb[1], blue: rgb[2] }
    else => expect lamp_of(header, readings, card, grey) fails :out_of_range
  }
}
