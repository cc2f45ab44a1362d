import server/scenarios { CommandResult, run_command, write_file }
import /test/whole_image
import ./main { exact_report, refused, with_rim_shot, with_tool }
import ./raw
import ./samples {
  Texture, damaged_tall_raws, flat, flat_ppm, noise, orange_raw, painted_ppm, plain_shot, unit,
  usual,
}
import ./sensor { Frame }

fn lamp_of(header: raw.Header, readings: [Reading], card: Rectangle, grey: Grey) -> Lamp {
  var rows = RepairedRows(header)
  survey(edit rows, card, (y, edit row) => row.copy_from(readings.chunk(y, row.size))).lamp(grey)
}

const middle = Rectangle { left: 2, top: 2, width: 4, height: 2 }

const plain = raw.Header { frame: Frame { width: 8, height: 6 }, calibration: unit }

test "each figure is rounded to the nearest, and a half goes up" {
  expect tone.light_of(128) == 903 and tone.light_of(7) == 8
  expect lamp_of(plain, flat(plain.frame, [903, 456, 457]), middle, 128)
    == Lamp { red: 100, green: 50, blue: 51 }

  // These are 12.5, 37.5 and 62.5 percent.
  expect lamp_of(plain, flat(plain.frame, [1, 3, 5]), middle, 7)
    == Lamp { red: 13, green: 38, blue: 63 }
}

test "the range is that of the rounded figures" {
  expect lamp_of(plain, flat(plain.frame, [86, 903, 903]), middle, 128).red == 10
  expect lamp_of(plain, flat(plain.frame, [233, 233, 2331]), middle, 64).blue == 1000
  expect lamp_of(plain, flat(plain.frame, [85, 903, 903]), middle, 128) fails :out_of_range
  expect lamp_of(plain, flat(plain.frame, [233, 233, 2332]), middle, 64) fails :out_of_range
}

test "light above white isn't clipped, and a reading below black is none" {
  header = raw.Header { ..plain, calibration: usual }
  var readings = flat(plain.frame, [4000, 2048, 1387])

  // Half of the blue photosites are in a dark stripe.
  for y in 0..3 { readings[16 * y + 3] = 0 }
  expect lamp_of(header, readings, middle, 255) == Lamp { red: 198, green: 50, blue: 25 }
}

test "a stuck photosite is repaired first, and only a full one in the rectangle counts as blown" {
  var readings = flat(plain.frame, [903, 903, 903])
  even = Lamp { red: 100, green: 100, blue: 100 }
  readings[each(0..48)] = each(0, 4095)
  expect lamp_of(plain, readings, middle, 128) == even

  x = each(0..8)
  readings = flat(plain.frame, [903, 903, 903])
  for y in 0..6 { readings[8 * y + x] = 4095 }
  if 2 <= x < 6 {
    expect lamp_of(plain, readings, middle, each(1, 128)) fails :blown
  } else {
    expect lamp_of(plain, readings, middle, 128) == even
  }
}

test "the largest card doesn't overflow" {
  count = 0xffff * 0xffff_ffff / 2
  calibration = Calibration { black: 0, white: 4095, red: 2560, green: 256, blue: 256 }
  found = Survey { calibration, tallies: [Tally { count, signal: 4094 * count }; 3] }
  expect found.lamp(255) == Lamp { red: 1000, green: 100, blue: 100 }
}

type Extra = Int where 0 <= it <= 5

test "the lamp is that of the whole repaired image" (
  across: [Extra; 3],
  down: [Extra; 3],
  calibration: Calibration?,
  texture: Texture,
  grey: Grey,
  seed: u32,
) {
  frame = Frame { width: 2 + across.sum(), height: 2 + down.sum() }
  header = raw.Header { frame, calibration: calibration else usual }
  card = Rectangle { left: across[0], top: down[0], width: 2 + across[1], height: 2 + down[1] }

  readings = noise(frame, texture, seed)
  figures = whole_image.card(
    plain_shot(header, readings),
    card.left,
    card.top,
    card.width,
    card.height,
    grey,
  )
  match figures {
    none => expect lamp_of(header, readings, card, grey) fails :blown
    some(rgb) if rgb.all(figure => 10 <= figure <= 1000) => expect lamp_of(
      header, readings, card, grey,
    ) == Lamp { red: rgb[0], green: rgb[1], blue: rgb[2] }
    else => expect lamp_of(header, readings, card, grey) fails :out_of_range
  }
}

test "a card's line undoes the lamp and the exposure that it was shot with" with scenarios {
  with_tool(() => {
    write_file("card.ppm", flat_ppm(8, 8, [116, 116, 116]))
    expect run_command(
      "shoot card.ppm card.raw --exposure 50 --light 130,100,60 --stuck 30000 --seed 44"
    ) == CommandResult {}
    expect run_command("card card.raw 2 2 4 4") == CommandResult { stdout: "--light 65,50,30\n" }
    expect run_command("measure card.ppm card.raw --light 65,50,30")
      == CommandResult { stdout: exact_report }
  })
}

test "card takes any rectangle that's inside the picture, and no other" with scenarios {
  with_tool(() => {
    for good in ["0 0 3 4", "0 0 2 2", "1 2 2 2"] {
      expect run_command("card - {good} --grey 128", input: orange_raw())
        == CommandResult { stdout: "--light 239,100,26\n" }
    }

    for outside in [
      "2 0 2 2",
      "0 3 2 2",
      "0 0 4 4",
      "0 0 3 5",
      "4294967295 4294967295 65535 4294967295",
    ] {
      expect run_command("card orange.raw {outside}") == CommandResult {
        exit_code: 2,
        stderr: "darkroom: the rectangle isn't inside the picture, which is 3 by 4\n",
      }
    }

    for wrong in [
      "0 0 1 2", "0 0 2 1", "-1 0 2 2", "0 0 2", "0 0 2 2 --grey 0", "0 0 2 2 --grey 256",
    ] {
      result = run_command("card orange.raw {wrong}")
      expect result.exit_code == 2 and result.stdout == ""
    }
  })
}

test "card finds its rows far down a file" with scenarios {
  top = each(0, 1, 2, 3, 600, 1199)
  scene = painted_ppm(3, 1201, (_, y) => [if top <= y < top + 2 { 116 } else { 200 }; 3])
  with_tool(() => {
    write_file("tall.ppm", scene)
    expect run_command("shoot tall.ppm tall.raw --stuck 0") == CommandResult {}
    expect run_command("card tall.raw 1 {top} 2 2")
      == CommandResult { stdout: "--light 100,100,100\n" }
  })
}

test "a card that's blown or out of range is refused" with scenarios {
  with_tool(() => {
    write_file("grey.ppm", flat_ppm(4, 4, [120, 120, 120]))
    expect run_command("shoot grey.ppm grey.raw --exposure 600 --stuck 0") == CommandResult {}
    expect run_command("card grey.raw 0 0 4 4 --grey {each(120, 1)}")
      == refused("grey.raw", Problem.blown.message)
    expect run_command("card orange.raw 0 0 2 2 --grey {each(1, 255)}")
      == refused("orange.raw", Problem.out_of_range.message)
    expect Problem.blown.message.contains("blown")
      and Problem.out_of_range.message.contains("range")
  })
}

test "a card that's far brighter than its grey is out of range" with scenarios {
  with_rim_shot(() => {
    expect run_command("card rim.raw 0 4 2 2 --grey 1")
      == refused("rim.raw", Problem.out_of_range.message)
  })
}

test "damage above, in or below a card comes ahead of its other faults" with scenarios {
  damaged = damaged_tall_raws()
  with_tool(() => {
    for (contents, reason) in damaged {
      write_file("bad.raw", contents)
      for rest in ["600 2 2", "600 2 2 --grey 1", "0 3 1201"] {
        expect run_command("card bad.raw 0 {rest}") == refused("bad.raw", reason)
      }
    }
  })
}
