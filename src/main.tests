// These tests run the real main on a simulated machine.
import server/scenarios {
  CommandResult, check_all_or_nothing, read_file, read_file_bytes, run_command, write_file,
}
import sim
import /test/whole_image
import ./samples {
  Texture, damaged_tall_raws, flat_ppm, flipped_tall_raw, noise, orange_raw, painted_ppm, ppm_file,
  raw_file, tall_raw, usual,
}
import ./sensor { Frame }

fn with_tool(scene: fn()) {
  scenarios.run(main, autostart: false, () => {
    write_file("orange.raw", orange_raw())
    scene()
  })
}

fn refused(name: Str, reason: Str) -> CommandResult {
  CommandResult { exit_code: 1, stderr: "darkroom: \"{name}\" is refused: {reason}\n" }
}

const exact_report = """
  method          RMS error          PSNR  false colour
  homogeneity          0.00         exact         0.00%
  bilinear             0.00         exact         0.00%

  """

test "develop writes a picture with the chosen curve" with scenarios {
  with_tool(() => {
    expect run_command("develop orange.raw out.ppm") == CommandResult {}
    expect read_file_bytes("out.ppm") == flat_ppm(3, 4, [192, 128, 64])
    expect run_command("develop - out.ppm --curve vivid", input: orange_raw()) == CommandResult {}
    expect read_file_bytes("out.ppm") == flat_ppm(3, 4, [204, 128, 52])
  })
}

test "a raw file that's cut short anywhere is refused, and the old picture is kept" with scenarios {
  with_tool(() => {
    write_file("out.ppm", "old")
    for size in 0..orange_raw().size {
      write_file("cut.raw", orange_raw()[..size])
      expect run_command("develop cut.raw out.ppm") == refused("cut.raw", "it's truncated")
      expect read_file("out.ppm") == "old"
    }
  })
}

test "a malformed raw file is refused, and no picture is made" with scenarios {
  var flipped = orange_raw()
  flipped[flipped.size - 6] ^= 1
  (contents, reason) = each(
    (flipped, "one of its rows is damaged"),
    (orange_raw() + [0], "there's more data after its last row"),
    (flat_ppm(3, 4, [1, 2, 3]), "it isn't a wing raw file"),
  )

  with_tool(() => {
    write_file("bad.raw", contents)
    expect run_command("develop bad.raw out.ppm") == refused("bad.raw", reason)
    expect read_file("out.ppm") is none
  })
}

test "a missing file, a wrong option or an output that is the input exits with 2" with scenarios {
  with_tool(() => {
    expect run_command("develop x out.ppm")
      == CommandResult { exit_code: 2, stderr: "darkroom: \"x\": no such file or folder\n" }
    expect run_command("develop orange.raw out.ppm --curve sepia").exit_code == 2
    expect run_command("develop orange.raw ./orange.raw")
      == CommandResult { exit_code: 2, stderr: "darkroom: the output would overwrite the input\n" }
    expect read_file_bytes("orange.raw") == orange_raw()
  })
}

test "whatever fails, the picture is the old one or the new one" with scenarios {
  with_tool(() => {
    write_file("out.ppm", "old")
    check_all_or_nothing("develop orange.raw out.ppm")
  })
}

test "a flat colour comes back from the sensor" with scenarios {
  with_tool(() => {
    write_file("flat.ppm", flat_ppm(5, 3, [250, 120, 40]))
    expect run_command("shoot flat.ppm flat.raw --stuck 0") == CommandResult {}
    expect run_command("develop flat.raw out.ppm") == CommandResult {}
    expect read_file_bytes("out.ppm") == flat_ppm(5, 3, [250, 120, 40])
  })
}

test "a coloured lamp tints the shot, and leaves its header alone" with scenarios {
  with_tool(() => {
    write_file("white.ppm", flat_ppm(5, 3, [255, 255, 255]))
    expect run_command("shoot white.ppm plain.raw --stuck 0") == CommandResult {}
    expect run_command("shoot white.ppm warm.raw --stuck 0 --light 100,50,25") == CommandResult {}
    expect run_command("develop warm.raw out.ppm --curve linear") == CommandResult {}
    expect read_file_bytes("out.ppm") == flat_ppm(5, 3, [255, 127, 64])
    [some(plain), some(warm)] =
      [read_file_bytes("plain.raw"), read_file_bytes("warm.raw")] else panic("both were shot")
    expect plain[..raw.header_size] == warm[..raw.header_size]
    expect run_command("shoot white.ppm bad.raw --light 100,50").exit_code == 2
  })
}

test "develop and measure undo an exposure and a lamp" with scenarios {
  (shot_with, undone_by) = each(
    ("--exposure 25", "--exposure 400"),
    ("--exposure 25", "--light 25,25,25"),
    ("--exposure 200", "--exposure 50"),
    ("--exposure 50 --light 130,100,60", "--exposure 200 --light 130,100,60"),
  )

  // At 200%, the red is above white, but its photosites aren't full. No colour is so dark that at
  // 25%, one step of the sensor is more than a code.
  with_tool(() => {
    write_file("flat.ppm", flat_ppm(5, 3, [250, 150, 100]))
    expect run_command("shoot flat.ppm flat.raw --stuck 0 {shot_with}") == CommandResult {}
    expect run_command("develop flat.raw out.ppm --method {each(Method.all)} {undone_by}")
      == CommandResult {}
    expect read_file_bytes("out.ppm") == flat_ppm(5, 3, [250, 150, 100])
    expect run_command("measure flat.ppm flat.raw {undone_by}")
      == CommandResult { stdout: exact_report }
  })
}

test "darkening keeps blown white neutral, and brings back what the other photosites saw"
    with scenarios {
  (colour, exposure, option, expected) = each(
    ([255, 255, 255], 400, "--exposure 50", [255, 255, 255]),
    ([255, 255, 255], 400, "--exposure 25", [188, 188, 188]),
    ([120, 120, 120], 600, "--light 600,600,600", [120, 120, 120]),
    ([120, 60, 40], 1000, "--exposure 10", [120, 60, 40]),
  )

  with_tool(() => {
    write_file("flat.ppm", flat_ppm(4, 4, colour.map(code => u8(code))))
    expect run_command("shoot flat.ppm flat.raw --exposure {exposure} --stuck 0")
      == CommandResult {}
    expect run_command("develop flat.raw out.ppm --method {each(Method.all)} {option}")
      == CommandResult {}
    expect read_file_bytes("out.ppm") == flat_ppm(4, 4, expected.map(code => u8(code)))
  })
}

test "a correction that's malformed or out of range exits with 2" with scenarios {
  option =
    each("--exposure 9", "--exposure 1001", "--exposure 1.5", "--light 50,50", "--light 50,9,50")
  with_tool(() => {
    write_file("flat.ppm", flat_ppm(3, 4, [192, 128, 64]))
    expect run_command("develop orange.raw out.ppm {option}").exit_code == 2
    expect read_file("out.ppm") is none
    expect run_command("measure flat.ppm orange.raw {option}").exit_code == 2
  })
}

test "an overexposed colour clips to white" with scenarios {
  with_tool(() => {
    write_file("flat.ppm", flat_ppm(5, 3, [250, 120, 40]))
    exposure = each(10_000, 4_294_967_295)
    expect run_command("shoot flat.ppm flat.raw --stuck 0 --exposure {exposure}")
      == CommandResult {}
    expect run_command("develop flat.raw out.ppm") == CommandResult {}
    expect read_file_bytes("out.ppm") == flat_ppm(5, 3, [255, 255, 255])
  })
}

test "shoot refuses a damaged picture" with scenarios {
  flat = flat_ppm(2, 2, [1, 2, 3])
  (contents, reason) = each(
    (copy flat[..flat.size - 1], "it's truncated"),
    (flat + [0], "there's more data after its last row"),
    (orange_raw(), "it isn't a binary PPM picture"),
  )

  with_tool(() => {
    write_file("bad.ppm", contents)
    expect run_command("shoot bad.ppm out.raw") == refused("bad.ppm", reason)
    expect read_file("out.raw") is none
  })
}

test "scene writes every row in order, across the bands that it's painted in" with scenarios {
  frame = Frame { width: 7, height: each(2, 32, 33, 70) }
  butterfly = Scene(frame, 3)
  var expected = copy ppm.header(frame.width, frame.height).bytes, row = List.filled(21, u8(0))
  for y in 0..frame.height {
    butterfly.paint_row(y, edit row)
    expected.extend(row)
  }

  with_tool(() => {
    expect run_command("scene out.ppm --width 7 --height {frame.height} --seed 3")
      == CommandResult {}
    expect read_file_bytes("out.ppm") == expected
  })
}

test "measure reports both methods" with scenarios {
  report = """
    method          RMS error          PSNR  false colour
    homogeneity         11.55      26.88 dB       100.00%
    bilinear            11.55      26.88 dB       100.00%

    """

  with_tool(() => {
    write_file("redder.ppm", flat_ppm(3, 4, [212, 128, 64]))
    expect run_command("measure redder.ppm orange.raw") == CommandResult { stdout: report }
    expect run_command("measure redder.ppm -", input: orange_raw())
      == CommandResult { stdout: report }
  })
}

test "measure reports nothing unless both files are whole, and of one size" with scenarios {
  with_tool(() => {
    write_file("turned.ppm", flat_ppm(4, 3, [1, 2, 3]))
    write_file("whole.ppm", flat_ppm(3, 4, [1, 2, 3]))
    write_file("cut.ppm", flat_ppm(3, 4, [1, 2, 3])[..40])
    write_file("cut.raw", orange_raw()[..60])
    expect run_command("measure turned.ppm orange.raw")
      == refused("turned.ppm", "it isn't the same size as the raw file")
    expect run_command("measure cut.ppm orange.raw") == refused("cut.ppm", "it's truncated")
    expect run_command("measure whole.ppm cut.raw") == refused("cut.raw", "it's truncated")
    expect run_command("measure - -")
      == CommandResult { exit_code: 2, stderr: "darkroom: only one file can be standard input\n" }
  })
}

test "if both files are bad, measure blames the one that goes bad first" with scenarios {
  scene = flat_ppm(3, 4, [1, 2, 3])
  with_tool(() => {
    write_file("two_rows.raw", orange_raw()[..48])
    write_file("one_row.ppm", scene[..20])
    write_file("two_rows.ppm", scene[..29])
    expect run_command("measure one_row.ppm two_rows.raw")
      == refused("one_row.ppm", "it's truncated")
    expect run_command("measure two_rows.ppm two_rows.raw")
      == refused("two_rows.raw", "it's truncated")
  })
}

test "measure gives the same report from bands as from a stream" with scenarios {
  option = "--exposure {each(100, 40)}"
  with_tool(() => {
    write_file("tall.raw", tall_raw())
    write_file("tall.ppm", flat_ppm(3, 1201, [90, 100, 110]))
    streamed = run_command("measure tall.ppm - {option}", input: tall_raw())
    expect streamed.exit_code == 0 and run_command("measure tall.ppm tall.raw {option}") == streamed
  })
}

test "a damaged row is found in any band" with scenarios {
  damaged = flipped_tall_raw(each(1, 542, 1201))
  with_tool(() => {
    write_file("bad.raw", damaged)
    write_file("out.ppm", "old")
    expect run_command("develop bad.raw out.ppm")
      == refused("bad.raw", "one of its rows is damaged")
    expect read_file("out.ppm") == "old"
    write_file("tall.ppm", flat_ppm(3, 1201, [90, 100, 110]))
    expect run_command("measure tall.ppm bad.raw")
      == refused("bad.raw", "one of its rows is damaged")
  })
}

// The lower part brings the checksum before it, so only the one row above the join can show it. The
// bands meet at rows 544 and 1,088, and each reads up to eleven rows beyond its own.
test "two good files that are joined at any row near a band's edge are refused" with scenarios {
  join = raw.row_offset(3, each(533, 534, 535, 544, 545, 554, 555, 1078, 1088)) - raw.checksum_size
  with_tool(() => {
    write_file("joined.raw", tall_raw(1)[..join] + tall_raw(2)[join..])
    write_file("tall.ppm", flat_ppm(3, 1201, [90, 100, 110]))
    damaged = refused("joined.raw", "one of its rows is damaged")
    expect run_command("develop joined.raw out.ppm --method bilinear") == damaged
    expect read_file("out.ppm") is none
    expect run_command("measure tall.ppm joined.raw") == damaged
  })
}

test "a file with bands is refused if it's a byte too short or too long" with scenarios {
  whole = tall_raw()
  (contents, reason) = each(
    (copy whole[..whole.size - 1], "it's truncated"),
    (whole + [0], "there's more data after its last row"),
  )

  with_tool(() => {
    write_file("bad.raw", contents)
    expect run_command("develop bad.raw out.ppm --method bilinear") == refused("bad.raw", reason)
    expect read_file("out.ppm") is none
  })
}

test "develop gives the same picture from bands as from a stream" with scenarios {
  options = "--method {each("homogeneity", "bilinear")} --exposure {each(100, 40)}"
  with_tool(() => {
    write_file("tall.raw", tall_raw())
    expect run_command("develop tall.raw bands.ppm {options}") == CommandResult {}
    expect run_command("develop - stream.ppm {options}", input: tall_raw()) == CommandResult {}
    expect read_file_bytes("bands.ppm") == read_file_bytes("stream.ppm")
  })
}

test "the variable that overrules the processor has to be true or false" with scenarios {
  with_tool(() => {
    setting = "DARKROOM_WIDE_VECTORS={each(true, false)}"
    expect run_command("{setting} develop orange.raw out.ppm") == CommandResult {}
    expect read_file_bytes("out.ppm") == flat_ppm(3, 4, [192, 128, 64])
    expect run_command("DARKROOM_WIDE_VECTORS=maybe develop orange.raw other.ppm").exit_code == 2
    expect read_file("other.ppm") is none
  })
}

test "a card's line undoes the lamp and the exposure that it was shot with" with scenarios {
  with_tool(() => {
    write_file("card.ppm", flat_ppm(8, 8, [116, 116, 116]))
    expect run_command(
      "shoot card.ppm card.raw --exposure 50 --light 130,100,60 --stuck 30000 --seed 44"
    ) == CommandResult {}
    expect run_command("card card.raw 2 2 4 4") == CommandResult { stdout: "--light 65,50,30\n" }
    expect run_command("measure card.ppm card.raw --light 65,50,30")
      == CommandResult { stdout: exact_report }
  })
}

test "card takes any rectangle that's inside the picture, and no other" with scenarios {
  with_tool(() => {
    for good in ["0 0 3 4", "0 0 2 2", "1 2 2 2"] {
      expect run_command("card - {good} --grey 128", input: orange_raw())
        == CommandResult { stdout: "--light 239,100,26\n" }
    }

    for outside in [
      "2 0 2 2",
      "0 3 2 2",
      "0 0 4 4",
      "0 0 3 5",
      "4294967295 4294967295 65535 4294967295",
    ] {
      expect run_command("card orange.raw {outside}") == CommandResult {
        exit_code: 2,
        stderr: "darkroom: the rectangle isn't inside the picture, which is 3 by 4\n",
      }
    }

    for wrong in [
      "0 0 1 2", "0 0 2 1", "-1 0 2 2", "0 0 2", "0 0 2 2 --grey 0", "0 0 2 2 --grey 256",
    ] {
      result = run_command("card orange.raw {wrong}")
      expect result.exit_code == 2 and result.stdout == ""
    }
  })
}

test "a card that's blown or out of range is refused" with scenarios {
  with_tool(() => {
    write_file("grey.ppm", flat_ppm(4, 4, [120, 120, 120]))
    expect run_command("shoot grey.ppm grey.raw --exposure 600 --stuck 0") == CommandResult {}
    expect run_command("card grey.raw 0 0 4 4 --grey {each(120, 1)}")
      == refused("grey.raw", card.Problem.blown.message)
    expect run_command("card orange.raw 0 0 2 2 --grey {each(1, 255)}")
      == refused("orange.raw", card.Problem.out_of_range.message)
    expect card.Problem.blown.message.contains("blown")
      and card.Problem.out_of_range.message.contains("range")
  })
}

test "damage above, in or below a card comes ahead of its other faults" with scenarios {
  damaged = damaged_tall_raws()
  with_tool(() => {
    for (contents, reason) in damaged {
      write_file("bad.raw", contents)
      for rest in ["600 2 2", "600 2 2 --grey 1", "0 3 1201"] {
        expect run_command("card bad.raw 0 {rest}") == refused("bad.raw", reason)
      }
    }
  })
}

test "card finds its rows far down a file" with scenarios {
  top = each(0, 1, 2, 3, 600, 1199)
  scene = painted_ppm(3, 1201, (_, y) => [if top <= y < top + 2 { 116 } else { 200 }; 3])
  with_tool(() => {
    write_file("tall.ppm", scene)
    expect run_command("shoot tall.ppm tall.raw --stuck 0") == CommandResult {}
    expect run_command("card tall.raw 1 {top} 2 2")
      == CommandResult { stdout: "--light 100,100,100\n" }
  })
}

test "crops of a small wing, from one pixel to all of them" with scenarios {
  wing = "P6\n9 7\n255\n"
    + "iVLaYDbPBlZDmNJhKLgXEfWCcOJoOCaKDgPCjUDgPLgWEaVGfOEcUEaUBjVEpUCpZLfLEaVGaXFmKHbPJ"
    + "gNDoVIlSHdVEbXBgUIlOFiMEkTCcOLjZCbMJmLDlSHnOAbZFgOLeXBfXFeLGjOHfYHkZEjZGeNGfZFfMH"
    + "iVBlLElSHiTFfKHiUKiYElVElXF"
  whole = "P6\n9 7\n255\n"
    + "mVLeODgPChQDeNAmZLkXK`OC`OCoWK`K?gPCmUHgPCjWIaOD`OCcQElUHhQEmUHtZLbL?hUGkXKfTHaPD"
    + "gPCoVIlTFoVGbK=hUFlYJ^MAkYLfOCfOCdM?lSDkSCcQAmZIn\\LiXHfNCcL@jQCtYHkRAnZHeTDhZIfYH"
    + "oVIiQEmSEsXFcK;s^KgYHbUEeXG"
  (options, expected) = each(
    ("0,0,9,7", whole),
    ("3,1,4,3", "P6\n4 3\n255\nmUHgPCjWIaODtZLbL?hUGkXKoVGbK=hUFlYJ"),
    ("8,6,1,1", "P6\n1 1\n255\neXG"),
    (
      "2,3,7,2 --method bilinear --curve vivid --exposure 80 --light 110,100,70",
      "P6\n7 2\n255\nT?@OABI>@OA>TAAS8ES=ES8>P@>N?=OB;PFAPBGPCG",
    ),
  )

  with_tool(() => {
    write_file("wing.ppm", wing)
    expect run_command("shoot wing.ppm wing.raw --stuck 0") == CommandResult {}
    expect run_command("develop wing.raw - --crop {options}") == CommandResult { stdout: expected }
    expect run_command("develop wing.raw - --crop 6,2,4,3") == CommandResult {
      exit_code: 2,
      stderr: "darkroom: the rectangle isn't inside the picture, which is 9 by 7\n",
    }
  })
}

// The stages look up to eleven pixels away, so some borders are within their reach and some aren't.
type Gap = Int where 0 <= it <= 14

// Each array has the pixels before the crop, those after its first, and those beyond it.
test "a crop is that rectangle of the whole-image picture" (
  across: [Gap; 3],
  down: [Gap; 3],
  chosen: Correction?,
  texture: Texture,
  method: Method,
  curve: tone.Curve,
  seed: u32,
) with scenarios {
  frame = Frame { width: max(1 + across.sum(), 2), height: max(1 + down.sum(), 2) }
  (left, top, width, height) = (across[0], down[0], 1 + across[1], 1 + down[1])
  header = raw.Header { frame, calibration: usual }
  readings = noise(frame, texture, seed)
  applied = chosen else correction.uncorrected
  full = samples.whole(header, readings, method, curve, applied)
  pixels = whole_image.cropped(full, frame.width, left, top, width, height)
  options = "--method {method} --curve {curve} --exposure {applied.exposure} --light {applied.lamp}"
  with_tool(() => {
    expect run_command(
      "develop - out.ppm --crop {left},{top},{width},{height} {options}",
      input: raw_file(header, readings),
    ) == CommandResult {}
    expect read_file_bytes("out.ppm") == ppm_file(width, height, pixels)
  })
}

test "a crop that's malformed, empty or outside the picture exits with 2, and writes nothing"
    with scenarios {
  target = each("-", "out.ppm")
  with_tool(() => {
    for outside in [
      "3,0,1,1", "0,4,1,1", "1,0,3,4", "0,1,3,4", "0,0,65536,1", "0,18446744073709551616,1,1",
    ] {
      expect run_command("develop orange.raw {target} --crop {outside}") == CommandResult {
        exit_code: 2,
        stderr: "darkroom: the rectangle isn't inside the picture, which is 3 by 4\n",
      }
    }

    for wrong in ["2,2,0,3", "0,0,1,0", "2,2,3", "0,0,1,1,1", "+0,0,1,1"] {
      result = run_command("develop orange.raw {target} --crop {wrong}")
      expect result.exit_code == 2
        and result.stdout == ""
        and result.stderr.contains("four whole numbers")
    }

    expect read_file("out.ppm") is none
  })
}

test "no other command takes a crop" with scenarios {
  command = each(
    "scene - --width 3 --height 4",
    "shoot flat.ppm -",
    "measure flat.ppm orange.raw",
    "card orange.raw 0 0 2 2",
  )

  with_tool(() => {
    write_file("flat.ppm", flat_ppm(3, 4, [192, 128, 64]))
    result = run_command("{command} --crop 0,0,2,2")
    expect result.exit_code == 2 and result.stdout == "" and result.stderr.contains("--crop")
  })
}

test "damage above, in or below a crop is refused, and never gives the whole crop" with scenarios {
  damaged = damaged_tall_raws()

  // These end inside a batch, at its end, and just after it.
  height = each(1, 7, 8)
  with_tool(() => {
    write_file("out.ppm", "old")
    for (contents, reason) in damaged {
      write_file("bad.raw", contents)
      expect run_command("develop bad.raw out.ppm --crop 1,599,1,{height}")
        == refused("bad.raw", reason)
      expect read_file("out.ppm") == "old"

      // It's so dark that every byte is ASCII.
      piped =
        run_command("develop bad.raw - --crop 1,599,1,{height} --exposure 10 --light 900,900,900")
      expect piped.exit_code == 1 and piped.stdout.size < flat_ppm(1, height, [0, 0, 0]).size
    }
  })
}

test "whatever fails, a crop's file is the old one or the new one" with scenarios {
  with_tool(() => {
    write_file("out.ppm", "old")
    check_all_or_nothing("develop orange.raw out.ppm --crop 1,1,1,2")
  })
}

test "bad padding is refused in a row that a crop only passes over" with scenarios {
  bad = each(0, 59)
  var file = List<u8>()
  var encoder = raw.Encoder.start(
    raw.Header { frame: Frame { width: 3, height: 60 }, calibration: usual },
    edit file,
  )
  for y in 0..60 {
    encoder.add_row([900, 900, 4095, if y == bad { 1 } else { 0 }], edit file)
  }

  with_tool(() => {
    write_file("bad.raw", file)
    expect run_command("develop bad.raw out.ppm --crop 0,30,1,1")
      == refused("bad.raw", raw.Damage.padding.message)
  })
}

test "the yellow beside a slanting white edge has no stitching" with scenarios {
  with_tool(() => {
    write_file("s.ppm", painted_ppm(60, 60, (x, y) => if x < y { [255; 3] } else { [255, 220, 0] }))
    expect run_command("shoot s.ppm s.raw --stuck 0") == CommandResult {}
    expect run_command("develop s.raw out.ppm --crop 31,30,1,1") == CommandResult {}
    expect read_file_bytes("out.ppm") == flat_ppm(1, 1, [255, 220, 0])
  })
}

const raw_output = CommandResult {
  exit_code: 2,
  stderr: "darkroom: the output is a raw file, which a picture mustn't replace\n",
}

test "a slip of the hand doesn't put a picture in a raw file's place" with scenarios {
  with_tool(() => {
    write_file("b.raw", tall_raw())
    expect run_command("develop orange.raw b.raw") == raw_output
    expect run_command("develop - b.raw", input: tall_raw()) == raw_output
    expect run_command("scene b.raw --width 12 --height 8") == raw_output
    write_file("a.ppm", flat_ppm(3, 4, [1, 2, 3]))
    expect run_command("develop a.ppm b.raw") == raw_output
    expect read_file_bytes("b.raw") == tall_raw()
  })
}

// Each of these saves its picture in a different way.
table Painter | command: Str {
  scene       | "scene out --width 4 --height 4"
  stream      | "develop orange.raw out"
  piped       | "develop - out"
  cropped     | "develop orange.raw out --crop 1,1,1,1"
  banded      | "develop tall.raw out --method bilinear"
}

type SignaturePart = Int where 0 <= it <= 8

test "a picture replaces any file, unless that begins as a raw file does" (
  painter: Painter,
  kept: SignaturePart,
  rest: List<u8>,
) with scenarios {
  before = concat(["WINGRAW1".bytes[..each(kept, 8)], rest])
  with_tool(() => {
    write_file("tall.raw", tall_raw())
    write_file("out", before)
    result = run_command(painter.command, input: orange_raw())
    if before.starts_with("WINGRAW1") {
      expect result == raw_output and read_file_bytes("out") == before
    } else {
      expect result == CommandResult {}
      expect read_file_bytes("out") is some(picture) and picture.starts_with("P6\n")
    }
  })
}

test "a raw file that turns up while a picture is being made isn't replaced either" with scenarios {
  with_tool(() => {
    write_file("out", "old")
    developing = scenarios.start_command("develop - out")
    developing.type_bytes(orange_raw())

    // It's waiting to see that nothing follows the last row.
    scenarios.wait(1s)
    write_file("out", tall_raw())
    developing.close_input()
    expect developing.wait_for_exit(10s) == 2 and developing.stderr() == raw_output.stderr
    expect read_file_bytes("out") == tall_raw()
  })
}

test "shoot may replace a raw file" with scenarios {
  with_tool(() => {
    write_file("flat.ppm", flat_ppm(5, 3, [250, 120, 40]))
    expect run_command("shoot flat.ppm orange.raw --stuck 0") == CommandResult {}
    expect run_command("measure flat.ppm orange.raw") == CommandResult { stdout: exact_report }
  })
}

test "a dead photosite leaves no dot on flat orange, or in a brightened shadow" with scenarios {
  with_tool(() => {
    write_file("orange.ppm", flat_ppm(300, 90, [232, 108, 16]))
    expect run_command("shoot orange.ppm orange.raw") == CommandResult {}
    expect run_command("develop orange.raw out.ppm --crop 227,82,1,1") == CommandResult {}
    expect read_file_bytes("out.ppm") == flat_ppm(1, 1, [232, 108, 15])

    write_file("rust.ppm", flat_ppm(8, 8, [120, 60, 40]))
    expect run_command("shoot rust.ppm rust.raw --exposure 20 --stuck 15000 --seed 174")
      == CommandResult {}
    expect run_command("develop rust.raw out.ppm --exposure 500") == CommandResult {}
    expect read_file_bytes("out.ppm") == flat_ppm(8, 8, [120, 60, 39])
  })
}

test "a stuck photosite leaves no dot beside the edge between brown and cream" with scenarios {
  (brown, cream): ([u8; 3], [u8; 3]) = ([25, 20, 15], [240, 235, 220])
  (seed, at, expected) = each((889, "28,18", brown), (1993, "31,8", cream))
  with_tool(() => {
    write_file("edge.ppm", painted_ppm(60, 60, (x, _) => if x < 30 { brown } else { cream }))
    expect run_command("shoot edge.ppm edge.raw --seed {seed}") == CommandResult {}
    expect run_command("develop edge.raw out.ppm --crop {at},1,1") == CommandResult {}
    expect read_file_bytes("out.ppm") == flat_ppm(1, 1, expected)
  })
}

test "a stuck photosite leaves no dot beside an overexposed edge between greys" with scenarios {
  edge = painted_ppm(12, 8, (x, _) => [if x < 6 { 40 } else { 120 }; 3])
  with_tool(() => {
    write_file("edge.ppm", edge)
    expect run_command(
      "shoot edge.ppm edge.raw --exposure 450 --stuck 10000 --seed {each(51, 178)}"
    ) == CommandResult {}
    expect run_command("develop edge.raw out.ppm --light 450,450,450") == CommandResult {}
    expect read_file_bytes("out.ppm") == edge
    expect run_command("develop edge.raw - --light 450,450,450 --crop 4,4,4,3")
      == CommandResult { stdout: "P6\n4 3\n255\n" + "((((((xxxxxx".repeat(3) }
  })
}

// Runs a command on a.raw, which has `first`. Just before the command's `n`th file operation,
// `second` is written over that in place. Returns what it printed, and then what out.ppm has.
fn overwritten(command: Str, n: Int, first: [u8], second: [u8]) -> (CommandResult, List<u8>?) {
  write_file("a.raw", first)
  write_file("out.ppm", "old")
  (result, _) = sim.pause_at_file_operation(
    n,
    1m,
    () => run_command(command),
    _ => {
      scenarios.main_host().edit_disk(disk => { disk.files["a.raw"] = copy second })
    },
  )

  (result, read_file_bytes("out.ppm"))
}

// It has three bands, and it takes more than one read to get a band.
const large = raw.Header { frame: Frame { width: 84, height: 1100 }, calibration: usual }

// No command here has as many file operations as this.
const never_reached = 1000

test "a shot that's overwritten as it's developed doesn't give a mix of two" with scenarios {
  command = "develop a.raw out.ppm --method bilinear"
  (first, second) = (noise(large.frame, :speckled, 1), noise(large.frame, :speckled, 2))

  // The first band ends at row 544, but its pixels depend on some rows below that.
  same = 84 * each(0, 545)
  (a, b) = (raw_file(large, first), raw_file(large, first[..same] + second[same..]))
  with_tool(() => {
    wholes = [a, b].map(shot => overwritten(command, never_reached, shot, shot))
    for n in 1..30 {
      (result, picture) = overwritten(command, n, a, b)
      is_whole = wholes.has((result, picture))
      expect is_whole or (result.exit_code == 1 and picture == concat(["old"]))
    }
  })
}

type Operation = Int where 1 <= it <= 30
type Spread = Int where -14 <= it <= 14

// Two shots may only differ in a few rows. Those can be near where the reads meet, or the bands.
table Landmark | row: Int {
  top          | 14
  second_read  | 505
  second_band  | 544
  third_band   | 1085
}

// What the other program has got to: it may have only written some rows, or have emptied the file
// first.
type Progress = finished | overwriting(u16) | refilling(u16)

test "whenever a raw file is overwritten, the answer is one whole shot's, or it's refused" (
  n: Operation,
  landmark: Landmark,
  spread: Spread,
  changed_rows: u16,
  progress: Progress,
) with scenarios {
  set_time_limit(120s)
  command = each(
    "develop a.raw out.ppm --method bilinear",
    "develop a.raw out.ppm --crop 0,530,8,30",
    "measure scene.ppm a.raw",
  )

  var readings = noise(large.frame, :speckled, 1)
  a = raw_file(large, readings)
  from = 84 * (landmark.row + spread)
  for at in from..min(from + 84 * (1 + Int(changed_rows)), readings.size) { readings[at] = 3000 }
  b = raw_file(large, readings)
  written = match progress {
    :finished => copy b
    :overwriting(rows) => {
      end = raw.row_offset(84, rows % 1100)
      b[..end] + a[end..]
    }
    :refilling(rows) => copy b[..raw.row_offset(84, rows % 1100)]
  }

  with_tool(() => {
    write_file("scene.ppm", flat_ppm(84, 1100, [90; 3]))
    (result, picture) = overwritten(command, n, a, written)
    if result.exit_code == 1 {
      expect result.stdout == "" and picture == concat(["old"])
    } else {
      expect [a, b].any(
        shot => overwritten(command, never_reached, shot, shot) == (result, picture)
      )
    }
  })
}

// Grey and a dull yellow meet in a slanting edge. Each line after the header is a row.
const rim_scene = "P6 # a scan\n8 8\n255\n"
  + "ZN!ZN!ZN!ZN!ZN!ZN!ZN!ZN!"
  + "ZZZZN!ZN!ZN!ZN!ZN!ZN!ZN!"
  + "ZZZZZZZN!ZN!ZN!ZN!ZN!ZN!"
  + "ZZZZZZZZZZN!ZN!ZN!ZN!ZN!"
  + "ZZZZZZZZZZZZZN!ZN!ZN!ZN!"
  + "ZZZZZZZZZZZZZZZZN!ZN!ZN!"
  + "ZZZZZZZZZZZZZZZZZZZN!ZN!"
  + "ZZZZZZZZZZZZZZZZZZZZZZN!"

fn with_rim_shot(scene: fn()) {
  with_tool(() => {
    write_file("rim.ppm", rim_scene)
    expect run_command("shoot rim.ppm rim.raw --stuck 0") == CommandResult {}
    scene()
  })
}

test "a small rim is lifted to just these pixels" with scenarios {
  picture = "P6\n8 8\n255\n"
    + "ZN/ZN!ZN*ZN!ZN#ZN!ZN!ZN!"
    + "ZN/ZN/ZN+ZN&ZN#ZN!ZN!ZN!"
    + "bZIxnZWN6ZN!ZN&UJ!ZN!ZN!"
    + "ZWP]ZSZTCWN6ZN+ZN&ZN#ZN#"
    + "[ZW_]Z]ZSvnZWN6ZN!ZN&ZN!"
    + "ZZZZZZZXU]ZSZTCWN6ZN+ZN*"
    + "ZZZZZZZZZ_]Z]ZSxnZZN/ZN!"
    + "ZZZZZZZZZ[ZWZWPbZIZN/ZN/"
  with_rim_shot(() => {
    expect run_command("develop rim.raw -") == CommandResult { stdout: picture }
  })
}

test "a crop takes the linear curve and a lamp" with scenarios {
  options = "--method bilinear --curve linear --light 25,25,25 --crop 0,4,4,3"
  with_rim_shot(() => {
    expect run_command("develop rim.raw - {options}")
      == CommandResult { stdout: "P6\n4 3\n255\nooooooooooaooooooooooooooooooooooooo" }
  })
}

test "shoot doesn't write over its own scene" with scenarios {
  with_rim_shot(() => {
    expect run_command("shoot rim.ppm rim.ppm")
      == CommandResult { exit_code: 2, stderr: "darkroom: the output would overwrite the input\n" }
    expect read_file("rim.ppm") == rim_scene
  })
}

test "measure gives each method its own score, and only against a scene of the same size"
    with scenarios {
  report = """
    method          RMS error          PSNR  false colour
    homogeneity          8.35      29.70 dB        26.56%
    bilinear             7.24      30.94 dB        17.19%

    """

  with_rim_shot(() => {
    expect run_command("measure rim.ppm rim.raw") == CommandResult { stdout: report }
    write_file("small.ppm", flat_ppm(2, 2, [110; 3]))
    expect run_command("measure small.ppm rim.raw")
      == refused("small.ppm", "it isn't the same size as the raw file")
  })
}

test "a card that's far brighter than its grey is out of range" with scenarios {
  with_rim_shot(() => {
    expect run_command("card rim.raw 0 4 2 2 --grey 1")
      == refused("rim.raw", card.Problem.out_of_range.message)
  })
}

test "a raw file that's only a signature prints nothing of a picture" with scenarios {
  with_tool(() => {
    write_file("cut.raw", "WINGRAW1")
    expect run_command("develop cut.raw -") == refused("cut.raw", "it's truncated")
  })
}
