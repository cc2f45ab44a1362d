// These tests run the real main on a simulated machine.
import sim
import server/scenarios {
  CommandResult, check_all_or_nothing, read_file, read_file_bytes, run_command, write_file,
}
import ./samples {
  flat_ppm, flipped_tall_raw, noise, orange_raw, painted_ppm, raw_file, tall_raw, usual,
}

pub fn with_tool(scene: fn()) {
  scenarios.run(main, autostart: false, () => {
    write_file("orange.raw", orange_raw())
    scene()
  })
}

pub fn refused(name: Str, reason: Str) -> CommandResult {
  CommandResult { exit_code: 1, stderr: "darkroom: \"{name}\" is refused: {reason}\n" }
}

pub const exact_report = """
  method          RMS error          PSNR  false colour
  homogeneity          0.00         exact         0.00%
  bilinear             0.00         exact         0.00%

  """

test "develop writes a picture with the chosen curve" with scenarios {
  with_tool(() => {
    expect run_command("develop orange.raw out.ppm") == CommandResult {}
    expect read_file_bytes("out.ppm") == flat_ppm(3, 4, [192, 128, 64])
    expect run_command("develop - out.ppm --curve vivid", input: orange_raw()) == CommandResult {}
    expect read_file_bytes("out.ppm") == flat_ppm(3, 4, [204, 128, 52])
  })
}

test "a raw file that's cut short anywhere is refused, and the old picture is kept" with scenarios {
  with_tool(() => {
    write_file("out.ppm", "old")
    for size in 0..orange_raw().size {
      write_file("cut.raw", orange_raw()[..size])
      expect run_command("develop cut.raw out.ppm") == refused("cut.raw", "it's truncated")
      expect read_file("out.ppm") == "old"
    }
  })
}

test "a malformed raw file is refused, and no picture is made" with scenarios {
  var flipped = orange_raw()
  flipped[flipped.size - 6] ^= 1
  (contents, reason) = each(
    (flipped, "one of its rows is damaged"),
    (orange_raw() + [0], "there's more data after its last row"),
    (flat_ppm(3, 4, [1, 2, 3]), "it isn't a wing raw file"),
  )

  with_tool(() => {
    write_file("bad.raw", contents)
    expect run_command("develop bad.raw out.ppm") == refused("bad.raw", reason)
    expect read_file("out.ppm") is none
  })
}

test "a missing file, a wrong option or an output that is the input exits with 2" with scenarios {
  with_tool(() => {
    expect run_command("develop x out.ppm")
      == CommandResult { exit_code: 2, stderr: "darkroom: \"x\": no such file or folder\n" }
    expect run_command("develop orange.raw out.ppm --curve sepia").exit_code == 2
    expect run_command("develop orange.raw ./orange.raw")
      == CommandResult { exit_code: 2, stderr: "darkroom: the output would overwrite the input\n" }
    expect read_file_bytes("orange.raw") == orange_raw()
  })
}

test "whatever fails, the picture is the old one or the new one" with scenarios {
  with_tool(() => {
    write_file("out.ppm", "old")
    check_all_or_nothing("develop orange.raw out.ppm")
  })
}

test "develop and measure undo an exposure and a lamp" with scenarios {
  (shot_with, undone_by) = each(
    ("--exposure 25", "--exposure 400"),
    ("--exposure 25", "--light 25,25,25"),
    ("--exposure 200", "--exposure 50"),
    ("--exposure 50 --light 130,100,60", "--exposure 200 --light 130,100,60"),
  )

  // At 200%, the red is above white, but its photosites aren't full. No colour is so dark that at
  // 25%, one step of the sensor is more than a code.
  with_tool(() => {
    write_file("flat.ppm", flat_ppm(5, 3, [250, 150, 100]))
    expect run_command("shoot flat.ppm flat.raw --stuck 0 {shot_with}") == CommandResult {}
    expect run_command("develop flat.raw out.ppm --method {each(Method.all)} {undone_by}")
      == CommandResult {}
    expect read_file_bytes("out.ppm") == flat_ppm(5, 3, [250, 150, 100])
    expect run_command("measure flat.ppm flat.raw {undone_by}")
      == CommandResult { stdout: exact_report }
  })
}

test "darkening keeps blown white neutral, and brings back what the other photosites saw"
    with scenarios {
  (colour, exposure, option, expected) = each(
    ([255, 255, 255], 400, "--exposure 50", [255, 255, 255]),
    ([255, 255, 255], 400, "--exposure 25", [188, 188, 188]),
    ([120, 120, 120], 600, "--light 600,600,600", [120, 120, 120]),
    ([120, 60, 40], 1000, "--exposure 10", [120, 60, 40]),
  )

  with_tool(() => {
    write_file("flat.ppm", flat_ppm(4, 4, colour.map(code => u8(code))))
    expect run_command("shoot flat.ppm flat.raw --exposure {exposure} --stuck 0")
      == CommandResult {}
    expect run_command("develop flat.raw out.ppm --method {each(Method.all)} {option}")
      == CommandResult {}
    expect read_file_bytes("out.ppm") == flat_ppm(4, 4, expected.map(code => u8(code)))
  })
}

test "a correction that's malformed or out of range exits with 2" with scenarios {
  option =
    each("--exposure 9", "--exposure 1001", "--exposure 1.5", "--light 50,50", "--light 50,9,50")
  with_tool(() => {
    write_file("flat.ppm", flat_ppm(3, 4, [192, 128, 64]))
    expect run_command("develop orange.raw out.ppm {option}").exit_code == 2
    expect read_file("out.ppm") is none
    expect run_command("measure flat.ppm orange.raw {option}").exit_code == 2
  })
}

test "an overexposed colour clips to white" with scenarios {
  with_tool(() => {
    write_file("flat.ppm", flat_ppm(5, 3, [250, 120, 40]))
    exposure = each(10_000, 4_294_967_295)
    expect run_command("shoot flat.ppm flat.raw --stuck 0 --exposure {exposure}")
      == CommandResult {}
    expect run_command("develop flat.raw out.ppm") == CommandResult {}
    expect read_file_bytes("out.ppm") == flat_ppm(5, 3, [255, 255, 255])
  })
}

test "shoot refuses a damaged picture" with scenarios {
  flat = flat_ppm(2, 2, [1, 2, 3])
  (contents, reason) = each(
    (copy flat[..flat.size - 1], "it's truncated"),
    (flat + [0], "there's more data after its last row"),
    (orange_raw(), "it isn't a binary PPM picture"),
  )

  with_tool(() => {
    write_file("bad.ppm", contents)
    expect run_command("shoot bad.ppm out.raw") == refused("bad.ppm", reason)
    expect read_file("out.raw") is none
  })
}

test "measure gives the same report from bands as from a stream" with scenarios {
  option = "--exposure {each(100, 40)}"
  with_tool(() => {
    write_file("tall.raw", tall_raw())
    write_file("tall.ppm", flat_ppm(3, 1201, [90, 100, 110]))
    streamed = run_command("measure tall.ppm - {option}", input: tall_raw())
    expect streamed.exit_code == 0 and run_command("measure tall.ppm tall.raw {option}") == streamed
  })
}

test "a damaged row is found in any band" with scenarios {
  damaged = flipped_tall_raw(each(1, 542, 1201))
  with_tool(() => {
    write_file("bad.raw", damaged)
    write_file("out.ppm", "old")
    expect run_command("develop bad.raw out.ppm")
      == refused("bad.raw", "one of its rows is damaged")
    expect read_file("out.ppm") == "old"
    write_file("tall.ppm", flat_ppm(3, 1201, [90, 100, 110]))
    expect run_command("measure tall.ppm bad.raw")
      == refused("bad.raw", "one of its rows is damaged")
  })
}

// The lower part brings the checksum before it, so only the one row above the join can show it. The
// bands meet at rows 544 and 1,088, and each reads up to eleven rows beyond its own.
test "two good files that are joined at any row near a band's edge are refused" with scenarios {
  join = raw.row_offset(3, each(533, 534, 535, 544, 545, 554, 555, 1078, 1088)) - raw.checksum_size
  with_tool(() => {
    write_file("joined.raw", tall_raw(1)[..join] + tall_raw(2)[join..])
    write_file("tall.ppm", flat_ppm(3, 1201, [90, 100, 110]))
    damaged = refused("joined.raw", "one of its rows is damaged")
    expect run_command("develop joined.raw out.ppm --method bilinear") == damaged
    expect read_file("out.ppm") is none
    expect run_command("measure tall.ppm joined.raw") == damaged
  })
}

test "a file with bands is refused if it's a byte too short or too long" with scenarios {
  whole = tall_raw()
  (contents, reason) = each(
    (copy whole[..whole.size - 1], "it's truncated"),
    (whole + [0], "there's more data after its last row"),
  )

  with_tool(() => {
    write_file("bad.raw", contents)
    expect run_command("develop bad.raw out.ppm --method bilinear") == refused("bad.raw", reason)
    expect read_file("out.ppm") is none
  })
}

test "develop gives the same picture from bands as from a stream" with scenarios {
  options = "--method {each("homogeneity", "bilinear")} --exposure {each(100, 40)}"
  with_tool(() => {
    write_file("tall.raw", tall_raw())
    expect run_command("develop tall.raw bands.ppm {options}") == CommandResult {}
    expect run_command("develop - stream.ppm {options}", input: tall_raw()) == CommandResult {}
    expect read_file_bytes("bands.ppm") == read_file_bytes("stream.ppm")
  })
}

test "the variable that overrules the processor has to be true or false" with scenarios {
  with_tool(() => {
    setting = "DARKROOM_WIDE_VECTORS={each(true, false)}"
    expect run_command("{setting} develop orange.raw out.ppm") == CommandResult {}
    expect read_file_bytes("out.ppm") == flat_ppm(3, 4, [192, 128, 64])
    expect run_command("DARKROOM_WIDE_VECTORS=maybe develop orange.raw other.ppm").exit_code == 2
    expect read_file("other.ppm") is none
  })
}

test "whatever fails, a crop's file is the old one or the new one" with scenarios {
  with_tool(() => {
    write_file("out.ppm", "old")
    check_all_or_nothing("develop orange.raw out.ppm --crop 1,1,1,2")
  })
}

test "the yellow beside a slanting white edge has no stitching" with scenarios {
  with_tool(() => {
    write_file("s.ppm", painted_ppm(60, 60, (x, y) => if x < y { [255; 3] } else { [255, 220, 0] }))
    expect run_command("shoot s.ppm s.raw --stuck 0") == CommandResult {}
    expect run_command("develop s.raw out.ppm --crop 31,30,1,1") == CommandResult {}
    expect read_file_bytes("out.ppm") == flat_ppm(1, 1, [255, 220, 0])
  })
}

const raw_output = CommandResult {
  exit_code: 2,
  stderr: "darkroom: the output is a raw file, which a picture mustn't replace\n",
}

test "a slip of the hand doesn't put a picture in a raw file's place" with scenarios {
  with_tool(() => {
    write_file("b.raw", tall_raw())
    expect run_command("develop orange.raw b.raw") == raw_output
    expect run_command("develop - b.raw", input: tall_raw()) == raw_output
    expect run_command("scene b.raw --width 12 --height 8") == raw_output
    write_file("a.ppm", flat_ppm(3, 4, [1, 2, 3]))
    expect run_command("develop a.ppm b.raw") == raw_output
    expect read_file_bytes("b.raw") == tall_raw()
  })
}

// Each of these saves its picture in a different way.
table Painter | command: Str {
  scene       | "scene out --width 4 --height 4"
  stream      | "develop orange.raw out"
  piped       | "develop - out"
  cropped     | "develop orange.raw out --crop 1,1,1,1"
  banded      | "develop tall.raw out --method bilinear"
}

type SignaturePart = Int where 0 <= it <= 8

test "a picture replaces any file, unless that begins as a raw file does" (
  painter: Painter,
  kept: SignaturePart,
  rest: List<u8>,
) with scenarios {
  before = concat(["WINGRAW1".bytes[..each(kept, 8)], rest])
  with_tool(() => {
    write_file("tall.raw", tall_raw())
    write_file("out", before)
    result = run_command(painter.command, input: orange_raw())
    if before.starts_with("WINGRAW1") {
      expect result == raw_output and read_file_bytes("out") == before
    } else {
      expect result == CommandResult {}
      expect read_file_bytes("out") is some(picture) and picture.starts_with("P6\n")
    }
  })
}

test "a raw file that turns up while a picture is being made isn't replaced either" with scenarios {
  with_tool(() => {
    write_file("out", "old")
    developing = scenarios.start_command("develop - out")
    developing.type_bytes(orange_raw())

    // It's waiting to see that nothing follows the last row.
    scenarios.wait(1s)
    write_file("out", tall_raw())
    developing.close_input()
    expect developing.wait_for_exit(10s) == 2 and developing.stderr() == raw_output.stderr
    expect read_file_bytes("out") == tall_raw()
  })
}

test "shoot may replace a raw file" with scenarios {
  with_tool(() => {
    write_file("flat.ppm", flat_ppm(5, 3, [250, 120, 40]))
    expect run_command("shoot flat.ppm orange.raw --stuck 0") == CommandResult {}
    expect run_command("measure flat.ppm orange.raw") == CommandResult { stdout: exact_report }
  })
}

test "a dead photosite leaves no dot on flat orange, or in a brightened shadow" with scenarios {
  with_tool(() => {
    write_file("orange.ppm", flat_ppm(300, 90, [232, 108, 16]))
    expect run_command("shoot orange.ppm orange.raw") == CommandResult {}
    expect run_command("develop orange.raw out.ppm --crop 227,82,1,1") == CommandResult {}
    expect read_file_bytes("out.ppm") == flat_ppm(1, 1, [232, 108, 15])

    write_file("rust.ppm", flat_ppm(8, 8, [120, 60, 40]))
    expect run_command("shoot rust.ppm rust.raw --exposure 20 --stuck 15000 --seed 174")
      == CommandResult {}
    expect run_command("develop rust.raw out.ppm --exposure 500") == CommandResult {}
    expect read_file_bytes("out.ppm") == flat_ppm(8, 8, [120, 60, 39])
  })
}

test "a stuck photosite leaves no dot beside the edge between brown and cream" with scenarios {
  (brown, cream): ([u8; 3], [u8; 3]) = ([25, 20, 15], [240, 235, 220])
  (seed, at, expected) = each((889, "28,18", brown), (1993, "31,8", cream))
  with_tool(() => {
    write_file("edge.ppm", painted_ppm(60, 60, (x, _) => if x < 30 { brown } else { cream }))
    expect run_command("shoot edge.ppm edge.raw --seed {seed}") == CommandResult {}
    expect run_command("develop edge.raw out.ppm --crop {at},1,1") == CommandResult {}
    expect read_file_bytes("out.ppm") == flat_ppm(1, 1, expected)
  })
}

test "a stuck photosite leaves no dot beside an overexposed edge between greys" with scenarios {
  edge = painted_ppm(12, 8, (x, _) => [if x < 6 { 40 } else { 120 }; 3])
  with_tool(() => {
    write_file("edge.ppm", edge)
    expect run_command(
      "shoot edge.ppm edge.raw --exposure 450 --stuck 10000 --seed {each(51, 178)}"
    ) == CommandResult {}
    expect run_command("develop edge.raw out.ppm --light 450,450,450") == CommandResult {}
    expect read_file_bytes("out.ppm") == edge
    expect run_command("develop edge.raw - --light 450,450,450 --crop 4,4,4,3")
      == CommandResult { stdout: "P6\n4 3\n255\n" + "((((((xxxxxx".repeat(3) }
  })
}

// Runs a command on a.raw, which has `first`. Just before the command's `n`th file operation,
// `second` is written over that in place. Returns what it printed, and then what out.ppm has.
fn overwritten(command: Str, n: Int, first: [u8], second: [u8]) -> (CommandResult, List<u8>?) {
  write_file("a.raw", first)
  write_file("out.ppm", "old")
  (result, _) = sim.pause_at_file_operation(
    n,
    1m,
    () => run_command(command),
    _ => {
      scenarios.main_host().edit_disk(disk => { disk.files["a.raw"] = copy second })
    },
  )

  (result, read_file_bytes("out.ppm"))
}

// It has three bands, and it takes more than one read to get a band.
const large = raw.Header { frame: Frame { width: 84, height: 1100 }, calibration: usual }

// No command here has as many file operations as this.
const never_reached = 1000

test "a shot that's overwritten as it's developed doesn't give a mix of two" with scenarios {
  command = "develop a.raw out.ppm --method bilinear"
  (first, second) = (noise(large.frame, :speckled, 1), noise(large.frame, :speckled, 2))

  // The first band ends at row 544, but its pixels depend on some rows below that.
  same = 84 * each(0, 545)
  (a, b) = (raw_file(large, first), raw_file(large, first[..same] + second[same..]))
  with_tool(() => {
    wholes = [a, b].map(shot => overwritten(command, never_reached, shot, shot))
    for n in 1..30 {
      (result, picture) = overwritten(command, n, a, b)
      is_whole = wholes.has((result, picture))
      expect is_whole or (result.exit_code == 1 and picture == concat(["old"]))
    }
  })
}

type Operation = Int where 1 <= it <= 30
type Spread = Int where -14 <= it <= 14

// Two shots may only differ in a few rows. Those can be near where the reads meet, or the bands.
table Landmark | row: Int {
  top          | 14
  second_read  | 505
  second_band  | 544
  third_band   | 1085
}

// What the other program has got to: it may have only written some rows, or have emptied the file
// first.
type Progress = finished | overwriting(u16) | refilling(u16)

test "whenever a raw file is overwritten, the answer is one whole shot's, or it's refused" (
  n: Operation,
  landmark: Landmark,
  spread: Spread,
  changed_rows: u16,
  progress: Progress,
) with scenarios {
  set_time_limit(120s)
  command = each(
    "develop a.raw out.ppm --method bilinear",
    "develop a.raw out.ppm --crop 0,530,8,30",
    "measure scene.ppm a.raw",
  )

  var readings = noise(large.frame, :speckled, 1)
  a = raw_file(large, readings)
  from = 84 * (landmark.row + spread)
  for at in from..min(from + 84 * (1 + Int(changed_rows)), readings.size) { readings[at] = 3000 }
  b = raw_file(large, readings)
  written = match progress {
    :finished => copy b
    :overwriting(rows) => {
      end = raw.row_offset(84, rows % 1100)
      b[..end] + a[end..]
    }
    :refilling(rows) => copy b[..raw.row_offset(84, rows % 1100)]
  }

  with_tool(() => {
    write_file("scene.ppm", flat_ppm(84, 1100, [90; 3]))
    (result, picture) = overwritten(command, n, a, written)
    if result.exit_code == 1 {
      expect result.stdout == "" and picture == concat(["old"])
    } else {
      expect [a, b].any(
        shot => overwritten(command, never_reached, shot, shot) == (result, picture)
      )
    }
  })
}

// Grey and a dull yellow meet in a slanting edge. Each line after the header is a row.
pub const rim_scene = "P6 # a scan\n8 8\n255\n"
  + "ZN!ZN!ZN!ZN!ZN!ZN!ZN!ZN!"
  + "ZZZZN!ZN!ZN!ZN!ZN!ZN!ZN!"
  + "ZZZZZZZN!ZN!ZN!ZN!ZN!ZN!"
  + "ZZZZZZZZZZN!ZN!ZN!ZN!ZN!"
  + "ZZZZZZZZZZZZZN!ZN!ZN!ZN!"
  + "ZZZZZZZZZZZZZZZZN!ZN!ZN!"
  + "ZZZZZZZZZZZZZZZZZZZN!ZN!"
  + "ZZZZZZZZZZZZZZZZZZZZZZN!"

pub fn with_rim_shot(scene: fn()) {
  with_tool(() => {
    write_file("rim.ppm", rim_scene)
    expect run_command("shoot rim.ppm rim.raw --stuck 0") == CommandResult {}
    scene()
  })
}

test "a small rim is lifted to just these pixels" with scenarios {
  picture = "P6\n8 8\n255\n"
    + "ZN/ZN!ZN*ZN!ZN#ZN!ZN!ZN!"
    + "ZN/ZN/ZN+ZN&ZN#ZN!ZN!ZN!"
    + "bZIxnZWN6ZN!ZN&UJ!ZN!ZN!"
    + "ZWP]ZSZTCWN6ZN+ZN&ZN#ZN#"
    + "[ZW_]Z]ZSvnZWN6ZN!ZN&ZN!"
    + "ZZZZZZZXU]ZSZTCWN6ZN+ZN*"
    + "ZZZZZZZZZ_]Z]ZSxnZZN/ZN!"
    + "ZZZZZZZZZ[ZWZWPbZIZN/ZN/"
  with_rim_shot(() => {
    expect run_command("develop rim.raw -") == CommandResult { stdout: picture }
  })
}

test "shoot doesn't write over its own scene" with scenarios {
  with_rim_shot(() => {
    expect run_command("shoot rim.ppm rim.ppm")
      == CommandResult { exit_code: 2, stderr: "darkroom: the output would overwrite the input\n" }
    expect read_file("rim.ppm") == rim_scene
  })
}

test "a raw file that's only a signature prints nothing of a picture" with scenarios {
  with_tool(() => {
    write_file("cut.raw", "WINGRAW1")
    expect run_command("develop cut.raw -") == refused("cut.raw", "it's truncated")
  })
}
