// A crop is just that rectangle of the full picture, and comes from a file that's good throughout.
import server/scenarios { CommandResult, read_file, read_file_bytes, run_command, write_file }
import /test/whole_image
import ./correction { Correction }
import ./develop { Method }
import ./main { refused, with_rim_shot, with_tool }
import ./raw
import ./samples { Texture, damaged_tall_raws, flat_ppm, noise, ppm_file, raw_file, usual }
import ./sensor { Frame }
import ./tone

test "crops of a small wing, from one pixel to all of them" with scenarios {
  wing = "P6\n9 7\n255\n"
    + "iVLaYDbPBlZDmNJhKLgXEfWCcOJoOCaKDgPCjUDgPLgWEaVGfOEcUEaUBjVEpUCpZLfLEaVGaXFmKHbPJ"
    + "gNDoVIlSHdVEbXBgUIlOFiMEkTCcOLjZCbMJmLDlSHnOAbZFgOLeXBfXFeLGjOHfYHkZEjZGeNGfZFfMH"
    + "iVBlLElSHiTFfKHiUKiYElVElXF"
  whole = "P6\n9 7\n255\n"
    + "mVLeODgPChQDeNAmZLkXK`OC`OCoWK`K?gPCmUHgPCjWIaOD`OCcQElUHhQEmUHtZLbL?hUGkXKfTHaPD"
    + "gPCoVIlTFoVGbK=hUFlYJ^MAkYLfOCfOCdM?lSDkSCcQAmZIn\\LiXHfNCcL@jQCtYHkRAnZHeTDhZIfYH"
    + "oVIiQEmSEsXFcK;s^KgYHbUEeXG"
  (options, expected) = each(
    ("0,0,9,7", whole),
    ("3,1,4,3", "P6\n4 3\n255\nmUHgPCjWIaODtZLbL?hUGkXKoVGbK=hUFlYJ"),
    ("8,6,1,1", "P6\n1 1\n255\neXG"),
    (
      "2,3,7,2 --method bilinear --curve vivid --exposure 80 --light 110,100,70",
      "P6\n7 2\n255\nT?@OABI>@OA>TAAS8ES=ES8>P@>N?=OB;PFAPBGPCG",
    ),
  )

  with_tool(() => {
    write_file("wing.ppm", wing)
    expect run_command("shoot wing.ppm wing.raw --stuck 0") == CommandResult {}
    expect run_command("develop wing.raw - --crop {options}") == CommandResult { stdout: expected }
    expect run_command("develop wing.raw - --crop 6,2,4,3") == CommandResult {
      exit_code: 2,
      stderr: "darkroom: the rectangle isn't inside the picture, which is 9 by 7\n",
    }
  })
}

test "a crop takes the linear curve and a lamp" with scenarios {
  options = "--method bilinear --curve linear --light 25,25,25 --crop 0,4,4,3"
  with_rim_shot(() => {
    expect run_command("develop rim.raw - {options}")
      == CommandResult { stdout: "P6\n4 3\n255\nooooooooooaooooooooooooooooooooooooo" }
  })
}

// The stages look up to eleven pixels away, so some borders are within their reach and some aren't.
type Gap = Int where 0 <= it <= 14

// Each array has the pixels before the crop, those after its first, and those beyond it.
test "a crop is that rectangle of the whole-image picture" (
  across: [Gap; 3],
  down: [Gap; 3],
  chosen: Correction?,
  texture: Texture,
  method: Method,
  curve: tone.Curve,
  seed: u32,
) with scenarios {
  frame = Frame { width: max(1 + across.sum(), 2), height: max(1 + down.sum(), 2) }
  (left, top, width, height) = (across[0], down[0], 1 + across[1], 1 + down[1])
  header = raw.Header { frame, calibration: usual }
  readings = noise(frame, texture, seed)
  applied = chosen else correction.uncorrected
  full = samples.whole(header, readings, method, curve, applied)
  pixels = whole_image.cropped(full, frame.width, left, top, width, height)
  options = "--method {method} --curve {curve} --exposure {applied.exposure} --light {applied.lamp}"
  with_tool(() => {
    expect run_command(
      "develop - out.ppm --crop {left},{top},{width},{height} {options}",
      input: raw_file(header, readings),
    ) == CommandResult {}
    expect read_file_bytes("out.ppm") == ppm_file(width, height, pixels)
  })
}

test "a crop that's malformed, empty or outside the picture exits with 2, and writes nothing"
    with scenarios {
  target = each("-", "out.ppm")
  with_tool(() => {
    for outside in [
      "3,0,1,1", "0,4,1,1", "1,0,3,4", "0,1,3,4", "0,0,65536,1", "0,18446744073709551616,1,1",
    ] {
      expect run_command("develop orange.raw {target} --crop {outside}") == CommandResult {
        exit_code: 2,
        stderr: "darkroom: the rectangle isn't inside the picture, which is 3 by 4\n",
      }
    }

    for wrong in ["2,2,0,3", "0,0,1,0", "2,2,3", "0,0,1,1,1", "+0,0,1,1"] {
      result = run_command("develop orange.raw {target} --crop {wrong}")
      expect result.exit_code == 2
        and result.stdout == ""
        and result.stderr.contains("four whole numbers")
    }

    expect read_file("out.ppm") is none
  })
}

test "no other command takes a crop" with scenarios {
  command = each(
    "scene - --width 3 --height 4",
    "shoot flat.ppm -",
    "measure flat.ppm orange.raw",
    "card orange.raw 0 0 2 2",
  )

  with_tool(() => {
    write_file("flat.ppm", flat_ppm(3, 4, [192, 128, 64]))
    result = run_command("{command} --crop 0,0,2,2")
    expect result.exit_code == 2 and result.stdout == "" and result.stderr.contains("--crop")
  })
}

test "damage above, in or below a crop is refused, and never gives the whole crop" with scenarios {
  damaged = damaged_tall_raws()

  // These end inside a batch, at its end, and just after it.
  height = each(1, 7, 8)
  with_tool(() => {
    write_file("out.ppm", "old")
    for (contents, reason) in damaged {
      write_file("bad.raw", contents)
      expect run_command("develop bad.raw out.ppm --crop 1,599,1,{height}")
        == refused("bad.raw", reason)
      expect read_file("out.ppm") == "old"

      // It's so dark that every byte is ASCII.
      piped =
        run_command("develop bad.raw - --crop 1,599,1,{height} --exposure 10 --light 900,900,900")
      expect piped.exit_code == 1 and piped.stdout.size < flat_ppm(1, height, [0, 0, 0]).size
    }
  })
}

test "bad padding is refused in a row that a crop only passes over" with scenarios {
  bad = each(0, 59)
  var file = List<u8>()
  var encoder = raw.Encoder.start(
    raw.Header { frame: Frame { width: 3, height: 60 }, calibration: usual },
    edit file,
  )
  for y in 0..60 {
    encoder.add_row([900, 900, 4095, if y == bad { 1 } else { 0 }], edit file)
  }

  with_tool(() => {
    write_file("bad.raw", file)
    expect run_command("develop bad.raw out.ppm --crop 0,30,1,1")
      == refused("bad.raw", raw.Damage.padding.message)
  })
}
