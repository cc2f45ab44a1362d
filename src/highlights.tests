// Blown highlights clip, and stay neutral.
import server/scenarios { CommandResult, read_file_bytes, run_command, write_file }
import ./correction { Lamp }
import ./develop { Method }
import ./main { with_tool }
import ./raw
import ./samples { developed, flat, flat_ppm, is_grey, mosaic_of, unit, usual }
import ./sensor { Calibration, Frame, colour_at, is_odd }
import ./tone

test "a blown picture is white, whatever the gains" (calibration: Calibration, over: Reading) {
  header = raw.Header { frame: Frame { width: 5, height: 4 }, calibration }
  readings = mosaic_of(header.frame, (_, _) => max(over, calibration.white))
  expect developed(header, readings, each(Method.all)) == List.filled(60, u8(255))
}

test "a blown picture is neutral, whatever the options" (
  calibration: Calibration?,
  correction: Correction,
  over: [Reading; 3],
  curve: tone.Curve,
) {
  header = raw.Header { frame: Frame { width: 5, height: 4 }, calibration: calibration else usual }
  readings: List<Reading> =
    flat(header.frame, over).map(reading => max(reading, header.calibration.white))
  expect is_grey(developed(header, readings, each(Method.all), curve, correction: correction))
}

test "a full photosite takes the light of one that touches it, but doesn't pass that on" {
  header = raw.Header { frame: Frame { width: 10, height: 9 }, calibration: unit }
  correction = Correction { exposure: 20, lamp: Lamp { red: 20, green: 100, blue: 100 } }

  // Green and blue are full at a fifth of white. One red photosite is brighter, and the rest
  // aren't.
  var readings = flat(header.frame, [100, 4095, 4095])
  readings[54] = 2154
  pixels = developed(header, readings, each(Method.all), :linear, correction: correction)
  for at in 0..90 {
    (x, y) = (at % 10, at / 10)
    colour = colour_at(is_odd(x), is_odd(y))
    expect pixels[3 * at + Int(colour)]
      == if 3 <= x <= 5 and 4 <= y <= 6 { 134 } else if colour == :red { 6 } else { 51 }
  }
}

test "an overexposed colour clips to white" with scenarios {
  with_tool(() => {
    write_file("flat.ppm", flat_ppm(5, 3, [250, 120, 40]))
    exposure = each(10_000, 4_294_967_295)
    expect run_command("shoot flat.ppm flat.raw --stuck 0 --exposure {exposure}")
      == CommandResult {}
    expect run_command("develop flat.raw out.ppm") == CommandResult {}
    expect read_file_bytes("out.ppm") == flat_ppm(5, 3, [255, 255, 255])
  })
}

test "darkening keeps blown white neutral, and brings back what the other photosites saw"
    with scenarios {
  (colour, exposure, option, expected) = each(
    ([255, 255, 255], 400, "--exposure 50", [255, 255, 255]),
    ([255, 255, 255], 400, "--exposure 25", [188, 188, 188]),
    ([120, 120, 120], 600, "--light 600,600,600", [120, 120, 120]),
    ([120, 60, 40], 1000, "--exposure 10", [120, 60, 40]),
  )

  with_tool(() => {
    write_file("flat.ppm", flat_ppm(4, 4, colour.map(code => u8(code))))
    expect run_command("shoot flat.ppm flat.raw --exposure {exposure} --stuck 0")
      == CommandResult {}
    expect run_command("develop flat.raw out.ppm --method {each(Method.all)} {option}")
      == CommandResult {}
    expect read_file_bytes("out.ppm") == flat_ppm(4, 4, expected.map(code => u8(code)))
  })
}
