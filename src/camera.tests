import server/scenarios { CommandResult, read_file_bytes, run_command, write_file }
import ./correction { white_lamp }
import ./main { with_tool }
import ./samples { flat_ppm }
import ./raw

fn expose(camera: Camera, y: Size, pixels: [u8]) -> List<Reading> {
  var readings: List<Reading> = List.filled(pixels.size / 3, 0)
  camera.expose_row(y, pixels, edit readings)
  readings
}

test "each photosite sees only its own colour" {
  camera = Camera(100, white_lamp, 0, 1)
  expect expose(camera, 0, [0, 255, 0, 0, 0, 255, 255, 0, 255, 255, 255, 0]) == [4032, 2709, 64, 64]
  expect expose(camera, 1, [255, 0, 0, 0, 128, 0, 0, 255, 255, 255, 0, 255]) == [2048, 939, 64, 64]
}

test "a longer exposure never reads lower" (
  colour: Colour,
  code: u8,
  a: Exposure,
  b: Exposure,
  lamp: Lamp,
) {
  expect response(colour, code, min(a, b), lamp)
    <= response(colour, code, max(a, b), lamp)
    <= calibration.white
}

test "a lamp scales each colour along with the exposure, before the reading is rounded" {
  camera = Camera(50, Lamp { red: 130, green: 100, blue: 60 }, 0, 1)
  expect expose(camera, 0, [116; 6]) == [421, 207] and expose(camera, 1, [116; 6]) == [296, 421]

  // At this exposure alone, the darkest codes would round to black, and the brightest at this lamp
  // alone would fill the photosite.
  lamp = Lamp { red: 1000, green: 1000, blue: 1000 }
  colour = each(Colour.all)
  for code in 0..=255 {
    expect response(colour, u8(code), 10, lamp) == response(colour, u8(code), 100, white_lamp)
  }
}

test "a lamp doesn't change the stuck photosites" (lamp: Lamp, seed: u32) {
  grey = List.filled(300, u8(128))
  expect expose(Camera(100, lamp, million, seed), 0, grey)
    == expose(Camera(100, white_lamp, million, seed), 0, grey)
}

test "about the right share of photosites are stuck, half of them each way" {
  grey = List.filled(3 * 10_000, u8(128))
  readings = expose(Camera(100, white_lamp, 100_000, 1), 0, grey)
  extreme = each(calibration.black, calibration.white)
  expect 430 < readings.count(reading => reading == extreme) < 570
}

test "a flat colour comes back from the sensor" with scenarios {
  with_tool(() => {
    write_file("flat.ppm", flat_ppm(5, 3, [250, 120, 40]))
    expect run_command("shoot flat.ppm flat.raw --stuck 0") == CommandResult {}
    expect run_command("develop flat.raw out.ppm") == CommandResult {}
    expect read_file_bytes("out.ppm") == flat_ppm(5, 3, [250, 120, 40])
  })
}

test "a coloured lamp tints the shot, and leaves its header alone" with scenarios {
  with_tool(() => {
    write_file("white.ppm", flat_ppm(5, 3, [255, 255, 255]))
    expect run_command("shoot white.ppm plain.raw --stuck 0") == CommandResult {}
    expect run_command("shoot white.ppm warm.raw --stuck 0 --light 100,50,25") == CommandResult {}
    expect run_command("develop warm.raw out.ppm --curve linear") == CommandResult {}
    expect read_file_bytes("out.ppm") == flat_ppm(5, 3, [255, 127, 64])
    [some(plain), some(warm)] =
      [read_file_bytes("plain.raw"), read_file_bytes("warm.raw")] else panic("both were shot")
    expect plain[..raw.header_size] == warm[..raw.header_size]
    expect run_command("shoot white.ppm bad.raw --light 100,50").exit_code == 2
  })
}
