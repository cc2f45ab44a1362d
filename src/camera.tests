import ./correction { white_lamp }

fn expose(camera: Camera, y: Size, pixels: [u8]) -> List<Reading> {
  var readings: List<Reading> = List.filled(pixels.size / 3, 0)
  camera.expose_row(y, pixels, edit readings)
  readings
}

test "each photosite sees only its own colour" {
  camera = Camera(100, white_lamp, 0, 1)
  expect expose(camera, 0, [0, 255, 0, 0, 0, 255, 255, 0, 255, 255, 255, 0]) == [4032, 2709, 64, 64]
  expect expose(camera, 1, [255, 0, 0, 0, 128, 0, 0, 255, 255, 255, 0, 255]) == [2048, 939, 64, 64]
}

test "a longer exposure never reads lower" (
  colour: Colour,
  code: u8,
  a: Exposure,
  b: Exposure,
  lamp: Lamp,
) {
  expect response(colour, code, min(a, b), lamp)
    <= response(colour, code, max(a, b), lamp)
    <= calibration.white
}

test "a lamp scales each colour along with the exposure, before the reading is rounded" {
  camera = Camera(50, Lamp { red: 130, green: 100, blue: 60 }, 0, 1)
  expect expose(camera, 0, [116; 6]) == [421, 207] and expose(camera, 1, [116; 6]) == [296, 421]

  // At this exposure alone, the darkest codes would round to black, and the brightest at this lamp
  // alone would fill the photosite.
  lamp = Lamp { red: 1000, green: 1000, blue: 1000 }
  colour = each(Colour.all)
  for code in 0..=255 {
    expect response(colour, u8(code), 10, lamp) == response(colour, u8(code), 100, white_lamp)
  }
}

test "a lamp doesn't change the stuck photosites" (lamp: Lamp, seed: u32) {
  grey = List.filled(300, u8(128))
  expect expose(Camera(100, lamp, million, seed), 0, grey)
    == expose(Camera(100, white_lamp, million, seed), 0, grey)
}

test "about the right share of photosites are stuck, half of them each way" {
  grey = List.filled(3 * 10_000, u8(128))
  readings = expose(Camera(100, white_lamp, 100_000, 1), 0, grey)
  extreme = each(calibration.black, calibration.white)
  expect 430 < readings.count(reading => reading == extreme) < 570
}
