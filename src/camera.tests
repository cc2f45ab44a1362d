fn expose(camera: Camera, y: Size, pixels: [u8]) -> List<Reading> {
  var readings: List<Reading> = List.filled(pixels.size / 3, 0)
  camera.expose_row(y, pixels, edit readings)
  readings
}

test "each photosite sees only its own colour" {
  camera = Camera(100, 0, 1)
  expect expose(camera, 0, [0, 255, 0, 0, 0, 255, 255, 0, 255, 255, 255, 0]) == [4032, 2709, 64, 64]
  expect expose(camera, 1, [255, 0, 0, 0, 128, 0, 0, 255, 255, 255, 0, 255]) == [2048, 939, 64, 64]
}

test "a longer exposure never reads lower" (colour: Colour, code: u8, a: Percent, b: Percent) {
  expect response(colour, code, min(a, b)) <= response(colour, code, max(a, b)) <= calibration.white
}

test "about the right share of photosites are stuck, half of them each way" {
  grey = List.filled(3 * 10_000, u8(128))
  readings = expose(Camera(100, 100_000, 1), 0, grey)
  extreme = each(calibration.black, calibration.white)
  expect 430 < readings.count(reading => reading == extreme) < 570
}
