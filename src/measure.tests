import ./camera { Camera }
import ./scene { Scene }
import ./sensor { Frame }

fn columns_of(original: [u8], developed: [u8]) -> List<Text> {
  require developed.size == original.size

  var tally = Tally {}
  tally.add_row(original, developed)
  tally.columns()
}

test "the figures, worked by hand" {
  expect columns_of([1, 2, 3], [1, 2, 3]) == ["0.00", "exact", "0.00%"]
  expect columns_of([0, 0, 0], [255, 255, 255]) == ["255.00", "0.00 dB", "0.00%"]

  // The squared errors add up to 313 over nine samples, and only the first cast is over the limit.
  grey = List.filled(9, u8(50))
  expect columns_of(grey, [63, 50, 50, 50, 50, 38, 50, 50, 50]) == ["5.90", "32.72 dB", "33.33%"]
}

test "the worst error in the largest picture doesn't overflow" {
  pixels = 0xffff * 0xffff_ffff
  tally = Tally { pixels, squared_error: i128(pixels) * 3 * 255 * 255, false_coloured: pixels }
  expect tally.columns() == ["255.00", "0.00 dB", "100.00%"]
}

test "decibels agree with floating point" (signal: u64, noise: u64) {
  if signal == 0 or noise == 0 { return }
  exact = 1000.0 * (F64(signal) / F64(noise)).log10()
  expect (F64(decibels(i128(signal), i128(noise))) - exact).abs() < 0.52
}

test "on every species, homogeneity has less error and false colour than bilinear" {
  frame = Frame { width: 120, height: 80 }
  butterfly = Scene(frame, each(0, 1, 2, 3, 4))
  body = Camera(100, 100, 1)
  var comparison = Comparison(raw.Header { frame, calibration: camera.calibration })
  var pixels = List.filled(3 * frame.width, u8(0)), readings = List.filled(frame.width, Reading(0))
  for y in 0..frame.height {
    butterfly.paint_row(y, edit pixels)
    body.expose_row(y, pixels, edit readings)
    comparison.add_row(pixels, readings)
    expect comparison.trials.all(trial => trial.waiting.size < 16)
  }

  (directed, plain) = (comparison.trials[0].tally, comparison.trials[1].tally)
  expect directed.pixels == 9600 and plain.pixels == 9600
  expect directed.squared_error < plain.squared_error
  expect directed.false_coloured < plain.false_coloured
}
