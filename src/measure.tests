import random
import server/scenarios { CommandResult, run_command, write_file }
import ./camera { Camera }
import ./correction { uncorrected, white_lamp }
import ./main { refused, with_rim_shot, with_tool }
import ./samples { Texture, darker, developed, flat_ppm, noise, orange_raw, usual, whole }
import ./scene { Scene }
import ./sensor { Calibration, Frame }

// The plain version of the tally.
fn plain_tally(original: [u8], developed: [u8]) -> Tally {
  var tally = Tally { pixels: original.size / 3 }
  for x in 0..original.size / 3 {
    red = Int(developed[3 * x]) - original[3 * x]
    green = Int(developed[3 * x + 1]) - original[3 * x + 1]
    blue = Int(developed[3 * x + 2]) - original[3 * x + 2]
    tally.squared_error += red * red + green * green + blue * blue
    tally.false_coloured += Int(max((red - green).abs(), (blue - green).abs()) > 12)
  }

  tally
}

fn columns_of(original: [u8], developed: [u8]) -> List<Text> {
  var rows: [Rgb; 2] = [[[[0; 64]; 4]; 3]; 2], errors = Errors {}
  for i, pixels in [original, developed] {
    strip.read_pixels(pixels + List.filled(3 * strip.span - pixels.size, u8(99 * i)), edit rows[i])
  }

  errors.add_row(rows[0], rows[1], u8(original.size / 3))
  tally = errors.tally(original.size / 3)
  expect tally == plain_tally(original, developed)
  tally.columns()
}

// Adds up the scores of bands of the given height.
fn score_of(
  header: raw.Header,
  scene: [u8],
  readings: [Reading],
  rows: Size = 1000,
  correction: Correction = uncorrected,
) -> Score {
  (width, height) = (header.frame.width, header.frame.height)
  var total = Score()
  for top in 0..height by rows {
    total.add(
      compare(
        header,
        recipe_for(correction, true),
        Band { top, bottom: min(top + rows, height) },
        (y, edit row) => row.copy_from(readings.chunk(y, width)),
        (y, edit pixels) => pixels.copy_from(scene[3 * width * y..3 * width * y + pixels.size]),
      )
    )
  }

  total
}

// The scene is near one method's picture, so that some pixels have false colour and some don't.
fn expect_plain_score(
  header: raw.Header,
  texture: Texture,
  seed: u32,
  correction: Correction = uncorrected,
) {
  readings = noise(header.frame, texture, seed)
  pictures = Method.all.map(method => whole(header, readings, method, :natural, correction))
  var rng = random.new(seed)
  scene = pictures[seed % 2].map(code => code ^ u8(rng.below(16)))
  expect score_of(header, scene, readings, correction: correction).tallies[..]
    == pictures.map(picture => plain_tally(scene, picture))
}

type Span = Int where 2 <= it <= 20

test "the score is that of the whole-image stages" (
  width: Span,
  height: Span,
  calibration: Calibration?,
  correction: Correction?,
  texture: Texture,
  seed: u32,
) {
  header = raw.Header { frame: Frame { width, height }, calibration: calibration else usual }
  expect_plain_score(header, texture, seed, correction else uncorrected)
}

test "the score is the same however the picture is cut into bands" {
  header = raw.Header { frame: Frame { width: 6, height: each(3, 17, 36, 37) }, calibration: usual }
  readings = noise(header.frame, :wild, 1)
  scene = whole(header, readings, :bilinear, :vivid)
  correction = each(uncorrected, darker)
  expect score_of(header, scene, readings, each(2, 8, 10, 16), correction)
    == score_of(header, scene, readings, correction: correction)
}

test "each pixel counts once, where strips meet" {
  frame = Frame { width: each(239, 240, 241, 487), height: 3 }
  expect_plain_score(raw.Header { frame, calibration: usual }, :wild, 1)
}

test "the figures, worked by hand" {
  expect columns_of([1, 2, 3], [1, 2, 3]) == ["0.00", "exact", "0.00%"]
  expect columns_of([0, 0, 0], [255, 255, 255]) == ["255.00", "0.00 dB", "0.00%"]

  // The squared errors add up to 313 over nine samples, and only the first cast is over the limit.
  grey = List.filled(9, u8(50))
  expect columns_of(grey, [63, 50, 50, 50, 50, 38, 50, 50, 50]) == ["5.90", "32.72 dB", "33.33%"]
}

test "the worst error in the largest picture doesn't overflow" {
  pixels = 0xffff * 0xffff_ffff
  tally = Tally { pixels, squared_error: i128(pixels) * 3 * 255 * 255, false_coloured: pixels }
  expect tally.columns() == ["255.00", "0.00 dB", "100.00%"]
}

test "decibels agree with floating point" (signal: u64, noise: u64) {
  if signal == 0 or noise == 0 { return }
  exact = 1000.0 * (F64(signal) / F64(noise)).log10()
  expect (F64(decibels(i128(signal), i128(noise))) - exact).abs() < 0.52
}

test "on every species, homogeneity has less error and false colour than bilinear" {
  frame = Frame { width: 120, height: 80 }
  butterfly = Scene(frame, each(0, 1, 2, 3, 4))
  body = Camera(100, white_lamp, 100, 1)
  var pixels = List.filled(3 * 9600, u8(0)), readings = List.filled(9600, Reading(0))
  for y in 0..frame.height {
    butterfly.paint_row(y, edit pixels.chunk(y, 3 * frame.width))
    body.expose_row(y, pixels.chunk(y, 3 * frame.width), edit readings.chunk(y, frame.width))
  }

  header = raw.Header { frame, calibration: camera.calibration }
  [directed, plain] = score_of(header, pixels, readings).tallies
  expect directed.pixels == 9600 and plain.pixels == 9600
  expect directed.squared_error < plain.squared_error
  expect directed.false_coloured < plain.false_coloured
}

test "measure reports both methods" with scenarios {
  report = """
    method          RMS error          PSNR  false colour
    homogeneity         11.55      26.88 dB       100.00%
    bilinear            11.55      26.88 dB       100.00%

    """

  with_tool(() => {
    write_file("redder.ppm", flat_ppm(3, 4, [212, 128, 64]))
    expect run_command("measure redder.ppm orange.raw") == CommandResult { stdout: report }
    expect run_command("measure redder.ppm -", input: orange_raw())
      == CommandResult { stdout: report }
  })
}

test "measure gives each method its own score, and only against a scene of the same size"
    with scenarios {
  report = """
    method          RMS error          PSNR  false colour
    homogeneity          8.35      29.70 dB        26.56%
    bilinear             7.24      30.94 dB        17.19%

    """

  with_rim_shot(() => {
    expect run_command("measure rim.ppm rim.raw") == CommandResult { stdout: report }
    write_file("small.ppm", flat_ppm(2, 2, [110; 3]))
    expect run_command("measure small.ppm rim.raw")
      == refused("small.ppm", "it isn't the same size as the raw file")
  })
}

test "measure reports nothing unless both files are whole, and of one size" with scenarios {
  with_tool(() => {
    write_file("turned.ppm", flat_ppm(4, 3, [1, 2, 3]))
    write_file("whole.ppm", flat_ppm(3, 4, [1, 2, 3]))
    write_file("cut.ppm", flat_ppm(3, 4, [1, 2, 3])[..40])
    write_file("cut.raw", orange_raw()[..60])
    expect run_command("measure turned.ppm orange.raw")
      == refused("turned.ppm", "it isn't the same size as the raw file")
    expect run_command("measure cut.ppm orange.raw") == refused("cut.ppm", "it's truncated")
    expect run_command("measure whole.ppm cut.raw") == refused("cut.raw", "it's truncated")
    expect run_command("measure - -")
      == CommandResult { exit_code: 2, stderr: "darkroom: only one file can be standard input\n" }
  })
}

test "if both files are bad, measure blames the one that goes bad first" with scenarios {
  scene = flat_ppm(3, 4, [1, 2, 3])
  with_tool(() => {
    write_file("two_rows.raw", orange_raw()[..48])
    write_file("one_row.ppm", scene[..20])
    write_file("two_rows.ppm", scene[..29])
    expect run_command("measure one_row.ppm two_rows.raw")
      == refused("one_row.ppm", "it's truncated")
    expect run_command("measure two_rows.ppm two_rows.raw")
      == refused("two_rows.raw", "it's truncated")
  })
}
