// The streamed picture matches the same stages on whole images, in test/whole_image.stet.
import /test/whole_image
import ./correction { uncorrected }
import ./samples { Side, Texture, darker, developed, noise, usual, whole }
import ./sensor { Calibration }

test "the streamed picture matches the whole-image stages" (
  width: Side,
  height: Side,
  calibration: Calibration?,
  correction: Correction?,
  texture: Texture,
  method: Method,
  curve: tone.Curve,
  has_wide_vectors: Bool,
  seed: u32,
) {
  header = raw.Header { frame: Frame { width, height }, calibration: calibration else usual }
  readings = noise(header.frame, texture, seed)
  expect developed(header, readings, method, curve, has_wide_vectors, correction else uncorrected)
    == whole(header, readings, method, curve, correction else uncorrected)
}

// Tries it both without and with full photosites to raise.
fn expect_match(header: raw.Header, readings: [Reading], method: Method) {
  correction = each(uncorrected, darker)
  expect developed(header, readings, method, correction: correction)
    == whole(header, readings, method, :natural, correction)
}

test "they match at every small size, where the borders overlap" {
  header = raw.Header {
    frame: Frame { width: each(2..=6), height: each(2..=6) },
    calibration: usual,
  }

  readings = noise(header.frame, each(Texture.all), 1)
  method = each(Method.all)
  expect_match(header, readings, method)
}

test "they match on rows that are a few vectors wide" {
  header = raw.Header {
    frame: Frame { width: each(31, 32, 33, 75), height: 5 },
    calibration: usual,
  }

  readings = noise(header.frame, each(Texture.all), 2)
  expect_match(header, readings, :bilinear)
}

test "they match where strips meet, and where the last one is narrower than its halo" {
  header = raw.Header {
    frame: Frame { width: each(240, 243, 252, 500), height: 4 },
    calibration: usual,
  }

  readings = noise(header.frame, :wild, 3)
  method = each(Method.all)
  expect_match(header, readings, method)
}

test "they match wherever the last batch of rows ends" {
  header = raw.Header { frame: Frame { width: 5, height: each(7..=44) }, calibration: usual }
  readings = noise(header.frame, :wild, 4)
  method = each(Method.all)
  expect_match(header, readings, method)
}

test "any columns match the whole image's, on either side of where strips meet" {
  header = raw.Header { frame: Frame { width: 735, height: 2 }, calibration: usual }
  readings = noise(header.frame, :wild, 5)
  method = each(Method.all)
  full = whole(header, readings, method, :natural)
  recipe = Recipe { correction: uncorrected, method, curve: :natural, has_wide_vectors: false }
  edges = [0, 1, 239, 240, 241, 256, 480, 497, 734, 735]
  for i, left in edges {
    for right in edges[i + 1..] {
      width = right - left
      var developer = Developer(header, Columns { left, width }, recipe)
      var pixels = List.filled(3 * width * 2, u8(0))
      developer.develop(0, edit pixels, (y, edit row) => row.copy_from(readings.chunk(y, row.size)))
      expect pixels == whole_image.cropped(full, 735, left, 0, width, 2)
    }
  }
}
