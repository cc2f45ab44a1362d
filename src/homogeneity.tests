// Fine detail gets no false colour.
import ./raw
import ./samples { developed, flat, is_grey, mosaic_of, unit }
import ./sensor { Frame }

test "fine grey stripes stay grey in either direction, where bilinear makes a rainbow" {
  header = raw.Header { frame: Frame { width: 14, height: 14 }, calibration: unit }
  is_upright = each(true, false)
  period = each(3, 4, 5)
  readings = mosaic_of(header.frame, (x, y) => {
    if (if is_upright { x } else { y }) % period == 0 { 3000 } else { 400 }
  })

  expect is_grey(developed(header, readings, :homogeneity))
  expect not is_grey(developed(header, readings, :bilinear))
}

test "fine stripes of shading on a strong colour keep that colour" {
  header = raw.Header { frame: Frame { width: 14, height: 14 }, calibration: unit }
  (lit, shaded) = (flat(header.frame, [3992, 792, 72]), flat(header.frame, [992, 192, 12]))
  readings =
    mosaic_of(header.frame, (x, y) => if x % 3 == 0 { lit[14 * y + x] } else { shaded[14 * y + x] })
  pixels = developed(header, readings)
  (light, dark) = (developed(header, lit), developed(header, shaded))
  for i in 0..14 * 14 {
    expect pixels[3 * i..3 * i + 3] == if i % 14 % 3 == 0 { light[..3] } else { dark[..3] }
  }
}
