// A flat patch of colour stays flat, and never comes out darker for more light.
import arrays
import ./correction { Correction, uncorrected }
import ./develop { Method }
import ./raw
import ./samples { Side, developed, flat, usual }
import ./sensor { Calibration, Frame, Reading }
import ./tone

test "a flat patch of any colour stays flat" (
  width: Side,
  height: Side,
  calibration: Calibration?,
  correction: Correction?,
  patch: [Reading; 3],
  method: Method,
) {
  header = raw.Header { frame: Frame { width, height }, calibration: calibration else usual }
  readings = flat(header.frame, patch)
  pixels = developed(header, readings, method, correction: correction else uncorrected)
  expect pixels.size == 3 * width * height
  for pixel in pixels.chunks(3) { expect pixel == pixels[..3] }
}

// Half of these are full.
type Strong = Int where 0 <= it < 8192

test "a flat patch is never darker for more light or a higher exposure" (
  patches: [[Strong; 2]; 3],
  a: Correction,
  b: Correction,
  method: Method,
  curve: tone.Curve,
) {
  header = raw.Header { frame: Frame { width: 3, height: 2 }, calibration: usual }
  dim = flat(
    header.frame,
    arrays.map(patches, pair => Reading(i16(min(min(pair[0], pair[1]), 4095)))),
  )
  bright =
    flat(header.frame, arrays.map(patches, pair => Reading(i16(min(max(pair[0], pair[1]), 4095)))))
  lower = Correction { ..a, exposure: min(a.exposure, b.exposure) }
  higher = Correction { ..a, exposure: max(a.exposure, b.exposure) }
  (readings, correction) = each((bright, lower), (dim, higher))
  before = developed(header, dim, method, curve, correction: lower)
  for i, code in developed(header, readings, method, curve, correction: correction) {
    expect code >= before[i]
  }
}
