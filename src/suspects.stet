// Stuck photosites are rare, and the other colours are slow to look at. So this finds the few that
// repair might change, a block at a time, from just their own colour.
import masks { bitmask_x32 }
import ./lone { has_even_neighbours, may_be_lone }
import ./model
import ./outlier { has_twins, judged }
import ./rolling { Window }
import ./sensor { Calibration, Reading }

// A mask has a bit for each of this many photosites.
const block = 32

// Its neighbours of the same colour are enough to show that a photosite is left alone.
pub spec fn is_cleared(calibration: Calibration, readings: Window, x: Size) -> Bool {
  opaque

  require x < readings.width

  own = readings.here(x)
  model.repaired(calibration, own, readings.neighbours(x), 0) == own
    and not (calibration.is_extreme(own) and may_be_lone(readings, x))
}

// Skips the photosites from `from` on that are left alone whatever the other colours read.
pub simd fn next_suspect(calibration: Calibration, readings: Window, from: Size) -> Size {
  require from <= readings.width
  claim from <= result <= readings.width
  claim every x in from..result { is_cleared(calibration, readings, x) }

  width = readings.width
  if width < block { return from }

  for next in from..width by block {
    start = min(next, width - block)
    suspects = suspects_in(calibration, readings, start)
    if suspects == 0 { continue }

    for x in next..start + block {
      if (suspects >> (x - start)) & 1 == 1 { return x }
    }
  }

  width
}

// The mask of one block's suspects. Most blocks are cleared before it comes to either rule.
inline fn suspects_in(calibration: Calibration, readings: Window, start: Size) -> u32 {
  require start + block <= readings.width
  claim every k in 0..block {
    has_bit32(result, k) or is_cleared(calibration, readings, start + k)
  }

  var own: [Reading; block] = [0; block]
  for k in 0..block { own[k] = readings.here(start + k) }
  extremes = bitmask_x32(k => calibration.is_extreme(own[k]))
  if extremes == 0 { return 0 }

  candidates = extremes & bitmask_x32(k => not has_twins(readings, start + k))
  if candidates == 0 { return 0 }

  outliers = bitmask_x32(k => judged(calibration, readings, start + k, 0) != own[k])
  outliers | lone_ones(readings, start, candidates)
}

// Which of a block's `candidates` may be lone.
inline fn lone_ones(readings: Window, start: Size, candidates: u32) -> u32 {
  require start + block <= readings.width
  claim every k in 0..block {
    has_bit32(result, k) or not (has_bit32(candidates, k) and may_be_lone(readings, start + k))
  }

  if candidates & bitmask_x32(k => has_even_neighbours(readings, start + k)) == 0 { return 0 }
  candidates & bitmask_x32(k => may_be_lone(readings, start + k))
}
