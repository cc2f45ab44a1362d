// Finds stuck photosites, and replaces their readings.
import ./model { Neighbours }
import ./rolling { Window, reach }
import ./sensor { Calibration, Reading }

// Readings that differ by no more than this are always alike.
const least_tolerance = 16

// Stuck photosites are rare, so two quick tests clear most blocks of this many.
const block = 32

pub spec fn repaired_at(calibration: Calibration, readings: Window, x: Size) -> Int {
  opaque

  require x < readings.width

  model.repaired(calibration, readings.here(x), readings.neighbours(x))
}

// Repair never takes real detail for a stuck photosite, unless it's as dark or as bright as can be
// and all but alone. Nor does it invent a reading that's beyond all of its neighbours'.
pub proof fn detail_survives(calibration: Calibration, own: Reading, around: Neighbours) {
  mended = model.repaired(calibration, own, around)
  claim if calibration.black < own < calibration.white { mended == own }
  claim if around.count_near(own, 16) >= 2 { mended == own }
  claim mended == own or around.lowest() <= mended <= around.highest()
}

// A stuck photosite that stands out from a flat patch gets the patch's reading, even if one of its
// neighbours is stuck the same way.
pub proof fn stuck_photosites_vanish(
  calibration: Calibration,
  stuck: Reading,
  patch: Reading,
  around: Neighbours,
) {
  require stuck <= calibration.black or stuck >= calibration.white, (stuck - patch).abs() > 32
  require around.count_near(stuck, 0) <= 1,
    around.count_near(stuck, 0) + around.count_near(patch, 0) == 8
  claim model.repaired(calibration, stuck, around) == patch
}

pub simd fn repair_row(calibration: Calibration, readings: Window, edit out: [Reading]) {
  require out.size == readings.width
  claim every x in 0..out.size { out[x] == repaired_at(calibration, readings, x) }

  if out.size < block {
    for x in 0..out.size { out[x] = repaired(calibration, readings, x) }
    return
  }

  for next in 0..out.size by block {
    start = min(next, out.size - block)
    var own: [Reading; block] = [0; block], extremes = u32(0), suspects = u32(0)
    for k in 0..block { own[k] = readings.here(start + k) }
    for k in 0..block { out[start + k] = own[k] }
    for k in 0..block {
      extremes |= if is_extreme(calibration, own[k]) { u32(1) << k } else { 0 }
    }

    // Each quick test only clears photosites that repair would leave alone.
    prove every j in 0..block {
      has_bit32(extremes, j) or own[j] == repaired_at(calibration, readings, start + j)
    }

    if extremes == 0 { continue }

    for k in 0..block {
      invariant every j in 0..k {
        has_bit32(suspects, j) or own[j] == repaired_at(calibration, readings, start + j)
      }

      suspects |= if has_twins(readings, start + k) { 0 } else { u32(1) << k }
    }

    if extremes & suspects == 0 { continue }

    for k in 0..block { own[k] = repaired(calibration, readings, start + k) }
    for k in 0..block { out[start + k] = own[k] }
  }
}

inline fn is_extreme(calibration: Calibration, reading: Reading) -> Bool {
  (reading >= calibration.white) | (reading <= calibration.black)
}

// If this is true, two neighbours read just the same as the photosite, as in a blown highlight.
inline fn has_twins(readings: Window, x: Size) -> Bool {
  require x < readings.width
  claim if result { readings.neighbours(x).count_near(readings.here(x), 16) >= 2 }

  own = readings.here(x)
  ((readings.here(x, -reach) == own) | (readings.above(x) == own))
    & ((readings.here(x, reach) == own) | (readings.below(x) == own))
}

// A photosite is stuck if it reads as dark or as full, and no more than one of its eight neighbours
// of the same colour is like it. So a thin line and the corner of a highlight are left alone, while
// a pair of stuck photosites can't vouch for each other.
inline fn repaired(calibration: Calibration, readings: Window, x: Size) -> Reading {
  require x < readings.width
  claim result == repaired_at(calibration, readings, x)

  own = readings.here(x)
  across = Pair { a: readings.here(x, -reach), b: readings.here(x, reach) }
  down = Pair { a: readings.above(x), b: readings.below(x) }
  falling = Pair { a: readings.above(x, -reach), b: readings.below(x, reach) }
  rising = Pair { a: readings.below(x, -reach), b: readings.above(x, reach) }

  // White scales often fill a single healthy photosite. So where the neighbours vary, the bright
  // ones count as like it from further away.
  is_full = own >= calibration.white
  highest = max(max(across.high(), down.high()), max(falling.high(), rising.high()))
  lowest = min(min(across.low(), down.low()), min(falling.low(), rising.low()))
  tolerance = least_tolerance + if is_full { (highest - lowest) >> 1 } else { 0 }
  suspect = Suspect { reading: own, tolerance }

  alike = across.like(suspect) + down.like(suspect) + falling.like(suspect) + rising.like(suspect)
  is_stuck = is_extreme(calibration, own) & (alike <= 1)
  best = across.without(suspect)
    .or_closer(down.without(suspect))
    .or_closer(falling.without(suspect))
    .or_closer(rising.without(suspect))
  if is_stuck { (best.a + best.b) >> 1 } else { own }
}

data Suspect { reading: Reading, tolerance: i16 }

inline fn Suspect.is_like(self, other: Reading) -> Bool {
  i16((other - @reading).abs()) <= @tolerance
}

// The neighbours on opposite sides of a photosite.
data Pair { a: Reading, b: Reading }

inline fn Pair.high(self) -> Reading { max(@a, @b) }

inline fn Pair.low(self) -> Reading { min(@a, @b) }

inline fn Pair.like(self, suspect: Suspect) -> i16 {
  i16(suspect.is_like(@a)) + i16(suspect.is_like(@b))
}

// A neighbour that's like a stuck photosite may be stuck too, so the opposite one stands in.
inline fn Pair.without(self, stuck: Suspect) -> Pair {
  Pair { a: if stuck.is_like(@a) { @b } else { @a }, b: if stuck.is_like(@b) { @a } else { @b } }
}

// The pair that agrees best lies along any edge.
inline fn Pair.or_closer(self, other: Pair) -> Pair {
  if (other.a - other.b).abs() < (@a - @b).abs() { other } else { self }
}
