// Works out densities in vector lanes, which is quicker than looking each one up in their table.
//
// The sum of a light and the toe is an octave and a fraction. Each octave adds the same density,
// and the fraction's share is read off one of 32 parabolas. Those are nudged until every light
// rounds to just what the table has.
import ./sensor { Level, Light, full_scale }
import ./strip { Lanes, Row, lanes, phases }

// Below this much light, the scale is nearly linear, so that black has a density.
pub const toe = 8

// A density is worked out as a whole part, and a fine part with this many bits of fraction.
pub const fine_bits = 11

type Whole = u16 where it <= full_scale
type Fine = u16 where it < 1 << fine_bits
type Rise = u16 where 1024 <= it < 48 * 1024
type Bend = u16 where it < 1024

// An octave is known by the shift that takes its sums' leading bit off the top of 16 bits.
type Octave = u16 where it < 16

// Vector instructions can't count the zeros of 16 bits, so these give the octave by a sum's top
// bits.
const large_octaves = octaves_by(256)
const small_octaves = octaves_by(8)

fn octaves_by(step: Size) -> Lanes<Octave> {
  var octaves: Lanes<Octave> = [0; lanes]
  for k in 0..lanes { octaves[k] = u16(min(17 - (k * step).bit_width(), 15)) }
  octaves
}

// A light's octave, its parabola, and how far along that it is, in 65,536ths.
data OctavePoint { octave: Octave, piece: u16 where it < lanes, along: u16 }

inline fn OctavePoint.new(light: Light) -> OctavePoint {
  sum = u16(light) + toe
  octave = min(large_octaves[sum >> 8], small_octaves[min(sum >> 3, lanes - 1)])
  fraction = sum <<% octave
  OctavePoint { octave, piece: fraction >> 11, along: fraction <<% 5 }
}

fn part_of(size: u16, along: u16) -> u16 {
  claim result <= size

  u16((u32(along) * u32(size)) >> 16)
}

pub type Parabolas {
  octave_wholes: Lanes<Whole> = [0; lanes],
  octave_fines: Lanes<Fine> = [0; lanes],
  wholes: Lanes<Whole> = [0; lanes],
  fines: Lanes<Fine> = [0; lanes],
  rises: Lanes<Rise> = [1024; lanes],
  bends: Lanes<Bend> = [0; lanes],
}

inline fn Parabolas.density(self, at: OctavePoint) -> u16 {
  curve = part_of(@rises[at.piece] - part_of(@bends[at.piece], at.along), at.along)
  fine = @octave_fines[at.octave] + @fines[at.piece] + curve
  @octave_wholes[at.octave] + @wholes[at.piece] + (fine >> fine_bits)
}

pub fn Parabolas.density_of(self, light: Light) -> u16 { @density(OctavePoint(light)) }

pub spec fn Parabolas.density_for(self, light: Light) -> Int {
  opaque
  @density_of(light)
}

// The first `count` phases of `out` are done.
spec fn Parabolas.converts(self, row: Row<Light>, out: Row<Level>, count: Int) -> Bool {
  every phase in 0..min(count, phases) {
    every k in 0..lanes { out[phase][k] == @density_for(row[phase][k]) }
  }
}

pub simd fn Parabolas.convert(self, row: Row<Light>, edit out: Row<Level>) {
  claim @converts(row, out, phases)

  var densities = strip.filled(u16(0))
  for phase in 0..phases {
    invariant every p in 0..phase {
      every k in 0..lanes { densities[p][k] == @density_for(row[p][k]) }
    }

    for k in 0..lanes {
      invariant every j in 0..k { densities[phase][j] == @density_for(row[phase][j]) }

      densities[phase][k] = @density(OctavePoint(row[phase][k]))
    }
  }

  // The range is checked in a loop of its own, which keeps the others in vectors.
  for phase in 0..phases {
    var checked: Lanes<Whole> = [0; lanes]
    for k in 0..lanes { checked[k] = densities[phase][k] }
    for k in 0..lanes {
      invariant every j in 0..k { out[phase][j] == densities[phase][j] }

      out[phase][k] = i16(checked[k])
    }
  }
}

// `exact` gives a sum's density, with `fine_bits` of fraction. Returns none unless every light gets
// just the density that `table` has for it.
pub fn Parabolas.fit(exact: fn(Int) -> Int, table: [Level]) -> Parabolas? {
  var fitted = Parabolas {}
  for octave in 4..=13 {
    (fitted.octave_wholes[octave], fitted.octave_fines[octave]) = split(exact(1 << (16 - octave)))
  }

  var points = List.filled(lanes, List<(OctavePoint, Level)>())
  for light, density in table {
    at = OctavePoint(Light(i16(light)))
    points[at.piece].push((at, density))
  }

  for piece in 0..lanes {
    // In the octave from 64, a piece's ends and its middle are all whole numbers.
    (left, middle, right) = (exact(64 + 2 * piece), exact(65 + 2 * piece), exact(66 + 2 * piece))
    bend = 4 * middle - 2 * (left + right)

    // Starting half a unit high makes the result round to the nearest.
    start = left - exact(64) + (1 << (fine_bits - 1))
    fitted.bends[piece] = u16(bend)
    if not fitted.nudge(piece, start, right - left + bend, points[piece]) { return none }
  }

  fitted
}

fn split(density: Int) -> (Whole, Fine) {
  (u16(density >> fine_bits), u16(density % (1 << fine_bits)))
}

// Tries parabolas that are near the given one, and returns true once one gets all its points right.
fn Parabolas.nudge(
  edit self,
  piece: Size,
  start: Int,
  rise: Int,
  points: [(OctavePoint, Level)],
) -> Bool {
  for higher in -4..=4 {
    for steeper in -4..=4 {
      (@wholes[piece], @fines[piece]) = split(start + higher)
      @rises[piece] = u16(rise + steeper)
      if points.all(((at, density)) => @density(at) == density) { return true }
    }
  }

  false
}
