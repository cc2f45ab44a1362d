// Density is light on a logarithmic scale, as on a film negative, and directed demosaicing works
// in it. A scale's shading multiplies all three colours by the same amount. That leaves differences
// of density alone, where differences of light would carry the texture of any strong colour.
import ./logarithm { log2 }
import ./parabolas { Parabolas, toe }
import ./sensor { Level, Light, full_scale }
import ./strip { Row, lanes, phases }

// It's in proportion to log(1 + light / toe).
pub type Density = Level

// Twice the light is about this much more density.
pub const stop = 455

const fine_bits = 16

const densities: List<Density> = List.filled_by(full_scale + 1, light => {
  Density(i16((fine_density(2 * light) + (1 << (fine_bits - 1))) >> fine_bits))
})

// Two ways to find a density. The build checks that they agree for every light.
type Conversion { table: List<Density>, fitted: Parabolas }
  where table.size == full_scale + 1,
    table[full_scale] == full_scale,
    every light in 1..full_scale + 1 { table[light - 1] <= table[light] },
    every light in 0..full_scale + 1 { fitted.density_of(i16(light)) == table[light] }

const conversion = Conversion {
  table: densities,
  fitted: Parabolas.fit(
    sum => (fine_density(2 * (sum - toe)) >> (fine_bits - parabolas.fine_bits)),
    densities,
  ) else panic("the densities don't fit parabolas"),
}

pub spec fn density_of(light: Light) -> Density {
  opaque

  claim if light == full_scale { result == full_scale }

  conversion.table[light]
}

pub proof fn densities_climb(dim: Light, bright: Light) {
  require dim <= bright
  claim density_of(dim) <= density_of(bright)

  conversion.climbs(dim, bright)
}

proof fn Conversion.climbs(self, dim: Light, bright: Light) {
  require dim <= bright
  claim @table[dim] <= @table[bright]

  prove every light in Int(dim)..full_scale + 1 { @table[dim] <= @table[light] }
}

// The nearest amount of light to each density.
pub const lights: List<Light> = nearest_lights()

// Takes light in halves, and returns density with `fine_bits` of fraction.
fn fine_density(halves: Size) -> Int {
  black = log2(2 * toe)
  white = log2(2 * (toe + full_scale))
  (log2(i128(2 * toe + halves)) - black) * (full_scale << fine_bits) / (white - black)
}

fn nearest_lights() -> List<Light> {
  var nearest = List<Light>()
  for light in 0..=full_scale {
    halfway_to_next = fine_density(2 * light + 1)
    while nearest.size <= full_scale and nearest.size << fine_bits < halfway_to_next {
      nearest.push(i16(light))
    }
  }

  nearest
}

// Parabolas only pay with the shuffles that wide vectors have.
pub fn convert(row: Row<Light>, has_wide_vectors: Bool, edit out: Row<Density>) {
  claim every phase in 0..phases {
    every k in 0..lanes { out[phase][k] == density_of(row[phase][k]) }
  }

  if has_wide_vectors { return conversion.fitted.convert(row, edit out) }
  for k in 0..lanes {
    for phase in 0..phases { out[phase][k] = conversion.table[row[phase][k]] }
  }
}

test "every light is converted to its density" {
  has_wide_vectors = each(true, false)
  var row = strip.filled(Light(0)), out = strip.filled(Density(0))
  for chunk in List.filled_by(full_scale + 1, light => Light(i16(light))).chunks(strip.span) {
    strip.deal(chunk, edit row)
    convert(row, has_wide_vectors, edit out)
    for x, light in chunk { expect out[x % phases][x / phases] == densities[light] }
  }
}

test "black and white are kept, and more light is never less dense" {
  expect densities[0] == 0 and densities[full_scale] == full_scale and densities.is_sorted()
  expect lights[0] == 0 and lights[full_scale] == full_scale and lights.is_sorted()
}

test "light comes back to within a part in 600" {
  for light in 0..=full_scale {
    expect (lights[densities[light]] - light).abs() <= light / 600
  }
}
