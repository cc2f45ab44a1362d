// Density is light on a logarithmic scale, as on a film negative, and directed demosaicing works
// in it. A scale's shading multiplies all three colours by the same amount. That leaves differences
// of density alone, where differences of light would carry the texture of any strong colour.
import arrays
import hint
import cpu/simd
import cpu/simd512
import ./logarithm { log2 }
import ./sensor { Level, Light, full_scale }
import ./strip { Row, lanes, phases }

// It's in proportion to log(1 + light / toe).
pub type Density = Level

// Below this much light, the scale is nearly linear, so that black has a density.
const toe = 8

const fine_bits = 16

// A gather instruction reads 32 bits for each lane.
type WideDensity = i32 where 0 <= it <= full_scale

const densities: [WideDensity; full_scale + 1] = arrays.filled_by(light => {
  WideDensity(i32((fine_density(2 * light) + (1 << (fine_bits - 1))) >> fine_bits))
})

// The nearest amount of light to each density.
pub const lights: List<Light> = nearest_lights()

// Takes light in halves, and returns density with `fine_bits` of fraction.
fn fine_density(halves: Size) -> Int {
  black = log2(2 * toe)
  white = log2(2 * (toe + full_scale))
  (log2(i128(2 * toe + halves)) - black) * (full_scale << fine_bits) / (white - black)
}

fn nearest_lights() -> List<Light> {
  var nearest = List<Light>()
  for light in 0..=full_scale {
    halfway_to_next = fine_density(2 * light + 1)
    while nearest.size <= full_scale and nearest.size << fine_bits < halfway_to_next {
      nearest.push(i16(light))
    }
  }

  nearest
}

pub simd fn convert(row: Row<Light>, edit out: Row<Density>) {
  hint.no_inline()
  simd512.enable()
  simd.enable_gathers()
  for phase in 0..phases {
    for k in 0..lanes { out[phase][k] = i16(densities[row[phase][k]]) }
  }
}

test "black and white are kept, and more light is never less dense" {
  expect densities[0] == 0 and densities[full_scale] == full_scale and densities.is_sorted()
  expect lights[0] == 0 and lights[full_scale] == full_scale and lights.is_sorted()
}

test "light comes back to within a part in 600" {
  for light in 0..=full_scale {
    expect (lights[densities[light]] - light).abs() <= light / 600
  }
}
