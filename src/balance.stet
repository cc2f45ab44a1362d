// White balance, which turns readings into light.
import ./correction { Correction, Lamp, uncorrected }
import ./model
import ./sensor { Calibration, Colour, Light, Reading, colour_at, full_scale, is_odd, unit_gain }
import ./strip { Row, lanes, phases }

must not panic

const fraction_bits = 12

// At this scale, the least signal already makes white.
const steepest = full_scale << fraction_bits

// The balance for one colour. A reading above black is multiplied by a scale, which is as much as
// the colour's gain and the correction make of the sensor's range. It's split into a `whole` part
// and a `fraction` in 65,536ths, so that both products fit in narrow lanes. Readings above `top`
// give no more light.
type Channel { black: Reading, top: Reading, whole: u16, fraction: u16 }
  where black < top, Int(top - black) * whole < 1 << 16

spec fn Channel.is_for(
  self,
  calibration: Calibration,
  correction: Correction,
  colour: Colour,
) -> Bool {
  @black == calibration.black
    and (@top == calibration.white
      or (@top < calibration.white and Int(@top - @black) * @whole >= full_scale))
    and 65_536 * @whole + @fraction
      == 16 * min(model.scale(calibration, correction, colour), steepest)
}

proof fn Channel.balances(
  self,
  calibration: Calibration,
  correction: Correction,
  colour: Colour,
  reading: Reading,
) {
  require @is_for(calibration, correction, colour)
  claim @light(reading) == model.balanced(calibration, correction, colour, reading)
}

// Rounding up means that a full photosite can't fall short of white, unless it's dimmed.
inline fn scale_of(calibration: Calibration, correction: Correction, colour: Colour) -> Size {
  claim result == model.scale(calibration, correction, colour)

  range = Int(calibration.white - calibration.black)
  brightest =
    calibration.gain(colour) * correction.exposure * ((full_scale << fraction_bits) / unit_gain)
  brightest.ceil_div(range * correction.lamp.strength(colour))
}

fn Channel.new(calibration: Calibration, correction: Correction, colour: Colour) -> Channel {
  claim result.is_for(calibration, correction, colour)

  range = Int(calibration.white - calibration.black)
  scale = min(scale_of(calibration, correction, colour), steepest)
  whole = scale / (1 << fraction_bits)
  Channel {
    black: calibration.black,
    top: if range * whole < 1 << 16 {
      calibration.white
    } else {
      calibration.black + i16(0xffff / whole)
    },
    whole: u16(whole),
    fraction: u16(scale % (1 << fraction_bits) * (1 << (16 - fraction_bits))),
  }
}

inline fn Channel.light(self, reading: Reading) -> Light {
  signal = u16(reading.clamp(@black, @top) - @black)
  part = u16((u32(signal) * u32(@fraction)) >> 16)
  i16(min((signal * @whole).saturating_add(part), full_scale))
}

// Repair goes by this, so it takes no correction.
pub fn light_of(calibration: Calibration, colour: Colour, reading: Reading) -> Light {
  claim result == model.balanced(calibration, uncorrected, colour, reading)

  signal = Int(reading.clamp(calibration.black, calibration.white) - calibration.black)
  i16(min(signal * scale_of(calibration, uncorrected, colour) / (1 << fraction_bits), full_scale))
}

// Highlights clip and never wrap: more light on a photosite never comes out darker, and one that's
// full comes out white, unless the correction dims it.
pub proof fn highlights_clip(
  calibration: Calibration,
  correction: Correction,
  colour: Colour,
  dim: Reading,
  bright: Reading,
) {
  channel = Channel(calibration, correction, colour)

  require dim <= bright

  claim channel.light(dim) <= channel.light(bright)
  claim if bright >= calibration.white and not model.dims(calibration, correction, colour) {
    channel.light(bright) == full_scale
  }

  claim if dim <= calibration.black { channel.light(dim) == 0 }

  channel.balances(calibration, correction, colour, bright)
}

// Light is within one level of its exact value, which is `exact / per_level`. Only then does it
// clip.
pub proof fn rounding_is_within_a_level(
  calibration: Calibration,
  correction: Correction,
  colour: Colour,
  reading: Reading,
) {
  light = model.balanced(calibration, correction, colour, reading)
  exact = 4095 * model.signal(calibration, reading) * calibration.gain(colour) * correction.exposure
  per_level = Int(calibration.white - calibration.black) * 256 * correction.lamp.strength(colour)
  claim (light - 1) * per_level < exact
  claim exact < (light + 1) * per_level or light == 4095

  (signal, scale) =
    (model.signal(calibration, reading), model.scale(calibration, correction, colour))
  over = Int(calibration.white - calibration.black) * correction.lamp.strength(colour)
  times = calibration.gain(colour) * correction.exposure * 65_520
  rounds_twice(signal, scale, times, over, light)
}

// The scale is `times / over`, rounded up. The light is rounded down.
proof fn rounds_twice(signal: Int, scale: Int, times: Int, over: Int, light: Int) {
  require 0 <= signal < 4096, over > 0, scale > 0, (scale - 1) * over < times <= scale * over
  require light == min(signal * scale / 4096, 4095)
  claim (light - 1) * 4096 * over < signal * times
  claim signal * times < (light + 1) * 4096 * over or light == 4095

  prove signal * (scale - 1) * over <= signal * times <= signal * scale * over
}

// Neither a higher reading nor a higher exposure ever gives less light.
pub proof fn light_climbs(
  calibration: Calibration,
  lower: Correction,
  higher: Correction,
  colour: Colour,
  dim: Int,
  bright: Int,
) {
  require dim <= bright, lower.exposure <= higher.exposure, lower.lamp == higher.lamp
  claim model.balanced(calibration, lower, colour, dim)
    <= model.balanced(calibration, higher, colour, bright)

  prove model.scale(calibration, lower, colour) <= model.scale(calibration, higher, colour)
}

// The first `count` phases of one strip's row are done.
pub spec fn is_balanced(
  out: Row<Light>,
  calibration: Calibration,
  correction: Correction,
  y: Int,
  readings: [Reading],
  number: Int,
  count: Int,
) -> Bool {
  0 <= number
    and number * strip.width + strip.span <= readings.size
    and every phase in 0..min(count, phases) {
      every k in 0..lanes {
        out[phase][k] == model.balanced(
          calibration,
          correction,
          model.colour_of(phase, y),
          readings[number * strip.width + phases * k + phase],
        )
      }
    }
}

// Takes row `y` with its halo, and deals it out to the strips.
pub simd fn balance_row(
  calibration: Calibration,
  correction: Correction,
  y: Size,
  readings: [Reading],
  edit out: [Row<Light>],
) {
  require readings.size == out.size * strip.width + 2 * strip.halo
  claim every number in 0..out.size {
    is_balanced(out[number], calibration, correction, y, readings, number, phases)
  }

  even = Channel(calibration, correction, colour_at(false, is_odd(y)))
  odd = Channel(calibration, correction, colour_at(true, is_odd(y)))
  for number in 0..out.size {
    var dealt = strip.filled(Reading(0))
    strip.deal(readings[number * strip.width..number * strip.width + strip.span], edit dealt)
    for phase in 0..phases {
      channel = if phase % 2 == 0 { even } else { odd }
      spec colour = model.colour_of(phase, y)
      for k in 0..lanes {
        invariant every n in 0..number {
          is_balanced(out[n], calibration, correction, y, readings, n, phases)
        }

        invariant is_balanced(out[number], calibration, correction, y, readings, number, phase)
        invariant every j in 0..k {
          out[number][phase][j] == model.balanced(calibration, correction, colour, dealt[phase][j])
        }

        proof channel.balances(calibration, correction, colour, dealt[phase][k])
        out[number][phase][k] = channel.light(dealt[phase][k])
      }
    }
  }
}

// Whether a full photosite can fall short of white. If not, there's nothing to raise.
pub fn dims_any(calibration: Calibration, correction: Correction) -> Bool {
  claim result == not model.dims_none(calibration, correction)

  Colour.all.any(colour => {
    calibration.gain(colour) * correction.exposure < unit_gain * correction.lamp.strength(colour)
  })
}

// Takes row `y` with its halo, and leaves it in one piece.
pub simd fn correct_row(
  calibration: Calibration,
  correction: Correction,
  y: Int,
  readings: [Reading],
  edit out: [Light],
) {
  require readings.size == out.size
  claim every at, light in out {
    light == model.balanced(calibration, correction, model.colour_of(at, y), readings[at])
  }

  even = Channel(calibration, correction, colour_at(false, is_odd(y)))
  odd = Channel(calibration, correction, colour_at(true, is_odd(y)))
  for at in 0..out.size {
    channel = if is_odd(at) { odd } else { even }
    proof channel.balances(calibration, correction, model.colour_of(at, y), readings[at])
    out[at] = channel.light(readings[at])
  }
}

test "each colour gets its own gain, worked by hand" {
  calibration = Calibration { black: 100, white: 1465, red: 512, green: 256, blue: 384 }
  var readings = List.filled(strip.span, Reading(0)), out = [strip.filled(Light(0))]
  readings[..4].copy_from([200, 200, 99, 1465])
  balance_row(calibration, uncorrected, 0, readings, edit out)
  expect out[0][..4].map(phase => phase[0]) == [300, 450, 0, 4095]
  readings[..4].copy_from([200, 200, 783, 4095])
  balance_row(calibration, uncorrected, 1, readings, edit out)
  expect out[0][..4].map(phase => phase[0]) == [600, 300, 4095, 4095]
}

test "a correction comes before anything clips, worked by hand" {
  calibration = Calibration { black: 100, white: 1465, red: 512, green: 256, blue: 384 }
  correction = Correction { exposure: 50, lamp: Lamp { red: 200, green: 25, blue: 100 } }
  expect Colour.all.map(colour => Channel(calibration, correction, colour).light(200))
    == [150, 600, 225]
  expect Colour.all.map(colour => Channel(calibration, correction, colour).light(1400))
    == [1950, 4095, 2925]
}

test "the strongest and the weakest corrections are within a level at every reading" {
  (black, white) = each((0, 4095), (64, 4032), (1000, 1016), (4094, 4095))
  (gain, exposure, strength) = (each(256, 4095), each(10, 999), each(10, 1000))
  calibration = Calibration {
    black: i16(black),
    white: i16(white),
    red: gain,
    green: 256,
    blue: 256,
  }

  channel = Channel(
    calibration,
    Correction { exposure, lamp: Lamp { ..uncorrected.lamp, red: strength } },
    :red,
  )
  for reading in 0..=full_scale {
    share = F64(reading.clamp(black, white) - black) / F64(white - black)
    exact = 4095.0 * share * F64(gain) / 256.0 * F64(exposure) / F64(strength)
    expect (F64(channel.light(i16(reading))) - min(exact, 4095.0)).abs() < 1.0
  }
}
