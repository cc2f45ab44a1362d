// White balance, which turns readings into light.
import ./sensor { Calibration, Colour, Light, Reading, colour_at, full_scale, is_odd, unit_gain }

must not panic

const fraction_bits = 12

// The balance for one colour. A reading above black is multiplied by `scale`, which has 12 bits of
// fraction, and is as much as the colour's gain makes of the sensor's range.
type Channel { black: Reading, white: Reading, scale: i32 }
  where black < white, 0 <= scale, Int(white - black) * scale < 1 << 30

fn Channel.new(calibration: Calibration, colour: Colour) -> Channel {
  range = Int(calibration.white - calibration.black)
  brightest = calibration.gain(colour) * (full_scale << fraction_bits) / unit_gain

  // Rounding up means that a full photosite can't fall short of white.
  scale = i32(brightest.ceil_div(range))
  Channel { black: calibration.black, white: calibration.white, scale }
}

inline fn Channel.light(self, reading: Reading) -> Light {
  signal = i32(reading.clamp(@black, @white) - @black)
  i16(min((signal * @scale) >> fraction_bits, full_scale))
}

// Highlights clip and never wrap: more light on a photosite never comes out darker, and one that's
// full comes out white.
pub proof fn highlights_clip(
  calibration: Calibration,
  colour: Colour,
  dim: Reading,
  bright: Reading,
) {
  require dim <= bright
  claim Channel(calibration, colour).light(dim) <= Channel(calibration, colour).light(bright)
  claim if bright >= calibration.white { Channel(calibration, colour).light(bright) == full_scale }
  claim if dim <= calibration.black { Channel(calibration, colour).light(dim) == 0 }
}

pub simd fn balance_row(calibration: Calibration, y: Size, readings: [Reading], edit out: [Light]) {
  require out.size == readings.size

  even = Channel(calibration, colour_at(false, is_odd(y)))
  odd = Channel(calibration, colour_at(true, is_odd(y)))
  for x, reading in readings {
    out[x] = if is_odd(x) { odd.light(reading) } else { even.light(reading) }
  }
}

test "each colour gets its own gain, worked by hand" {
  calibration = Calibration { black: 100, white: 1465, red: 512, green: 256, blue: 384 }
  var out: List<Light> = [0, 0, 0, 0]
  balance_row(calibration, 0, [200, 200, 99, 1465], edit out)
  expect out == [300, 450, 0, 4095]
  balance_row(calibration, 1, [200, 200, 783, 4095], edit out)
  expect out == [600, 300, 4095, 4095]
}
