// White balance, which turns readings into light.
import ./model
import ./sensor { Calibration, Colour, Light, Reading, colour_at, full_scale, is_odd, unit_gain }
import ./strip { Row, lanes, phases }

must not panic

const fraction_bits = 12

// The balance for one colour. A reading above black is multiplied by a scale, which is as much as
// the colour's gain makes of the sensor's range. It's split into a `whole` part and a `fraction` in
// 65,536ths, so that both products fit in narrow lanes.
type Channel { black: Reading, white: Reading, whole: u16, fraction: u16 }
  where black < white, Int(white - black) * whole < 1 << 16

spec fn Channel.is_for(self, calibration: Calibration, colour: Colour) -> Bool {
  @black == calibration.black
    and @white == calibration.white
    and 65_536 * @whole + @fraction == 16 * model.scale(calibration, colour)
}

proof fn Channel.balances(self, calibration: Calibration, colour: Colour, reading: Reading) {
  require @is_for(calibration, colour)
  claim @light(reading) == model.balanced(calibration, colour, reading)
}

fn Channel.new(calibration: Calibration, colour: Colour) -> Channel {
  claim result.is_for(calibration, colour)

  range = Int(calibration.white - calibration.black)
  brightest = calibration.gain(colour) * (full_scale << fraction_bits) / unit_gain

  // Rounding up means that a full photosite can't fall short of white.
  scale = brightest.ceil_div(range)
  Channel {
    black: calibration.black,
    white: calibration.white,
    whole: u16(scale / (1 << fraction_bits)),
    fraction: u16(scale % (1 << fraction_bits) * (1 << (16 - fraction_bits))),
  }
}

inline fn Channel.light(self, reading: Reading) -> Light {
  signal = u16(reading.clamp(@black, @white) - @black)
  part = u16((u32(signal) * u32(@fraction)) >> 16)
  i16(min((signal * @whole).saturating_add(part), full_scale))
}

pub fn light_of(calibration: Calibration, colour: Colour, reading: Reading) -> Light {
  claim result == model.balanced(calibration, colour, reading)

  Channel(calibration, colour).light(reading)
}

// Highlights clip and never wrap: more light on a photosite never comes out darker, and one that's
// full comes out white.
pub proof fn highlights_clip(
  calibration: Calibration,
  colour: Colour,
  dim: Reading,
  bright: Reading,
) {
  require dim <= bright
  claim Channel(calibration, colour).light(dim) <= Channel(calibration, colour).light(bright)
  claim if bright >= calibration.white { Channel(calibration, colour).light(bright) == full_scale }
  claim if dim <= calibration.black { Channel(calibration, colour).light(dim) == 0 }
}

// The first `count` phases of one strip's row are done.
pub spec fn is_balanced(
  out: Row<Light>,
  calibration: Calibration,
  y: Int,
  readings: [Reading],
  number: Int,
  count: Int,
) -> Bool {
  0 <= number
    and number * strip.width + strip.span <= readings.size
    and every phase in 0..min(count, phases) {
      every k in 0..lanes {
        out[phase][k] == model.balanced(
          calibration,
          model.colour_of(phase, y),
          readings[number * strip.width + phases * k + phase],
        )
      }
    }
}

// Takes row `y` with its halo, and deals it out to the strips.
pub simd fn balance_row(
  calibration: Calibration,
  y: Size,
  readings: [Reading],
  edit out: [Row<Light>],
) {
  require readings.size == out.size * strip.width + 2 * strip.halo
  claim every number in 0..out.size {
    is_balanced(out[number], calibration, y, readings, number, phases)
  }

  even = Channel(calibration, colour_at(false, is_odd(y)))
  odd = Channel(calibration, colour_at(true, is_odd(y)))
  for number in 0..out.size {
    var dealt = strip.filled(Reading(0))
    strip.deal(readings[number * strip.width..number * strip.width + strip.span], edit dealt)
    for phase in 0..phases {
      channel = if phase % 2 == 0 { even } else { odd }
      spec colour = model.colour_of(phase, y)
      for k in 0..lanes {
        invariant every n in 0..number { is_balanced(out[n], calibration, y, readings, n, phases) }
        invariant is_balanced(out[number], calibration, y, readings, number, phase)
        invariant every j in 0..k {
          out[number][phase][j] == model.balanced(calibration, colour, dealt[phase][j])
        }

        proof channel.balances(calibration, colour, dealt[phase][k])
        out[number][phase][k] = channel.light(dealt[phase][k])
      }
    }
  }
}

test "each colour gets its own gain, worked by hand" {
  calibration = Calibration { black: 100, white: 1465, red: 512, green: 256, blue: 384 }
  var readings = List.filled(strip.span, Reading(0)), out = [strip.filled(Light(0))]
  readings[..4].copy_from([200, 200, 99, 1465])
  balance_row(calibration, 0, readings, edit out)
  expect out[0][..4].map(phase => phase[0]) == [300, 450, 0, 4095]
  readings[..4].copy_from([200, 200, 783, 4095])
  balance_row(calibration, 1, readings, edit out)
  expect out[0][..4].map(phase => phase[0]) == [600, 300, 4095, 4095]
}
