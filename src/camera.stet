// Samples a picture through the sensor's mosaic.
import ./correction { Lamp }
import ./noise
import ./sensor { Calibration, Colour, Reading, colour_at, full_scale, is_odd, unit_gain }
import ./tone

// Red photosites are half as sensitive as green ones, and blue ones two thirds.
pub const calibration = Calibration { black: 64, white: 4032, red: 512, green: 256, blue: 384 }

const million = 1_000_000

// The light that's let in, in percent. Unlike a correction, it has no range of its own.
pub type Exposure = u32
pub type PerMillion = Int where 0 <= it <= million

// `responses` has the reading for each code of each colour.
pub type Camera { responses: [[Reading; 256]; 3], stuck: PerMillion, seed: u32 }

// At an exposure of 100 under a white lamp, white in the picture just fills a green photosite. The
// seed chooses which photosites are stuck.
pub fn Camera.new(exposure: Exposure, lamp: Lamp, stuck: PerMillion, seed: u32) -> Camera {
  var responses: [[Reading; 256]; 3] = [[0; 256]; 3]
  for colour in Colour.all {
    for code in 0..256 {
      responses[Int(colour)][code] = response(colour, u8(code), exposure, lamp)
    }
  }

  Camera { responses, stuck, seed }
}

fn response(colour: Colour, code: u8, exposure: Exposure, lamp: Lamp) -> Reading {
  claim never panics

  range = i128(calibration.white - calibration.black)
  charge = i128(tone.light_of(code)) * i128(exposure) * lamp.strength(colour) * range * unit_gain
  per_count = i128(full_scale * 100 * 100 * calibration.gain(colour))
  calibration.black + i16(min((charge + per_count / 2) / per_count, range))
}

// Takes row `y` of a picture, with three bytes for each pixel.
pub fn Camera.expose_row(self, y: Size, pixels: [u8], edit readings: [Reading]) {
  require pixels.size == 3 * readings.size

  for x in 0..readings.size {
    colour = Int(colour_at(is_odd(x), is_odd(y)))
    readings[x] = @stuck_reading(x, y) else @responses[colour][pixels[3 * x + colour]]
  }
}

// A stuck photosite reads just as a healthy one does when it's dark or full, so only its neighbours
// can give it away.
fn Camera.stuck_reading(self, x: Size, y: Size) -> Reading? {
  chance = Int(noise.hash(@seed, x, y))
  if (chance * million) >> 32 >= @stuck { return none }
  if chance % 2 == 0 { calibration.black } else { calibration.white }
}
