// The invented sensor: its mosaic, its readings and the sizes of its pictures.

pub const full_scale = 4095

// What one photosite reports, in 12 bits.
pub type Reading = i16 where 0 <= it <= full_scale

// An amount of one colour after white balance, from black to white. Light is on a linear scale.
pub type Level = i16 where 0 <= it <= full_scale
pub type Light = Level

// A picture needs one whole tile to have every colour. The upper limits are the raw header's.
pub type Width = Int where 2 <= it <= 0xffff
pub type Height = Int where 2 <= it <= 0xffff_ffff
pub data Frame { width: Width, height: Height }

pub type Colour = red | green | blue

// The mosaic repeats this tile:
//
//     green  blue
//     red    green
//
// It only takes a position's parity, so that vector loops can choose a colour in narrow lanes.
pub table colour_at(is_odd_column: Bool, is_odd_row: Bool) -> Colour {
  true  | false => :blue
  false | true  => :red
  _     | _     => :green
}

pub inline fn is_odd(position: Int) -> Bool {
  claim result == (position.floor_mod(2) == 1)

  u16.wrap(position) & 1 == 1
}

// A white-balance gain, in 256ths. It's never below 1, so a blown photosite always becomes white.
pub const unit_gain = 256
pub type Gain = Int where unit_gain <= it < 16 * unit_gain

// `black` is the reading in darkness, and `white` is the reading of a photosite that's full.
pub data Calibration { black: Reading, white: Reading, red: Gain, green: Gain, blue: Gain }
  where black < white

pub fn Calibration.gain(self, colour: Colour) -> Gain {
  match colour {
    :red => @red
    :green => @green
    :blue => @blue
  }
}

// The photosite reads as dark or as full.
pub inline fn Calibration.is_extreme(self, reading: Reading) -> Bool {
  (reading >= @white) | (reading <= @black)
}
