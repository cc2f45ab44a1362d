// Colours and soft edges for painting a scene, in integers.

pub data Paint { red: u8, green: u8, blue: u8 }

// A share of something, in 256ths.
pub const whole = 256
pub type Share = Int where 0 <= it <= whole

// Takes a colour that's written as 0xrrggbb.
pub fn rgb(hex: u32) -> Paint {
  Paint { red: u8.wrap(hex >> 16), green: u8.wrap(hex >> 8), blue: u8.wrap(hex) }
}

// Lays `coat` over this paint, with the given opacity.
pub fn Paint.under(self, coat: Paint, opacity: Share) -> Paint {
  Paint {
    red: u8(blend(@red, coat.red, opacity)),
    green: u8(blend(@green, coat.green, opacity)),
    blue: u8(blend(@blue, coat.blue, opacity)),
  }
}

// A brightness of `whole` changes nothing, and a higher one may clip.
pub fn Paint.lit(self, brightness: Size) -> Paint {
  Paint {
    red: u8(min(@red * brightness / whole, 255)),
    green: u8(min(@green * brightness / whole, 255)),
    blue: u8(min(@blue * brightness / whole, 255)),
  }
}

pub fn blend(from: Int, to: Int, share: Share) -> Int { (from * (whole - share) + to * share) >> 8 }

// Rises from nothing at `low` to the whole at `high`.
pub inline fn ramp(value: Int, low: Int, high: Int) -> Share {
  if value <= low {
    0
  } else if value >= high {
    whole
  } else {
    (value - low) * whole / (high - low)
  }
}

// How much of a pixel a shape covers, if the pixel is `distance` from its middle.
pub inline fn cover(distance: Int, radius: Int, blur: Int) -> Share {
  whole - ramp(distance, radius - blur, radius + blur)
}

pub fn length(x: Int, y: Int) -> Int { (x * x + y * y).isqrt() }

pub const degree = 10_000
pub const radian = 572_958

// The angle from straight up to a point on the right, to within a quarter of a degree.
pub fn bearing(right: Size, down: Int) -> Int {
  steep = down.abs()
  if right == 0 and steep == 0 { return 0 }
  slope = (min(right, steep) << 20) / max(right, steep)
  arc = (slope * (45 * degree + ((156_400 * ((1 << 20) - slope)) >> 20))) >> 20
  from_vertical = if right <= steep { arc } else { 90 * degree - arc }
  if down < 0 { from_vertical } else { 180 * degree - from_vertical }
}

expect rgb(0x204060).under(rgb(0x60c0ff), 128) == rgb(0x4080af)
expect rgb(0x2040c0).lit(512) == rgb(0x4080ff)
expect [cover(7, 10, 2), cover(10, 10, 2), cover(13, 10, 2)] == [256, 128, 0]

test "a bearing is within a quarter of a degree" (right: u16, down: i16) {
  if right == 0 and down == 0 { return }
  exact = F64(right).atan2(-F64(down)).to_degrees()
  expect (F64(bearing(right, down)) / F64(degree) - exact).abs() < 0.25
}
