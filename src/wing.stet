// The shape and the markings of a butterfly's right wings. Lengths are in `span`ths of the distance
// from its body to a wing tip, and bearings are from the direction of its head.
import ./noise
import ./paint { Paint, Share, cover, degree, length, radian, ramp, rgb, whole }

pub const span = 10_000

// `root`, `field` and `flush` are the colours from the body outward. `veins` is their half width.
pub table Species | root: u32 | field: u32 | flush: u32 | border: u32 | dots: u32 | iris: u32
    | veins: Int | eyes: Int {
  kite    | 0xd8c050 | 0xeeeadc | 0xe4e8e8 | 0x18181c | 0xf0f0e8 | 0xd03828 | 75 | 450
  morpho  | 0x101848 | 0x1868e0 | 0x58d0f0 | 0x14141e | 0xe8f0f8 | 0xf0c040 | 22 | 650
  monarch | 0x702808 | 0xe86c10 | 0xf8b030 | 0x1a1210 | 0xfaf4e4 | 0xf8e8c0 | 70 | 0
  peacock | 0x38241c | 0xa82c1c | 0xd05820 | 0x3c322c | 0xc8b490 | 0xf0d878 | 16 | 1150
  emerald | 0x0c2018 | 0x18a058 | 0xb8e040 | 0x101614 | 0xf0e890 | 0xe85078 | 45 | 550
}

// `outline` has the distance to the wing's edge every ten degrees, from the bearing `first`.
pub data Wing { first: Int, outline: [Int; 12], scallop: Int, eye: (Int, Int) }

pub const forewing = Wing {
  first: 20 * degree,
  outline: [0, 900, 5600, 10_600, 11_300, 9900, 8600, 7800, 7000, 2600, 0, 0],
  scallop: 100,
  eye: (6300, -3500),
}

pub const hindwing = Wing {
  first: 80 * degree,
  outline: [0, 4500, 6700, 7400, 7700, 7800, 7700, 7300, 6000, 2400, 0, 0],
  scallop: 300,
  eye: (3600, 3500),
}

// A point on the right of the body, in both kinds of coordinates.
pub data WingPoint { right: Int, down: Int, bearing: Int, radius: Int }

const vein_spacing = 9 * degree

// How far a point is from the middle of the cell between two veins, as an angle. Veins bend back
// as they leave the body.
fn WingPoint.off_middle(self) -> Int {
  ((@bearing - 7 * @radius).floor_mod(vein_spacing) - vein_spacing / 2).abs()
}

// The distance to the wing's edge, in the direction of a point. It's 0 if the wing doesn't go
// there.
pub fn Wing.edge(self, point: WingPoint) -> Int {
  step = 10 * degree
  along = point.bearing - @first
  if not (0 <= along < 10 * step) { return 0 }

  // This is a Catmull-Rom spline through the outline.
  (i, t) = (along / step, along % step)
  (a, b, c, d) = (@outline[max(i - 1, 0)], @outline[i], @outline[i + 1], @outline[i + 2])
  bend = 2 * a - 5 * b + 4 * c - d + (3 * (b - c) + d - a) * t / step
  smooth = b + (c - a + bend * t / step) * t / (2 * step)

  near_vein = ramp(point.off_middle(), 0, vein_spacing / 2)
  max(smooth - @scallop * near_vein * near_vein / (whole * whole), 0)
}

// The colour of the scales at a point. `edge` is the wing's edge there, and `blur` is a pixel.
pub fn Wing.pigment(
  self,
  species: Species,
  seed: Int,
  point: WingPoint,
  edge: Int,
  blur: Int,
) -> Paint {
  require edge > 0

  streaks = noise.clouds(seed, point.bearing / 110, point.radius / 9) - whole / 2
  depth = point.radius * 1000 / edge
  dark = rgb(species.border)
  var coat = rgb(species.root).under(rgb(species.field), ramp(depth + streaks / 2, 80, 400))
  coat = coat.under(rgb(species.flush), ramp(depth + streaks, 420, 800))

  off_middle = point.off_middle() * point.radius / radian
  off_vein = vein_spacing / 2 * point.radius / radian - off_middle
  vein_width = species.veins * (300 + depth) / 1000
  coat = coat.under(dark, cover(off_vein, vein_width, blur))

  // The border reaches in along the veins, and has two rows of dots.
  coat = coat.under(dark, ramp(depth + streaks / 8 - min(off_vein, 400) / 7, 750, 790))
  if depth > 800 and edge > span / 2 {
    inside = edge - point.radius
    large = cover(length(off_middle * 2 / 3, inside - edge / 9), 130, blur)
    small = cover(length(off_middle - 220, inside - edge / 22), 75, blur)
    coat = coat.under(rgb(species.dots), max(large, small))
  }

  with_eyespot(coat, species, point.right - @eye.0, point.down - @eye.1, blur)
}

// `right` and `down` are measured from the middle of the eyespot.
fn with_eyespot(ground: Paint, species: Species, right: Int, down: Int, blur: Int) -> Paint {
  size = species.eyes
  if max(right.abs(), down.abs()) >= size * 3 / 2 { return ground }

  distance = length(right, down)
  soft = blur + size / 30
  pupil = length(right + size / 7, down + size / 7)
  ground
    .under(rgb(species.border), cover(distance, size, soft))
    .under(rgb(species.iris), cover(distance, size * 86 / 100, soft))
    .under(rgb(0x100c14), cover(distance, size * 62 / 100, soft))
    .under(rgb(0x4870e0), cover(pupil, size * 30 / 100, soft + size / 7))
    .under(rgb(0xffffff), cover(pupil, size * 11 / 100, soft))
}
