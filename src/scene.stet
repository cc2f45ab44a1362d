// Synthesises a butterfly over blurred leaves. A pixel depends only on its position and the seed.
import ./noise
import ./paint { Paint, Share, cover, length, radian, ramp, rgb, whole }
import ./sensor { Frame }
import ./wing { Species, Wing, WingPoint, span }

// Scales are measured in sixteenths of a pixel, and don't grow with the picture, so that a scene of
// any size has detail that's near the limit of the sensor.
const subpixels = 16
const scale_width = 54
const scale_length = 112

// `reach` is the butterfly's span in subpixels, and `blur` is a pixel in `span`ths.
pub type Scene { frame: Frame, seed: u32, species: Species, reach: Int, blur: Int }

pub fn Scene.new(frame: Frame, seed: u32) -> Scene {
  reach = subpixels * min(46 * frame.width, 64 * frame.height) / 100
  species = Species.all[seed % Species.all.size]
  Scene { frame, seed, species, reach, blur: span * subpixels / reach + 1 }
}

// Paints row `y`, with three bytes for each pixel.
pub fn Scene.paint_row(self, y: Size, edit pixels: [u8]) {
  require pixels.size == 3 * @frame.width

  for x in 0..@frame.width {
    colour = @pixel(x, y)
    pixels[3 * x..3 * x + 3].copy_from([colour.red, colour.green, colour.blue])
  }
}

fn Scene.pixel(self, x: Size, y: Size) -> Paint {
  across = subpixels * x - subpixels * (@frame.width - 1) / 2
  along = subpixels * y - subpixels * (@frame.height - 1) / 2 - @reach / 25
  (right, down) = (across * span / @reach, along * span / @reach)
  var colour = @leaves(right, down)
  if right.abs() > span * 11 / 10 or down.abs() > span * 8 / 10 { return colour }

  radius = length(across, along)
  bearing = paint.bearing(across.abs(), along)
  point = WingPoint { right: right.abs(), down, bearing, radius: radius * span / @reach }
  for part in [wing.hindwing, wing.forewing] {
    edge = part.edge(point)
    if point.radius >= edge * 21 / 20 { continue }

    // Each wing casts a little shadow on what's behind it.
    colour = colour.lit(150 + 106 * ramp(point.radius, edge, edge * 21 / 20) / whole)
    scales = @scales(part, point, edge, radius, across < 0)
    colour = colour.under(scales, cover(point.radius, edge, @blur))
  }

  @with_body(colour, point, noise.clouds(@seed, across * 7, along * 2))
}

fn Scene.leaves(self, right: Int, down: Int) -> Paint {
  shade = noise.clouds(@seed + 1, (right + down / 2) >> 4, (down - right / 2) >> 4)
  sunlight = noise.clouds(@seed + 2, (right - down) >> 4, (down + right) >> 4)
  rgb(0x2c4a30).under(rgb(0x6c8c48), shade).under(rgb(0xc0c878), ramp(sunlight, 120, 480))
}

// Scales lie in staggered rings about the body, like roof tiles. `radius` is in subpixels.
fn Scene.scales(
  self,
  part: Wing,
  point: WingPoint,
  edge: Int,
  radius: Int,
  is_left: Bool,
) -> Paint {
  ring = radius / scale_length
  around = point.bearing * (ring + 1) * scale_length / radian + ring * scale_width / 2
  luck = noise.speckle(Int(@seed) + Int(is_left), ring, around / scale_width)

  // Each scale takes its pigment from a slightly different point, which frays the markings.
  stray = (luck % 16 - 8) * @blur / 4
  source = WingPoint { ..point, radius: max(point.radius + stray, 0), down: point.down + stray }
  pigment = part.pigment(@species, @seed, source, edge, @blur)

  // A scale is brightest along its middle, and toward its tip.
  side = (2 * (around % scale_width) - scale_width).abs()
  tip = radius % scale_length
  pigment.lit(
    236 + luck / 6 + 44 * tip / scale_length - 110 * side * side / (scale_width * scale_width)
  )
}

fn Scene.with_body(self, ground: Paint, point: WingPoint, fur: Share) -> Paint {
  (right, down) = (point.right, point.down)
  if right > span / 4 { return ground }

  // An antenna curves outward from the head, and thickens to a club.
  rise = -down - 1900
  var colour = ground
  if 0 < rise < 3700 {
    thickness = 16 + min(ramp(rise, 3000, 3500), whole - ramp(rise, 3550, 3700)) / 5
    off = (right - 120 - rise / 6 - rise * rise / 12_000).abs()
    colour = colour.under(rgb(0x1c1612), cover(off, thickness, @blur))
  }

  // The abdomen, the thorax and the head, each with its middle, its half length and its half width.
  for (middle, long, wide) in [(2000, 2100, 360), (-400, 1200, 520), (-1700, 380, 380)] {
    distance = length(right, (down - middle) * wide / long) + (fur - whole / 2) / 3
    bands = if middle > 0 { ramp(down.floor_mod(420), 0, 420) / 4 } else { 0 }
    coat = rgb(0x54402c).lit(70 + fur / 2 + bands + cover(distance, wide / 2, wide / 2) * 2 / 3)
    colour = colour.under(coat, cover(distance, wide, @blur))
  }

  colour
}
