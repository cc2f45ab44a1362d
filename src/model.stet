// What each stage has to work out for one pixel, in exact arithmetic that can't wrap. None of this
// is built. The stages' claims are stated in these terms, so it mustn't call their code.
import ./correction { Correction }
import ./sensor { Calibration, Colour }

spec fn distance(a: Int, b: Int) -> Int { max(a - b, b - a) }

// The nearest photosites of the same colour, on opposite sides of one.
pub spec data Opposites { a: Int, b: Int }

pub spec data Neighbours {
  across: Opposites,
  down: Opposites,
  falling: Opposites,
  rising: Opposites,
}

spec fn Opposites.count_near(self, reading: Int, tolerance: Int) -> Int {
  Int(distance(@a, reading) <= tolerance) + Int(distance(@b, reading) <= tolerance)
}

// How many of the eight are within `tolerance` of a reading.
pub spec fn Neighbours.count_near(self, reading: Int, tolerance: Int) -> Int {
  @across.count_near(reading, tolerance)
    + @down.count_near(reading, tolerance)
    + @falling.count_near(reading, tolerance)
    + @rising.count_near(reading, tolerance)
}

pub spec fn Neighbours.lowest(self) -> Int {
  min(
    min(min(@across.a, @across.b), min(@down.a, @down.b)),
    min(min(@falling.a, @falling.b), min(@rising.a, @rising.b)),
  )
}

pub spec fn Neighbours.highest(self) -> Int {
  max(
    max(max(@across.a, @across.b), max(@down.a, @down.b)),
    max(max(@falling.a, @falling.b), max(@rising.a, @rising.b)),
  )
}

// The eight are the same down each column, or else along each row, and the middle one of those and
// one beside it read `ground`.
pub spec fn Neighbours.runs_straight(self, ground: Int) -> Bool {
  is_upright = @falling.a == @across.a == @rising.a and @rising.b == @across.b == @falling.b
  is_level = @falling.a == @down.a == @rising.b and @rising.a == @down.b == @falling.b
  (is_upright and @down.count_near(ground, 0) == 2 and @across.count_near(ground, 0) >= 1)
    or (is_level and @across.count_near(ground, 0) == 2 and @down.count_near(ground, 0) >= 1)
}

spec fn Opposites.trusted(self, stuck: Int, tolerance: Int) -> Opposites {
  Opposites {
    a: if distance(@a, stuck) > tolerance { @a } else { @b },
    b: if distance(@b, stuck) > tolerance { @b } else { @a },
  }
}

spec fn closer(first: Opposites, second: Opposites) -> Opposites {
  if distance(first.a, first.b) <= distance(second.a, second.b) { first } else { second }
}

// On how many of its two sides a photosite stands out. Each argument is how far one comes out from
// white, or each from black, and is none outside the picture.
pub spec fn sides_standing_out(own: Int?, first: Int?, second: Int?) -> Int {
  claim 0 <= result <= 2

  match (own, first, second) {
    (some(gap), some(a), some(b)) => Int(4 * gap < a) + Int(4 * gap < b)
    (some(gap), some(a), none) | (some(gap), none, some(a)) => 2 * Int(4 * gap < a)
    else => 0
  }
}

// `sides` has that number for each of the eight photosites that touch one.
pub spec fn backing(sides: [Int; 8]) -> Int {
  claim 0 <= result <= 2

  if sides.count(n => n == 2) >= 2 { 2 } else if sides.any(n => n > 0) { 1 } else { 0 }
}

pub spec fn repaired(calibration: Calibration, own: Int, around: Neighbours, backing: Int) -> Int {
  opaque
  if calibration.black < own < calibration.white { return own }
  tolerance = 16
    + if own >= calibration.white { (around.highest() - around.lowest()) / 2 } else { 0 }
  if around.count_near(own, tolerance) + backing >= 2 { return own }
  straight = closer(around.across.trusted(own, tolerance), around.down.trusted(own, tolerance))
  best = closer(
    closer(straight, around.falling.trusted(own, tolerance)),
    around.rising.trusted(own, tolerance),
  )
  (best.a + best.b) / 2
}

// A colour's corrected gain over the sensor's range, in 4,096ths and rounded up.
pub spec fn scale(calibration: Calibration, correction: Correction, colour: Colour) -> Int {
  opaque

  claim result > 0
  claim dims(calibration, correction, colour)
    or (calibration.white - calibration.black) * result >= 4095 * 4096

  (gain, strength) = factors(calibration, correction, colour)
  (gain * correction.exposure * 4095 * 16).ceil_div(
    (calibration.white - calibration.black) * strength
  )
}

// A colour's gain in the header, in 256ths, and the lamp's strength in it.
pub spec fn factors(
  calibration: Calibration,
  correction: Correction,
  colour: Colour,
) -> (Int, Int) {
  match colour {
    :red => (calibration.red, correction.lamp.red)
    :green => (calibration.green, correction.lamp.green)
    :blue => (calibration.blue, correction.lamp.blue)
  }
}

// The correction takes away more of a colour's light than its gain adds.
pub spec fn dims(calibration: Calibration, correction: Correction, colour: Colour) -> Bool {
  (gain, strength) = factors(calibration, correction, colour)
  gain * correction.exposure < 256 * strength
}

pub spec fn dims_none(calibration: Calibration, correction: Correction) -> Bool {
  not (dims(calibration, correction, :red)
    or dims(calibration, correction, :green)
    or dims(calibration, correction, :blue))
}

pub spec fn signal(calibration: Calibration, reading: Int) -> Int {
  min(max(reading, calibration.black), calibration.white) - calibration.black
}

pub spec fn balanced(
  calibration: Calibration,
  correction: Correction,
  colour: Colour,
  reading: Int,
) -> Int {
  opaque

  claim 0 <= result <= 4095
  claim if reading >= calibration.white and not dims(calibration, correction, colour) {
    result == 4095
  }

  min(signal(calibration, reading) * scale(calibration, correction, colour) / 4096, 4095)
}

pub spec fn colour_of(x: Int, y: Int) -> Colour {
  if x.floor_mod(2) == y.floor_mod(2) { :green } else if y.floor_mod(2) == 1 { :red } else { :blue }
}

pub spec fn clip(level: Int) -> Int { min(max(level, 0), 4095) }

pub spec fn mean(a: Int, b: Int) -> Int { (a + b + 1) / 2 }

pub spec fn mean_of_four(a: Int, b: Int, c: Int, d: Int) -> Int { (a + b + c + d + 2) / 4 }

// A colour difference has this added, so that it's never negative.
const neutral = 4096

// The difference at a red or blue photosite `c`, from the line of five densities through it.
pub spec fn difference_along(a: Int, b: Int, c: Int, d: Int, e: Int) -> Int {
  opaque
  neutral + c - clip((2 * (b + d) + (2 * c - a - e) + 2).floor_div(4))
}

// Red minus green, and blue minus green.
pub spec data Tint { red: Int, blue: Int }

// Plane 0 is red, 1 is green and 2 is blue. The pixel's photosite saw `own` of the given colour.
pub spec fn composed(plane: Int, colour: Colour, own: Int, tint: Tint) -> Int {
  opaque
  seen = match colour {
    :red => tint.red
    :green => neutral
    :blue => tint.blue
  }

  clip(own - seen + if plane == 0 { tint.red } else if plane == 1 { neutral } else { tint.blue })
}

// How a pixel looks, in the colour space where homogeneity is judged.
pub spec data Look { brightness: Int, red: Int, blue: Int }

pub spec fn look(colour: Colour, own: Int, tint: Tint) -> Look {
  opaque
  green = composed(1, colour, own, tint)
  red = if colour == :red { own } else { clip(green + tint.red - neutral) }
  blue = if colour == :blue { own } else { clip(green + tint.blue - neutral) }
  Look {
    brightness: 2 * neutral + red + 2 * green + blue,
    red: neutral + red - green,
    blue: neutral + blue - green,
  }
}

pub spec data Contrast { brightness: Int, colour: Int }

pub spec fn contrast(a: Look, b: Look) -> Contrast {
  opaque
  Contrast {
    brightness: distance(a.brightness, b.brightness),
    colour: distance(a.red, b.red) + distance(a.blue, b.blue),
  }
}

// A pixel's contrasts with its neighbours.
pub spec data Sides { left: Contrast, right: Contrast, up: Contrast, down: Contrast }

spec fn Contrast.within(self, limit: Contrast) -> Int {
  if @brightness <= limit.brightness and @colour <= limit.colour { 1 } else { 0 }
}

spec fn Sides.within(self, limit: Contrast) -> Int {
  @left.within(limit) + @right.within(limit) + @up.within(limit) + @down.within(limit)
}

// How many more neighbours look like a pixel in the horizontal picture than in the vertical one.
pub spec fn vote(across: Sides, down: Sides) -> Int {
  opaque
  limit = Contrast {
    brightness: min(
      max(across.left.brightness, across.right.brightness),
      max(down.up.brightness, down.down.brightness),
    ),
    colour: min(
      max(across.left.colour, across.right.colour),
      max(down.up.colour, down.down.colour),
    ),
  }

  across.within(limit) - down.within(limit)
}

// `total` is the sum of the votes in the square around a pixel.
pub spec fn winner(total: Int, across: Tint, down: Tint) -> Tint {
  opaque
  if total > 0 { return across }
  if total < 0 { return down }
  Tint { red: (across.red + down.red) / 2, blue: (across.blue + down.blue) / 2 }
}

// Three values, of which the order doesn't matter.
pub spec data Sorted { low: Int, middle: Int, high: Int }

pub spec fn sorted(a: Int, b: Int, c: Int) -> Sorted {
  opaque
  Sorted {
    low: min(min(a, b), c),
    middle: max(min(a, b), min(max(a, b), c)),
    high: max(max(a, b), c),
  }
}

// The median of a square of nine, from its three columns.
pub spec fn median(a: Sorted, b: Sorted, c: Sorted) -> Int {
  opaque
  sorted(
    sorted(a.low, b.low, c.low).high,
    sorted(a.middle, b.middle, c.middle).middle,
    sorted(a.high, b.high, c.high).low,
  ).middle
}

// That really is the median: it has at most four of the nine on either side.
pub proof fn median_is_fifth_of_nine(square: [u16; 9]) {
  found = median(
    sorted(square[0], square[1], square[2]),
    sorted(square[3], square[4], square[5]),
    sorted(square[6], square[7], square[8]),
  )
  claim square.count(value => value < found) <= 4 and square.count(value => value > found) <= 4
}

// Twice the light is about this much more density.
const stop = 455

// The difference at a red or blue photosite that saw `own`. `floor` is the lowest of the eight that
// touch it.
pub spec fn pit_difference(difference: Int, own: Int, floor: Int) -> Int {
  opaque
  green = neutral + own - difference
  if floor - own > 3 * stop and 2 * (floor - green) > stop {
    neutral + own - floor
  } else {
    difference
  }
}

// Three densities: a pixel's red, green and blue, or else three photosites in a row.
pub spec data Three { a: Int, b: Int, c: Int }

pub spec fn Three.least(self) -> Int { min(min(@a, @b), @c) }

pub spec fn Three.greatest(self) -> Int { max(max(@a, @b), @c) }

pub spec fn Three.at(self, plane: Int) -> Int {
  if plane == 0 { @a } else if plane == 1 { @b } else { @c }
}

// By how much three photosites are darker than six others.
spec fn depth(line: Three, rest: Three, more: Three) -> Int {
  min(rest.least(), more.least()) - line.greatest()
}

// By how much a line through the middle of a square is darker than all of the other six.
pub spec fn line_depth(above: Three, here: Three, below: Three) -> Int {
  opaque
  left = Three { a: above.a, b: here.a, c: below.a }
  middle = Three { a: above.b, b: here.b, c: below.b }
  right = Three { a: above.c, b: here.c, c: below.c }
  falling = depth(
    Three { a: above.a, b: here.b, c: below.c },
    Three { a: above.b, b: above.c, c: here.c },
    Three { a: here.a, b: below.a, c: below.b },
  )
  rising = depth(
    Three { a: below.a, b: here.b, c: above.c },
    Three { a: here.a, b: above.a, c: above.b },
    Three { a: below.b, b: below.c, c: here.c },
  )
  max(max(max(depth(here, above, below), depth(middle, left, right)), max(falling, rising)), 0)
}

// The highest of some densities, or else the lowest.
pub spec fn end(is_high: Bool, a: Int, b: Int) -> Int {
  if is_high { max(a, b) } else { min(a, b) }
}

pub spec fn end_of_five(is_high: Bool, a: Int, b: Int, c: Int, d: Int, e: Int) -> Int {
  end(is_high, end(is_high, end(is_high, a, b), end(is_high, c, d)), e)
}

// `lows` has each colour's lowest photosite near a pixel.
pub spec fn is_dark(pixel: Three, lows: Three) -> Bool {
  4 * (lows.greatest() - pixel.greatest()) > stop
}

// `highs` has their highest.
pub spec fn is_rim(lows: Three, highs: Three) -> Bool {
  (top, contrast) = (highs.greatest(), highs.greatest() - lows.least())
  3 * (top - lows.greatest()) < contrast and 3 * (top - highs.least()) < contrast
}

// `line` is the depth of the deepest line.
pub spec fn lifted(plane: Int, pixel: Three, lows: Three, highs: Three, line: Int) -> Int {
  opaque
  is_line = 2 * line >= highs.greatest() - lows.least() or line >= 3 * stop
  if is_dark(pixel, lows) and is_rim(lows, highs) and not is_line {
    max(pixel.at(plane), lows.at(plane))
  } else {
    pixel.at(plane)
  }
}
