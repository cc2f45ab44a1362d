// The darkroom's stages, each run on a whole image in the slow and obvious way. The tests compare
// the streamed pipeline with this, so it mustn't share any code with src/.

import arrays

pub data Shot {
  width: Int,
  height: Int,
  readings: List<Int>,
  black: Int,
  white: Int,
  gains: [Int; 3],
  exposure: Int = 100,
  lamp: [Int; 3] = [100, 100, 100],
}

const red = 0
const green = 1
const blue = 2

type Plane<T> { width: Int, height: Int, cells: List<T> }

// Makes a plane of the same size as this one.
fn Plane.each_pixel<T, U>(self, value: fn(Int, Int) -> U) -> Plane<U> {
  cells = List.filled_by(@width * @height, i => value(i % @width, i / @width))
  Plane { width: @width, height: @height, cells }
}

fn Plane.at<T: Plain>(self, x: Int, y: Int) -> T {
  @cells[mirror(y, @height) * @width + mirror(x, @width)]
}

fn mirror(position: Int, size: Int) -> Int {
  period = 2 * (size - 1)
  phase = position.floor_mod(period)
  min(phase, period - phase)
}

fn colour_of(x: Int, y: Int) -> Int {
  [[green, blue], [red, green]][y.floor_mod(2)][x.floor_mod(2)]
}

// The nine positions of the square around a pixel.
fn square(x: Int, y: Int) -> List<(Int, Int)> {
  List.filled_by(9, i => (x + i % 3 - 1, y + i / 3 - 1))
}

// The mean of the values at one colour's photosites in the square around a pixel, rounded half up.
fn mean_near(plane: Plane<Int>, x: Int, y: Int, colour: Int) -> Int {
  if colour_of(x, y) == colour { return plane.at(x, y) }
  sites = square(x, y).filter(((i, j)) => colour_of(i, j) == colour)
  (sites.sum(((i, j)) => plane.at(i, j)) + sites.size / 2).floor_div(sites.size)
}

// The next position of the same colour in a direction, or in the opposite one if that's outside.
fn next_of_colour(position: Int, direction: Int, size: Int) -> Int {
  [position + 2 * direction, position - 2 * direction].first_where(p => 0 <= p < size) else position
}

// It's multiplied by `times` and divided by `over`, before it clips.
fn Shot.light(self, reading: Int, x: Int, y: Int, times: Int = 1, over: Int = 1) -> Int {
  scale = (@gains[colour_of(x, y)] * 4095 * 4096 * times).ceil_div(256 * (@white - @black) * over)
  ((min(reading, @white) - @black) * scale / 4096).clamp(0, 4095)
}

// For each photosite that touches one, whether it's four times nearer to the light `goal` than each
// of its flanks. Those are two steps from it in a row or a column, near this photosite but not
// straight past it.
fn contrasts(shot: Shot, x: Int, y: Int, goal: Int) -> List<List<Bool>> {
  square(x, y).filter(((i, j)) => (i, j) != (x, y) and shot.has(i, j)).map(((i, j)) => {
    flanks = [(i - 2, j), (i + 2, j), (i, j - 2), (i, j + 2)].filter(((p, q)) => {
      shot.has(p, q) and max((p - x).abs(), (q - y).abs()) <= 2 and (p + i, q + j) != (2 * x, 2 * y)
    })

    flanks.map(((p, q)) => 4 * shot.gap(i, j, goal) < shot.gap(p, q, goal))
  })
}

fn Shot.has(self, x: Int, y: Int) -> Bool { 0 <= x < @width and 0 <= y < @height }

fn Shot.gap(self, x: Int, y: Int, goal: Int) -> Int {
  (@light(@readings[y * @width + x], x, y) - goal).abs()
}

// The one reading of this photosite's kind, if each of a tile's four kinds has just one within two
// pixels of it. It needs a neighbour of its own kind both across and down.
fn flat_ground(readings: Plane<Int>, x: Int, y: Int) -> Int? {
  var kinds = [List<Int>(); 4]
  for j in max(y - 2, 0)..min(y + 3, readings.height) {
    for i in max(x - 2, 0)..min(x + 3, readings.width) {
      if (i, j) != (x, y) {
        kinds[(i - x).abs() % 2 + (j - y).abs() % 2 * 2].push_unique(readings.at(i, j))
      }
    }
  }

  is_cramped =
    next_of_colour(x, 1, readings.width) == x or next_of_colour(y, 1, readings.height) == y
  if is_cramped or kinds.any(kind => kind.size > 1) { none } else { kinds[0][0] }
}

// The reading of this photosite's side, if it's two pixels from the borders, and the others that
// near only change across an upright or level edge.
fn edge_ground(shot: Shot, readings: Plane<Int>, x: Int, y: Int) -> Int? {
  if not (shot.has(x - 2, y - 2) and shot.has(x + 2, y + 2)) { return none }
  for is_upright in [true, false] {
    // A photosite is known by how far it's across the edge, and how far along it.
    var lines = Map<(Int, Int), Set<Int>>()
    for at in 0..25 {
      (i, j) = (at % 5 - 2, at / 5 - 2)
      key = if is_upright { (i, j.abs() % 2) } else { (j, i.abs() % 2) }
      if at != 12 {
        lines.get_or_insert(key, Set()).add(readings.at(x + i, y + j))
      }
    }

    is_on_a_side =
      [-2, 2].any(side => [0, 1].all(odd => lines.get((side, odd)) == lines.get((0, odd))))
    if is_on_a_side and lines.all((_, found) => found.size == 1) {
      return if is_upright { readings.at(x, y - 2) } else { readings.at(x - 2, y) }
    }
  }

  none
}

fn repaired(shot: Shot) -> Plane<Int> {
  readings = Plane { width: shot.width, height: shot.height, cells: shot.readings }
  readings.each_pixel((x, y) => {
    own = readings.at(x, y)
    if shot.black < own < shot.white { return own }
    if flat_ground(readings, x, y) is some(ground) { return ground }
    if edge_ground(shot, readings, x, y) is some(ground) { return ground }
    pairs = [(1, 0), (0, 1), (1, 1), (1, -1)].map(((i, j)) => [1, -1].map(side => {
      readings.at(next_of_colour(x, side * i, shot.width), next_of_colour(y, side * j, shot.height))
    }))

    neighbours = pairs.flat_map(pair => copy pair).sorted()
    tolerance = if own >= shot.white { 16 + (neighbours[7] - neighbours[0]) / 2 } else { 16 }
    alike = neighbours.count(other => (other - own).abs() <= tolerance)
    if alike >= 2 { return own }
    standing = contrasts(shot, x, y, shot.light(own, x, y)).filter(flanks => flanks.has(true))
    if alike == 1 and standing.size > 0 { return own }
    if standing.count(flanks => not flanks.has(false)) >= 2 { return own }
    trusted = pairs.map(pair => pair.filter(other => (other - own).abs() > tolerance))
    best = trusted.sorted_by(pair => (pair[0] - pair[pair.size - 1]).abs())[0]
    best.sum() / best.size
  })
}

fn balanced(shot: Shot) -> Plane<Int> {
  readings = repaired(shot)
  lights = readings.each_pixel((x, y) => {
    shot.light(readings.at(x, y), x, y, shot.exposure, shot.lamp[colour_of(x, y)])
  })

  // A full photosite takes the highest light among itself and those that touch it.
  lights.each_pixel((x, y) => {
    if readings.at(x, y) < shot.white { return lights.at(x, y) }
    near = square(x, y).filter(((i, j)) => shot.has(i, j)).map(((i, j)) => lights.at(i, j))
    near.max() else panic("it's among them itself")
  })
}

pub type Curve = natural | vivid | linear

// The light that each code of the natural curve stands for. The small addition keeps a whole number
// from being rounded down.
const natural_lights = List.filled_by(256, code => {
  t = F64(code) / 255.0
  rounded((4095.0 * (t + 9.0 * t * t + 6.0 * t * t * t) / 16.0 + 1e-10).floor())
})

// Each colour's mean light in a rectangle, as a percentage of a code's. It's none if that's blown.
pub fn card(shot: Shot, left: Int, top: Int, width: Int, height: Int, grey: Int) -> [Int; 3]? {
  readings = repaired(shot)
  sites = List.filled_by(width * height, i => (left + i % width, top + i / width))
  if sites.any(((x, y)) => readings.at(x, y) >= shot.white) { return none }
  arrays.map([red, green, blue], colour => {
    own = sites.filter(((x, y)) => colour_of(x, y) == colour)
    total = own.sum(((x, y)) => max(readings.at(x, y) - shot.black, 0) * shot.gains[colour] * 4095)
    rounded(
      F64(100 * total) / F64(own.size * 256 * (shot.white - shot.black) * natural_lights[grey])
    )
  })
}

pub fn code_of(light: Int, curve: Curve) -> u8 {
  // The nearest code wins, or the darker of two that are as near.
  above = natural_lights.partition_point(other => other < light)
  is_nearer_below = above > 0 and light - natural_lights[above - 1] <= natural_lights[above] - light
  natural = if is_nearer_below { above - 1 } else { above }
  t = F64(natural) / 255.0
  u8(match curve {
    :natural => natural
    :vivid => rounded(255.0 * (t + 3.0 * t * t - 2.0 * t * t * t) / 2.0)
    :linear => rounded(255.0 * F64(light) / 4095.0)
  })
}

// The red, green and blue light of each pixel, before the tone curve.
pub type Picture = List<[Int; 3]>

pub fn toned(picture: Picture, curve: Curve) -> List<u8> {
  picture.flat_map(pixel => pixel.map(light => code_of(light, curve)))
}

// The bytes of the pixels that are in a rectangle of a finished picture.
pub fn cropped(
  bytes: [u8],
  full_width: Int,
  left: Int,
  top: Int,
  width: Int,
  height: Int,
) -> List<u8> {
  var kept = List<u8>()
  for at, byte in bytes {
    (x, y) = (at / 3 % full_width, at / 3 / full_width)
    if left <= x < left + width and top <= y < top + height { kept.push(byte) }
  }

  kept
}

pub fn bilinear(shot: Shot) -> Picture {
  mosaic = balanced(shot)
  mosaic.each_pixel((x, y) => arrays.map([red, green, blue], c => mean_near(mosaic, x, y, c))).cells
}

fn density_per_stop() -> F64 { 4095.0 / (1.0 + 4095.0 / 8.0).log2() }

fn rounded(value: F64) -> Int { value.round().to_int() else panic("it's finite and small") }

pub fn density_of(light: Int) -> Int {
  rounded(density_per_stop() * (1.0 + F64(light) / 8.0).log2())
}

pub fn light_of(density: Int) -> Int {
  rounded(8.0 * (F64(2).pow(F64(density) / density_per_stop()) - 1.0))
}

// Red minus green, and blue minus green, at each pixel.
type Differences = Plane<[Int; 2]>

fn interpolated(mosaic: Plane<Int>, i: Int, j: Int) -> Differences {
  sites = mosaic.each_pixel((x, y) => {
    neighbours = mosaic.at(x - i, y - j) + mosaic.at(x + i, y + j)
    curvature =
      2 * mosaic.at(x, y) - mosaic.at(x - 2 * i, y - 2 * j) - mosaic.at(x + 2 * i, y + 2 * j)
    mosaic.at(x, y) - (2 * neighbours + curvature + 2).floor_div(4).clamp(0, 4095)
  })

  sites.each_pixel((x, y) => [mean_near(sites, x, y, red), mean_near(sites, x, y, blue)])
}

fn composed(mosaic: Plane<Int>, differences: Differences) -> Plane<[Int; 3]> {
  mosaic.each_pixel((x, y) => {
    above_green = [differences.at(x, y)[0], 0, differences.at(x, y)[1]]
    base = mosaic.at(x, y) - above_green[colour_of(x, y)]
    arrays.map(above_green, difference => (base + difference).clamp(0, 4095))
  })
}

// For each pixel, how far its left, right, upper and lower neighbours are in brightness and colour.
fn distances(picture: Plane<[Int; 3]>) -> Plane<[[Int; 2]; 4]> {
  space = picture.each_pixel((x, y) => {
    [r, g, b] = picture.at(x, y)
    [r + 2 * g + b, r - g, b - g]
  })

  space.each_pixel((x, y) => arrays.map([(-1, 0), (1, 0), (0, -1), (0, 1)], ((i, j)) => {
    (p, q) = (space.at(x, y), space.at(x + i, y + j))
    [(p[0] - q[0]).abs(), (p[1] - q[1]).abs() + (p[2] - q[2]).abs()]
  }))
}

fn chosen(mosaic: Plane<Int>) -> Differences {
  horizontal = interpolated(mosaic, 1, 0)
  vertical = interpolated(mosaic, 0, 1)
  horizontal_distances = distances(composed(mosaic, horizontal))
  vertical_distances = distances(composed(mosaic, vertical))
  homogeneity = mosaic.each_pixel((x, y) => {
    (h, v) = (horizontal_distances.at(x, y), vertical_distances.at(x, y))
    limit = arrays.map([0, 1], k => min(max(h[0][k], h[1][k]), max(v[2][k], v[3][k])))
    arrays.map(
      [h, v],
      sides => Int(sides.count(side => side[0] <= limit[0] and side[1] <= limit[1])),
    )
  })

  mosaic.each_pixel((x, y) => {
    scores = arrays.map([0, 1], k => square(x, y).sum(((i, j)) => homogeneity.at(i, j)[k]))
    (h, v) = (horizontal.at(x, y), vertical.at(x, y))
    if scores[0] == scores[1] { return arrays.map([0, 1], k => (h[k] + v[k]).floor_div(2)) }
    if scores[0] > scores[1] { h } else { v }
  })
}

fn median_filtered(differences: Differences) -> Differences {
  differences.each_pixel((x, y) => arrays.map([0, 1], k => {
    square(x, y).map(((i, j)) => differences.at(i, j)[k]).sorted()[4]
  }))
}

// A red or blue pixel whose photosite is three stops below all that touch it gets the darkest of
// those as its green, if it had over half a stop less.
fn with_pits_brightened(mosaic: Plane<Int>, differences: Differences) -> Differences {
  mosaic.each_pixel((x, y) => {
    var tint = differences.at(x, y)
    if colour_of(x, y) == green { return tint }
    (own, slot) = (mosaic.at(x, y), colour_of(x, y) / 2)
    floor = square(x, y).filter(at => at != (x, y)).map(((i, j)) => mosaic.at(i, j)).sorted()[0]
    if floor - own > 3 * 455 and 2 * (floor - (own - tint[slot])) > 455 { tint[slot] = own - floor }
    tint
  })
}

// By how much three photosites in a line through this one are darker than the rest of its square.
fn line_depth(mosaic: Plane<Int>, x: Int, y: Int) -> Int {
  var deepest = 0
  for (i, j) in [(1, 0), (0, 1), (1, 1), (1, -1)] {
    var line = 0, rest = 4095
    for (p, q) in square(0, 0) {
      density = mosaic.at(x + p, y + q)
      if p * j == q * i { line = max(line, density) } else { rest = min(rest, density) }
    }

    deepest = max(deepest, rest - line)
  }

  deepest
}

// The values at one colour's photosites, in a pixel's tile and those up to two away, in order.
fn tiles_near(plane: Plane<Int>, x: Int, y: Int, colour: Int) -> List<Int> {
  var values = List<Int>()
  for j in y / 2 * 2 - 4..y / 2 * 2 + 6 {
    for i in x / 2 * 2 - 4..x / 2 * 2 + 6 {
      if colour_of(i, j) == colour { values.push(plane.at(i, j)) }
    }
  }

  values.sorted()
}

// Where white meets a bright colour, a dark pixel is lifted, unless a thin dark line may be near.
fn without_dots(mosaic: Plane<Int>, picture: Plane<[Int; 3]>) -> Plane<[Int; 3]> {
  colours = [red, green, blue]
  picture.each_pixel((x, y) => {
    pixel = picture.at(x, y)
    near = colours.map(c => tiles_near(mosaic, x, y, c))
    lows = near.map(values => values[0])
    (darkest, steadiest) = (lows.sorted()[0], lows.sorted()[2])

    // A stop is 455, and a dot is over a quarter of one too dark.
    if pixel.any(density => 4 * (steadiest - density) <= 455) { return pixel }
    highs = near.map(values => values[values.size - 1]).sorted()
    contrast = highs[2] - darkest
    if [steadiest, highs[0]].any(density => 3 * (highs[2] - density) >= contrast) { return pixel }
    for at in 0..36 {
      depth = line_depth(mosaic, x / 2 * 2 - 2 + at % 6, y / 2 * 2 - 2 + at / 6)
      if 2 * depth >= contrast or depth >= 3 * 455 { return pixel }
    }

    arrays.map(colours, c => max(pixel[c], lows[c]))
  })
}

pub fn homogeneity_directed(shot: Shot) -> Picture {
  lights = balanced(shot)
  mosaic = lights.each_pixel((x, y) => density_of(lights.at(x, y)))
  filtered = median_filtered(median_filtered(median_filtered(chosen(mosaic))))
  picture = composed(mosaic, with_pits_brightened(mosaic, filtered))
  without_dots(mosaic, picture).cells.map(pixel => arrays.map(pixel, light_of))
}
