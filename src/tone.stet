// Tone curves, which turn linear light into the 8-bit codes of a picture.
import ./density
import ./sensor { Level, Light, full_scale }
import ./staircase { ByteTable, Spacing, Staircase, look_up }
import ./strip { Bytes, Row, byte_at, lanes, phases }

pub type Curve = natural | vivid | linear

// A curve's code for each level.
pub type Table = List<u8> where it.size == full_scale + 1

// The light that a code stands for: (t + 9t² + 6t³) / 16, which is close to sRGB.
pub fn light_of(code: u8) -> Light {
  t = Int(code)
  i16(full_scale * t * (255 * 255 + 9 * 255 * t + 6 * t * t) / (16 * 255 * 255 * 255))
}

pub fn Curve.table(self) -> Table {
  match self {
    :natural => natural_table()
    :vivid => natural_table().map(with_contrast)
    :linear => List.filled_by(full_scale + 1, light => u8((255 * light + 2047) / full_scale))
  }
}

// Gives each amount of light the code that stands for the nearest amount, so it undoes `light_of`.
fn natural_table() -> Table {
  var codes = List<u8>(), code = u8(0)
  for light in 0..=full_scale {
    while code < 255 and 2 * light > light_of(code) + light_of(code + 1) { code += 1 }
    codes.push(code)
  }

  codes
}

// An S-shaped curve: the mean of t and 3t² - 2t³.
fn with_contrast(code: u8) -> u8 {
  t = Int(code)
  u8((255 * 255 * (t + 1) + t * t * (3 * 255 - 2 * t)) / (2 * 255 * 255))
}

// What a level stands for. Directed demosaicing gives densities, and their way back to light is
// folded into the curve.
pub type Scale = light | density

fn codes_for(curve: Curve, scale: Scale) -> Table {
  codes = curve.table()
  match scale {
    :light => codes
    :density => density.lights.map(light => codes[light])
  }
}

const contrasts = contrast_table()

fn contrast_table() -> ByteTable {
  var codes: ByteTable = [[0; 64]; 4]
  for code in 0..256 { codes[code / 64][code % 64] = with_contrast(u8(code)) }
  codes
}

// Two ways to find a level's code. The vivid curve skips codes, so it isn't a staircase itself, but
// the natural one with contrast added. The build checks all of this for every level.
type Encoding { table: Table, stairs: Staircase, has_contrast: Bool }
  where table[0] == 0,
    table[full_scale] == 255,
    every level in 1..full_scale + 1 { table[level - 1] <= table[level] },
    every level in 0..full_scale + 1 {
      table[level] == finished(stairs.code_of(i16(level)), has_contrast)
    }

fn finished(code: u8, has_contrast: Bool) -> u8 {
  if has_contrast { look_up(contrasts, code) } else { code }
}

fn Encoding.new(curve: Curve, scale: Scale) -> Encoding {
  has_contrast = curve == :vivid
  spacing: Spacing = if scale == :light { :crowded } else { :even }
  stairs = Staircase.fit(codes_for(if has_contrast { :natural } else { curve }, scale), spacing)
    else panic("the curve doesn't fit a staircase")
  Encoding { table: codes_for(curve, scale), stairs, has_contrast }
}

const encodings = [
  [Encoding(:natural, :light), Encoding(:natural, :density)],
  [Encoding(:vivid, :light), Encoding(:vivid, :density)],
  [Encoding(:linear, :light), Encoding(:linear, :density)],
]

pub spec fn code_of(curve: Curve, scale: Scale, level: Level) -> u8 {
  opaque
  encodings[Int(curve)][Int(scale)].table[level]
}

// A tone curve never wraps: it runs from black to white, and a higher level is never darker.
pub proof fn curves_climb(curve: Curve, scale: Scale, dim: Level, bright: Level) {
  require dim <= bright
  claim code_of(curve, scale, dim) <= code_of(curve, scale, bright)
  claim code_of(curve, scale, 0) == 0 and code_of(curve, scale, full_scale) == 255

  table = encodings[Int(curve)][Int(scale)].table
  prove every level in Int(dim)..full_scale + 1 { table[dim] <= table[level] }
}

// Turns levels into codes. A staircase only pays with the shuffles that wide vectors have.
pub data Toner { curve: Curve, scale: Scale, has_wide_vectors: Bool }

pub spec fn Toner.encodes(self, levels: Row<Level>, out: Bytes) -> Bool {
  every phase in 0..phases {
    every k in 0..lanes {
      byte_at(out, phase, k) == code_of(@curve, @scale, levels[phase][k])
    }
  }
}

pub fn Toner.encode(self, rows: [Row<Level>], edit out: [Bytes]) {
  require out.size == rows.size
  claim every i in 0..rows.size { @encodes(rows[i], out[i]) }

  encodings[Int(@curve)][Int(@scale)].encode(rows, @has_wide_vectors, edit out)
}

spec fn looks_up(table: Table, levels: Row<Level>, out: Bytes) -> Bool {
  every phase in 0..phases {
    every k in 0..lanes { byte_at(out, phase, k) == table[levels[phase][k]] }
  }
}

fn Encoding.encode(self, rows: [Row<Level>], has_wide_vectors: Bool, edit out: [Bytes]) {
  require out.size == rows.size
  claim every i in 0..rows.size { looks_up(@table, rows[i], out[i]) }

  if not has_wide_vectors {
    for i, row in rows { look_up_singly(@table, row, edit out[i]) }
    return
  }

  @stairs.codes(rows, edit out)
  if @has_contrast {
    for i in 0..out.size {
      invariant every done in 0..i { looks_up(@table, rows[done], out[done]) }
      invariant every next in i..out.size { @stairs.encodes(rows[next], out[next], phases) }

      add_contrast(edit out[i])
    }
  }
}

fn look_up_singly(codes: Table, levels: Row<Level>, edit out: Bytes) {
  claim looks_up(codes, levels, out)

  for k in 0..lanes {
    for phase in 0..phases { out[phase / 2][2 * k + phase % 2] = codes[levels[phase][k]] }
  }
}

simd fn add_contrast(edit codes: Bytes) {
  claim every pair in 0..phases / 2 {
    every k in 0..64 { codes[pair][k] == look_up(contrasts, (old codes)[pair][k]) }
  }

  for pair in 0..codes.size {
    var vivid = [u8(0); 64]
    for k in 0..64 { vivid[k] = look_up(contrasts, codes[pair][k]) }
    codes[pair] = vivid
  }
}

test "a toner gives its curve's code for every level" {
  toner = Toner {
    curve: each(Curve.all),
    scale: each(Scale.all),
    has_wide_vectors: each(true, false),
  }

  codes = toner.curve.table()
  levels = List.filled_by(full_scale + 1, level => Level(i16(level)))
  var rows = [strip.filled(Level(0))], out: [Bytes; 1] = [[[0; 64]; 4]]
  for chunk in levels.chunks(strip.span) {
    strip.deal(chunk, edit rows[0])
    toner.encode(rows, edit out)
    for x, level in chunk {
      light = if toner.scale == :density { density.lights[level] } else { level }
      expect out[0][x % 8 / 2][x / 8 * 2 + x % 2] == codes[light]
    }
  }
}

test "every curve runs from black to white, and more light is never darker" {
  codes = each(Curve.all).table()
  expect codes[0] == 0 and codes[full_scale] == 255 and codes.is_sorted()
}

test "the natural curve gives back every code" {
  codes = Curve.natural.table()
  for code in 0..=255 { expect codes[light_of(u8(code))] == code }
}

test "points on each curve, worked by hand" {
  lights = [light_of(64), light_of(128), light_of(192)]
  expect lights == [233, 903, 2154]
  expect lights.map(light => Curve.vivid.table()[light]) == [52, 128, 204]
  expect lights.map(light => Curve.linear.table()[light]) == [15, 56, 134]
}
