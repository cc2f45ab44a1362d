// Looks up levels in a table of 4,096 codes with vector instructions, which only reach small
// tables. The table has to climb like a staircase, a code at a time.
//
// One of 32 straight lines takes a level to an *estimate*, in 256ths of a code. The lines are
// fitted so that its whole part is the right code or the one before. A table of 256 edges then
// says, for each whole part, how large a fraction still belongs to it.
import ./sensor { Level, full_scale }
import ./strip { Bytes, Lanes, Row, byte_at, lanes, phases }

// Whether the lines are spread evenly over the levels, or crowded into the shadows, where a curve
// of linear light bends most.
pub type Spacing = even | crowded

type Line = u16 where it < lanes

// The line that a level is on, and how far along it, in 65,536ths.
data Position { line: Line, along: u16 }

inline fn Spacing.position(self, level: Level) -> Position {
  (stretched, bits) = match self {
    :even => (u16(level), 7)
    :crowded => (u16(level) + 12 * min(u16(level), 335), 8)
  }

  Position { line: stretched >> bits, along: stretched <<% (16 - bits) }
}

// A table with a byte for each byte, in the pieces that a shuffle can read.
pub type ByteTable = [[u8; 64]; 4]

pub inline fn look_up(table: ByteTable, index: u8) -> u8 {
  at = Int(index & 63)
  (first, second, third, fourth) = (table[0][at], table[1][at], table[2][at], table[3][at])
  if index >= 128 {
    if index & 64 != 0 { fourth } else { third }
  } else {
    if index & 64 != 0 { second } else { first }
  }
}

type Lines { starts: Lanes<u16>, rises: Lanes<u16> }

// An estimate that's beyond white clips.
inline fn Lines.estimate(self, at: Position) -> u16 {
  @starts[at.line].saturating_add(u16((u32(at.along) * u32(@rises[at.line])) >> 16))
}

pub type Staircase { lines: Lines, edges: ByteTable, spacing: Spacing }

pub fn Staircase.code_of(self, level: Level) -> u8 {
  estimate = @lines.estimate(@spacing.position(level))
  @code_near(estimate)
}

fn Staircase.code_near(self, estimate: u16) -> u8 {
  whole = u8(estimate >> 8)
  code_of(whole, u8.wrap(estimate), look_up(@edges, whole))
}

pub spec fn Staircase.code_for(self, level: Level) -> u8 {
  opaque
  @code_of(level)
}

// The first `count` phases of `out` are done.
pub spec fn Staircase.encodes(self, levels: Row<Level>, out: Bytes, count: Int) -> Bool {
  every phase in 0..min(count, phases) {
    every k in 0..lanes { byte_at(out, phase, k) == @code_for(levels[phase][k]) }
  }
}

pub simd fn Staircase.codes(self, rows: [Row<Level>], edit out: [Bytes]) {
  require out.size == rows.size
  claim every i in 0..rows.size { @encodes(rows[i], out[i], phases) }

  match @spacing {
    :even => for i, row in rows { @codes_spaced(:even, row, edit out[i]) }
    :crowded => for i, row in rows { @codes_spaced(:crowded, row, edit out[i]) }
  }
}

inline fn Staircase.codes_spaced(self, spacing: Spacing, levels: Row<Level>, edit out: Bytes) {
  proved require spacing == @spacing
  claim @encodes(levels, out, phases)

  var estimates = strip.filled(u16(0))
  for phase in 0..phases {
    for k in 0..lanes {
      estimates[phase][k] = @lines.estimate(spacing.position(levels[phase][k]))
    }
  }

  prove every phase in 0..phases {
    every k in 0..lanes {
      @code_near(estimates[phase][k]) == @code_for(levels[phase][k])
    }
  }

  for pair in 0..phases / 2 {
    invariant @encodes(levels, out, 2 * pair)

    (even, odd) = (estimates[2 * pair], estimates[2 * pair + 1])
    var wholes = [u8(0); 64], fractions = [u8(0); 64], edges = [u8(0); 64]
    for k in 0..64 {
      wholes[k] = u8((if k % 2 == 0 { even[k / 2] } else { odd[k / 2] }) >> 8)
    }

    for k in 0..64 {
      fractions[k] = u8.wrap(if k % 2 == 0 { even[k / 2] } else { odd[k / 2] })
    }

    for k in 0..64 { edges[k] = look_up(@edges, wholes[k]) }
    for k in 0..64 {
      invariant @encodes(levels, out, 2 * pair)
      invariant every j in 0..k { out[pair][j] == @code_for(levels[2 * pair + j % 2][j / 2]) }

      spec estimate = estimates[2 * pair + k % 2][k / 2]
      prove wholes[k] == estimate >> 8 and fractions[k] == u8.wrap(estimate)
      out[pair][k] = code_of(wholes[k], fractions[k], edges[k])
    }
  }
}

inline fn code_of(whole: u8, fraction: u8, edge: u8) -> u8 {
  if fraction > edge { whole.saturating_add(1) } else { whole }
}

// Returns none unless the staircase gives exactly `codes`, at every level.
pub fn Staircase.fit(codes: [u8], spacing: Spacing) -> Staircase? {
  require codes.size == full_scale + 1

  points = List.filled_by(codes.size, level => {
    Point { position: spacing.position(Level(i16(level))), code: codes[level] }
  })

  var lines = Lines { starts: [0; lanes], rises: [0; lanes] }, last_estimate = -1
  for run in points.chunks_by(point => point.position.line) {
    line = run[0].position.line
    rise = best_rise(run)
    (least, most) =
      gaps(run, point => 256 * Int(point.code) - ((Int(point.position.along) * rise) >> 16))

    // Estimates should keep climbing from one line to the next, as far as the codes allow.
    start = max(max(most - 255, 0), min(least + 255, last_estimate + 1))
    (lines.starts[line], lines.rises[line]) = (try u16.of(start), try u16.of(rise))
    last_estimate = lines.estimate(run[run.size - 1].position)
  }

  var edges: ByteTable = [[0; 64]; 4]
  for point in points {
    [whole, fraction] = lines.estimate(point.position).be_bytes()
    edit edge = edges[whole / 64][whole % 64]
    if whole == point.code { edge = max(edge, fraction) }
  }

  stairs = Staircase { lines, edges, spacing }
  for level, code in codes {
    if stairs.code_of(Level(i16(level))) != code { return none }
  }

  stairs
}

data Point { position: Position, code: u8 }

// The least and the most of the gaps between some points and a line.
fn gaps(points: [Point], gap: fn(Point) -> Int) -> (Int, Int) {
  var least = Int.max_value(), most = Int.min_value()
  for point in points {
    (least, most) = (min(least, gap(point)), max(most, gap(point)))
  }

  (least, most)
}

// The rise that leaves the points in the narrowest band, found a bit at a time.
fn best_rise(points: [Point]) -> Int {
  var best = 0
  for bit in reverse 0..14 {
    rise = best + (1 << bit)
    if band_width(points, rise) < band_width(points, rise - 1) { best = rise }
  }

  best
}

fn band_width(points: [Point], rise: Int) -> Int {
  (least, most) =
    gaps(points, point => ((256 * Int(point.code)) << 16) - Int(point.position.along) * rise)
  most - least
}

test "a table that skips codes in the middle of a line doesn't fit" {
  codes = List.filled_by(full_scale + 1, level => u8(level / 100 * 6))
  expect Staircase.fit(codes, each(Spacing.all)) is none
}
