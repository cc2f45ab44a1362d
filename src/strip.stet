// The layout that the stages work in. A picture is cut into upright strips, narrow enough for all
// of one strip's rows to stay in the processor's nearest cache. A row of a strip is dealt out to
// eight vectors, its *phases*, so that pixel `8 * lane + phase` is in that lane of that phase:
//
//     phase 0   pixels 0,  8, 16, ... 248
//     phase 1   pixels 1,  9, 17, ... 249
//     ...
//     phase 7   pixels 7, 15, 23, ... 255
//
// So a vector has photosites of only one colour, and their neighbours are in the same lanes of the
// phases beside it.
import ./sensor { Level }

pub const lanes = 32
pub const phases = 8
pub const span = lanes * phases

// Together, the stages look this far from a pixel. So a strip's first and last lanes are copies of
// its neighbours' pixels, and what's worked out there is thrown away.
pub const halo = 8
pub const width = span - 2 * halo

pub type Phase = Int where 0 <= it < phases
pub type Lane = Int where 0 <= it < lanes
pub type Offset = Int where -2 <= it <= 2
pub type Lanes<T> = [T; lanes]
pub type Row<T> = [Lanes<T>; phases]
pub type Pair<T> = [Row<T>; 2]

// A row of bytes, with two phases woven into each vector.
pub type Bytes = [[u8; 2 * lanes]; phases / 2]

pub spec fn byte_at(row: Bytes, phase: Phase, k: Lane) -> u8 { row[phase / 2][2 * k + phase % 2] }

// A row of a finished picture: its red, its green and its blue.
pub type Rgb = [Bytes; 3]

// A row before its tone curve: its red, its green and its blue.
pub type Colours = [Row<Level>; 3]

pub inline fn filled<T: Plain>(value: T) -> Row<T> { [[value; lanes]; phases] }

// An assignment would call the runtime's copy, which can't overlap with the work around it.
pub inline fn copy_row<T: Plain>(from: Row<T>, edit to: Row<T>) {
  claim identical(to, from)

  for phase in 0..phases {
    for k in 0..lanes { to[phase][k] = from[phase][k] }
  }
}

// The three rows around the last of `upper`, for row 0, or around the first of `lower`.
pub spec fn around<T: Plain>(upper: Pair<T>, lower: Pair<T>, row: Int) -> [Row<T>; 3] {
  if row == 0 { [upper[0], upper[1], lower[0]] } else { [upper[1], lower[0], lower[1]] }
}

// The pixel that's `offset` to the right of the one in lane `k` of a phase. A row's ends are
// joined.
pub spec fn near<T: Plain>(row: Row<T>, phase: Phase, k: Lane, offset: Offset) -> T {
  other = phase + offset
  if other < 0 {
    return row[other + phases][if k == 0 { lanes - 1 } else { k - 1 }]
  }

  if other >= phases {
    return row[other - phases][if k == lanes - 1 { 0 } else { k + 1 }]
  }

  row[other][k]
}

// The pixels that are `offset` to the right of one phase's.
pub inline fn beside<T: Plain>(row: Row<T>, phase: Phase, offset: Offset) -> Lanes<T> {
  claim every k in 0..lanes { identical(result[k], near(row, phase, k, offset)) }

  other = phase + offset
  if other < 0 { return rotate(row[other + phases], lanes - 1) }
  if other >= phases { return rotate(row[other - phases], 1) }
  row[other]
}

// Gives each lane the value of the one that's `count` further on. What comes round from the other
// end lands in the halo.
pub inline fn rotate<T: Plain>(vector: Lanes<T>, count: u8) -> Lanes<T> {
  claim every k in 0..lanes { identical(result[k], vector[(k + count) % lanes]) }

  var rotated = copy vector
  for k in 0..lanes { rotated[k] = vector[(k + count) % lanes] }
  rotated
}

pub inline fn deal<T: Plain>(pixels: [T], edit row: Row<T>) {
  require pixels.size == span
  claim every phase in 0..phases {
    every k in 0..lanes { identical(row[phase][k], pixels[phases * k + phase]) }
  }

  for phase in 0..phases {
    for k in 0..lanes { row[phase][k] = pixels[phases * k + phase] }
  }
}

pub spec fn are_dealt(rows: [Row<Level>], pixels: [Level]) -> Bool {
  pixels.size == rows.size * width + 2 * halo and every number in 0..rows.size {
    every phase in 0..phases {
      every k in 0..lanes {
        rows[number][phase][k] == pixels[number * width + phases * k + phase]
      }
    }
  }
}

// Deals a whole row with its halos out to the strips.
pub simd fn deal_all(pixels: [Level], edit rows: [Row<Level>]) {
  require pixels.size == rows.size * width + 2 * halo
  claim are_dealt(rows, pixels)

  for number in 0..rows.size {
    deal(pixels[number * width..number * width + span], edit rows[number])
  }
}

// The byte for pixel `x`, counting from the first one after the halo.
pub spec fn byte_past_halo(row: Bytes, x: Int) -> u8 {
  opaque
  byte_at(row, x.floor_mod(phases), (x.floor_div(phases) + 1).floor_mod(lanes))
}

// The first `count` bytes of `pixels` are done.
pub spec fn has_pixels(pixels: [u8], row: Rgb, count: Int) -> Bool {
  every at in 0..min(count, pixels.size) { pixels[at] == byte_past_halo(row[at % 3], at / 3) }
}

// Writes three bytes for each pixel, from the first one after the halo.
pub simd fn write_pixels(row: Rgb, edit pixels: [u8]) {
  require pixels.size == 3 * span
  claim has_pixels(pixels, row, 3 * span)

  (red, green, blue) = (in_order(row[0]), in_order(row[1]), in_order(row[2]))
  for part in 0..4 {
    for third in 0..3 {
      var two = [u8(0); 64], three = [u8(0); 64]
      for k in 0..64 {
        at = 64 * third + k
        two[k] = if at % 3 == 0 { red[part][at / 3] } else { green[part][at / 3] }
      }

      for k in 0..64 {
        at = 64 * third + k
        three[k] = if at % 3 == 2 { blue[part][at / 3] } else { two[k] }
      }

      for k in 0..64 { pixels[192 * part + 64 * third + k] = three[k] }
    }
  }
}

// Gathers a row of bytes into the order of its pixels.
inline fn in_order(row: Bytes) -> Bytes {
  claim every part in 0..4 {
    every k in 0..64 { result[part][k] == byte_past_halo(row, 64 * part + k) }
  }

  var fours: Bytes = [[0; 64]; 4], eights: Bytes = [[0; 64]; 4]
  for half in 0..2 {
    fours[half] = zip<2>(past_halo(row[0]), past_halo(row[1]), half)
    fours[2 + half] = zip<2>(past_halo(row[2]), past_halo(row[3]), half)
  }

  prove every i in 0..4 {
    every k in 0..64 {
      fours[i][k] == row[i / 2 * 2 + k / 2 % 2][(32 * (i % 2) + k / 4 * 2 + k % 2 + 2) % 64]
    }
  }

  for part in 0..4 {
    eights[part] = zip<4>(fours[part / 2], fours[2 + part / 2], part % 2)
    prove every k in 0..64 { eights[part][k] == byte_past_halo(row, 64 * part + k) }
  }

  eights
}

inline fn past_halo(vector: [u8; 64]) -> [u8; 64] {
  claim every k in 0..64 { result[k] == vector[(k + 2) % 64] }

  var moved = [u8(0); 64]
  for k in 0..64 { moved[k] = vector[(k + 2) % 64] }
  moved
}

// Takes `run` bytes from each vector in turn, and returns one half of the result.
inline fn zip<run>(a: [u8; 64], b: [u8; 64], half: Size) -> [u8; 64] {
  require half < 2

  var zipped = [u8(0); 64]
  for k in 0..64 {
    at = 32 * half + k / (2 * run) * run + k % run
    zipped[k] = if k / run % 2 == 0 { a[at] } else { b[at] }
  }

  zipped
}

// Reads three bytes for each pixel, from the first one after the halo.
pub simd fn read_pixels(pixels: [u8], edit row: Rgb) {
  require pixels.size == 3 * span

  var planes: Rgb = [[[0; 64]; 4]; 3]
  for part in 0..4 {
    var thirds = [[u8(0); 64]; 3]
    for third in 0..3 {
      for k in 0..64 { thirds[third][k] = pixels[192 * part + 64 * third + k] }
    }

    for colour in 0..3 {
      var two = [u8(0); 64]
      for k in 0..64 {
        at = 3 * k + colour
        two[k] = if at < 64 { thirds[0][at % 64] } else { thirds[1][at % 64] }
      }

      for k in 0..64 {
        at = 3 * k + colour
        planes[colour][part][k] = if at < 128 { two[k] } else { thirds[2][at % 64] }
      }
    }
  }

  for colour in 0..3 { row[colour] = woven(planes[colour]) }
}

// Deals out a row of bytes that are in the order of its pixels, and moves them past the halo.
inline fn woven(eights: Bytes) -> Bytes {
  var fours: Bytes = [[0; 64]; 4], row: Bytes = [[0; 64]; 4]
  for side in 0..2 {
    for half in 0..2 {
      fours[2 * side + half] = unzip<4>(eights[2 * half], eights[2 * half + 1], side)
    }
  }

  for pair in 0..4 {
    unzipped = unzip<2>(fours[pair / 2 * 2], fours[pair / 2 * 2 + 1], pair % 2)
    for k in 0..64 { row[pair][k] = unzipped[(k + 62) % 64] }
  }

  row
}

// Undoes `zip`, and returns the first or the second of the vectors that it was given.
inline fn unzip<run>(low: [u8; 64], high: [u8; 64], side: Size) -> [u8; 64] {
  require side < 2

  var unzipped = [u8(0); 64]
  for k in 0..64 {
    at = (k % 32 / run * 2 + side) * run + k % run
    unzipped[k] = if k < 32 { low[at] } else { high[at] }
  }

  unzipped
}
