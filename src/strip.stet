// The layout that the stages work in. A picture is cut into upright strips, narrow enough for all
// of one strip's rows to stay in the processor's nearest cache. A row of a strip is dealt out to
// eight vectors, its *phases*, so that pixel `8 * lane + phase` is in that lane of that phase:
//
//     phase 0   pixels 0,  8, 16, ... 248
//     phase 1   pixels 1,  9, 17, ... 249
//     ...
//     phase 7   pixels 7, 15, 23, ... 255
//
// So a vector has photosites of only one colour, and their neighbours are in the same lanes of the
// phases beside it.
import hint

pub const lanes = 32
pub const phases = 8
pub const span = lanes * phases

pub type Lanes<T> = [T; lanes]
pub type Row<T> = [Lanes<T>; phases]

// A row of bytes, with two phases woven into each vector.
pub type Bytes = [[u8; 2 * lanes]; phases / 2]

// A row of a finished picture: its red, its green and its blue.
pub type Rgb = [Bytes; 3]

pub inline fn deal<T: Plain>(pixels: [T], edit row: Row<T>) {
  require pixels.size == span

  for phase in 0..phases {
    for k in 0..lanes { row[phase][k] = pixels[phases * k + phase] }
  }
}

// Writes three bytes for each pixel.
pub simd fn write_pixels(row: Rgb, edit pixels: [u8]) {
  require pixels.size == 3 * span

  hint.no_inline()
  (red, green, blue) = (in_order(row[0]), in_order(row[1]), in_order(row[2]))
  for part in 0..4 {
    for third in 0..3 {
      var two = [u8(0); 64], three = [u8(0); 64]
      for k in 0..64 {
        at = 64 * third + k
        two[k] = if at % 3 == 0 { red[part][at / 3] } else { green[part][at / 3] }
      }

      for k in 0..64 {
        at = 64 * third + k
        three[k] = if at % 3 == 2 { blue[part][at / 3] } else { two[k] }
      }

      for k in 0..64 { pixels[192 * part + 64 * third + k] = three[k] }
    }
  }
}

// Gathers a row of bytes into the order of its pixels.
inline fn in_order(row: Bytes) -> Bytes {
  var fours: Bytes = [[0; 64]; 4], eights: Bytes = [[0; 64]; 4]
  for half in 0..2 {
    fours[half] = zip<2>(row[0], row[1], half)
    fours[2 + half] = zip<2>(row[2], row[3], half)
  }

  for part in 0..4 {
    eights[part] = zip<4>(fours[part / 2], fours[2 + part / 2], part % 2)
  }

  eights
}

// Takes `run` bytes from each vector in turn, and returns one half of the result.
inline fn zip<run>(a: [u8; 64], b: [u8; 64], half: Size) -> [u8; 64] {
  require half < 2

  var zipped = [u8(0); 64]
  for k in 0..64 {
    at = 32 * half + k / (2 * run) * run + k % run
    zipped[k] = if k / run % 2 == 0 { a[at] } else { b[at] }
  }

  zipped
}
