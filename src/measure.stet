// Measures the error of each method against the original scene, while the rows stream past.
import ./bands { Band }
import ./correction { Correction }
import ./develop { Columns, Developer, Method, Recipe }
import ./logarithm { fraction_bits, log2 }
import ./mosaic { batch }
import ./ppm
import ./raw
import ./sensor { Reading }
import ./strip { Lanes, Rgb, lanes, phases }

// A pixel has false colour if its red or blue, relative to its green, is off by more than this many
// codes. An error that's the same in all three is only one of brightness.
const visible_cast = 12

// The largest picture has more squared error than an Int can hold.
type Tally { pixels: Size = 0, squared_error: i128 = 0, false_coloured: Size = 0 }

// The error in a few rows of one strip, lane by lane.
type Errors { squares: [u32; lanes / 2] = [0; lanes / 2], false_coloured: Size = 0 }

type Error = i16 where -255 <= it <= 255

// Only counts the first `count` pixels after the halo.
simd fn Errors.add_row(edit self, original: Rgb, developed: Rgb, count: u8) {
  // How many phases of each lane count.
  var counted = [i16(0); lanes]
  for k in 0..lanes {
    counted[k] = if k == 0 { 0 } else { i16(count) - i16(phases * (k - 1)) }
  }

  var squares = @squares, false_coloured = 0
  for pair in 0..phases / 2 {
    var errors: [[Lanes<Error>; 3]; 2] = [[[0; lanes]; 3]; 2]
    for side in 0..2 {
      for colour in 0..3 {
        for k in 0..lanes {
          error =
            i16(developed[colour][pair][2 * k + side]) - i16(original[colour][pair][2 * k + side])
          errors[side][colour][k] = if counted[k] > i16(2 * pair + side) { error } else { 0 }
        }
      }

      var casts = u32(0)
      for k in 0..lanes {
        (red, green, blue) = (errors[side][0][k], errors[side][1][k], errors[side][2][k])
        casts |= if max((red - green).abs(), (blue - green).abs()) > visible_cast {
          u32(1) << k
        } else {
          0
        }
      }

      false_coloured += casts.count_ones()
    }

    for k in 0..lanes / 2 {
      squares[k] += u32(pixel_squares(errors[0], k) + pixel_squares(errors[1], k))
    }
  }

  @squares = squares
  @false_coloured += false_coloured
}

// The squared error of the pixels in lanes `2 * k` and `2 * k + 1`.
inline fn pixel_squares(errors: [Lanes<Error>; 3], k: Size) -> i32 {
  require k < lanes / 2

  squares_of(errors[0][2 * k], errors[0][2 * k + 1])
    + squares_of(errors[1][2 * k], errors[1][2 * k + 1])
    + squares_of(errors[2][2 * k], errors[2][2 * k + 1])
}

type Squares = i32 where 0 <= it <= 2 * 255 * 255

fn squares_of(a: Error, b: Error) -> Squares { i32(a) * i32(a) + i32(b) * i32(b) }

fn Errors.tally(self, pixels: Size) -> Tally {
  squared_error = @squares.sum(square => Int(square))
  Tally { pixels, squared_error, false_coloured: @false_coloured }
}

fn Tally.add(edit self, other: Tally) {
  @pixels += other.pixels
  @squared_error += other.squared_error
  @false_coloured += other.false_coloured
}

fn Tally.columns(self) -> List<Text> {
  require @pixels > 0

  samples = 3 * i128(@pixels)
  rms = (Int(@squared_error * 40_000 / samples).isqrt() + 1) / 2
  psnr = if @squared_error == 0 {
    "exact"
  } else {
    "{two_places(decibels(255 * 255 * samples, @squared_error))} dB"
  }

  share = (@false_coloured * 10_000 + @pixels / 2) / @pixels
  [two_places(rms), psnr, "{two_places(share)}%"]
}

fn two_places(hundredths: Int) -> Text { "{hundredths / 100}.{(hundredths % 100).zero_pad(2)}" }

// The ratio of two powers, in hundredths of a decibel. A doubling is 3.0103 dB.
fn decibels(signal: i128, noise: i128) -> Int {
  ((log2(signal) - log2(noise)) * 30_103 / 100 + (1 << (fraction_bits - 1))) >> fraction_bits
}

// Both methods' tallies, in the order of `Method.all`.
pub type Score { tallies: [Tally; 2] }

pub fn Score.new() -> Score { Score { tallies: [Tally {}; 2] } }

pub fn Score.add(edit self, other: Score) {
  for method, tally in other.tallies { @tallies[method].add(tally) }
}

// A developer for homogeneity can give bilinear's pixels too, and the natural curve is the one that
// a scene is encoded with.
pub fn recipe_for(correction: Correction, has_wide_vectors: Bool) -> Recipe {
  Recipe { correction, method: :homogeneity, curve: :natural, has_wide_vectors }
}

// Scores one band of rows. `read_raw` and `read_scene` have to write what their files have, from
// the row whose number they're given. Each is asked for rows in order.
pub fn compare<E>(
  header: raw.Header,
  recipe: Recipe,
  band: Band,
  read_raw: fn(Size, edit [Reading]) fails E,
  read_scene: fn(Size, edit [u8]) fails E,
) -> Score fails E {
  require recipe.method == :homogeneity, recipe.curve == :natural

  row_size = ppm.row_size(header.frame.width)
  var score = Score(), developer = Developer(header, Columns.all(header.frame), recipe)
  developer.start_at(band.top)

  // The last strip reads past the end of its row.
  var scene = List.filled(batch * row_size + 3 * strip.span, u8(0))
  for top in band.top..band.bottom by batch {
    rows = min(batch, band.bottom - top)
    developer.prepare(top, top + rows, read_raw)
    read_scene(top, edit scene[..rows * row_size])
    score.add_batch(edit developer, top, rows, scene)
  }

  score
}

fn Score.add_batch(edit self, edit developer: Developer, top: Size, rows: Size, scene: [u8]) {
  width = developer.mosaic.header.frame.width
  var original: [Rgb; 2] = [[[[0; 64]; 4]; 3]; 2], developed: [Rgb; 2] = [[[[0; 64]; 4]; 3]; 2]
  for number in 0..developer.mosaic.strips {
    count = u8(min(strip.width, width - number * strip.width))
    var errors = [Errors {}; 2]
    for first in 0..rows by 2 {
      pair = min(2, rows - first)
      for row in 0..pair {
        at = 3 * ((first + row) * width + number * strip.width)
        strip.read_pixels(scene[at..at + 3 * strip.span], edit original[row])
      }

      for method in Method.all {
        developer.finish_pair(method, number, top + first, edit developed)
        for row in 0..pair {
          errors[Int(method)].add_row(original[row], developed[row], count)
        }
      }
    }

    for method in 0..2 { @tallies[method].add(errors[method].tally(rows * count)) }
  }
}

pub fn Score.report(self) -> Text {
  var report = line("method", ["RMS error", "PSNR", "false colour"])
  for method in Method.all {
    report.add(line(method.name, @tallies[Int(method)].columns()))
  }

  report
}

fn line(title: Str, columns: [Text]) -> Text {
  "{title.pad_end(11)}{columns.map(column => column.pad_start(14)).join("")}\n"
}
