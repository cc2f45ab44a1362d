// Measures the error of each method against the original scene, while the rows stream past.
import ./develop { Developer, Method }
import ./logarithm { fraction_bits, log2 }
import ./bilinear
import ./mosaic { Mosaic, batch }
import ./ppm
import ./raw
import ./sensor { Level, Reading }
import ./strip { Lanes, Rgb, lanes, phases }
import ./tone

// A pixel has false colour if its red or blue, relative to its green, is off by more than this many
// codes. An error that's the same in all three is only one of brightness.
const visible_cast = 12

// The largest picture has more squared error than an Int can hold.
type Tally { pixels: Size = 0, squared_error: i128 = 0, false_coloured: Size = 0 }

fn Tally.add_row(edit self, original: [u8], developed: [u8]) {
  require developed.size == original.size

  var squared_error = 0, false_coloured = 0
  for x in 0..original.size / 3 {
    red = Int(developed[3 * x]) - original[3 * x]
    green = Int(developed[3 * x + 1]) - original[3 * x + 1]
    blue = Int(developed[3 * x + 2]) - original[3 * x + 2]
    squared_error += red * red + green * green + blue * blue
    false_coloured += Int(max((red - green).abs(), (blue - green).abs()) > visible_cast)
  }

  @pixels += original.size / 3
  @squared_error += squared_error
  @false_coloured += false_coloured
}

// The error in a few rows of one strip, lane by lane.
type Errors { squares: [u32; lanes / 2] = [0; lanes / 2], false_coloured: Size = 0 }

type Error = i16 where -255 <= it <= 255

// Only counts the first `count` pixels after the halo.
simd fn Errors.add_row(edit self, original: Rgb, developed: Rgb, count: u8) {
  // How many phases of each lane count.
  var counted = [i16(0); lanes]
  for k in 0..lanes {
    counted[k] = if k == 0 { 0 } else { i16(count) - i16(phases * (k - 1)) }
  }

  var squares = @squares, false_coloured = 0
  for pair in 0..phases / 2 {
    var errors: [[Lanes<Error>; 3]; 2] = [[[0; lanes]; 3]; 2]
    for side in 0..2 {
      for colour in 0..3 {
        for k in 0..lanes {
          error =
            i16(developed[colour][pair][2 * k + side]) - i16(original[colour][pair][2 * k + side])
          errors[side][colour][k] = if counted[k] > i16(2 * pair + side) { error } else { 0 }
        }
      }

      var casts = u32(0)
      for k in 0..lanes {
        (red, green, blue) = (errors[side][0][k], errors[side][1][k], errors[side][2][k])
        casts |= if max((red - green).abs(), (blue - green).abs()) > visible_cast {
          u32(1) << k
        } else {
          0
        }
      }

      false_coloured += casts.count_ones()
    }

    for k in 0..lanes / 2 {
      squares[k] += u32(pixel_squares(errors[0], k) + pixel_squares(errors[1], k))
    }
  }

  @squares = squares
  @false_coloured += false_coloured
}

// The squared error of the pixels in lanes `2 * k` and `2 * k + 1`.
inline fn pixel_squares(errors: [Lanes<Error>; 3], k: Size) -> i32 {
  require k < lanes / 2

  squares_of(errors[0][2 * k], errors[0][2 * k + 1])
    + squares_of(errors[1][2 * k], errors[1][2 * k + 1])
    + squares_of(errors[2][2 * k], errors[2][2 * k + 1])
}

type Squares = i32 where 0 <= it <= 2 * 255 * 255

fn squares_of(a: Error, b: Error) -> Squares { i32(a) * i32(a) + i32(b) * i32(b) }

fn Tally.add(edit self, errors: Errors, pixels: Size) {
  @pixels += pixels
  @squared_error += errors.squares.sum(square => Int(square))
  @false_coloured += errors.false_coloured
}

fn Tally.columns(self) -> List<Text> {
  require @pixels > 0

  samples = 3 * i128(@pixels)
  rms = (Int(@squared_error * 40_000 / samples).isqrt() + 1) / 2
  psnr = if @squared_error == 0 {
    "exact"
  } else {
    "{two_places(decibels(255 * 255 * samples, @squared_error))} dB"
  }

  share = (@false_coloured * 10_000 + @pixels / 2) / @pixels
  [two_places(rms), psnr, "{two_places(share)}%"]
}

fn two_places(hundredths: Int) -> Text { "{hundredths / 100}.{(hundredths % 100).zero_pad(2)}" }

// The ratio of two powers, in hundredths of a decibel. A doubling is 3.0103 dB.
fn decibels(signal: i128, noise: i128) -> Int {
  ((log2(signal) - log2(noise)) * 30_103 / 100 + (1 << (fraction_bits - 1))) >> fraction_bits
}

// Both methods' tallies, in the order of `Method.all`.
pub type Score { tallies: [Tally; 2] }

// `read_raw` and `read_scene` have to write what their files have for the row whose number they're
// given. Each is asked for rows in order.
pub fn compare<E>(
  header: raw.Header,
  read_raw: fn(Size, edit [Reading]) fails E,
  read_scene: fn(Size, edit [u8]) fails E,
) -> Score fails E {
  (width, height) = (header.frame.width, header.frame.height)
  row_size = ppm.row_size(width)
  var lights = Mosaic(header), directed = Tally {}, plain = Tally {}
  var developer = Developer(header, :homogeneity, :natural), finished = Deque<List<u8>>()

  // The last strip reads past the end of its row.
  var scene = List.filled(batch * row_size + 3 * strip.span, u8(0))
  for top in 0..height by batch {
    rows = min(batch, height - top)
    lights.prepare(top + rows, (y, edit readings) => {
      read_raw(y, edit readings)
      developer.add_row(readings, row => finished.push_back(row))
    })

    read_scene(top, edit scene[..rows * row_size])
    for row in scene[..rows * row_size].chunks(row_size) {
      directed.add_row(row, finished.pop_front() else panic("the mosaic is as far ahead"))
    }

    for number in 0..lights.strips { compare_strip(lights, number, top, rows, scene, edit plain) }
  }

  Score { tallies: [directed, plain] }
}

simd fn compare_strip(
  lights: Mosaic,
  number: Size,
  top: Size,
  rows: Size,
  scene: [u8],
  edit plain: Tally,
) {
  width = lights.header.frame.width
  count = u8(min(strip.width, width - number * strip.width))
  var errors = Errors {}, colours = [strip.filled(Level(0)); 3]
  var original: Rgb = [[[0; 64]; 4]; 3], developed: Rgb = [[[0; 64]; 4]; 3]
  for row in 0..rows {
    at = 3 * (row * width + number * strip.width)
    strip.read_pixels(scene[at..at + 3 * strip.span], edit original)
    bilinear.interpolate(lights, number, top + row, edit colours)

    // The natural curve is the one that a scene is encoded with.
    tone.Toner { curve: :natural, scale: :light }.finish(colours, edit developed)
    errors.add_row(original, developed, count)
  }

  plain.add(errors, rows * count)
}

pub fn Score.report(self) -> Text {
  var report = line("method", ["RMS error", "PSNR", "false colour"])
  for method in Method.all {
    report.add(line(method.name, @tallies[Int(method)].columns()))
  }

  report
}

fn line(title: Str, columns: [Text]) -> Text {
  "{title.pad_end(11)}{columns.map(column => column.pad_start(14)).join("")}\n"
}
