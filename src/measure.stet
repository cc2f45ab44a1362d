// Measures the error of each method against the original scene, while the rows stream past.
import ./develop { Developer, Method }
import ./logarithm { fraction_bits, log2 }
import ./raw
import ./sensor { Reading }

// A pixel has false colour if its red or blue, relative to its green, is off by more than this many
// codes. An error that's the same in all three is only one of brightness.
const visible_cast = 12

// The largest picture has more squared error than an Int can hold.
type Tally { pixels: Size = 0, squared_error: i128 = 0, false_coloured: Size = 0 }

fn Tally.add_row(edit self, original: [u8], developed: [u8]) {
  require developed.size == original.size

  var squared_error = 0, false_coloured = 0
  for x in 0..original.size / 3 {
    red = Int(developed[3 * x]) - original[3 * x]
    green = Int(developed[3 * x + 1]) - original[3 * x + 1]
    blue = Int(developed[3 * x + 2]) - original[3 * x + 2]
    squared_error += red * red + green * green + blue * blue
    false_coloured += Int(max((red - green).abs(), (blue - green).abs()) > visible_cast)
  }

  @pixels += original.size / 3
  @squared_error += squared_error
  @false_coloured += false_coloured
}

fn Tally.columns(self) -> List<Text> {
  require @pixels > 0

  samples = 3 * i128(@pixels)
  rms = (Int(@squared_error * 40_000 / samples).isqrt() + 1) / 2
  psnr = if @squared_error == 0 {
    "exact"
  } else {
    "{two_places(decibels(255 * 255 * samples, @squared_error))} dB"
  }

  share = (@false_coloured * 10_000 + @pixels / 2) / @pixels
  [two_places(rms), psnr, "{two_places(share)}%"]
}

fn two_places(hundredths: Int) -> Text { "{hundredths / 100}.{(hundredths % 100).zero_pad(2)}" }

// The ratio of two powers, in hundredths of a decibel. A doubling is 3.0103 dB.
fn decibels(signal: i128, noise: i128) -> Int {
  ((log2(signal) - log2(noise)) * 30_103 / 100 + (1 << (fraction_bits - 1))) >> fraction_bits
}

// `waiting` has the scene's rows that the developer hasn't caught up with, which are only a few.
type Trial { method: Method, developer: Developer, waiting: Deque<List<u8>>, tally: Tally }

pub type Comparison { trials: List<Trial> }

pub fn Comparison.new(header: raw.Header) -> Comparison {
  // The natural curve is the one that a scene is encoded with.
  trials = Method.all.map(method => Trial {
    method,
    developer: Developer(header, method, :natural),
    waiting: Deque(),
    tally: Tally {},
  })

  Comparison { trials }
}

// Takes a row of the scene, and the same row of the sensor's readings.
pub fn Comparison.add_row(edit self, original: [u8], readings: [Reading]) {
  for edit trial in @trials {
    trial.waiting.push_back(original)
    trial.developer.add_row(readings, developed => {
      expected = trial.waiting.pop_front() else panic("a row is only finished after it's added")
      trial.tally.add_row(expected, developed)
    })
  }
}

// Call this once every row has been added.
pub fn Comparison.report(self) -> Text {
  var report = line("method", ["RMS error", "PSNR", "false colour"])
  for trial in @trials { report.add(line(trial.method.name, trial.tally.columns())) }
  report
}

fn line(title: Str, columns: [Text]) -> Text {
  "{title.pad_end(11)}{columns.map(column => column.pad_start(14)).join("")}\n"
}
