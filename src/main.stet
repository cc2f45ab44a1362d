// The command line. A run exits with 1 if it refuses a file's contents, and with 2 for a wrong
// argument or a file that can't be read or written.
import cli
import error
import file_changes { Writer }
import io
import settings
import ./banded
import ./camera { Camera }
import ./card { CardArea, Grey }
import ./correction { Correction, Lamp, Percent, white_lamp }
import ./develop { Method, Recipe }
import ./input { PictureFile, RawFile, Refused }
import ./measure
import ./output
import ./ppm
import ./raw
import ./rectangle { Rectangle }
import ./repaired { RepairedRows }
import ./scene { Scene }
import ./sensor { Frame, Height, Reading, Width }
import ./streamed
import ./tone

// Only `shoot` writes a file without making sure that it isn't a raw one.
claim never uses files except [
  files.read,
  output.save_or_print,
  output.save_by_writer,
  Writer.add,
  Writer.sync,
  shoot_file,
]

// A scene is painted this many rows at a time, which the cores share.
const rows_per_band = 32

// Develops raw photographs of butterfly wings. Any file can be -, for standard input or output.
type Command =
  | scene(picture: cli.FileOrDash, Paint)  // paint a butterfly, as a PPM
  | shoot(scene: cli.FileOrDash, raw: cli.FileOrDash, Shoot)  // sample a PPM through the sensor
  | develop(raw: cli.FileOrDash, picture: cli.FileOrDash, Develop)  // turn a raw file into a PPM
  // compare both methods with the scene
  | measure(scene: cli.FileOrDash, raw: cli.FileOrDash, Measure)
  // find the lamp from a grey card, whose top left pixel is X, Y
  | card(raw: cli.FileOrDash, x: u32, y: u32, width: Width, height: Height, Card)

data Paint {
  width: Width = 1500,
  height: Height = 1000,
  seed: u32 = 1,  // chooses the species and its markings
}

data Shoot {
  exposure: camera.Exposure = 100,  // the light that's let in. Above 100, highlights blow
  light: Lamp = white_lamp,         // the lamp's strength in each colour, in percent
  stuck: camera.PerMillion = 100,   // how many photosites in a million are stuck
  seed: u32 = 1,                    // chooses the stuck photosites
}

data Develop {
  method: Method = :homogeneity,  // how to demosaic
  curve: tone.Curve = :natural,   // the tone curve
  exposure: Percent = 100,        // multiplies the light
  light: Lamp = white_lamp,       // the lamp that the shot was taken under
  crop: Rectangle?,               // develop just this part, whose top left pixel is X, Y
}

data Measure {
  exposure: Percent = 100,   // multiplies the light
  light: Lamp = white_lamp,  // the lamp that the shot was taken under
}

data Card {
  grey: Grey = 116,  // how the card should look, on the natural curve
}

Command is cli.Cli
Paint is cli.Cli
Shoot is cli.Cli { exposure as "--exposure PERCENT", light as "--light R,G,B" }

Develop is cli.Cli {
  method as "--method",
  curve as "--curve",
  exposure as "--exposure PERCENT",
  light as "--light R,G,B",
  crop as "--crop X,Y,WIDTH,HEIGHT"
}

Measure is cli.Cli { exposure as "--exposure PERCENT", light as "--light R,G,B" }
Card is cli.Cli { grey as "--grey CODE" }

// The variable overrules the processor, so that any machine can try both ways of working.
fn wants_wide_vectors() -> Bool {
  settings.bool("DARKROOM_WIDE_VECTORS") else (Chip.vector_width() is :bytes64)
}

// With no path, it's whatever the standard stream is redirected to. A terminal or a socket can be
// both streams, since what's written to one isn't what's read from it.
fn require_distinct(source: Path?, target: Path?) {
  from = io.stat(source else "/dev/stdin") else return
  to = io.stat(target else "/dev/stdout") else return
  if from.is_same_file(to) and from.kind is not :char_device | :socket {
    fail error.other("the output would overwrite the input")
  }
}

fn paint_file(target: Path?, options: Paint) {
  frame = Frame { width: options.width, height: options.height }
  butterfly = Scene(frame, options.seed)
  row_size = ppm.row_size(frame.width)
  var band = List.filled(rows_per_band * row_size, u8(0))
  output.save_or_print(target, write => {
    write(ppm.header(frame.width, frame.height))
    for top in 0..frame.height by rows_per_band {
      band.truncate((frame.height - top) * row_size)
      band.parallel_chunks(
        row_size,
        (at, edit row) => butterfly.paint_row(top + at / row_size, edit row),
      )
      write(band)
    }
  })
}

fn shoot_file(source: Path?, target: Path?, options: Shoot) {
  require_distinct(source, target)
  var picture = PictureFile.open(source)
  frame = picture.frame
  body = Camera(options.exposure, options.light, options.stuck, options.seed)
  var readings: List<Reading> = List.filled(frame.width, 0), bytes = List<u8>()
  var pixels = List.filled(ppm.row_size(frame.width), u8(0))
  var encoder = raw.Encoder.start(raw.Header { frame, calibration: camera.calibration }, edit bytes)
  io.save_or_print(target, write => {
    for y in 0..frame.height {
      picture.read_rows(edit pixels)
      body.expose_row(y, pixels, edit readings)
      encoder.add_row(readings, edit bytes)
      write(bytes)
      bytes.clear()
    }
  })
}

fn develop_file(source: Path?, target: Path?, options: Develop) {
  require_distinct(source, target)

  // The save looks too, but this comes ahead of anything that's wrong with the input.
  output.require_not_raw(target)
  recipe = Recipe {
    correction: Correction { exposure: options.exposure, lamp: options.light },
    method: options.method,
    curve: options.curve,
    has_wide_vectors: wants_wide_vectors(),
  }

  if options.crop is none and banded.develop(source, target, recipe) { return }
  streamed.develop(source, target, recipe, options.crop)
}

fn measure_files(original: Path?, shot: Path?, options: Measure) {
  if original is none and shot is none { fail error.other("only one file can be standard input") }
  require_distinct(original, none)
  require_distinct(shot, none)
  correction = Correction { exposure: options.exposure, lamp: options.light }
  recipe = measure.recipe_for(correction, wants_wide_vectors())
  score = banded.score(original, shot, recipe) else streamed.score(original, shot, recipe)
  io.write_stdout(score.report())
}

fn find_lamp(source: Path?, area: CardArea, grey: Grey) {
  require_distinct(source, none)
  var file = RawFile.open(source)
  frame = file.header().frame
  area.require_inside(frame)

  var rows = RepairedRows(file.header())
  found = card.survey(edit rows, area, (y, edit row) => file.read_row_at(y, edit row))

  // Damage below the card comes ahead of anything that's wrong with the card.
  file.check_rows(frame.height)
  lamp = found.lamp(grey) catch problem { fail file.refusal(problem.message) }
  io.write_stdout("--light {lamp}\n")
}

fn run(command: Command) {
  match command {
    :scene(target, options) => paint_file(target.path(), options)
    :shoot(source, target, options) => shoot_file(source.path(), target.path(), options)
    :develop(source, target, options) => develop_file(source.path(), target.path(), options)
    :measure(original, shot, options) => measure_files(original.path(), shot.path(), options)
    :card(source, left, top, width, height, options) =>
      find_lamp(source.path(), Rectangle { left, top, width, height }, options.grey)
  }
}

fn main() -> u8 {
  command = cli.read<Command>("darkroom") catch e { return cli.report(e) }
  run(command) catch e {
    return io.report(if e is Refused(_) { 1 } else { 2 }, "darkroom: {e}")
  }

  0
}
