// The command line. A run exits with 1 if it refuses a file's contents, and with 2 for a wrong
// argument or a file that can't be read or written.
import cli
import io
import ./develop { Developer }
import ./input { RawFile, Refused }
import ./ppm
import ./tone

// Develops raw photographs of butterfly wings. Any file can be -, for standard input or output.
type Command =
  | develop(raw: cli.FileOrDash, picture: cli.FileOrDash, Develop)  // turn a raw file into a PPM

data Develop {
  curve: tone.Curve = :natural,  // the tone curve
}

Command is cli.Cli
Develop is cli.Cli { curve as "--curve" }

type WouldOverwrite {}

WouldOverwrite is Shown {
  fn text(self) -> LogLine { "the output would overwrite the input" }
}

fn require_distinct(source: Path?, target: Path?) {
  if source is some(from) and target is some(to) and io.is_same_file(from, to) {
    fail WouldOverwrite {}
  }
}

fn develop_file(source: Path?, target: Path?, options: Develop) {
  require_distinct(source, target)
  var file = RawFile.open(source)
  var developer = Developer(file.header(), options.curve)
  io.save_or_print(target, write => {
    write(ppm.header(file.header().frame))
    file.each_row(readings => developer.add_row(readings, write))
  })
}

fn run(command: Command) {
  match command {
    :develop(raw, picture, options) => develop_file(raw.path(), picture.path(), options)
  }
}

fn main() -> u8 {
  command = cli.read<Command>("darkroom") catch e { return cli.report(e) }
  run(command) catch e {
    return io.report(if e is Refused(_) { 1 } else { 2 }, "darkroom: {e}")
  }

  0
}
