// Saves pictures. A photograph can't be taken again, so a picture never takes a raw file's place.
import error
import file_changes { Writer }
import io
import ./raw

// Only an ordinary file is looked at, since reading a pipe or a device would disturb it. One that
// can't be read might be a raw file, so that's a failure too.
pub fn require_not_raw(target: Path?) {
  claim never uses files except [files.read]

  path = target else return
  stat = io.stat(path) else return
  if stat.kind is :file and stat.size >= raw.signature.size and begins_as_raw(io.open(path)) {
    fail error.other("the output is a raw file, which a picture mustn't replace")
  }
}

fn begins_as_raw(file: io.File) -> Bool {
  claim never uses files except [files.read]
  claim every contents: List<u8> {
    if succeeds and io.holds(file.name, contents) { result == contents.starts_with(raw.signature) }
  }

  file.read_exact(0, raw.signature.size) is some(start) and start.starts_with(raw.signature)
}

// Each of these looks before it starts, and again when the picture is ready to take the file's
// place.
pub fn save_or_print<E>(target: Path?, fill: fn(fn([u8]) fails io.Error) fails E) {
  claim before io.save_or_print(saved, _) { require_not_raw(saved) returned _ }

  require_not_raw(target)
  io.save_or_print(target, write => {
    fill(write)
    require_not_raw(target)
  })
}

pub fn save_by_writer<E>(target: Path, fill: fn(edit Writer) fails E) {
  claim before file_changes.save_by_writer(saved, _, _) { require_not_raw(some(saved)) returned _ }

  require_not_raw(target)
  file_changes.save_by_writer(target, true, (edit out) => {
    fill(edit out)
    require_not_raw(target)
  })
}
