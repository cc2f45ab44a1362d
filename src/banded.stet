// Develops and measures files on a disk in bands of rows, which the cores share. Where that can't
// be done, these give up with nothing written, and leave the job to src/streamed.stet.
import cores
import ./bands
import ./develop { Recipe }
import ./measure { Score }
import ./relay
import ./stored { ReadAgain, StoredPicture, StoredRaw }

// Returns false unless the picture is large enough to share, the raw file can be read at any row
// and stays one good shot, and the output is an ordinary file.
pub fn develop(source: Path?, target: Path?, recipe: Recipe) -> Bool {
  (some(file), some(path)) = (StoredRaw.open(source), target) else return false
  frame = file.header().frame
  if frame.height <= bands.least_height(frame) or not stored.is_file_or_missing(path) {
    return false
  }

  relay.develop(file, recipe, path) catch ReadAgain(_) { return false }
  true
}

// Returns none unless both files can be read at any row, and are good, and the raw file stays one
// shot.
pub fn score(original: Path?, shot: Path?, recipe: Recipe) -> Score? {
  picture = try StoredPicture.open(original)
  file = try StoredRaw.open(shot)
  if picture.frame != file.header().frame { return none }

  add_up_bands(picture, file, recipe) catch ReadAgain(_) { return none }
}

fn add_up_bands(picture: StoredPicture, file: StoredRaw, recipe: Recipe) -> Score {
  parts = cores.map(bands.tapering(picture.frame, cores.count()), band => {
    var rows = file.rows(band)
    part = measure.compare(
      file.header(),
      recipe,
      band,
      (y, edit readings) => rows.read(file, y, edit readings),
      (y, edit pixels) => picture.read_rows(y, edit pixels),
    )
    (part, rows.finish(file))
  })

  var total = Score(), chain = file.chain()
  for (part, link) in parts {
    total.add(part)
    chain.add(link)
  }

  chain.require_whole()
  total
}
