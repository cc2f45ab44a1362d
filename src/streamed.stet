// Develops and measures files from top to bottom, on one core. This works for any input and output,
// and it's the way that says what's wrong with a bad file. src/banded.stet is the quicker way.
import ./bands { Band }
import ./develop { Columns, Developer, Recipe }
import ./input { PictureFile, RawFile, Refused }
import ./measure { Score }
import ./mosaic { batch }
import ./output
import ./ppm
import ./rectangle { Rectangle }

// With no crop, it's the whole picture.
pub fn develop(source: Path?, target: Path?, recipe: Recipe, crop: Rectangle?) {
  var file = RawFile.open(source)
  frame = file.header().frame
  part = crop else Rectangle.all(frame)
  part.require_inside(frame)
  row_size = ppm.row_size(part.width)
  var developer = Developer(file.header(), Columns { left: part.left, width: part.width }, recipe)

  // Rows are finished in pairs, so above an odd top, there's one that isn't written.
  (first, bottom) = (part.top - part.top % 2, part.top + part.height)
  developer.start_at(first)
  var pixels = List.filled(batch * row_size, u8(0))
  output.save_or_print(target, write => {
    write(ppm.header(part.width, part.height))
    for top in first..bottom by batch {
      pixels.truncate((bottom - top) * row_size)
      developer.develop(top, edit pixels, (y, edit row) => file.read_row_at(y, edit row))

      // The last rows wait for the rest of the file, so a refused one never fills a pipe's picture.
      if top + batch >= bottom { file.check_rows(frame.height) }
      write(pixels[max(part.top - top, 0) * row_size..])
    }
  })
}

pub fn score(original: Path?, shot: Path?, recipe: Recipe) -> Score {
  var picture = PictureFile.open(original), file = RawFile.open(shot)
  if picture.frame != file.header().frame {
    fail picture.refusal("it isn't the same size as the raw file")
  }

  header = file.header()
  measure.compare(
    header,
    recipe,
    Band { top: 0, bottom: header.frame.height },
    (_, edit readings) => file.read_row(edit readings),
    (_, edit pixels) => picture.read_rows(edit pixels),
  ) catch Refused(refusal) {
    // The raw file is read a little ahead. If both files are bad, blame the one that goes bad
    // first.
    if refusal.name != picture.name() { picture.check_rows(file.rows_read) }
    fail refusal
  }
}
