// The pipeline, which reads a sensor's rows as it needs them, and finishes a batch of rows at a
// time.
import ./bilinear
import ./correction { Correction }
import ./directed { Demosaic, Descent, Scratch, warm_up }
import ./mosaic { Mosaic, batch }
import ./place { Place }
import ./ppm
import ./raw
import ./rectangle { Length }
import ./sensor { Frame, Reading }
import ./shot { Shot }
import ./strip { Colours, Rgb, byte_at, halo, lanes, phases }
import ./tone { Curve, Toner }

pub type Method = homogeneity | bilinear

// How to develop a picture. `has_wide_vectors` chooses fitted arithmetic over tables, and the
// picture is the same either way.
pub data Recipe { correction: Correction, method: Method, curve: Curve, has_wide_vectors: Bool }

// The part of each row that's wanted.
pub data Columns { left: Size, width: Length }

pub fn Columns.all(frame: Frame) -> Columns { Columns { left: 0, width: frame.width } }

fn Columns.first_strip(self) -> Size { @left / strip.width }

// The strip after their last.
fn Columns.end_strip(self) -> Size { (@left + @width).ceil_div(strip.width) }

// `demosaics` has one for each strip that has any of the columns, unless the recipe is bilinear.
pub type Developer {
  pub readonly mosaic: Mosaic,
  pub readonly columns: Columns,
  pub readonly recipe: Recipe,
  demosaics: List<Demosaic>,
  scratch: Box<Scratch>,
  top: Size = 0,
}
  claim @top % 2 == 0 and @columns.left + @columns.width <= @mosaic.header.frame.width
  claim every shot: Shot {
    if @mosaic.was_given(shot) {
      every i, demosaic in @demosaics {
        demosaic.is_on(descent(shot, @columns.first_strip() + i, @top))
      }
    }
  }

spec fn descent(shot: Shot, number: Int, top: Int) -> Descent {
  Descent { place: Place { shot, number }, first_tile: top / 2 - halo / 2 }
}

// The header, the correction and each row that it has read, were the shot's.
pub spec fn Developer.was_given(self, shot: Shot) -> Bool { @mosaic.was_given(shot) }

// It has the same header, columns and recipe as it had, and hasn't forgotten any row that it was
// given.
spec fn Developer.continues(self, before: Developer) -> Bool {
  @mosaic.header == before.mosaic.header
    and @columns == before.columns
    and @recipe == before.recipe
    and every shot: Shot {
      if @was_given(shot) { before.was_given(shot) }
    }
}

// What has to be made of a shot.
pub spec data Print { shot: Shot, method: Method, curve: Curve }

// What its recipe makes of a shot.
pub spec fn Developer.print(self, shot: Shot) -> Print {
  Print { shot, method: @recipe.method, curve: @recipe.curve }
}

// `rgb` has one strip of row `y`.
pub spec fn Print.is_in_strip(self, rgb: Rgb, number: Int, y: Int) -> Bool {
  opaque
  place = Place { shot: @shot, number }
  every plane in 0..3 {
    every phase in 0..phases {
      every k in 0..lanes {
        if place.is_good(phase, k, halo) {
          byte_at(rgb[plane], phase, k) == @shot.code(@method, @curve, plane, place.x(phase, k), y)
        }
      }
    }
  }
}

// `line` has the pixels of row `y` from `left` up to `end`, or all that there's room for.
pub spec fn Print.is_in_line(self, line: [u8], y: Int, left: Int, end: Int) -> Bool {
  opaque
  every at in 0..min(3 * (end - left), line.size) {
    line[at] == @shot.code(@method, @curve, at % 3, left + at / 3, y)
  }
}

// Line `row` of some pixels, which are `size` bytes to a line.
pub spec fn line_of(pixels: [u8], size: Int, row: Int) -> [u8] {
  if 0 <= row * size <= (row + 1) * size <= pixels.size {
    pixels[row * size..(row + 1) * size]
  } else {
    []
  }
}

// `pixels` has those columns of the given number of rows, from row `top` on.
pub spec fn Print.is_in(self, pixels: [u8], columns: Columns, top: Int, rows: Int) -> Bool {
  Columns { left, width } = columns
  every row in 0..rows {
    @is_in_line(line_of(pixels, 3 * width, row), top + row, left, left + width)
  }
}

// Each byte of a crop is the one at that place in the full picture.
pub proof fn a_crop_is_part_of_the_picture(
  print: Print,
  full: [u8],
  crop: [u8],
  columns: Columns,
  top: Size,
  rows: Size,
  row: Size,
  at: Size,
) {
  frame = print.shot.frame

  require columns.left + columns.width <= frame.width, top + rows <= frame.height
  require full.size == 3 * frame.width * frame.height, crop.size == 3 * columns.width * rows
  require print.is_in(full, Columns.all(frame), 0, frame.height),
    print.is_in(crop, columns, top, rows)
  require row < rows, at < 3 * columns.width

  claim crop[3 * columns.width * row + at]
    == full[3 * (frame.width * (top + row) + columns.left) + at]

  // Both have the whole of that row, and so both bytes are the shot's.
  (part, line) = (line_of(crop, 3 * columns.width, row), line_of(full, 3 * frame.width, top + row))
  prove part.size == 3 * columns.width and line.size == 3 * frame.width
}

pub fn Developer.new(header: raw.Header, columns: Columns, recipe: Recipe) -> Developer {
  require columns.left + columns.width <= header.frame.width
  claim result.columns == columns and result.recipe == recipe
  claim every shot: Shot {
    result.was_given(shot)
      == (shot.frame == header.frame
        and shot.calibration == header.calibration
        and shot.correction == recipe.correction)
  }

  count = if recipe.method == :homogeneity {
    columns.end_strip() - columns.first_strip()
  } else {
    0
  }

  Developer {
    mosaic: Mosaic(header, recipe.correction),
    columns,
    recipe,
    demosaics: List.filled(count, Demosaic()),
    scratch: Box.of(Scratch()),
  }
}

// Starts again at row `top`. The rows from there on are just as if it had begun at the first.
pub fn Developer.start_at(edit self, top: Size) {
  require top % 2 == 0
  claim never allocates

  @top = top
  @mosaic.start_at(top)
  for number in 0..@demosaics.size { @demosaics[number].restart() }
}

// Gets ready for the batch of rows from `y` to `end`. `read` has to write the readings of the row
// whose number it's given, and is asked for rows in order.
pub fn Developer.prepare<E>(edit self, y: Size, end: Size, read: fn(Size, edit [Reading]) fails E)
    fails E {
  require y % 2 == 0, y < end <= y + batch
  claim @continues(old self)

  if y == @top {
    for first in 0..warm_up by batch / 2 {
      last = min(first + batch / 2, warm_up)
      @mosaic.prepare(@top + 2 * (last - warm_up), read)
      for i in 0..@demosaics.size {
        for step in first..last { @advance(@columns.first_strip() + i, step) }
      }
    }
  }

  @mosaic.prepare(end.round_up(2), read)
}

fn Developer.advance(edit self, number: Size, step: Size) {
  claim @mosaic == old @mosaic
    and @columns == old @columns
    and @recipe == old @recipe
    and @top == old @top
  claim every shot: Shot {
    if @was_given(shot) and step >= warm_up {
      Place { shot, number }.has_directed(@scratch.colours, @top + 2 * (step - warm_up))
    }
  }

  y = @top - halo + 2 * step
  @demosaics[number - @columns.first_strip()].advance(
    step,
    @mosaic.row(number, y),
    @mosaic.row(number, y + 1),
    @recipe.has_wide_vectors,
    edit @scratch,
  )
}

// Finishes rows `y` and `y + 1` of one strip. Each pair of a batch has to be asked for, in order.
// Bilinear keeps nothing between rows, so it can be asked for as well as the recipe's own method.
pub fn Developer.finish_pair(edit self, method: Method, number: Size, y: Size, edit out: [Rgb; 2]) {
  require y % 2 == 0, y >= @top
  claim @mosaic == old @mosaic and @columns == old @columns and @recipe == old @recipe
  claim every shot: Shot {
    if @was_given(shot) {
      every row in 0..2 {
        Print { shot, method, curve: @recipe.curve }.is_in_strip(out[row], number, y + row)
      }
    }
  }

  match method {
    :homogeneity => @advance(number, warm_up + (y - @top) / 2)
    :bilinear => bilinear.interpolate(@mosaic, number, y, edit @scratch.colours)
  }

  scale: tone.Scale = if method == :bilinear { :light } else { :density }
  toner = Toner { curve: @recipe.curve, scale, has_wide_vectors: @recipe.has_wide_vectors }
  for row in 0..2 {
    invariant every done in 0..row {
      every plane in 0..3 {
        toner.encodes(@scratch.colours[done][plane], out[done][plane])
      }
    }

    toner.encode(@scratch.colours[row], edit out[row])
  }

  prove every shot: Shot {
    every row in 0..2 {
      if @was_given(shot) {
        Print { shot, method, curve: @recipe.curve }.is_in_strip(out[row], number, y + row)
      }
    }
  } by {
    tones_strip(
      Print { shot, method, curve: @recipe.curve },
      number,
      y,
      toner,
      @scratch.colours,
      row,
      out[row],
    )
  }
}

proof fn tones_strip(
  print: Print,
  number: Int,
  y: Int,
  toner: Toner,
  colours: [Colours; 2],
  row: Int,
  out: Rgb,
) {
  place = Place { shot: print.shot, number }

  require 0 <= row < 2,
    toner.curve == print.curve,
    every plane in 0..3 { toner.encodes(colours[row][plane], out[plane]) }
  require match print.method {
    :homogeneity => toner.scale == :density and place.has_directed(colours, y)
    :bilinear => toner.scale == :light and place.has_bilinear(colours[row], y + row)
  }

  claim print.is_in_strip(out, number, y + row)
}

// Fills `pixels` with its columns of the picture's rows, starting at `top`, which is where the last
// call ended.
pub fn Developer.develop<E>(
  edit self,
  top: Size,
  edit pixels: [u8],
  read: fn(Size, edit [Reading]) fails E,
) fails E {
  claim @continues(old self)
  claim every shot: Shot {
    if succeeds and @was_given(shot) {
      @print(shot).is_in(pixels, @columns, top, pixels.size / (3 * @columns.width))
    }
  }

  row_size = ppm.row_size(@columns.width)
  bottom = top + pixels.size / row_size
  for y in top..bottom by batch {
    invariant @continues(old self)
    invariant every shot: Shot {
      if @was_given(shot) { @print(shot).is_in(pixels, @columns, top, y - top) }
    }

    end = min(y + batch, bottom)
    @prepare(y, end, read)
    @write_batch(y, edit pixels[(y - top) * row_size..(end - top) * row_size])
  }
}

fn Developer.write_batch(edit self, top: Size, edit pixels: [u8]) {
  claim never allocates
  claim @mosaic == old @mosaic and @columns == old @columns and @recipe == old @recipe
  claim every shot: Shot {
    if @was_given(shot) {
      @print(shot).is_in(pixels, @columns, top, pixels.size / (3 * @columns.width))
    }
  }

  row_size = ppm.row_size(@columns.width)
  rows = pixels.size / row_size
  var pair: [Rgb; 2] = [[[[0; 64]; 4]; 3]; 2], spare = [u8(0); 3 * strip.span]
  for number in @columns.first_strip()..@columns.end_strip() {
    invariant @mosaic == old @mosaic and @columns == old @columns and @recipe == old @recipe
    invariant every shot: Shot {
      if @was_given(shot) {
        every r in 0..rows {
          @print(shot)
            .is_in_line(line_of(pixels, row_size, r), top + r, @columns.left, strip.width * number)
        }
      }
    }

    for row in 0..rows {
      invariant @mosaic == old @mosaic and @columns == old @columns and @recipe == old @recipe
      invariant every shot: Shot {
        if @was_given(shot) {
          print = @print(shot)
          (row % 2 == 0 or print.is_in_strip(pair[1], number, top + row)) and every r in 0..rows {
            print.is_in_line(
              line_of(pixels, row_size, r),
              top + r,
              @columns.left,
              strip.width * if r < row { number + 1 } else { number },
            )
          }
        }
      }

      if row % 2 == 0 { @finish_pair(@recipe.method, number, top + row, edit pair) }
      spec before = pixels
      write_strip(
        pair[row % 2],
        number,
        @columns.left,
        edit pixels[row * row_size..(row + 1) * row_size],
        edit spare,
      )
      prove every r in 0..rows {
        r == row or line_of(pixels, row_size, r) == line_of(before, row_size, r)
      }
    }
  }
}

// `line` starts at column `left` of the picture.
inline fn write_strip(
  rgb: Rgb,
  number: Size,
  left: Size,
  edit line: [u8],
  edit spare: [u8; 3 * strip.span],
) {
  claim every print: Print {
    every y: Int {
      if 3 * left + line.size <= 3 * print.shot.frame.width
          and print.is_in_strip(rgb, number, y)
          and print.is_in_line(old line, y, left, strip.width * number) {
        print.is_in_line(line, y, left, strip.width * (number + 1))
      }
    }
  } by {
    adds_strip(print, y, rgb, number, left, old line, line)
  }

  // The first strip can start before the line does.
  start = 3 * (number * strip.width - left)
  edit rest = line[max(start, 0)..]

  // What a strip writes beyond its own pixels, the next one overwrites.
  if start >= 0 and rest.size >= spare.size {
    strip.write_pixels(rgb, edit rest[..spare.size])
  } else {
    strip.write_pixels(rgb, edit spare)
    wanted = spare[max(-start, 0)..].first_items(rest.size)
    rest[..wanted.size].copy_from(wanted)
  }
}

proof fn adds_strip(
  print: Print,
  y: Int,
  rgb: Rgb,
  number: Size,
  left: Size,
  before: [u8],
  line: [u8],
) {
  start = 3 * (number * strip.width - left)
  (from, to) = (max(start, 0), min(start + 3 * strip.width, line.size))

  require from <= line.size,
    line.size == before.size,
    3 * left + line.size <= 3 * print.shot.frame.width
  require line[..from] == before[..from]
  require every at in from..to {
    line[at] == strip.byte_past_halo(rgb[(at - start) % 3], (at - start) / 3)
  }

  require print.is_in_strip(rgb, number, y), print.is_in_line(before, y, left, strip.width * number)

  claim print.is_in_line(line, y, left, strip.width * (number + 1))

  prove every at in from..to {
    line[at] == print.shot.code(print.method, print.curve, at % 3, left + at / 3, y)
  } by {
    x = left + at / 3 - number * strip.width
    prove line[at] == byte_at(rgb[at % 3], x % phases, x / phases + 1)
  }
}
