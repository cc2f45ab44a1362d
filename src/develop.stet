// The pipeline, which reads a sensor's rows as it needs them, and finishes a batch of rows at a
// time.
import ./bilinear
import ./correction { Correction }
import ./directed { Demosaic, Descent, Scratch, warm_up }
import ./mosaic { Mosaic, batch }
import ./place { Place }
import ./ppm
import ./raw
import ./sensor { Reading }
import ./shot { Shot }
import ./strip { Colours, Rgb, byte_at, halo, lanes, phases }
import ./tone { Curve, Toner }

pub type Method = homogeneity | bilinear

// `has_wide_vectors` chooses fitted arithmetic over tables. The picture is the same either way.
pub data Recipe { correction: Correction, method: Method, curve: Curve, has_wide_vectors: Bool }

// `demosaics` has one for each strip. It's empty until the directed method is first asked for.
pub type Developer {
  pub readonly mosaic: Mosaic,
  pub readonly curve: Curve,
  has_wide_vectors: Bool,
  demosaics: List<Demosaic>,
  scratch: Box<Scratch>,
  top: Size = 0,
}
  claim @top % 2 == 0
  claim every shot: Shot {
    if @mosaic.was_given(shot) {
      every number, demosaic in @demosaics { demosaic.is_on(descent(shot, number, @top)) }
    }
  }

spec fn descent(shot: Shot, number: Int, top: Int) -> Descent {
  Descent { place: Place { shot, number }, first_tile: top / 2 - halo / 2 }
}

// The header, the correction and each row that it has read, were the shot's.
pub spec fn Developer.was_given(self, shot: Shot) -> Bool { @mosaic.was_given(shot) }

// It has the same header and curve as it had, and hasn't forgotten any row that it was given.
spec fn Developer.continues(self, before: Developer) -> Bool {
  @mosaic.header == before.mosaic.header and @curve == before.curve and every shot: Shot {
    if @was_given(shot) { before.was_given(shot) }
  }
}

// What has to be made of a shot.
pub spec data Print { shot: Shot, method: Method, curve: Curve }

// `rgb` has one strip of row `y`.
pub spec fn Print.is_in_strip(self, rgb: Rgb, number: Int, y: Int) -> Bool {
  opaque
  place = Place { shot: @shot, number }
  every plane in 0..3 {
    every phase in 0..phases {
      every k in 0..lanes {
        if place.is_good(phase, k, halo) {
          byte_at(rgb[plane], phase, k) == @shot.code(@method, @curve, plane, place.x(phase, k), y)
        }
      }
    }
  }
}

// `line` has the first `count` pixels of row `y`, or all that there's room for.
pub spec fn Print.is_in_line(self, line: [u8], y: Int, count: Int) -> Bool {
  opaque
  every at in 0..min(3 * count, line.size) {
    line[at] == @shot.code(@method, @curve, at % 3, at / 3, y)
  }
}

// Line `row` of some pixels, which are `size` bytes to a line.
pub spec fn line_of(pixels: [u8], size: Int, row: Int) -> [u8] {
  if 0 <= row * size <= (row + 1) * size <= pixels.size {
    pixels[row * size..(row + 1) * size]
  } else {
    []
  }
}

// `pixels` has the given number of whole rows, from row `top` on.
pub spec fn Print.is_in(self, pixels: [u8], top: Int, rows: Int) -> Bool {
  width = @shot.frame.width
  every row in 0..rows {
    @is_in_line(line_of(pixels, 3 * width, row), top + row, width)
  }
}

// `methods` has those that will be asked for.
pub fn Developer.new(
  header: raw.Header,
  correction: Correction,
  methods: [Method],
  curve: Curve,
  has_wide_vectors: Bool,
) -> Developer {
  claim result.curve == curve
  claim every shot: Shot {
    result.was_given(shot)
      == (shot.frame == header.frame
        and shot.calibration == header.calibration
        and shot.correction == correction)
  }

  lights = Mosaic(header, correction)
  count = if methods.has(:homogeneity) { lights.strips } else { 0 }
  Developer {
    mosaic: lights,
    curve,
    has_wide_vectors,
    demosaics: List.filled(count, Demosaic()),
    scratch: Box.of(Scratch()),
  }
}

// Starts again at row `top`. The rows from there on are just as if it had begun at the first.
pub fn Developer.start_at(edit self, top: Size) {
  require top % 2 == 0
  claim never allocates

  @top = top
  @mosaic.start_at(top)
  for number in 0..@demosaics.size { @demosaics[number].restart() }
}

// Gets ready for the batch of rows from `y` to `end`. `read` has to write the readings of the row
// whose number it's given, and is asked for rows in order.
pub fn Developer.prepare<E>(edit self, y: Size, end: Size, read: fn(Size, edit [Reading]) fails E)
    fails E {
  require y % 2 == 0, y < end <= y + batch
  claim @continues(old self)

  if y == @top {
    for first in 0..warm_up by batch / 2 {
      last = min(first + batch / 2, warm_up)
      @mosaic.prepare(@top + 2 * (last - warm_up), read)
      for number in 0..@demosaics.size {
        for step in first..last { @advance(number, step) }
      }
    }
  }

  @mosaic.prepare(end.round_up(2), read)
}

fn Developer.advance(edit self, number: Size, step: Size) {
  claim @mosaic == old @mosaic and @curve == old @curve and @top == old @top
  claim every shot: Shot {
    if @was_given(shot) and step >= warm_up {
      Place { shot, number }.has_directed(@scratch.colours, @top + 2 * (step - warm_up))
    }
  }

  y = @top - halo + 2 * step
  @demosaics[number].advance(
    step,
    @mosaic.row(number, y),
    @mosaic.row(number, y + 1),
    @has_wide_vectors,
    edit @scratch,
  )
}

// Finishes rows `y` and `y + 1` of one strip. Each pair of a batch has to be asked for, in order.
pub fn Developer.finish_pair(edit self, method: Method, number: Size, y: Size, edit out: [Rgb; 2]) {
  require y % 2 == 0, y >= @top
  claim @mosaic == old @mosaic and @curve == old @curve
  claim every shot: Shot {
    if @was_given(shot) {
      every row in 0..2 {
        Print { shot, method, curve: @curve }.is_in_strip(out[row], number, y + row)
      }
    }
  }

  match method {
    :homogeneity => @advance(number, warm_up + (y - @top) / 2)
    :bilinear => bilinear.interpolate(@mosaic, number, y, edit @scratch.colours)
  }

  scale: tone.Scale = if method == :bilinear { :light } else { :density }
  toner = Toner { curve: @curve, scale, has_wide_vectors: @has_wide_vectors }
  for row in 0..2 {
    invariant every done in 0..row {
      every plane in 0..3 {
        toner.encodes(@scratch.colours[done][plane], out[done][plane])
      }
    }

    toner.encode(@scratch.colours[row], edit out[row])
  }

  prove every shot: Shot {
    every row in 0..2 {
      if @was_given(shot) {
        Print { shot, method, curve: @curve }.is_in_strip(out[row], number, y + row)
      }
    }
  } by {
    tones_strip(
      Print { shot, method, curve: @curve },
      number,
      y,
      toner,
      @scratch.colours,
      row,
      out[row],
    )
  }
}

proof fn tones_strip(
  print: Print,
  number: Int,
  y: Int,
  toner: Toner,
  colours: [Colours; 2],
  row: Int,
  out: Rgb,
) {
  place = Place { shot: print.shot, number }

  require 0 <= row < 2,
    toner.curve == print.curve,
    every plane in 0..3 { toner.encodes(colours[row][plane], out[plane]) }
  require match print.method {
    :homogeneity => toner.scale == :density and place.has_directed(colours, y)
    :bilinear => toner.scale == :light and place.has_bilinear(colours[row], y + row)
  }

  claim print.is_in_strip(out, number, y + row)
}

// Fills `pixels` with whole rows of the picture, starting at `top`, which is where the last call
// ended.
pub fn Developer.develop<E>(
  edit self,
  method: Method,
  top: Size,
  edit pixels: [u8],
  read: fn(Size, edit [Reading]) fails E,
) fails E {
  claim @continues(old self)
  claim every shot: Shot {
    if succeeds and @was_given(shot) {
      Print { shot, method, curve: @curve }.is_in(pixels, top, pixels.size / (3 * shot.frame.width))
    }
  }

  row_size = ppm.row_size(@mosaic.header.frame.width)
  bottom = top + pixels.size / row_size
  for y in top..bottom by batch {
    invariant @continues(old self)
    invariant every shot: Shot {
      if @was_given(shot) {
        Print { shot, method, curve: @curve }.is_in(pixels, top, y - top)
      }
    }

    end = min(y + batch, bottom)
    @prepare(y, end, read)
    @write_batch(method, y, edit pixels[(y - top) * row_size..(end - top) * row_size])
  }
}

fn Developer.write_batch(edit self, method: Method, top: Size, edit pixels: [u8]) {
  claim never allocates
  claim @mosaic == old @mosaic and @curve == old @curve
  claim every shot: Shot {
    if @was_given(shot) {
      Print { shot, method, curve: @curve }.is_in(pixels, top, pixels.size / (3 * shot.frame.width))
    }
  }

  row_size = ppm.row_size(@mosaic.header.frame.width)
  rows = pixels.size / row_size
  var pair: [Rgb; 2] = [[[[0; 64]; 4]; 3]; 2], spare = [u8(0); 3 * strip.span]
  for number in 0..@mosaic.strips {
    invariant @mosaic == old @mosaic and @curve == old @curve
    invariant every shot: Shot {
      if @was_given(shot) {
        every r in 0..rows {
          Print { shot, method, curve: @curve }.is_in_line(
            line_of(pixels, row_size, r),
            top + r,
            strip.width * number,
          )
        }
      }
    }

    for row in 0..rows {
      invariant @mosaic == old @mosaic and @curve == old @curve
      invariant every shot: Shot {
        if @was_given(shot) {
          print = Print { shot, method, curve: @curve }
          (row % 2 == 0 or print.is_in_strip(pair[1], number, top + row)) and every r in 0..rows {
            print.is_in_line(
              line_of(pixels, row_size, r),
              top + r,
              strip.width * if r < row { number + 1 } else { number },
            )
          }
        }
      }

      if row % 2 == 0 { @finish_pair(method, number, top + row, edit pair) }
      spec before = pixels
      write_strip(
        pair[row % 2],
        number,
        edit pixels[row * row_size..(row + 1) * row_size],
        edit spare,
      )
      prove every r in 0..rows {
        r == row or line_of(pixels, row_size, r) == line_of(before, row_size, r)
      }
    }
  }
}

inline fn write_strip(rgb: Rgb, number: Size, edit line: [u8], edit spare: [u8; 3 * strip.span]) {
  claim every print: Print {
    every y: Int {
      if line.size == 3 * print.shot.frame.width
          and print.is_in_strip(rgb, number, y)
          and print.is_in_line(old line, y, strip.width * number) {
        print.is_in_line(line, y, strip.width * (number + 1))
      }
    }
  } by {
    adds_strip(print, y, rgb, number, old line, line)
  }

  edit rest = line[3 * number * strip.width..]

  // What a strip writes beyond its own pixels, the next one overwrites.
  if rest.size >= spare.size {
    strip.write_pixels(rgb, edit rest[..spare.size])
  } else {
    strip.write_pixels(rgb, edit spare)
    rest.copy_from(spare[..rest.size])
  }
}

proof fn adds_strip(print: Print, y: Int, rgb: Rgb, number: Size, before: [u8], line: [u8]) {
  left = 3 * number * strip.width

  require left <= line.size, line.size == before.size == 3 * print.shot.frame.width
  require line[..left] == before[..left], strip.has_pixels(line[left..], rgb, 3 * strip.width)
  require print.is_in_strip(rgb, number, y), print.is_in_line(before, y, strip.width * number)

  claim print.is_in_line(line, y, strip.width * (number + 1))

  prove every at in left..min(left + 3 * strip.width, line.size) {
    line[at] == print.shot.code(print.method, print.curve, at % 3, at / 3, y)
  } by {
    x = at / 3 - number * strip.width
    prove line[at] == byte_at(rgb[at % 3], x % phases, x / phases + 1)
  }
}
