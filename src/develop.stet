// The pipeline, which reads a sensor's rows as it needs them, and finishes a batch of rows at a
// time.
import ./bilinear
import ./directed { Demosaic, Scratch, warm_up }
import ./mosaic { Mosaic, batch }
import ./ppm
import ./raw
import ./sensor { Reading }
import ./strip { Rgb, halo }
import ./tone { Curve, Toner }

pub type Method = homogeneity | bilinear

// `has_wide_vectors` chooses fitted arithmetic over tables. The picture is the same either way.
pub data Recipe { method: Method, curve: Curve, has_wide_vectors: Bool }

// `demosaics` has one for each strip. It's empty until the directed method is first asked for.
pub type Developer {
  pub readonly mosaic: Mosaic,
  curve: Curve,
  has_wide_vectors: Bool,
  demosaics: List<Demosaic>,
  scratch: Box<Scratch>,
  top: Size = 0,
}

// `methods` has those that will be asked for.
pub fn Developer.new(
  header: raw.Header,
  methods: [Method],
  curve: Curve,
  has_wide_vectors: Bool,
) -> Developer {
  lights = Mosaic(header)
  count = if methods.has(:homogeneity) { lights.strips } else { 0 }
  Developer {
    mosaic: lights,
    curve,
    has_wide_vectors,
    demosaics: List.filled(count, Demosaic()),
    scratch: Box.of(Scratch()),
  }
}

// Starts again at row `top`. The rows from there on are just as if it had begun at the first.
pub fn Developer.start_at(edit self, top: Size) {
  require top % 2 == 0

  @top = top
  @mosaic.start_at(top)
  for edit demosaic in @demosaics { demosaic.restart() }
}

// Gets ready for the batch of rows from `y` to `end`. `read` has to write the readings of the row
// whose number it's given, and is asked for rows in order.
pub fn Developer.prepare<E>(edit self, y: Size, end: Size, read: fn(Size, edit [Reading]) fails E)
    fails E {
  require y % 2 == 0, y < end <= y + batch

  if y == @top {
    for first in 0..warm_up by batch / 2 {
      last = min(first + batch / 2, warm_up)
      @mosaic.prepare(@top + 2 * (last - warm_up), read)
      for number in 0..@demosaics.size {
        for step in first..last { @advance(number, step) }
      }
    }
  }

  @mosaic.prepare(end.round_up(2), read)
}

fn Developer.advance(edit self, number: Size, step: Size) {
  y = @top - halo + 2 * step
  @demosaics[number].advance(
    step,
    @mosaic.row(number, y),
    @mosaic.row(number, y + 1),
    @has_wide_vectors,
    edit @scratch,
  )
}

// Finishes rows `y` and `y + 1` of one strip. Each pair of a batch has to be asked for, in order.
pub fn Developer.finish_pair(edit self, method: Method, number: Size, y: Size, edit out: [Rgb; 2]) {
  match method {
    :homogeneity => @advance(number, warm_up + (y - @top) / 2)
    :bilinear => bilinear.interpolate(@mosaic, number, y, edit @scratch.colours)
  }

  scale: tone.Scale = if method == :bilinear { :light } else { :density }
  toner = Toner { curve: @curve, scale, has_wide_vectors: @has_wide_vectors }
  for row in 0..2 { toner.encode(@scratch.colours[row], edit out[row]) }
}

// Fills `pixels` with whole rows of the picture, starting at `top`, which is where the last call
// ended.
pub fn Developer.develop<E>(
  edit self,
  method: Method,
  top: Size,
  edit pixels: [u8],
  read: fn(Size, edit [Reading]) fails E,
) fails E {
  row_size = ppm.row_size(@mosaic.header.frame.width)
  bottom = top + pixels.size / row_size
  for y in top..bottom by batch {
    end = min(y + batch, bottom)
    @prepare(y, end, read)
    @write_batch(method, y, edit pixels[(y - top) * row_size..(end - top) * row_size])
  }
}

fn Developer.write_batch(edit self, method: Method, top: Size, edit pixels: [u8]) {
  row_size = ppm.row_size(@mosaic.header.frame.width)
  rows = pixels.size / row_size
  var pair: [Rgb; 2] = [[[[0; 64]; 4]; 3]; 2], spare = [u8(0); 3 * strip.span]
  for number in 0..@mosaic.strips {
    left = 3 * number * strip.width
    for row in 0..rows {
      if row % 2 == 0 { @finish_pair(method, number, top + row, edit pair) }
      edit rest = pixels[row * row_size + left..(row + 1) * row_size]

      // What a strip writes beyond its own pixels, the next one overwrites.
      if rest.size >= spare.size {
        strip.write_pixels(pair[row % 2], edit rest[..spare.size])
      } else {
        strip.write_pixels(pair[row % 2], edit spare)
        rest.copy_from(spare[..rest.size])
      }
    }
  }
}
