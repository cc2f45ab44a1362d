// Cuts a picture into bands of rows, for the cores to share.
import ./mosaic { batch }
import ./sensor { Frame }
import ./strip

pub data Band { top: Size, bottom: Size }

// A band costs about eight rows more than its own, for the halos above and below it.
const fewest_rows = 32

// Below this many pixels, a band isn't worth another core's while.
const fewest_pixels = 1 << 17

// The height of the smallest band that's worth making. It's a whole number of batches.
pub fn least_height(frame: Frame) -> Size {
  claim result >= fewest_rows and result % batch == 0

  // A picture that's narrower than a strip takes as long as one that fills it.
  max(fewest_rows, fewest_pixels / max(frame.width, strip.width)).round_up(batch)
}

// How many of those it takes.
pub fn count(frame: Frame) -> Size { frame.height.ceil_div(least_height(frame)) }

pub fn numbered(frame: Frame, number: Size) -> Band {
  require number < count(frame)

  top = number * least_height(frame)
  Band { top, bottom: min(top + least_height(frame), frame.height) }
}

// The numbered bands have every row once, and each starts on a row of tiles.
pub proof fn numbered_bands_meet(frame: Frame, number: Size) {
  band = numbered(frame, number)

  require number < count(frame)

  claim band.top % 2 == 0 and band.top < band.bottom
  claim band.top == if number == 0 { 0 } else { numbered(frame, number - 1).bottom }
  claim if number == count(frame) - 1 { band.bottom == frame.height }
}

// The bands have every row before `end` once, and each starts on a row of tiles.
pub spec fn cover(bands: [Band], end: Int) -> Bool {
  end == (if bands.size == 0 { 0 } else { bands[bands.size - 1].bottom })
    and every i, band in bands {
      band.top % 2 == 0
        and band.top < band.bottom
        and band.top == if i == 0 { 0 } else { bands[i - 1].bottom }
    }
}

// The bands get smaller, so that there are few of them, and yet the cores finish together.
pub fn tapering(frame: Frame, cores: Size) -> List<Band> {
  require cores > 0
  claim cover(result, frame.height)

  var bands = List<Band>(), top = 0
  while top < frame.height {
    share = (frame.height - top) / (2 * cores - 1)
    bottom = min(top + max(share, least_height(frame)).round_up(batch), frame.height)
    bands.push(Band { top, bottom })
    top = bottom
  }

  bands
}

test "the bands have every row once, and each starts on a row of tiles" (frame: Frame, others: u8) {
  bands = tapering(frame, 1 + Int(others))
  expect bands[0].top == 0 and bands[bands.size - 1].bottom == frame.height
  for i, band in bands {
    expect band.top % 2 == 0 and band.top < band.bottom
    expect i == 0 or band.top == bands[i - 1].bottom
  }
}
