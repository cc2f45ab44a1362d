// Judges which direction of interpolation suits each pixel. The wrong direction makes zips and
// false colour, so the right one is where more of a pixel's neighbours look like it.
import ./density { Density }
import ./difference { Difference }
import ./rolling { Offset, Window }

// How many more neighbours look like a pixel in the horizontal picture than in the vertical one.
pub type Vote = i16 where -4 <= it <= 4

// Three rows of the picture that one direction gives.
pub data View { red: Window<Density>, green: Window<Density>, blue: Window<Density> }
  where red.width == green.width, blue.width == green.width

// How unlike two pixels are. The colour space is made of densities, with a brightness, R + 2G + B,
// and two axes of colour, R - G and B - G.
data Contrast { brightness: u16, colour: u16 }

type Side = left | right | up | down

inline fn step(plane: Window<Density>, x: Size, side: Side) -> Difference {
  require x < plane.width

  neighbour = match side {
    :left => plane.here(x, -1)
    :right => plane.here(x, 1)
    :up => plane.above(x)
    :down => plane.below(x)
  }

  neighbour - plane.here(x)
}

inline fn View.contrast(self, x: Size, side: Side) -> Contrast {
  require x < @green.width

  (red, green, blue) = (step(@red, x, side), step(@green, x, side), step(@blue, x, side))
  Contrast {
    brightness: (red + 2 * green + blue).abs(),
    colour: (red - green).abs() + (blue - green).abs(),
  }
}

inline fn View.like_neighbours(self, x: Size, limit: Contrast) -> i16 {
  require x < @green.width

  @contrast(x, :left).count_within(limit)
    + @contrast(x, :right).count_within(limit)
    + @contrast(x, :up).count_within(limit)
    + @contrast(x, :down).count_within(limit)
}

inline fn Contrast.count_within(self, limit: Contrast) -> i16 {
  i16((@brightness <= limit.brightness) & (@colour <= limit.colour))
}

pub simd fn vote_row(horizontal: View, vertical: View, edit out: [Vote]) {
  require horizontal.green.width == out.size, vertical.green.width == out.size

  for x in 0..out.size {
    // The limit for looking alike is the contrast that the calmer picture has along its own
    // direction.
    (left, right) = (horizontal.contrast(x, :left), horizontal.contrast(x, :right))
    (up, down) = (vertical.contrast(x, :up), vertical.contrast(x, :down))
    limit = Contrast {
      brightness: min(max(left.brightness, right.brightness), max(up.brightness, down.brightness)),
      colour: min(max(left.colour, right.colour), max(up.colour, down.colour)),
    }

    out[x] = horizontal.like_neighbours(x, limit) - vertical.like_neighbours(x, limit)
  }
}

// Takes each pixel from the direction that wins the vote of its 3 by 3 square, or the mean for a
// tie.
pub simd fn choose_row(
  votes: Window<Vote>,
  horizontal: [Difference],
  vertical: [Difference],
  edit out: [Difference],
) {
  require votes.width == out.size, horizontal.size == out.size, vertical.size == out.size

  for x in 0..out.size {
    total = column_total(votes, x, -1) + column_total(votes, x, 0) + column_total(votes, x, 1)
    (across, down) = (horizontal[x], vertical[x])
    out[x] = if total > 0 { across } else if total < 0 { down } else { (across + down) >> 1 }
  }
}

inline fn column_total(votes: Window<Vote>, x: Size, offset: Offset) -> i16 {
  require x < votes.width

  votes.above(x, offset) + votes.here(x, offset) + votes.below(x, offset)
}
