// Finds the lamp that a shot was taken under, from a grey card in it.
import ./correction { Lamp, Percent }
import ./model { colour_of }
import ./rectangle { Rectangle }
import ./repaired { RepairedRows }
import ./sensor { Calibration, Colour, Reading, colour_at, full_scale, is_odd, unit_gain }
import ./shot { Shot }
import ./strip { halo }
import ./tone

// How the card should look, on the natural curve.
pub type Grey = u8 where 1 <= it <= 255

// It's at least a tile in size, so it has every colour.
pub type CardArea = Rectangle where it.width >= 2 and it.height >= 2

pub table Problem | message: Str {
  blown           | "the card is blown, so it needs a shorter exposure"
  out_of_range    | "the card gives a lamp that's out of range, which is 10 to 1000 percent"
}

// The largest card has more of it than a Size can hold.
type Signal = Int where it >= 0

// Some photosites of one colour. `signal` is the sum of how far they read above black.
data Tally { count: Size = 0, signal: Signal = 0, is_blown: Bool = false }

// What a tally has to hold, in arithmetic that can't wrap.
spec data Totals { count: Int, signal: Int, is_blown: Bool }

spec fn Tally.totals(self) -> Totals {
  Totals { count: @count, signal: @signal, is_blown: @is_blown }
}

// The card's repaired photosites of one colour, in the rows above `y` and to the left of `x` in
// that row.
spec fn totals_before(shot: Shot, card: CardArea, colour: Colour, x: Int, y: Int) -> Totals {
  decreases (max(y - card.top, 0), max(x - card.left, 0))

  if x <= card.left {
    if y <= card.top { return Totals { count: 0, signal: 0, is_blown: false } }
    return totals_before(shot, card, colour, card.left + card.width, y - 1)
  }

  earlier = totals_before(shot, card, colour, x - 1, y)
  if colour_of(x - 1, y) != colour { return earlier }
  reading = shot.repaired(x - 1, y)
  Totals {
    count: earlier.count + 1,
    signal: earlier.signal + max(reading - shot.calibration.black, 0),
    is_blown: earlier.is_blown or reading >= shot.calibration.white,
  }
}

// The card's photosites of each colour, after repair.
pub type Survey { calibration: Calibration, tallies: [Tally; 3] = [Tally {}; 3] }

spec fn Survey.has_reached(self, shot: Shot, card: CardArea, x: Int, y: Int) -> Bool {
  @calibration == shot.calibration and every colour: Colour {
    @tallies[Int(colour)].totals() == totals_before(shot, card, colour, x, y)
  }
}

// `read` has to write the readings of the row whose number it's given. It's asked for rows in
// order, but only for those in and near the card.
pub fn survey<E>(
  edit rows: RepairedRows,
  card: CardArea,
  read: fn(Size, edit [Reading]) fails E,
) -> Survey fails E {
  require card.is_inside(rows.header.frame)
  claim every shot: Shot {
    if succeeds and rows.were_given(shot) {
      result.has_reached(shot, card, card.left, card.top + card.height)
    }
  }

  var found = Survey { calibration: rows.header.calibration }
  rows.start_at(card.top)
  for y in card.top..card.top + card.height {
    // The rows above this one have been tallied.
    invariant every shot: Shot {
      if rows.were_given(shot) { found.has_reached(shot, card, card.left, y) }
    }

    rows.prepare(y + 1, read)
    found.add_row(card, y, rows.row(y))
  }

  found
}

spec fn Survey.is_at_row(self, shot: Shot, card: CardArea, y: Int, readings: [Reading]) -> Bool {
  card.is_inside(shot.frame)
    and y >= card.top
    and repaired.has_row(readings, shot, y)
    and @has_reached(shot, card, card.left, y)
}

// Takes row `y` with its halos.
fn Survey.add_row(edit self, card: CardArea, y: Size, readings: [Reading]) {
  claim every shot: Shot {
    if (old self).is_at_row(shot, card, y, readings) { @has_reached(shot, card, card.left, y + 1) }
  }

  for x in card.left..card.left + card.width {
    invariant every shot: Shot {
      if (old self).is_at_row(shot, card, y, readings) { @has_reached(shot, card, x, y) }
    }

    reading = readings[halo + x]
    edit tally = @tallies[Int(colour_at(is_odd(x), is_odd(y)))]
    tally.count += 1
    tally.signal += max(reading - @calibration.black, 0)
    tally.is_blown = tally.is_blown or reading >= @calibration.white
  }
}

// A colour's mean light over the grey's is `seen / wanted`.
spec fn Survey.seen(self, colour: Colour) -> Int {
  @tallies[Int(colour)].signal * @calibration.gain(colour) * 4095
}

spec fn Survey.wanted(self, colour: Colour, grey: Grey) -> Int {
  @tallies[Int(colour)].count * 256 * (@calibration.white - @calibration.black)
    * tone.light_of(grey)
}

// That's the nearest percentage, or the higher of two that are as near.
spec fn Survey.rounds_to(self, colour: Colour, grey: Grey, percent: Int) -> Bool {
  (2 * percent - 1) * @wanted(colour, grey)
    <= 200 * @seen(colour)
    < (2 * percent + 1) * @wanted(colour, grey)
}

// It's at least 9.5 percent, and under 1000.5.
spec fn Survey.is_in_range(self, colour: Colour, grey: Grey) -> Bool {
  opaque
  19 * @wanted(colour, grey) <= 200 * @seen(colour) < 2001 * @wanted(colour, grey)
}

pub fn Survey.lamp(self, grey: Grey) -> Lamp fails Problem {
  claim if @tallies.any(tally => tally.is_blown) {
    fails Problem.blown
  } else if @is_in_range(:red, grey) and @is_in_range(:green, grey) and @is_in_range(:blue, grey) {
    succeeds
  } else {
    fails Problem.out_of_range
  }

  claim if succeeds {
    every colour: Colour { @rounds_to(colour, grey, result.strength(colour)) }
  }

  if @tallies.any(tally => tally.is_blown) { fail :blown }
  Lamp {
    red: Percent.of(@percentage(:red, grey)) else fail :out_of_range,
    green: Percent.of(@percentage(:green, grey)) else fail :out_of_range,
    blue: Percent.of(@percentage(:blue, grey)) else fail :out_of_range,
  }
}

// A colour's mean light over the grey's. Nothing clips, and nothing is rounded until the end.
fn Survey.percentage(self, colour: Colour, grey: Grey) -> i128 {
  claim @rounds_to(colour, grey, result)
  claim (10 <= result <= 1000) == @is_in_range(colour, grey)

  tally = @tallies[Int(colour)]
  seen = i128(tally.signal) * @calibration.gain(colour) * full_scale
  wanted =
    i128(tally.count) * unit_gain * (@calibration.white - @calibration.black) * tone.light_of(grey)
  (200 * seen + wanted) / (2 * wanted)
}
