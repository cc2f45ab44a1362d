// Finds the lamp that a shot was taken under, from a grey card in it.
import ./correction { Lamp, Percent }
import ./repaired { RepairedRows }
import ./sensor {
  Calibration, Colour, Frame, Height, Reading, Width, colour_at, full_scale, is_odd, unit_gain,
}
import ./strip { halo }
import ./tone

// How the card should look, on the natural curve.
pub type Grey = u8 where 1 <= it <= 255

// It's at least a tile in size, so it has every colour.
pub data Rectangle { left: u32, top: u32, width: Width, height: Height }

pub fn Rectangle.is_inside(self, frame: Frame) -> Bool {
  @left + @width <= frame.width and @top + @height <= frame.height
}

pub table Problem | message: Str {
  blown           | "the card is blown, so it needs a shorter exposure"
  out_of_range    | "the card gives a lamp that's out of range, which is 10 to 1000 percent"
}

// Some photosites of one colour. `signal` is the sum of how far they read above black.
data Tally { count: Int = 0, signal: Int = 0, is_blown: Bool = false }

// The card's photosites of each colour, after repair.
pub type Survey { calibration: Calibration, tallies: [Tally; 3] = [Tally {}; 3] }

// `read` has to write the readings of the row whose number it's given. It's asked for rows in
// order, but only for those in and near the card.
pub fn survey<E>(
  edit rows: RepairedRows,
  card: Rectangle,
  read: fn(Size, edit [Reading]) fails E,
) -> Survey fails E {
  require card.is_inside(rows.header.frame)

  var found = Survey { calibration: rows.header.calibration }
  rows.start_at(card.top)
  for y in Int(card.top)..card.top + card.height {
    rows.prepare(y + 1, read)
    found.add_row(card, y, rows.row(y))
  }

  found
}

// Takes row `y` with its halos.
fn Survey.add_row(edit self, card: Rectangle, y: Size, readings: [Reading]) {
  for x in Int(card.left)..card.left + card.width {
    reading = readings[halo + x]
    edit tally = @tallies[Int(colour_at(is_odd(x), is_odd(y)))]
    tally.count += 1
    tally.signal += max(reading - @calibration.black, 0)
    tally.is_blown = tally.is_blown or reading >= @calibration.white
  }
}

pub fn Survey.lamp(self, grey: Grey) -> Lamp fails Problem {
  if @tallies.any(tally => tally.is_blown) { fail :blown }
  Lamp {
    red: Percent.of(@percentage(:red, grey)) else fail :out_of_range,
    green: Percent.of(@percentage(:green, grey)) else fail :out_of_range,
    blue: Percent.of(@percentage(:blue, grey)) else fail :out_of_range,
  }
}

// A colour's mean light over the grey's. Nothing clips, and nothing is rounded until the end.
fn Survey.percentage(self, colour: Colour, grey: Grey) -> i128 {
  tally = @tallies[Int(colour)]
  seen = i128(tally.signal) * @calibration.gain(colour) * full_scale
  wanted =
    i128(tally.count) * unit_gain * (@calibration.white - @calibration.black) * tone.light_of(grey)
  (200 * seen + wanted) / (2 * wanted)
}
