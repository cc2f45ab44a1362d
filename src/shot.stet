// The picture that a whole shot has to give, with src/model.stet's steps taken at every position.
// None of this is built, and it knows nothing of strips, buffers or the order of the work.
import ./correction { Correction, uncorrected }
import ./density { density_of }
import ./develop { Method }
import ./model {
  Look, Neighbours, Opposites, Sides, Sorted, Three, Tint, colour_of, contrast, sides_standing_out,
}
import ./sensor { Calibration, Colour, Frame, Light, Reading }
import ./tone { Curve, code_of }

pub spec data Shot {
  frame: Frame,
  calibration: Calibration,
  correction: Correction,
  rows: List<List<Reading>>,
}

pub spec fn Shot.reading(self, x: Int, y: Int) -> Reading {
  opaque
  if 0 <= y < @rows.size and 0 <= x < @rows[y].size { @rows[y][x] } else { 0 }
}

// The next position of the same colour, or the one on the other side if that's outside the picture.
pub spec fn next_of_colour(at: Int, step: Int, size: Int) -> Int {
  if 0 <= at + step < size { at + step } else if 0 <= at - step < size { at - step } else { at }
}

pub spec fn Shot.neighbours(self, x: Int, y: Int) -> Neighbours {
  (left, right) = (next_of_colour(x, -2, @frame.width), next_of_colour(x, 2, @frame.width))
  (up, down) = (next_of_colour(y, -2, @frame.height), next_of_colour(y, 2, @frame.height))
  Neighbours {
    across: Opposites { a: @reading(left, y), b: @reading(right, y) },
    down: Opposites { a: @reading(x, up), b: @reading(x, down) },
    falling: Opposites { a: @reading(left, up), b: @reading(right, down) },
    rising: Opposites { a: @reading(left, down), b: @reading(right, up) },
  }
}

pub spec fn Shot.has(self, x: Int, y: Int) -> Bool {
  0 <= x < @frame.width and 0 <= y < @frame.height
}

// How far a photosite comes out from white, or else from black, with no correction.
pub spec fn Shot.gap(self, is_from_white: Bool, x: Int, y: Int) -> Int? {
  if not @has(x, y) { return none }
  light = model.balanced(@calibration, uncorrected, colour_of(x, y), @reading(x, y))
  if is_from_white { 4095 - light } else { light }
}

// On how many sides the photosite that's `i` across and `j` down from another stands out.
pub spec fn Shot.standing(self, x: Int, y: Int, i: Int, j: Int) -> Int {
  opaque
  is_full = @reading(x, y) >= @calibration.white
  touching = @gap(is_full, x + i, y + j)
  if i == 0 {
    sides_standing_out(touching, @gap(is_full, x - 2, y + j), @gap(is_full, x + 2, y + j))
  } else if j == 0 {
    sides_standing_out(touching, @gap(is_full, x + i, y - 2), @gap(is_full, x + i, y + 2))
  } else {
    sides_standing_out(touching, @gap(is_full, x - i, y + j), @gap(is_full, x + i, y - j))
  }
}

pub spec fn Shot.backing(self, x: Int, y: Int) -> Int {
  claim 0 <= result <= 2

  model.backing([
    @standing(x, y, -1, -1),
    @standing(x, y, 0, -1),
    @standing(x, y, 1, -1),
    @standing(x, y, -1, 0),
    @standing(x, y, 1, 0),
    @standing(x, y, -1, 1),
    @standing(x, y, 0, 1),
    @standing(x, y, 1, 1),
  ])
}

// The reading that's `i` across and `j` down, or on the other side if that's outside the picture.
pub spec fn Shot.near(self, x: Int, y: Int, i: Int, j: Int) -> Reading {
  @reading(next_of_colour(x, i, @frame.width), next_of_colour(y, j, @frame.height))
}

// The same, by how far it's to the side of an upright or a level line, and how far along it.
pub spec fn Shot.beside(self, x: Int, y: Int, is_upright: Bool, side: Int, along: Int) -> Reading {
  if is_upright { @near(x, y, side, along) } else { @near(x, y, along, side) }
}

// Each colour is the same all along one line of the five by five around a photosite, leaving that
// out.
spec fn Shot.is_even(self, x: Int, y: Int, is_upright: Bool, side: Int) -> Bool {
  @beside(x, y, is_upright, side, -2) == @beside(x, y, is_upright, side, 2)
    and @beside(x, y, is_upright, side, -1) == @beside(x, y, is_upright, side, 1)
    and (side == 0 or @beside(x, y, is_upright, side, 0) == @beside(x, y, is_upright, side, 2))
}

spec fn Shot.is_part_of(self, x: Int, y: Int, is_upright: Bool, side: Int) -> Bool {
  @beside(x, y, is_upright, 0, 1) == @beside(x, y, is_upright, side, 1)
    and @beside(x, y, is_upright, 0, 2) == @beside(x, y, is_upright, side, 2)
}

// All five lines are even, and the photosite's own is like the next but one on some side.
pub spec fn Shot.runs_straight(self, x: Int, y: Int, is_upright: Bool) -> Bool {
  opaque
  @is_even(x, y, is_upright, -2)
    and @is_even(x, y, is_upright, -1)
    and @is_even(x, y, is_upright, 0)
    and @is_even(x, y, is_upright, 1)
    and @is_even(x, y, is_upright, 2)
    and (@is_part_of(x, y, is_upright, -2) or @is_part_of(x, y, is_upright, 2))
}

// What a photosite has to read, if all that's around it is one flat colour. Two pixels or more from
// the borders, there may also be an upright or level edge.
pub spec fn Shot.ground(self, x: Int, y: Int) -> Reading? {
  is_inside = @has(x - 2, y - 2) and @has(x + 2, y + 2)
  if @runs_straight(x, y, true) and (is_inside or @runs_straight(x, y, false)) {
    return @near(x, y, 0, 2)
  }

  if is_inside and @runs_straight(x, y, false) { @near(x, y, 2, 0) } else { none }
}

pub spec fn Shot.repaired(self, x: Int, y: Int) -> Int {
  opaque
  is_extreme = not (@calibration.black < @reading(x, y) < @calibration.white)
  if is_extreme and @ground(x, y) is some(reading) { return reading }
  model.repaired(@calibration, @reading(x, y), @neighbours(x, y), @backing(x, y))
}

// Beyond its borders, a picture is reflected about its outermost pixels, as often as it takes.
pub spec fn mirrored(at: Int, size: Int) -> Int {
  opaque

  require size >= 2
  claim 0 <= result < size and (result - at) % 2 == 0
  claim if 0 <= at < size { result == at }

  period = 2 * (size - 1)
  min(at.floor_mod(period), period - at.floor_mod(period))
}

pub spec fn Shot.corrected(self, x: Int, y: Int) -> Light {
  opaque
  reading = @repaired(mirrored(x, @frame.width), mirrored(y, @frame.height))
  i16(model.balanced(@calibration, @correction, colour_of(x, y), reading))
}

pub spec fn Shot.highest_of_three(self, x: Int, y: Int) -> Light {
  max(max(@corrected(x - 1, y), @corrected(x, y)), @corrected(x + 1, y))
}

// A full photosite takes the highest light of the square around it.
pub spec fn Shot.raised(self, x: Int, y: Int) -> Light {
  opaque
  if @repaired(x, y) < @calibration.white { return @corrected(x, y) }
  max(max(@highest_of_three(x, y - 1), @highest_of_three(x, y)), @highest_of_three(x, y + 1))
}

pub spec fn Shot.light(self, x: Int, y: Int) -> Light {
  opaque
  @raised(mirrored(x, @frame.width), mirrored(y, @frame.height))
}

// The mean of the light at the nearest photosites of one colour.
pub spec fn Shot.bilinear(self, plane: Int, x: Int, y: Int) -> Int {
  opaque

  claim 0 <= result <= 4095

  colour: Colour = if plane == 0 { :red } else if plane == 1 { :green } else { :blue }
  if colour_of(x, y) == colour { return @light(x, y) }
  (left, right, up, down) = (@light(x - 1, y), @light(x + 1, y), @light(x, y - 1), @light(x, y + 1))
  if colour == :green { return model.mean_of_four(left, right, up, down) }
  if colour_of(x + 1, y) == colour { return model.mean(left, right) }
  if colour_of(x, y + 1) == colour { return model.mean(up, down) }
  model.mean_of_four(
    @light(x - 1, y - 1),
    @light(x + 1, y - 1),
    @light(x - 1, y + 1),
    @light(x + 1, y + 1),
  )
}

pub spec fn Shot.density(self, x: Int, y: Int) -> Int {
  opaque
  density_of(@light(x, y))
}

// The difference at a red or blue photosite. Direction 0 is horizontal, and 1 is vertical.
pub spec fn Shot.site(self, direction: Int, x: Int, y: Int) -> Int {
  opaque
  if direction == 0 {
    model.difference_along(
      @density(x - 2, y),
      @density(x - 1, y),
      @density(x, y),
      @density(x + 1, y),
      @density(x + 2, y),
    )
  } else {
    model.difference_along(
      @density(x, y - 2),
      @density(x, y - 1),
      @density(x, y),
      @density(x, y + 1),
      @density(x, y + 2),
    )
  }
}

// The mean of the differences at the nearest photosites of one colour.
pub spec fn Shot.spread(self, direction: Int, colour: Colour, x: Int, y: Int) -> Int {
  if colour_of(x, y) == colour { return @site(direction, x, y) }
  if colour_of(x + 1, y) == colour {
    return model.mean(@site(direction, x - 1, y), @site(direction, x + 1, y))
  }

  if colour_of(x, y + 1) == colour {
    return model.mean(@site(direction, x, y - 1), @site(direction, x, y + 1))
  }

  model.mean_of_four(
    @site(direction, x - 1, y - 1),
    @site(direction, x + 1, y - 1),
    @site(direction, x - 1, y + 1),
    @site(direction, x + 1, y + 1),
  )
}

pub spec fn Shot.tint(self, direction: Int, x: Int, y: Int) -> Tint {
  opaque
  Tint { red: @spread(direction, :red, x, y), blue: @spread(direction, :blue, x, y) }
}

pub spec fn Shot.look(self, direction: Int, x: Int, y: Int) -> Look {
  opaque
  model.look(colour_of(x, y), @density(x, y), @tint(direction, x, y))
}

pub spec fn Shot.sides(self, direction: Int, x: Int, y: Int) -> Sides {
  own = @look(direction, x, y)
  Sides {
    left: contrast(@look(direction, x - 1, y), own),
    right: contrast(own, @look(direction, x + 1, y)),
    up: contrast(@look(direction, x, y - 1), own),
    down: contrast(own, @look(direction, x, y + 1)),
  }
}

pub spec fn Shot.vote(self, x: Int, y: Int) -> Int {
  opaque
  model.vote(@sides(0, x, y), @sides(1, x, y))
}

pub spec fn Shot.column_total(self, x: Int, y: Int) -> Int {
  @vote(x, y - 1) + @vote(x, y) + @vote(x, y + 1)
}

pub spec fn Shot.chosen(self, x: Int, y: Int) -> Tint {
  opaque
  total = @column_total(x - 1, y) + @column_total(x, y) + @column_total(x + 1, y)
  model.winner(total, @tint(0, x, y), @tint(1, x, y))
}

// Red's or blue's chosen difference, after some passes of the median filter.
pub spec fn Shot.filtered(self, colour: Colour, passes: Int, x: Int, y: Int) -> Int {
  opaque

  decreases (max(passes, 0), 0)

  if passes <= 0 {
    return if colour == :red { @chosen(x, y).red } else { @chosen(x, y).blue }
  }

  model.median(
    @column(colour, passes - 1, x - 1, y),
    @column(colour, passes - 1, x, y),
    @column(colour, passes - 1, x + 1, y),
  )
}

pub spec fn Shot.column(self, colour: Colour, passes: Int, x: Int, y: Int) -> Sorted {
  decreases (max(passes, 0), 1)

  model.sorted(
    @filtered(colour, passes, x, y - 1),
    @filtered(colour, passes, x, y),
    @filtered(colour, passes, x, y + 1),
  )
}

// A photosite's density, between those that touch it in its row.
pub spec fn Shot.three(self, x: Int, y: Int) -> Three {
  Three { a: @density(x - 1, y), b: @density(x, y), c: @density(x + 1, y) }
}

// Red's or blue's last difference, once any pit among its own photosites is brightened.
pub spec fn Shot.brightened(self, colour: Colour, x: Int, y: Int) -> Int {
  opaque
  if colour_of(x, y) != colour { return @filtered(colour, 3, x, y) }
  floor = min(
    min(@three(x, y - 1).least(), @three(x, y + 1).least()),
    min(@density(x - 1, y), @density(x + 1, y)),
  )
  model.pit_difference(@filtered(colour, 3, x, y), @density(x, y), floor)
}

// A density before rims are lifted. Plane 0 is red, 1 is green and 2 is blue.
pub spec fn Shot.composed(self, plane: Int, x: Int, y: Int) -> Int {
  opaque

  claim 0 <= result <= 4095

  tint = Tint { red: @brightened(:red, x, y), blue: @brightened(:blue, x, y) }
  model.composed(plane, colour_of(x, y), @density(x, y), tint)
}

// Here and below, a tile of the mosaic is known by its top left photosite.
spec fn Shot.end_in_tile(self, is_high: Bool, plane: Int, x: Int, y: Int) -> Int {
  if plane == 0 { return @density(x, y + 1) }
  if plane == 1 {
    model.end(is_high, @density(x, y), @density(x + 1, y + 1))
  } else {
    @density(x + 1, y)
  }
}

pub spec fn Shot.end_in_column(self, is_high: Bool, plane: Int, x: Int, y: Int) -> Int {
  opaque

  claim result <= 4095

  model.end_of_five(
    is_high,
    @end_in_tile(is_high, plane, x, y - 4),
    @end_in_tile(is_high, plane, x, y - 2),
    @end_in_tile(is_high, plane, x, y),
    @end_in_tile(is_high, plane, x, y + 2),
    @end_in_tile(is_high, plane, x, y + 4),
  )
}

// The highest or the lowest density of one colour, within two tiles of one.
pub spec fn Shot.end(self, is_high: Bool, plane: Int, x: Int, y: Int) -> Int {
  opaque

  claim result <= 4095

  model.end_of_five(
    is_high,
    @end_in_column(is_high, plane, x - 4, y),
    @end_in_column(is_high, plane, x - 2, y),
    @end_in_column(is_high, plane, x, y),
    @end_in_column(is_high, plane, x + 2, y),
    @end_in_column(is_high, plane, x + 4, y),
  )
}

pub spec fn Shot.ends(self, is_high: Bool, x: Int, y: Int) -> Three {
  Three { a: @end(is_high, 0, x, y), b: @end(is_high, 1, x, y), c: @end(is_high, 2, x, y) }
}

spec fn Shot.line_depth(self, x: Int, y: Int) -> Int {
  model.line_depth(@three(x, y - 1), @three(x, y), @three(x, y + 1))
}

// The deeper of the lines through a photosite and through the one below it.
pub spec fn Shot.line_in_column(self, x: Int, y: Int) -> Int {
  opaque
  max(@line_depth(x, y), @line_depth(x, y + 1))
}

pub spec fn Shot.line_in_tile(self, x: Int, y: Int) -> Int {
  max(@line_in_column(x, y), @line_in_column(x + 1, y))
}

// The deepest line through a tile, or through one on either side of it.
pub spec fn Shot.line_in_row(self, x: Int, y: Int) -> Int {
  opaque
  max(max(@line_in_tile(x - 2, y), @line_in_tile(x, y)), @line_in_tile(x + 2, y))
}

// A density of the directed method's picture.
pub spec fn Shot.directed(self, plane: Int, x: Int, y: Int) -> Int {
  opaque

  claim 0 <= result <= 4095

  (left, top) = (x - x.floor_mod(2), y - y.floor_mod(2))
  model.lifted(
    plane,
    Three { a: @composed(0, x, y), b: @composed(1, x, y), c: @composed(2, x, y) },
    @ends(false, left, top),
    @ends(true, left, top),
    max(max(@line_in_row(left, top - 2), @line_in_row(left, top)), @line_in_row(left, top + 2)),
  )
}

// A byte of the finished picture.
pub spec fn Shot.code(self, method: Method, curve: Curve, plane: Int, x: Int, y: Int) -> u8 {
  opaque
  match method {
    :homogeneity => code_of(curve, :density, i16(@directed(plane, x, y)))
    :bilinear => code_of(curve, :light, i16(@bilinear(plane, x, y)))
  }
}
