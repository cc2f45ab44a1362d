// The pipeline mirrors only the mosaic about the picture's borders, where the whole-image stages
// each mirror their own input. These lemmas show that it comes to the same: every stage's picture
// is already symmetric about each border. A stage that favoured one side would break them.
import ./model { colour_of, contrast }
import ./sensor { Colour }
import ./shot { Shot, mirrored }

pub type Border = left | right | top | bottom

pub spec data Mirror { shot: Shot, border: Border }

spec fn Mirror.is_upright(self) -> Bool { @border is :left | :right }

spec fn Mirror.x(self, x: Int) -> Int {
  if @border == :left {
    -x
  } else if @border == :right {
    2 * (@shot.frame.width - 1) - x
  } else {
    x
  }
}

spec fn Mirror.y(self, y: Int) -> Int {
  if @border == :top {
    -y
  } else if @border == :bottom {
    2 * (@shot.frame.height - 1) - y
  } else {
    y
  }
}

proof fn mirrored_is_symmetric(at: Int, size: Int) {
  period = 2 * (size - 1)

  require size >= 2

  claim mirrored(-at, size) == mirrored(at, size) == mirrored(period - at, size)
}

pub proof fn Mirror.keeps_light(self, x: Int, y: Int) {
  claim colour_of(@x(x), @y(y)) == colour_of(x, y)
  claim @shot.light(@x(x), @y(y)) == @shot.light(x, y)
  claim @shot.density(@x(x), @y(y)) == @shot.density(x, y)

  // The picture is mirrored both ways.
  mirrored_is_symmetric(x, @shot.frame.width)
  mirrored_is_symmetric(y, @shot.frame.height)
}

pub proof fn Mirror.keeps_site(self, direction: Int, x: Int, y: Int) {
  claim @shot.site(direction, @x(x), @y(y)) == @shot.site(direction, x, y)

  // A mirror at most reverses the line through the photosite.
  prove every i in x - 2..x + 3 { @shot.density(@x(i), @y(y)) == @shot.density(i, y) } by {
    @keeps_light(i, y)
  }

  prove every j in y - 2..y + 3 { @shot.density(@x(x), @y(j)) == @shot.density(x, j) } by {
    @keeps_light(x, j)
  }
}

proof fn Mirror.keeps_spread(self, direction: Int, colour: Colour, x: Int, y: Int) {
  claim @shot.spread(direction, colour, @x(x), @y(y)) == @shot.spread(direction, colour, x, y)

  // It may read any photosite of the square around the pixel.
  @keeps_site(direction, x, y)
  @keeps_site(direction, x - 1, y)
  @keeps_site(direction, x + 1, y)
  @keeps_site(direction, x, y - 1)
  @keeps_site(direction, x, y + 1)
  @keeps_site(direction, x - 1, y - 1)
  @keeps_site(direction, x + 1, y - 1)
  @keeps_site(direction, x - 1, y + 1)
  @keeps_site(direction, x + 1, y + 1)
}

pub proof fn Mirror.keeps_look(self, direction: Int, x: Int, y: Int) {
  claim @shot.tint(direction, @x(x), @y(y)) == @shot.tint(direction, x, y)
  claim @shot.look(direction, @x(x), @y(y)) == @shot.look(direction, x, y)

  // A look is made of the pixel's own density and its two differences.
  @keeps_light(x, y)
  @keeps_spread(direction, :red, x, y)
  @keeps_spread(direction, :blue, x, y)
}

spec fn Mirror.sides(self, sides: model.Sides) -> model.Sides {
  if @is_upright() {
    model.Sides { ..sides, left: sides.right, right: sides.left }
  } else {
    model.Sides { ..sides, up: sides.down, down: sides.up }
  }
}

proof fn Mirror.swaps_sides(self, direction: Int, x: Int, y: Int) {
  claim @shot.sides(direction, @x(x), @y(y)) == @sides(@shot.sides(direction, x, y))

  @keeps_look(direction, x, y)
  @keeps_look(direction, x - 1, y)
  @keeps_look(direction, x + 1, y)
  @keeps_look(direction, x, y - 1)
  @keeps_look(direction, x, y + 1)
}

pub proof fn Mirror.keeps_vote(self, x: Int, y: Int) {
  claim @shot.vote(@x(x), @y(y)) == @shot.vote(x, y)

  @swaps_sides(0, x, y)
  @swaps_sides(1, x, y)
}

proof fn Mirror.keeps_total(self, x: Int, y: Int) {
  claim @shot.column_total(@x(x), @y(y)) == @shot.column_total(x, y)

  // A mirror at most reverses the column.
  @keeps_vote(x, y - 1)
  @keeps_vote(x, y)
  @keeps_vote(x, y + 1)
}

pub proof fn Mirror.keeps_filtered(self, colour: Colour, passes: Int, x: Int, y: Int) {
  decreases (max(passes, 0), 0)
  claim @shot.filtered(colour, passes, @x(x), @y(y)) == @shot.filtered(colour, passes, x, y)

  unfold @shot.filtered(colour, passes, x, y)
  unfold @shot.filtered(colour, passes, @x(x), @y(y))
  if passes <= 0 {
    @keeps_total(x - 1, y)
    @keeps_total(x, y)
    @keeps_total(x + 1, y)
    @keeps_look(0, x, y)
    @keeps_look(1, x, y)
  } else {
    // The order of the three columns doesn't matter to their median.
    @keeps_column(colour, passes - 1, x - 1, y)
    @keeps_column(colour, passes - 1, x, y)
    @keeps_column(colour, passes - 1, x + 1, y)
  }
}

proof fn Mirror.keeps_column(self, colour: Colour, passes: Int, x: Int, y: Int) {
  decreases (max(passes, 0), 1)
  claim @shot.column(colour, passes, @x(x), @y(y)) == @shot.column(colour, passes, x, y)

  // A mirror at most reverses the column, which is then sorted.
  @keeps_filtered(colour, passes, x, y - 1)
  @keeps_filtered(colour, passes, x, y)
  @keeps_filtered(colour, passes, x, y + 1)
}
