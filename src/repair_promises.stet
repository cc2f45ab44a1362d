// What a collector can count on from repair: which stuck photosites vanish, and which detail
// survives. These are about src/shot.stet's readings, which `repair.repair_row` is proved to give.
import ./correction { Correction, uncorrected }
import ./lone { ground_is_among_neighbours }
import ./model { colour_of }
import ./promises { Pixel }
import ./sensor { Reading }
import ./shot { Shot }

// Repair never takes real detail for a stuck photosite, unless it's as dark or as bright as can be
// and all but alone. Nor does it invent a reading that's beyond all of its neighbours'.
pub proof fn detail_survives(shot: Shot, x: Int, y: Int) {
  (own, around, mended) = (shot.reading(x, y), shot.neighbours(x, y), shot.repaired(x, y))

  claim if shot.calibration.black < own < shot.calibration.white { mended == own }
  claim if around.count_near(own, 16) >= 2 and shot.ground(x, y) is none { mended == own }
  claim mended == own or around.lowest() <= mended <= around.highest()
}

// `other` is a neighbour of the same colour, and the opposite one is outside the picture. So it
// stands in for another, and counts twice.
spec fn counts_twice(shot: Shot, x: Int, y: Int, other: (Int, Int)) -> Bool {
  (i, j) = (other.0 - x, other.1 - y)
  (i == -2 or i == 0 or i == 2) and (j == -2 or j == 0 or j == 2) and not shot.has(x - i, y - j)
}

// A stuck photosite that stands out from a flat patch gets the patch's reading. That's so even if
// one other photosite near it is stuck the same way, unless a border makes that one count twice.
pub proof fn stuck_photosites_vanish(
  shot: Shot,
  x: Int,
  y: Int,
  patch: [Reading; 3],
  other: (Int, Int),
) {
  (stuck, healthy) = (shot.reading(x, y), patch[Int(colour_of(x, y))])

  require shot.has(x, y), shot.frame.width >= 4, shot.frame.height >= 4
  require stuck <= shot.calibration.black or stuck >= shot.calibration.white,
    (stuck - healthy).abs() > 32
  require every i in x - 2..x + 3 {
    every j in y - 2..y + 3 {
      not shot.has(i, j)
        or (i == x and j == y)
        or shot.reading(i, j) == patch[Int(colour_of(i, j))]
        or ((i, j) == other and shot.reading(i, j) == stuck and not counts_twice(shot, x, y, other))
    }
  }

  claim shot.repaired(x, y) == healthy

  // The other one is a like neighbour or else some backing, but it can't be both.
  around = shot.neighbours(x, y)
  prove around.count_near(stuck, 0) <= 1
    and around.count_near(stuck, 0) + around.count_near(healthy, 0) == 8
  prove around.count_near(stuck, 0) + shot.backing(x, y) <= 1
}

// However near a lone stuck photosite reads to a flat patch, it leaves no trace. Repair only looks
// two pixels away, and every photosite that's so near comes out with the patch's reading.
pub proof fn lone_photosites_vanish_from_patches(
  shot: Shot,
  stuck: (Int, Int),
  patch: [Reading; 3],
  x: Int,
  y: Int,
) {
  reading = shot.reading(stuck.0, stuck.1)

  require shot.has(x, y), shot.frame.width >= 4, shot.frame.height >= 4
  require reading <= shot.calibration.black or reading >= shot.calibration.white
  require every i in x - 2..x + 3 {
    every j in y - 2..y + 3 {
      not shot.has(i, j) or (i, j) == stuck or shot.reading(i, j) == patch[Int(colour_of(i, j))]
    }
  }

  claim shot.repaired(x, y) == patch[Int(colour_of(x, y))]
}

// Two flat colours. The second starts at column `at`, or else at that row.
pub spec data Edge { patches: [[Reading; 3]; 2], is_upright: Bool, at: Int }

spec fn Edge.reading(self, x: Int, y: Int) -> Reading {
  @patches[Int((if @is_upright { x } else { y }) >= @at)][Int(colour_of(x, y))]
}

// Nor does it beside such an edge, if it's two pixels or more from the borders.
pub proof fn lone_photosites_vanish_from_edges(
  shot: Shot,
  stuck: (Int, Int),
  edge: Edge,
  x: Int,
  y: Int,
) {
  reading = shot.reading(stuck.0, stuck.1)

  require shot.has(x, y), shot.has(stuck.0 - 2, stuck.1 - 2), shot.has(stuck.0 + 2, stuck.1 + 2)
  require reading <= shot.calibration.black or reading >= shot.calibration.white
  require every i in x - 2..x + 3 {
    every j in y - 2..y + 3 {
      not shot.has(i, j) or (i, j) == stuck or shot.reading(i, j) == edge.reading(i, j)
    }
  }

  claim shot.repaired(x, y) == edge.reading(x, y)

  if (x, y) == stuck {
    prove shot.runs_straight(x, y, edge.is_upright)
  } else {
    // Enough of its neighbours are healthy, and on its own side.
    prove shot.neighbours(x, y).count_near(edge.reading(x, y), 0) >= 2
    ground_is_among_neighbours(shot, x, y)
  }
}

// No option changes what repair decides.
pub proof fn corrections_are_ignored(shot: Shot, correction: Correction, x: Int, y: Int) {
  claim Shot { ..shot, correction }.repaired(x, y) == shot.repaired(x, y)
}

// Some photosites that are all full, or all dark, with this reading.
pub spec data Mark { pixel: Pixel, reading: Reading }

// A position is in the mark, or else it's ground, which may be anything that doesn't come out as
// white as the mark, or as black, with no correction.
spec fn Mark.is_drawn(self, x: Int, y: Int, is_covered: Bool) -> Bool {
  shot = @pixel.shot
  colour = colour_of(x, y)
  (@reading >= shot.calibration.white or @reading <= shot.calibration.black)
    and 0 <= x < shot.frame.width
    and 0 <= y < shot.frame.height
    and if is_covered {
      shot.reading(x, y) == @reading
    } else {
      model.balanced(shot.calibration, uncorrected, colour, shot.reading(x, y))
        != model.balanced(shot.calibration, uncorrected, colour, @reading)
    }
}

// Repair spares a line that's one pixel thick, in any direction. From this pixel, it goes on to a
// row above and one below, `before` and `after` to the side. A shallow line has columns for rows.
pub proof fn thin_lines_survive(mark: Mark, is_steep: Bool, before: Int, after: Int) {
  (shot, x, y) = (mark.pixel.shot, mark.pixel.x, mark.pixel.y)

  require -1 <= before <= 1, -1 <= after <= 1, before * after <= 0
  require every along in -1..2 {
    every side in -2..3 {
      is_covered = side == if along < 0 { before } else if along > 0 { after } else { 0 }
      if is_steep {
        mark.is_drawn(x + side, y + along, is_covered)
      } else {
        mark.is_drawn(x + along, y + side, is_covered)
      }
    }
  }

  claim shot.repaired(x, y) == mark.reading

  // The line's pixels on both sides of this one stand out.
  if is_steep {
    mark.stands_out(before, -1)
    mark.stands_out(after, 1)
  } else {
    mark.stands_out(-1, before)
    mark.stands_out(1, after)
  }

  prove shot.backing(x, y) == 2
}

// It spares every pixel of a rectangle that's at least two by two. `right` and `bottom` are its
// last column and row.
pub proof fn glints_survive(mark: Mark, left: Int, top: Int, right: Int, bottom: Int) {
  (shot, x, y) = (mark.pixel.shot, mark.pixel.x, mark.pixel.y)

  require left <= x <= right, left < right, top <= y <= bottom, top < bottom
  require every i in x - 2..x + 3 {
    every j in y - 2..y + 3 {
      mark.is_drawn(i, j, left <= i <= right and top <= j <= bottom)
    }
  }

  claim shot.repaired(x, y) == mark.reading

  // Each way, the rectangle either reaches a neighbour of this colour, or is thin enough to stand
  // out.
  (is_wide, is_tall) = (left <= x - 2 or x + 2 <= right, top <= y - 2 or y + 2 <= bottom)
  if not is_tall {
    mark.stands_out(if x < right { 1 } else { -1 }, 0)
  }

  if not is_wide {
    mark.stands_out(0, if y < bottom { 1 } else { -1 })
  }

  prove shot.backing(x, y) >= Int(not is_wide) + Int(not is_tall)
  prove shot.neighbours(x, y).count_near(mark.reading, 0) >= Int(is_wide) + Int(is_tall)
}

proof fn Mark.stands_out(self, i: Int, j: Int) {
  (x, y) = (@pixel.x, @pixel.y)

  require @is_drawn(x, y, true), @is_drawn(x + i, y + j, true)
  require if i == 0 {
    @is_drawn(x - 2, y + j, false) and @is_drawn(x + 2, y + j, false)
  } else if j == 0 {
    @is_drawn(x + i, y - 2, false) and @is_drawn(x + i, y + 2, false)
  } else {
    @is_drawn(x - i, y + j, false) and @is_drawn(x + i, y - j, false)
  }

  claim @pixel.shot.standing(x, y, i, j) == 2
}
