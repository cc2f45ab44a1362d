// What a collector can count on in flat patches and highlights. These are about src/shot.stet's
// picture, which `Developer.develop` is proved to give. A patch may be at a border, and anything
// may surround it.
import ./balance
import ./correction { uncorrected }
import ./density { density_of }
import ./develop { Method }
import ./model { colour_of }
import ./repair_promises { detail_survives }
import ./sensor { Colour, Level, Light, Reading }
import ./shot { Shot, mirrored }
import ./tone { Curve, code_of, curves_climb }

// One pixel of a shot.
pub spec data Pixel { shot: Shot, x: Int, y: Int }

spec fn Pixel.is_inside(self) -> Bool {
  0 <= @x < @shot.frame.width and 0 <= @y < @shot.frame.height
}

// A position is no more than `reach` away, both across and down.
spec fn Pixel.reaches(self, x: Int, y: Int, reach: Int) -> Bool {
  @x - reach <= x <= @x + reach and @y - reach <= y <= @y + reach
}

// The photosites that have to be flat, or blown, for this pixel to be.
spec fn Pixel.is_near(self, x: Int, y: Int) -> Bool {
  @reaches(x, y, 10) and 0 <= x < @shot.frame.width and 0 <= y < @shot.frame.height
}

spec fn Pixel.code(self, method: Method, curve: Curve, colour: Colour) -> u8 {
  @shot.code(method, curve, Int(colour), @x, @y)
}

// The code that an amount of light gets, if demosaicing leaves it alone.
spec fn plain_code(method: Method, curve: Curve, light: Light) -> u8 {
  match method {
    :homogeneity => code_of(curve, :density, density_of(light))
    :bilinear => code_of(curve, :light, light)
  }
}

spec fn Pixel.balanced(self, colour: Colour, reading: Int) -> Light {
  i16(model.balanced(@shot.calibration, @shot.correction, colour, reading))
}

spec fn Pixel.dims(self, colour: Colour) -> Bool {
  model.dims(@shot.calibration, @shot.correction, colour)
}

spec fn Pixel.highest_light(self, patch: [Reading; 3]) -> Light {
  max(max(@balanced(:red, patch[0]), @balanced(:green, patch[1])), @balanced(:blue, patch[2]))
}

// The light of one colour in a flat patch, where each photosite touches the other two colours.
spec fn Pixel.patch_light(self, patch: [Reading; 3], colour: Colour) -> Light {
  reading = patch[Int(colour)]
  if reading >= @shot.calibration.white {
    @highest_light(patch)
  } else {
    @balanced(colour, reading)
  }
}

spec fn Pixel.is_in_patch(self, patch: [Reading; 3]) -> Bool {
  @is_inside() and every x in @x - 10..@x + 11 {
    every y in @y - 10..@y + 11 {
      if @is_near(x, y) { @shot.reading(x, y) == patch[Int(colour_of(x, y))] }
    }
  }
}

// Inside a flat patch, each pixel's red, green and blue depend only on the patch's.
pub proof fn flat_patches_stay_flat(
  pixel: Pixel,
  patch: [Reading; 3],
  method: Method,
  curve: Curve,
  colour: Colour,
) {
  require pixel.is_in_patch(patch)
  claim pixel.code(method, curve, colour)
    == plain_code(method, curve, pixel.patch_light(patch, colour))

  // Even at the rim, a photosite has a neighbour in the patch both across and down.
  prove every x in pixel.x - 9..pixel.x + 10 {
    every y in pixel.y - 9..pixel.y + 10 {
      pixel.shot.repaired(mirrored(x, pixel.shot.frame.width), mirrored(y, pixel.shot.frame.height))
        == patch[Int(colour_of(x, y))]
    }
  } by {
    (i, j) = (mirrored(x, pixel.shot.frame.width), mirrored(y, pixel.shot.frame.height))
    mirrors_stay_near(pixel, x, y, 9)
    prove pixel.shot.neighbours(i, j).count_near(pixel.shot.reading(i, j), 16) >= 2
  }

  lights = [
    pixel.patch_light(patch, :red),
    pixel.patch_light(patch, :green),
    pixel.patch_light(patch, :blue),
  ]
  prove every x in pixel.x - 8..pixel.x + 9 {
    every y in pixel.y - 8..pixel.y + 9 { pixel.shot.light(x, y) == lights[Int(colour_of(x, y))] }
  } by {
    (i, j) = (mirrored(x, pixel.shot.frame.width), mirrored(y, pixel.shot.frame.height))
    mirrors_stay_near(pixel, x, y, 8)
    flat_square_is_raised(pixel, patch, i, j)
  }

  flat_light_stays_flat(pixel, lights, method, curve, colour)
}

proof fn flat_square_is_raised(pixel: Pixel, patch: [Reading; 3], x: Int, y: Int) {
  shot = pixel.shot

  require shot.has(x, y)
  require every i in x - 1..x + 2 {
    every j in y - 1..y + 2 {
      shot.repaired(mirrored(i, shot.frame.width), mirrored(j, shot.frame.height))
        == patch[Int(colour_of(i, j))]
    }
  }

  claim shot.raised(x, y) == pixel.patch_light(patch, colour_of(x, y))

  prove every i in x - 1..x + 2 {
    every j in y - 1..y + 2 {
      shot.corrected(i, j) == pixel.balanced(colour_of(i, j), patch[Int(colour_of(i, j))])
    }
  }

  prove shot.repaired(x, y) == patch[Int(colour_of(x, y))]
}

// A flat patch never comes out darker in any colour, for more light in any or a higher exposure.
pub proof fn flat_patches_never_darken(
  before: Pixel,
  after: Pixel,
  dim: [Reading; 3],
  bright: [Reading; 3],
  method: Method,
  curve: Curve,
  colour: Colour,
) {
  (lower, higher) = (before.shot.correction, after.shot.correction)
  calibration = before.shot.calibration

  require before.is_in_patch(dim), after.is_in_patch(bright), after.shot.calibration == calibration
  require every c in 0..3 { dim[c] <= bright[c] }
  require lower.exposure <= higher.exposure, lower.lamp == higher.lamp

  claim before.code(method, curve, colour) <= after.code(method, curve, colour)

  // Each pixel has its patch's light, and every step from a reading to a code climbs.
  flat_patches_stay_flat(before, dim, method, curve, colour)
  flat_patches_stay_flat(after, bright, method, curve, colour)
  balance.light_climbs(calibration, lower, higher, :red, dim[0], bright[0])
  balance.light_climbs(calibration, lower, higher, :green, dim[1], bright[1])
  balance.light_climbs(calibration, lower, higher, :blue, dim[2], bright[2])
  (less, more) = (before.patch_light(dim, colour), after.patch_light(bright, colour))
  density.densities_climb(less, more)
  curves_climb(curve, :density, density_of(less), density_of(more))
  curves_climb(curve, :light, less, more)
}

// Inside a blown patch, every pixel is exactly neutral, whatever the gains and the options and
// however far the readings go. It's white, unless the correction dims all three colours.
pub proof fn blown_patches_are_neutral(pixel: Pixel, method: Method, curve: Curve, colour: Colour) {
  (shot, white) = (pixel.shot, pixel.shot.calibration.white)
  highest = pixel.highest_light([white; 3])

  require pixel.is_inside()
  require every x in pixel.x - 10..pixel.x + 11 {
    every y in pixel.y - 10..pixel.y + 11 {
      if pixel.is_near(x, y) { shot.reading(x, y) >= white }
    }
  }

  claim pixel.code(method, curve, colour) == plain_code(method, curve, highest)
  claim (pixel.dims(:red) and pixel.dims(:green) and pixel.dims(:blue))
    or pixel.code(method, curve, colour) == 255

  prove every x in pixel.x - 8..pixel.x + 9 {
    every y in pixel.y - 8..pixel.y + 9 {
      shot.repaired(mirrored(x, shot.frame.width), mirrored(y, shot.frame.height)) >= white
    }
  } by {
    (i, j) = (mirrored(x, shot.frame.width), mirrored(y, shot.frame.height))
    mirrors_stay_near(pixel, x, y, 8)
    prove shot.neighbours(i, j).lowest() >= white

    // Repair never goes beyond the neighbours, which are all full.
    detail_survives(shot, i, j)
  }

  prove every x in pixel.x - 8..pixel.x + 9 {
    every y in pixel.y - 8..pixel.y + 9 { shot.light(x, y) == highest }
  } by {
    (i, j) = (mirrored(x, shot.frame.width), mirrored(y, shot.frame.height))
    mirrors_stay_near(pixel, x, y, 8)
    full_tile_is_raised(
      pixel,
      i,
      j,
      if i < pixel.x { 1 } else { -1 },
      if j < pixel.y { 1 } else { -1 },
    )
  }

  flat_light_stays_flat(pixel, [highest; 3], method, curve, colour)
}

// A photosite gets all the light there can be, if it's the corner of four that are full.
proof fn full_tile_is_raised(pixel: Pixel, x: Int, y: Int, across: Int, down: Int) {
  (shot, white) = (pixel.shot, pixel.shot.calibration.white)

  require shot.has(x, y), across.abs() == 1, down.abs() == 1
  require every i in min(x, x + across)..max(x, x + across) + 1 {
    every j in min(y, y + down)..max(y, y + down) + 1 {
      shot.repaired(mirrored(i, shot.frame.width), mirrored(j, shot.frame.height)) >= white
    }
  }

  claim shot.raised(x, y) == pixel.highest_light([white; 3])

  prove every i in x - 1..x + 2 {
    every j in y - 1..y + 2 {
      shot.corrected(i, j) <= pixel.balanced(colour_of(i, j), white)
    }
  }

  prove every i in min(x, x + across)..max(x, x + across) + 1 {
    every j in min(y, y + down)..max(y, y + down) + 1 {
      shot.corrected(i, j) == pixel.balanced(colour_of(i, j), white)
    }
  }
}

// With the options left out, nothing is raised, and each photosite has the light that repair goes
// by.
pub proof fn defaults_change_nothing(shot: Shot, x: Int, y: Int) {
  require shot.has(x, y), shot.correction == uncorrected
  claim shot.light(x, y)
    == model.balanced(shot.calibration, uncorrected, colour_of(x, y), shot.repaired(x, y))
}

// Whatever is beside it, a pixel keeps what its own photosite saw. So if that's still full after
// repair, that colour is at its brightest, even at the edge of a highlight, unless the correction
// dims it.
pub proof fn photosites_keep_their_light(pixel: Pixel, method: Method, curve: Curve) {
  code = pixel.code(method, curve, colour_of(pixel.x, pixel.y))

  require pixel.is_inside()

  claim code == plain_code(method, curve, pixel.shot.light(pixel.x, pixel.y))
  claim if pixel.shot.repaired(pixel.x, pixel.y) >= pixel.shot.calibration.white
      and not pixel.dims(colour_of(pixel.x, pixel.y)) {
    code == 255
  }

  lows_are_lowest(pixel.shot, pixel.x, pixel.y)
}

// Nothing wraps round to dark in a highlight that's uneven, or only partly blown. If all the
// densities near a pixel are within `slack` of white, its own are within seven times that.
pub proof fn directed_highlights_stay_bright(
  pixel: Pixel,
  slack: Level,
  curve: Curve,
  colour: Colour,
) {
  require every x in pixel.x - 8..pixel.x + 9 {
    every y in pixel.y - 8..pixel.y + 9 { pixel.shot.density(x, y) >= 4095 - slack }
  }

  least = i16(max(4095 - 7 * slack, 0))
  claim pixel.code(:homogeneity, curve, colour) >= code_of(curve, :density, least)

  Patch { pixel, densities: [4095, 4095, 4095], slack }.bounds_picture(colour)
  curves_climb(curve, :density, least, i16(pixel.shot.directed(Int(colour), pixel.x, pixel.y)))
}

// A bilinear pixel's colour is never darker than all of the nearest photosites of that colour.
pub proof fn bilinear_highlights_stay_bright(
  pixel: Pixel,
  least: Light,
  curve: Curve,
  colour: Colour,
) {
  require every x in pixel.x - 1..pixel.x + 2 {
    every y in pixel.y - 1..pixel.y + 2 {
      if colour_of(x, y) == colour { pixel.shot.light(x, y) >= least }
    }
  }

  claim pixel.code(:bilinear, curve, colour) >= code_of(curve, :light, least)

  curves_climb(curve, :light, least, i16(pixel.shot.bilinear(Int(colour), pixel.x, pixel.y)))
}

proof fn mirrors_stay_near(pixel: Pixel, x: Int, y: Int, reach: Int) {
  (i, j) = (mirrored(x, pixel.shot.frame.width), mirrored(y, pixel.shot.frame.height))

  require pixel.is_inside(), pixel.reaches(x, y, reach)

  claim pixel.reaches(i, j, reach) and colour_of(i, j) == colour_of(x, y)
}

proof fn flat_light_stays_flat(
  pixel: Pixel,
  lights: [Light; 3],
  method: Method,
  curve: Curve,
  colour: Colour,
) {
  require every x in pixel.x - 8..pixel.x + 9 {
    every y in pixel.y - 8..pixel.y + 9 { pixel.shot.light(x, y) == lights[Int(colour_of(x, y))] }
  }

  claim pixel.code(method, curve, colour) == plain_code(method, curve, lights[Int(colour)])

  densities = [density_of(lights[0]), density_of(lights[1]), density_of(lights[2])]
  Patch { pixel, densities, slack: 0 }.bounds_picture(colour)
  prove pixel.shot.bilinear(Int(colour), pixel.x, pixel.y) == lights[Int(colour)] by {
    cases colour, pixel.x.floor_mod(2), pixel.y.floor_mod(2)
  }
}

// A pixel, around which each colour's densities are within `slack` of some level.
spec data Patch { pixel: Pixel, densities: [Level; 3], slack: Int }

spec fn Patch.is_even(self) -> Bool {
  opaque
  @slack >= 0 and every x in @pixel.x - 8..@pixel.x + 9 {
    every y in @pixel.y - 8..@pixel.y + 9 { @has_density(x, y) }
  }
}

spec fn Patch.has_density(self, x: Int, y: Int) -> Bool {
  -@slack <= @pixel.shot.density(x, y) - @densities[Int(colour_of(x, y))] <= @slack
}

// A difference is within three times the slack of the patch's own.
spec fn Patch.allows(self, colour: Colour, difference: Int) -> Bool {
  difference >= 0
    and -3 * @slack <= difference - (4096 + @densities[Int(colour)] - @densities[1]) <= 3 * @slack
}

proof fn Patch.bounds_site(self, direction: Int, x: Int, y: Int) {
  require @is_even(), @pixel.reaches(x, y, 6), colour_of(x, y) != :green
  claim @allows(colour_of(x, y), @pixel.shot.site(direction, x, y))

  prove every j in y - 2..y + 3 { @has_density(x, j) }
}

proof fn Patch.bounds_spread(self, direction: Int, colour: Colour, x: Int, y: Int) {
  require @is_even(), @pixel.reaches(x, y, 5), colour != :green
  claim @allows(colour, @pixel.shot.spread(direction, colour, x, y))

  prove every i in x - 1..x + 2 {
    every j in y - 1..y + 2 {
      if colour_of(i, j) == colour { @allows(colour, @pixel.shot.site(direction, i, j)) }
    }
  } by {
    @bounds_site(direction, i, j)
  }
}

proof fn Patch.bounds_filtered(self, colour: Colour, passes: Int, x: Int, y: Int) {
  require @is_even(), passes >= 0, @pixel.reaches(x, y, 5 - passes), colour != :green
  decreases passes
  claim @allows(colour, @pixel.shot.filtered(colour, passes, x, y))

  if passes == 0 {
    @bounds_spread(0, colour, x, y)
    @bounds_spread(1, colour, x, y)
  } else {
    prove every i in x - 1..x + 2 {
      every j in y - 1..y + 2 {
        @allows(colour, @pixel.shot.filtered(colour, passes - 1, i, j))
      }
    } by {
      @bounds_filtered(colour, passes - 1, i, j)
    }
  }
}

proof fn Patch.bounds_brightened(self, colour: Colour) {
  require @is_even(), colour != :green
  claim @allows(colour, @pixel.shot.brightened(colour, @pixel.x, @pixel.y))

  @bounds_filtered(colour, 3, @pixel.x, @pixel.y)
  prove @has_density(@pixel.x, @pixel.y) and @has_density(@pixel.x + 1, @pixel.y)
}

proof fn lows_are_lowest(shot: Shot, x: Int, y: Int) {
  claim shot.end(false, Int(colour_of(x, y)), x - x.floor_mod(2), y - y.floor_mod(2))
    <= shot.density(x, y)
}

proof fn Patch.bounds_picture(self, colour: Colour) {
  require @is_even()
  claim -7 * @slack
    <= @pixel.shot.directed(Int(colour), @pixel.x, @pixel.y) - @densities[Int(colour)]
    <= 7 * @slack

  (shot, x, y) = (@pixel.shot, @pixel.x, @pixel.y)

  // A pixel is composed of its own density and its two differences.
  @bounds_brightened(:red)
  @bounds_brightened(:blue)
  prove @has_density(x, y)
  prove -7 * @slack <= shot.composed(Int(colour), x, y) - @densities[Int(colour)] <= 7 * @slack

  // Lifting never goes above the photosite of this colour in the pixel's own tile.
  (i, j) = (x - x.floor_mod(2) + Int(colour == :blue), y - y.floor_mod(2) + Int(colour == :red))
  prove @has_density(i, j)
  lows_are_lowest(shot, i, j)
}
