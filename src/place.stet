// Says what it means for a row of a strip to hold its part of a shot's picture.
import ./sensor { Light }
import ./shot { Shot }
import ./strip { Lane, Phase, Row, halo, lanes, phases }

// One strip of a shot.
pub spec data Place { shot: Shot, number: Int }

pub spec fn Place.x(self, phase: Phase, k: Lane) -> Int {
  @number * strip.width - halo + phases * k + phase
}

// Each stage spoils a few more pixels at both ends of a row. The last strip's rows end at the halo
// beyond the picture.
pub spec fn Place.is_good(self, phase: Phase, k: Lane, spoiled: Int) -> Bool {
  spoiled <= phases * k + phase < strip.span - spoiled
    and @x(phase, k) < @shot.frame.width + halo - spoiled
}

pub spec fn Place.has_lights(self, row: Row<Light>, y: Int) -> Bool {
  opaque
  every phase in 0..phases {
    every k in 0..lanes {
      if @is_good(phase, k, 0) { row[phase][k] == @shot.light(@x(phase, k), y) }
    }
  }
}
