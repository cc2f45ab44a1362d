// A full photosite has lost its true value. Darkening would leave it behind the less sensitive
// colours, and turn white pink. So it's raised to the highest light of those that touch it.
import ./balance
import ./correction { Correction }
import ./model
import ./repaired { RepairedRows }
import ./sensor { Light, Reading, Width }
import ./shot { Shot, mirrored }
import ./strip { halo }

// Room for three rows of corrected light, and for the middle one after it's raised.
pub type Raiser { corrected: [List<Light>; 3], pub readonly raised: List<Light> }

pub fn Raiser.new(width: Width) -> Raiser {
  row = List.filled(repaired.row_size(width), Light(0))
  Raiser { corrected: [row; 3], raised: row }
}

// Makes `raised` the light of row `y`, with its halos.
pub fn Raiser.raise(edit self, rows: RepairedRows, correction: Correction, y: Size) {
  require y < rows.header.frame.height
  claim every shot: Shot {
    if rows.were_given(shot) and shot.correction == correction {
      @raised.size >= shot.frame.width + 2 * halo
        and every at in 0..shot.frame.width + 2 * halo { @raised[at] == shot.light(at - halo, y) }
    }
  }

  (calibration, width) = (rows.header.calibration, rows.header.frame.width)
  balance.correct_row(calibration, correction, y - 1, rows.row(y - 1), edit @corrected[0])
  balance.correct_row(calibration, correction, y, rows.row(y), edit @corrected[1])
  balance.correct_row(calibration, correction, y + 1, rows.row(y + 1), edit @corrected[2])
  raise_row(
    calibration.white,
    rows.row(y),
    @corrected[0],
    @corrected[1],
    @corrected[2],
    edit @raised,
  )
  prove every shot: Shot {
    every x in 0..width {
      if rows.were_given(shot) and shot.correction == correction {
        @raised[halo + x] == shot.raised(x, y)
      }
    }
  } by {
    is_corrected(shot, y - 1, rows.row(y - 1), @corrected[0])
    is_corrected(shot, y, rows.row(y), @corrected[1])
    is_corrected(shot, y + 1, rows.row(y + 1), @corrected[2])
  }

  repaired.add_halos(edit @raised, width)
}

spec fn has_corrected(row: [Light], shot: Shot, y: Int) -> Bool {
  row.size >= shot.frame.width + 2 * halo
    and every at in 0..shot.frame.width + 2 * halo { row[at] == shot.corrected(at - halo, y) }
}

proof fn is_corrected(shot: Shot, y: Int, readings: [Reading], lights: [Light]) {
  require repaired.has_row(readings, shot, mirrored(y, shot.frame.height)),
    lights.size == readings.size
  require every at, light in lights {
    light == model.balanced(shot.calibration, shot.correction, model.colour_of(at, y), readings[at])
  }

  claim has_corrected(lights, shot, y)
}

// It leaves out the two ends, which are in the halos.
simd fn raise_row(
  white: Reading,
  readings: [Reading],
  above: [Light],
  here: [Light],
  below: [Light],
  edit out: [Light],
) {
  require readings.size == out.size,
    above.size == out.size,
    here.size == out.size,
    below.size == out.size
  claim every at in 1..out.size - 1 {
    out[at] == if readings[at] >= white { highest_around(above, here, below, at) } else { here[at] }
  }

  for at in 1..out.size - 1 {
    highest = highest_around(above, here, below, at)
    out[at] = if readings[at] >= white { highest } else { here[at] }
  }
}

inline fn highest_around(above: [Light], here: [Light], below: [Light], at: Size) -> Light {
  require 0 < at < here.size - 1, above.size == here.size, below.size == here.size

  max(max(highest_of_three(above, at), highest_of_three(here, at)), highest_of_three(below, at))
}

inline fn highest_of_three(row: [Light], at: Size) -> Light {
  require 0 < at < row.size - 1

  max(max(row[at - 1], row[at]), row[at + 1])
}
