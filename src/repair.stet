// Finds stuck photosites, and replaces their readings. The first rule that fits a photosite
// decides:
//
// 1. If it doesn't read as dark or as full, it's left alone.
// 2. If it's alone on a flat colour, or beside an upright or level edge, it gets its own side's
//    reading, however little it differed (src/lone.stet).
// 3. If it's unlike nearly all that's around it, it gets the mean of two opposite neighbours
//    (src/outlier.stet).
// 4. Otherwise it's left alone.
//
// src/suspects.stet only saves time. What the rules come to is in src/repair_promises.stet.
import ./lone
import ./outlier
import ./rolling { ReadingRows }
import ./sensor { Calibration, Reading }
import ./shot { Shot }
import ./suspects { next_suspect }

pub spec fn is_given(shot: Shot, calibration: Calibration, rows: ReadingRows) -> Bool {
  shot.calibration == calibration and rows.were_given(shot)
}

pub fn repair_row(calibration: Calibration, rows: ReadingRows, y: Size, edit out: [Reading]) {
  require out.size == rows.frame.width
  claim every shot: Shot {
    if is_given(shot, calibration, rows) {
      every x in 0..out.size { out[x] == shot.repaired(x, y) }
    }
  }

  readings = rows.window(y)
  out.copy_from(readings.row())
  var x = next_suspect(calibration, readings, 0)
  while x < out.size {
    invariant every later in x..out.size { out[later] == readings.here(later) }
    invariant every shot: Shot {
      if is_given(shot, calibration, rows) {
        every done in 0..min(x, out.size) { out[done] == shot.repaired(done, y) }
      }
    }

    out[x] = mended(calibration, rows, x, y)
    x = next_suspect(calibration, readings, x + 1)
  }
}

// The rules at the top of this file, in order.
fn mended(calibration: Calibration, rows: ReadingRows, x: Size, y: Size) -> Reading {
  require x < rows.frame.width
  claim every shot: Shot {
    if is_given(shot, calibration, rows) { result == shot.repaired(x, y) }
  } by {
    lone.ground_is_among_neighbours(shot, x, y)
  }

  readings = rows.window(y)
  own = readings.here(x)
  if not calibration.is_extreme(own) { return own }
  if lone.may_be_lone(readings, x) and lone.ground(rows, x, y) is some(ground) { return ground }
  outlier.mended(calibration, rows, readings, x, y)
}
