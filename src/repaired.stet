// The rolling buffer of repaired readings, which reads the sensor's rows as it needs them.
import ./raw
import ./repair
import ./rolling { ReadingRows, mirror }
import ./sensor { Reading, Width }
import ./shot { Shot, mirrored }
import ./strip { halo }

// A row, and the ones that touch it.
const depth = 3

// The rows from `first` up to `added`. Each has a halo on both sides, and fills its last strip.
pub type RepairedRows {
  pub readonly header: raw.Header,
  readings: ReadingRows,
  slots: [List<Reading>; depth],
  first: Size = 0,
  added: Size = 0,
}
  claim @readings.frame == @header.frame and @added - depth <= @first <= @added
  claim every slot in @slots { slot.size == row_size(@header.frame.width) }
  claim every shot: Shot {
    if @were_given(shot) {
      every y in @first..@added { has_row(@slots[y % depth], shot, y) }
    }
  }

// The header and each row so far were the shot's.
pub spec fn RepairedRows.were_given(self, shot: Shot) -> Bool {
  shot.calibration == @header.calibration and @readings.were_given(shot)
}

pub spec fn has_row(row: [Reading], shot: Shot, y: Int) -> Bool {
  width = shot.frame.width
  row.size >= width + 2 * halo
    and every at in 0..width + 2 * halo { row[at] == shot.repaired(mirrored(at - halo, width), y) }
}

pub fn row_size(width: Width) -> Size { width.ceil_div(strip.width) * strip.width + 2 * halo }

pub fn RepairedRows.new(header: raw.Header) -> RepairedRows {
  claim result.header == header

  slot = List.filled(row_size(header.frame.width), Reading(0))
  RepairedRows { header, readings: ReadingRows(header.frame), slots: [slot; depth] }
}

// Starts again at row `y`.
pub fn RepairedRows.start_at(edit self, y: Size) {
  (@first, @added) = (y, y)
  @readings.start_at(y)
}

// Repairs the picture's rows before `end`. `read` has to write the readings of the row whose number
// it's given, and is asked for rows in order.
pub fn RepairedRows.prepare<E>(edit self, end: Int, read: fn(Size, edit [Reading]) fails E)
    fails E {
  claim every shot: Shot {
    if @were_given(shot) { (old self).were_given(shot) }
  }

  while @added < min(end, @header.frame.height) {
    while not @readings.is_ready(@added) { @readings.add(read) }

    @add_row()
  }
}

fn RepairedRows.add_row(edit self) {
  claim never allocates
  claim @readings == old @readings

  (width, y) = (@header.frame.width, @added)
  edit row = @slots[y % depth]
  repair.repair_row(@header.calibration, @readings, y, edit row[halo..halo + width])
  add_halos(edit row, width)
  @first = max(@first, y + 1 - depth)
  @added += 1
}

pub fn add_halos<T: Plain>(edit row: [T], width: Width) {
  require row.size >= width + 2 * halo
  claim every at in 0..width + 2 * halo {
    identical(row[at], (old row)[halo + mirrored(at - halo, width)])
  }

  for step in 0..halo {
    invariant every at in halo - step..halo + width + step {
      identical(row[at], (old row)[halo + mirrored(at - halo, width)])
    }

    row[halo - 1 - step] = row[halo + mirror(-1 - step, width)]
    row[halo + width + step] = row[halo + mirror(width + step, width)]
  }
}

// Row `y` with its halos, which may be above or below the picture.
pub fn RepairedRows.row(self, y: Int) -> [Reading] {
  claim result.size == row_size(@header.frame.width)
  claim every shot: Shot {
    if @were_given(shot) { has_row(result, shot, mirrored(y, shot.frame.height)) }
  }

  source = mirror(y, @header.frame.height)
  if not (@first <= source < @added) { panic("the row isn't in its buffer") }
  @slots[source % depth]
}
