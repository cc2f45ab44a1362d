import ./samples { usual }
import ./sensor { Frame }

test "each row comes with the ones that touch it, mirrored at the borders, from any start" {
  frame = Frame { width: 3, height: each(2..9) }
  top = each(0..frame.height)
  var rows = RepairedRows(raw.Header { frame, calibration: usual })
  rows.start_at(max(top - 1, 0))
  for y in top..frame.height {
    rows.prepare(y + 2, (asked, edit row) => {
      for x in 0..3 { row[x] = i16(100 + 10 * asked + x) }
    })

    for near in y - 1..=y + 1 {
      left = i16(100 + 10 * mirror(near, frame.height))
      expect rows.row(near)[halo - 1..halo + 4] == [left + 1, left, left + 1, left + 2, left + 1]
    }
  }
}
