test "the mirror at both borders, worked by hand" {
  expect List.filled_by(9, i => mirror(i - 2, 5)) == [2, 1, 0, 1, 2, 3, 4, 3, 2]
  expect List.filled_by(13, i => mirror(i - 5, 3)) == [1, 0, 1, 2, 1, 0, 1, 2, 1, 0, 1, 2, 1]
  expect List.filled_by(6, i => mirror(i - 2, 2)) == [0, 1, 0, 1, 0, 1]
}

// What each pixel of a row has that far from it.
fn stepped(step: Offset, size: Height) -> List<Size> {
  List.filled_by(size, at => inward(at, step, size))
}

test "repair's stand-ins at both borders, worked by hand" {
  expect stepped(-2, 5) == [2, 3, 0, 1, 2] and stepped(2, 5) == [2, 3, 4, 1, 2]
  expect stepped(-1, 5) == [1, 0, 1, 2, 3] and stepped(1, 5) == [1, 2, 3, 4, 3]
  expect stepped(-2, 3) == [2, 1, 0] and stepped(2, 3) == [2, 1, 0]
  expect stepped(each(-2, 0, 2), 2) == [0, 1]
}

test "a window sees the whole picture through a buffer of five rows" {
  frame = Frame { width: 3, height: each(4..12) }
  var rows = ReadingRows(frame), y = 0
  for next in 0..frame.height {
    rows.add((asked, edit row) => {
      expect asked == next
      for x in 0..3 { row[x] = i16(10 * next + x) }
    })

    while y < frame.height and rows.is_ready(y) {
      window = rows.window(y)
      expect List.filled_by(3, x => Int(window.here(x))) == [10 * y, 10 * y + 1, 10 * y + 2]
      expect window.above(0, -1) == if y < 2 { 10 * y + 21 } else { 10 * y - 19 }
      expect window.here(2, 2) == 10 * y
      expect window.below(1) == if y >= frame.height - 2 { 10 * y - 19 } else { 10 * y + 21 }
      y += 1
    }

    expect y == if next == frame.height - 1 { frame.height } else { max(next - 1, 0) }
  }
}
