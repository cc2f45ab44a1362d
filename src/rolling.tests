fn reflections(border: Border, size: Size) -> List<Int> {
  List.filled_by(size + 4, i => border.reflect(i - 2, size))
}

test "both borders, worked by hand" {
  expect reflections(:pixels, 5) == [2, 1, 0, 1, 2, 3, 4, 3, 2]
  expect reflections(:tiles, 5) == [2, 3, 0, 1, 2, 3, 4, 1, 2]
  expect reflections(:pixels, 3) == [2, 1, 0, 1, 2, 1, 0]
  expect reflections(:tiles, 3) == [2, 1, 0, 1, 2, 1, 0]
  expect reflections(each(Border.all), 2) == [0, 1, 0, 1, 0, 1]
}

test "a window sees the whole picture through a buffer of three rows" {
  frame = Frame { width: 3, height: each(2..7) }
  var rows = Rows.new(frame, 3, 0), y = 0
  for next in 0..frame.height {
    rows.add((edit row) => row.copy_from([10 * next, 10 * next + 1, 10 * next + 2]))
    while rows.is_ready(y, 1) {
      window = rows.window(y)
      expect rows.row(y) == [10 * y, 10 * y + 1, 10 * y + 2]
      expect window.above(0, -1) == if y == 0 { 11 } else { 10 * y - 9 }
      expect window.here(2, 2) == 10 * y
      expect window.below(1) == if y == frame.height - 1 { 10 * y - 9 } else { 10 * y + 11 }
      y += 1
    }

    expect y == if next == frame.height - 1 { frame.height } else { next }
  }
}
