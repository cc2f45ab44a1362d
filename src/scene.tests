import server/scenarios { CommandResult, read_file_bytes, run_command }
import ./main { with_tool }
import ./ppm

fn row_of(scene: Scene, y: Size) -> List<u8> {
  var pixels = List.filled(3 * scene.frame.width, u8(0))
  scene.paint_row(y, edit pixels)
  pixels
}

test "any pixel of any frame can be painted" (frame: Frame, seed: u32, x: u32, y: u32) {
  scene = Scene(frame, seed)
  _ = scene.pixel(x % frame.width, y % frame.height)

  // In a tall frame, the butterfly is only in the rows near the middle.
  near_middle = frame.height / 2 + y % frame.width - frame.width / 2
  _ = scene.pixel(x % frame.width, near_middle.clamp(0, frame.height - 1))
}

test "a morpho has blue wings, a brown body and green leaves behind it" {
  scene = Scene(Frame { width: 300, height: 200 }, 1)
  (field, body, leaves) = (scene.pixel(210, 85), scene.pixel(150, 100), scene.pixel(5, 190))
  expect field.blue > field.green > field.red
  expect body.red > body.green > body.blue
  expect leaves.green > leaves.red and leaves.green > leaves.blue
}

test "the scales are only a few pixels wide, however large the picture" {
  size = each(600, 6000, 60_000)
  scene = Scene(Frame { width: size, height: size }, 0)
  greens = List.filled_by(40, i => scene.pixel(size * 7 / 10, size * 46 / 100 + i).green)
  var peaks = 0
  for i in 1..39 {
    peaks += Int(greens[i - 1] < greens[i] and greens[i] >= greens[i + 1])
  }

  expect peaks >= 8
}

test "the seed changes a scene of the same species" {
  frame = Frame { width: 60, height: 40 }
  expect row_of(Scene(frame, 1), 15) != row_of(Scene(frame, 6), 15)
}

test "scene writes every row in order, across the bands that it's painted in" with scenarios {
  frame = Frame { width: 7, height: each(2, 32, 33, 70) }
  butterfly = Scene(frame, 3)
  var expected = copy ppm.header(frame.width, frame.height).bytes, row = List.filled(21, u8(0))
  for y in 0..frame.height {
    butterfly.paint_row(y, edit row)
    expected.extend(row)
  }

  with_tool(() => {
    expect run_command("scene out.ppm --width 7 --height {frame.height} --seed 3")
      == CommandResult {}
    expect read_file_bytes("out.ppm") == expected
  })
}
