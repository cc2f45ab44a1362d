// There are no dark dots where white meets a bright colour, and yet thin dark lines stay dark.
// src/pits.stet does its part in these too.
import server/scenarios { CommandResult, read_file_bytes, run_command, write_file }
import ./main { with_rim_shot, with_tool }
import ./raw
import ./samples { developed, flat_ppm, painted_ppm, shot_of, usual }
import ./sensor { Frame }
import ./shapes { Extent, Shape, Slant }
import ./tone

const white: [u8; 3] = [255, 255, 255]

const twenty_square = raw.Header { frame: Frame { width: 20, height: 20 }, calibration: usual }

// The brightest colour of each pixel, in the picture of a scene that has two colours.
fn brightest_codes(inside: [u8; 3], outside: [u8; 3], is_inside: fn(Int, Int) -> Bool) -> List<u8> {
  readings = shot_of(twenty_square.frame, (x, y) => if is_inside(x, y) { inside } else { outside })
  developed(twenty_square, readings).chunks(3).map(rgb => max(max(rgb[0], rgb[1]), rgb[2]))
}

type Central = Int where 8 <= it <= 11

table Pigment | colour: [u8; 3] | least: u8 {
  yellow      | [255, 220, 0]   | 210
  orange      | [232, 108, 16]  | 125
}

test "no pixel is dark where white meets yellow or orange, in any shape" (
  shape: Shape,
  left: Central,
  top: Central,
) {
  pigment = each(Pigment.all)
  (inside, outside) = each((white, pigment.colour), (pigment.colour, white))
  for code in brightest_codes(inside, outside, (x, y) => shape.covers(:bold, x - left, y - top)) {
    expect code >= pigment.least
  }
}

test "a vein that crosses a rim of white and yellow leaves no dark dots beside it" (
  rim: (Slant, Slant),
  across: Slant,
  down: Slant,
  left: Central,
  top: Central,
) {
  in_vein = List.filled_by(400, at => {
    Shape.stripe(across, down, 0).covers(:bold, at % 20 - left, at / 20 - top)
  })

  readings = shot_of(twenty_square.frame, (x, y) => {
    if in_vein[20 * y + x] { return [25, 20, 15] }
    if rim.0 * (x - left) + rim.1 * (y - top) > 0 { white } else { Pigment.yellow.colour }
  })

  pixels = developed(twenty_square, readings)
  for y in 3..17 {
    for x in 3..17 {
      touches_vein =
        [-1, 0, 1].any(j => in_vein[20 * (y + j) + x - 1..20 * (y + j) + x + 2].has(true))
      expect touches_vein or pixels.chunk(20 * y + x, 3).any(code => code >= 180)
    }
  }
}

type Bright = u8 where it >= 230
type Primary = Int where 0 <= it < 3

// It leaves out the places where a bright colour can give just the readings of a thin dark line:
// the borders, thin slanting stripes of green or purple, and a spot of three by two that has no
// green, once repair has taken one of its photosites for a dead one.
test "no pixel is dark where white meets any bright colour" (
  shape: Shape,
  left: Central,
  top: Central,
  others: [u8; 3],
  bright: Bright,
  primary: Primary,
) {
  var colour = others
  colour[primary] = bright
  (inside, outside) = each((white, colour), (colour, white))
  is_thin = shape is :stripe(a, b, extra) and a * b != 0 and extra < max(a.abs(), b.abs())
  is_green_or_purple =
    inside[1] > max(inside[0], inside[2]) or inside[1] < min(inside[0], inside[2])
  is_sliver =
    List.filled_by(400, at => shape.covers(:bold, at % 20 - left, at / 20 - top)).count(b => b) == 6
  if (is_thin and is_green_or_purple) or (is_sliver and tone.light_of(inside[1]) == 0) { return }
  codes = brightest_codes(inside, outside, (x, y) => shape.covers(:bold, x - left, y - top))
  for y in 5..15 {
    for x in 5..15 { expect codes[20 * y + x] >= 180 }
  }
}

test "a dark line that's one pixel wide stays dark on white, at any angle and length" (
  across: Slant,
  down: Slant,
  longer: Extent,
  left: Central,
  top: Central,
) {
  // A diagonal that's only on green photosites gets a cast, which is most of the room in these.
  (ink, most): ([u8; 3], u8) = each(([12; 3], 80), ([70, 40, 10], 130), ([100; 3], 170))

  // Three pixels that bend are only a speck.
  is_straight = across * down == 0 or across.abs() == down.abs()
  reach = each(max(1 + longer, if is_straight { 1 } else { 2 }), 20)
  covers = List.filled_by(400, at => {
    (x, y) = (at % 20 - left, at / 20 - top)
    Shape.stripe(across, down, 0).covers(:fine, x, y) and max(x.abs(), y.abs()) <= reach
  })

  for at, code in brightest_codes(ink, white, (x, y) => covers[20 * y + x]) {
    if covers[at] { expect code <= most }
  }
}

test "thin dark lines stay dark where they cross or turn a corner" {
  (left, top, start) = (each(9, 10), each(9, 10), each(0, 1))
  covers = List.filled_by(400, at => {
    (x, y) = (at % 20 - left, at / 20 - top)
    x * y == 0 and (start == 0 or x + y >= 0)
  })

  for at, code in brightest_codes([25, 20, 15], white, (x, y) => covers[20 * y + x]) {
    if covers[at] { expect code <= 60 }
  }
}

test "the yellow beside a slanting white edge has no stitching" with scenarios {
  with_tool(() => {
    write_file("s.ppm", painted_ppm(60, 60, (x, y) => if x < y { [255; 3] } else { [255, 220, 0] }))
    expect run_command("shoot s.ppm s.raw --stuck 0") == CommandResult {}
    expect run_command("develop s.raw out.ppm --crop 31,30,1,1") == CommandResult {}
    expect read_file_bytes("out.ppm") == flat_ppm(1, 1, [255, 220, 0])
  })
}

test "a small rim is lifted to just these pixels" with scenarios {
  picture = "P6\n8 8\n255\n"
    + "ZN/ZN!ZN*ZN!ZN#ZN!ZN!ZN!"
    + "ZN/ZN/ZN+ZN&ZN#ZN!ZN!ZN!"
    + "bZIxnZWN6ZN!ZN&UJ!ZN!ZN!"
    + "ZWP]ZSZTCWN6ZN+ZN&ZN#ZN#"
    + "[ZW_]Z]ZSvnZWN6ZN!ZN&ZN!"
    + "ZZZZZZZXU]ZSZTCWN6ZN+ZN*"
    + "ZZZZZZZZZ_]Z]ZSxnZZN/ZN!"
    + "ZZZZZZZZZ[ZWZWPbZIZN/ZN/"
  with_rim_shot(() => {
    expect run_command("develop rim.raw -") == CommandResult { stdout: picture }
  })
}
