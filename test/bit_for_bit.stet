// Compares the built program with the whole-image stages. The other tests run vector code a lane at
// a time, so this is what checks the real instructions, and the odd pixels at the end of each row.
// It knows the raw format from its description alone, and imports nothing from src/.
import crc
import error
import exec
import io
import random
import system
import ./whole_image { Curve, Shot }

// Reads a raw file that's known to be good.
fn parse(file: [u8]) -> Shot {
  (width, height) = (Int(file.load_le16(8)), Int(file.load_le32(10)))
  row_size = (width + 1) / 2 * 3 + 4
  readings = List.filled_by(width * height, i => {
    (x, y) = (i % width, i / width)
    (Int(file.load_le32(28 + y * row_size + x / 2 * 3)) >> (12 * (x % 2))) % 4096
  })

  gains = [Int(file.load_le16(18)), Int(file.load_le16(20)), Int(file.load_le16(22))]
  Shot { width, height, readings, black: file.load_le16(14), white: file.load_le16(16), gains }
}

fn encode(shot: Shot) -> List<u8> {
  var file = concat(["WINGRAW1", u16(shot.width).le_bytes(), u32(shot.height).le_bytes()])
  for field in [shot.black, shot.white] { file.put_le16(u16(field)) }
  for gain in shot.gains { file.put_le16(u16(gain)) }
  var checksum = crc.crc32(0, file)
  file.put_le32(checksum)
  for row in shot.readings.chunks(shot.width) {
    start = file.size
    for pair in row.chunks(2) {
      file.extend(u32(pair[0] + if pair.size == 2 { 4096 * pair[1] } else { 0 }).le_bytes()[..3])
    }

    checksum = crc.crc32(checksum, file[start..])
    file.put_le32(checksum)
  }

  file
}

// Readings that go a little beyond black and white, where there's room.
fn noise(width: Int, height: Int, black: Int, white: Int, gains: [Int; 3]) -> Shot {
  var rng = random.new(u32(width))
  margin = 1 + (white - black) / 8
  readings = List.filled_by(width * height, _ => {
    (black - margin + rng.below(white - black + 2 * margin)).clamp(0, 4095)
  })

  Shot { width, height, readings, black, white, gains }
}

fn run(command: Command, options: exec.Start = exec.Start {}) -> Text {
  exec.output(command, options, timeout: 1m)
}

type Method = homogeneity | bilinear
type Way = tables | arithmetic

fn Way.options(self) -> exec.Start {
  value: system.Setting = if self == :arithmetic { "true" } else { "false" }
  exec.Start { settings: [exec.EnvVar { name: "DARKROOM_WIDE_VECTORS", value }] }
}

data Crop { left: Int, top: Int, width: Int, height: Int }

fn random_crop(shot: Shot, edit rng: random.Rng) -> Crop {
  (left, top) = (rng.below(shot.width), rng.below(shot.height))
  (width, height) = (1 + rng.below(shot.width - left), 1 + rng.below(shot.height - top))
  Crop { left, top, width, height }
}

// The file for a crop of a finished picture, or else for all of it.
fn expected_ppm(shot: Shot, full: [u8], crop: Crop?) -> List<u8> {
  part = crop else Crop { left: 0, top: 0, width: shot.width, height: shot.height }
  Crop { left, top, width, height } = part
  pixels = whole_image.cropped(full, shot.width, left, top, width, height)
  concat(["P6\n{width} {height}\n255\n", pixels])
}

fn develop_command(
  program: system.Setting,
  shot: Shot,
  method: Method,
  curve: Curve,
  crop: Crop?,
) -> Command {
  (how, tone) = (exec.any_argument(method.name), exec.any_argument(curve.name))
  lamp = exec.any_argument("{shot.lamp[0]},{shot.lamp[1]},{shot.lamp[2]}")

  // With no crop, the option is left out.
  part = exec.any_argument(crop.map(c => "{c.left},{c.top},{c.width},{c.height}"))
  "{program} develop shot.raw out.ppm --method {how} --curve {tone} --exposure {shot.exposure} --light {lamp} --crop={part}"
}

// Some dim every colour, some dim one, and some dim none. The last two are the extremes.
const corrections = [
  (40, [130, 100, 70]),
  (333, [65, 500, 30]),
  (170, [100, 90, 80]),
  (10, [1000, 1000, 1000]),
  (1000, [10, 10, 10]),
]

// Tries shot.raw as it is, and with one of the corrections.
fn compare_both(program: system.Setting, turn: Size) {
  shot = parse(io.read("shot.raw"))
  (exposure, lamp) = corrections[turn % corrections.size]
  compare(program, shot)
  compare(program, Shot { ..shot, exposure, lamp })
}

// Develops a random rectangle of shot.raw, and then all of it, in every way that there is.
fn compare(program: system.Setting, shot: Shot) {
  size = "{shot.width} {shot.height}"
  for method in Method.all {
    picture = match method {
      :homogeneity => whole_image.homogeneity_directed(shot)
      :bilinear => whole_image.bilinear(shot)
    }

    var rng = random.new(u32(shot.width + shot.exposure + Int(method)))
    for curve in Curve.all {
      full = whole_image.toned(picture, curve)
      for way in Way.all {
        for crop in [some(random_crop(shot, edit rng)), none] {
          command = develop_command(program, shot, method, curve, crop)
          _ = run(command, way.options())
          if io.read("out.ppm") != expected_ppm(shot, full, crop) {
            fail error.other("at {size}, with the {way}, this differs: {command.words().join(" ")}")
          }
        }
      }
    }
  }

  reports = Way.all.map(way => run("{program} measure out.ppm shot.raw", way.options()))
  if reports[0] != reports[1] { fail error.other("at {size}, the reports differ") }
}

fn main() {
  program = Env.get("PROGRAM") else panic("PROGRAM names the built program")

  // The last two are cut into bands, for the cores to share.
  sizes = [(301, 203), (128, 96), (47, 33), (2, 50), (70, 3), (1031, 20), (9, 1700), (4100, 65)]
  for seed, (width, height) in sizes {
    _ = run("{program} scene scene.ppm --width {width} --height {height} --seed {seed}")
    _ = run("{program} shoot scene.ppm shot.raw --exposure {100 + 40 * seed} --stuck 30000")
    compare_both(program, seed + 3)
  }

  // Other cameras, with the widest and the narrowest ranges, and the least and the most gain. The
  // first has enough pixels to meet every level, and the last is cut into bands.
  for turn, shot in [
    noise(481, 160, 0, 4095, [256, 256, 256]),
    noise(250, 21, 0, 4095, [4095, 4095, 4095]),
    noise(241, 12, 0, 1, [4095, 256, 1000]),
    noise(33, 19, 4094, 4095, [256, 4095, 257]),
    noise(75, 30, 1000, 1016, [257, 300, 4095]),
    noise(35, 1113, 511, 3001, [300, 777, 256]),
  ] {
    io.save("shot.raw", encode(shot))
    compare_both(program, turn)
  }
}
