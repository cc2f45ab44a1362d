// Compares the built program with the whole-image stages. The other tests run vector code a lane at
// a time, so this is what checks the real instructions, and the odd pixels at the end of each row.
import exec
import io
import ./whole_image

// Reads a raw file that's known to be good, from the description of the format alone.
fn parse(file: [u8]) -> whole_image.Shot {
  (width, height) = (Int(file.load_le16(8)), Int(file.load_le32(10)))
  row_size = (width + 1) / 2 * 3 + 4
  readings = List.filled_by(width * height, i => {
    (x, y) = (i % width, i / width)
    (Int(file.load_le32(28 + y * row_size + x / 2 * 3)) >> (12 * (x % 2))) % 4096
  })

  gains = [Int(file.load_le16(18)), Int(file.load_le16(20)), Int(file.load_le16(22))]
  whole_image.Shot {
    width,
    height,
    readings,
    black: file.load_le16(14),
    white: file.load_le16(16),
    gains,
  }
}

fn run(command: Command) { _ = exec.output(command, timeout: 1m) }

fn main() -> u8 {
  program = Env.get("PROGRAM") else panic("PROGRAM names the built program")
  curve = whole_image.Curve.natural

  // The last two are cut into bands, for the cores to share.
  sizes = [(301, 203), (128, 96), (47, 33), (2, 50), (70, 3), (1031, 20), (9, 1700), (4100, 65)]
  for seed, (width, height) in sizes {
    run("{program} scene scene.ppm --width {width} --height {height} --seed {seed}")
    run("{program} shoot scene.ppm shot.raw --exposure {100 + 40 * seed} --stuck 30000")
    run("{program} develop shot.raw directed.ppm")
    run("{program} develop shot.raw bilinear.ppm --method bilinear")

    shot = parse(io.read("shot.raw"))
    header = "P6\n{width} {height}\n255\n"
    if io.read("directed.ppm") != concat([header, whole_image.homogeneity_directed(shot, curve)]) {
      return io.report(1, "the directed picture differs at {width} by {height}")
    }

    if io.read("bilinear.ppm") != concat([header, whole_image.bilinear(shot, curve)]) {
      return io.report(1, "the bilinear picture differs at {width} by {height}")
    }
  }

  0
}
