// An answer comes from one whole shot, even if another is written over its file while it's read.
import sim
import server/scenarios { CommandResult, read_file_bytes, run_command, write_file }
import ./main { with_tool }
import ./raw
import ./samples { flat_ppm, noise, raw_file, usual }
import ./sensor { Frame }

// Runs a command on a.raw, which has `first`. Just before the command's `n`th file operation,
// `second` is written over that in place. Returns what it printed, and then what out.ppm has.
fn overwritten(command: Str, n: Int, first: [u8], second: [u8]) -> (CommandResult, List<u8>?) {
  write_file("a.raw", first)
  write_file("out.ppm", "old")
  (result, _) = sim.pause_at_file_operation(
    n,
    1m,
    () => run_command(command),
    _ => {
      scenarios.main_host().edit_disk(disk => { disk.files["a.raw"] = copy second })
    },
  )

  (result, read_file_bytes("out.ppm"))
}

// It has three bands, and it takes more than one read to get a band.
const large = raw.Header { frame: Frame { width: 84, height: 1100 }, calibration: usual }

// No command here has as many file operations as this.
const never_reached = 1000

test "a shot that's overwritten as it's developed doesn't give a mix of two" with scenarios {
  command = "develop a.raw out.ppm --method bilinear"
  (first, second) = (noise(large.frame, :speckled, 1), noise(large.frame, :speckled, 2))

  // The first band ends at row 544, but its pixels depend on some rows below that.
  same = 84 * each(0, 545)
  (a, b) = (raw_file(large, first), raw_file(large, first[..same] + second[same..]))
  with_tool(() => {
    wholes = [a, b].map(shot => overwritten(command, never_reached, shot, shot))
    for n in 1..30 {
      (result, picture) = overwritten(command, n, a, b)
      is_whole = wholes.has((result, picture))
      expect is_whole or (result.exit_code == 1 and picture == concat(["old"]))
    }
  })
}

type Operation = Int where 1 <= it <= 30
type Stray = Int where -14 <= it <= 14

// Two shots may only differ in a few rows. Those can be near where the reads meet, or the bands.
table Landmark | row: Int {
  top          | 14
  second_read  | 505
  second_band  | 544
  third_band   | 1085
}

// What the other program has got to: it may have only written some rows, or have emptied the file
// first.
type Progress = finished | overwriting(u16) | refilling(u16)

test "whenever a raw file is overwritten, the answer is one whole shot's, or it's refused" (
  n: Operation,
  landmark: Landmark,
  stray: Stray,
  changed_rows: u16,
  progress: Progress,
) with scenarios {
  set_time_limit(120s)
  command = each(
    "develop a.raw out.ppm --method bilinear",
    "develop a.raw out.ppm --crop 0,530,8,30",
    "measure scene.ppm a.raw",
  )

  var readings = noise(large.frame, :speckled, 1)
  a = raw_file(large, readings)
  from = 84 * (landmark.row + stray)
  for at in from..min(from + 84 * (1 + Int(changed_rows)), readings.size) { readings[at] = 3000 }
  b = raw_file(large, readings)
  written = match progress {
    :finished => copy b
    :overwriting(rows) => {
      end = raw.row_offset(84, rows % 1100)
      b[..end] + a[end..]
    }
    :refilling(rows) => copy b[..raw.row_offset(84, rows % 1100)]
  }

  with_tool(() => {
    write_file("scene.ppm", flat_ppm(84, 1100, [90; 3]))
    (result, picture) = overwritten(command, n, a, written)
    if result.exit_code == 1 {
      expect result.stdout == "" and picture == concat(["old"])
    } else {
      expect [a, b].any(
        shot => overwritten(command, never_reached, shot, shot) == (result, picture)
      )
    }
  })
}
