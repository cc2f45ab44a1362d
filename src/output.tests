// An output is finished or left as it was, and never takes the place of an input or a raw file.
import server/scenarios {
  CommandResult, check_all_or_nothing, read_file, read_file_bytes, run_command, write_file,
}
import ./main { exact_report, rim_scene, with_rim_shot, with_tool }
import ./samples { flat_ppm, orange_raw, tall_raw }

test "whatever fails, the picture is the old one or the new one" with scenarios {
  with_tool(() => {
    write_file("out.ppm", "old")
    check_all_or_nothing("develop orange.raw out.ppm")
  })
}

test "whatever fails, a crop's file is the old one or the new one" with scenarios {
  with_tool(() => {
    write_file("out.ppm", "old")
    check_all_or_nothing("develop orange.raw out.ppm --crop 1,1,1,2")
  })
}

test "shoot doesn't write over its own scene" with scenarios {
  with_rim_shot(() => {
    expect run_command("shoot rim.ppm rim.ppm")
      == CommandResult { exit_code: 2, stderr: "darkroom: the output would overwrite the input\n" }
    expect read_file("rim.ppm") == rim_scene
  })
}

const raw_output = CommandResult {
  exit_code: 2,
  stderr: "darkroom: the output is a raw file, which a picture mustn't replace\n",
}

test "a slip of the hand doesn't put a picture in a raw file's place" with scenarios {
  with_tool(() => {
    write_file("b.raw", tall_raw())
    expect run_command("develop orange.raw b.raw") == raw_output
    expect run_command("develop - b.raw", input: tall_raw()) == raw_output
    expect run_command("scene b.raw --width 12 --height 8") == raw_output
    write_file("a.ppm", flat_ppm(3, 4, [1, 2, 3]))
    expect run_command("develop a.ppm b.raw") == raw_output
    expect read_file_bytes("b.raw") == tall_raw()
  })
}

// Each of these saves its picture in a different way.
table Painter | command: Str {
  scene       | "scene out --width 4 --height 4"
  stream      | "develop orange.raw out"
  piped       | "develop - out"
  cropped     | "develop orange.raw out --crop 1,1,1,1"
  banded      | "develop tall.raw out --method bilinear"
}

type SignaturePart = Int where 0 <= it <= 8

test "a picture replaces any file, unless that begins as a raw file does" (
  painter: Painter,
  kept: SignaturePart,
  rest: List<u8>,
) with scenarios {
  before = concat(["WINGRAW1".bytes[..each(kept, 8)], rest])
  with_tool(() => {
    write_file("tall.raw", tall_raw())
    write_file("out", before)
    result = run_command(painter.command, input: orange_raw())
    if before.starts_with("WINGRAW1") {
      expect result == raw_output and read_file_bytes("out") == before
    } else {
      expect result == CommandResult {}
      expect read_file_bytes("out") is some(picture) and picture.starts_with("P6\n")
    }
  })
}

test "a raw file that turns up while a picture is being made isn't replaced either" with scenarios {
  with_tool(() => {
    write_file("out", "old")
    developing = scenarios.start_command("develop - out")
    developing.type_bytes(orange_raw())

    // It's waiting to see that nothing follows the last row.
    scenarios.wait(1s)
    write_file("out", tall_raw())
    developing.close_input()
    expect developing.wait_for_exit(10s) == 2 and developing.stderr() == raw_output.stderr
    expect read_file_bytes("out") == tall_raw()
  })
}

test "shoot may replace a raw file" with scenarios {
  with_tool(() => {
    write_file("flat.ppm", flat_ppm(5, 3, [250, 120, 40]))
    expect run_command("shoot flat.ppm orange.raw --stuck 0") == CommandResult {}
    expect run_command("measure flat.ppm orange.raw") == CommandResult { stdout: exact_report }
  })
}
