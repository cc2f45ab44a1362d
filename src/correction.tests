// `--exposure` and `--light` undo what a shot was taken with.
import server/scenarios { CommandResult, read_file, read_file_bytes, run_command, write_file }
import ./develop { Method }
import ./main { exact_report, with_tool }
import ./samples { flat_ppm }

test "develop and measure undo an exposure and a lamp" with scenarios {
  (shot_with, undone_by) = each(
    ("--exposure 25", "--exposure 400"),
    ("--exposure 25", "--light 25,25,25"),
    ("--exposure 200", "--exposure 50"),
    ("--exposure 50 --light 130,100,60", "--exposure 200 --light 130,100,60"),
  )

  // At 200%, the red is above white, but its photosites aren't full. No colour is so dark that at
  // 25%, one step of the sensor is more than a code.
  with_tool(() => {
    write_file("flat.ppm", flat_ppm(5, 3, [250, 150, 100]))
    expect run_command("shoot flat.ppm flat.raw --stuck 0 {shot_with}") == CommandResult {}
    expect run_command("develop flat.raw out.ppm --method {each(Method.all)} {undone_by}")
      == CommandResult {}
    expect read_file_bytes("out.ppm") == flat_ppm(5, 3, [250, 150, 100])
    expect run_command("measure flat.ppm flat.raw {undone_by}")
      == CommandResult { stdout: exact_report }
  })
}

test "a correction that's malformed or out of range exits with 2" with scenarios {
  option =
    each("--exposure 9", "--exposure 1001", "--exposure 1.5", "--light 50,50", "--light 50,9,50")
  with_tool(() => {
    write_file("flat.ppm", flat_ppm(3, 4, [192, 128, 64]))
    expect run_command("develop orange.raw out.ppm {option}").exit_code == 2
    expect read_file("out.ppm") is none
    expect run_command("measure flat.ppm orange.raw {option}").exit_code == 2
  })
}
