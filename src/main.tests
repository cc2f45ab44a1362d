// What the tests of any command need, and the tests of the command line itself.
import server/scenarios { CommandResult, read_file, read_file_bytes, run_command, write_file }
import ./samples { flat_ppm, orange_raw }

// Runs a scene with the real main on a simulated machine, whose disk has orange.raw.
pub fn with_tool(scene: fn()) {
  scenarios.run(main, autostart: false, () => {
    write_file("orange.raw", orange_raw())
    scene()
  })
}

pub fn refused(name: Str, reason: Str) -> CommandResult {
  CommandResult { exit_code: 1, stderr: "darkroom: \"{name}\" is refused: {reason}\n" }
}

pub const exact_report = """
  method          RMS error          PSNR  false colour
  homogeneity          0.00         exact         0.00%
  bilinear             0.00         exact         0.00%

  """

// Grey and a dull yellow meet in a slanting edge. Each line after the header is a row.
pub const rim_scene = "P6 # a scan\n8 8\n255\n"
  + "ZN!ZN!ZN!ZN!ZN!ZN!ZN!ZN!"
  + "ZZZZN!ZN!ZN!ZN!ZN!ZN!ZN!"
  + "ZZZZZZZN!ZN!ZN!ZN!ZN!ZN!"
  + "ZZZZZZZZZZN!ZN!ZN!ZN!ZN!"
  + "ZZZZZZZZZZZZZN!ZN!ZN!ZN!"
  + "ZZZZZZZZZZZZZZZZN!ZN!ZN!"
  + "ZZZZZZZZZZZZZZZZZZZN!ZN!"
  + "ZZZZZZZZZZZZZZZZZZZZZZN!"

// The disk also has that scene as rim.ppm, and its shot as rim.raw.
pub fn with_rim_shot(scene: fn()) {
  with_tool(() => {
    write_file("rim.ppm", rim_scene)
    expect run_command("shoot rim.ppm rim.raw --stuck 0") == CommandResult {}
    scene()
  })
}

test "develop writes a picture with the chosen curve" with scenarios {
  with_tool(() => {
    expect run_command("develop orange.raw out.ppm") == CommandResult {}
    expect read_file_bytes("out.ppm") == flat_ppm(3, 4, [192, 128, 64])
    expect run_command("develop - out.ppm --curve vivid", input: orange_raw()) == CommandResult {}
    expect read_file_bytes("out.ppm") == flat_ppm(3, 4, [204, 128, 52])
  })
}

test "a missing file, a wrong option or an output that is the input exits with 2" with scenarios {
  with_tool(() => {
    expect run_command("develop x out.ppm")
      == CommandResult { exit_code: 2, stderr: "darkroom: \"x\": no such file or folder\n" }
    expect run_command("develop orange.raw out.ppm --curve sepia").exit_code == 2
    expect run_command("develop orange.raw ./orange.raw")
      == CommandResult { exit_code: 2, stderr: "darkroom: the output would overwrite the input\n" }
    expect read_file_bytes("orange.raw") == orange_raw()
  })
}

test "the variable that overrules the processor has to be true or false" with scenarios {
  with_tool(() => {
    setting = "DARKROOM_WIDE_VECTORS={each(true, false)}"
    expect run_command("{setting} develop orange.raw out.ppm") == CommandResult {}
    expect read_file_bytes("out.ppm") == flat_ppm(3, 4, [192, 128, 64])
    expect run_command("DARKROOM_WIDE_VECTORS=maybe develop orange.raw other.ppm").exit_code == 2
    expect read_file("other.ppm") is none
  })
}
