// A truncated or malformed file is refused. src/raw.tests and src/ppm.tests have each kind of
// damage.
import server/scenarios { read_file, run_command, write_file }
import ./main { refused, with_tool }
import ./samples { flat_ppm, orange_raw }

test "a raw file that's cut short anywhere is refused, and the old picture is kept" with scenarios {
  with_tool(() => {
    write_file("out.ppm", "old")
    for size in 0..orange_raw().size {
      write_file("cut.raw", orange_raw()[..size])
      expect run_command("develop cut.raw out.ppm") == refused("cut.raw", "it's truncated")
      expect read_file("out.ppm") == "old"
    }
  })
}

test "a raw file that's only a signature prints nothing of a picture" with scenarios {
  with_tool(() => {
    write_file("cut.raw", "WINGRAW1")
    expect run_command("develop cut.raw -") == refused("cut.raw", "it's truncated")
  })
}

test "a malformed raw file is refused, and no picture is made" with scenarios {
  var flipped = orange_raw()
  flipped[flipped.size - 6] ^= 1
  (contents, reason) = each(
    (flipped, "one of its rows is damaged"),
    (orange_raw() + [0], "there's more data after its last row"),
    (flat_ppm(3, 4, [1, 2, 3]), "it isn't a wing raw file"),
  )

  with_tool(() => {
    write_file("bad.raw", contents)
    expect run_command("develop bad.raw out.ppm") == refused("bad.raw", reason)
    expect read_file("out.ppm") is none
  })
}

test "shoot refuses a damaged picture" with scenarios {
  flat = flat_ppm(2, 2, [1, 2, 3])
  (contents, reason) = each(
    (copy flat[..flat.size - 1], "it's truncated"),
    (flat + [0], "there's more data after its last row"),
    (orange_raw(), "it isn't a binary PPM picture"),
  )

  with_tool(() => {
    write_file("bad.ppm", contents)
    expect run_command("shoot bad.ppm out.raw") == refused("bad.ppm", reason)
    expect read_file("out.raw") is none
  })
}
