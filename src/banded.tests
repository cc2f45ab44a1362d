// Bands give the answers and the refusals that a stream does.
import server/scenarios { CommandResult, read_file, read_file_bytes, run_command, write_file }
import ./main { refused, with_tool }
import ./raw
import ./samples { flat_ppm, flipped_tall_raw, tall_raw }

test "develop gives the same picture from bands as from a stream" with scenarios {
  options = "--method {each("homogeneity", "bilinear")} --exposure {each(100, 40)}"
  with_tool(() => {
    write_file("tall.raw", tall_raw())
    expect run_command("develop tall.raw bands.ppm {options}") == CommandResult {}
    expect run_command("develop - stream.ppm {options}", input: tall_raw()) == CommandResult {}
    expect read_file_bytes("bands.ppm") == read_file_bytes("stream.ppm")
  })
}

test "measure gives the same report from bands as from a stream" with scenarios {
  option = "--exposure {each(100, 40)}"
  with_tool(() => {
    write_file("tall.raw", tall_raw())
    write_file("tall.ppm", flat_ppm(3, 1201, [90, 100, 110]))
    piped = run_command("measure tall.ppm - {option}", input: tall_raw())
    expect piped.exit_code == 0 and run_command("measure tall.ppm tall.raw {option}") == piped
  })
}

test "a damaged row is found in any band" with scenarios {
  damaged = flipped_tall_raw(each(1, 542, 1201))
  with_tool(() => {
    write_file("bad.raw", damaged)
    write_file("out.ppm", "old")
    expect run_command("develop bad.raw out.ppm")
      == refused("bad.raw", "one of its rows is damaged")
    expect read_file("out.ppm") == "old"
    write_file("tall.ppm", flat_ppm(3, 1201, [90, 100, 110]))
    expect run_command("measure tall.ppm bad.raw")
      == refused("bad.raw", "one of its rows is damaged")
  })
}

// The lower part brings the checksum before it, so only the one row above the join can show it. The
// bands meet at rows 544 and 1,088, and each reads up to eleven rows beyond its own.
test "two good files that are joined at any row near a band's edge are refused" with scenarios {
  join = raw.row_offset(3, each(533, 534, 535, 544, 545, 554, 555, 1078, 1088)) - raw.checksum_size
  with_tool(() => {
    write_file("joined.raw", tall_raw(1)[..join] + tall_raw(2)[join..])
    write_file("tall.ppm", flat_ppm(3, 1201, [90, 100, 110]))
    damaged = refused("joined.raw", "one of its rows is damaged")
    expect run_command("develop joined.raw out.ppm --method bilinear") == damaged
    expect read_file("out.ppm") is none
    expect run_command("measure tall.ppm joined.raw") == damaged
  })
}

test "a file with bands is refused if it's a byte too short or too long" with scenarios {
  whole = tall_raw()
  (contents, reason) = each(
    (copy whole[..whole.size - 1], "it's truncated"),
    (whole + [0], "there's more data after its last row"),
  )

  with_tool(() => {
    write_file("bad.raw", contents)
    expect run_command("develop bad.raw out.ppm --method bilinear") == refused("bad.raw", reason)
    expect read_file("out.ppm") is none
  })
}
