import server/scenarios { CommandResult, check_all_or_nothing, run_command, write_file }
import ./correction { uncorrected }
import ./samples { tall_raw }

// It starts a sync after every band.
fn develop_tall() -> u8 {
  file = StoredRaw.open("tall.raw") else return 2
  recipe = Recipe {
    correction: uncorrected,
    method: :bilinear,
    curve: :natural,
    has_wide_vectors: false,
  }

  develop(file, recipe, "out.ppm", bytes_per_sync: 100) catch _ { return 2 }
  0
}

test "whatever fails while cores share a picture, it's the old one or the new one" with scenarios {
  set_time_limit(120s)
  scenarios.run(develop_tall, autostart: false, () => {
    write_file("tall.raw", tall_raw())
    write_file("out.ppm", "old")
    check_all_or_nothing("")
    expect run_command("") == CommandResult {}
  })
}
