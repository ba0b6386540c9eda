// Which of several mistakes is told.
import server/scenarios { remove_file, write_file }
import ../fixtures { polygon }
import ./surveys {
  plain, plains_report, refused, with_plains, write_areas, write_measurements, write_plains_scene,
  write_reserves,
}

test "a missing areas.geojson is told before a missing reserves.csv" with scenarios {
  with_plains(4, [], () => {
    for name in ["areas.geojson", "reserves.csv"] { remove_file("survey/{name}") }
    expect plains_report() == refused(2, "survey/areas.geojson: no such file or folder")
  })
}

test "an areas.geojson that isn't text is told before a mistake in the scenes" with scenarios {
  with_plains(4, [], () => {
    write_file("survey/areas.geojson", [u8(0xff)])
    write_file("survey/scenes/2027-01-03-red.hdr", "")
    outcome = plains_report()
    expect outcome.exit_code == 2 and outcome.stderr.contains("survey/areas.geojson: ")
  })
}

test "each step's mistake is told before those of the later steps" with scenarios {
  with_plains(4, [], () => {
    // Each new mistake takes the place of the one before.
    write_plains_scene("2026-12-10")
    write_file("survey/scenes/2026-12-10-red.bil", "")
    expect plains_report().stderr.contains("scenes/2026-12-10-red.bil: it has 0 bytes")

    write_measurements("")
    expect plains_report().stderr.contains("grass.csv: 3 measurements on clear ground are needed")

    write_measurements("2027-01-02,1e20,0,400")
    expect plains_report() == refused(1, "grass.csv: line 2: that's not a place on Earth")

    write_reserves(["Nowhere,2027-01-01,"])
    expect plains_report() == refused(1, "reserves.csv: line 2: no area is called Nowhere")
    expect plains_report("--at Saltlick") == refused(2, "--at: no area is called Saltlick")

    write_areas([])
    expect plains_report("--at Saltlick") == refused(1, "areas.geojson: there are no areas")

    write_file("survey/scenes/2027-01-03-red.hdr", "")
    expect plains_report() == refused(1, "scenes/2027-01-03-red.hdr: NBITS is missing")

    for name in ["grass.csv", "reserves.csv", "areas.geojson"] {
      remove_file("survey/{name}")
      expect plains_report() == refused(2, "survey/{name}: no such file or folder")
    }
  })
}

test "a corner that's not on Earth is told before a far one of the same area" with scenarios {
  ring = "[[182000, 9788000], [184000, 978800], [184000, 97900000], [182000, 9790000]]"
  with_plains(4, [], () => {
    write_areas([plain(0), polygon("East Ridge", ring), plain(2), plain(3)])
    expect plains_report()
      == refused(1, "areas.geojson: East Ridge has a corner that's not on Earth")
  })
}
