// These tests run the real main on a simulated machine.
import server/scenarios { run_command }

test "there's help" with scenarios {
  scenarios.run(main, autostart: false, () => {
    expect run_command("--help").stdout.contains("usage")
  })
}
