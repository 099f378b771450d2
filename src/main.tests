// These tests run the real main on a simulated machine.
import server/scenarios { CommandResult, run_command }

test "a grid's entries are listed" with scenarios {
  scenarios.run(main, autostart: false, files: [("grid", "AT\n#O\n")], () => {
    expect run_command("grid") == CommandResult { stdout: "1-Across AT\n2-Down TO\n" }
  })
}
