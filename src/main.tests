// These tests run the real main on a simulated machine.
import server/scenarios { CommandResult, run_command }

test "a mistake is reported by its line" with scenarios {
  scenarios.run(main, autostart: false, files: [("a.txt", "joint 1 2\njoint 1 95\n")], () => {
    expect run_command("a.txt")
      == CommandResult { exit_code: 1, stderr: "a.txt:2: the dip must be a number from 0 to 90\n" }
  })
}
