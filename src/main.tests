// These tests run the real main on a simulated machine.
import server/scenarios { CommandResult, run_command }

const example_rules: [u8] = embed "../example/rules.json"

test "preview checks the rules" with scenarios {
  scenarios.run(main, autostart: false, files: [("rules.json", example_rules)], () => {
    expect run_command("preview rules.json") == CommandResult {}
    expect run_command("preview x")
      == CommandResult { exit_code: 1, stderr: "miqat: \"x\": no such file or folder\n" }
  })
}
