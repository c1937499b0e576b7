// These tests run the real main on a simulated machine.
import server/scenarios { CommandResult, run_command, write_file }

const example_rules: [u8] = embed "../example/rules.json"
const example_timetable: [u8] = embed "../example/timetable.csv"

fn with_example(scene: fn()) {
  files: [(Str, [u8])] = [("rules.json", example_rules), ("times.csv", example_timetable)]
  scenarios.run(main, autostart: false, files: files, scene)
}

fn refused(message: Str) -> CommandResult {
  CommandResult { exit_code: 1, stderr: "miqat: {message}\n" }
}

test "preview says which file is wrong" with scenarios {
  with_example(() => {
    expect run_command("preview rules.json times.csv").exit_code == 0
    expect run_command("preview x times.csv") == refused(`"x": no such file or folder`)
    write_file("times.csv", "fajr\n")
    expect run_command("preview rules.json times.csv")
      == refused("times.csv: there's no column named date")
  })
}
