// These tests run the real main on a simulated machine.
import server/scenarios { CommandResult, run_command, write_file }

const example_report: Str = embed "../examples/report.txt"

fn with_tool(scene: fn()) {
  scenarios.run(main, autostart: false, files: [("report", example_report)], scene)
}

test "sheet prints each line beside an empty margin" with scenarios {
  with_tool(() => {
    write_file("short", "ROOM: A\n\u{c}PAGE 2\n")
    expect run_command("sheet short") == CommandResult {
      stdout: "{marks.instructions}\n            1 |ROOM: A\n            2 |PAGE 2\n",
    }
  })
}

test "a file that can't be read is named" with scenarios {
  with_tool(() => {
    expect run_command("sheet x")
      == CommandResult { exit_code: 2, stderr: "kennel: \"x\": no such file or folder\n" }
  })
}
