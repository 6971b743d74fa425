// These tests run the real main on a simulated machine.
import server/scenarios { CommandResult, run_command, write_file }
import ./fixtures { example_marks, example_report }

fn with_tool(scene: fn()) {
  scenarios.run(
    main,
    autostart: false,
    files: [("report", example_report), ("marks", example_marks)],
    scene,
  )
}

test "sheet prints each line beside an empty margin" with scenarios {
  with_tool(() => {
    write_file("short", "ROOM: A\n\u{c}PAGE 2\n")
    expect run_command("sheet short") == CommandResult {
      stdout: "{marks.instructions}\n            1 |ROOM: A\n            2 |\n            2 |PAGE 2\n",
    }
  })
}

test "a file that can't be read is named" with scenarios {
  with_tool(() => {
    expect run_command("sheet x")
      == CommandResult { exit_code: 2, stderr: "kennel: \"x\": no such file or folder\n" }
  })
}

test "learn shows the fixed features" with scenarios {
  with_tool(() => {
    shown = run_command("learn marks").stdout
    expect shown.contains("\nsubtotal  column 3       SUBTOTAL FOR … : <number>\n")
    expect shown.contains("\nanimal    columns 8-16   ANIMAL ID, shaped like A9\n")
  })
}

test "what classify prints can be used as marks" with scenarios {
  with_tool(() => {
    first = run_command("classify report -m marks")
    expect first.exit_code == 0
    expect first.stdout.contains("\nroom        6 |ROOM: DOG RUN 1\n")
    write_file("all", first.stdout)
    expect run_command("classify report -m all") == first
  })
}

test "classify points out an unclassified line" with scenarios {
  with_tool(() => {
    write_file("odd", "JAM\n")
    expect run_command("classify odd -m marks")
      == CommandResult { exit_code: 1, stdout: "?           1 |JAM\n" }
  })
}

test "a sheet that nobody has marked is refused" with scenarios {
  with_tool(() => {
    write_file("unmarked", run_command("sheet report").stdout)
    expect run_command("learn unmarked") == CommandResult {
      exit_code: 2,
      stderr: "kennel: in the marks, no line is marked as 'page'\n",
    }
  })
}
