// These tests run the real main on a simulated machine.
import server/scenarios { CommandResult, read_file, run_command }

fn with_tool(scene: fn()) { scenarios.run(main, autostart: false, files: [], scene) }

test "prints a sheet, or saves the same one" with scenarios {
  set_time_limit(120s)
  with_tool(() => {
    expected = sheet.svg(puzzle.make(1, :easy))
    expect expected.contains("Puzzle 1, easy")
    expect run_command("1 --level easy") == CommandResult { stdout: expected }
    expect run_command("1 -l easy -o sheet.svg") == CommandResult {}
    expect read_file("sheet.svg") == expected
  })
}

test "--key prints the same puzzle's key" with scenarios {
  set_time_limit(120s)
  with_tool(() => {
    expect run_command("1 -l easy --key")
      == CommandResult { stdout: key.svg(puzzle.make(1, :easy)) }
  })
}

test "a wrong command line exits with 2, and prints no page" with scenarios {
  with_tool(() => {
    result = run_command(each("", "x", "1.5", "1 2", "1 --level huge", "9223372036854775808"))
    expect result.exit_code == 2 and result.stdout == ""
  })
}
