// These tests run the real main on a simulated machine.
import server/scenarios { CommandResult, run_command, start_command }

const roof = "tile 4\nwall 3 by 1\nline 1,3 4,1 7,3\n"

fn with_tool(scene: fn()) {
  scenarios.run(main, autostart: false, files: [("roof.wall", roof)], scene)
}

test "a design is read from a file or from standard input" with scenarios {
  stdout = """
    Wall of 3 by 1: 1 stencil, 2 tiles to paint, 1 left blank
    Outlines run from 0,0 at a tile's top left to 4,4.

    Stencil 1: paint 2 tiles, 1 face up and 1 face down
      1,3 to 4,1

    Setting plan, facing the wall
       1^  1f^    .

    {report.key}

    """
  with_tool(() => {
    expect run_command("roof.wall") == CommandResult { stdout }
    expect run_command("", input: roof) == CommandResult { stdout }
    expect run_command("", input: "\u{feff}{roof}") == CommandResult { stdout }
  })
}

test "a line that leaves the wall is refused, unless the wall is trimmed" with scenarios {
  stderr = "stencils: line 3: this draws from 1,1 to 5,1, but the wall only reaches from 0,0 to "
    + "4,4. To cut off what sticks out, add \"trim\" to the wall's line\n"
  with_tool(() => {
    expect run_command("", input: "tile 4\nwall 1 by 1\nline 1,1 5,1")
      == CommandResult { exit_code: 1, stderr }
    expect run_command("", input: "tile 4\nwall 1 by 1 trim\nline 1,1 5,1").stdout
      .contains("\n  1,1 to 4,1\n")
  })
}

test "a missing design, a wrong option and --help" with scenarios {
  with_tool(() => {
    expect run_command("x")
      == CommandResult { exit_code: 2, stderr: "stencils: \"x\": no such file or folder\n" }
    expect run_command("--colour").exit_code == 2
    expect run_command("--help").stdout.contains("usage")
  })
}

test "a reader that goes away ends the tool with 141" with scenarios {
  with_tool(() => {
    process = start_command("roof.wall")
    process.close_output()
    expect process.wait_for_exit(1m) == 141
  })
}
