// Tests the command line, by running the real main on a simulated machine. The tests in command/
// run it in the same way, with a file for each subject.
import server/scenarios { CommandResult, read_file, run_command, start_command, write_file }
import ./command/samples { roof }

pub fn with_tool(scene: fn()) {
  scenarios.run(main, autostart: false, files: [("roof.wall", roof)], scene)
}

// Runs the design with no options, and expects this report and nothing else.
pub fn check_prints(input: Str, stdout: Str) {
  with_tool(() => { expect run_command("", input) == CommandResult { stdout } })
}

test "a design is read from a file or from standard input" with scenarios {
  stdout = """
    Wall of 3 by 1: 1 stencil, 2 tiles to paint, 1 left blank
    Outlines run from 0,0 at a tile's top left to 4,4.

    Stencil 1: paint 2 tiles, 1 face up and 1 face down
      1,3 to 4,1

    Setting plan, facing the wall
       1^  1f^    .

    {report.flat_key}

    """
  with_tool(() => {
    expect run_command("roof.wall") == CommandResult { stdout }
    expect run_command("", input: roof) == CommandResult { stdout }
    expect run_command("", input: "\u{feff}{roof}") == CommandResult { stdout }
  })
}

test "a comment stops at a lone CR, U+2028 or U+2029" with scenarios {
  input = "# three slopes\rtile 4\r\nwall 3 by 1\n# first\rline 0,0 4,4 # second\u{2028}"
    + "line 4,4 8,0 # third\u{2029}line 8,0 12,2\r"
  stdout = """
    Wall of 3 by 1: 2 stencils, 3 tiles to paint, 0 left blank
    Outlines run from 0,0 at a tile's top left to 4,4.

    Stencil 1: paint 2 tiles
      0,0 to 4,4

    Stencil 2: paint 1 tile
      0,0 to 4,2

    Setting plan, facing the wall
      1^  1>  2^

    {report.flat_key}

    """
  check_prints(input, stdout)
}

test "a comment that's cut in two by a lone CR, U+2028 or U+2029 is a mistake" with scenarios {
  with_tool(() => {
    write_file("old.wall", "# my{each("\r", "\u{2028}", "\u{2029}")}kitchen\n{roof}")
    expect run_command("old.wall").stderr.starts_with("stencils: line 2:")
  })
}

test "a line that leaves the wall is refused, unless the wall is trimmed" with scenarios {
  stderr = "stencils: line 3: this draws from 1,1 to 5,1, but the wall only reaches from 0,0 to "
    + "4,4. To cut off what sticks out, add \"trim\" to the wall's line\n"
  with_tool(() => {
    expect run_command("", input: "tile 4\nwall 1 by 1\nline 1,1 5,1")
      == CommandResult { exit_code: 1, stderr }
    expect run_command("", input: "tile 4\nwall 1 by 1 trim\nline 1,1 5,1").stdout
      .contains("\n  1,1 to 4,1\n")
  })
}

test "a wall that's too large is an ordinary mistake" with scenarios {
  input = "# too large\rtile 4\r\n\u{2028}wall 1001 by 1000\nline 0,0 4,4\n"
  stderr = "stencils: line 4: a wall can't have more than 1,000,000 tiles\n"
  with_tool(() => {
    expect run_command("", input) == CommandResult { exit_code: 1, stderr }
  })
}

test "a missing design, a wrong option and --help" with scenarios {
  with_tool(() => {
    expect run_command("x")
      == CommandResult { exit_code: 2, stderr: "stencils: \"x\": no such file or folder\n" }
    expect run_command("--colour").exit_code == 2
    expect run_command("--help").stdout.contains("usage")
  })
}

test "a reader that goes away ends the tool with 141" with scenarios {
  with_tool(() => {
    process = start_command("roof.wall")
    process.close_output()
    expect process.wait_for_exit(1m) == 141
  })
}

test "--sheets saves a page, and the report is still printed" with scenarios {
  with_tool(() => {
    expect run_command("roof.wall --sheets roof.html") == run_command("roof.wall")
    expect read_file("roof.html") is some(page) and page.contains("the square is 130 mm")
    expect run_command("roof.wall --sheets roof.html --tile-mm 150").exit_code == 0
    expect read_file("roof.html") is some(larger) and larger.contains("the square is 150 mm")
    expect run_command("roof.wall --sheets nowhere/roof.html").exit_code == 3
    expect run_command("roof.wall --tile-mm 0").exit_code == 2
  })
}

test "sheets that are too wide for A4 say so, once on standard error and on each page"
    with scenarios {
  input = "tile 4\nwall 2 by 1\nline 0,0 4,4 8,2\n"
  (tile_mm, width) = each((167, 191), (200, 224))
  warning = "each sheet is {width} mm wide, so it needs paper larger than A4"
  with_tool(() => {
    expect run_command("--sheets big.html --tile-mm {tile_mm}", input)
      == CommandResult { stdout: run_command("", input).stdout, stderr: "stencils: {warning}\n" }
    expect read_file("big.html") is some(page) and page.count(warning) == 2
  })
}

test "nothing is said of A4 unless a sheet that's too wide is saved" with scenarios {
  with_tool(() => {
    expect run_command("roof.wall --sheets roof.html --tile-mm 166") == run_command("roof.wall")
    expect read_file("roof.html") is some(page) and not page.contains("A4")
    expect run_command("roof.wall --tile-mm 200") == run_command("roof.wall")

    blank = "tile 4\nwall 1 by 1\n"
    expect run_command("--sheets blank.html --tile-mm 200", blank) == run_command("", blank)

    unsaved = run_command("roof.wall --sheets nowhere/roof.html --tile-mm 200")
    expect unsaved.exit_code == 3 and not unsaved.stderr.contains("A4")
  })
}

test "a design that isn't UTF-8 is refused" with scenarios {
  with_tool(() => {
    write_file("latin.wall", concat([roof, "# caf", [u8(0xe9)]]))
    expect run_command("latin.wall") == CommandResult {
      exit_code: 2,
      stderr: "stencils: the design has to be saved as UTF-8 text\n",
    }
  })
}
