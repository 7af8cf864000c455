// These tests run the real main on a simulated machine.
import sim
import server/scenarios {
  CommandResult, check_all_or_nothing, check_concurrent, read_file, read_file_bytes, remove_file,
  run_command, start_command, write_file,
}
import ./helpers { LineEnds, with_line_ends }

const roof = "tile 4\nwall 3 by 1\nline 1,3 4,1 7,3\n"

fn with_tool(scene: fn()) {
  scenarios.run(main, autostart: false, files: [("roof.wall", roof)], scene)
}

// Runs the design with no options, and expects this report and nothing else.
fn check_prints(input: Str, stdout: Str) {
  with_tool(() => { expect run_command("", input) == CommandResult { stdout } })
}

test "a design is read from a file or from standard input" with scenarios {
  stdout = """
    Wall of 3 by 1: 1 stencil, 2 tiles to paint, 1 left blank
    Outlines run from 0,0 at a tile's top left to 4,4.

    Stencil 1: paint 2 tiles, 1 face up and 1 face down
      1,3 to 4,1

    Setting plan, facing the wall
       1^  1f^    .

    {report.flat_key}

    """
  with_tool(() => {
    expect run_command("roof.wall") == CommandResult { stdout }
    expect run_command("", input: roof) == CommandResult { stdout }
    expect run_command("", input: "\u{feff}{roof}") == CommandResult { stdout }
  })
}

test "a comment stops at a lone CR, U+2028 or U+2029" with scenarios {
  input = "# three slopes\rtile 4\r\nwall 3 by 1\n# first\rline 0,0 4,4 # second\u{2028}"
    + "line 4,4 8,0 # third\u{2029}line 8,0 12,2\r"
  stdout = """
    Wall of 3 by 1: 2 stencils, 3 tiles to paint, 0 left blank
    Outlines run from 0,0 at a tile's top left to 4,4.

    Stencil 1: paint 2 tiles
      0,0 to 4,4

    Stencil 2: paint 1 tile
      0,0 to 4,2

    Setting plan, facing the wall
      1^  1>  2^

    {report.flat_key}

    """
  check_prints(input, stdout)
}

test "a line that leaves the wall is refused, unless the wall is trimmed" with scenarios {
  stderr = "stencils: line 3: this draws from 1,1 to 5,1, but the wall only reaches from 0,0 to "
    + "4,4. To cut off what sticks out, add \"trim\" to the wall's line\n"
  with_tool(() => {
    expect run_command("", input: "tile 4\nwall 1 by 1\nline 1,1 5,1")
      == CommandResult { exit_code: 1, stderr }
    expect run_command("", input: "tile 4\nwall 1 by 1 trim\nline 1,1 5,1").stdout
      .contains("\n  1,1 to 4,1\n")
  })
}

test "a wall that's too large is an ordinary mistake" with scenarios {
  input = "# too large\rtile 4\r\n\u{2028}wall 1001 by 1000\nline 0,0 4,4\n"
  stderr = "stencils: line 4: a wall can't have more than 1,000,000 tiles\n"
  with_tool(() => {
    expect run_command("", input) == CommandResult { exit_code: 1, stderr }
  })
}

test "a missing design, a wrong option and --help" with scenarios {
  with_tool(() => {
    expect run_command("x")
      == CommandResult { exit_code: 2, stderr: "stencils: \"x\": no such file or folder\n" }
    expect run_command("--colour").exit_code == 2
    expect run_command("--help").stdout.contains("usage")
  })
}

test "a reader that goes away ends the tool with 141" with scenarios {
  with_tool(() => {
    process = start_command("roof.wall")
    process.close_output()
    expect process.wait_for_exit(1m) == 141
  })
}

test "--sheets saves a page, and the report is still printed" with scenarios {
  with_tool(() => {
    expect run_command("roof.wall --sheets roof.html") == run_command("roof.wall")
    expect read_file("roof.html") is some(page) and page.contains("the square is 130 mm")
    expect run_command("roof.wall --sheets roof.html --tile-mm 150").exit_code == 0
    expect read_file("roof.html") is some(larger) and larger.contains("the square is 150 mm")
    expect run_command("roof.wall --sheets nowhere/roof.html").exit_code == 3
    expect run_command("roof.wall --tile-mm 0").exit_code == 2
  })
}

test "sheets that are too wide for A4 say so, once on standard error and on each page"
    with scenarios {
  input = "tile 4\nwall 2 by 1\nline 0,0 4,4 8,2\n"
  (tile_mm, width) = each((167, 191), (200, 224))
  warning = "each sheet is {width} mm wide, so it needs paper larger than A4"
  with_tool(() => {
    expect run_command("--sheets big.html --tile-mm {tile_mm}", input)
      == CommandResult { stdout: run_command("", input).stdout, stderr: "stencils: {warning}\n" }
    expect read_file("big.html") is some(page) and page.count(warning) == 2
  })
}

test "nothing is said of A4 unless a sheet that's too wide is saved" with scenarios {
  with_tool(() => {
    expect run_command("roof.wall --sheets roof.html --tile-mm 166") == run_command("roof.wall")
    expect read_file("roof.html") is some(page) and not page.contains("A4")
    expect run_command("roof.wall --tile-mm 200") == run_command("roof.wall")

    blank = "tile 4\nwall 1 by 1\n"
    expect run_command("--sheets blank.html --tile-mm 200", blank) == run_command("", blank)

    unsaved = run_command("roof.wall --sheets nowhere/roof.html --tile-mm 200")
    expect unsaved.exit_code == 3 and not unsaved.stderr.contains("A4")
  })
}

const not_sheets = "stencils: --sheets only replaces earlier sheets\n"

test "--sheets never overwrites the design" with scenarios {
  with_tool(() => {
    expect run_command("roof.wall --sheets ./roof.wall")
      == CommandResult { exit_code: 2, stderr: not_sheets }
    expect read_file("roof.wall") == roof
  })
}

test "--sheets doesn't overwrite a design that's read from standard input" with scenarios {
  with_tool(() => {
    expect run_command("--sheets roof.wall", input: roof).exit_code == 2
    expect read_file("roof.wall") == roof
  })
}

test "--sheets doesn't overwrite a design whose lines end in a lone CR" with scenarios {
  saved = "# my wall\rtile 4\rwall 1 by 1\rline 0,4 4,0\r"
  with_tool(() => {
    write_file("old.wall", saved)
    expect run_command("roof.wall --sheets old.wall")
      == CommandResult { exit_code: 2, stderr: not_sheets }
    expect read_file("old.wall") == saved
  })
}

test "--sheets doesn't overwrite a design whose first comment is cut in two" with scenarios {
  saved = "# my{each("\r", "\u{2028}", "\u{2029}")}kitchen\n{roof}"
  with_tool(() => {
    write_file("old.wall", saved)
    expect run_command("old.wall").stderr.starts_with("stencils: line 2:")
    expect run_command("roof.wall --sheets old.wall").exit_code == 2
    expect read_file("old.wall") == saved
  })
}

test "--sheets spares a design with a slip, motifs alone, UTF-16 and another web page"
    with scenarios {
  shop = """
    <!DOCTYPE html>
    <html lang="en"><head><meta charset="utf-8"/><title>My shop</title></head><body>
    <p>Tiles for sale.</p>
    </body></html>

    """
  saved: List<u8> = each(
    concat(["Tile 4\nwall 1 by 1\nline 1,1 2,2\n"]),
    concat(["motif tulip\n  line 2,7 3,4 6,2\nend\n"]),
    concat([[u8(0xff), 0xfe], roof.bytes.flat_map(byte => [byte, 0])]),
    concat([shop]),
  )
  with_tool(() => {
    write_file("mine", saved)
    expect run_command("roof.wall --sheets mine")
      == CommandResult { exit_code: 2, stderr: not_sheets }
    expect read_file_bytes("mine") == saved
  })
}

// The shell leaves an empty file for `--sheets out.html > out.html`.
test "--sheets doesn't take an empty file for earlier sheets" with scenarios {
  with_tool(() => {
    write_file("out.html", "")
    expect run_command("roof.wall --sheets out.html")
      == CommandResult { exit_code: 2, stderr: not_sheets }
    expect read_file("out.html") == ""
  })
}

// What may come before a design's first statement.
table Preamble | written: Str {
  blank_line   | "\n"
  windows_line | "\r\n"
  indent       | " \t"
  comment      | "# één, <html>\n"
}

test "no run changes a design, whichever one it reads and however it reads it" (
  has_mark: Bool,
  preambles: List<Preamble>,
  is_finished: Bool,
  ends: LineEnds,
) with scenarios {
  mark = if has_mark { "\u{feff}" } else { "" }
  ending = if is_finished { "" } else { "motif tulip\n" }
  preamble = preambles.map(each => each.written).join("")
  saved = with_line_ends("{mark}{preamble}{roof}{ending}", ends)
  with_tool(() => {
    write_file("saved.wall", saved)
    for (operand, input) in [("saved.wall", ""), ("roof.wall", ""), ("", saved), ("", roof)] {
      outcome = run_command("--sheets saved.wall {operand}", input)
      expect read_file("saved.wall") == saved
      expect outcome.exit_code == 2 and outcome.stdout == ""
    }
  })
}

// Sheets that the first version of the program saved, for another wall.
const earlier_sheets = """
  <!DOCTYPE html>
  <html lang="en"><head><meta charset="utf-8"/><title>Stencils</title><style>
    body \{ font-family: sans-serif; \}
    section \{ break-before: page; break-inside: avoid; \}
    .wall \{ width: 100%; max-height: 80vh; \}
  </style></head><body>
  <h1>Setting plan</h1>
  <p>Wall of 1 by 1: 1 stencil, 1 tile to paint, 0 left blank.</p>
  <svg class="wall" viewBox="0 0 130 130">
  <g fill="#fbfaf4" stroke="#bbb" stroke-width="1.3"><rect x='0' y='0' width='130' height='130'/>
  </g>
  <g stroke="#1d3f8f" stroke-width="2.6" stroke-linecap="round"><use href='#s1' transform='matrix(1 0 0 1 0 0)'/>
  </g>
  <g fill="#b3401e" stroke="#fbfaf4" stroke-width="5.2" paint-order="stroke" font-size="26"><text x='0' y='0' dx='0.2em' dy='1em'>1^</text>
  </g>
  </svg>
  <p>Each tile shows its stencil&#39;s number, then f if it&#39;s painted with the stencil face down
  (turned over from left to right), then where the edge that was on top points: ^ &gt; v or &lt;.
  A dot is a blank tile.</p>
  <section><h2>Stencil 1: paint 1 tile</h2>
  <p>Print at 100%, so that the square is 130 mm wide. Prick the blue lines.</p>
  <svg width="154mm" height="154mm" viewBox="-12 -12 154 154">
  <text x="65" y="-4" font-size="5" text-anchor="middle">top of 1</text>
  <rect width="130" height="130" fill="none" stroke="#bbb" stroke-width="0.2"/>
  <g stroke="#1d3f8f" stroke-width="0.4" stroke-linecap="round"><path id="s1" d="M32.50 32.50L97.50 65.00"/></g>
  </svg></section>
  </body></html>

  """

// What all sheets share, before they say anything about their wall.
const shared_opening: Text = earlier_sheets.cut_text("<p>Wall of").0

// The file follows the sheets for as many bytes as `shared`, and then goes its own way.
test "no run changes a file that doesn't begin as sheets do" (shared: u16, rest: List<u8>)
    with scenarios {
  saved = concat([shared_opening.bytes[..shared % shared_opening.size], rest])
  if saved.starts_with(shared_opening) { return }
  with_tool(() => {
    write_file("mine", saved)
    for input in [roof, "{roof}circle"] {
      outcome = run_command("--sheets mine", input)
      expect read_file_bytes("mine") == saved
      expect outcome == CommandResult { exit_code: 2, stderr: not_sheets }
    }
  })
}

test "sheets of any sort replace earlier sheets of any sort" with scenarios {
  runs = [
    ("", roof),
    ("--tile-mm 200", delft),
    ("--flat", delft),
    ("", hall),
    ("", "tile 4\nwall 1 by 1"),
    ("", roof),
  ]
  with_tool(() => {
    write_file("old.html", earlier_sheets)
    for at, (options, input) in runs {
      expect run_command("--sheets old.html {options}", input)
        == run_command("--sheets new{at}.html {options}", input)
      expect read_file("new{at}.html") is some(page) and read_file("old.html") == page
    }
  })
}

test "a design with a mistake leaves the old sheets alone" with scenarios {
  with_tool(() => {
    write_file("roof.html", earlier_sheets)
    expect run_command("--sheets roof.html", input: "{roof}line 0,0 99,0").exit_code == 1
    expect read_file("roof.html") == earlier_sheets
  })
}

test "whatever fails, the sheets are the old ones or the new ones" with scenarios {
  with_tool(() => {
    write_file("roof.html", earlier_sheets)
    check_all_or_nothing("roof.wall --sheets roof.html")
  })
}

type Fate = spared | replaced | saved_afterwards

// Saves a file as out.html just before one of a run's file operations, and says what became of it.
fn save_during_run(operation: Int, had_sheets: Bool, saved: Str) -> Fate {
  if had_sheets { write_file("out.html", earlier_sheets) } else { remove_file("out.html") }
  (outcome, save) = sim.pause_at_file_operation(
    operation,
    1m,
    () => run_command("roof.wall --sheets out.html"),
    _ => write_file("out.html", saved),
  )

  if outcome.exit_code != 0 {
    expect outcome == CommandResult { exit_code: 2, stderr: not_sheets }
    expect read_file("out.html") == saved
    return :spared
  }

  expect outcome == run_command("roof.wall --sheets fresh.html")
  if save is none or read_file("out.html") == saved { return :saved_afterwards }
  expect read_file("out.html") == read_file("fresh.html")
  :replaced
}

test "a file that's saved at any step of a run is spared, but for the last instant" with scenarios {
  (had_sheets, saved) =
    (each(false, true), each(roof, "", earlier_sheets.replace("Stencils", "Old wall")))
  with_tool(() => {
    fates = List.filled_by(40, at => save_during_run(at + 1, had_sheets, saved))
    expect fates.last() == :saved_afterwards  // So no operation was left out.

    // The library takes five steps to rename the finished sheets over a file that it has checked.
    expect fates.count(fate => fate == :replaced) <= if had_sheets { 5 } else { 0 }
  })
}

test "two runs may save the same sheets at once" with scenarios {
  had_sheets = each(false, true)
  with_tool(() => {
    if had_sheets { write_file("out.html", earlier_sheets) }
    check_concurrent("roof.wall --sheets out.html", "roof.wall --sheets out.html --tile-mm 150")
  })
}

const kitchen: Str = embed "../examples/kitchen.wall"

test "the kitchen panel takes seven stencils" with scenarios {
  with_tool(() => {
    printed = run_command("--sheets kitchen.html", input: kitchen).stdout
    expect printed.starts_with("Wall of 10 by 7: 7 stencils, 70 tiles to paint, 0 left blank\n")
    expect printed.contains("""
      Setting plan, facing the wall
         4^   5^   5^   5^   5^   5^   5^   5^   5^   4>
         5<   6^   6>   6^   6>   6^   6>   6^   6>   5>
         5<   6<   6v   6<   6v   6<   6v   6<   6v   5>
         5<   7^   7^   1^   2^   3^   3^  7f^  7f^   5>
         5<   6^   6>   6^   6>   6^   6>   6^   6>   5>
         5<   6<   6v   6<   6v   6<   6v   6<   6v   5>
         4<   5v   5v   5v   5v   5v   5v   5v   5v   4v
      """)
  })
}

test "a design that isn't UTF-8 is refused" with scenarios {
  with_tool(() => {
    write_file("latin.wall", concat([roof, "# caf", [u8(0xe9)]]))
    expect run_command("latin.wall") == CommandResult {
      exit_code: 2,
      stderr: "stencils: the design has to be saved as UTF-8 text\n",
    }
  })
}

const delft: Str = embed "../examples/delft.wall"

test "three pictures with two styles of corner take five stencils" with scenarios {
  stdout = """
    Wall of 3 by 2: 5 stencils, 6 tiles to paint, 0 left blank
    Without layers it takes 6 stencils.
    Outlines run from 0,0 at a tile's top left to 8,8.

    Stencil 1: lay 2 times
      2,5 to 6,5
      4,2 to 6,5

    Stencil 2: lay 2 times
      3,6 to 4,3
      4,3 to 5,6

    Stencil 3: lay 2 times
      2,4 to 4,5
      4,5 to 5,3

    Stencil 4: lay 3 times
      0,1 to 1,0
      0,7 to 1,8
      7,0 to 8,1
      7,8 to 8,7

    Stencil 5: lay 3 times
      0,0 to 1,1
      0,8 to 1,7
      7,1 to 8,0
      7,7 to 8,8

    Kind A: paint 1 tile through 1^ + 4^
    Kind B: paint 1 tile through 2^ + 4^
    Kind C: paint 1 tile through 3^ + 4^
    Kind D: paint 1 tile through 1^ + 5^
    Kind E: paint 1 tile through 2^ + 5^
    Kind F: paint 1 tile through 3^ + 5^

    Setting plan, facing the wall
      A^  B^  C^
      D^  E^  F^

    Paint each kind of tile through all of its stencils. Each has its number, then f if it's face down
    (turned over from left to right), then where the edge that was on top points: ^ > v or <.
    The plan shows each tile's kind, then where the tile's top edge points. A dot is a blank tile.

    """
  with_tool(() => {
    write_file("delft.wall", delft)
    expect run_command("delft.wall --sheets delft.html") == CommandResult { stdout }
    expect read_file("delft.html") is some(page) and page.count("Kind ") == 6
  })
}

test "--flat paints each tile through one stencil" with scenarios {
  stdout = """
    Wall of 3 by 2: 6 stencils, 6 tiles to paint, 0 left blank
    Outlines run from 0,0 at a tile's top left to 8,8.

    Stencil 1: paint 1 tile
      0,1 to 1,0
      0,7 to 1,8
      2,5 to 6,5
      4,2 to 6,5
      7,0 to 8,1
      7,8 to 8,7

    Stencil 2: paint 1 tile
      0,1 to 1,0
      0,7 to 1,8
      3,6 to 4,3
      4,3 to 5,6
      7,0 to 8,1
      7,8 to 8,7

    Stencil 3: paint 1 tile
      0,1 to 1,0
      0,7 to 1,8
      2,4 to 4,5
      4,5 to 5,3
      7,0 to 8,1
      7,8 to 8,7

    Stencil 4: paint 1 tile
      0,0 to 1,1
      0,8 to 1,7
      2,5 to 6,5
      4,2 to 6,5
      7,1 to 8,0
      7,7 to 8,8

    Stencil 5: paint 1 tile
      0,0 to 1,1
      0,8 to 1,7
      3,6 to 4,3
      4,3 to 5,6
      7,1 to 8,0
      7,7 to 8,8

    Stencil 6: paint 1 tile
      0,0 to 1,1
      0,8 to 1,7
      2,4 to 4,5
      4,5 to 5,3
      7,1 to 8,0
      7,7 to 8,8

    Setting plan, facing the wall
      1^  2^  3^
      4^  5^  6^

    {report.flat_key}

    """
  with_tool(() => {
    expect run_command("--flat", input: delft) == CommandResult { stdout }
  })
}

test "layers share stencils, and a tile's mirror image is another kind" with scenarios {
  input = """
    # Both layers use one stencil. The third tile is the first turned, and the fourth is its mirror image.
    tile 4
    wall 5 by 1
    motif hook
      line 0,1 2,1
    end
    motif pair
      place hook
      layer hook
        place hook turn 90
      end
    end
    place pair
    place hook at 4,0 turn 180
    place pair at 8,0 turn 270
    place pair at 12,0 flip
    """
  stdout = """
    Wall of 5 by 1: 1 stencil, 4 tiles to paint, 1 left blank
    Without layers it takes 2 stencils.
    Outlines run from 0,0 at a tile's top left to 4,4.

    Stencil 1: lay 7 times, 5 face up and 2 face down
      0,1 to 2,1

    Kind A: paint 2 tiles through 1^ + 1>
    Kind B: paint 1 tile through 1v
    Kind C: paint 1 tile through 1f^ + 1f<

    Setting plan, facing the wall
      A^  B^  A<  C^   .

    {report.layered_key}

    """
  check_prints(input, stdout)
}

test "a one-way motif moves across its layers, and an ornament beside it may be face down"
    with scenarios {
  input = """
    # The letter and its underline move as one. The sprig is mirrored.
    tile 8
    wall 2 by 1
    motif L one-way
      layer letters
        line 2,1 2,4 4,4
      end
      line 1,5 5,5
    end
    mirror x 8
      layer sprigs
        line 5,7 7,6 7,4
      end
      place L
    end
    """
  stdout = """
    Wall of 2 by 1: 5 stencils, 2 tiles to paint, 0 left blank
    Without layers it takes 2 stencils.
    Outlines run from 0,0 at a tile's top left to 8,8.

    Stencil 1: lay 1 time
      1,5 to 5,5

    Stencil 2: lay 1 time
      3,5 to 7,5

    Stencil 3: lay 1 time
      2,1 to 2,4
      2,4 to 4,4

    Stencil 4: lay 1 time
      4,1 to 4,4
      4,4 to 6,4

    Stencil 5: lay 2 times, 1 face up and 1 face down
      5,7 to 7,6
      7,4 to 7,6

    Kind A: paint 1 tile through 1^ + 3^ + 5^
    Kind B: paint 1 tile through 2^ + 4^ + 5f^

    Setting plan, facing the wall
      A^  B^

    {report.layered_key}

    """
  check_prints(input, stdout)
}

test "a layer may hold a border, and layers go in order of first mention" with scenarios {
  input = """
    tile 4
    wall 3 by 3
    motif edge
      line 0,1 4,1
      layer ticks
        line 1,2 2,3
      end
    end
    motif knot
      line 1,4 1,1 4,1
    end
    layer frame
      border edge corner knot
    end
    layer ticks
      line 1,3 2,2
    end
    """
  stdout = """
    Wall of 3 by 3: 4 stencils, 8 tiles to paint, 1 left blank
    Without layers it takes 3 stencils.
    Outlines run from 0,0 at a tile's top left to 4,4.

    Stencil 1: lay 1 time
      1,3 to 2,2

    Stencil 2: lay 4 times
      1,2 to 2,3

    Stencil 3: lay 4 times
      1,1 to 1,4
      1,1 to 4,1

    Stencil 4: lay 4 times
      0,1 to 4,1

    Kind A: paint 1 tile through 1^ + 3^
    Kind B: paint 4 tiles through 2^ + 4^
    Kind C: paint 3 tiles through 3>

    Setting plan, facing the wall
      A^  B^  C^
      B<   .  B>
      Cv  Bv  C>

    {report.layered_key}

    """
  check_prints(input, stdout)
}

test "tiles with the same outlines are one kind, whichever layers they're in" with scenarios {
  input = """
    # The tiles' outlines are the same, in other layers. The last has one of them twice over.
    tile 4
    wall 3 by 1
    layer a
      line 1,1 3,1
      line 5,2 6,3
      line 9,1 11,1
    end
    layer b
      line 1,2 2,3
      line 7,1 5,1
      line 9,2 10,3
    end
    layer c
      line 11,1 10,1 9,1
    end
    """
  stdout = """
    Wall of 3 by 1: 2 stencils, 3 tiles to paint, 0 left blank
    Without layers it takes 1 stencil.
    Outlines run from 0,0 at a tile's top left to 4,4.

    Stencil 1: lay 3 times
      1,1 to 3,1

    Stencil 2: lay 3 times
      1,2 to 2,3

    Kind A: paint 3 tiles through 1^ + 2^

    Setting plan, facing the wall
      A^  A^  A^

    {report.layered_key}

    """
  check_prints(input, stdout)
}

test "the kinds after Z are AA and AB" with scenarios {
  input = """
    tile 8
    wall 16 by 2
    line 1,1 2,1
    layer ones
      repeat 8 by 2 step 16,8
        line 9,2 11,2
      end
    end
    layer twos
      repeat 4 by 2 step 32,8
        repeat 2
          line 17,3 20,3
        end
      end
    end
    layer fours
      repeat 2 by 2 step 64,8
        repeat 4
          line 33,4 37,4
        end
      end
    end
    layer eights
      repeat 8 by 2
        line 65,5 70,5
      end
    end
    layer second-row
      repeat 12
        line 1,14 7,14
      end
    end
    """
  stdout = """
    Wall of 16 by 2: 6 stencils, 32 tiles to paint, 0 left blank
    Without layers it takes 28 stencils.
    Outlines run from 0,0 at a tile's top left to 8,8.

    Stencil 1: lay 1 time
      1,1 to 2,1

    Stencil 2: lay 16 times
      1,2 to 3,2

    Stencil 3: lay 16 times
      1,3 to 4,3

    Stencil 4: lay 16 times
      1,4 to 5,4

    Stencil 5: lay 16 times
      1,5 to 6,5

    Stencil 6: lay 12 times
      1,6 to 7,6

    Kind A: paint 1 tile through 1^
    Kind B: paint 1 tile through 2^
    Kind C: paint 1 tile through 3^
    Kind D: paint 1 tile through 2^ + 3^
    Kind E: paint 1 tile through 4^
    Kind F: paint 1 tile through 2^ + 4^
    Kind G: paint 1 tile through 3^ + 4^
    Kind H: paint 1 tile through 2^ + 3^ + 4^
    Kind I: paint 1 tile through 5^
    Kind J: paint 1 tile through 2^ + 5^
    Kind K: paint 1 tile through 3^ + 5^
    Kind L: paint 1 tile through 2^ + 3^ + 5^
    Kind M: paint 2 tiles through 4^ + 5^
    Kind N: paint 2 tiles through 2^ + 4^ + 5^
    Kind O: paint 2 tiles through 3^ + 4^ + 5^
    Kind P: paint 2 tiles through 2^ + 3^ + 4^ + 5^
    Kind Q: paint 1 tile through 6^
    Kind R: paint 1 tile through 2^ + 6^
    Kind S: paint 1 tile through 3^ + 6^
    Kind T: paint 1 tile through 2^ + 3^ + 6^
    Kind U: paint 1 tile through 4^ + 6^
    Kind V: paint 1 tile through 2^ + 4^ + 6^
    Kind W: paint 1 tile through 3^ + 4^ + 6^
    Kind X: paint 1 tile through 2^ + 3^ + 4^ + 6^
    Kind Y: paint 1 tile through 5^ + 6^
    Kind Z: paint 1 tile through 2^ + 5^ + 6^
    Kind AA: paint 1 tile through 3^ + 5^ + 6^
    Kind AB: paint 1 tile through 2^ + 3^ + 5^ + 6^

    Setting plan, facing the wall
       A^   B^   C^   D^   E^   F^   G^   H^   I^   J^   K^   L^   M^   N^   O^   P^
       Q^   R^   S^   T^   U^   V^   W^   X^   Y^   Z^  AA^  AB^   M^   N^   O^   P^

    {report.layered_key}

    """
  check_prints(input, stdout)
}

test "a layered design has the same mistake with --flat as without" with scenarios {
  heading = "tile 4\nwall 2 by 1\nlayer rail\nline 0,2 8,2\n"
  input = heading
    + each("repeat 3\nlayer posts\nline 1,1 1,3\nend\nend\nend\n", "layer posts\nend\nend\n")
  with_tool(() => {
    refused = run_command("", input)
    expect refused.exit_code == 1 and refused.stdout == "" and refused.stderr.contains("line 5:")
    expect run_command("--flat", input) == refused
  })
}

test "a layer in an unused motif changes the report, and a blank wall has no kinds" with scenarios {
  input = "tile 4\nwall 2 by 1\nmotif m\nlayer a\nline 1,1 2,2\nend\nend\n"
  stdout = """
    Wall of 2 by 1: 0 stencils, 0 tiles to paint, 2 left blank
    Without layers it takes 0 stencils.
    Outlines run from 0,0 at a tile's top left to 4,4.

    Setting plan, facing the wall
      .  .

    {report.layered_key}

    """
  check_prints(input, stdout)
}

test "--flat saves the sheets that the design has without its layers" with scenarios {
  bare = delft.replace("layer corners\n", "").trim_suffix("end\n")
  with_tool(() => {
    expect run_command("--flat --sheets flat.html", delft)
      == run_command("--sheets bare.html", bare)
    expect read_file("flat.html") is some(page) and read_file("bare.html") == page
  })
}

const hall: Str = embed "../examples/hall.wall"

test "a stencil that I have is used, and keeps its page" with scenarios {
  stdout = """
    Wall of 4 by 1: 2 stencils (1 to prick), 4 tiles to paint, 0 left blank
    Outlines run from 0,0 at a tile's top left to 8,8.

    Stencil 1: paint 1 tile
      1,1 to 7,1

    Stencil 2 (have tulip): paint 3 tiles, 2 face up and 1 face down
      2,7 to 3,4
      3,4 to 6,2

    Setting plan, facing the wall
       1^   2>  2f^   2v

    {report.flat_key}

    """
  with_tool(() => {
    write_file("hall.wall", hall)
    expect run_command("hall.wall --sheets hall.html") == CommandResult { stdout }
    page = read_file("hall.html") else panic("no sheets were saved")
    expect page.contains("<p>Wall of 4 by 1: 2 stencils (1 to prick), 4 tiles to paint,")
    expect page.contains("""
      <h2>Stencil 1: paint 1 tile</h2>
      <p>Print at 100%, so that the square is 130 mm wide. Prick the blue lines.</p>
      """)
    expect page.contains("""
      <h2>Stencil 2 (have tulip): paint 3 tiles, 2 face up and 1 face down</h2>
      <p>Print at 100%, so that the square is 130 mm wide. You have this one.</p>
      """)
  })
}

test "the first have that will do is used, and the others aren't listed" with scenarios {
  input = """
    tile 8
    wall 3 by 1
    motif boat
      line 2,5 6,5 4,2
    end
    motif tulip
      line 2,7 3,4 6,2
    end
    motif leaning
      place tulip flip
    end
    place tulip
    place tulip at 8,0 turn 90
    have boat
    have leaning
    have tulip
    have leaning
    """
  stdout = """
    Wall of 3 by 1: 1 stencil (0 to prick), 2 tiles to paint, 1 left blank
    Outlines run from 0,0 at a tile's top left to 8,8.

    Stencil 1 (have leaning): paint 2 tiles, 0 face up and 2 face down
      2,2 to 5,4
      5,4 to 6,7

    Setting plan, facing the wall
      1f^  1f>    .

    {report.flat_key}

    """
  check_prints(input, stdout)
}

test "what sticks out of a stencil that I have is cut off" with scenarios {
  input = """
    tile 4
    wall 3 by 2
    motif roof size 8 by 4
      line 1,3 5,1 7,2
    end
    have roof
    line 11,3 9,2
    line 7,1 9,2
    line 3,7 1,3
    """
  stdout = """
    Wall of 3 by 2: 2 stencils (1 to prick), 4 tiles to paint, 2 left blank
    Outlines run from 0,0 at a tile's top left to 4,4.

    Stencil 1: paint 2 tiles, 1 face up and 1 face down
      1,3 to 3/2,4

    Stencil 2 (have roof): paint 2 tiles, 1 face up and 1 face down
      1,3 to 4,3/2

    Setting plan, facing the wall
       1^  1f<  2f^
       2<    .    .

    {report.flat_key}

    """
  check_prints(input, stdout)
}

test "layers use the stencils that I have" with scenarios {
  haves = """
    motif cuts
      mirror x 4 y 4
        line 0,1 1,0
      end
    end
    motif upturned
      place boat turn 180
    end
    have cuts
    have upturned
    """
  input = delft.replace("repeat 2 step", "{haves}\nrepeat 2 step")
  stdout = """
    Wall of 3 by 2: 5 stencils (3 to prick), 6 tiles to paint, 0 left blank
    Without layers it takes 6 stencils (6 to prick).
    Outlines run from 0,0 at a tile's top left to 8,8.

    Stencil 1 (have upturned): lay 2 times
      2,3 to 4,6
      2,3 to 6,3

    Stencil 2: lay 2 times
      3,6 to 4,3
      4,3 to 5,6

    Stencil 3: lay 2 times
      2,4 to 4,5
      4,5 to 5,3

    Stencil 4 (have cuts): lay 3 times
      0,1 to 1,0
      0,7 to 1,8
      7,0 to 8,1
      7,8 to 8,7

    Stencil 5: lay 3 times
      0,0 to 1,1
      0,8 to 1,7
      7,1 to 8,0
      7,7 to 8,8

    Kind A: paint 1 tile through 1v + 4^
    Kind B: paint 1 tile through 2^ + 4^
    Kind C: paint 1 tile through 3^ + 4^
    Kind D: paint 1 tile through 1v + 5^
    Kind E: paint 1 tile through 2^ + 5^
    Kind F: paint 1 tile through 3^ + 5^

    Setting plan, facing the wall
      A^  B^  C^
      D^  E^  F^

    {report.layered_key}

    """
  check_prints(input, stdout)
}

test "a have makes one stencil of all its layers, which suits --flat" with scenarios {
  input = """
    tile 8
    wall 2 by 1
    motif boat
      line 2,5 6,5 4,2
      layer corners
        line 0,1 1,0
      end
    end
    have boat
    place boat turn 90
    place boat at 8,0
    """
  in_layers = """
    Wall of 2 by 1: 2 stencils (2 to prick), 2 tiles to paint, 0 left blank
    Without layers it takes 1 stencil (0 to prick).
    Outlines run from 0,0 at a tile's top left to 8,8.

    Stencil 1: lay 2 times
      3,2 to 3,6
      3,6 to 6,4

    Stencil 2: lay 2 times
      7,0 to 8,1

    Kind A: paint 2 tiles through 1^ + 2^

    Setting plan, facing the wall
      A^  A<

    {report.layered_key}

    """
  flat = """
    Wall of 2 by 1: 1 stencil (0 to prick), 2 tiles to paint, 0 left blank
    Outlines run from 0,0 at a tile's top left to 8,8.

    Stencil 1 (have boat): paint 2 tiles
      0,1 to 1,0
      2,5 to 6,5
      4,2 to 6,5

    Setting plan, facing the wall
      1>  1^

    {report.flat_key}

    """
  with_tool(() => {
    expect run_command("", input) == CommandResult { stdout: in_layers }
    expect run_command("--flat", input) == CommandResult { stdout: flat }
  })
}

test "a stencil that I have is never face down for lettering, and plain tiles share the letter's"
    with scenarios {
  (haves, count, owned) = each(("have d", 1, ""), ("have d\nhave b", 0, " (have b)"))
  input = """
    tile 4
    wall 3 by 1
    motif b one-way
      line 1,0 1,3 3,2
    end
    motif d
      line 3,0 3,3 1,2
    end
    {haves}
    place b
    place d at 4,0
    place d at 8,0
    """
  stdout = """
    Wall of 3 by 1: 1 stencil ({count} to prick), 3 tiles to paint, 0 left blank
    Outlines run from 0,0 at a tile's top left to 4,4.

    Stencil 1{owned}: paint 3 tiles, 1 face up and 2 face down
      1,0 to 1,3
      1,3 to 3,2

    Setting plan, facing the wall
       1^  1f^  1f^

    {report.flat_key}

    """
  check_prints(input, stdout)
}

test "a have is refused inside a block, or if it leaves nothing on its tile" with scenarios {
  (input, blame) = each(
    (
      "tile 8\nwall 2 by 1\nmotif tulip\n  line 2,7 3,4 6,2\nend\nrepeat 2\n  place tulip\n  have tulip\nend\n",
      "line 8:",
    ),
    (
      "tile 4\nwall 2 by 1\nmotif far size 8 by 4\n  line 4,2 7,3\nend\nplace far\nhave far\n",
      "line 7:",
    ),
  )
  with_tool(() => {
    refused = run_command("", input)
    expect refused.exit_code == 1 and refused.stdout == "" and refused.stderr.contains(blame)
  })
}

test "a motif's name is plain text on the sheets" with scenarios {
  input = "{roof}motif a<b>&c\nline 1,3 4,1\nend\nhave a<b>&c"
  with_tool(() => {
    expect run_command("--sheets roof.html", input).stdout.contains("Stencil 1 (have a<b>&c):")
    expect read_file("roof.html") is some(page) and page.contains("(have a&lt;b&gt;&amp;c):")
  })
}

test "a # straight after a name is a mistake" with scenarios {
  hook = "line 1,0 1,3 3,2\nend\n"
  (statements, line_number) = each(
    ("motif b#1 one-way\n{hook}mirror x 4\nplace b#1\nend\n", 3),
    ("motif a\n{hook}place a#2 at 4,0\n", 6),
    ("layer blue#1\n{hook}layer blue#2\n{hook}", 3),
  )
  stderr =
    "stencils: line {line_number}: a name can't hold #, and a comment after it needs a space\n"
  with_tool(() => {
    expect run_command("", input: "tile 4\nwall 2 by 1\n{statements}")
      == CommandResult { exit_code: 1, stderr }
  })
}

test "any other # starts a comment" with scenarios {
  input = """
    tile 4
    wall 3 by 1
    motif a #1
      line 1,0 1,3 3,2#hook
    end#done
    place a #2 at 8,0
    place a at 4,0#second
    """
  stdout = """
    Wall of 3 by 1: 1 stencil, 2 tiles to paint, 1 left blank
    Outlines run from 0,0 at a tile's top left to 4,4.

    Stencil 1: paint 2 tiles
      1,0 to 1,3
      1,3 to 3,2

    Setting plan, facing the wall
      1^  1^   .

    {report.flat_key}

    """
  with_tool(() => {
    write_file("old.html", earlier_sheets)
    expect run_command("--sheets old.html", input) == CommandResult { stdout }
  })
}

fn two_layers(first: Str, second: Str) -> Text {
  "tile 4\nwall 1 by 1\nlayer {first}\n  line 1,1 2,1\nend\nlayer {second}\n  line 1,2 3,3\nend\n"
}

test "a name with a no-break space after it is a mistake" with scenarios {
  stderr = "stencils: line 6: a name can't hold U+00A0, which is a space, a control character or "
    + "invisible\n"
  with_tool(() => {
    expect run_command("", input: two_layers("a", "a\u{a0}"))
      == CommandResult { exit_code: 1, stderr }
  })
}

test "a layer's name is the same whether or not its accents are composed" with scenarios {
  input = two_layers("orchidee\u{eb}n", "orchideee\u{308}n")
  stdout = """
    Wall of 1 by 1: 1 stencil, 1 tile to paint, 0 left blank
    Without layers it takes 1 stencil.
    Outlines run from 0,0 at a tile's top left to 4,4.

    Stencil 1: lay 1 time
      1,1 to 2,1
      1,2 to 3,3

    Kind A: paint 1 tile through 1^

    Setting plan, facing the wall
      A^

    {report.layered_key}

    """
  check_prints(input, stdout)
}
