// Which files --sheets replaces, and which it spares.
import sim
import server/scenarios {
  CommandResult, check_all_or_nothing, check_concurrent, read_file, read_file_bytes, remove_file,
  run_command, write_file,
}
import /src/helpers { LineEnds, with_line_ends }
import /src/main { with_tool }
import ./samples { delft, earlier_sheets, hall, roof }

const not_sheets = "stencils: --sheets only replaces earlier sheets\n"

// No run may change a file with these contents, whichever design it reads and however it reads it.
fn check_spared(saved: [u8]) {
  var runs: List<(Text, Text)> = [("roof.wall", ""), ("", roof), ("", "{roof}circle")]
  if saved.utf8() is some(text) { runs.extend([("./mine", ""), ("", text)]) }
  with_tool(() => {
    write_file("mine", saved)
    for (operand, input) in runs {
      outcome = run_command("--sheets mine {operand}", input)
      expect read_file_bytes("mine") == saved
      expect outcome == CommandResult { exit_code: 2, stderr: not_sheets }
    }
  })
}

const shop = """
  <!DOCTYPE html>
  <html lang="en"><head><meta charset="utf-8"/><title>My shop</title></head><body>
  <p>Tiles for sale.</p>
  </body></html>

  """

test "--sheets spares a design, whether or not it has a slip, and another web page" with scenarios {
  check_spared(
    each(
      roof,
      "\u{feff}\n\r\n \t# één, <html>\n{roof}motif tulip\n",
      "# my wall\rtile 4\rwall 1 by 1\rline 0,4 4,0\r",
      "# my\rkitchen\n{roof}",
      "# my\u{2028}kitchen\n{roof}",
      "# my\u{2029}kitchen\n{roof}",
      "Tile 4\nwall 1 by 1\nline 1,1 2,2\n",
      "motif tulip\n  line 2,7 3,4 6,2\nend\n",
      shop,
    )
  )
}

test "--sheets spares a design that's saved as UTF-16" with scenarios {
  check_spared(concat([[u8(0xff), 0xfe], roof.bytes.flat_map(byte => [byte, 0])]))
}

// The shell leaves an empty file for `--sheets out.html > out.html`.
test "--sheets doesn't take an empty file for earlier sheets" with scenarios { check_spared([]) }

test "--sheets spares any jumble of a design's lines" (picks: List<u8>, ends: LineEnds)
    with scenarios {
  scraps = [roof, "\u{feff}", "\n", "\r\n", " \t", "# één, <html>\n", "motif tulip\n"]
  check_spared(with_line_ends(picks.map(pick => scraps[pick % scraps.size]).join(""), ends))
}

// What all sheets share, before they say anything about their wall.
const shared_opening: Text = earlier_sheets.cut_text("<p>Wall of").0

// The file follows the sheets for as many bytes as `shared`, and then goes its own way.
test "no run changes a file that doesn't begin as sheets do" (shared: u16, rest: List<u8>)
    with scenarios {
  saved = concat([shared_opening.bytes[..shared % shared_opening.size], rest])
  if not saved.starts_with(shared_opening) { check_spared(saved) }
}

test "a design that can't be read is reported before a file that has to be spared" with scenarios {
  stderr = "stencils: \"missing.wall\": no such file or folder\n"
  with_tool(() => {
    write_file("mine.txt", "Glaze recipe\n")
    expect run_command("missing.wall --sheets mine.txt") == CommandResult { exit_code: 2, stderr }
    expect read_file("mine.txt") == "Glaze recipe\n"
  })
}

test "sheets of any sort replace earlier sheets of any sort" with scenarios {
  runs = [
    ("", roof),
    ("--tile-mm 200", delft),
    ("--flat", delft),
    ("", hall),
    ("", "tile 4\nwall 1 by 1"),
    ("", roof),
  ]
  with_tool(() => {
    write_file("old.html", earlier_sheets)
    for at, (options, input) in runs {
      expect run_command("--sheets old.html {options}", input)
        == run_command("--sheets new{at}.html {options}", input)
      expect read_file("new{at}.html") is some(page) and read_file("old.html") == page
    }
  })
}

test "a design with a mistake leaves the old sheets alone" with scenarios {
  with_tool(() => {
    write_file("roof.html", earlier_sheets)
    expect run_command("--sheets roof.html", input: "{roof}line 0,0 99,0").exit_code == 1
    expect read_file("roof.html") == earlier_sheets
  })
}

test "whatever fails, the sheets are the old ones or the new ones" with scenarios {
  with_tool(() => {
    write_file("roof.html", earlier_sheets)
    check_all_or_nothing("roof.wall --sheets roof.html")
  })
}

type Fate = spared | replaced | saved_afterwards

// Saves a file as out.html just before one of a run's file operations, and says what became of it.
fn save_during_run(operation: Int, had_sheets: Bool, saved: Str) -> Fate {
  if had_sheets { write_file("out.html", earlier_sheets) } else { remove_file("out.html") }
  (outcome, save) = sim.pause_at_file_operation(
    operation,
    1m,
    () => run_command("roof.wall --sheets out.html"),
    _ => write_file("out.html", saved),
  )

  if outcome.exit_code != 0 {
    expect outcome == CommandResult { exit_code: 2, stderr: not_sheets }
    expect read_file("out.html") == saved
    return :spared
  }

  expect outcome == run_command("roof.wall --sheets fresh.html")
  if save is none or read_file("out.html") == saved { return :saved_afterwards }
  expect read_file("out.html") == read_file("fresh.html")
  :replaced
}

test "a file that's saved at any step of a run is spared, but for the last instant" with scenarios {
  (had_sheets, saved) =
    (each(false, true), each(roof, "", earlier_sheets.replace("Stencils", "Old wall")))
  with_tool(() => {
    fates = List.filled_by(40, at => save_during_run(at + 1, had_sheets, saved))
    expect fates.last() == :saved_afterwards  // So no operation was left out.

    // The library takes five steps to rename the finished sheets over a file that it has checked.
    expect fates.count(fate => fate == :replaced) <= if had_sheets { 5 } else { 0 }
  })
}

test "two runs may save the same sheets at once" with scenarios {
  had_sheets = each(false, true)
  with_tool(() => {
    if had_sheets { write_file("out.html", earlier_sheets) }
    check_concurrent("roof.wall --sheets out.html", "roof.wall --sheets out.html --tile-mm 150")
  })
}
