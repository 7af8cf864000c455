// How the command treats the names of motifs and layers.
import server/scenarios { CommandResult, read_file, run_command, write_file }
import /src/main { check_prints, with_tool }
import /src/report
import ./samples { earlier_sheets, roof }

test "a motif's name is plain text on the sheets" with scenarios {
  input = "{roof}motif a<b>&c\nline 1,3 4,1\nend\nhave a<b>&c"
  with_tool(() => {
    expect run_command("--sheets roof.html", input).stdout.contains("Stencil 1 (have a<b>&c):")
    expect read_file("roof.html") is some(page) and page.contains("(have a&lt;b&gt;&amp;c):")
  })
}

test "a # straight after a name is a mistake" with scenarios {
  hook = "line 1,0 1,3 3,2\nend\n"
  (statements, line_number) = each(
    ("motif b#1 one-way\n{hook}mirror x 4\nplace b#1\nend\n", 3),
    ("motif a\n{hook}place a#2 at 4,0\n", 6),
    ("layer blue#1\n{hook}layer blue#2\n{hook}", 3),
  )
  stderr =
    "stencils: line {line_number}: a name can't hold #, and a comment after it needs a space\n"
  with_tool(() => {
    expect run_command("", input: "tile 4\nwall 2 by 1\n{statements}")
      == CommandResult { exit_code: 1, stderr }
  })
}

test "any other # starts a comment" with scenarios {
  input = """
    tile 4
    wall 3 by 1
    motif a #1
      line 1,0 1,3 3,2#hook
    end#done
    place a #2 at 8,0
    place a at 4,0#second
    """
  stdout = """
    Wall of 3 by 1: 1 stencil, 2 tiles to paint, 1 left blank
    Outlines run from 0,0 at a tile's top left to 4,4.

    Stencil 1: paint 2 tiles
      1,0 to 1,3
      1,3 to 3,2

    Setting plan, facing the wall
      1^  1^   .

    {report.flat_key}

    """
  with_tool(() => {
    write_file("old.html", earlier_sheets)
    expect run_command("--sheets old.html", input) == CommandResult { stdout }
  })
}

fn two_layers(first: Str, second: Str) -> Text {
  "tile 4\nwall 1 by 1\nlayer {first}\n  line 1,1 2,1\nend\nlayer {second}\n  line 1,2 3,3\nend\n"
}

test "a name with a no-break space after it is a mistake" with scenarios {
  stderr = "stencils: line 6: a name can't hold U+00A0, which is a space, a control character or "
    + "invisible\n"
  with_tool(() => {
    expect run_command("", input: two_layers("a", "a\u{a0}"))
      == CommandResult { exit_code: 1, stderr }
  })
}

test "a layer's name is the same whether or not its accents are composed" with scenarios {
  input = two_layers("orchidee\u{eb}n", "orchideee\u{308}n")
  stdout = """
    Wall of 1 by 1: 1 stencil, 1 tile to paint, 0 left blank
    Without layers it takes 1 stencil.
    Outlines run from 0,0 at a tile's top left to 4,4.

    Stencil 1: lay 1 time
      1,1 to 2,1
      1,2 to 3,3

    Kind A: paint 1 tile through 1^

    Setting plan, facing the wall
      A^

    {report.layered_key}

    """
  check_prints(input, stdout)
}

test "a name may start with a visible character outside ASCII that isn't a letter" with scenarios {
  input = """
    \u{feff}tile 4
    wall 3 by 2
    motif ½
      line 4,1 4,3
    end
    place ½
    line 9,0 10,0
    line 11,0 10,0 9,0
    line 5,7 8,4

    """
  stdout = """
    Wall of 3 by 2: 2 stencils, 4 tiles to paint, 2 left blank
    Outlines run from 0,0 at a tile's top left to 4,4.

    Stencil 1: paint 3 tiles
      4,1 to 4,3

    Stencil 2: paint 1 tile
      1,3 to 4,0

    Setting plan, facing the wall
      1^  1v  1<
       .  2^   .

    {report.flat_key}

    """
  check_prints(input, stdout)
}
