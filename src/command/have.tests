// What the command prints and saves for a design with "have" statements.
import server/scenarios { CommandResult, read_file, run_command, write_file }
import /src/main { check_prints, with_tool }
import /src/report
import ./samples { delft, hall }

test "a stencil that I have is used, and keeps its page" with scenarios {
  stdout = """
    Wall of 4 by 1: 2 stencils (1 to prick), 4 tiles to paint, 0 left blank
    Outlines run from 0,0 at a tile's top left to 8,8.

    Stencil 1: paint 1 tile
      1,1 to 7,1

    Stencil 2 (have tulip): paint 3 tiles, 2 face up and 1 face down
      2,7 to 3,4
      3,4 to 6,2

    Setting plan, facing the wall
       1^   2>  2f^   2v

    {report.flat_key}

    """
  with_tool(() => {
    write_file("hall.wall", hall)
    expect run_command("hall.wall --sheets hall.html") == CommandResult { stdout }
    page = read_file("hall.html") else panic("no sheets were saved")
    expect page.contains("<p>Wall of 4 by 1: 2 stencils (1 to prick), 4 tiles to paint,")
    expect page.contains("""
      <h2>Stencil 1: paint 1 tile</h2>
      <p>Print at 100%, so that the square is 130 mm wide. Prick the blue lines.</p>
      """)
    expect page.contains("""
      <h2>Stencil 2 (have tulip): paint 3 tiles, 2 face up and 1 face down</h2>
      <p>Print at 100%, so that the square is 130 mm wide. You have this one.</p>
      """)
  })
}

test "the first have that will do is used, and the others aren't listed" with scenarios {
  input = """
    tile 8
    wall 3 by 1
    motif boat
      line 2,5 6,5 4,2
    end
    motif tulip
      line 2,7 3,4 6,2
    end
    motif leaning
      place tulip flip
    end
    place tulip
    place tulip at 8,0 turn 90
    have boat
    have leaning
    have tulip
    have leaning
    """
  stdout = """
    Wall of 3 by 1: 1 stencil (0 to prick), 2 tiles to paint, 1 left blank
    Outlines run from 0,0 at a tile's top left to 8,8.

    Stencil 1 (have leaning): paint 2 tiles, 0 face up and 2 face down
      2,2 to 5,4
      5,4 to 6,7

    Setting plan, facing the wall
      1f^  1f>    .

    {report.flat_key}

    """
  check_prints(input, stdout)
}

test "what sticks out of a stencil that I have is cut off" with scenarios {
  input = """
    tile 4
    wall 3 by 2
    motif roof size 8 by 4
      line 1,3 5,1 7,2
    end
    have roof
    line 11,3 9,2
    line 7,1 9,2
    line 3,7 1,3
    """
  stdout = """
    Wall of 3 by 2: 2 stencils (1 to prick), 4 tiles to paint, 2 left blank
    Outlines run from 0,0 at a tile's top left to 4,4.

    Stencil 1: paint 2 tiles, 1 face up and 1 face down
      1,3 to 3/2,4

    Stencil 2 (have roof): paint 2 tiles, 1 face up and 1 face down
      1,3 to 4,3/2

    Setting plan, facing the wall
       1^  1f<  2f^
       2<    .    .

    {report.flat_key}

    """
  check_prints(input, stdout)
}

test "layers use the stencils that I have" with scenarios {
  haves = """
    motif cuts
      mirror x 4 y 4
        line 0,1 1,0
      end
    end
    motif upturned
      place boat turn 180
    end
    have cuts
    have upturned
    """
  input = delft.replace("repeat 2 step", "{haves}\nrepeat 2 step")
  stdout = """
    Wall of 3 by 2: 5 stencils (3 to prick), 6 tiles to paint, 0 left blank
    Without layers it takes 6 stencils (6 to prick).
    Outlines run from 0,0 at a tile's top left to 8,8.

    Stencil 1 (have upturned): lay 2 times
      2,3 to 4,6
      2,3 to 6,3

    Stencil 2: lay 2 times
      3,6 to 4,3
      4,3 to 5,6

    Stencil 3: lay 2 times
      2,4 to 4,5
      4,5 to 5,3

    Stencil 4 (have cuts): lay 3 times
      0,1 to 1,0
      0,7 to 1,8
      7,0 to 8,1
      7,8 to 8,7

    Stencil 5: lay 3 times
      0,0 to 1,1
      0,8 to 1,7
      7,1 to 8,0
      7,7 to 8,8

    Kind A: paint 1 tile through 1v + 4^
    Kind B: paint 1 tile through 2^ + 4^
    Kind C: paint 1 tile through 3^ + 4^
    Kind D: paint 1 tile through 1v + 5^
    Kind E: paint 1 tile through 2^ + 5^
    Kind F: paint 1 tile through 3^ + 5^

    Setting plan, facing the wall
      A^  B^  C^
      D^  E^  F^

    {report.layered_key}

    """
  check_prints(input, stdout)
}

test "a have makes one stencil of all its layers, which suits --flat" with scenarios {
  input = """
    tile 8
    wall 2 by 1
    motif boat
      line 2,5 6,5 4,2
      layer corners
        line 0,1 1,0
      end
    end
    have boat
    place boat turn 90
    place boat at 8,0
    """
  in_layers = """
    Wall of 2 by 1: 2 stencils (2 to prick), 2 tiles to paint, 0 left blank
    Without layers it takes 1 stencil (0 to prick).
    Outlines run from 0,0 at a tile's top left to 8,8.

    Stencil 1: lay 2 times
      3,2 to 3,6
      3,6 to 6,4

    Stencil 2: lay 2 times
      7,0 to 8,1

    Kind A: paint 2 tiles through 1^ + 2^

    Setting plan, facing the wall
      A^  A<

    {report.layered_key}

    """
  flat = """
    Wall of 2 by 1: 1 stencil (0 to prick), 2 tiles to paint, 0 left blank
    Outlines run from 0,0 at a tile's top left to 8,8.

    Stencil 1 (have boat): paint 2 tiles
      0,1 to 1,0
      2,5 to 6,5
      4,2 to 6,5

    Setting plan, facing the wall
      1>  1^

    {report.flat_key}

    """
  with_tool(() => {
    expect run_command("", input) == CommandResult { stdout: in_layers }
    expect run_command("--flat", input) == CommandResult { stdout: flat }
  })
}

test "a stencil that I have is never face down for lettering, and plain tiles share the letter's"
    with scenarios {
  (haves, count, owned) = each(("have d", 1, ""), ("have d\nhave b", 0, " (have b)"))
  input = """
    tile 4
    wall 3 by 1
    motif b one-way
      line 1,0 1,3 3,2
    end
    motif d
      line 3,0 3,3 1,2
    end
    {haves}
    place b
    place d at 4,0
    place d at 8,0
    """
  stdout = """
    Wall of 3 by 1: 1 stencil ({count} to prick), 3 tiles to paint, 0 left blank
    Outlines run from 0,0 at a tile's top left to 4,4.

    Stencil 1{owned}: paint 3 tiles, 1 face up and 2 face down
      1,0 to 1,3
      1,3 to 3,2

    Setting plan, facing the wall
       1^  1f^  1f^

    {report.flat_key}

    """
  check_prints(input, stdout)
}

test "a have is refused inside a block, or if it leaves nothing on its tile" with scenarios {
  (input, blame) = each(
    (
      "tile 8\nwall 2 by 1\nmotif tulip\n  line 2,7 3,4 6,2\nend\nrepeat 2\n  place tulip\n  have tulip\nend\n",
      "line 8:",
    ),
    (
      "tile 4\nwall 2 by 1\nmotif far size 8 by 4\n  line 4,2 7,3\nend\nplace far\nhave far\n",
      "line 7:",
    ),
  )
  with_tool(() => {
    refused = run_command("", input)
    expect refused.exit_code == 1 and refused.stdout == "" and refused.stderr.contains(blame)
  })
}

test "a letter that I have is used in layers, and --flat replaces those sheets" with scenarios {
  input = """
    tile 4
    wall 3 by 1
    motif b one-way
      line 1,0 1,3 3,2
    end
    motif d one-way
      line 3,0 3,3 1,2
    end
    have d
    place b
    place d at 4,0
    place b at 8,0
    layer rule
      line 0,4 8,4
    end

    """
  in_layers = """
    Wall of 3 by 1: 3 stencils (2 to prick), 3 tiles to paint, 0 left blank
    Without layers it takes 3 stencils (3 to prick).
    Outlines run from 0,0 at a tile's top left to 4,4.

    Stencil 1: lay 2 times
      1,0 to 1,3
      1,3 to 3,2

    Stencil 2 (have d): lay 1 time
      1,2 to 3,3
      3,0 to 3,3

    Stencil 3: lay 2 times
      0,4 to 4,4

    Kind A: paint 1 tile through 1^ + 3^
    Kind B: paint 1 tile through 2^ + 3^
    Kind C: paint 1 tile through 1^

    Setting plan, facing the wall
      A^  B^  C^

    {report.layered_key}

    """
  flat = """
    Wall of 3 by 1: 3 stencils (3 to prick), 3 tiles to paint, 0 left blank
    Outlines run from 0,0 at a tile's top left to 4,4.

    Stencil 1: paint 1 tile
      0,4 to 4,4
      1,0 to 1,3
      1,3 to 3,2

    Stencil 2: paint 1 tile
      0,4 to 4,4
      1,2 to 3,3
      3,0 to 3,3

    Stencil 3: paint 1 tile
      1,0 to 1,3
      1,3 to 3,2

    Setting plan, facing the wall
      1^  2^  3^

    {report.flat_key}

    """
  stderr = "stencils: each sheet is 224 mm wide, so it needs paper larger than A4\n"
  with_tool(() => {
    expect run_command("--sheets wall.html --tile-mm 200", input)
      == CommandResult { stdout: in_layers, stderr }
    expect read_file("wall.html") is some(first) and first.count("Kind ") == 3
    expect run_command("--flat --sheets wall.html", input) == CommandResult { stdout: flat }
    expect read_file("wall.html") is some(second) and second.count("Kind ") == 0
  })
}
