// What the command prints and saves for a design with layers.
import server/scenarios { CommandResult, read_file, run_command, write_file }
import /src/main { check_prints, with_tool }
import /src/report
import ./samples { delft }

test "three pictures with two styles of corner take five stencils" with scenarios {
  stdout = """
    Wall of 3 by 2: 5 stencils, 6 tiles to paint, 0 left blank
    Without layers it takes 6 stencils.
    Outlines run from 0,0 at a tile's top left to 8,8.

    Stencil 1: lay 2 times
      2,5 to 6,5
      4,2 to 6,5

    Stencil 2: lay 2 times
      3,6 to 4,3
      4,3 to 5,6

    Stencil 3: lay 2 times
      2,4 to 4,5
      4,5 to 5,3

    Stencil 4: lay 3 times
      0,1 to 1,0
      0,7 to 1,8
      7,0 to 8,1
      7,8 to 8,7

    Stencil 5: lay 3 times
      0,0 to 1,1
      0,8 to 1,7
      7,1 to 8,0
      7,7 to 8,8

    Kind A: paint 1 tile through 1^ + 4^
    Kind B: paint 1 tile through 2^ + 4^
    Kind C: paint 1 tile through 3^ + 4^
    Kind D: paint 1 tile through 1^ + 5^
    Kind E: paint 1 tile through 2^ + 5^
    Kind F: paint 1 tile through 3^ + 5^

    Setting plan, facing the wall
      A^  B^  C^
      D^  E^  F^

    Paint each kind of tile through all of its stencils. Each has its number, then f if it's face down
    (turned over from left to right), then where the edge that was on top points: ^ > v or <.
    The plan shows each tile's kind, then where the tile's top edge points. A dot is a blank tile.

    """
  with_tool(() => {
    write_file("delft.wall", delft)
    expect run_command("delft.wall --sheets delft.html") == CommandResult { stdout }
    expect read_file("delft.html") is some(page) and page.count("Kind ") == 6
  })
}

test "--flat paints each tile through one stencil" with scenarios {
  stdout = """
    Wall of 3 by 2: 6 stencils, 6 tiles to paint, 0 left blank
    Outlines run from 0,0 at a tile's top left to 8,8.

    Stencil 1: paint 1 tile
      0,1 to 1,0
      0,7 to 1,8
      2,5 to 6,5
      4,2 to 6,5
      7,0 to 8,1
      7,8 to 8,7

    Stencil 2: paint 1 tile
      0,1 to 1,0
      0,7 to 1,8
      3,6 to 4,3
      4,3 to 5,6
      7,0 to 8,1
      7,8 to 8,7

    Stencil 3: paint 1 tile
      0,1 to 1,0
      0,7 to 1,8
      2,4 to 4,5
      4,5 to 5,3
      7,0 to 8,1
      7,8 to 8,7

    Stencil 4: paint 1 tile
      0,0 to 1,1
      0,8 to 1,7
      2,5 to 6,5
      4,2 to 6,5
      7,1 to 8,0
      7,7 to 8,8

    Stencil 5: paint 1 tile
      0,0 to 1,1
      0,8 to 1,7
      3,6 to 4,3
      4,3 to 5,6
      7,1 to 8,0
      7,7 to 8,8

    Stencil 6: paint 1 tile
      0,0 to 1,1
      0,8 to 1,7
      2,4 to 4,5
      4,5 to 5,3
      7,1 to 8,0
      7,7 to 8,8

    Setting plan, facing the wall
      1^  2^  3^
      4^  5^  6^

    {report.flat_key}

    """
  with_tool(() => {
    expect run_command("--flat", input: delft) == CommandResult { stdout }
  })
}

test "layers share stencils, and a tile's mirror image is another kind" with scenarios {
  input = """
    # Both layers use one stencil. The third tile is the first turned, and the fourth is its mirror image.
    tile 4
    wall 5 by 1
    motif hook
      line 0,1 2,1
    end
    motif pair
      place hook
      layer hook
        place hook turn 90
      end
    end
    place pair
    place hook at 4,0 turn 180
    place pair at 8,0 turn 270
    place pair at 12,0 flip
    """
  stdout = """
    Wall of 5 by 1: 1 stencil, 4 tiles to paint, 1 left blank
    Without layers it takes 2 stencils.
    Outlines run from 0,0 at a tile's top left to 4,4.

    Stencil 1: lay 7 times, 5 face up and 2 face down
      0,1 to 2,1

    Kind A: paint 2 tiles through 1^ + 1>
    Kind B: paint 1 tile through 1v
    Kind C: paint 1 tile through 1f^ + 1f<

    Setting plan, facing the wall
      A^  B^  A<  C^   .

    {report.layered_key}

    """
  check_prints(input, stdout)
}

test "a one-way motif moves across its layers, and an ornament beside it may be face down"
    with scenarios {
  input = """
    # The letter and its underline move as one. The sprig is mirrored.
    tile 8
    wall 2 by 1
    motif L one-way
      layer letters
        line 2,1 2,4 4,4
      end
      line 1,5 5,5
    end
    mirror x 8
      layer sprigs
        line 5,7 7,6 7,4
      end
      place L
    end
    """
  stdout = """
    Wall of 2 by 1: 5 stencils, 2 tiles to paint, 0 left blank
    Without layers it takes 2 stencils.
    Outlines run from 0,0 at a tile's top left to 8,8.

    Stencil 1: lay 1 time
      1,5 to 5,5

    Stencil 2: lay 1 time
      3,5 to 7,5

    Stencil 3: lay 1 time
      2,1 to 2,4
      2,4 to 4,4

    Stencil 4: lay 1 time
      4,1 to 4,4
      4,4 to 6,4

    Stencil 5: lay 2 times, 1 face up and 1 face down
      5,7 to 7,6
      7,4 to 7,6

    Kind A: paint 1 tile through 1^ + 3^ + 5^
    Kind B: paint 1 tile through 2^ + 4^ + 5f^

    Setting plan, facing the wall
      A^  B^

    {report.layered_key}

    """
  check_prints(input, stdout)
}

test "a layer may hold a border, and layers go in order of first mention" with scenarios {
  input = """
    tile 4
    wall 3 by 3
    motif edge
      line 0,1 4,1
      layer ticks
        line 1,2 2,3
      end
    end
    motif knot
      line 1,4 1,1 4,1
    end
    layer frame
      border edge corner knot
    end
    layer ticks
      line 1,3 2,2
    end
    """
  stdout = """
    Wall of 3 by 3: 4 stencils, 8 tiles to paint, 1 left blank
    Without layers it takes 3 stencils.
    Outlines run from 0,0 at a tile's top left to 4,4.

    Stencil 1: lay 1 time
      1,3 to 2,2

    Stencil 2: lay 4 times
      1,2 to 2,3

    Stencil 3: lay 4 times
      1,1 to 1,4
      1,1 to 4,1

    Stencil 4: lay 4 times
      0,1 to 4,1

    Kind A: paint 1 tile through 1^ + 3^
    Kind B: paint 4 tiles through 2^ + 4^
    Kind C: paint 3 tiles through 3>

    Setting plan, facing the wall
      A^  B^  C^
      B<   .  B>
      Cv  Bv  C>

    {report.layered_key}

    """
  check_prints(input, stdout)
}

test "tiles with the same outlines are one kind, whichever layers they're in" with scenarios {
  input = """
    # The tiles' outlines are the same, in other layers. The last has one of them twice over.
    tile 4
    wall 3 by 1
    layer a
      line 1,1 3,1
      line 5,2 6,3
      line 9,1 11,1
    end
    layer b
      line 1,2 2,3
      line 7,1 5,1
      line 9,2 10,3
    end
    layer c
      line 11,1 10,1 9,1
    end
    """
  stdout = """
    Wall of 3 by 1: 2 stencils, 3 tiles to paint, 0 left blank
    Without layers it takes 1 stencil.
    Outlines run from 0,0 at a tile's top left to 4,4.

    Stencil 1: lay 3 times
      1,1 to 3,1

    Stencil 2: lay 3 times
      1,2 to 2,3

    Kind A: paint 3 tiles through 1^ + 2^

    Setting plan, facing the wall
      A^  A^  A^

    {report.layered_key}

    """
  check_prints(input, stdout)
}

test "the kinds after Z are AA and AB" with scenarios {
  input = """
    tile 8
    wall 16 by 2
    line 1,1 2,1
    layer ones
      repeat 8 by 2 step 16,8
        line 9,2 11,2
      end
    end
    layer twos
      repeat 4 by 2 step 32,8
        repeat 2
          line 17,3 20,3
        end
      end
    end
    layer fours
      repeat 2 by 2 step 64,8
        repeat 4
          line 33,4 37,4
        end
      end
    end
    layer eights
      repeat 8 by 2
        line 65,5 70,5
      end
    end
    layer second-row
      repeat 12
        line 1,14 7,14
      end
    end
    """
  stdout = """
    Wall of 16 by 2: 6 stencils, 32 tiles to paint, 0 left blank
    Without layers it takes 28 stencils.
    Outlines run from 0,0 at a tile's top left to 8,8.

    Stencil 1: lay 1 time
      1,1 to 2,1

    Stencil 2: lay 16 times
      1,2 to 3,2

    Stencil 3: lay 16 times
      1,3 to 4,3

    Stencil 4: lay 16 times
      1,4 to 5,4

    Stencil 5: lay 16 times
      1,5 to 6,5

    Stencil 6: lay 12 times
      1,6 to 7,6

    Kind A: paint 1 tile through 1^
    Kind B: paint 1 tile through 2^
    Kind C: paint 1 tile through 3^
    Kind D: paint 1 tile through 2^ + 3^
    Kind E: paint 1 tile through 4^
    Kind F: paint 1 tile through 2^ + 4^
    Kind G: paint 1 tile through 3^ + 4^
    Kind H: paint 1 tile through 2^ + 3^ + 4^
    Kind I: paint 1 tile through 5^
    Kind J: paint 1 tile through 2^ + 5^
    Kind K: paint 1 tile through 3^ + 5^
    Kind L: paint 1 tile through 2^ + 3^ + 5^
    Kind M: paint 2 tiles through 4^ + 5^
    Kind N: paint 2 tiles through 2^ + 4^ + 5^
    Kind O: paint 2 tiles through 3^ + 4^ + 5^
    Kind P: paint 2 tiles through 2^ + 3^ + 4^ + 5^
    Kind Q: paint 1 tile through 6^
    Kind R: paint 1 tile through 2^ + 6^
    Kind S: paint 1 tile through 3^ + 6^
    Kind T: paint 1 tile through 2^ + 3^ + 6^
    Kind U: paint 1 tile through 4^ + 6^
    Kind V: paint 1 tile through 2^ + 4^ + 6^
    Kind W: paint 1 tile through 3^ + 4^ + 6^
    Kind X: paint 1 tile through 2^ + 3^ + 4^ + 6^
    Kind Y: paint 1 tile through 5^ + 6^
    Kind Z: paint 1 tile through 2^ + 5^ + 6^
    Kind AA: paint 1 tile through 3^ + 5^ + 6^
    Kind AB: paint 1 tile through 2^ + 3^ + 5^ + 6^

    Setting plan, facing the wall
       A^   B^   C^   D^   E^   F^   G^   H^   I^   J^   K^   L^   M^   N^   O^   P^
       Q^   R^   S^   T^   U^   V^   W^   X^   Y^   Z^  AA^  AB^   M^   N^   O^   P^

    {report.layered_key}

    """
  check_prints(input, stdout)
}

test "a layered design has the same mistake with --flat as without" with scenarios {
  heading = "tile 4\nwall 2 by 1\nlayer rail\nline 0,2 8,2\n"
  input = heading
    + each("repeat 3\nlayer posts\nline 1,1 1,3\nend\nend\nend\n", "layer posts\nend\nend\n")
  with_tool(() => {
    refused = run_command("", input)
    expect refused.exit_code == 1 and refused.stdout == "" and refused.stderr.contains("line 5:")
    expect run_command("--flat", input) == refused
  })
}

test "a layer in an unused motif changes the report, and a blank wall has no kinds" with scenarios {
  input = "tile 4\nwall 2 by 1\nmotif m\nlayer a\nline 1,1 2,2\nend\nend\n"
  stdout = """
    Wall of 2 by 1: 0 stencils, 0 tiles to paint, 2 left blank
    Without layers it takes 0 stencils.
    Outlines run from 0,0 at a tile's top left to 4,4.

    Setting plan, facing the wall
      .  .

    {report.layered_key}

    """
  check_prints(input, stdout)
}

test "--flat saves the sheets that the design has without its layers" with scenarios {
  bare = delft.replace("layer corners\n", "").trim_suffix("end\n")
  with_tool(() => {
    expect run_command("--flat --sheets flat.html", delft)
      == run_command("--sheets bare.html", bare)
    expect read_file("flat.html") is some(page) and read_file("bare.html") == page
  })
}

test "of the blocks and layers with no end, the innermost is blamed" with scenarios {
  input = """
    tile 4
    wall 2 by 1
    layer rail
      repeat 2
        mirror y 2
          line 0,1 4,1
        end
        layer posts
          line 1,1 1,3

    """
  stderr = "stencils: line 8: this block has no \"end\"\n"
  with_tool(() => {
    expect run_command("", input) == CommandResult { exit_code: 1, stderr }
  })
}

test "an empty layer is refused, even in a block that draws something" with scenarios {
  input = """
    tile 4
    wall 2 by 1
    layer rail
      repeat 2
        line 0,1 4,1
        layer posts
        end
      end
    end

    """
  stderr = "stencils: line 6: this block draws nothing\n"
  with_tool(() => {
    expect run_command("", input) == CommandResult { exit_code: 1, stderr }
  })
}
