// What the command prints for borders, repeats and mirrors.
import server/scenarios { run_command }
import /src/main { check_prints, with_tool }
import /src/report

const kitchen: Str = embed "../../examples/kitchen.wall"

test "the kitchen panel takes seven stencils" with scenarios {
  with_tool(() => {
    printed = run_command("--sheets kitchen.html", input: kitchen).stdout
    expect printed.starts_with("Wall of 10 by 7: 7 stencils, 70 tiles to paint, 0 left blank\n")
    expect printed.contains("""
      Setting plan, facing the wall
         4^   5^   5^   5^   5^   5^   5^   5^   5^   4>
         5<   6^   6>   6^   6>   6^   6>   6^   6>   5>
         5<   6<   6v   6<   6v   6<   6v   6<   6v   5>
         5<   7^   7^   1^   2^   3^   3^  7f^  7f^   5>
         5<   6^   6>   6^   6>   6^   6>   6^   6>   5>
         5<   6<   6v   6<   6v   6<   6v   6<   6v   5>
         4<   5v   5v   5v   5v   5v   5v   5v   5v   4v
      """)
  })
}

test "an inset border with a corner takes two stencils" with scenarios {
  input = """
    tile 4
    wall 4 by 3
    motif rail size 2 by 2
      line 0,1 2,1
    end
    motif knot size 2 by 2
      line 1,2 1,1 2,1
    end
    border rail corner knot inset 2

    """
  stdout = """
    Wall of 4 by 3: 2 stencils, 10 tiles to paint, 2 left blank
    Outlines run from 0,0 at a tile's top left to 4,4.

    Stencil 1: paint 4 tiles
      3,3 to 3,4
      3,3 to 4,3

    Stencil 2: paint 6 tiles
      0,3 to 4,3

    Setting plan, facing the wall
      1^  2^  2^  1>
      2<   .   .  2>
      1<  2v  2v  1v

    {report.flat_key}

    """
  check_prints(input, stdout)
}

test "a trimmed repeat may run backwards, around a mirror between grid lines" with scenarios {
  input = """
    tile 3
    wall 3 by 1 trim
    repeat 1000000 step -6,0
      mirror x 8.5
        line 7,0 8,2
      end
    end

    """
  stdout = """
    Wall of 3 by 1: 2 stencils, 3 tiles to paint, 0 left blank
    Outlines run from 0,0 at a tile's top left to 3,3.

    Stencil 1: paint 2 tiles
      1,0 to 2,2

    Stencil 2: paint 1 tile
      0,2 to 1,0

    Setting plan, facing the wall
      1^  2^  1^

    {report.flat_key}

    """
  check_prints(input, stdout)
}
