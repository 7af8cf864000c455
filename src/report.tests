import ./geometry { Pose }
import ./helpers { line }
import ./job { job_on }
import ./plan { Plan }
import ./wall { Wall }

test "the report has the outlines, the numbers to paint and the setting plan" {
  plan = Plan {
    stencils: [Outline.of([line(1, 0, 5, 2), line(0, 4, 1, 0)]), Outline.of([line(0, 0, 4, 4)])],
    settings: [
      Setting { stencil: 0, pose: Pose {} },
      Setting { stencil: 0, pose: Pose { turns: 3, is_flipped: true } },
      none,
      Setting { stencil: 1, pose: Pose { turns: 1 } },
    ],
  }

  expect text(job_on(Wall { side: 4, columns: 2, rows: 2 }, :flat(plan))) == """
    Wall of 2 by 2: 2 stencils, 3 tiles to paint, 1 left blank
    Outlines run from 0,0 at a tile's top left to 4,4.

    Stencil 1: paint 2 tiles, 1 face up and 1 face down
      0,4 to 1,0
      1,0 to 4,3/2

    Stencil 2: paint 1 tile
      0,0 to 4,4

    Setting plan, facing the wall
       1^  1f<
        .   2>

    {flat_key}

    """
}

test "kinds are named A to Z, then AA, AB and so on" {
  expect [0, 25, 26, 27, 51, 52, 701, 702].map(kind => kind_name(kind)).join(" ")
    == "A Z AA AB AZ BA ZZ AAA"
}
