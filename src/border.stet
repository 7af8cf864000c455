// Runs a motif around the four sides of a rectangle.
import ./figure { Figure }
import ./geometry { Bounds, Point, Pose }
import ./motif { Motif }

// Why a border can't be laid, in the painter's terms.
pub data Misfit { message: Text }

// `side` is drawn as for the top, and `corner` as for the top left. Both are turned for the others.
// The border is as deep as `side` is high, and lies inside `area`.
pub fn around(area: Bounds, side: Motif, corner: Motif?) -> Figure {
  (length, depth) = (side.size.x, side.size.y)
  inner = Bounds {
    low: area.low.plus(Point { x: depth, y: depth }),
    high: area.high.minus(Point { x: depth, y: depth }),
  }

  across = copies_in(inner.high.x - inner.low.x, length)
  down = copies_in(inner.high.y - inner.low.y, length)

  (rightward, downward) = (Point { x: length, y: 0 }, Point { x: 0, y: length })
  var parts: List<Figure> = [
    side.placed(Pose { turns: 0 }, Point { x: inner.low.x, y: area.low.y })
      .repeated(across, rightward),
    side.placed(Pose { turns: 1 }, Point { x: inner.high.x, y: inner.low.y })
      .repeated(down, downward),
    side.placed(Pose { turns: 2 }, Point { x: inner.low.x, y: inner.high.y })
      .repeated(across, rightward),
    side.placed(Pose { turns: 3 }, Point { x: area.low.x, y: inner.low.y })
      .repeated(down, downward),
  ]

  if corner is some(motif) {
    if motif.size != (Point { x: depth, y: depth }) {
      fail Misfit {
        message: "the border is {depth} deep, so its corner needs size {depth} by {depth}",
      }
    }

    parts.push(motif.placed(Pose { turns: 0 }, area.low))
    parts.push(motif.placed(Pose { turns: 1 }, Point { x: inner.high.x, y: area.low.y }))
    parts.push(motif.placed(Pose { turns: 2 }, inner.high))
    parts.push(motif.placed(Pose { turns: 3 }, Point { x: area.low.x, y: inner.high.y }))
  }

  figure.group(parts)
}

// A border never ends with part of a motif, or with a gap.
fn copies_in(space: Int, length: Int) -> Int {
  if space <= 0 {
    fail Misfit { message: "the border has no room between its corners" }
  }

  if space % length != 0 {
    fail Misfit {
      message: "the {space} units between the corners don't divide into motifs {length} wide",
    }
  }

  space / length
}
