// Short ways to write values in tests.
import ./coat { Coat }
import ./drawer { Drawer }
import ./geometry { Line, Point, Pose, Turns }
import ./layer { Layer }
import ./outline { Outline }
import ./plan { Setting }
import ./wall { Tile }

pub fn point(x: Int, y: Int) -> Point { Point { x, y } }

pub fn line(x1: Int, y1: Int, x2: Int, y2: Int) -> Line {
  Line { from: point(x1, y1), to: point(x2, y2) }
}

// A flag on a pole, which no turn makes into its mirror image. Its tile is `flag_side` units
// square.
pub fn flag(pose: Pose = geometry.upright) -> Outline {
  Outline.of([line(1, 1, 1, 5), line(1, 1, 3, 2)]).posed(pose, flag_side)
}

pub const flag_side = 6

pub fn lay(stencil: Size, turns: Turns, is_flipped: Bool = false) -> Setting {
  Setting { stencil, pose: Pose { turns, is_flipped } }
}

pub fn coat_of(layer: Layer, lines: [Line], is_one_way: Bool = false) -> Coat {
  Coat { layer, tile: Tile { outline: Outline.of(lines), is_one_way } }
}

// The stencils are called m0, m1 and so on.
pub fn drawer_of(stencils: [Outline]) -> Drawer {
  var made = Drawer()
  for at, stencil in stencils { made.add("m{at}", stencil) }
  made
}

pub table LineEnd     | written: Str {
  lf                  | "\n"
  cr_lf               | "\r\n"
  cr                  | "\r"
  line_separator      | "\u{2028}"
  paragraph_separator | "\u{2029}"
}

pub type LineEnds = List<LineEnd> where 1 <= it.size <= 5

// Replaces each LF with the next of these line ends, going round them as often as it takes.
pub fn with_line_ends(text: Str, ends: LineEnds) -> Text {
  var saved = ""
  for at, piece in text.split('\n').list() {
    if at > 0 {
      end = ends[(at - 1) % ends.size]

      // An LF straight after a CR would join it, and make one line end of two.
      saved.add(if end == :lf and saved.ends_with("\r") { "\r\n" } else { end.written })
    }

    saved.add(piece)
  }

  saved
}
