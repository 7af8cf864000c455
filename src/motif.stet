// A figure that has been given a name, so that it can be placed.
import ./figure { Figure, Limit, Surroundings }
import ./geometry { Point, Pose }
import ./numbers { Positive }
import ./outline { Outline }
import ./picture { Mark, Span }
import ./wall { Cutter, Wall }

// `size` is the frame that the motif is turned and flipped in. Its lines may reach beyond it.
pub data Motif { figure: Figure, size: Point, is_one_way: Bool }

// Poses the motif's frame, and puts its top left corner at `at`.
pub fn Motif.placed(self, pose: Pose, at: Point) -> Figure {
  @figure.moved(geometry.pose_frame(@size, pose, at))
}

// All that it draws on the top left tile, in any layer, when it's neither moved nor turned.
pub fn Motif.stencil(self, side: Positive) -> Outline {
  claim every step: Span {
    result.has(step) == any mark: Mark {
      @figure.draws(Surroundings {}, mark) and mark.line.has(step) and step.is_on_tile(side)
    }
  }

  one_tile = Wall { side, columns: 1, rows: 1 }
  var cutter = Cutter.new(one_tile)
  @figure.expand(edit cutter, Limit { wall: one_tile, is_trimmed: true }) catch _ {
    panic("a trimmed wall refuses no line")
  }

  proof wall.clear_lines_miss(one_tile, 0)
  prove every line: Span, step: Span {
    one_tile.puts(line, 0, step) == (line.has(step) and step.is_on_tile(side))
  }

  cutter.tiles()[0].outline
}
