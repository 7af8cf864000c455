// Short ways to write values in tests.
import ./geometry { Line, Point }

pub fn point(x: Int, y: Int) -> Point { Point { x, y } }

pub fn line(x1: Int, y1: Int, x2: Int, y2: Int) -> Line {
  Line { from: point(x1, y1), to: point(x2, y2) }
}
