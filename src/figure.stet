// The parts that a design is built from, and how they expand into lines.
import ./geometry { Line }

pub type Figure { lines: List<Line> }

pub fn of_lines(take lines: List<Line>) -> Figure { Figure { lines } }

// Passes each of the figure's lines to `draw`.
pub fn Figure.expand<E>(self, draw: fn(Line) fails E) {
  for line in @lines { draw(line) }
}
