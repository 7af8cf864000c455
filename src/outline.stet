// What is drawn on one tile, in a form that doesn't depend on how its lines were written.
//
// A slanted line can cross a tile's edge between grid points. To stay in whole numbers, an outline
// holds every step that has some length on the tile, including the part that overhangs the edge.
// Any piece of a step determines the whole step, so two tiles look alike exactly when they have the
// same steps. The overhang is only cut off for printing.
import ./geometry { Line, Point, Pose }

// An endless straight line. `offset` tells parallel ones apart.
data Track { step: Point, offset: Int }

Track is Ordered

// A stretch of a track. `from` is the end that sorts first.
data Stroke { track: Track, from: Point, to: Point } where from < to

fn Stroke.of(line: Line) -> Stroke {
  (from, to) = if line.from < line.to { (line.from, line.to) } else { (line.to, line.from) }
  step = Line { from, to }.step()
  Stroke { track: Track { step, offset: step.x * from.y - step.y * from.x }, from, to }
}

// Sorts strokes, and joins those that touch or overlap on the same track.
fn joined(strokes: [Stroke]) -> List<Stroke> {
  var done = List<Stroke>()
  for stroke in strokes.sorted_by(each => (each.track, each.from)) {
    if done.last() is some(last) and last.track == stroke.track and stroke.from <= last.to {
      if last.to < stroke.to { done[done.size - 1] = Stroke { ..last, to: stroke.to } }
    } else {
      done.push(stroke)
    }
  }

  done
}

// Its coordinates are measured from the tile's top left corner.
pub type Outline { strokes: List<Stroke> }

pub fn Outline.of(lines: [Line]) -> Outline {
  Outline { strokes: joined(lines.map(line => Stroke.of(line))) }
}

pub fn Outline.is_blank(self) -> Bool { @strokes.is_empty() }

pub fn Outline.lines(self) -> List<Line> {
  @strokes.map(stroke => Line { from: stroke.from, to: stroke.to })
}

// What the outline looks like when its tile, `side` units square, is laid down in `pose`.
pub fn Outline.posed(self, pose: Pose, side: Int) -> Outline {
  if pose == geometry.upright { return self }
  motion = geometry.pose_frame(Point { x: side, y: side }, pose, geometry.origin)
  Outline.of(@lines().map(line => motion.apply_to_line(line)))
}
