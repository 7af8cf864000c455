// What is drawn on one tile, in a form that doesn't depend on how its lines were written.
//
// A slanted line can cross a tile's edge between grid points. To stay in whole numbers, an outline
// holds every step that has some length on the tile, including the part that overhangs the edge.
// Any piece of a step determines the whole step, so two tiles look alike exactly when they have the
// same steps. The overhang is only cut off for printing.
import ./geometry { Line, Point, Pose }

// An endless straight line. `offset` tells parallel ones apart.
data Track { step: Point, offset: Int }

Track is Ordered

// A stretch of a track. `from` is the end that sorts first.
data Stroke { track: Track, from: Point, to: Point } where from < to

fn Stroke.of(line: Line) -> Stroke {
  (from, to) = if line.from < line.to { (line.from, line.to) } else { (line.to, line.from) }
  step = Line { from, to }.step()
  Stroke { track: Track { step, offset: step.x * from.y - step.y * from.x }, from, to }
}

// Whether the strokes include the step that starts at `at` on this track.
spec fn covers(strokes: [Stroke], track: Track, at: Point) -> Bool {
  any stroke in strokes { stroke.track == track and stroke.from <= at < stroke.to }
}

// Whether the strokes are in order, with a gap between any two on the same track.
spec fn is_tidy(strokes: [Stroke]) -> Bool {
  every later in 0..strokes.size {
    every earlier in 0..later { is_before(strokes[earlier], strokes[later]) }
  }
}

spec fn is_before(a: Stroke, b: Stroke) -> Bool {
  a.track < b.track or (a.track == b.track and a.to < b.from)
}

// Sorts strokes, and joins those that touch or overlap on the same track.
fn joined(strokes: [Stroke]) -> List<Stroke> {
  claim every track: Track, at: Point { covers(result, track, at) == covers(strokes, track, at) }
  claim is_tidy(result)

  var done = List<Stroke>()
  sorted = strokes.sorted_by(each => (each.track, each.from))
  for index, stroke in sorted {
    invariant is_tidy(done)
    invariant if done.last() is some(last) {
      every next in index..sorted.size {
        (last.track, last.from) <= (sorted[next].track, sorted[next].from)
      }
    }

    invariant every track: Track, at: Point {
      covers(done, track, at) == covers(sorted[..index], track, at)
    }

    if done.last() is some(last) and last.track == stroke.track and stroke.from <= last.to {
      if last.to < stroke.to { done[done.size - 1] = Stroke { ..last, to: stroke.to } }
    } else {
      done.push(stroke)
    }
  }

  done
}

// The same steps always join into the same strokes, whatever order or pieces they came in.
pub proof fn writing_is_ignored(a: [Stroke], b: [Stroke]) {
  require every track: Track, at: Point { covers(a, track, at) == covers(b, track, at) }
  claim joined(a) == joined(b)

  tidy_lists_match(joined(a), joined(b))
}

proof fn tidy_lists_match(a: [Stroke], b: [Stroke]) {
  require is_tidy(a), is_tidy(b)
  require every track: Track, at: Point { covers(a, track, at) == covers(b, track, at) }
  claim a == b

  prove every stroke in a { b.has(stroke) } by { is_in_both(stroke, a, b) }

  // The same reasoning holds the other way around.
  prove every stroke in b { a.has(stroke) } by { is_in_both(stroke, b, a) }

  same_members_sorted(a, b, (first, second) => is_before(first, second))
}

proof fn is_in_both(stroke: Stroke, a: [Stroke], b: [Stroke]) {
  require is_tidy(a), is_tidy(b), a.has(stroke)
  require every track: Track, at: Point { covers(a, track, at) == covers(b, track, at) }
  claim b.has(stroke)

  prove covers(a, stroke.track, stroke.from)
  prove not covers(a, stroke.track, stroke.to)

  other = b.first_where(each => each.track == stroke.track and each.from <= stroke.from < each.to)
    else return
  prove covers(b, stroke.track, other.from)
  prove other.to == stroke.to
  prove other.from == stroke.from
}

// Its coordinates are measured from the tile's top left corner.
pub type Outline { strokes: List<Stroke> }

pub fn Outline.of(lines: [Line]) -> Outline {
  Outline { strokes: joined(lines.map(line => Stroke.of(line))) }
}

pub fn Outline.is_blank(self) -> Bool { @strokes.is_empty() }

pub fn Outline.lines(self) -> List<Line> {
  @strokes.map(stroke => Line { from: stroke.from, to: stroke.to })
}

// What the outline looks like when its tile, `side` units square, is laid down in `pose`.
pub fn Outline.posed(self, pose: Pose, side: Int) -> Outline {
  if pose == geometry.upright { return self }
  motion = geometry.pose_frame(Point { x: side, y: side }, pose, geometry.origin)
  Outline.of(@lines().map(line => motion.apply_to_line(line)))
}
