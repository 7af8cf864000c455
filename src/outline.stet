// What is drawn on one tile, in a form that doesn't depend on how its lines were written.
//
// A slanted line can cross a tile's edge between grid points. To stay in whole numbers, an outline
// holds every step that has some length on the tile, including the part that overhangs the edge.
// Any piece of a step determines the whole step, so two tiles look alike exactly when they have the
// same steps. The overhang is only cut off for printing.
part proofs/outline

import ./geometry { Line, Point, Pose, draws }
import ./picture { Dot, Span }

// An endless straight line. `offset` tells parallel ones apart.
data Track { step: Point, offset: Int }

Track is Ordered

// Whether the dot is on the track. No dot is, unless `step` is a single step that runs forward.
spec fn Track.holds(self, dot: Dot) -> Bool {
  opaque
  @step.dot().is_shortest()
    and (@step.x, @step.y) > (0, 0)
    and @step.x * dot.y - @step.y * dot.x == @offset
}

// A stretch of a track. `from` is the end that sorts first.
type Stroke { track: Track, from: Point, to: Point } where from < to
  claim @track.holds(@from.dot()), @track.holds(@to.dot())

inline spec fn Stroke.span(self) -> Span { Span { from: @from.dot(), to: @to.dot() } }

fn Stroke.of(line: Line) -> Stroke {
  claim result.span() == line.span() or result.span() == line.span().reversed()

  (from, to) = if line.from < line.to { (line.from, line.to) } else { (line.to, line.from) }
  step = Line { from, to }.step()
  Stroke { track: Track { step, offset: step.x * from.y - step.y * from.x }, from, to }
}

// Whether the strokes include the step that starts at `at` on this track.
spec fn covers(strokes: [Stroke], track: Track, at: Point) -> Bool {
  any stroke in strokes { stroke.track == track and stroke.from <= at < stroke.to }
}

// Whether the strokes are in order, with a gap between any two on the same track.
spec fn is_tidy(strokes: [Stroke]) -> Bool {
  opaque
  every later in 0..strokes.size {
    every earlier in 0..later { is_before(strokes[earlier], strokes[later]) }
  }
}

spec fn is_before(a: Stroke, b: Stroke) -> Bool {
  a.track < b.track or (a.track == b.track and a.to < b.from)
}

// Sorts strokes, and joins those that touch or overlap on the same track.
fn joined(strokes: [Stroke]) -> List<Stroke> {
  claim every track: Track, at: Point { covers(result, track, at) == covers(strokes, track, at) }
  claim is_tidy(result)

  var done = List<Stroke>()
  sorted = strokes.sorted_by(each => (each.track, each.from))
  done.reserve(track_count(sorted))
  for index, stroke in sorted {
    invariant is_tidy(done)
    invariant if done.last() is some(last) {
      every next in index..sorted.size {
        (last.track, last.from) <= (sorted[next].track, sorted[next].from)
      }
    }

    invariant every track: Track, at: Point {
      covers(done, track, at) == covers(sorted[..index], track, at)
    }

    if done.last() is some(last) and last.track == stroke.track and stroke.from <= last.to {
      if last.to < stroke.to { done[done.size - 1] = Stroke { ..last, to: stroke.to } }
    } else {
      done.push(stroke)
    }
  }

  done
}

// An outline has at least one stroke on each track, and seldom more. Counting them takes an extra
// pass, but a list that's made the right size at once is quicker than one that grows. On a large
// wall with twelve lines to a tile, this saves about 4% of the time and a third of the memory.
fn track_count(sorted: [Stroke]) -> Size {
  var count = 0
  for at, stroke in sorted {
    if at == 0 or sorted[at - 1].track != stroke.track { count += 1 }
  }

  count
}

// Its coordinates are measured from the tile's top left corner.
pub type Outline { strokes: List<Stroke> }
  claim is_tidy(@strokes)

pub spec fn Outline.has(self, step: Span) -> Bool {
  opaque
  has_step(@strokes, step)
}

// Whether each of its steps has some length on the tile.
pub spec fn Outline.fits(self, side: Int) -> Bool {
  opaque
  every step: Span {
    if @has(step) { step.is_on_tile(side) }
  }
}

spec fn has_step(strokes: [Stroke], step: Span) -> Bool {
  any stroke in strokes { stroke.span().has(step) }
}

pub fn Outline.of(lines: [Line]) -> Outline {
  claim every step: Span { result.has(step) == draws(lines, step) }

  strokes = lines.map(line => Stroke.of(line))
  tidy = joined(strokes)
  prove every step: Span { has_step(tidy, step) == draws(lines, step) } by {
    // Joining loses no step, and adds none.
    keeps_step(strokes, tidy, step)
    keeps_step(tidy, strokes, step)
  }

  Outline { strokes: tidy }
}

// Outlines that look alike are equal.
pub proof fn alike_are_equal(a: Outline, b: Outline) {
  require every step: Span { a.has(step) == b.has(step) }
  claim a == b

  prove every track: Track, at: Point {
    if track.holds(at.dot()) { covers(a.strokes, track, at) == covers(b.strokes, track, at) }
  } by {
    // A step decides whether each outline covers the point where it starts.
    covers_its_step(a.strokes, track, at)
    covers_its_step(b.strokes, track, at)
  }

  tidy_lists_match(a.strokes, b.strokes)
}

// Lines that look alike give one outline, in any order, from either end, in pieces or twice over.
pub proof fn writing_is_ignored(a: [Line], b: [Line]) {
  require every step: Span { draws(a, step) == draws(b, step) }
  claim if Outline.of(a) returns first and Outline.of(b) returns second { first == second }

  if Outline.of(a) returns first and Outline.of(b) returns second { alike_are_equal(first, second) }
}

pub fn Outline.is_blank(self) -> Bool {
  claim result == every step: Span { not @has(step) }

  proof if @strokes.first() is some(first) { covers_its_step(@strokes, first.track, first.from) }

  @strokes.is_empty()
}

pub fn Outline.lines(self) -> List<Line> {
  claim every step: Span { draws(result, step) == @has(step) }

  @strokes.map(stroke => Line { from: stroke.from, to: stroke.to })
}

// Whether this outline looks just like `other` when its tile is laid down in `pose`.
pub spec fn Outline.lays_as(self, pose: Pose, side: Int, other: Outline) -> Bool {
  opaque
  every step: Span { other.has(step.laid(pose, side)) == @has(step) }
}

// What the outline looks like when its tile, `side` units square, is laid down in `pose`.
pub fn Outline.posed(self, pose: Pose, side: Int) -> Outline {
  proved require side >= 0
  claim @lays_as(pose, side, result)
  claim every other: Outline {
    if @lays_as(pose, side, other) { other == result }
  } by {
    lays_as_only_one(self, pose, side, other, result)
  }

  if pose == geometry.upright { return self }

  motion = geometry.pose_frame(Point { x: side, y: side }, pose, geometry.origin)
  lines = @lines()
  moved = lines.map(line => motion.apply_to_line(line))
  prove every step: Span { draws(moved, step.laid(pose, side)) == draws(lines, step) } by {
    lines_are_laid(lines, moved, step, pose, side)
  }

  Outline.of(moved)
}
