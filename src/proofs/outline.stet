// Ties strokes, which are compared by their tracks, to the steps that they draw.
part of outline

spec fn step_from(track: Track, at: Point) -> Span {
  Span { from: at.dot(), to: at.dot().plus(track.step.dot()) }
}

// The dots of a track are a whole number of steps apart, and sort in that order.
proof fn counts_along(track: Track, start: Dot, dot: Dot) {
  require track.holds(start)

  spec way = track.step.dot()
  spec count = way.times_in(dot.minus(start))
  claim way.is_shortest(), way > Dot { x: 0, y: 0 }
  claim track.holds(dot) == (dot == start.along(way, count))

  if track.holds(dot) { picture.parallel_is_multiple(way, dot.minus(start)) }
}

proof fn sorts_along(start: Dot, way: Dot, a: Int, b: Int) {
  require way > Dot { x: 0, y: 0 }
  claim (start.along(way, a) < start.along(way, b)) == (a < b)
}

// A stroke has just the steps that start on it, short of its far end.
proof fn stroke_has(stroke: Stroke, step: Span) {
  require step.from <= step.to
  claim stroke.span().has(step)
    == (step.way() == stroke.track.step.dot()
      and stroke.track.holds(step.from)
      and stroke.from.dot() <= step.from < stroke.to.dot())

  (start, way) = (stroke.from.dot(), stroke.track.step.dot())
  counts_along(stroke.track, start, stroke.to.dot())
  count = way.times_in(stroke.span().way())
  at = way.times_in(step.from.minus(start))
  sorts_along(start, way, at, 0)
  picture.has_counted_steps(start, way, 0, count, step)
  if step.way() == way and stroke.track.holds(step.from) {
    picture.finds_position(start, way, at, step)
  }
}

proof fn covers_its_step(strokes: [Stroke], track: Track, at: Point) {
  require track.holds(at.dot())

  spec step = step_from(track, at)
  claim covers(strokes, track, at) == has_step(strokes, step)

  prove every stroke in strokes {
    stroke.span().has(step) == (stroke.track == track and stroke.from <= at < stroke.to)
  } by {
    stroke_has(stroke, step)
  }
}

proof fn keeps_step(a: [Stroke], b: [Stroke], step: Span) {
  require every track: Track, at: Point { covers(a, track, at) == covers(b, track, at) }
  claim if has_step(a, step) { has_step(b, step) }

  stroke = a.first_where(each => each.span().has(step)) else return
  forward = if step.from <= step.to { step } else { step.reversed() }
  picture.either_way(stroke.span(), step)
  stroke_has(stroke, forward)
  prove stroke.span().holds(forward.from) by { unfold stroke.span().has(forward) }
  at = Point { x: forward.from.x, y: forward.from.y }
  prove covers(a, stroke.track, at)
  covers_its_step(b, stroke.track, at)
  prove has_step(b, forward)
  other = b.first_where(each => each.span().has(forward)) else return
  picture.either_way(other.span(), step)
}

proof fn tidy_lists_match(a: [Stroke], b: [Stroke]) {
  require is_tidy(a), is_tidy(b)
  require every track: Track, at: Point {
    if track.holds(at.dot()) { covers(a, track, at) == covers(b, track, at) }
  }

  claim a == b

  prove every stroke in a { b.has(stroke) } by { is_in_both(stroke, a, b) }

  // The same reasoning holds the other way around.
  prove every stroke in b { a.has(stroke) } by { is_in_both(stroke, b, a) }

  same_members_sorted(a, b, (first, second) => is_before(first, second))
}

proof fn is_in_both(stroke: Stroke, a: [Stroke], b: [Stroke]) {
  require is_tidy(a), is_tidy(b), a.has(stroke)
  require every track: Track, at: Point {
    if track.holds(at.dot()) { covers(a, track, at) == covers(b, track, at) }
  }

  claim b.has(stroke)

  prove covers(a, stroke.track, stroke.from)
  prove not covers(a, stroke.track, stroke.to)

  other = b.first_where(each => each.track == stroke.track and each.from <= stroke.from < each.to)
    else return
  prove covers(b, stroke.track, other.from)
  prove other.to == stroke.to
  prove other.from == stroke.from
}

proof fn lines_are_laid(lines: [Line], moved: [Line], step: Span, pose: Pose, side: Int) {
  require moved.size == lines.size
  require every at, line in lines { moved[at].span() == line.span().laid(pose, side) }
  claim draws(moved, step.laid(pose, side)) == draws(lines, step)

  prove every at, line in lines {
    moved[at].span().has(step.laid(pose, side)) == line.span().has(step)
  } by {
    picture.steps_are_laid(line.span(), step, pose, side)
  }
}

pub proof fn lays_as_itself(outline: Outline, side: Int) {
  claim outline.lays_as(geometry.upright, side, outline)
}

pub proof fn lays_back(a: Outline, pose: Pose, side: Int, b: Outline) {
  require a.lays_as(pose, side, b)
  claim b.lays_as(picture.undoing(pose), side, a)
}

pub proof fn lays_twice(a: Outline, first: Pose, b: Outline, second: Pose, c: Outline, side: Int) {
  require a.lays_as(first, side, b), b.lays_as(second, side, c)
  claim a.lays_as(picture.combined(first, second), side, c)

  unfold a.lays_as(first, side, b)
}

pub proof fn lays_as_only_one(stencil: Outline, pose: Pose, side: Int, a: Outline, b: Outline) {
  require stencil.lays_as(pose, side, a), stencil.lays_as(pose, side, b)
  claim a == b

  lays_back(stencil, pose, side, a)
  alike_are_equal(a, b)
}

pub proof fn fits_as_laid(stencil: Outline, pose: Pose, side: Int, painted: Outline) {
  require stencil.lays_as(pose, side, painted), painted.fits(side)
  claim stencil.fits(side)

  prove every step: Span {
    if stencil.has(step) { step.is_on_tile(side) }
  } by {
    picture.stays_on_tile(step, pose, side)
  }
}
