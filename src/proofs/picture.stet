// The number theory that counts a line's steps from one end.
part of picture

// A common divisor, and the factors that make it out of `a` and `b`.
spec fn euclid(a: Int, b: Int) -> (Int, Int, Int) {
  require a >= 0, b >= 0
  decreases b
  claim result.0 == result.1 * a + result.2 * b
  claim if a > 0 or b > 0 { result.0 > 0 and a % result.0 == 0 and b % result.0 == 0 }

  if b == 0 { return (a, 1, 0) }
  (divisor, m, n) = euclid(b, a % b)
  (divisor, n, m - a / b * n)
}

// Only 1 and -1 times a move can be a shortest one.
proof fn multiple_splits(way: Dot, whole: Dot, count: Int) {
  require whole.is_shortest(), whole.x == way.x * count, whole.y == way.y * count
  claim count == 1 or count == -1

  parts = max(count, -count)
  prove whole.splits_into(parts)
}

pub proof fn reverse_is_shortest(way: Dot) {
  require way.is_shortest()
  claim way.x != 0 or way.y != 0
  claim Dot { x: -way.x, y: -way.y }.is_shortest()
}

// Dividing a move by the greatest common divisor of its parts leaves a shortest one.
pub proof fn reduced_is_shortest(whole: Dot, way: Dot, count: Int) {
  require whole.x != 0 or whole.y != 0, count > 0
  require whole.x == way.x * count, whole.y == way.y * count
  require every parts in count + 1..=max(whole.x, -whole.x) + max(whole.y, -whole.y) {
    whole.x % parts != 0 or whole.y % parts != 0
  }

  claim way.is_shortest()

  prove every parts in 2..=max(way.x, -way.x) + max(way.y, -way.y) {
    not way.splits_into(parts)
  } by {
    if way.splits_into(parts) {
      prove whole.x % (parts * count) == 0 and whole.y % (parts * count) == 0
    }
  }
}

// How many times this move goes into a parallel one.
pub spec fn Dot.times_in(self, whole: Dot) -> Int {
  opaque
  if @x != 0 { whole.x / @x } else if @y != 0 { whole.y / @y } else { 0 }
}

proof fn counts_multiple(way: Dot, whole: Dot, count: Int) {
  require way.x != 0 or way.y != 0, whole.x == way.x * count, whole.y == way.y * count
  claim way.times_in(whole) == count
}

// A shortest move goes a whole number of times into any move that's parallel to it.
pub proof fn parallel_is_multiple(way: Dot, whole: Dot) {
  require way.is_shortest(), way.x * whole.y == way.y * whole.x
  claim whole.x == way.x * way.times_in(whole), whole.y == way.y * way.times_in(whole)

  reverse_is_shortest(way)
  (divisor, m, n) = euclid(max(way.x, -way.x), max(way.y, -way.y))
  multiple_splits(Dot { x: way.x / divisor, y: way.y / divisor }, way, divisor)

  a = if way.x < 0 { -m } else { m }
  b = if way.y < 0 { -n } else { n }
  prove a * way.x + b * way.y == 1
  count = a * whole.x + b * whole.y
  counts_multiple(way, whole, count)
}

// The stretch of a line from `first` steps after `start` to `end` steps after it.
pub inline spec fn stretch(start: Dot, way: Dot, first: Int, end: Int) -> Span {
  Span { from: start.along(way, first), to: start.along(way, end) }
}

proof fn holds_dots(start: Dot, way: Dot, first: Int, end: Int, dot: Dot) {
  require way.is_shortest(), first < end

  spec at = way.times_in(dot.minus(start))
  claim stretch(start, way, first, end).holds(dot)
    == (first <= at <= end and dot == start.along(way, at))

  line = stretch(start, way, first, end)
  if line.holds(dot) { parallel_is_multiple(way, dot.minus(start)) }
}

// How many steps come before this one, if it's on the line that leaves `start` by `way`.
pub spec fn position(start: Dot, way: Dot, step: Span) -> Int {
  min(way.times_in(step.from.minus(start)), way.times_in(step.to.minus(start)))
}

pub spec fn is_step_at(start: Dot, way: Dot, at: Int, step: Span) -> Bool {
  step == stretch(start, way, at, at + 1) or step == stretch(start, way, at + 1, at)
}

// A stretch has the steps that are counted off along it, and no others.
pub proof fn has_counted_steps(start: Dot, way: Dot, first: Int, end: Int, step: Span) {
  require way.is_shortest(), first < end

  spec at = position(start, way, step)
  claim stretch(start, way, first, end).has(step)
    == (first <= at < end and is_step_at(start, way, at, step))

  line = stretch(start, way, first, end)
  holds_dots(start, way, first, end, step.from)
  holds_dots(start, way, first, end, step.to)
  (from, to) = (way.times_in(step.from.minus(start)), way.times_in(step.to.minus(start)))
  if line.has(step) { multiple_splits(way, step.way(), to - from) }
  if is_step_at(start, way, at, step) { finds_position(start, way, at, step) }
}

pub proof fn finds_position(start: Dot, way: Dot, at: Int, step: Span) {
  require way.is_shortest(), is_step_at(start, way, at, step)

  spec from = way.times_in(step.from.minus(start))
  spec to = way.times_in(step.to.minus(start))
  claim position(start, way, step) == at, max(from, to) == at + 1
  claim step.from == start.along(way, from), step.to == start.along(way, to)
  claim step.way().is_shortest()
}

// It doesn't matter from which end a line or a step is written.
pub proof fn either_way(line: Span, step: Span) {
  claim line.reversed().has(step) == line.has(step), line.has(step.reversed()) == line.has(step)
}

proof fn stays_shortest(a: Dot, b: Dot) {
  spec (x, y) = (max(a.x, -a.x), max(a.y, -a.y))

  require (max(b.x, -b.x), max(b.y, -b.y)) == (x, y) or (max(b.x, -b.x), max(b.y, -b.y)) == (y, x)

  claim a.is_shortest() == b.is_shortest()

  prove every parts in 2..=x + y { a.splits_into(parts) == b.splits_into(parts) }
}

// A line's steps go where the line does.
pub proof fn steps_are_laid(line: Span, step: Span, pose: Pose, side: Int) {
  claim line.laid(pose, side).has(step.laid(pose, side)) == line.has(step)

  stays_shortest(step.way(), step.laid(pose, side).way())
  dots_are_laid(line, step.from, pose, side)
  dots_are_laid(line, step.to, pose, side)
}

proof fn dots_are_laid(line: Span, dot: Dot, pose: Pose, side: Int) {
  claim line.laid(pose, side).holds(dot.laid(pose, side)) == line.holds(dot)

  cases pose.turns, pose.is_flipped
}

// The pose that puts a tile back as it was.
pub spec fn undoing(pose: Pose) -> Pose {
  claim result.is_flipped == pose.is_flipped

  if pose.is_flipped { pose } else { Pose { turns: (4 - pose.turns) % 4 } }
}

// The pose that has the effect of `first` and then `second`.
pub spec fn combined(first: Pose, second: Pose) -> Pose {
  claim result.is_flipped == (first.is_flipped != second.is_flipped)

  earlier = if second.is_flipped { 4 - first.turns } else { first.turns }
  Pose { turns: (second.turns + earlier) % 4, is_flipped: first.is_flipped != second.is_flipped }
}

pub proof fn stays_on_tile(step: Span, pose: Pose, side: Int) {
  require step.laid(pose, side).is_on_tile(side)
  claim step.is_on_tile(side)

  laid = step.laid(pose, side)
  prove every share: Share {
    is_inside(laid.from, laid.way(), share.along, share.parts, side)
      == is_inside(step.from, step.way(), share.along, share.parts, side)
  }
}

pub proof fn steps_are_shifted(line: Span, step: Span, shift: Dot) {
  claim line.shifted(shift).has(step.shifted(shift)) == line.has(step)
}

// How far along the line a dot of it is.
spec fn share_at(line: Span, dot: Dot, parts: Int) -> Int {
  require line.holds(dot), line.from != line.to
  require parts == max(line.way().x, -line.way().x) + max(line.way().y, -line.way().y)
  claim 0 <= result <= parts
  claim line.way().x * result == (dot.x - line.from.x) * parts
  claim line.way().y * result == (dot.y - line.from.y) * parts

  gone = dot.minus(line.from)
  max(gone.x, -gone.x) + max(gone.y, -gone.y)
}

pub proof fn meets_at(line: Span, share: Share, low: Dot, high: Dot) {
  require line.is_within_at(share, low, high)
  claim line.meets(low, high)
}

proof fn line_meets_at(line: Span, step: Span, share: Share, corner: Dot, side: Int) {
  require line.has(step.shifted(corner)), 0 < share.along < share.parts
  require is_inside(step.from, step.way(), share.along, share.parts, side)
  claim line.meets(corner, corner.plus(Dot { x: side, y: side }))

  moved = step.shifted(corner)
  length = max(line.way().x, -line.way().x) + max(line.way().y, -line.way().y)
  (from, to) = (share_at(line, moved.from, length), share_at(line, moved.to, length))
  Share { along, parts } = share
  whole = Share { along: from * (parts - along) + to * along, parts: length * parts }
  prove 0 <= whole.along <= whole.parts
  x = step.from.x * parts + step.way().x * along
  y = step.from.y * parts + step.way().y * along
  prove line.from.x * whole.parts + line.way().x * whole.along
    == corner.x * whole.parts + x * length
  prove 0 <= x * length <= side * whole.parts and 0 <= y * length <= side * whole.parts
}

// A line meets any tile that one of its steps is on.
pub proof fn line_meets_tile(line: Span, step: Span, corner: Dot, side: Int) {
  require line.has(step.shifted(corner)), step.is_on_tile(side)
  claim line.meets(corner, corner.plus(Dot { x: side, y: side }))

  prove every share: Share {
    if 0 < share.along < share.parts
        and is_inside(step.from, step.way(), share.along, share.parts, side) {
      line.meets(corner, corner.plus(Dot { x: side, y: side }))
    }
  } by {
    line_meets_at(line, step, share, corner, side)
  }
}

// Every line has a step.
pub spec fn first_step(line: Span) -> Span {
  opaque

  require line.from != line.to
  claim line.has(result)

  way = shortened(line.way())
  parallel_is_multiple(way, line.way())
  count = way.times_in(line.way())
  step = stretch(line.from, way, 0, 1)
  finds_position(line.from, way, 0, step)
  has_counted_steps(line.from, way, 0, count, step)
  step
}

// The shortest move in the same direction.
spec fn shortened(whole: Dot) -> Dot {
  require whole.x != 0 or whole.y != 0
  decreases max(whole.x, -whole.x) + max(whole.y, -whole.y)
  claim result.is_shortest(), result.x * whole.y == result.y * whole.x
  claim (result.x > 0) == (whole.x > 0), (result.x < 0) == (whole.x < 0)
  claim (result.y > 0) == (whole.y > 0), (result.y < 0) == (whole.y < 0)

  unfold whole.is_shortest()
  length = max(whole.x, -whole.x) + max(whole.y, -whole.y)
  counts = range_list(2, length + 1)
  prove every n in 2..=length { counts.has(n) } by { prove counts[n - 2] == n }
  parts = counts.first_where(n => whole.splits_into(n)) else return whole
  shortened(Dot { x: whole.x / parts, y: whole.y / parts })
}

pub proof fn regroups(third: Move, second: Move, first: Move) {
  claim third.after(second).after(first) == third.after(second.after(first))
}

pub proof fn still_surrounds(box: Span, line: Span, move: Move) {
  require box.surrounds(line)
  claim box.moved(move).surrounds(line.moved(move))
}

pub proof fn reaches_what_it_meets(line: Span, low: Dot, high: Dot) {
  require line.meets(low, high)
  claim low.x <= max(line.from.x, line.to.x), min(line.from.x, line.to.x) <= high.x
  claim low.y <= max(line.from.y, line.to.y), min(line.from.y, line.to.y) <= high.y
}
