// The words in which claims say what lines look like. None of this runs, and its numbers have no
// limit.
//
// A step is a straight line from one grid point to another, with no grid point in between. Every
// line is a chain of steps, and two different steps share one point at most. So two drawings look
// alike exactly when they have the same steps.
part proofs/picture

import ./geometry { Pose }
import ./layer { Layer }

// A grid point, or the move from one to another.
pub spec data Dot { x: Int, y: Int }

pub Dot is Ordered

pub inline spec fn Dot.plus(self, other: Dot) -> Dot { Dot { x: @x + other.x, y: @y + other.y } }

pub inline spec fn Dot.minus(self, other: Dot) -> Dot { Dot { x: @x - other.x, y: @y - other.y } }

pub inline spec fn Dot.along(self, way: Dot, count: Int) -> Dot {
  Dot { x: @x + way.x * count, y: @y + way.y * count }
}

// Whether the move can't be split into equal whole-number moves.
pub spec fn Dot.is_shortest(self) -> Bool {
  opaque
  (@x != 0 or @y != 0)
    and every parts in 2..=max(@x, -@x) + max(@y, -@y) { not @splits_into(parts) }
}

spec fn Dot.splits_into(self, parts: Int) -> Bool {
  parts > 0 and @x % parts == 0 and @y % parts == 0
}

// A straight line between two grid points.
pub spec data Span { from: Dot, to: Dot }

pub inline spec fn Span.way(self) -> Dot { @to.minus(@from) }

pub inline spec fn Span.reversed(self) -> Span { Span { from: @to, to: @from } }

pub inline spec fn Span.shifted(self, shift: Dot) -> Span {
  Span { from: @from.plus(shift), to: @to.plus(shift) }
}

// Whether the dot is on the line, ends included.
pub spec fn Span.holds(self, dot: Dot) -> Bool {
  @way().x * (dot.y - @from.y) == @way().y * (dot.x - @from.x)
    and min(@from.x, @to.x) <= dot.x <= max(@from.x, @to.x)
    and min(@from.y, @to.y) <= dot.y <= max(@from.y, @to.y)
}

// Whether `other` is inside the upright rectangle that has this span as its diagonal.
pub spec fn Span.surrounds(self, other: Span) -> Bool {
  min(@from.x, @to.x) <= min(other.from.x, other.to.x)
    and min(@from.y, @to.y) <= min(other.from.y, other.to.y)
    and max(other.from.x, other.to.x) <= max(@from.x, @to.x)
    and max(other.from.y, other.to.y) <= max(@from.y, @to.y)
}

// Whether `step` is one of the line's steps, in either direction.
pub spec fn Span.has(self, step: Span) -> Bool {
  opaque
  step.way().is_shortest() and @holds(step.from) and @holds(step.to)
}

// Where a dot goes when its tile is flipped from left to right, if the pose says so, and then
// turned clockwise.
pub spec fn Dot.laid(self, pose: Pose, side: Int) -> Dot {
  x = if pose.is_flipped { side - @x } else { @x }
  match pose.turns {
    0 => Dot { x, y: @y }
    1 => Dot { x: side - @y, y: x }
    2 => Dot { x: side - x, y: side - @y }
    else => Dot { x: @y, y: side - x }
  }
}

pub spec fn Span.laid(self, pose: Pose, side: Int) -> Span {
  Span { from: @from.laid(pose, side), to: @to.laid(pose, side) }
}

// A pose about the origin, followed by a shift.
pub spec data Move { pose: Pose, shift: Dot }

pub spec fn Dot.moved(self, move: Move) -> Dot { @laid(move.pose, 0).plus(move.shift) }

pub spec fn Span.moved(self, move: Move) -> Span {
  Span { from: @from.moved(move), to: @to.moved(move) }
}

pub spec fn Move.after(self, first: Move) -> Move {
  opaque
  Move { pose: combined(first.pose, @pose), shift: first.shift.moved(self) }
}

// That has the effect of `first` and then `second`.
pub proof fn moves_twice(dot: Dot, first: Move, second: Move) {
  claim dot.moved(second.after(first)) == dot.moved(first).moved(second)
}

// A point `along / parts` of the way along a line.
pub spec data Share { along: Int, parts: Int }

// Whether the line has some length on the tile whose top left corner is the origin.
pub spec fn Span.is_on_tile(self, side: Int) -> Bool {
  opaque
  any share: Share {
    0 < share.along < share.parts and is_inside(@from, @way(), share.along, share.parts, side)
  }
}

// Whether the point `along / parts` times `way` from `start` is inside that tile, or on an edge
// that `way` runs along.
pub spec fn is_inside(start: Dot, way: Dot, along: Int, parts: Int, side: Int) -> Bool {
  is_in_band(start.x, way.x, along, parts, side) and is_in_band(start.y, way.y, along, parts, side)
}

pub spec fn is_in_band(start: Int, stride: Int, along: Int, parts: Int, side: Int) -> Bool {
  if stride == 0 { 0 <= start <= side } else { 0 < start * parts + stride * along < side * parts }
}

// Whether this point of the line is in the rectangle from `low` to `high`, edges included.
pub spec fn Span.is_within_at(self, share: Share, low: Dot, high: Dot) -> Bool {
  Share { along, parts } = share
  0 <= along <= parts
    and parts > 0
    and low.x * parts <= @from.x * parts + @way().x * along <= high.x * parts
    and low.y * parts <= @from.y * parts + @way().y * along <= high.y * parts
}

pub spec fn Span.meets(self, low: Dot, high: Dot) -> Bool {
  opaque
  any share: Share { @is_within_at(share, low, high) }
}

// A line of the design, whether it's part of a one-way motif, and the layer that it's in.
pub spec data Mark { line: Span, is_one_way: Bool, layer: Layer }
