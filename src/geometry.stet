// Points and lines on the whole-number grid, and the eight ways to lay a square down.
// x grows to the right and y grows downward, as on a page.
import ./picture { Dot, Move, Span }

pub data Point { x: Int, y: Int }

pub Point is Ordered

pub const origin = Point { x: 0, y: 0 }

pub inline spec fn Point.dot(self) -> Dot { Dot { x: @x, y: @y } }

pub fn Point.plus(self, other: Point) -> Point { Point { x: @x + other.x, y: @y + other.y } }

pub fn Point.minus(self, other: Point) -> Point { Point { x: @x - other.x, y: @y - other.y } }

pub fn Point.times(self, factor: Int) -> Point { Point { x: @x * factor, y: @y * factor } }

pub data Line { from: Point, to: Point } where from != to

pub inline spec fn Line.span(self) -> Span { Span { from: @from.dot(), to: @to.dot() } }

// Whether any of the lines has this step.
pub spec fn draws(lines: [Line], step: Span) -> Bool {
  any line in lines { line.span().has(step) }
}

pub fn Line.shifted(self, shift: Point) -> Line {
  Line { from: @from.plus(shift), to: @to.plus(shift) }
}

// The number of steps in the line. A step goes from one grid point on the line to the next.
pub fn Line.step_count(self) -> Int { (@to.x - @from.x).gcd(@to.y - @from.y) }

pub fn Line.step(self) -> Point {
  claim result.dot().is_shortest()
  claim @step_count() > 0, @to.dot() == @from.dot().along(result.dot(), @step_count())

  count = @step_count()
  step = Point { x: (@to.x - @from.x) / count, y: (@to.y - @from.y) / count }
  proof picture.reduced_is_shortest(@span().way(), step.dot(), count)
  step
}

// Clockwise quarter turns.
pub type Turns = Int where 0 <= it <= 3

// A way to lay something down: flip it from left to right if `is_flipped`, and then turn it.
pub data Pose { turns: Turns = 0, is_flipped: Bool = false }

pub const upright = Pose {}

// Moves a point about the origin.
pub fn Pose.apply(self, point: Point) -> Point {
  x = if @is_flipped { -point.x } else { point.x }
  match @turns {
    0 => Point { x, y: point.y }
    1 => Point { x: -point.y, y: x }
    2 => Point { x: -x, y: -point.y }
    else => Point { x: point.y, y: -x }
  }
}

// A pose about the origin, followed by a shift.
pub data Motion { pose: Pose = upright, shift: Point = origin }

pub inline spec fn Motion.move(self) -> Move { Move { pose: @pose, shift: @shift.dot() } }

pub fn Motion.apply(self, point: Point) -> Point {
  claim result.dot() == point.dot().moved(@move())

  @pose.apply(point).plus(@shift)
}

pub fn Motion.apply_to_line(self, line: Line) -> Line {
  Line { from: @apply(line.from), to: @apply(line.to) }
}

// The motion that has the effect of `first` and then this one.
pub fn Motion.after(self, first: Motion) -> Motion {
  claim result.move() == @move().after(first.move())

  // A flip makes the turns before it go the other way.
  earlier_turns = if @pose.is_flipped { 4 - first.pose.turns } else { first.pose.turns }
  pose = Pose {
    turns: (@pose.turns + earlier_turns) % 4,
    is_flipped: @pose.is_flipped != first.pose.is_flipped,
  }

  Motion { pose, shift: @apply(first.shift) }
}

// An upright rectangle, by its top left and bottom right corners.
pub data Bounds { low: Point, high: Point }

pub inline spec fn Bounds.span(self) -> Span { Span { from: @low.dot(), to: @high.dot() } }

pub spec fn Bounds.is_ordered(self) -> Bool { @low.x <= @high.x and @low.y <= @high.y }

pub fn Bounds.between(a: Point, b: Point) -> Bounds {
  Bounds {
    low: Point { x: min(a.x, b.x), y: min(a.y, b.y) },
    high: Point { x: max(a.x, b.x), y: max(a.y, b.y) },
  }
}

pub fn Bounds.union(self, other: Bounds) -> Bounds {
  Bounds { low: Bounds.between(@low, other.low).low, high: Bounds.between(@high, other.high).high }
}

pub fn Motion.apply_to_bounds(self, bounds: Bounds) -> Bounds {
  Bounds.between(@apply(bounds.low), @apply(bounds.high))
}

// Poses the frame that reaches from the origin to `size`, and puts its new top left corner at `at`.
pub fn pose_frame(size: Point, pose: Pose, at: Point) -> Motion {
  Motion { pose, shift: at.minus(Bounds.between(origin, pose.apply(size)).low) }
}

// Reflects in the upright line at half of `twice_x`. It may be midway between two grid lines.
pub fn mirror_x(twice_x: Int) -> Motion {
  Motion { pose: Pose { is_flipped: true }, shift: Point { x: twice_x, y: 0 } }
}

// The same for a level line.
pub fn mirror_y(twice_y: Int) -> Motion {
  Motion { pose: Pose { turns: 2, is_flipped: true }, shift: Point { x: 0, y: twice_y } }
}
