// Keeps track of the smallest rectangle around a figure's lines, wherever the figure is put.
import ./figure { Surroundings }
import ./geometry { Bounds, Motion, Point, Pose, Turns }
import ./picture { Dot, Span }

// Lettering keeps its place in its frame, so a mirror doesn't put it in the mirror image of
// `drawn`. It goes in the mirror image of `reversed`, along whichever axis the mirror reverses.
pub data Extent { drawn: Bounds, reversed: Bounds }

pub spec fn Extent.is_ordered(self) -> Bool { @drawn.is_ordered() and @reversed.is_ordered() }

// The rectangle on the wall. An axis is reversed unless it points as the turns alone would have it.
pub spec fn Extent.box(self, around: Surroundings) -> Span {
  (pose, turned) = (around.move.pose, Pose { turns: around.turns })
  (right, down) = (Dot { x: 1, y: 0 }, Dot { x: 0, y: 1 })
  xs = if right.laid(pose, 0) == right.laid(turned, 0) { @drawn } else { @reversed }
  ys = if down.laid(pose, 0) == down.laid(turned, 0) { @drawn } else { @reversed }
  own = Span { from: Dot { x: xs.low.x, y: ys.low.y }, to: Dot { x: xs.high.x, y: ys.high.y } }
  own.moved(around.move)
}

// For lines that a mirror reflects.
pub fn plain(bounds: Bounds) -> Extent { Extent { drawn: bounds, reversed: bounds } }

// For lines that keep their place in `frame`.
pub fn framed(bounds: Bounds, frame: Bounds) -> Extent {
  half_turn = Motion { pose: Pose { turns: 2 }, shift: frame.low.plus(frame.high) }
  Extent { drawn: bounds, reversed: half_turn.apply_to_bounds(bounds) }
}

pub fn Extent.union(self, other: Extent) -> Extent {
  proved require @is_ordered(), other.is_ordered()
  claim result.is_ordered()
  claim every around: Surroundings {
    result.box(around).surrounds(@box(around)) and result.box(around).surrounds(other.box(around))
  }

  Extent { drawn: @drawn.union(other.drawn), reversed: @reversed.union(other.reversed) }
}

// `turns` are those that were asked for. The rest of the pose comes from flips and mirrors.
pub fn Extent.moved(self, motion: Motion, turns: Turns = 0) -> Extent {
  proved require @is_ordered(), motion.pose.turns % 2 == turns % 2
  claim result.is_ordered()
  claim every around: Surroundings {
    if around.is_level() {
      result.box(around).surrounds(@box(around.within(motion.move(), turns)))
    }
  }

  // Undoing the turns leaves a minus sign on each axis that's reversed.
  signs = Pose { turns: (4 - turns) % 4 }.apply(motion.pose.apply(Point { x: 1, y: 1 }))
  var drawn = @drawn, reversed = @reversed
  if signs.x < 0 {
    swap(edit drawn.low.x, edit reversed.low.x)
    swap(edit drawn.high.x, edit reversed.high.x)
  }

  if signs.y < 0 {
    swap(edit drawn.low.y, edit reversed.low.y)
    swap(edit drawn.high.y, edit reversed.high.y)
  }

  Extent { drawn: motion.apply_to_bounds(drawn), reversed: motion.apply_to_bounds(reversed) }
}
