// The parts that a design is built from, and how they expand into lines.
import ./geometry { Bounds, Line, Motion, Point, Pose, Turns }
import ./wall { Positive, max_coordinate }

// Expanding a figure recurses once for each level, so this protects the stack.
const max_levels = 3000

// A figure shares its parts, so it's cheap to copy, and a motif is stored once however often it's
// placed. `bounds` is the smallest rectangle around its lines.
pub type Figure { shape: Frozen<Shape>, bounds: Bounds, levels: Int }

type Shape =
  | line(Line)
  | group(List<Figure>)
  | moved(Figure, Motion)
  | repeated(Figure, count: Positive, step: Point)
  | mirrored(Figure, Motion)  // Both the figure and its reflection.
  | one_way(Figure)

pub fn of_line(line: Line) -> Figure {
  Figure { shape: Frozen.of(:line(line)), bounds: Bounds.between(line.from, line.to), levels: 1 }
}

pub fn group(take parts: List<Figure>) -> Figure {
  require not parts.is_empty()

  var bounds = parts[0].bounds, levels = 0
  for part in parts {
    bounds = bounds.union(part.bounds)
    levels = max(levels, part.levels + 1)
  }

  Figure { shape: Frozen.of(:group(parts)), bounds, levels }
}

pub fn Figure.moved(self, motion: Motion) -> Figure {
  @wrapped(:moved(self, motion), motion.apply_to_bounds(@bounds))
}

pub fn Figure.repeated(self, count: Positive, step: Point) -> Figure {
  last = Motion { shift: step.times(count - 1) }.apply_to_bounds(@bounds)
  @wrapped(:repeated(self, count, step), @bounds.union(last))
}

pub fn Figure.mirrored(self, reflection: Motion) -> Figure {
  @wrapped(:mirrored(self, reflection), @bounds.union(reflection.apply_to_bounds(@bounds)))
}

pub fn Figure.one_way(self) -> Figure { @wrapped(:one_way(self), @bounds) }

fn Figure.wrapped(self, take shape: Shape, bounds: Bounds) -> Figure {
  Figure { shape: Frozen.of(shape), bounds, levels: @levels + 1 }
}

// Says why the figure is too big to expand, or to build on, if it is.
pub fn Figure.problem(self) -> Text? {
  reach = [-@bounds.low.x, -@bounds.low.y, @bounds.high.x, @bounds.high.y]
  if reach.any(distance => distance > max_coordinate) {
    return "this reaches more than {max_coordinate} units from 0,0"
  }

  if @levels > max_levels { "motifs and blocks are nested too deeply here" } else { none }
}

// Passes each of the figure's lines to `draw`, and whether it's part of a one-way motif.
pub fn Figure.expand<E>(self, draw: fn(Line, Bool) fails E) { @expand_in(Context {}, draw) }

// What the figures around a figure do to it.
data Context {
  motion: Motion = Motion {},
  turns: Turns = 0,  // The turns that were asked for, leaving out all flips and mirrors.
  is_one_way: Bool = false,
}

fn Context.within(self, motion: Motion, turns: Turns = 0) -> Context {
  Context { ..self, motion: @motion.after(motion), turns: (@turns + turns) % 4 }
}

fn Figure.expand_in<E>(self, context: Context, draw: fn(Line, Bool) fails E) {
  match @shape {
    :line(line) => draw(context.motion.apply_to_line(line), context.is_one_way)
    :group(parts) => for part in parts { part.expand_in(context, draw) }
    :moved(part, motion) => part.expand_in(context.within(motion, motion.pose.turns), draw)
    :repeated(part, count, step) => for at in 0..count {
      part.expand_in(context.within(Motion { shift: step.times(at) }), draw)
    }
    :mirrored(part, reflection) => {
      part.expand_in(context, draw)
      part.expand_in(context.within(reflection), draw)
    }
    :one_way(part) => {
      motion = readable(context.motion, context.turns, @bounds)
      part.expand_in(Context { ..context, motion, is_one_way: true }, draw)
    }
  }
}

// Moves a figure to the same rectangle as `motion` does, but only by turning and sliding it.
fn readable(motion: Motion, turns: Turns, bounds: Bounds) -> Motion {
  require motion.pose.turns % 2 == turns % 2
  claim not result.pose.is_flipped
  claim result.apply_to_bounds(bounds) == motion.apply_to_bounds(bounds)

  turned = Motion { pose: Pose { turns } }
  shift = motion.apply_to_bounds(bounds).low.minus(turned.apply_to_bounds(bounds).low)
  Motion { ..turned, shift }
}
