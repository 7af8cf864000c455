// The parts that a design is built from, and how they expand into lines.
part proofs/figure

import ./extent { Extent }
import ./geometry { Bounds, Line, Motion, Point, Pose, Turns }
import ./layer { Layer, unnamed_layer }
import ./numbers { Positive, max_coordinate }
import ./picture { Dot, Mark, Move, Span }
import ./repeats
import ./wall { Cutter, Wall }

// Expanding a figure recurses once for each level, so this protects the stack.
const max_levels = 3000

// A figure shares its parts, so it's cheap to copy, and a motif is stored once however often it's
// placed.
pub type Figure { shape: Frozen<Shape>, extent: Extent, levels: Int }
  claim @extent.is_ordered(), always_surrounds(@extent, @shape)

type Shape =
  | line(Line)
  | group(List<Figure>)
  | moved(Figure, Motion)
  | repeated(Figure, count: Positive, step: Point)
  | mirrored(Figure, Reflection)  // Both the figure and its reflection.
  | one_way(Figure, frame: Bounds)
  | layered(Figure, Layer)

spec fn always_surrounds(outer: Extent, shape: Shape) -> Bool {
  every around: Surroundings {
    if around.is_level() { surrounds_parts(outer.box(around), shape, around) }
  }
}

// Whether the rectangle holds the shape's line, or the rectangle of each copy of each of its parts.
spec fn surrounds_parts(box: Span, shape: Shape, around: Surroundings) -> Bool {
  match shape {
    :line(line) => box.surrounds(line.span().moved(around.move))
    :group(parts) => every part in parts { box.surrounds(part.extent.box(around)) }
    :moved(part, motion) =>
      box.surrounds(part.extent.box(around.within(motion.move(), motion.pose.turns)))
    :repeated(part, count, step) => every at in 0..count {
      box.surrounds(part.extent.box(around.within(repeat_move(step, at), 0)))
    }
    :mirrored(part, reflection) => box.surrounds(part.extent.box(around))
      and box.surrounds(part.extent.box(around.within(reflection.move(), 0)))
    :one_way(part, frame) => box.surrounds(part.extent.box(around.for_one_way(frame)))
    :layered(part, layer) => box.surrounds(part.extent.box(around.in_layer(layer)))
  }
}

// In an upright or a level line.
pub type Reflection = Motion where it.pose.is_flipped and it.pose.turns % 2 == 0

pub fn of_line(line: Line) -> Figure {
  bounds = Bounds.between(line.from, line.to)
  Figure { shape: Frozen.of(:line(line)), extent: extent.plain(bounds), levels: 1 }
}

pub fn group(take parts: List<Figure>) -> Figure {
  require not parts.is_empty()

  var whole = parts[0].extent, levels = 0
  for part in parts {
    whole = whole.union(part.extent)
    levels = max(levels, part.levels + 1)
  }

  Figure { shape: Frozen.of(:group(parts)), extent: whole, levels }
}

pub fn Figure.moved(self, motion: Motion) -> Figure {
  @wrapped(:moved(self, motion), @extent.moved(motion, motion.pose.turns))
}

pub fn Figure.repeated(self, count: Positive, step: Point) -> Figure {
  last = @extent.moved(Motion { shift: step.times(count - 1) })
  whole = @extent.union(last)
  proof holds_copies(whole, @extent, count, step)
  @wrapped(:repeated(self, count, step), whole)
}

pub fn Figure.mirrored(self, reflection: Reflection) -> Figure {
  @wrapped(:mirrored(self, reflection), @extent.union(@extent.moved(reflection)))
}

// Puts the lines that have no layer of their own into this one. It doesn't count as a level, so
// that layers never make a design too deep. The parser adds at most one to each level.
pub fn Figure.layered(self, layer: Layer) -> Figure {
  Figure { ..self, shape: Frozen.of(:layered(self, layer)) }
}

// A mirror moves it by the frame from the origin to `size`, or else by the rectangle around its
// lines.
pub fn Figure.one_way(self, size: Point?) -> Figure {
  // Whatever mirrors and flips are around it, it's only turned and slid, together with its frame.
  claim every around: Surroundings {
    any move: Move {
      not move.pose.is_flipped
        and is_marked_copy(result, around, self, move)
        and if size is some(corner) { carries_frame(move, corner, around) }
    }
  }

  frame = if size is some(corner) { Bounds.between(geometry.origin, corner) } else { @extent.drawn }
  wrapped = @wrapped(:one_way(self, frame), extent.framed(@extent.drawn, frame))
  proof stays_readable(wrapped, self, frame)
  wrapped
}

// Whether `figure` draws just the lines of `original`, after this move, and marks them all one-way.
// Each stays in its layer.
spec fn is_marked_copy(figure: Figure, around: Surroundings, original: Figure, move: Move) -> Bool {
  every line: Span, layer: Layer {
    figure.draws(around, Mark { line: line.moved(move), is_one_way: true, layer })
        == original.has_line_in(Surroundings { layer: around.layer }, line, layer)
      and not figure.draws(around, Mark { line, is_one_way: false, layer })
  }
}

// Whether the move turns the frame as was asked, and puts it just where its mirror image would be.
spec fn carries_frame(move: Move, size: Point, around: Surroundings) -> Bool {
  frame = Span { from: Dot { x: 0, y: 0 }, to: size.dot() }
  (put, image) = (frame.moved(move), frame.moved(around.move))
  move.pose.turns == around.turns
    and (not around.is_level() or (put.surrounds(image) and image.surrounds(put)))
}

fn Figure.wrapped(self, take shape: Shape, outer: Extent) -> Figure {
  proved require outer.is_ordered(), always_surrounds(outer, shape)

  Figure { shape: Frozen.of(shape), extent: outer, levels: @levels + 1 }
}

// Says why the figure is too big to expand, or to build on, if it is.
pub fn Figure.problem(self) -> Text? {
  Bounds { low, high } = @extent.drawn
  reach = [-low.x, -low.y, high.x, high.y]
  if reach.any(distance => distance > max_coordinate) {
    return "this reaches more than {max_coordinate} units from 0,0"
  }

  if @levels > max_levels { "motifs and blocks are nested too deeply here" } else { none }
}

// What the figures around a figure do to it.
pub spec data Surroundings {
  move: Move = Move { pose: geometry.upright, shift: Dot { x: 0, y: 0 } },
  turns: Turns = 0,  // The turns that were asked for, leaving out all flips and mirrors.
  is_one_way: Bool = false,
  layer: Layer = unnamed_layer,  // The innermost one.
}

pub spec fn Surroundings.within(self, move: Move, turns: Turns) -> Surroundings {
  Surroundings { ..self, move: @move.after(move), turns: (@turns + turns) % 4 }
}

spec fn Surroundings.in_layer(self, layer: Layer) -> Surroundings { Surroundings { ..self, layer } }

// Flips and mirrors never lay a rectangle on its side.
pub spec fn Surroundings.is_level(self) -> Bool { @move.pose.turns % 2 == @turns % 2 }

// A one-way motif is only turned as was asked, and slid to where its frame would have gone.
spec fn Surroundings.for_one_way(self, frame: Bounds) -> Surroundings {
  turned = Move { pose: Pose { turns: @turns }, shift: Dot { x: 0, y: 0 } }
  shift = top_left(frame, @move).minus(top_left(frame, turned))
  Surroundings { ..self, move: Move { ..turned, shift }, is_one_way: true }
}

spec fn top_left(bounds: Bounds, move: Move) -> Dot {
  (a, b) = (bounds.low.dot().moved(move), bounds.high.dot().moved(move))
  Dot { x: min(a.x, b.x), y: min(a.y, b.y) }
}

spec fn repeat_move(step: Point, at: Int) -> Move {
  Move { pose: geometry.upright, shift: Dot { x: step.x * at, y: step.y * at } }
}

// Whether the mark is one of the figure's.
pub spec fn Figure.draws(self, around: Surroundings, mark: Mark) -> Bool {
  match @shape {
    :line(line) => mark == Mark {
      line: line.span().moved(around.move),
      is_one_way: around.is_one_way,
      layer: around.layer,
    }
    :group(parts) => any part in parts { part.draws(around, mark) }
    :moved(part, motion) => part.draws(around.within(motion.move(), motion.pose.turns), mark)
    :repeated(part, count, step) => any at in 0..count {
      part.draws(around.within(repeat_move(step, at), 0), mark)
    }
    :mirrored(part, reflection) =>
      part.draws(around, mark) or part.draws(around.within(reflection.move(), 0), mark)
    :one_way(part, frame) => part.draws(around.for_one_way(frame), mark)
    :layered(part, layer) => part.draws(around.in_layer(layer), mark)
  }
}

// What a figure's lines are given to. A closure would do, but no proof could follow it.
pub trait Canvas {
  spec has(self, mark: Mark) -> Bool

  draw(edit self, line: Line, is_one_way: Bool, layer: Layer)
    claim every mark: Mark {
      @has(mark) == ((old self).has(mark) or mark == Mark { line: line.span(), is_one_way, layer })
    }
}

pub Cutter is Canvas {
  spec fn has(self, mark: Mark) -> Bool { @marks.has(mark) }

  fn draw(edit self, line: Line, is_one_way: Bool, layer: Layer) { @cut(line, is_one_way, layer) }
}

pub data OffWall { line: Line }

// The wall that a figure is drawn on, and whether its lines may run off it.
pub data Limit { wall: Wall, is_trimmed: Bool }

pub spec fn Limit.allows(self, line: Span) -> Bool { @is_trimmed or @wall.has_room_for(line) }

// Draws the figure's lines, and fails at the first that leaves a wall that isn't trimmed. It may
// leave out lines that are clear of the wall.
pub fn Figure.expand<C: Canvas>(self, edit canvas: C, limit: Limit) {
  claim if succeeds { has_added(old canvas, canvas, self, Surroundings {}, limit) }
  claim if fails OffWall(e) {
    @has_line(Surroundings {}, e.line.span()) and not limit.allows(e.line.span())
  }

  @expand_in(Context {}, edit canvas, limit)
}

pub spec fn Figure.has_line(self, around: Surroundings, line: Span) -> Bool {
  any mark: Mark { mark.line == line and @draws(around, mark) }
}

spec fn Figure.has_line_in(self, around: Surroundings, line: Span, layer: Layer) -> Bool {
  @draws(around, Mark { line, is_one_way: false, layer })
    or @draws(around, Mark { line, is_one_way: true, layer })
}

// Whether the canvas has gained the figure's marks and no others, and the limit allows them all.
// Those that are clear of the wall don't count.
pub spec fn has_added<C: Canvas>(
  before: C,
  after: C,
  figure: Figure,
  around: Surroundings,
  limit: Limit,
) -> Bool {
  every mark: Mark {
    (limit.wall.is_clear_of(mark.line)
        or after.has(mark) == (before.has(mark) or figure.draws(around, mark)))
      and (limit.allows(mark.line) or not figure.draws(around, mark))
  }
}

// The same as Surroundings, in numbers that code can hold.
type Context {
  motion: Motion = Motion {},
  turns: Turns = 0,
  is_one_way: Bool = false,
  layer: Layer = unnamed_layer,
}
  claim @motion.pose.turns % 2 == @turns % 2

inline spec fn Context.around(self) -> Surroundings {
  Surroundings { move: @motion.move(), turns: @turns, is_one_way: @is_one_way, layer: @layer }
}

fn Context.within(self, motion: Motion, turns: Turns = 0) -> Context {
  proved require motion.pose.turns % 2 == turns % 2
  claim result.around() == @around().within(motion.move(), turns)

  Context { ..self, motion: @motion.after(motion), turns: (@turns + turns) % 4 }
}

fn Figure.expand_in<C: Canvas>(self, context: Context, edit canvas: C, limit: Limit) {
  claim if succeeds { has_added(old canvas, canvas, self, context.around(), limit) }
  claim if fails OffWall(e) {
    @has_line(context.around(), e.line.span()) and not limit.allows(e.line.span())
  }

  match @shape {
    :line(own) => {
      line = context.motion.apply_to_line(own)
      if not limit.is_trimmed and not limit.wall.holds(line) { fail OffWall { line } }
      canvas.draw(line, context.is_one_way, context.layer)
    }
    :group(parts) => for part in parts { part.expand_in(context, edit canvas, limit) }
    :moved(part, motion) =>
      part.expand_in(context.within(motion, motion.pose.turns), edit canvas, limit)
    :repeated(part, count, step) => {
      (first, end) = copies_to_draw(part, count, step, context, limit)
      for at in first..end {
        invariant every mark: Mark {
          is_drawn = any i in first..at {
            part.draws(context.around().within(repeat_move(step, i), 0), mark)
          }

          (limit.wall.is_clear_of(mark.line)
              or canvas.has(mark) == ((old canvas).has(mark) or is_drawn))
            and (limit.allows(mark.line) or not is_drawn)
        }

        part.expand_in(context.within(Motion { shift: step.times(at) }), edit canvas, limit)
      }
    }
    :mirrored(part, reflection) => {
      part.expand_in(context, edit canvas, limit)
      part.expand_in(context.within(reflection), edit canvas, limit)
    }
    :one_way(part, frame) => {
      motion = readable(context.motion, context.turns, frame)
      part.expand_in(Context { ..context, motion, is_one_way: true }, edit canvas, limit)
    }
    :layered(part, layer) => part.expand_in(Context { ..context, layer }, edit canvas, limit)
  }
}

// The first copy of a repeat to draw, and the one after the last. A painter may ask for far more
// than a trimmed wall has room for, so those that are clear of it are never visited.
fn copies_to_draw(
  part: Figure,
  count: Positive,
  step: Point,
  context: Context,
  limit: Limit,
) -> (Int, Int) {
  claim result.0 >= 0, result.1 <= count
  claim every at in 0..count {
    every mark: Mark {
      if not result.0 <= at < result.1
          and part.draws(context.around().within(repeat_move(step, at), 0), mark) {
        limit.is_trimmed and limit.wall.is_clear_of(mark.line)
      }
    }
  }

  if not limit.is_trimmed { return (0, count) }
  bounds = part.extent.moved(context.motion, context.turns).drawn
  way = context.motion.pose.apply(step)
  proof copies_stay_in_bounds(part, step, context.around(), bounds.span(), way.dot())
  repeats.copies_touching(limit.wall, bounds, way, count)
}

// Moves a frame to the same place as `motion` does, but only by turning and sliding it.
fn readable(motion: Motion, turns: Turns, frame: Bounds) -> Motion {
  proved require motion.pose.turns % 2 == turns % 2
  claim result.move() == Surroundings { move: motion.move(), turns }.for_one_way(frame).move
  claim not result.pose.is_flipped
  claim result.apply_to_bounds(frame) == motion.apply_to_bounds(frame)

  turned = Motion { pose: Pose { turns } }
  shift = motion.apply_to_bounds(frame).low.minus(turned.apply_to_bounds(frame).low)
  Motion { ..turned, shift }
}
