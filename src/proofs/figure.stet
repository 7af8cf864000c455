// Why a one-way motif comes out as it was drawn, even if it holds mirrors and other one-way motifs,
// and why a figure's rectangle holds all of its lines.
part of figure

proof fn marks_all(figure: Figure, around: Surroundings, mark: Mark) {
  require around.is_one_way, not mark.is_one_way
  claim not figure.draws(around, mark)

  match figure.shape {
    :line(_) => {}
    :group(parts) => {
      prove every part in parts { not part.draws(around, mark) } by {
        marks_all(part, around, mark)
      }
    }
    :moved(part, motion) => marks_all(part, around.within(motion.move(), motion.pose.turns), mark)
    :repeated(part, count, step) => {
      prove every at in 0..count {
        not part.draws(around.within(repeat_move(step, at), 0), mark)
      } by {
        marks_all(part, around.within(repeat_move(step, at), 0), mark)
      }
    }
    :mirrored(part, reflection) => {
      marks_all(part, around, mark)
      marks_all(part, around.within(reflection.move(), 0), mark)
    }
    :one_way(part, frame) => marks_all(part, around.for_one_way(frame), mark)
    :layered(part, layer) => marks_all(part, around.in_layer(layer), mark)
  }
}

// The same surroundings, inside a one-way motif that's placed by `outer`.
spec fn Surroundings.carried(self, outer: Move) -> Surroundings {
  Surroundings {
    move: outer.after(@move),
    turns: (outer.pose.turns + @turns) % 4,
    is_one_way: true,
    layer: @layer,
  }
}

proof fn carries_within(around: Surroundings, outer: Move, move: Move, turns: Turns) {
  require around.is_level(), move.pose.turns % 2 == turns % 2
  claim around.within(move, turns).is_level()
  claim around.carried(outer).within(move, turns) == around.within(move, turns).carried(outer)

  picture.regroups(outer, around.move, move)
}

proof fn carries_one_way(around: Surroundings, outer: Move, bounds: Bounds) {
  require around.is_level(), not outer.pose.is_flipped
  claim around.for_one_way(bounds).is_level()
  claim around.carried(outer).for_one_way(bounds) == around.for_one_way(bounds).carried(outer)
}

spec fn is_carried(
  figure: Figure,
  around: Surroundings,
  outer: Move,
  line: Span,
  layer: Layer,
) -> Bool {
  figure.draws(around.carried(outer), Mark { line: line.moved(outer), is_one_way: true, layer })
    == figure.has_line_in(around, line, layer)
}

// Turning and sliding a figure does the same to each of its lines.
proof fn carries_lines(
  figure: Figure,
  around: Surroundings,
  outer: Move,
  line: Span,
  layer: Layer,
) {
  require around.is_level(), not outer.pose.is_flipped
  claim is_carried(figure, around, outer, line, layer)

  match figure.shape {
    :line(own) => {
      picture.moves_twice(own.from.dot(), around.move, outer)
      picture.moves_twice(own.to.dot(), around.move, outer)
    }
    :group(parts) => {
      prove every part in parts { is_carried(part, around, outer, line, layer) } by {
        carries_lines(part, around, outer, line, layer)
      }
    }
    :moved(part, motion) => {
      carries_within(around, outer, motion.move(), motion.pose.turns)
      carries_lines(part, around.within(motion.move(), motion.pose.turns), outer, line, layer)
    }
    :repeated(part, count, step) => {
      prove every at in 0..count {
        inner = around.within(repeat_move(step, at), 0)
        around.carried(outer).within(repeat_move(step, at), 0) == inner.carried(outer)
          and is_carried(part, inner, outer, line, layer)
      } by {
        carries_lines(part, around.within(repeat_move(step, at), 0), outer, line, layer)
      }
    }
    :mirrored(part, reflection) => {
      carries_lines(part, around, outer, line, layer)
      carries_within(around, outer, reflection.move(), 0)
      carries_lines(part, around.within(reflection.move(), 0), outer, line, layer)
    }
    :one_way(part, frame) => {
      carries_one_way(around, outer, frame)
      carries_lines(part, around.for_one_way(frame), outer, line, layer)
    }
    :layered(part, own) => carries_lines(part, around.in_layer(own), outer, line, layer)
  }
}

proof fn stays_readable(figure: Figure, original: Figure, frame: Bounds) {
  require figure.shape is :one_way(part, own) and identical(part, original) and own == frame
  claim every around: Surroundings {
    is_marked_copy(figure, around, original, around.for_one_way(frame).move)
  } by {
    inner = around.for_one_way(frame)
    alone = Surroundings { layer: around.layer }
    prove every line: Span, layer: Layer {
      is_carried(original, alone, inner.move, line, layer)
        and not original.draws(inner, Mark { line, is_one_way: false, layer })
    } by {
      carries_lines(original, alone, inner.move, line, layer)
      marks_all(original, inner, Mark { line, is_one_way: false, layer })
    }
  }
}

// Every line of a figure is inside its rectangle, wherever the figure is put.
proof fn stays_in_bounds(figure: Figure, around: Surroundings, mark: Mark) {
  require around.is_level()
  claim if figure.draws(around, mark) { figure.extent.box(around).surrounds(mark.line) }

  spec box = figure.extent.box(around)
  match figure.shape {
    :line(_) => {}
    :group(parts) => {
      prove every part in parts {
        if part.draws(around, mark) { box.surrounds(mark.line) }
      } by {
        stays_in_bounds(part, around, mark)
      }
    }
    :moved(part, motion) =>
      stays_in_bounds(part, around.within(motion.move(), motion.pose.turns), mark)
    :repeated(part, count, step) => {
      prove every at in 0..count {
        if part.draws(around.within(repeat_move(step, at), 0), mark) { box.surrounds(mark.line) }
      } by {
        stays_in_bounds(part, around.within(repeat_move(step, at), 0), mark)
      }
    }
    :mirrored(part, reflection) => {
      stays_in_bounds(part, around, mark)
      stays_in_bounds(part, around.within(reflection.move(), 0), mark)
    }
    :one_way(part, frame) => stays_in_bounds(part, around.for_one_way(frame), mark)
    :layered(part, layer) => stays_in_bounds(part, around.in_layer(layer), mark)
  }
}

spec fn holds_copy(
  whole: Extent,
  part: Extent,
  step: Point,
  at: Int,
  around: Surroundings,
) -> Bool {
  whole.box(around).surrounds(part.box(around.within(repeat_move(step, at), 0)))
}

// What holds the first and the last copy of a repeat holds those in between.
proof fn holds_copies(whole: Extent, part: Extent, count: Int, step: Point) {
  require every around: Surroundings {
    if around.is_level() {
      whole.box(around).surrounds(part.box(around))
        and holds_copy(whole, part, step, count - 1, around)
    }
  }

  claim every around: Surroundings, at: Int {
    if around.is_level() and 0 <= at < count { holds_copy(whole, part, step, at, around) }
  } by {
    // This copy and the last are both the first one, slid the same way.
    slides_box(part, step, at, around)
    slides_box(part, step, count - 1, around)
    holds_between(
      whole.box(around),
      part.box(around),
      step.dot().laid(around.move.pose, 0),
      at,
      count - 1,
    )
  }
}

proof fn slides_box(part: Extent, step: Point, at: Int, around: Surroundings) {
  spec way = step.dot().laid(around.move.pose, 0)
  claim part.box(around.within(repeat_move(step, at), 0))
    == part.box(around).shifted(Dot { x: way.x * at, y: way.y * at })
}

proof fn holds_between(box: Span, first: Span, way: Dot, at: Int, last: Int) {
  claim if 0 <= at <= last
      and box.surrounds(first)
      and box.surrounds(first.shifted(Dot { x: way.x * last, y: way.y * last })) {
    box.surrounds(first.shifted(Dot { x: way.x * at, y: way.y * at }))
  }
}

// If `box` holds the first copy of a repeat, then sliding it along `way` holds each of the others.
proof fn copies_stay_in_bounds(
  part: Figure,
  step: Point,
  around: Surroundings,
  box: Span,
  way: Dot,
) {
  require around.is_level(), box.surrounds(part.extent.box(around))
  require way == step.dot().laid(around.move.pose, 0)
  claim every at: Int, mark: Mark {
    if part.draws(around.within(repeat_move(step, at), 0), mark) {
      box.shifted(Dot { x: way.x * at, y: way.y * at }).surrounds(mark.line)
    }
  } by {
    stays_in_bounds(part, around.within(repeat_move(step, at), 0), mark)
  }
}
