// Joins what's proved of the cutter to what's proved of the plan.
part of compiler

proof fn cuts_design(design: Design, marks: [Mark], tiles: [Tile]) {
  require has_marks_of(marks, design)
  require tiles.size == design.wall.columns * design.wall.rows
  require every at, tile in tiles {
    every step: Span { tile.outline.has(step) == design.wall.shows(marks, at, step) }
  }

  require every at, tile in tiles { tile.is_one_way == design.wall.shows_one_way(marks, at) }
  claim are_tiles_of(tiles, design)

  prove every at in 0..tiles.size {
    (every step: Span { design.wall.shows(marks, at, step) == design.wants(at, step) })
      and design.wall.shows_one_way(marks, at) == design.has_one_way_on(at)
  } by {
    wall.clear_lines_miss(design.wall, at)
  }
}

proof fn right_plans_reproduce(made: Plan, design: Design, tiles: [Tile]) {
  require are_tiles_of(tiles, design)
  claim reproduces(made, design) == made.is_right_for(tiles, design.wall.side)
}

proof fn tiles_fit(design: Design, tiles: [Tile]) {
  require are_tiles_of(tiles, design)
  claim every at, tile in tiles { tile.outline.fits(design.wall.side) } by {
    prove every step: Span {
      if tile.outline.has(step) { step.is_on_tile(design.wall.side) }
    } by {
      unfold design.wants(at, step)
      prove every mark: Mark {
        if design.wall.puts(mark.line, at, step) { step.is_on_tile(design.wall.side) }
      } by {
        unfold design.wall.puts(mark.line, at, step)
      }
    }
  }
}

// Whether a line of the design puts this step on the tile, and is marked as the step is.
spec fn puts_mark(design: Design, at: Int, step: Mark) -> Bool {
  any line: Span {
    design.draws(Mark { ..step, line }) and design.wall.puts(line, at, step.line)
  }
}

proof fn has_piece_of(design: Design, marks: [Mark], at: Int, pieces: [Piece], step: Mark) {
  require has_marks_of(marks, design), 0 <= at < design.wall.columns * design.wall.rows
  require wall.is_cut(design.wall, marks, at, pieces)
  claim wall.has_piece(pieces, step) == puts_mark(design, at, step)

  wall.clear_lines_miss(design.wall, at)
  prove every line: Span {
    if design.wall.puts(line, at, step.line) { design.wall.touches(line, at) }
  }
}

proof fn has_layer_of(design: Design, at: Int, pieces: [Piece], layer: Layer) {
  require every step: Mark { wall.has_piece(pieces, step) == puts_mark(design, at, step) }
  claim every step: Span {
    coat.has_step_in(pieces, layer, step) == design.wants_in(layer, at, step)
  } by {
    (plain, lettered) =
      (Mark { line: step, is_one_way: false, layer }, Mark { line: step, is_one_way: true, layer })
    prove coat.has_step_in(pieces, layer, step)
      == (wall.has_piece(pieces, plain) or wall.has_piece(pieces, lettered))
    prove design.wants_in(layer, at, step)
      == (puts_mark(design, at, plain) or puts_mark(design, at, lettered))
  }

  claim (any piece in pieces { piece.is_one_way and piece.layer == layer })
      == design.has_one_way_in(layer, at) by {
    prove every piece in pieces {
      if piece.is_one_way and piece.layer == layer { design.has_one_way_in(layer, at) }
    } by {
      step = Mark { line: picture.first_step(piece.line.span()), is_one_way: true, layer }
      prove wall.has_piece(pieces, step)
      prove puts_mark(design, at, step)
    }

    prove every mark: Mark, step: Span {
      if design.draws(mark) and design.wall.puts(mark.line, at, step) {
        wall.has_piece(pieces, Mark { ..mark, line: step })
      }
    } by {
      prove puts_mark(design, at, Mark { ..mark, line: step })
    }
  }
}

proof fn stacks_design(design: Design, marks: [Mark], at: Int, pieces: [Piece], coats: [Coat]) {
  require has_marks_of(marks, design), 0 <= at < design.wall.columns * design.wall.rows
  require wall.is_cut(design.wall, marks, at, pieces), coat.is_stack_of(coats, pieces)
  claim are_coats_of(coats, design, at)

  prove every step: Mark { wall.has_piece(pieces, step) == puts_mark(design, at, step) } by {
    has_piece_of(design, marks, at, pieces, step)
  }

  prove every layer: Layer {
    (every step: Span {
      coat.has_step_in(pieces, layer, step) == design.wants_in(layer, at, step)
    })
      and (any piece in pieces { piece.is_one_way and piece.layer == layer })
        == design.has_one_way_in(layer, at)
  } by {
    has_layer_of(design, at, pieces, layer)
  }

  prove every layer: Layer, own: Outline {
    coat.is_outline_of(own, pieces, layer) == design.has_outline(layer, at, own)
  }
}

proof fn coats_have_steps(design: Design, at: Int, coats: [Coat], step: Span) {
  require are_coats_of(coats, design, at)
  claim (any each in coats { each.tile.outline.has(step) }) == design.wants(at, step)

  prove every mark: Mark {
    if design.draws(mark) and design.wall.puts(mark.line, at, step) {
      design.wants_in(mark.layer, at, step)
    }
  }
}

proof fn stacks_fit(design: Design, stacks: [List<Coat>]) {
  require are_stacks_of(stacks, design)
  claim layered.are_printable(stacks, design.wall.side)

  prove every at, coats in stacks {
    every each in coats {
      not each.tile.outline.is_blank() and each.tile.outline.fits(design.wall.side)
    }
  } by {
    unfold are_coats_of(coats, design, at)
  }
}
