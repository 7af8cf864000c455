// Joins what's proved of the cutter to what's proved of the plan.
part of compiler

proof fn cuts_design(design: Design, marks: [Mark], tiles: [Tile]) {
  require every mark: Mark {
    design.wall.is_clear_of(mark.line) or marks.has(mark) == design.draws(mark)
  }

  require tiles.size == design.wall.columns * design.wall.rows
  require every at, tile in tiles {
    every step: Span { tile.outline.has(step) == design.wall.shows(marks, at, step) }
  }

  require every at, tile in tiles { tile.is_one_way == design.wall.shows_one_way(marks, at) }
  claim are_tiles_of(tiles, design)

  prove every at in 0..tiles.size {
    (every step: Span { design.wall.shows(marks, at, step) == design.wants(at, step) })
      and design.wall.shows_one_way(marks, at) == design.has_one_way_on(at)
  } by {
    wall.clear_lines_miss(design.wall, at)
  }
}

proof fn right_plans_reproduce(made: Plan, design: Design, tiles: [Tile]) {
  require are_tiles_of(tiles, design)
  claim reproduces(made, design) == made.is_right_for(tiles, design.wall.side)
}

proof fn tiles_fit(design: Design, tiles: [Tile]) {
  require are_tiles_of(tiles, design)
  claim every at, tile in tiles { tile.outline.fits(design.wall.side) } by {
    prove every step: Span {
      if tile.outline.has(step) { step.is_on_tile(design.wall.side) }
    } by {
      unfold design.wants(at, step)
      prove every mark: Mark {
        if design.wall.puts(mark.line, at, step) { step.is_on_tile(design.wall.side) }
      } by {
        unfold design.wall.puts(mark.line, at, step)
      }
    }
  }
}
