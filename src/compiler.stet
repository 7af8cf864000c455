// Turns a design into a plan: expands it, cuts it into tiles and groups them.
part proofs/compiler

import ./coat
import ./design { Design, Drawing }
import ./figure { Limit, Surroundings }
import ./geometry { Line }
import ./layered { LayeredPlan }
import ./picture { Mark, Span }
import ./plan { Plan }
import ./wall { Cutter, Tile, Wall }
import ./words { Mistake }

// Whether following the plan gives each tile what the design has there, and nothing else.
spec fn reproduces(plan: Plan, design: Design) -> Bool {
  plan.settings.size == design.wall.columns * design.wall.rows
    and every at in 0..plan.settings.size { reproduces_tile(plan, design, at) }
}

spec fn reproduces_tile(plan: Plan, design: Design, at: Int) -> Bool {
  opaque

  require 0 <= at < plan.settings.size

  is_blank = every step: Span { not design.wants(at, step) }
  setting = plan.settings[at] else return is_blank
  stencil = plan.stencils.get(setting.stencil) else return false
  not is_blank
    and not (setting.pose.is_flipped and design.has_one_way_on(at))
    and every step: Span {
      design.wants(at, step.laid(setting.pose, design.wall.side)) == stencil.has(step)
    }
}

// Whether these are the tiles of the design's wall.
spec fn are_tiles_of(tiles: [Tile], design: Design) -> Bool {
  tiles.size == design.wall.columns * design.wall.rows and every at, tile in tiles {
    tile.is_one_way == design.has_one_way_on(at)
      and every step: Span { tile.outline.has(step) == design.wants(at, step) }
  }
}

spec fn leaves_wall(drawing: Drawing, wall: Wall) -> Bool {
  any line: Span {
    drawing.figure.has_line(Surroundings {}, line) and not wall.has_room_for(line)
  }
}

// Paints each tile through one stencil, as if the design had no layers.
pub fn compile(design: Design) -> Plan {
  claim if succeeds { reproduces(result, design) and result.fits(design.wall.side) }

  // No plan for the same design has fewer stencils.
  claim if succeeds {
    every other: Plan {
      if reproduces(other, design) { result.stencils.size <= other.stencils.size }
    }
  }

  claim if succeeds {
    any tiles: List<Tile> {
      are_tiles_of(tiles, design) and result.shares_stencils(tiles, design.wall.side)
    }
  }

  // A design is refused just when it leaves a wall that isn't trimmed, and at the first such place.
  claim fails
    == (not design.is_trimmed
      and any drawing in design.drawings { leaves_wall(drawing, design.wall) })
  claim if fails Mistake(mistake) {
    any at, drawing in design.drawings {
      mistake.line_number == drawing.line_number
        and leaves_wall(drawing, design.wall)
        and every earlier in design.drawings[..at] { not leaves_wall(earlier, design.wall) }
    }
  }

  cutter = cut_up(design)
  spec marks = cutter.marks
  tiles = cutter.tiles()
  proof cuts_design(design, marks, tiles)
  proof tiles_fit(design, tiles)
  made = plan.make_plan(tiles, design.wall.side)
  prove every other: Plan {
    reproduces(other, design) == other.is_right_for(tiles, design.wall.side)
  } by {
    right_plans_reproduce(other, design, tiles)
  }

  made
}

// Paints each tile through a stencil for each of its layers.
pub fn compile_layers(design: Design) -> LayeredPlan {
  var stacks = List<List<coat.Coat>>()
  for pieces in take cut_up(design).into_pieces() { stacks.push(coat.stack(pieces)) }
  layered.make_plan(stacks, design.wall.side)
}

fn cut_up(design: Design) -> Cutter {
  var cutter = Cutter.new(design.wall)
  limit = Limit { wall: design.wall, is_trimmed: design.is_trimmed }
  for at, drawing in design.drawings {
    invariant every mark: Mark {
      design.wall.is_clear_of(mark.line)
        or cutter.marks.has(mark)
          == any i in 0..at { design.drawings[i].figure.draws(Surroundings {}, mark) }
    }

    invariant design.is_trimmed
      or every i in 0..at { not leaves_wall(design.drawings[i], design.wall) }

    drawing.figure.expand(edit cutter, limit) catch e {
      fail Mistake { line_number: drawing.line_number, message: off_wall(e.line, design.wall) }
    }
  }

  cutter
}

fn off_wall(line: Line, wall: Wall) -> Text {
  "this draws from {line.from.x},{line.from.y} to {line.to.x},{line.to.y}, but the wall only "
    + "reaches from 0,0 to {wall.size().x},{wall.size().y}. "
    + "To cut off what sticks out, add \"trim\" to the wall's line"
}
