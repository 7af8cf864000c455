// Turns a design into a plan: expands it, cuts it into tiles and groups them.
part proofs/compiler

import ./coat { Coat }
import ./design { Design, Drawing }
import ./figure { Limit, Surroundings }
import ./geometry { Line }
import ./kinds
import ./layer { Layer }
import ./layered { LayeredPlan }
import ./outline { Outline }
import ./picture { Mark, Span }
import ./plan { Plan }
import ./wall { Cutter, Piece, Tile, Wall }
import ./words { Mistake }

// Whether following the plan gives each tile what the design has there, and nothing else.
spec fn reproduces(plan: Plan, design: Design) -> Bool {
  plan.settings.size == design.wall.columns * design.wall.rows
    and every at in 0..plan.settings.size { reproduces_tile(plan, design, at) }
}

spec fn reproduces_tile(plan: Plan, design: Design, at: Int) -> Bool {
  opaque

  require 0 <= at < plan.settings.size

  is_blank = every step: Span { not design.wants(at, step) }
  setting = plan.settings[at] else return is_blank
  stencil = plan.stencils.get(setting.stencil) else return false
  not is_blank
    and not (setting.pose.is_flipped and design.has_one_way_on(at))
    and every step: Span {
      design.wants(at, step.laid(setting.pose, design.wall.side)) == stencil.has(step)
    }
}

// Whether these are the tiles of the design's wall.
spec fn are_tiles_of(tiles: [Tile], design: Design) -> Bool {
  tiles.size == design.wall.columns * design.wall.rows and every at, tile in tiles {
    tile.is_one_way == design.has_one_way_on(at)
      and every step: Span { tile.outline.has(step) == design.wants(at, step) }
  }
}

spec fn leaves_wall(drawing: Drawing, wall: Wall) -> Bool {
  any line: Span {
    drawing.figure.has_line(Surroundings {}, line) and not wall.has_room_for(line)
  }
}

// Paints each tile through one stencil, as if the design had no layers.
pub fn compile(design: Design) -> Plan {
  claim if succeeds { reproduces(result, design) and result.fits(design.wall.side) }

  // No plan for the same design has fewer stencils.
  claim if succeeds {
    every other: Plan {
      if reproduces(other, design) { result.stencils.size <= other.stencils.size }
    }
  }

  // Nor has any fewer to prick, so none is pricked where one from the drawer would do.
  claim if succeeds {
    every other: Plan {
      if reproduces(other, design) {
        design.drawer.missing_count(result.stencils) <= design.drawer.missing_count(other.stencils)
      }
    }
  }

  claim if succeeds {
    any tiles: List<Tile> {
      are_tiles_of(tiles, design) and result.shares_stencils(tiles, design.wall.side)
    }
  }

  // A design is refused just when it leaves a wall that isn't trimmed, and at the first such place.
  claim fails
    == (not design.is_trimmed
      and any drawing in design.drawings { leaves_wall(drawing, design.wall) })
  claim if fails Mistake(mistake) {
    any at, drawing in design.drawings {
      mistake.line_number == drawing.line_number
        and leaves_wall(drawing, design.wall)
        and every earlier in design.drawings[..at] { not leaves_wall(earlier, design.wall) }
    }
  }

  cutter = cut_up(design)
  spec marks = cutter.marks
  tiles = cutter.tiles()
  proof cuts_design(design, marks, tiles)
  proof tiles_fit(design, tiles)
  made = plan.make_plan(tiles, design.wall.side, design.drawer)
  proof plan.chosen_stencils_fit(made.stencils, tiles, design.drawer, design.wall.side)
  prove every other: Plan {
    reproduces(other, design) == other.is_right_for(tiles, design.wall.side)
  } by {
    right_plans_reproduce(other, design, tiles)
  }

  made
}

// Whether a tile has one coat for each outline that the design's layers have there. It's lettering
// if any of those layers has lettering on the tile.
spec fn are_coats_of(coats: [Coat], design: Design, at: Int) -> Bool {
  opaque
  coat.are_distinct(coats)
    and (every layer: Layer, step: Span {
      if design.wants_in(layer, at, step) {
        any each in coats { design.has_outline(layer, at, each.tile.outline) }
      }
    })
    and every each in coats {
      not each.tile.outline.is_blank()
        and design.has_outline(each.layer, at, each.tile.outline)
        and each.tile.is_one_way == any layer: Layer {
          design.has_one_way_in(layer, at) and design.has_outline(layer, at, each.tile.outline)
        }
    }
}

spec fn are_stacks_of(stacks: [List<Coat>], design: Design) -> Bool {
  stacks.size == design.wall.columns * design.wall.rows
    and every at, coats in stacks { are_coats_of(coats, design, at) }
}

// Paints each tile through a stencil for each of its layers.
pub fn compile_layers(design: Design) -> LayeredPlan {
  spec side = design.wall.side

  // Layers never change the picture. Each tile gets just the steps that `compile` gives it.
  claim if succeeds {
    result.fits(side)
      and result.placings.size == design.wall.columns * design.wall.rows
      and every at in 0..result.placings.size {
        every step: Span { result.shows(at, step, side) == design.wants(at, step) }
      }
  }

  // Each layer's outline goes through one stencil, and face up if it has lettering. No kind is
  // spare, or another one turned, and no other stencils would be fewer, or leave fewer to prick.
  claim if succeeds {
    any stacks: List<List<Coat>> {
      are_stacks_of(stacks, design)
        and result.is_right_for(stacks, side)
        and result.has_no_spare_kind(stacks, side)
        and kinds.share_kinds(result.placings, stacks, side)
        and every other: List<Outline> {
          if layered.are_enough(other, stacks, side) {
            result.stencils.size <= other.size
              and design.drawer.missing_count(result.stencils) <= design.drawer.missing_count(other)
          }
        }
    }
  }

  // It refuses just the designs that `compile` does.
  claim fails
    == (not design.is_trimmed
      and any drawing in design.drawings { leaves_wall(drawing, design.wall) })

  stacks = stack_up(design, cut_up(design))
  proof stacks_fit(design, stacks)
  made = layered.make_plan(stacks, design.wall.side, design.drawer)
  prove every at in 0..stacks.size {
    every step: Span { made.shows(at, step, side) == design.wants(at, step) }
  } by {
    layered.shows_coats(made, at, stacks[at], step, side)
    coats_have_steps(design, at, stacks[at], step)
  }

  made
}

// The coats of each tile, in reading order.
fn stack_up(design: Design, take cutter: Cutter) -> List<List<Coat>> {
  proved require cutter.wall == design.wall, has_marks_of(cutter.marks, design)
  claim are_stacks_of(result, design)

  spec marks = cutter.marks
  var stacks = List<List<Coat>>()
  for at, pieces in take cutter.into_pieces() {
    coats = coat.stack(pieces)
    proof stacks_design(design, marks, at, pieces, coats)
    stacks.push(coats)
  }

  stacks
}

// Whether these are the design's marks, apart from any that are clear of the wall.
spec fn has_marks_of(marks: [Mark], design: Design) -> Bool {
  every mark: Mark {
    design.wall.is_clear_of(mark.line) or marks.has(mark) == design.draws(mark)
  }
}

fn cut_up(design: Design) -> Cutter {
  claim if succeeds {
    result.wall == design.wall and has_marks_of(result.marks, design)
  }

  var cutter = Cutter.new(design.wall)
  limit = Limit { wall: design.wall, is_trimmed: design.is_trimmed }
  for at, drawing in design.drawings {
    invariant every mark: Mark {
      design.wall.is_clear_of(mark.line)
        or cutter.marks.has(mark)
          == any i in 0..at { design.drawings[i].figure.draws(Surroundings {}, mark) }
    }

    invariant design.is_trimmed
      or every i in 0..at { not leaves_wall(design.drawings[i], design.wall) }

    drawing.figure.expand(edit cutter, limit) catch e {
      fail Mistake { line_number: drawing.line_number, message: off_wall(e.line, design.wall) }
    }
  }

  cutter
}

fn off_wall(line: Line, wall: Wall) -> Text {
  "this draws from {line.from.x},{line.from.y} to {line.to.x},{line.to.y}, but the wall only "
    + "reaches from 0,0 to {wall.size().x},{wall.size().y}. "
    + "To cut off what sticks out, add \"trim\" to the wall's line"
}
