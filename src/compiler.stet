// Turns a design into a plan: expands it, cuts it into tiles and groups them.
import ./design { Design }
import ./geometry { Line }
import ./plan { Plan }
import ./wall { Cutter, Wall }
import ./words { Mistake }

pub fn compile(design: Design) -> Plan {
  var cutter = Cutter.new(design.wall)
  limit = if design.is_trimmed { none } else { design.wall }
  for drawing in design.drawings {
    drawing.figure.expand(edit cutter, limit) catch e {
      fail Mistake { line_number: drawing.line_number, message: off_wall(e.line, design.wall) }
    }
  }

  plan.make_plan(cutter.tiles(), design.wall.side)
}

fn off_wall(line: Line, wall: Wall) -> Text {
  "this draws from {line.from.x},{line.from.y} to {line.to.x},{line.to.y}, but the wall only "
    + "reaches from 0,0 to {wall.size().x},{wall.size().y}. "
    + "To cut off what sticks out, add \"trim\" to the wall's line"
}
