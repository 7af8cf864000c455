// Turns a design into a plan: expands it, cuts it into tiles and groups them.
import ./design { Design }
import ./geometry { Line }
import ./plan { Plan }
import ./wall { Cutter, Wall }
import ./words { Mistake }

pub fn compile(design: Design) -> Plan {
  var cutter = Cutter.new(design.wall)
  for drawing in design.drawings {
    drawing.figure.expand((line, is_one_way) => {
      if not design.is_trimmed and not design.wall.holds(line) {
        fail Mistake { line_number: drawing.line_number, message: off_wall(line, design.wall) }
      }

      cutter.cut(line, is_one_way)
    })
  }

  plan.make_plan(cutter.tiles(), design.wall.side)
}

fn off_wall(line: Line, wall: Wall) -> Text {
  "this draws from {line.from.x},{line.from.y} to {line.to.x},{line.to.y}, but the wall only "
    + "reaches from 0,0 to {wall.size().x},{wall.size().y}. "
    + "To cut off what sticks out, add \"trim\" to the wall's line"
}
