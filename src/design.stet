// Parses the text of a design. README.md describes the language.
import ./figure { Figure }
import ./geometry { Line }
import ./wall { Wall, max_coordinate }
import ./words { Mistake, Words }

// Something that's drawn on the wall, and the line of the design where it starts.
pub data Drawing { line_number: Int, figure: Figure }

pub data Design {
  wall: Wall,
  is_trimmed: Bool,  // Whether lines may run off the wall.
  drawings: List<Drawing> = [],
}

pub fn parse(text: Str) -> Design {
  lines = text.trim_prefix("\u{feff}").lines()
  var statements = Deque<Words>()
  for at, line in lines {
    statement = Words(line, at + 1)
    if not statement.is_at_end() { statements.push_back(statement) }
  }

  ending = Words("", max(lines.size, 1))
  tile_statement = statements.pop_front() else ending
  wall_statement = statements.pop_front() else ending
  var parser = Parser { design: parse_heading(tile_statement, wall_statement) }
  while statements.pop_front() is some(statement) { parser.parse_statement(statement) }
  take parser.design
}

fn parse_heading(take first: Words, take second: Words) -> Design {
  if not first.eat("tile") {
    fail first.mistake("a design starts with a line such as \"tile 12\"")
  }

  side = first.positive("the units along a tile's side")
  first.finish()

  if not second.eat("wall") {
    fail second.mistake("after \"tile\" comes a line such as \"wall 8 by 6\"")
  }

  columns = second.positive("the tiles across")
  second.skip("by")
  rows = second.positive("the tiles down")
  is_trimmed = second.eat("trim")
  second.finish()
  if max(columns, rows) * side > max_coordinate {
    fail second.mistake("the wall is more than {max_coordinate} units long")
  }

  Design { wall: Wall { side, columns, rows }, is_trimmed }
}

type Parser { design: Design }

fn Parser.parse_statement(edit self, take statement: Words) {
  if statement.eat("line") {
    @add(parse_line(edit statement), statement.line_number)
  } else {
    fail statement.expected("line")
  }

  statement.finish()
}

fn Parser.add(edit self, take figure: Figure, line_number: Int) {
  @design.drawings.push(Drawing { line_number, figure })
}

fn parse_line(edit statement: Words) -> Figure {
  var lines = List<Line>(), from = statement.point()
  loop {
    to = statement.point()
    if to == from {
      fail statement.mistake("the line goes from {to.x},{to.y} to the same point")
    }

    lines.push(Line { from, to })
    if statement.is_at_end() { return figure.of_lines(lines) }
    from = to
  }
}
