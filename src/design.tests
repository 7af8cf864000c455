import ./helpers { line }

// The lines that these statements draw, on a wall of 4 by 3 tiles that are 10 units square.
fn drawn(statements: Str) -> List<Line> {
  var lines = List<Line>()
  for drawing in parse("tile 10\nwall 4 by 3\n{statements}").drawings {
    drawing.figure.expand(each => lines.push(each))
  }

  lines
}

fn mistake_in(text: Str) -> Text {
  _ = parse(text) catch e { return "{e.line_number}: {e.message}" }
  "none"
}

// The first of the statements is on line 3.
fn mistake_among(statements: Str) -> Text { mistake_in("tile 10\nwall 4 by 3\n{statements}") }

test "the heading gives the tile and the wall" {
  design = parse("\u{feff}# Kitchen\r\n\r\ntile 12\r\n\twall 8 by 6 trim # north\r\n")
  expect design.wall == Wall { side: 12, columns: 8, rows: 6 }
  expect design.is_trimmed
}

test "mistakes in the heading" {
  expect mistake_in("") == `1: a design starts with a line such as "tile 12"`
  expect mistake_in("tile 12\nline 0,0 1,1") == `2: after "tile" comes a line such as "wall 8 by 6"`
  expect mistake_in("tile 0").starts_with("1: expected the units along a tile's side")
  expect mistake_in("tile 12\nwall 8 x 6") == `2: expected "by", but found "x"`
  expect mistake_in("tile 12 12") == `1: expected the end of the line, but found "12"`
  expect mistake_in("tile 1000\nwall 1 by 1000001")
    == "2: the wall is more than 1000000000 units long"
}

test "a line joins its points in order" {
  expect drawn("line 0,0 5, -3 2 ,7") == [line(0, 0, 5, -3), line(5, -3, 2, 7)]
}

test "mistakes in a line" {
  expect mistake_among("line 1,1").ends_with("but found the end of the line")
  expect mistake_among("\nline 1,1 2,2 2,2") == "4: the line goes from 2,2 to the same point"
  expect mistake_among("line 1,1 2.5,2").ends_with(`but found "2.5"`)
  expect mistake_among("line 1,1 2,1000000001").ends_with(`but found "1000000001"`)
  expect mistake_among("line 1 1 2 2") == `3: expected ",", but found "1"`
  expect mistake_among("circle 1,1").ends_with(`but found "circle"`)
}
