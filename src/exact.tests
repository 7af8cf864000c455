import ./helpers { line }

fn clipped(piece: Line) -> Text {
  [trace] = traces(Outline.of([piece]), 4) else panic("one line gives one trace")
  "{trace.from.text()} {trace.to.text()}"
}

test "a line that's on the tile is left alone" {
  expect clipped(line(0, 0, 4, 3)) == "0,0 4,3"
  expect clipped(line(4, 1, 4, 3)) == "4,1 4,3"
}

test "an overhang is cut off exactly, at any edge" {
  expect clipped(line(1, 0, 5, 2)) == "1,0 4,3/2"
  expect clipped(line(-1, 1, 3, 3)) == "0,3/2 3,3"
  expect clipped(line(2, 1, 5, -1)) == "2,1 7/2,0"
  expect clipped(line(2, 5, 5, 3)) == "7/2,4 4,11/3"
}

test "an end that's beyond a corner is cut at the edge that the line really crosses" {
  expect clipped(line(-1, -3, 2, 2)) == "4/5,0 2,2"
  expect clipped(line(-3, -1, 2, 2)) == "0,4/5 2,2"
}
