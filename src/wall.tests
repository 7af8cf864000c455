import ./helpers { line }
import ./layer { unnamed_layer }

// Cuts lines on a wall of two by two tiles, each 4 units square.
fn cut_up(lines: [Line]) -> List<List<Line>> {
  var cutter = Cutter.new(Wall { side: 4, columns: 2, rows: 2 })
  for each in lines { cutter.cut(each, false, unnamed_layer) }
  cutter.tiles().map(tile => tile.outline.lines())
}

test "a line is cut where it crosses a joint" {
  expect cut_up([line(7, 1, 1, 1)]) == [[line(1, 1, 4, 1)], [line(0, 1, 3, 1)], [], []]
}

test "a step that crosses a joint is on both tiles" {
  expect cut_up([line(1, 0, 7, 3)]) == [[line(1, 0, 5, 2)], [line(-1, 1, 3, 3)], [], []]
}

test "a line along a joint is on both tiles" {
  expect cut_up([line(4, 1, 4, 3)]) == [[line(4, 1, 4, 3)], [line(0, 1, 0, 3)], [], []]
}

test "a line that only touches a tile leaves it blank" {
  expect cut_up([line(0, 0, 8, 8)]) == [[line(0, 0, 4, 4)], [], [], [line(0, 0, 4, 4)]]
  expect cut_up([line(1, 1, 4, 2)]) == [[line(1, 1, 4, 2)], [], [], []]
}

test "a step that passes close to a corner is only on the tiles that it enters" {
  expect cut_up([line(2, 5, 5, 3)])
    == [[line(2, 5, 5, 3)], [line(-2, 5, 1, 3)], [line(2, 1, 5, -1)], []]
}

test "what's off the wall is left out" {
  expect cut_up([line(-9, 1, 2, 1), line(9, 0, 20, 7)]) == [[line(0, 1, 2, 1)], [], [], []]
}

test "only the tiles that a one-way line is on are one-way" {
  var cutter = Cutter.new(Wall { side: 4, columns: 3, rows: 1 })
  cutter.cut(line(2, 1, 8, 1), true, unnamed_layer)
  cutter.cut(line(0, 2, 12, 2), false, unnamed_layer)
  expect cutter.tiles().map(tile => tile.is_one_way) == [true, true, false]
}

test "a piece keeps its line's layer" {
  var cutter = Cutter.new(Wall { side: 4, columns: 2, rows: 1 })
  cutter.cut(line(2, 1, 8, 1), true, 5)
  cutter.cut(line(0, 2, 3, 2), false, unnamed_layer)
  expect cutter.into_pieces().map(pieces => pieces.map(piece => Int(piece.layer))) == [[5, 0], [5]]
}
