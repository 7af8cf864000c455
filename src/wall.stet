// The wall, and how its lines are cut into the outlines of its tiles.
part proofs/wall

import ./geometry { Line, Point }
import ./layer { Layer }
import ./numbers { Positive }
import ./outline { Outline }
import ./picture { Dot, Mark, Share, Span, is_in_band, is_inside, stretch }

// Each tile is `side` grid units square.
pub data Wall { side: Positive, columns: Positive, rows: Positive }

// The bottom right corner. The top left one is the origin.
pub fn Wall.size(self) -> Point { Point { x: @columns * @side, y: @rows * @side } }

pub spec fn Wall.has_room_for(self, line: Span) -> Bool {
  0 <= min(line.from.x, line.to.x)
    and 0 <= min(line.from.y, line.to.y)
    and max(line.from.x, line.to.x) <= @columns * @side
    and max(line.from.y, line.to.y) <= @rows * @side
}

pub fn Wall.holds(self, line: Line) -> Bool {
  claim result == @has_room_for(line.span())

  size = @size()
  [line.from, line.to].all(end => 0 <= end.x <= size.x and 0 <= end.y <= size.y)
}

// Whether the whole line is beyond one of the wall's edges.
pub spec fn Wall.is_clear_of(self, line: Span) -> Bool {
  max(line.from.x, line.to.x) < 0
    or max(line.from.y, line.to.y) < 0
    or min(line.from.x, line.to.x) > @columns * @side
    or min(line.from.y, line.to.y) > @rows * @side
}

// A tile is one-way if any part of a one-way motif is on it.
pub data Tile { outline: Outline, is_one_way: Bool = false }

// The steps of a line that have some length on a tile, measured from the tile's corner.
pub data Piece { line: Line, is_one_way: Bool, layer: Layer }

pub spec fn has_piece(pieces: [Piece], mark: Mark) -> Bool {
  any piece in pieces {
    piece.is_one_way == mark.is_one_way
      and piece.layer == mark.layer
      and piece.line.span().has(mark.line)
  }
}

pub spec fn any_piece_has(pieces: [Piece], step: Span) -> Bool {
  any piece in pieces { piece.line.span().has(step) }
}

pub fn Tile.of(pieces: [Piece]) -> Tile {
  claim every step: Span { result.outline.has(step) == any_piece_has(pieces, step) }
  claim result.is_one_way == any piece in pieces { piece.is_one_way }

  Tile {
    outline: Outline.of(pieces.map(piece => piece.line)),
    is_one_way: pieces.any(piece => piece.is_one_way),
  }
}

// The top left corner of a tile, given its position in reading order.
pub spec fn Wall.corner(self, at: Int) -> Dot {
  Dot { x: at % @columns * @side, y: at / @columns * @side }
}

// Whether a line on the wall puts this step on a tile. The step is measured from the tile's corner.
pub spec fn Wall.puts(self, line: Span, at: Int, step: Span) -> Bool {
  opaque
  line.has(step.shifted(@corner(at))) and step.is_on_tile(@side)
}

pub spec fn Wall.touches(self, line: Span, at: Int) -> Bool {
  opaque
  any step: Span { @puts(line, at, step) }
}

pub spec fn Wall.shows(self, marks: [Mark], at: Int, step: Span) -> Bool {
  any mark in marks { @puts(mark.line, at, step) }
}

pub spec fn Wall.shows_one_way(self, marks: [Mark], at: Int) -> Bool {
  any mark in marks { mark.is_one_way and @touches(mark.line, at) }
}

// Whether the pieces have just the steps that the marks put on this tile, each marked as its line
// is.
pub spec fn is_cut(wall: Wall, marks: [Mark], at: Int, pieces: [Piece]) -> Bool {
  opaque
  every step: Mark {
    has_piece(pieces, step) == any mark in marks {
      mark.is_one_way == step.is_one_way
        and mark.layer == step.layer
        and wall.puts(mark.line, at, step.line)
    }
  }
}

// Collects the pieces of lines that fall on each tile.
pub type Cutter {
  pub readonly wall: Wall,
  pieces: List<List<Piece>>,
  pub readonly marks: ProofOnly<List<Mark>> = proof_only([]),  // All that it has been given.
}
  claim @pieces.size == @wall.columns * @wall.rows
  claim every at in 0..@pieces.size { is_cut(@wall, @marks, at, @pieces[at]) }

pub fn Cutter.new(wall: Wall) -> Cutter {
  claim result.wall == wall, result.marks.is_empty()

  Cutter { wall, pieces: List.filled(wall.columns * wall.rows, List<Piece>()) }
}

// A line along a joint goes on the tiles at both sides. Any part that's off the wall is left out.
pub fn Cutter.cut(edit self, line: Line, is_one_way: Bool, layer: Layer) {
  spec mark = Mark { line: line.span(), is_one_way, layer }
  claim @marks == old @marks + [mark], @wall == old @wall

  side = @wall.side
  (left, right) = (min(line.from.x, line.to.x), max(line.from.x, line.to.x))
  (first_column, end_column) = tiles_touching(left, right, side, @wall.columns)
  proof columns_suffice(@wall, mark.line, first_column, end_column)
  for column in first_column..end_column {
    invariant is_cut_up_to(@wall, @marks, mark, @pieces, column, 0)

    (top, bottom) = heights(line, max(left, column * side), min(right, (column + 1) * side))
    (first_row, end_row) = tiles_touching(top, bottom, side, @wall.rows)
    proof rows_suffice(@wall, mark.line, column, top, bottom, first_row, end_row)
    for row in first_row..end_row {
      // The line has been added to the earlier columns, and to the rows above in this one.
      invariant is_cut_up_to(@wall, @marks, mark, @pieces, column, row)

      to_tile = Point { x: -column * side, y: -row * side }
      found = piece_on_tile(line.shifted(to_tile), side)
      proof cuts_tile(@wall, @marks, mark, @pieces, column, row, found)
      piece = found else continue
      @pieces[row * @wall.columns + column].push(Piece { line: piece, is_one_way, layer })
    }
  }

  proof cuts_wall(@wall, @marks, mark, @pieces, end_column)
  @marks = proof_only(@marks + [mark])
}

// The pieces on each tile, in reading order.
pub fn Cutter.into_pieces(take self) -> List<List<Piece>> {
  claim result.size == @wall.columns * @wall.rows
  claim every at, pieces in result { is_cut(@wall, @marks, at, pieces) }

  take @pieces
}

// The tiles in reading order, with all their layers in one outline.
pub fn Cutter.tiles(take self) -> List<Tile> {
  claim result.size == @wall.columns * @wall.rows

  // Each tile has every step that a line puts on it, and no other.
  claim every at, tile in result {
    every step: Span { tile.outline.has(step) == @wall.shows(@marks, at, step) }
  }

  // It's one-way if a one-way line has some length on it, and only then.
  claim every at, tile in result { tile.is_one_way == @wall.shows_one_way(@marks, at) }

  spec (wall, marks) = (@wall, @marks)
  var tiles = List<Tile>()
  for at, pieces in take @pieces {
    invariant tiles.size == at
    invariant every i, tile in tiles {
      every step: Span { tile.outline.has(step) == wall.shows(marks, i, step) }
    }

    proof pieces_show(wall, marks, at, pieces)
    tiles.push(Tile.of(pieces))
  }

  tiles
}

// The first tile of `count` in a row or column that touches low..=high, and the one after the last.
fn tiles_touching(low: Int, high: Int, side: Positive, count: Positive) -> (Int, Int) {
  claim result.0 >= 0, result.1 <= count
  claim includes(result.0, result.1, low, high, side, count)

  (max(low.ceil_div(side) - 1, 0), min(high.floor_div(side) + 1, count))
}

// Whole numbers that enclose the y of every point on the line whose x is in left..=right.
fn heights(line: Line, left: Int, right: Int) -> (Int, Int) {
  claim encloses(line.span(), left, right, result.0, result.1)

  run = line.to.x - line.from.x
  if run == 0 {
    return (min(line.from.y, line.to.y), max(line.from.y, line.to.y))
  }

  rise = line.to.y - line.from.y
  at_left = line.from.y + (rise * (left - line.from.x)).floor_div(run)
  at_right = line.from.y + (rise * (right - line.from.x)).floor_div(run)
  proof crossings_enclose(line.span(), left, right, at_left, at_right)
  (min(at_left, at_right), max(at_left, at_right) + 1)
}

// The steps of a line that have some length on the tile whose top left corner is the origin.
fn piece_on_tile(line: Line, side: Positive) -> Line? {
  claim every step: Span {
    (result is some(piece) and piece.span().has(step))
      == (line.span().has(step) and step.is_on_tile(side))
  }

  (way, count) = (line.step(), line.step_count())
  kept = steps_on_tile(line.from, way, count, side)
  proof keeps_steps_on_tile(line.from.dot(), way.dot(), count, kept, side)
  (first, end) = try kept
  Line { from: line.from.plus(way.times(first)), to: line.from.plus(way.times(end)) }
}

spec fn is_kept(kept: (Int, Int)?, at: Int) -> Bool {
  kept is some((first, end)) and first <= at < end
}

// Of `count` steps from `start`, returns the first that's on the tile, and the one after the last.
fn steps_on_tile(start: Point, step: Point, count: Int, side: Positive) -> (Int, Int)? {
  claim if result is some((first, end)) { 0 <= first < end <= count }

  // A step is kept if it has some length on the tile, and only then.
  claim every at in 0..count {
    is_kept(result, at) == stretch(start.dot(), step.dot(), at, at + 1).is_on_tile(side)
  } by {
    crosses_if_on_tile(stretch(start.dot(), step.dot(), at, at + 1), side)
  }

  // Every point of the line that's on the tile is kept. The point is `along / parts` steps along.
  claim every along: Int, parts: Int {
    if parts > 0
        and 0 < along < count * parts
        and is_inside(start.dot(), step.dot(), along, parts, side) {
      result is some((first, end)) and first * parts <= along <= end * parts
    }
  }

  // Flipping the tile changes nothing here, so make the line run to the right and down.
  x = if step.x < 0 { side - start.x } else { start.x }
  y = if step.y < 0 { side - start.y } else { start.y }
  (run, fall) = (step.x.abs(), step.y.abs())

  // A slanted line misses the tile if it leaves the tile's row before it reaches the tile's column,
  // or the other way around. One that only touches a corner misses it too.
  is_slanted = run > 0 and fall > 0
  if is_slanted and (-x * fall >= (side - y) * run or -y * run >= (side - x) * fall) { return none }

  (first_x, end_x) = try steps_in_band(x, run, count, side)
  (first_y, end_y) = try steps_in_band(y, fall, count, side)
  (first, end) = (max(first_x, first_y), min(end_x, end_y))
  if first < end { (first, end) } else { none }
}

// The same along one axis, for steps that each advance by `stride`.
fn steps_in_band(start: Int, stride: Int, count: Int, side: Positive) -> (Int, Int)? {
  require stride >= 0
  claim every at in 0..count {
    is_kept(result, at) == overlaps(start + stride * at, stride, side)
  }

  claim every along: Int, parts: Int {
    if parts > 0 and 0 < along < count * parts and is_in_band(start, stride, along, parts, side) {
      result is some((first, end)) and first * parts < along < end * parts
    }
  }

  if stride == 0 {
    return if 0 <= start <= side { (0, count) } else { none }
  }

  first = (-start).floor_div(stride)
  end = (side - start).ceil_div(stride)
  prove every along: Int, parts: Int {
    if parts > 0 and is_in_band(start, stride, along, parts, side) {
      first * parts < along < end * parts
    }
  } by {
    stays_between(start, stride, side, first, end, along, parts)
  }

  (max(first, 0), min(end, count))
}
