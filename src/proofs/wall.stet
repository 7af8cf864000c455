// Why the cutter gives each tile just the steps that are on it.
part of wall

proof fn stays_between(
  start: Int,
  stride: Int,
  side: Int,
  first: Int,
  end: Int,
  along: Int,
  parts: Int,
) {
  require stride > 0, start + first * stride <= 0, start + end * stride >= side
  claim if parts > 0 and is_in_band(start, stride, along, parts, side) {
    first * parts < along < end * parts
  }
}

// Whether a stride along one axis has some length in 0..=side, or stays there.
spec fn overlaps(start: Int, stride: Int, side: Int) -> Bool {
  if stride == 0 { 0 <= start <= side } else { 0 < start + stride and start < side }
}

// A test for having some length on the tile, for a line that runs to the right and down.
spec fn crosses_forward(start: Dot, way: Dot, side: Int) -> Bool {
  overlaps(start.x, way.x, side)
    and overlaps(start.y, way.y, side)
    and (way.x == 0
      or way.y == 0
      or (-start.x * way.y < (side - start.y) * way.x
        and -start.y * way.x < (side - start.x) * way.y))
}

// Where the line starts once the tile is flipped so that it runs that way.
spec fn forward_start(line: Span, side: Int) -> Dot {
  Dot {
    x: if line.way().x < 0 { side - line.from.x } else { line.from.x },
    y: if line.way().y < 0 { side - line.from.y } else { line.from.y },
  }
}

spec fn forward_way(line: Span) -> Dot {
  Dot { x: max(line.way().x, -line.way().x), y: max(line.way().y, -line.way().y) }
}

// The middle of the part that's on the tile.
spec fn middle(start: Dot, way: Dot, side: Int) -> Share {
  require way.x >= 0, way.y >= 0, side > 0, crosses_forward(start, way, side)
  claim 0 < result.along < result.parts, is_inside(start, way, result.along, result.parts, side)

  // Time is measured in units that make each crossing a whole number.
  (run, fall) = (max(way.x, 1), max(way.y, 1))
  whole = run * fall
  enters =
    max(if way.x > 0 { -start.x * fall } else { 0 }, if way.y > 0 { -start.y * run } else { 0 })
  leaves = min(
    if way.x > 0 { (side - start.x) * fall } else { whole },
    if way.y > 0 { (side - start.y) * run } else { whole },
  )
  prove max(enters, 0) < min(leaves, whole)
  Share { along: max(enters, 0) + min(leaves, whole), parts: 2 * whole }
}

proof fn inside_crosses(start: Dot, way: Dot, along: Int, parts: Int, side: Int) {
  require way.x >= 0, way.y >= 0, 0 < along < parts, is_inside(start, way, along, parts, side)
  claim crosses_forward(start, way, side)
}

proof fn crosses_if_on_tile(line: Span, side: Int) {
  require side > 0

  spec (start, way) = (forward_start(line, side), forward_way(line))
  claim line.is_on_tile(side) == crosses_forward(start, way, side)

  unfold line.is_on_tile(side)
  prove every share: Share {
    is_inside(line.from, line.way(), share.along, share.parts, side)
      == is_inside(start, way, share.along, share.parts, side)
  }

  prove every share: Share {
    if 0 < share.along < share.parts
        and is_inside(line.from, line.way(), share.along, share.parts, side) {
      crosses_forward(start, way, side)
    }
  } by {
    inside_crosses(start, way, share.along, share.parts, side)
  }

  if crosses_forward(start, way, side) {
    share = middle(start, way, side)
    prove is_inside(line.from, line.way(), share.along, share.parts, side)
  }
}

proof fn reverse_is_on_tile(line: Span, side: Int) {
  claim if line.is_on_tile(side) { line.reversed().is_on_tile(side) }

  unfold line.is_on_tile(side)
  prove every share: Share {
    if 0 < share.along < share.parts
        and is_inside(line.from, line.way(), share.along, share.parts, side) {
      line.reversed().is_on_tile(side)
    }
  } by {
    is_on_tile_at(
      line.reversed(),
      Share { along: share.parts - share.along, parts: share.parts },
      side,
    )
  }
}

proof fn is_on_tile_at(line: Span, share: Share, side: Int) {
  require 0 < share.along < share.parts,
    is_inside(line.from, line.way(), share.along, share.parts, side)
  claim line.is_on_tile(side)
}

proof fn keeps_steps_on_tile(start: Dot, way: Dot, count: Int, kept: (Int, Int)?, side: Int) {
  require way.is_shortest(), count > 0, side > 0
  require if kept is some((first, end)) { 0 <= first < end <= count }
  require every at in 0..count {
    is_kept(kept, at) == stretch(start, way, at, at + 1).is_on_tile(side)
  }

  claim every step: Span {
    (kept is some((first, end)) and stretch(start, way, first, end).has(step))
      == (stretch(start, way, 0, count).has(step) and step.is_on_tile(side))
  } by {
    at = picture.position(start, way, step)
    picture.has_counted_steps(start, way, 0, count, step)
    if kept is some((low, high)) { picture.has_counted_steps(start, way, low, high, step) }
    reverse_is_on_tile(stretch(start, way, at, at + 1), side)
    reverse_is_on_tile(stretch(start, way, at + 1, at), side)
  }
}

// Whether each point of the line whose x is in left..=right has its y in top..=bottom.
spec fn encloses(line: Span, left: Int, right: Int, top: Int, bottom: Int) -> Bool {
  opaque
  every share: Share { encloses_at(line, share, left, right, top, bottom) }
}

spec fn encloses_at(
  line: Span,
  share: Share,
  left: Int,
  right: Int,
  top: Int,
  bottom: Int,
) -> Bool {
  Share { along, parts } = share
  x = line.from.x * parts + line.way().x * along
  y = line.from.y * parts + line.way().y * along
  not (parts > 0 and 0 <= along <= parts and left * parts <= x <= right * parts)
    or top * parts <= y <= bottom * parts
}

// Whether the line's y at `x` rounds down to `y`.
spec fn crosses_near(line: Span, x: Int, y: Int) -> Bool {
  Dot { x: run, y: rise } = line.way()
  excess = rise * (x - line.from.x) - run * (y - line.from.y)
  if run > 0 { 0 <= excess < run } else { run < excess <= 0 }
}

// Compares a point of the line with where it crosses `x`.
proof fn beside_crossing(line: Span, share: Share, x: Int, y: Int) {
  require crosses_near(line, x, y), share.parts > 0

  spec beyond = (line.from.x - x) * share.parts + line.way().x * share.along
  spec below = (line.from.y - y) * share.parts + line.way().y * share.along
  spec slope = if line.way().x > 0 { line.way().y } else { -line.way().y }
  claim if slope * beyond >= 0 { below >= 0 }, if slope * beyond <= 0 { below <= share.parts }
}

proof fn crossings_enclose(line: Span, left: Int, right: Int, at_left: Int, at_right: Int) {
  require crosses_near(line, left, at_left), crosses_near(line, right, at_right)

  spec (top, bottom) = (min(at_left, at_right), max(at_left, at_right) + 1)
  claim encloses(line, left, right, top, bottom)

  prove every share: Share { encloses_at(line, share, left, right, top, bottom) } by {
    if share.parts > 0 {
      beside_crossing(line, share, left, at_left)
      beside_crossing(line, share, right, at_right)
    }
  }
}

proof fn touched_is_met(wall: Wall, line: Span, at: Int) {
  require wall.touches(line, at)

  spec far = wall.corner(at).plus(Dot { x: wall.side, y: wall.side })
  claim line.meets(wall.corner(at), far)

  prove every step: Span {
    if wall.puts(line, at, step) { line.meets(wall.corner(at), far) }
  } by {
    picture.line_meets_tile(line, step, wall.corner(at), wall.side)
  }
}

// A line that's clear of the wall puts nothing on any tile.
pub proof fn clear_lines_miss(wall: Wall, at: Int) {
  require 0 <= at < wall.columns * wall.rows
  claim every line: Span {
    if wall.touches(line, at) { not wall.is_clear_of(line) }
  } by {
    touched_is_met(wall, line, at)
    picture.reaches_what_it_meets(
      line,
      wall.corner(at),
      wall.corner(at).plus(Dot { x: wall.side, y: wall.side }),
    )
  }
}

// Whether first..end has each of `count` tiles in a row or column that touches low..=high.
spec fn includes(first: Int, end: Int, low: Int, high: Int, side: Int, count: Int) -> Bool {
  opaque
  every tile in 0..count {
    if tile * side <= high and low <= tile * side + side { first <= tile < end }
  }
}

proof fn is_included(first: Int, end: Int, low: Int, high: Int, side: Int, count: Int, tile: Int) {
  require includes(first, end, low, high, side, count), 0 <= tile < count
  claim if tile * side <= high and low <= tile * side + side { first <= tile < end }
}

proof fn columns_suffice(wall: Wall, line: Span, first: Int, end: Int) {
  require includes(
    first,
    end,
    min(line.from.x, line.to.x),
    max(line.from.x, line.to.x),
    wall.side,
    wall.columns,
  )
  claim every at in 0..wall.columns * wall.rows {
    if wall.touches(line, at) { first <= at % wall.columns < end }
  } by {
    touched_is_met(wall, line, at)
    is_included(
      first,
      end,
      min(line.from.x, line.to.x),
      max(line.from.x, line.to.x),
      wall.side,
      wall.columns,
      at % wall.columns,
    )
  }
}

proof fn rows_suffice(
  wall: Wall,
  line: Span,
  column: Int,
  top: Int,
  bottom: Int,
  first: Int,
  end: Int,
) {
  spec left = max(min(line.from.x, line.to.x), column * wall.side)
  spec right = min(max(line.from.x, line.to.x), (column + 1) * wall.side)

  require encloses(line, left, right, top, bottom),
    includes(first, end, top, bottom, wall.side, wall.rows)

  claim every at in 0..wall.columns * wall.rows {
    if wall.touches(line, at) and at % wall.columns == column { first <= at / wall.columns < end }
  } by {
    touched_is_met(wall, line, at)
    is_included(first, end, top, bottom, wall.side, wall.rows, at / wall.columns)
  }
}

// Whether `mark` has been added to the tiles that it touches, up to this column and row.
spec fn is_cut_up_to(
  wall: Wall,
  marks: [Mark],
  mark: Mark,
  pieces: [List<Piece>],
  column: Int,
  row: Int,
) -> Bool {
  pieces.size == wall.columns * wall.rows and every at in 0..pieces.size {
    if wall.touches(mark.line, at) and (at % wall.columns, at / wall.columns) < (column, row) {
      is_cut(wall, marks + [mark], at, pieces[at])
    } else {
      is_cut(wall, marks, at, pieces[at])
    }
  }
}

proof fn adds_piece(wall: Wall, marks: [Mark], mark: Mark, at: Int, pieces: [Piece], found: Line?) {
  require is_cut(wall, marks, at, pieces)
  require every step: Span {
    (found is some(piece) and piece.span().has(step)) == wall.puts(mark.line, at, step)
  }

  claim wall.touches(mark.line, at) == (found is not none)
  claim if found is some(piece) {
    is_cut(
      wall,
      marks + [mark],
      at,
      pieces + [Piece { line: piece, is_one_way: mark.is_one_way, layer: mark.layer }],
    )
  }

  piece = found else return
  prove wall.puts(mark.line, at, picture.first_step(piece.span()))
}

proof fn cuts_tile(
  wall: Wall,
  marks: [Mark],
  mark: Mark,
  pieces: [List<Piece>],
  column: Int,
  row: Int,
  found: Line?,
) {
  require 0 <= column < wall.columns, 0 <= row < wall.rows
  require is_cut_up_to(wall, marks, mark, pieces, column, row)

  spec local = mark.line.shifted(Dot { x: -column * wall.side, y: -row * wall.side })

  require every step: Span {
    (found is some(piece) and piece.span().has(step))
      == (local.has(step) and step.is_on_tile(wall.side))
  }

  spec at = row * wall.columns + column
  claim 0 <= at < pieces.size, at % wall.columns == column, at / wall.columns == row
  claim wall.touches(mark.line, at) == (found is not none)
  claim if found is some(piece) {
    is_cut(
      wall,
      marks + [mark],
      at,
      pieces[at] + [Piece { line: piece, is_one_way: mark.is_one_way, layer: mark.layer }],
    )
  }

  claim every other in 0..pieces.size {
    if other % wall.columns == column and other / wall.columns == row { other == at }
  }

  adds_piece(wall, marks, mark, at, pieces[at], found)
}

proof fn cuts_wall(wall: Wall, marks: [Mark], mark: Mark, pieces: [List<Piece>], end: Int) {
  require is_cut_up_to(wall, marks, mark, pieces, end, 0)
  require every at in 0..pieces.size {
    if wall.touches(mark.line, at) { at % wall.columns < end }
  }

  claim every at in 0..pieces.size { is_cut(wall, marks + [mark], at, pieces[at]) }
}

// Taken together, a tile's pieces have the steps of all the layers.
proof fn pieces_show(wall: Wall, marks: [Mark], at: Int, pieces: [Piece]) {
  require is_cut(wall, marks, at, pieces)
  claim every step: Span { any_piece_has(pieces, step) == wall.shows(marks, at, step) }
  claim (any piece in pieces { piece.is_one_way }) == wall.shows_one_way(marks, at)

  prove every piece in pieces {
    every step: Span {
      if piece.line.span().has(step) { wall.shows(marks, at, step) }
    }
  } by {
    has_mark(wall, marks, at, pieces, piece, step)
  }

  prove every piece in pieces {
    if piece.is_one_way { wall.shows_one_way(marks, at) }
  } by {
    has_mark(wall, marks, at, pieces, piece, picture.first_step(piece.line.span()))
  }

  prove every mark in marks {
    every step: Span {
      if wall.puts(mark.line, at, step) { has_piece(pieces, Mark { ..mark, line: step }) }
    }
  }
}

proof fn has_mark(wall: Wall, marks: [Mark], at: Int, pieces: [Piece], piece: Piece, step: Span) {
  require is_cut(wall, marks, at, pieces), pieces.has(piece), piece.line.span().has(step)
  claim any mark in marks {
    mark.is_one_way == piece.is_one_way and wall.puts(mark.line, at, step)
  }

  prove has_piece(pieces, Mark { line: step, is_one_way: piece.is_one_way, layer: piece.layer })
}
