// Why `entry` finds where a line comes onto its tile.
part of exact

proof fn lines_meet_tile(outline: Outline, lines: [Line], side: Int) {
  require outline.fits(side), every step: Span { draws(lines, step) == outline.has(step) }
  claim every line in lines {
    meets_tile(line.span(), side) and meets_tile(line.span().reversed(), side)
  } by {
    step = picture.first_step(line.span())
    picture.line_meets_tile(line.span(), step, Dot { x: 0, y: 0 }, side)
    picture.line_meets_tile(line.span().reversed(), step, Dot { x: 0, y: 0 }, side)
  }
}

spec fn is_ratio_within(above: Int, below: Int, side: Int) -> Bool {
  if below > 0 { 0 <= above <= side * below } else { side * below <= above <= 0 }
}

proof fn is_within_if_ratio_is(fraction: Fraction, above: Int, below: Int, side: Int) {
  require below != 0, fraction.is_ratio(above, below)
  claim (0 <= fraction.numerator <= side * fraction.denominator)
    == is_ratio_within(above, below, side)
}

// Along one axis, the edge that's nearest to a start that's off the tile, or else the start.
spec fn edge_for(start: Int, side: Int) -> Int { max(0, min(start, side)) }

// Where a line reaches that edge.
spec fn share_to_edge(start: Int, stride: Int, side: Int) -> Share {
  if start < 0 {
    Share { along: -start, parts: stride }
  } else if start > side {
    Share { along: start - side, parts: -stride }
  } else {
    Share { along: 0, parts: 1 }
  }
}

spec fn is_between_at(start: Int, stride: Int, share: Share, side: Int) -> Bool {
  0 <= start * share.parts + stride * share.along <= side * share.parts
}

spec fn is_no_later(a: Share, b: Share) -> Bool { a.along * b.parts <= b.along * a.parts }

// A line has to reach the edge before it can be on the tile.
proof fn edge_comes_first(start: Int, stride: Int, other: Share, side: Int) {
  require 0 <= other.along <= other.parts,
    other.parts > 0,
    is_between_at(start, stride, other, side)

  spec edge = share_to_edge(start, stride, side)
  claim side >= 0, 0 <= edge.along <= edge.parts, edge.parts > 0, is_no_later(edge, other)
  claim is_between_at(start, stride, edge, side)
}

// It's then between the edges for as long as it takes to get to `other`.
proof fn stays_between_edges(start: Int, stride: Int, share: Share, other: Share, side: Int) {
  require 0 <= other.along <= other.parts,
    other.parts > 0,
    is_between_at(start, stride, other, side)
  require share.parts > 0,
    is_no_later(share_to_edge(start, stride, side), share),
    is_no_later(share, other)
  claim is_between_at(start, stride, share, side)
}

spec fn share_to_x(line: Span, side: Int) -> Share {
  share_to_edge(line.from.x, line.way().x, side)
}

spec fn share_to_y(line: Span, side: Int) -> Share {
  share_to_edge(line.from.y, line.way().y, side)
}

// Whether the line comes in at the left or the right.
spec fn enters_by_x(line: Span, side: Int) -> Bool {
  not 0 <= line.from.x <= side
    and is_between_at(line.from.y, line.way().y, share_to_x(line, side), side)
}

spec fn first_share(line: Span, side: Int) -> Share {
  if enters_by_x(line, side) { share_to_x(line, side) } else { share_to_y(line, side) }
}

// Whether `first_share` is on the tile, and is at an edge unless the line starts on the tile.
spec fn is_sound(line: Span, side: Int) -> Bool {
  side >= 0
    and share_to_x(line, side).parts > 0
    and is_on_tile_at(line, first_share(line, side), side)
    and (enters_by_x(line, side) or 0 <= line.from.x <= side or not 0 <= line.from.y <= side)
}

proof fn comes_no_later(line: Span, other: Share, side: Int) {
  require is_on_tile_at(line, other, side)
  claim is_sound(line, side), is_no_later(first_share(line, side), other)

  edge_comes_first(line.from.x, line.way().x, other, side)
  edge_comes_first(line.from.y, line.way().y, other, side)
  (x, y) = (share_to_x(line, side), share_to_y(line, side))

  // The line enters by whichever edge it reaches later.
  if is_no_later(y, x) {
    stays_between_edges(line.from.y, line.way().y, x, other, side)
  }

  if is_no_later(x, y) {
    stays_between_edges(line.from.x, line.way().x, y, other, side)
  }
}

proof fn finds_entry(line: Span, side: Int) {
  require meets_tile(line, side)

  spec share = first_share(line, side)
  claim is_sound(line, side)
  claim every spot: Spot {
    if is_spot_at(spot, line, share) { is_entry(spot, line, side) }
  }

  prove every other: Share {
    if is_on_tile_at(line, other, side) { is_sound(line, side) and is_no_later(share, other) }
  } by {
    comes_no_later(line, other, side)
  }

  prove enters_at(line, share, side)
}

proof fn crosses_upright_edge(line: Span, side: Int, x: Int, y: Fraction) {
  require is_sound(line, side), x == edge_for(line.from.x, side), x != line.from.x

  spec above = line.from.y * line.way().x + line.way().y * (x - line.from.x)

  require y.is_ratio(above, line.way().x)

  claim (0 <= y.numerator <= side * y.denominator) == enters_by_x(line, side)
  claim every spot: Spot {
    if spot.x.is_ratio(x, 1) and spot.y == y { is_spot_at(spot, line, share_to_x(line, side)) }
  }

  is_within_if_ratio_is(y, above, line.way().x, side)
}

proof fn crosses_level_edge(line: Span, side: Int, y: Int, x: Fraction) {
  require side >= 0, y == edge_for(line.from.y, side), y != line.from.y
  require x.is_ratio(line.from.x * line.way().y + line.way().x * (y - line.from.y), line.way().y)
  claim every spot: Spot {
    if spot.y.is_ratio(y, 1) and spot.x == x { is_spot_at(spot, line, share_to_y(line, side)) }
  }

  cases line.from.y < 0
}
