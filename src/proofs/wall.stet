// Why the cutter gives each tile just the steps that are on it.
part of wall

proof fn stays_between(
  start: Int,
  stride: Int,
  side: Int,
  first: Int,
  end: Int,
  along: Int,
  parts: Int,
) {
  require stride > 0, start + first * stride <= 0, start + end * stride >= side
  claim if parts > 0 and is_in_band(start, stride, along, parts, side) {
    first * parts < along < end * parts
  }
}

// Whether a stride along one axis has some length in 0..=side, or stays there.
spec fn overlaps(start: Int, stride: Int, side: Int) -> Bool {
  if stride == 0 { 0 <= start <= side } else { 0 < start + stride and start < side }
}

// A test for having some length on the tile, for a line that runs to the right and down.
spec fn crosses_forward(start: Dot, way: Dot, side: Int) -> Bool {
  overlaps(start.x, way.x, side)
    and overlaps(start.y, way.y, side)
    and (way.x == 0
      or way.y == 0
      or (-start.x * way.y < (side - start.y) * way.x
        and -start.y * way.x < (side - start.x) * way.y))
}

// Where the line starts once the tile is flipped so that it runs that way.
spec fn forward_start(line: Span, side: Int) -> Dot {
  Dot {
    x: if line.way().x < 0 { side - line.from.x } else { line.from.x },
    y: if line.way().y < 0 { side - line.from.y } else { line.from.y },
  }
}

spec fn forward_way(line: Span) -> Dot {
  Dot { x: max(line.way().x, -line.way().x), y: max(line.way().y, -line.way().y) }
}

// The middle of the part that's on the tile.
spec fn middle(start: Dot, way: Dot, side: Int) -> Share {
  require way.x >= 0, way.y >= 0, side > 0, crosses_forward(start, way, side)
  claim 0 < result.along < result.parts, is_inside(start, way, result.along, result.parts, side)

  // Time is measured in units that make each crossing a whole number.
  (run, fall) = (max(way.x, 1), max(way.y, 1))
  whole = run * fall
  enters =
    max(if way.x > 0 { -start.x * fall } else { 0 }, if way.y > 0 { -start.y * run } else { 0 })
  leaves = min(
    if way.x > 0 { (side - start.x) * fall } else { whole },
    if way.y > 0 { (side - start.y) * run } else { whole },
  )
  prove max(enters, 0) < min(leaves, whole)
  Share { along: max(enters, 0) + min(leaves, whole), parts: 2 * whole }
}

proof fn inside_crosses(start: Dot, way: Dot, along: Int, parts: Int, side: Int) {
  require way.x >= 0, way.y >= 0, 0 < along < parts, is_inside(start, way, along, parts, side)
  claim crosses_forward(start, way, side)
}

proof fn crosses_if_on_tile(line: Span, side: Int) {
  require side > 0

  spec (start, way) = (forward_start(line, side), forward_way(line))
  claim line.is_on_tile(side) == crosses_forward(start, way, side)

  unfold line.is_on_tile(side)
  prove every share: Share {
    is_inside(line.from, line.way(), share.along, share.parts, side)
      == is_inside(start, way, share.along, share.parts, side)
  }

  prove every share: Share {
    if 0 < share.along < share.parts
        and is_inside(line.from, line.way(), share.along, share.parts, side) {
      crosses_forward(start, way, side)
    }
  } by {
    inside_crosses(start, way, share.along, share.parts, side)
  }

  if crosses_forward(start, way, side) {
    share = middle(start, way, side)
    prove is_inside(line.from, line.way(), share.along, share.parts, side)
  }
}

proof fn reverse_is_on_tile(line: Span, side: Int) {
  claim if line.is_on_tile(side) { line.reversed().is_on_tile(side) }

  unfold line.is_on_tile(side)
  prove every share: Share {
    if 0 < share.along < share.parts
        and is_inside(line.from, line.way(), share.along, share.parts, side) {
      line.reversed().is_on_tile(side)
    }
  } by {
    is_on_tile_at(
      line.reversed(),
      Share { along: share.parts - share.along, parts: share.parts },
      side,
    )
  }
}

proof fn is_on_tile_at(line: Span, share: Share, side: Int) {
  require 0 < share.along < share.parts,
    is_inside(line.from, line.way(), share.along, share.parts, side)
  claim line.is_on_tile(side)

  unfold line.is_on_tile(side)
}

proof fn keeps_steps_on_tile(start: Dot, way: Dot, count: Int, kept: (Int, Int)?, side: Int) {
  require way.is_shortest(), count > 0, side > 0
  require if kept is some((first, end)) { 0 <= first < end <= count }
  require every at in 0..count {
    is_kept(kept, at) == stretch(start, way, at, at + 1).is_on_tile(side)
  }

  claim every step: Span {
    (kept is some((first, end)) and stretch(start, way, first, end).has(step))
      == (stretch(start, way, 0, count).has(step) and step.is_on_tile(side))
  } by {
    at = picture.position(start, way, step)
    picture.has_counted_steps(start, way, 0, count, step)
    if kept is some((low, high)) { picture.has_counted_steps(start, way, low, high, step) }
    reverse_is_on_tile(stretch(start, way, at, at + 1), side)
    reverse_is_on_tile(stretch(start, way, at + 1, at), side)
  }
}
