// Cuts the overhang off an outline. This is where a line's ends may become fractions.
part proofs/exact

import ./geometry { Line, Point, draws }
import ./outline { Outline }
import ./picture { Dot, Share, Span }

// Always in lowest terms.
pub type Fraction { numerator: Int, denominator: Int } where denominator > 0

spec fn Fraction.is_ratio(self, above: Int, below: Int) -> Bool {
  @numerator * below == above * @denominator
}

fn Fraction.new(numerator: Int, denominator: Int = 1) -> Fraction {
  proved require denominator != 0
  claim result.is_ratio(numerator, denominator)

  divisor = numerator.gcd(denominator) * denominator.sign()
  Fraction { numerator: numerator / divisor, denominator: denominator / divisor }
}

fn Fraction.is_within(self, side: Int) -> Bool { 0 <= @numerator <= side * @denominator }

pub fn Fraction.to_float(self) -> F64 { F64(@numerator) / F64(@denominator) }

pub fn Fraction.text(self) -> Text {
  if @denominator == 1 { "{@numerator}" } else { "{@numerator}/{@denominator}" }
}

pub data Spot { x: Fraction, y: Fraction }

pub fn Spot.text(self) -> Text { "{@x.text()},{@y.text()}" }

// Where a line to prick starts and ends. Both are on the tile.
pub data Trace { from: Spot, to: Spot }

spec fn is_on_tile_at(line: Span, share: Share, side: Int) -> Bool {
  line.is_within_at(share, Dot { x: 0, y: 0 }, Dot { x: side, y: side })
}

spec fn is_spot_at(spot: Spot, line: Span, share: Share) -> Bool {
  spot.x.is_ratio(line.from.x * share.parts + line.way().x * share.along, share.parts)
    and spot.y.is_ratio(line.from.y * share.parts + line.way().y * share.along, share.parts)
}

// Whether this point of the line is on the tile, and no earlier one is.
spec fn enters_at(line: Span, share: Share, side: Int) -> Bool {
  opaque
  is_on_tile_at(line, share, side) and every other: Share {
    if is_on_tile_at(line, other, side) { share.along * other.parts <= other.along * share.parts }
  }
}

spec fn is_entry(spot: Spot, line: Span, side: Int) -> Bool {
  opaque
  any share: Share {
    is_spot_at(spot, line, share) and enters_at(line, share, side)
  }
}

// Whether the trace is all of the line that's on the tile, and no more.
spec fn is_clipped(trace: Trace, line: Span, side: Int) -> Bool {
  is_entry(trace.from, line, side) and is_entry(trace.to, line.reversed(), side)
}

pub fn traces(outline: Outline, side: Int) -> List<Trace> {
  proved require outline.fits(side)
  claim any lines: List<Line> {
    lines.size == result.size
      and (every step: Span { draws(lines, step) == outline.has(step) })
      and every at, line in lines { is_clipped(result[at], line.span(), side) }
  }

  lines = outline.lines().sorted_by(line => (line.from, line.to))
  proof lines_meet_tile(outline, lines, side)
  lines.map(line => Trace {
    from: entry(line.from, line.to, side),
    to: entry(line.to, line.from, side),
  })
}

spec fn meets_tile(line: Span, side: Int) -> Bool {
  line.meets(Dot { x: 0, y: 0 }, Dot { x: side, y: side })
}

// The first point on the way from `start` to `end` that's on the tile.
fn entry(start: Point, end: Point, side: Int) -> Spot {
  spec line = Span { from: start.dot(), to: end.dot() }
  proved require meets_tile(line, side)
  claim is_entry(result, line, side)

  proof finds_entry(line, side)
  edge = Point { x: start.x.clamp(0, side), y: start.y.clamp(0, side) }
  if edge == start { return Spot { x: Fraction(start.x), y: Fraction(start.y) } }

  way = end.minus(start)
  if edge.x != start.x {
    y = Fraction(start.y * way.x + way.y * (edge.x - start.x), way.x)
    proof crosses_upright_edge(line, side, edge.x, y)
    if y.is_within(side) { return Spot { x: Fraction(edge.x), y } }
  }

  x = Fraction(start.x * way.y + way.x * (edge.y - start.y), way.y)
  proof crosses_level_edge(line, side, edge.y, x)
  Spot { x, y: Fraction(edge.y) }
}
