// Cuts the overhang off an outline. This is where a line's ends may become fractions.
import ./geometry { Line, Point }
import ./outline { Outline }

// Always in lowest terms.
pub type Fraction { numerator: Int, denominator: Int } where denominator > 0

fn Fraction.new(numerator: Int, denominator: Int = 1) -> Fraction {
  divisor = numerator.gcd(denominator) * denominator.sign()
  Fraction { numerator: numerator / divisor, denominator: denominator / divisor }
}

fn Fraction.is_within(self, side: Int) -> Bool { 0 <= @numerator <= side * @denominator }

pub fn Fraction.to_float(self) -> F64 { F64(@numerator) / F64(@denominator) }

pub fn Fraction.text(self) -> Text {
  if @denominator == 1 { "{@numerator}" } else { "{@numerator}/{@denominator}" }
}

pub data Spot { x: Fraction, y: Fraction }

pub fn Spot.text(self) -> Text { "{@x.text()},{@y.text()}" }

// Where a line to prick starts and ends. Both are on the tile.
pub data Trace { from: Spot, to: Spot }

// Each of the outline's lines must have some length on the tile.
pub fn traces(outline: Outline, side: Int) -> List<Trace> {
  outline.lines().sorted_by(line => (line.from, line.to)).map(line => Trace {
    from: entry(line.from, line.to, side),
    to: entry(line.to, line.from, side),
  })
}

// The first point on the way from `start` to `end` that's on the tile.
fn entry(start: Point, end: Point, side: Int) -> Spot {
  edge = Point { x: start.x.clamp(0, side), y: start.y.clamp(0, side) }
  if edge == start { return Spot { x: Fraction(start.x), y: Fraction(start.y) } }

  way = end.minus(start)
  if edge.x != start.x {
    y = Fraction(start.y * way.x + way.y * (edge.x - start.x), way.x)
    if y.is_within(side) { return Spot { x: Fraction(edge.x), y } }
  }

  Spot { x: Fraction(start.x * way.y + way.x * (edge.y - start.y), way.y), y: Fraction(edge.y) }
}
