// Pieces of SVG path data.

pub data Point { x: F64, y: F64 }

pub fn Point.new(x: F64, y: F64) -> Point { Point { x, y } }

pub fn Point.plus(self, x: F64, y: F64) -> Point { Point(@x + x, @y + y) }

pub fn Point.toward(self, other: Point, share: F64) -> Point {
  @plus((other.x - @x) * share, (other.y - @y) * share)
}

pub fn Point.pair(self) -> Text { "{@x.to_fixed(1)} {@y.to_fixed(1)}" }

pub fn line(points: [Point]) -> Text { "M{points.map(point => point.pair()).join("L")}" }

pub fn curve_to(first: Point, second: Point, end: Point) -> Text {
  "C{first.pair()} {second.pair()} {end.pair()}"
}

pub fn circle(center: Point, radius: F64) -> Text {
  (left, right) = (center.plus(-radius, 0.0).pair(), center.plus(radius, 0.0).pair())
  arc = "A{Point(radius, radius).pair()} 0 1 0"
  "M{left}{arc} {right}{arc} {left}Z"
}

// Returns the ends of `steps` segments along a quadratic curve, beginning with `start`.
pub fn points_along(start: Point, control: Point, end: Point, steps: Int) -> List<Point> {
  List.filled_by(steps + 1, step => {
    share = F64(step) / F64(steps)
    start.toward(control, share).toward(control.toward(end, share), share)
  })
}

expect line(points_along(Point(0.0, 0.0), Point(4.0, 0.0), Point(4.0, 4.0), 2))
  == "M0.0 0.0L3.0 1.0L4.0 4.0"
