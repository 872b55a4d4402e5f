// The map of Ilvaria, which is 400 wide and 320 high.
import random
import ../rules/features { Region }
import ./paths { Point, line }

// These are the places where borders meet.
const north_west = Point(125.0, 68.0)
const north_east = Point(290.0, 48.0)
const east = Point(348.0, 178.0)
const south = Point(248.0, 252.0)
const west = Point(108.0, 200.0)
const pass = Point(192.0, 88.0)
const ford = Point(188.0, 168.0)
const spring = Point(280.0, 160.0)
const bend = Point(222.0, 200.0)

fn corners(region: Region) -> List<List<Point>> {
  match region {
    :fells => [
      [north_west, Point(142.0, 24.0), Point(180.0, 28.0), Point(228.0, 14.0), north_east, pass],
    ]
    :wood => [[north_west, pass, ford, west, Point(112.0, 160.0), Point(82.0, 108.0)]]
    :mountains => [[pass, north_east, spring, ford]]
    :marshes => [[north_east, Point(322.0, 86.0), Point(384.0, 104.0), east, spring]]
    :plains => [[ford, spring, east, Point(318.0, 222.0), south, bend]]
    :coast => [[west, ford, bend, south, Point(200.0, 268.0), Point(138.0, 288.0)]]
    :gull => [island(44.0, 160.0, 17.0), island(48.0, 218.0, 33.0), island(88.0, 264.0, 12.0)]
    :cinder => [island(276.0, 294.0, 13.0), island(332.0, 276.0, 34.0), island(376.0, 232.0, 14.0)]
  }
}

fn island(x: F64, y: F64, radius: F64) -> List<Point> {
  [0.2, 1.3, 2.4, 3.3, 4.4, 5.3].map(
    angle => Point(x + angle.cos() * radius, y + angle.sin() * radius)
  )
}

pub table center_of(region: Region) -> Point {
  :fells     => Point(200.0, 50.0)
  :wood      => Point(143.0, 124.0)
  :mountains => Point(236.0, 116.0)
  :marshes   => Point(334.0, 126.0)
  :plains    => Point(272.0, 196.0)
  :coast     => Point(174.0, 222.0)
  :gull      => Point(48.0, 218.0)
  :cinder    => Point(332.0, 276.0)
}

const outlines: List<Text> = Region.all.map(region => corners(region).map(rugged_polygon).join(""))

pub fn outline_of(region: Region) -> Str { outlines[Int(region)] }

fn rugged_polygon(points: [Point]) -> Text {
  var outline = List<Point>()
  for i, point in points {
    outline += [point] + border(point, points[(i + 1) % points.size])
  }

  line(outline) + "Z"
}

// Two regions walk their border in opposite directions, and have to get the same points.
fn border(from: Point, to: Point) -> List<Point> {
  if (to.x, to.y) < (from.x, from.y) { wander(to, from, 3).reversed() } else { wander(from, to, 3) }
}

fn wander(from: Point, to: Point, depth: Int) -> List<Point> {
  if depth == 0 { return [] }
  var rng = random.new((from.x * 991.0 + to.y * 317.0).to_int_clamped(0, 1_000_000) + depth)
  sway = (rng.float() - 0.5) * 0.42
  middle = from.toward(to, 0.5).plus((from.y - to.y) * sway, (to.x - from.x) * sway)
  wander(from, middle, depth - 1) + [middle] + wander(middle, to, depth - 1)
}

expect border(pass, ford) == border(ford, pass).reversed()
