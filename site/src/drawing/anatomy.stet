// The outlines of a beetle's right half, seen from above. The origin is where the wing cases meet
// the thorax, and the head is toward negative y.
import ../rules/features { Facet }
import ../rules/traits { Antennae, Head, Markings, Shape, Traits }
import ./paths { Point, circle, curve_to, line, points_along }

// Widths are measured from the midline. The wing case is widest at the level `hip`.
pub data Build {
  shoulder: F64,
  width: F64,
  hip: F64,
  length: F64,
  chest: F64,
  collar: F64,
  thorax: F64,
}

pub table build_of(shape: Shape) -> Build {
  :round   => Build { shoulder: 33.0, width: 48.0, hip: 38.0, length: 88.0, chest: 32.0, collar: 15.0, thorax: 21.0 }
  :oval    => Build { shoulder: 26.0, width: 33.0, hip: 38.0, length: 98.0, chest: 26.0, collar: 14.0, thorax: 26.0 }
  :stout   => Build { shoulder: 33.0, width: 38.0, hip: 46.0, length: 88.0, chest: 35.0, collar: 19.0, thorax: 33.0 }
  :pear    => Build { shoulder: 20.0, width: 37.0, hip: 58.0, length: 96.0, chest: 19.0, collar: 11.0, thorax: 28.0 }
  :slender => Build { shoulder: 18.0, width: 21.0, hip: 50.0, length: 108.0, chest: 16.0, collar: 11.5, thorax: 28.0 }
}

fn Build.brow(self) -> F64 { -@thorax - 15.0 }

pub fn Build.wing_case(self) -> Text {
  line([Point(0.0, 0.0), Point(@shoulder - 6.0, 0.0)])
    + curve_to(Point(@shoulder + 4.0, 0.0), Point(@width, @hip * 0.45), Point(@width, @hip))
    + curve_to(
      Point(@width, @hip * 0.4 + @length * 0.6),
      Point(@width * 0.5, @length),
      Point(0.0, @length),
    )
    + "Z"
}

// The fine grooves that run down the wing case.
pub fn Build.grooves(self) -> Text {
  [0.2, 0.4, 0.6, 0.8]
    .map(
      share => line([Point(@shoulder * share, 4.0)]) + curve_to(
        Point(@width * share * 1.15, @hip * 0.7),
        Point(@width * share * 1.2, @length * 0.75),
        Point(@width * share * 0.25, @length - 4.0),
      )
    )
    .join("")
}

pub fn Build.thorax_plate(self) -> Text {
  line([Point(0.0, -@thorax), Point(@collar - 2.0, -@thorax)])
    + curve_to(Point(@chest, -@thorax), Point(@chest + 3.0, -8.0), Point(@chest - 2.0, -3.0))
    + curve_to(Point(@chest * 0.6, 0.0), Point(6.0, 1.0), Point(0.0, 3.0))
}

pub fn Build.skull(self) -> Text {
  line([Point(0.0, 2.0 - @thorax), Point(@collar - 1.0, 2.0 - @thorax)]) + curve_to(
    Point(@collar + 1.0, @brow() + 4.0),
    Point(@collar * 0.5, @brow()),
    Point(0.0, @brow()),
  )
}

pub fn Build.eye(self) -> Text { circle(Point(@collar - 2.5, @brow() + 8.5), 3.0) }

// Each leg has its hip, knee, ankle and toe.
fn Build.leg_joints(self) -> List<List<Point>> {
  front = Point(@chest + 15.0, -@thorax * 0.55)
  middle = Point(@width + 14.0, 14.0)
  hind = Point(@width + 15.0, 52.0)
  [
    [Point(5.0, -6.0), front, front.plus(6.0, -19.0), front.plus(18.0, -29.0)],
    [Point(5.0, 16.0), middle, middle.plus(13.0, 19.0), middle.plus(27.0, 27.0)],
    [Point(5.0, 32.0), hind, hind.plus(4.0, 33.0), hind.plus(15.0, 51.0)],
  ]
}

pub fn Build.thighs(self) -> Text { @leg_joints().map(leg => line(leg[..2])).join("") }

pub fn Build.shins(self) -> Text { @leg_joints().map(leg => line(leg[1..3])).join("") }

pub fn Build.feet(self) -> Text {
  @leg_joints()
    .map(leg => beaded(points_along(leg[2], leg[2].toward(leg[3], 0.5), leg[3], 4), 0.9))
    .join("")
}

fn beaded(joints: [Point], radius: F64) -> Text {
  line(joints) + joints.map(joint => circle(joint, radius)).join("")
}

fn Build.antenna_joints(self, antennae: Antennae) -> List<Point> {
  root = Point(@collar - 5.0, @brow() + 4.0)
  match antennae {
    :thread | :comb => points_along(root, root.plus(8.0, -34.0), root.plus(40.0, -46.0), 10)
    :whip => points_along(root, root.plus(92.0, -118.0), Point(90.0, 76.0), 18)
    :club | :fan => points_along(root, root.plus(20.0, -4.0), root.plus(23.0, -27.0), 6)
  }
}

pub fn Build.antenna(self, antennae: Antennae) -> Text {
  joints = @antenna_joints(antennae)
  tip = joints[joints.size - 1]
  match antennae {
    :thread => beaded(joints, 0.4)
    :whip => beaded(joints, 0.9)
    :club => line(joints)
    :comb => line(joints) + joints[3..].map(joint => line([joint, joint.plus(8.0, 7.5)])).join("")
    :fan => line(joints)
      + [-2.1, -1.7, -1.3, -0.9, -0.5, -0.1]
        .map(angle => line([tip, tip.plus(angle.cos() * 16.0, angle.sin() * 16.0)]))
        .join("")
  }
}

pub fn Build.club(self) -> Text {
  joints = @antenna_joints(:club)
  circle(joints[5], 2.6)
    + circle(joints[6].plus(0.0, 2.0), 4.0)
    + circle(joints[6].plus(0.3, -3.0), 4.8)
}

pub fn Build.weapon(self, head: Head) -> Text? {
  brow = @brow()
  match head {
    :bare => none
    :horn => "M0 {brow + 10.0}h6c-2 -14 -4 -28 -2 -40c3 -5 9 -9 9 -18c-4 6 -8 8 -13 11"
    :jaws => "M5 {brow + 3.0}l8 2c14 -14 12 -38 -8 -52c5 8 7 13 7 18l-7 -1l7 7v6l-7 1l6 5z"
    :snout => "M0 {brow + 4.0}h5c-3 -10 -3 -24 -1 -32c0 -3 -2 -4 -4 -4"
  }
}

// The markings run past the wing case's edge, and have to be clipped to it.
pub fn Build.markings(self, markings: Markings) -> Text? {
  match markings {
    :plain => none
    :spots => [(0.42, 0.18), (0.72, 0.42), (0.28, 0.52), (0.42, 0.77)]
      .map(((x, y)) => circle(@on_wing(x, y), 2.2 + @width * 0.08))
      .join("")
    :stripes => @stripe(0.2, 0.36) + @stripe(0.6, 0.76)
    :bands => @band(0.22, 0.14, 0.0) + @band(0.56, 0.14, 0.0)
    :chevrons => [0.28, 0.53, 0.78].map(top => @band(top, 0.08, 0.24)).join("")
    :eyespots =>
      [0.36, 0.25, 0.1].map(share => circle(@on_wing(0.5, 0.48), @width * share)).join("")
  }
}

fn Build.on_wing(self, across: F64, down: F64) -> Point { Point(@width * across, @length * down) }

fn Build.stripe(self, inner: F64, outer: F64) -> Text {
  line([Point(@shoulder * inner, 0.0)])
    + curve_to(@on_wing(inner * 1.1, 0.3), @on_wing(inner * 1.2, 0.7), @on_wing(inner * 0.5, 0.93))
    + curve_to(
      @on_wing(outer * 1.25, 0.7),
      @on_wing(outer * 1.15, 0.3),
      Point(@shoulder * outer, 0.0),
    )
    + "Z"
}

fn Build.band(self, top: F64, depth: F64, rise: F64) -> Text {
  line([
    @on_wing(0.0, top),
    @on_wing(1.0, top - rise),
    @on_wing(1.0, top + depth - rise),
    @on_wing(0.0, top + depth),
  ]) + "Z"
}

// Returns where a note about a trait should point.
pub fn landmark(traits: Traits, facet: Facet) -> Point? {
  build = build_of(traits.shape)
  match facet {
    :antennae => build.antenna_joints(traits.antennae)[6]
    :head => Point(
      if traits.head == :jaws { -16.0 } else { -2.0 },
      build.brow() + if traits.head == :bare { 5.0 } else { -20.0 },
    )
    :color => Point(-build.chest * 0.5, -build.thorax * 0.4)
    :markings => build.on_wing(0.7, 0.44)
    :shape => build.on_wing(-0.6, 0.85)
    :length => build.on_wing(0.1, 1.0)
    :genus | :region | :author => none
  }
}

test "each state of a trait is drawn differently" {
  build = build_of(each(Shape.all))
  expect Set.of(Markings.all.map(markings => build.markings(markings) else "")).size == 6
  expect Set.of(Antennae.all.map(antennae => build.antenna(antennae))).size == 5
  expect Set.of(Head.all.map(head => build.weapon(head) else "")).size == 4
  expect Set.of(Shape.all.map(shape => build_of(shape).wing_case())).size == 5
}
