// Poles, and the counting circle's test of the angle between two lines. Angles are in degrees.
import ./station { Dip, Strike }

// A unit vector. It stands for a line, so a direction and its opposite mean the same thing.
pub data Direction { north: F64, east: F64, down: F64 }

pub Direction is vector

const straight_down = Direction { north: 0.0, east: 0.0, down: 1.0 }

// The line that points along `trend`, clockwise from north, and dips `plunge` below the horizon.
pub fn line(trend: F64, plunge: F64) -> Direction {
  level = Direction { north: trend.to_radians().cos(), east: trend.to_radians().sin(), down: 0.0 }
  level * plunge.to_radians().cos() + straight_down * plunge.to_radians().sin()
}

// The line at right angles to a plane. It plunges away from the direction in which the plane dips.
pub fn pole(strike: Strike, dip: Dip) -> Direction {
  tested claim result.is_unit()

  line(strike - 90.0, 90.0 - dip)
}

// Of the line's lower end. The trend is from -180 to 180.
pub fn Direction.trend_and_plunge(self) -> (F64, F64) {
  lower = if @down < 0.0 { -self } else { self }
  level = (@north * @north + @east * @east).sqrt()
  (lower.east.atan2(lower.north).to_degrees(), lower.down.atan2(level).to_degrees())
}

fn Direction.length_squared(self) -> F64 { @north * @north + @east * @east + @down * @down }

// Whether its length is 1, but for rounding.
pub fn Direction.is_unit(self) -> Bool {
  @north.abs() <= 1.0
    and @east.abs() <= 1.0
    and @down.abs() <= 1.0
    and (@north * @north + @east * @east + @down * @down - 1.0).abs() <= 2e-15
}

// The cosine of the angle between two lines. It's for claims, and shares no code with the test.
spec fn cosine_between(a: Direction, b: Direction) -> F64 {
  (a.north * b.north + a.east * b.east + a.down * b.down).abs()
}

pub type Radius = F64 where 0.0 < it <= 90.0, "must be above 0 and at most 90"

// The radius of the usual counting circle, which covers 1% of the hemisphere.
pub const one_percent_radius: Radius = 8.109614455994183

// Readings are mostly whole degrees, so poles often lie exactly on a circle's edge, where rounding
// would put some inside and some outside. This is far above that rounding, and far below what a
// compass can read.
const edge_margin = 1e-9

// The angle test compares chords and not cosines, which lose their precision at small angles.
pub type Circle { pub readonly radius: Radius, chord_squared: F64 }
  where 0.0 <= chord_squared <= 4.0

// The cosine of the angle from a circle's center to its edge.
spec fn Circle.edge_cosine(self) -> F64 { 1.0 - @chord_squared / 2.0 }

pub fn Circle.new(radius: Radius) -> Circle {
  claim result.radius == radius

  // The prover can't follow a sine, so this and the length of a pole are left to tests.
  tested claim (result.edge_cosine() - (radius + 1e-9).to_radians().cos()).abs() <= 2e-15

  chord = 2.0 * ((radius + edge_margin) / 2.0).to_radians().sin()
  Circle { radius, chord_squared: chord * chord }
}

// Whether either end of `pole` is within the circle when it's centered on `node`.
pub fn Circle.covers(self, node: Direction, pole: Direction) -> Bool {
  claim if node.is_unit() and pole.is_unit() {
    if result {
      cosine_between(node, pole) >= @edge_cosine() - 1e-14
    } else {
      cosine_between(node, pole) <= @edge_cosine() + 1e-14
    }
  }

  (pole - node).length_squared() <= @chord_squared
    or (pole + node).length_squared() <= @chord_squared
}
