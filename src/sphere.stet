// Poles, and the counting circle's test of the angle between two lines. Angles are in degrees.
import ./station { Dip, Strike }

// A unit vector. It stands for a line, so a direction and its opposite mean the same thing.
pub data Direction { north: F64, east: F64, down: F64 }

pub Direction is vector

const straight_down = Direction { north: 0.0, east: 0.0, down: 1.0 }

// The line that points along `trend`, clockwise from north, and dips `plunge` below the horizon.
pub fn line(trend: F64, plunge: F64) -> Direction {
  level = Direction { north: trend.to_radians().cos(), east: trend.to_radians().sin(), down: 0.0 }
  level * plunge.to_radians().cos() + straight_down * plunge.to_radians().sin()
}

// The line at right angles to a plane. It plunges away from the direction in which the plane dips.
pub fn pole(strike: Strike, dip: Dip) -> Direction { line(strike - 90.0, 90.0 - dip) }

fn Direction.length_squared(self) -> F64 { @north * @north + @east * @east + @down * @down }

pub type Radius = F64 where 0.0 < it <= 90.0, "must be above 0 and at most 90"

// The radius of the usual counting circle, which covers 1% of the hemisphere.
pub const one_percent_radius: Radius = 8.109614455994183

// Readings are mostly whole degrees, so poles often lie exactly on a circle's edge, where rounding
// would put some inside and some outside. This is far above that rounding, and far below what a
// compass can read.
const edge_margin = 1e-9

// The angle test compares chords and not cosines, which lose their precision at small angles.
pub type Circle { pub readonly radius: Radius, chord_squared: F64 }

pub fn Circle.new(radius: Radius) -> Circle {
  chord = 2.0 * ((radius + edge_margin) / 2.0).to_radians().sin()
  Circle { radius, chord_squared: chord * chord }
}

// Whether either end of `pole` is within the circle when it's centered on `node`.
pub fn Circle.covers(self, node: Direction, pole: Direction) -> Bool {
  (pole - node).length_squared() <= @chord_squared
    or (pole + node).length_squared() <= @chord_squared
}
