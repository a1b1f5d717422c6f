type Bearing = Int where 0 <= it <= 360
type Slope = Int where 0 <= it <= 90

// The angle between two lines, by the haversine formula, which uses no vectors.
fn angle_between(trend: Bearing, plunge: Slope, other_trend: Int, other_plunge: Slope) -> F64 {
  across = (F64(trend - other_trend) / 2.0).to_radians().sin().powi(2)
  down = (F64(plunge - other_plunge) / 2.0).to_radians().sin().powi(2)
  haversine = down + F64(plunge).to_radians().cos() * F64(other_plunge).to_radians().cos() * across
  angle = 2.0 * min(haversine, 1.0).sqrt().asin().to_degrees()
  min(angle, 180.0 - angle)
}

fn is_near(actual: Direction, north: F64, east: F64, down: F64) -> Bool {
  (actual - Direction { north, east, down }).length_squared() < 1e-28
}

test "poles follow the right-hand rule" {
  expect is_near(pole(123.0, 0.0), north: 0.0, east: 0.0, down: 1.0)
  expect is_near(pole(0.0, 30.0), north: 0.0, east: -0.5, down: 0.75.sqrt())  // It dips east.
  expect is_near(pole(90.0, 90.0), north: 1.0, east: 0.0, down: 0.0)
}

test "a pole is a unit vector at right angles to its plane" (strike: Strike, dip: Dip) {
  normal = pole(strike, dip)
  expect normal.length_squared().is_near(1.0, 1e-14)
  for in_plane in [line(strike, 0.0), line(strike + 90.0, dip)] {
    expect (normal - in_plane).length_squared().is_near(2.0, 1e-14)
  }
}

test "a pole is covered exactly when its angle is within the radius" (
  strike: Bearing,
  dip: Slope,
  trend: Bearing,
  plunge: Slope,
) {
  angle = angle_between(trend, plunge, strike + 270, 90 - dip)
  for radius in [angle - 1e-7, angle, angle + 1e-7, 0.001, 1.0, 10.5, 90.0].filter_map(
    r => Radius.of(r)
  ) {
    is_covered = Circle(radius).covers(line(F64(trend), F64(plunge)), pole(F64(strike), F64(dip)))
    expect is_covered == (angle <= radius + 1e-10)
  }
}

test "a pole on the circle's edge is covered, whichever way it lies" {
  circle = Circle(10.0)
  for strike in 0..=360 {
    trend = F64(strike) + 270.0
    expect circle.covers(line(0.0, 90.0), pole(F64(strike), 10.0))
    expect circle.covers(line(trend + 10.0, 0.0), pole(F64(strike), 90.0))
    expect circle.covers(line(trend, 40.0), pole(F64(strike), 60.0))
    expect not circle.covers(line(trend, 40.0), pole(F64(strike), 60.000001))
  }
}

test "a circle that crosses the rim goes on at the opposite side" {
  expect Circle(10.0).covers(line(90.0, 4.0), line(270.0, 6.0))
  expect not Circle(10.0).covers(line(90.0, 4.0), line(270.0, 7.0))
}

test "the usual circle covers 1% of the hemisphere" {
  expect (1.0 - one_percent_radius.to_radians().cos()).is_near(0.01, 1e-15)
}
