// Planes and axes as they're reported: in whole degrees, with only one way to write each.
import ./sphere { Direction }

// A value this near to a limit or a half counts as exactly that.
pub const margin = 1e-9

pub type Bearing = Int where 0 <= it < 360
pub type Slope = Int where 0 <= it <= 90

// By the right-hand rule.
pub type Plane { pub readonly strike: Bearing, pub readonly dip: Slope }
  claim if @dip == 0 { @strike == 0 }
  claim if @dip == 90 { @strike < 180 }

// It points downward.
pub type Axis { pub readonly trend: Bearing, pub readonly plunge: Slope }
  claim if @plunge == 90 { @trend == 0 }
  claim if @plunge == 0 { @trend < 180 }

pub fn Plane.with_pole(pole: Direction) -> Plane {
  (trend, plunge) = pole.trend_and_plunge()
  dip = Slope(round(90.0 - plunge))
  Plane { strike: bearing(round(trend + 90.0), from_center: dip), dip }
}

pub fn Axis.along(line: Direction) -> Axis {
  (trend, exact_plunge) = line.trend_and_plunge()
  plunge = Slope(round(exact_plunge))
  Axis { trend: bearing(round(trend), from_center: 90 - plunge), plunge }
}

pub fn Plane.text(self) -> Text { "{@strike.zero_pad(3)}/{@dip.zero_pad(2)}" }
pub fn Axis.text(self) -> Text { "{@plunge.zero_pad(2)} toward {@trend.zero_pad(3)}" }

// Halves go up.
fn round(degrees: F64) -> Int {
  (degrees + 0.5 + margin).floor().to_int() else panic("an angle is a number")
}

// A line at the net's center has no direction, and one on its rim has two.
fn bearing(degrees: Int, from_center: Slope) -> Bearing {
  match from_center {
    0 => 0
    90 => degrees.floor_mod(180)
    else => degrees.floor_mod(360)
  }
}
