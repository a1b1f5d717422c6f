// The numbers that a geologist would read off a net.
import ./attitude { Axis, Plane, margin }
import ./sphere { Direction }
import ./tensor { Tensor }

// Fewer poles than this show no pattern.
const fewest_poles = 5

pub data Bedding { mean: Plane? = none, fold_axis: Axis? = none }

pub fn Bedding.new(poles: [Direction]) -> Bedding {
  claim if result.fold_axis is not none { poles.size >= 5 }

  if poles.is_empty() { return Bedding {} }
  var tensor = Tensor()
  for pole in poles { tensor.add(pole) }
  [s1, s2, s3] = tensor.principals()
  is_cluster = at_least(s1.value, 4.0 * s2.value)
  is_girdle =
    poles.size >= fewest_poles and at_least(s2.value, 0.05) and at_least(s2.value, 4.0 * s3.value)
  Bedding {
    mean: if is_cluster { Plane.with_pole(s1.direction) } else { none },
    fold_axis: if is_girdle { Axis.along(s3.direction) } else { none },
  }
}

fn at_least(value: F64, limit: F64) -> Bool { value >= limit - margin }

pub fn Bedding.lines(self) -> List<Text> {
  var lines = List<Text>()
  if @mean is some(plane) { lines.push("mean bedding {plane.text()}") }
  if @fold_axis is some(axis) { lines.push("fold axis {axis.text()}") }
  lines
}
