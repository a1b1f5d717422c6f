// The numbers that a geologist would read off a net.
import ./attitude { Axis, Plane, margin }
import ./grid { Grid }
import ./nodes
import ./sphere { Circle, Direction }
import ./tensor { Tensor }

// Fewer poles than this show no pattern.
const fewest_poles = 5

pub data Results { bedding: Bedding = Bedding {}, joint_sets: List<JointSet> = [] }

pub fn Results.new(beds: [Direction], joints: [Direction], joint_grid: Grid) -> Results {
  // So the sets depend on the poles alone, and not on the circle that the nets are drawn with.
  proved require every at, count in joint_grid.counts {
    count == grid.share(Circle(sphere.one_percent_radius), joints, at)
  }

  Results { bedding: Bedding(beds), joint_sets: joint_sets(joints, joint_grid) }
}

pub fn Results.lines(self) -> List<Text> { @bedding.lines() + @joint_sets.map(set => set.line()) }

pub data Bedding { mean: Plane? = none, fold_axis: Axis? = none }

pub fn Bedding.new(poles: [Direction]) -> Bedding {
  claim if result.fold_axis is not none { poles.size >= 5 }

  if poles.is_empty() { return Bedding {} }
  [s1, s2, s3] = Tensor(poles, _ => true).principals()
  is_cluster = at_least(s1.value, 4.0 * s2.value)
  is_girdle =
    poles.size >= fewest_poles and at_least(s2.value, 0.05) and at_least(s2.value, 4.0 * s3.value)
  Bedding {
    mean: if is_cluster { Plane.with_pole(s1.direction) } else { none },
    fold_axis: if is_girdle { Axis.along(s3.direction) } else { none },
  }
}

fn at_least(value: F64, limit: F64) -> Bool { value >= limit - margin }

pub fn Bedding.lines(self) -> List<Text> {
  var lines = List<Text>()
  if @mean is some(plane) { lines.push("mean bedding {plane.text()}") }
  if @fold_axis is some(axis) { lines.push("fold axis {axis.text()}") }
  lines
}

pub data JointSet { plane: Plane, pole_count: Int }

// The largest set comes first. `grid` has the counts of these same poles.
fn joint_sets(poles: [Direction], grid: Grid) -> List<JointSet> {
  claim every set in result { set.pole_count >= 5 and 10 * set.pole_count >= poles.size }
  claim every at in 1..result.size { result[at - 1].pole_count >= result[at].pole_count }

  (within_set, too_near) = (Circle(20.0), Circle(40.0))
  var sets = List<JointSet>(), candidates = List.filled_by(nodes.all.size, at => at)
  while candidates.max_by(at => grid.counts[at]) is some(peak) {
    center = nodes.all[peak].direction
    tensor = Tensor(poles, pole => within_set.covers(center, pole))
    pole_count = tensor.pole_count
    if pole_count < fewest_poles or 10 * pole_count < poles.size { break }
    sets.push(JointSet { plane: Plane.with_pole(tensor.principals()[0].direction), pole_count })
    candidates.retain(at => not too_near.covers(center, nodes.all[at].direction))
  }

  sets.sort_by(set => -set.pole_count)
  sets
}

pub fn JointSet.line(self) -> Text {
  "joint set {@plane.text()}, {@pole_count.with_noun("pole", "poles")}"
}
