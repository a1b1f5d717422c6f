import ./model { WholeDip, WholeStrike }
import ./station { Dip, Reading, Strike }

// Each plane is a strike and a dip.
type Planes = List<(Strike, Dip)>

fn poles_of(planes: Planes) -> List<Direction> {
  planes.map(((strike, dip)) => sphere.pole(strike, dip))
}

fn times(count: Size, strike: Strike, dip: Dip) -> Planes { List.filled(count, (strike, dip)) }
fn bedding_lines(planes: Planes) -> List<Text> { Bedding(poles_of(planes)).lines() }

test "no bedding gives no results, and one bed is its own mean" {
  expect bedding_lines([]) == []
  expect bedding_lines([(45.0, 30.0)]) == ["mean bedding 045/30"]
}

test "beds that lean either way from upright have an upright mean" {
  expect bedding_lines([(200.0, 89.0), (20.0, 89.0)]) == ["mean bedding 020/90"]
}

test "a mean needs S1 to be four times S2, and exactly that will do" (strike: WholeStrike) {
  upright = times(2, F64(strike), 90.0)
  expect bedding_lines(times(8, 0.0, 0.0) + upright).has("mean bedding 000/00")
  expect Bedding(poles_of(times(7, 0.0, 0.0) + upright)).mean is none
}

test "a fold axis needs five poles" {
  expect bedding_lines(times(2, 0.0, 40.0) + times(2, 180.0, 40.0)) == []
  expect bedding_lines(times(3, 0.0, 40.0) + times(2, 180.0, 40.0)) == ["fold axis 00 toward 000"]
}

test "a fold axis needs S2 to be 0.05, and exactly that will do" (strike: WholeStrike) {
  upright = times(1, F64(strike), 90.0)
  expect bedding_lines(times(19, 0.0, 0.0) + upright)
    == ["mean bedding 000/00", "fold axis 00 toward {(strike % 180).zero_pad(3)}"]
  expect bedding_lines(times(20, 0.0, 0.0) + upright) == ["mean bedding 000/00"]
}

test "a fold axis needs S2 to be four times S3, and exactly that will do" (strike: WholeStrike) {
  others = times(9, 0.0, 0.0) + times(2, F64((strike + 90) % 360), 90.0)
  expect bedding_lines(others + times(8, F64(strike), 90.0))
    == ["fold axis 00 toward {(strike % 180).zero_pad(3)}"]
  expect bedding_lines(others + times(7, F64(strike), 90.0)) == []
}

test "a fold's axis is the line that lies in all of its beds" (
  trend: attitude.Bearing,
  plunge: attitude.Slope,
) {
  across = sphere.line(F64(trend) + 90.0, 0.0)
  crest = sphere.line(F64(trend) + 180.0, F64(90 - plunge))
  poles = [-1.1, -0.6, 0.1, 0.7, 0.9].map(angle => crest * angle.cos() + across * angle.sin())
  expect Bedding(poles).fold_axis == Axis.along(sphere.line(F64(trend), F64(plunge)))
}

fn joint_lines(planes: Planes, radius: sphere.Radius = sphere.one_percent_radius) -> List<Text> {
  poles = poles_of(planes)
  var grid = Grid(Circle(radius))
  grid.add(poles)
  joint_sets(poles, grid).map(set => set.line())
}

test "a set needs five poles, and a tenth of all the joints" {
  expect joint_lines(times(each(0, 4), 120.0, 60.0)) == []
  five = times(5, 300.0, 45.0)
  expect joint_lines(five + times(45, 120.0, 60.0))
    == ["joint set 120/60, 45 poles", "joint set 300/45, 5 poles"]
  expect joint_lines(five + times(46, 120.0, 60.0)) == ["joint set 120/60, 46 poles"]
}

test "a set that crosses the rim is one set" {
  expect joint_lines(times(3, 30.0, 86.0) + times(3, 210.0, 86.0)) == ["joint set 030/90, 6 poles"]
}

test "a pole that's exactly 20° from the node is in the set" {
  flat = times(5, 0.0, 0.0)
  expect joint_lines(flat + [(0.0, 20.0), (180.0, 20.0)]) == ["joint set 000/00, 7 poles"]
  expect joint_lines(flat + [(0.0, 20.000001)]) == ["joint set 000/00, 5 poles"]
}

test "a node that's exactly 40° from an earlier set's is passed over" {
  // So small a circle counts each pole at one node.
  flat = times(6, 0.0, 0.0)
  expect joint_lines(flat + times(5, 0.0, 40.0), 0.5) == ["joint set 000/00, 6 poles"]
  expect joint_lines(flat + times(5, 0.0, 42.0), 0.5)
    == ["joint set 000/00, 6 poles", "joint set 000/42, 5 poles"]
}

test "the search stops at the first set that's too small, though a later one would do" {
  spread: Planes = [(0.0, 50.0), (0.0, 54.0), (0.0, 58.0), (0.0, 62.0), (0.0, 66.0)]
  expect joint_lines(spread, 0.5) == ["joint set 000/58, 5 poles"]
  expect joint_lines(spread + times(2, 180.0, 60.0), 0.5) == []
}

test "the largest set is listed first, and equal ones as they're found" {
  spread: Planes = [33.0, 39.0, 45.0, 45.0, 51.0, 57.0].map(dip => (300.0, Dip(dip)))
  expect joint_lines(times(5, 120.0, 60.0) + spread)
    == ["joint set 300/45, 6 poles", "joint set 120/60, 5 poles"]
  expect joint_lines(spread + times(6, 120.0, 60.0))
    == ["joint set 120/60, 6 poles", "joint set 300/45, 6 poles"]
  expect joint_lines(times(5, 0.0, 80.0) + times(5, 180.0, 20.0))
    == ["joint set 180/20, 5 poles", "joint set 000/80, 5 poles"]
}

// Some joints near one plane. Drawn one by one, they'd seldom make a set.
data Cluster { strike: WholeStrike, dip: WholeDip, size: u8, scatter: u8 }
type Clusters = List<Cluster> where it.size <= 5

test "the sets are those that a plain search finds" (clusters: Clusters, tenths: u8) {
  var planes: Planes = []
  for cluster in clusters {
    width = 1 + Int(cluster.scatter) % 30
    for step in 0..3 + Int(cluster.size) % 10 {
      strike = (cluster.strike + step * 7 % width) % 360
      planes.push((F64(strike), F64((cluster.dip - step * 11 % width).abs())))
    }
  }

  radius = F64(1 + Int(tenths)) / 10.0
  readings = planes.map(((strike, dip)) => Reading { kind: :joint, strike, dip })
  expect joint_lines(planes, radius) == model.joint_sets(readings, radius)
}
