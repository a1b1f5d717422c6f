import ./model { WholeStrike }
import ./station { Dip, Strike }

// Each plane is a strike and a dip.
type Planes = List<(Strike, Dip)>

fn poles_of(planes: Planes) -> List<Direction> {
  planes.map(((strike, dip)) => sphere.pole(strike, dip))
}

fn times(count: Size, strike: Strike, dip: Dip) -> Planes { List.filled(count, (strike, dip)) }
fn bedding_lines(planes: Planes) -> List<Text> { Bedding(poles_of(planes)).lines() }

test "no bedding gives no results, and one bed is its own mean" {
  expect bedding_lines([]) == []
  expect bedding_lines([(45.0, 30.0)]) == ["mean bedding 045/30"]
}

test "beds that lean either way from upright have an upright mean" {
  expect bedding_lines([(200.0, 89.0), (20.0, 89.0)]) == ["mean bedding 020/90"]
}

test "a mean needs S1 to be four times S2, and exactly that will do" (strike: WholeStrike) {
  upright = times(2, F64(strike), 90.0)
  expect bedding_lines(times(8, 0.0, 0.0) + upright).has("mean bedding 000/00")
  expect Bedding(poles_of(times(7, 0.0, 0.0) + upright)).mean is none
}

test "a fold axis needs five poles" {
  expect bedding_lines(times(2, 0.0, 40.0) + times(2, 180.0, 40.0)) == []
  expect bedding_lines(times(3, 0.0, 40.0) + times(2, 180.0, 40.0)) == ["fold axis 00 toward 000"]
}

test "a fold axis needs S2 to be 0.05, and exactly that will do" (strike: WholeStrike) {
  upright = times(1, F64(strike), 90.0)
  expect bedding_lines(times(19, 0.0, 0.0) + upright)
    == ["mean bedding 000/00", "fold axis 00 toward {(strike % 180).zero_pad(3)}"]
  expect bedding_lines(times(20, 0.0, 0.0) + upright) == ["mean bedding 000/00"]
}

test "a fold axis needs S2 to be four times S3, and exactly that will do" (strike: WholeStrike) {
  others = times(9, 0.0, 0.0) + times(2, F64((strike + 90) % 360), 90.0)
  expect bedding_lines(others + times(8, F64(strike), 90.0))
    == ["fold axis 00 toward {(strike % 180).zero_pad(3)}"]
  expect bedding_lines(others + times(7, F64(strike), 90.0)) == []
}

test "a fold's axis is the line that lies in all of its beds" (
  trend: attitude.Bearing,
  plunge: attitude.Slope,
) {
  across = sphere.line(F64(trend) + 90.0, 0.0)
  crest = sphere.line(F64(trend) + 180.0, F64(90 - plunge))
  poles = [-1.1, -0.6, 0.1, 0.7, 0.9].map(angle => crest * angle.cos() + across * angle.sin())
  expect Bedding(poles).fold_axis == Axis.along(sphere.line(F64(trend), F64(plunge)))
}
