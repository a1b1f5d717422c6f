import ./model { WholeDip, WholeStrike }

fn plane(strike: F64, dip: F64) -> Text { Plane.with_pole(sphere.pole(strike, dip)).text() }
fn axis(trend: F64, plunge: F64) -> Text { Axis.along(sphere.line(trend, plunge)).text() }

test "whole degrees come back as they were, from either end of the line" (
  bearing: WholeStrike,
  slope: WholeDip,
) {
  sign = each(1.0, -1.0)
  found = Plane.with_pole(sphere.pole(F64(bearing), F64(slope)) * sign)
  expect found.dip == slope
  expect found.strike
    == if slope == 0 {
      0
    } else {
      bearing % if slope == 90 { 180 } else { 360 }
    }

  line = Axis.along(sphere.line(F64(bearing), F64(slope)) * sign)
  expect line.plunge == slope
  expect line.trend
    == if slope == 90 {
      0
    } else {
      bearing % if slope == 0 { 180 } else { 360 }
    }
}

test "halves go up, and so does whatever is within a billionth of one" {
  for whole in 0..360 {
    for (part, step) in [(0.5, 1), (0.5 - 0.9e-9, 1), (0.5 - 1.1e-9, 0)] {
      slope = 1 + whole % 88
      (bearing_text, slope_text) = (((whole + step) % 360).zero_pad(3), (slope + step).zero_pad(2))
      expect plane(F64(whole) + part, F64(slope) + part) == "{bearing_text}/{slope_text}"
      expect axis(F64(whole) + part, F64(slope) + part) == "{slope_text} toward {bearing_text}"
    }
  }
}

test "the direction of a level or upright result is chosen after rounding" {
  expect plane(123.0, 0.4) == "000/00" and plane(123.0, 0.5) == "123/01"
  expect plane(300.0, 89.5) == "120/90" and plane(300.0, 89.4) == "300/89"
  expect plane(each(179.5, 359.5), 90.0) == "000/90"
  expect axis(123.0, 89.5) == "90 toward 000" and axis(123.0, 89.4) == "89 toward 123"
  expect axis(300.0, 0.4) == "00 toward 120" and axis(300.0, 0.5) == "01 toward 300"
  expect axis(each(179.5, 359.5), 0.0) == "00 toward 000"
}
