import ./sphere { Circle }

test "the projection keeps areas, with north up and east to the right" {
  expect distance(90.0) == 0.0 and distance(0.0).is_near(rim, 1e-9)

  // Half of the hemisphere is steeper than 30°.
  expect (distance(30.0) / rim).powi(2).is_near(0.5, 1e-12)
  expect point(10.0, 30.0) == "5.00 -8.66"
}

test "every count has a color, and only zero is blank" (highest: u32, any_count: u32) {
  count = Int(any_count) % (Int(highest) + 1)
  band = Bands(highest).of(count)
  expect band < colors.size and (band == 0) == (count == 0)
}

test "the key covers the counts without gaps" {
  bands = Bands(10)
  expect [0, 1, 2, 5].map(band => bands.label(band)) == ["0", "1–2", "3–4", "9–10"]
  expect [2, 3, 10].map(count => bands.of(count)) == [1, 2, 5]
  expect Bands(7).label(7) == "7" and Bands(15).label(5) == "13–15"
}

test "a node's cell is drawn around it" {
  lone = nodes.all.map(node => if node.trend == 90.0 and node.plunge == 0.0 { 1 } else { 0 })
  expect outlines(lone)[1] == sector(nodes.last_ring, 89.0, 91.0)
}

test "an empty grid is drawn as a blank net" {
  expect not draw(Grid(Circle(10.0))).text().contains("<path fill")
}

test "a plane is marked at its pole, and an axis where it points" {
  // It dips 60° to the east, so its pole plunges 30° to the west.
  plane = Plane.with_pole(sphere.pole(0.0, 60.0))
  mark = each(Mark.mean_bedding(plane), :joint_set(plane, 1))
  expect mark.draw().text().contains("translate(-141.42 -0.00)")
  expect Mark.fold_axis(Axis.along(sphere.line(30.0, 0.0)))
    .draw()
    .text()
    .contains("translate(100.00 -173.21)")
}

// The line that's drawn at this point of a path.
fn line_at(place: Str) -> sphere.Direction {
  [some(x), some(y)] = place.split(' ').map(word => word.to_float()) else panic("not a point")
  from_center = 2.0 * (x.hypot(y) / rim / 2.0.sqrt()).asin()
  sphere.line(x.atan2(-y).to_degrees(), 90.0 - from_center.to_degrees())
}

test "the great circle is at right angles to its axis, and whole" (
  trend: attitude.Bearing,
  plunge: attitude.Slope,
) {
  axis = sphere.line(F64(trend), F64(plunge))
  lines = great_circle(Axis.along(axis))[1..].split('L').map(place => line_at(place))
  var length = 0.0
  for at, line in lines {
    expect (line.north * axis.north + line.east * axis.east + line.down * axis.down).abs() < 1e-4
    expect line.down > -1e-4
    step = line - lines[max(at - 1, 0)]
    length += step.north.hypot(step.east).hypot(step.down).to_degrees()
  }

  expect length.is_near(if plunge == 90 { 360.0 } else { 180.0 }, 0.1)
}
