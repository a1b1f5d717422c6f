import ./sphere { Circle }

test "the projection keeps areas, with north up and east to the right" {
  expect distance(90.0) == 0.0 and distance(0.0).is_near(rim, 1e-9)

  // Half of the hemisphere is steeper than 30°.
  expect (distance(30.0) / rim).powi(2).is_near(0.5, 1e-12)
  expect point(10.0, 30.0) == "5.00 -8.66"
}

test "every count has a color, and only zero is blank" (highest: u32, any_count: u32) {
  count = Int(any_count) % (Int(highest) + 1)
  band = Bands(highest).of(count)
  expect band < colors.size and (band == 0) == (count == 0)
}

test "the key covers the counts without gaps" {
  bands = Bands(10)
  expect [0, 1, 2, 5].map(band => bands.label(band)) == ["0", "1–2", "3–4", "9–10"]
  expect [2, 3, 10].map(count => bands.of(count)) == [1, 2, 5]
  expect Bands(7).label(7) == "7" and Bands(15).label(5) == "13–15"
}

test "a node's cell is drawn around it" {
  lone = nodes.all.map(node => if node.trend == 90.0 and node.plunge == 0.0 { 1 } else { 0 })
  expect outlines(lone)[1] == sector(nodes.last_ring, 89.0, 91.0)
}

test "an empty grid is drawn as a blank net" {
  expect not draw(Grid(Circle(10.0))).text().contains("<path fill")
}
