import ./model
import ./station { Dip, Reading, Strike }

fn Grid.count_at(self, trend: F64, plunge: F64) -> Int {
  at = nodes.all.find_where(node => node.trend == trend and node.plunge == plunge)
  @counts[at else panic("there's no node at {trend}/{plunge}")]
}

test "a flat bed is counted at the center, and in each ring as far as the circle's edge" {
  var grid = Grid(Circle(4.0))
  grid.add([sphere.pole(0.0, 0.0)])
  expect grid.counts == nodes.all.map(node => if node.ring <= 2 { 1 } else { 0 })
}

test "equal readings each count" {
  var grid = Grid(Circle(10.0))
  grid.add([sphere.pole(0.0, 30.0), sphere.pole(0.0, 30.0), sphere.pole(0.0, 41.0)])
  expect grid.count_at(270.0, 60.0) == 2
  expect grid.count_at(270.0, 54.0) == 3
  expect grid.count_at(90.0, 60.0) == 0
}

test "a vertical plane gives the same counts from either of its strikes" {
  strike = each(0.0, 37.0, 90.0)
  var one = Grid(Circle(10.0)), other = Grid(Circle(10.0))
  one.add([sphere.pole(strike, 90.0)])
  other.add([sphere.pole(strike + 180.0, 90.0)])
  expect one.counts == other.counts
}

test "the widest circle counts a pole once at every node" {
  var grid = Grid(Circle(90.0))
  grid.add([sphere.pole(0.0, each(0.0, 30.0, 90.0))])
  expect grid.counts.all(count => count == 1)
}

test "removing poles undoes adding them" (strike: Strike, dip: Dip, radius: sphere.Radius) {
  var grid = Grid(Circle(radius))
  grid.add([sphere.pole(45.0, 30.0)])
  before = grid.counts
  poles = [sphere.pole(strike, dip), sphere.pole(45.0, 30.0)]
  grid.add(poles)
  grid.remove(poles)
  expect grid.counts == before
}

type Hundredths = Int where 1 <= it <= 9000

test "a reading in decimals is counted at just the nodes within any radius" (
  strike: u16,
  dip: Hundredths,
  size: Hundredths,
) {
  reading = Reading { kind: :joint, strike: F64(strike % 36001) / 100.0, dip: F64(dip) / 100.0 }
  radius = F64(size) / 100.0
  var grid = Grid(Circle(radius))
  grid.add([sphere.pole(reading.strike, reading.dip)])
  expect grid.counts == model.recount([reading], :joint, radius)
}
