// A slow, plain recount for other tests to compare with. It uses neither the vectors nor the grids.
import ./nodes
import ./station { Kind, Reading }

// Whole degrees, as geologists mostly write them, which often put a pole on a circle's edge.
pub data FieldReading { kind: Kind, strike: WholeStrike, dip: WholeDip }

pub type WholeStrike = Int where 0 <= it <= 360
pub type WholeDip = Int where 0 <= it <= 90

pub fn FieldReading.reading(self) -> Reading {
  Reading { kind: @kind, strike: F64(@strike), dip: F64(@dip) }
}

// The angle between a plane's pole and a node is what the node's angle to the plane leaves of 90°.
fn angle_to_pole(node: nodes.Node, plane: Reading) -> F64 {
  (plunge, dip) = (node.plunge.to_radians(), plane.dip.to_radians())
  from_strike = (node.trend - plane.strike).to_radians()
  off_plane = plunge.sin() * dip.cos() - plunge.cos() * dip.sin() * from_strike.sin()
  90.0 - min(off_plane.abs(), 1.0).asin().to_degrees()
}

pub fn recount(readings: [Reading], kind: Kind, radius: F64) -> List<Int> {
  nodes.all.map(node => {
    readings.count(plane => plane.kind == kind and angle_to_pole(node, plane) <= radius + 1e-9)
  })
}

pub fn file_text(readings: [FieldReading]) -> Text {
  readings.map(each => "{each.kind.name} {each.strike.zero_pad(3)} {each.dip}\n").join("")
}

// What grids.csv should hold for these readings.
pub fn csv(readings: [FieldReading], radius: F64) -> Text {
  planes = readings.map(each => each.reading())
  (bedding, joints) = (recount(planes, :bedding, radius), recount(planes, :joint, radius))
  var text = "trend,plunge,bedding,joints\n"
  for at, node in nodes.all {
    text.add("{node.trend},{node.plunge},{bedding[at]},{joints[at]}\n")
  }

  text
}
