// A slow, plain recount for other tests to compare with. It uses neither the vectors nor the grids.
import ./nodes
import ./station { Kind, Reading }

// Whole degrees, as geologists mostly write them, which often put a pole on a circle's edge.
pub data FieldReading { kind: Kind, strike: WholeStrike, dip: WholeDip }

pub type WholeStrike = Int where 0 <= it <= 360
pub type WholeDip = Int where 0 <= it <= 90

pub fn FieldReading.reading(self) -> Reading {
  Reading { kind: @kind, strike: F64(@strike), dip: F64(@dip) }
}

// The angle between a plane's pole and a node is what the node's angle to the plane leaves of 90°.
fn angle_to_pole(node: nodes.Node, plane: Reading) -> F64 {
  (plunge, dip) = (node.plunge.to_radians(), plane.dip.to_radians())
  from_strike = (node.trend - plane.strike).to_radians()
  off_plane = plunge.sin() * dip.cos() - plunge.cos() * dip.sin() * from_strike.sin()
  90.0 - min(off_plane.abs(), 1.0).asin().to_degrees()
}

pub fn recount(readings: [Reading], kind: Kind, radius: F64) -> List<Int> {
  nodes.all.map(node => {
    readings.count(plane => plane.kind == kind and angle_to_pole(node, plane) <= radius + 1e-9)
  })
}

pub fn file_text(readings: [FieldReading]) -> Text {
  readings.map(each => "{each.kind.name} {each.strike.zero_pad(3)} {each.dip}\n").join("")
}

pub fn list_line(reading: FieldReading, path: Str, is_earlier: Bool) -> Text {
  numbers = "{reading.strike.zero_pad(3)} {reading.dip.zero_pad(2)}"
  "{reading.kind.name} {numbers}  # {path}{if is_earlier { " (earlier)" } else { "" }}\n"
}

// What grids.csv should hold for these readings.
pub fn csv(readings: [FieldReading], radius: F64) -> Text {
  planes = readings.map(each => each.reading())
  (bedding, joints) = (recount(planes, :bedding, radius), recount(planes, :joint, radius))
  var text = "trend,plunge,bedding,joints\n"
  for at, node in nodes.all {
    text.add("{node.trend},{node.plunge},{bedding[at]},{joints[at]}\n")
  }

  text
}

// The same with --domains, for domains whose names need no quotes.
pub fn domains_csv(domains: [(Str, [FieldReading])], radius: F64) -> Text {
  var rows = csv(domains.flat_map(((_, readings)) => readings), radius).lines().map(row => "{row}")
  for (name, readings) in domains {
    for at, row in csv(readings, radius).lines() {
      cells = row.split(',').list()
      prefix = if at == 0 { "{name} " } else { "" }
      rows[at].add(",{prefix}{cells[2]},{prefix}{cells[3]}")
    }
  }

  rows.join("\n") + "\n"
}

// The lines for these readings' joint sets, by the rule in NOTES.md.
pub fn joint_sets(readings: [Reading], radius: F64) -> List<Text> {
  joints = readings.filter(plane => plane.kind == :joint)
  counts = recount(joints, :joint, radius)
  var peaks = List<Reading>(), sets = List<List<Reading>>()
  loop {
    var best: Int? = none
    for at, node in nodes.all {
      if best is some(other) and counts[other] >= counts[at] { continue }
      if peaks.all(peak => angle_to_pole(node, peak) > 40.0 + 1e-9) { best = at }
    }

    node = nodes.all[best else break]
    set = joints.filter(plane => angle_to_pole(node, plane) <= 20.0 + 1e-9)
    if set.size < 5 or F64(set.size) < F64(joints.size) / 10.0 { break }
    strike = (node.trend + 90.0) % 360.0
    peaks.push(Reading { kind: :joint, strike, dip: 90.0 - node.plunge })
    sets.insert(sets.count(earlier => earlier.size >= set.size), set)
  }

  sets.map(set => "joint set {mean_plane(set)}, {set.size} poles")
}

// By power iteration, which only suits a tight cluster. `up` is the mean's upward normal.
fn mean_plane(planes: [Reading]) -> Text {
  normals = planes.map(plane => {
    (strike, dip) = (plane.strike.to_radians(), plane.dip.to_radians())
    [-strike.sin() * dip.sin(), strike.cos() * dip.sin(), dip.cos()]
  })

  var up = copy normals[0]
  for _ in 0..30 {
    var next = [0.0; 3]
    for normal in normals {
      weight = normal[0] * up[0] + normal[1] * up[1] + normal[2] * up[2]
      for at in 0..3 { next[at] += normal[at] * weight }
    }

    for at in 0..3 {
      up[at] = next[at] / F64(planes.size) * if next[2] < 0.0 { -1.0 } else { 1.0 }
    }
  }

  dip = whole(up[0].hypot(up[1]).atan2(up[2]).to_degrees())
  var strike = whole((-up[0]).atan2(up[1]).to_degrees() + 360.0) % 360
  if dip == 0 { strike = 0 }
  if dip == 90 and strike >= 180 { strike -= 180 }
  "{strike.zero_pad(3)}/{dip.zero_pad(2)}"
}

fn whole(degrees: F64) -> Int { (degrees + 1e-9).round().to_int() else panic("not an angle") }
