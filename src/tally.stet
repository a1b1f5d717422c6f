// The stations' readings, and the two grids that always equal a full recount of them.
import ./grid { Grid }
import ./nodes
import ./sphere { Circle, Direction }
import ./station { Kind, Reading }

// A station's name is its file's path in the project.
pub type Tally {
  pub readonly stations: Map<Text, List<Reading>>,
  pub readonly bedding: Grid,
  pub readonly joints: Grid,
}
  claim identical(@bedding.circle, @joints.circle)
  claim every at, count in @bedding.counts {
    count == @stations.values().sum(readings => recount(readings, :bedding, @bedding.circle, at))
  }
  claim every at, count in @joints.counts {
    count == @stations.values().sum(readings => recount(readings, :joint, @joints.circle, at))
  }

// How many readings of one kind have their poles in the circle around the node at this index.
spec fn recount(readings: [Reading], kind: Kind, circle: Circle, at: Int) -> Int {
  node = nodes.all.get(at) else return 0
  readings.count(reading => {
    reading.kind == kind and circle.covers(node.direction, sphere.pole(reading.strike, reading.dip))
  })
}

// The circle that both grids count with.
pub spec fn Tally.circle(self) -> Circle { @bedding.circle }

pub fn Tally.new(circle: Circle) -> Tally {
  claim result.stations.is_empty()
  claim identical(result.circle(), circle)

  Tally { stations: Map(), bedding: Grid(circle), joints: Grid(circle) }
}

// Gives a station these readings, in place of any that it had.
pub fn Tally.put(edit self, name: Str, take readings: List<Reading>) {
  claim identical(@circle(), (old self).circle())
  claim @stations.get(name) is some(kept) and identical(kept, old readings)
  claim every other: Text {
    other == name or identical(@stations.get(other), (old @stations).get(other))
  }

  @remove(name)
  @bedding.add(poles_of(readings, :bedding))
  @joints.add(poles_of(readings, :joint))
  @stations[name] = readings
}

// Removes a station, if there's one of this name.
pub fn Tally.remove(edit self, name: Str) {
  claim identical(@circle(), (old self).circle())
  claim (old @stations).has(name) or identical(self, old self)
  claim not @stations.has(name)
  claim every other: Text {
    other == name or identical(@stations.get(other), (old @stations).get(other))
  }

  readings = @stations.swap_remove(name) else return
  @bedding.remove(poles_of(readings, :bedding))
  @joints.remove(poles_of(readings, :joint))
}

pub fn Tally.pole_count(self, kind: Kind) -> Int {
  var total = 0
  for _, readings in @stations { total += readings.count(reading => reading.kind == kind) }
  total
}

fn poles_of(readings: [Reading], kind: Kind) -> List<Direction> {
  claim every circle: Circle {
    every at in 0..nodes.all.size {
      grid.share(circle, result, at) == recount(readings, kind, circle, at)
    }
  }

  of_kind = readings.filter(reading => reading.kind == kind)
  of_kind.map(reading => sphere.pole(reading.strike, reading.dip))
}

// Only here for its claim: a station that comes and goes leaves every count as it was.
pub fn put_then_remove(edit tally: Tally, name: Str, readings: [Reading]) {
  require not tally.stations.has(name)

  claim tally.bedding.counts == old tally.bedding.counts
  claim tally.joints.counts == old tally.joints.counts

  tally.put(name, readings)
  tally.remove(name)
}
