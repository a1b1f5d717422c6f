// The stations' readings, and the grids that always equal a full recount of them.
import parallel
import ./grid { Grid }
import ./nodes
import ./sphere { Circle, Direction }
import ./station { Kind, Reading }

// A station's name is its file's path in the project.
pub type Tally {
  pub readonly stations: Map<Text, List<Reading>>,
  pub readonly bedding: Grid,
  pub readonly joints: Grid,
  // Grids are only kept for a domain that has had this many readings, if that's given. Any other's
  // are counted when they're asked for, since a project may have a folder for each station.
  large_size: Int?,
  large_domains: Map<Text, Nets> = Map(),
  domain_sizes: Map<Text, Int> = Map(),
}
  claim identical(@bedding.circle, @joints.circle)
  claim every at, count in @bedding.counts {
    count == @stations.values().sum(readings => recount(readings, :bedding, @bedding.circle, at))
  }
  claim every at, count in @joints.counts {
    count == @stations.values().sum(readings => recount(readings, :joint, @joints.circle, at))
  }
  claim every domain, nets in @large_domains { nets.is_recount(@stations, domain, @bedding.circle) }

// One domain's grids.
pub data Nets { bedding: Grid, joints: Grid }

// The folder directly in the project that a station is below, or "." if there's none.
pub fn domain_of(name: Str) -> Str {
  (first, rest) = name.cut('/')
  if rest is none { "." } else { first }
}

// How many readings of one kind have their poles in the circle around the node at this index.
spec fn recount(readings: [Reading], kind: Kind, circle: Circle, at: Int) -> Int {
  node = nodes.all.get(at) else return 0
  readings.count(reading => {
    reading.kind == kind and circle.covers(node.direction, sphere.pole(reading.strike, reading.dip))
  })
}

// The same for all the stations in one domain.
pub spec fn recount_in(
  stations: Map<Text, List<Reading>>,
  domain: Str,
  kind: Kind,
  circle: Circle,
  at: Int,
) -> Int {
  claim result >= 0

  stations.entry_list().sum(station => share_of(station, domain, kind, circle, at))
}

spec fn share_of(
  station: MapEntry<Text, List<Reading>>,
  domain: Str,
  kind: Kind,
  circle: Circle,
  at: Int,
) -> Int {
  claim result >= 0

  if domain_of(station.key) == domain { recount(station.value, kind, circle, at) } else { 0 }
}

pub spec fn Nets.is_recount(
  self,
  stations: Map<Text, List<Reading>>,
  domain: Str,
  circle: Circle,
) -> Bool {
  identical(@bedding.circle, circle)
    and identical(@joints.circle, circle)
    and every at in 0..nodes.all.size {
      @bedding.counts[at] == recount_in(stations, domain, :bedding, circle, at)
        and @joints.counts[at] == recount_in(stations, domain, :joint, circle, at)
    }
}

// Whether the project's counts in `larger` are these, and those of the readings too.
spec fn Tally.grows_to(self, larger: Tally, readings: [Reading]) -> Bool {
  every at in 0..nodes.all.size {
    larger.bedding.counts[at] == @bedding.counts[at] + recount(readings, :bedding, @circle(), at)
      and larger.joints.counts[at] == @joints.counts[at] + recount(readings, :joint, @circle(), at)
  }
}

// The circle that both grids count with.
pub spec fn Tally.circle(self) -> Circle { @bedding.circle }

pub fn Tally.new(circle: Circle, large_size: Int? = none) -> Tally {
  claim result.stations.is_empty()
  claim identical(result.circle(), circle)

  Tally { stations: Map(), bedding: Grid(circle), joints: Grid(circle), large_size }
}

// Gives a station these readings, in place of any that it had.
pub fn Tally.put(edit self, name: Str, take readings: List<Reading>) {
  claim identical(@circle(), (old self).circle())
  claim @stations.get(name) is some(kept) and identical(kept, old readings)
  claim every other: Text {
    other == name or identical(@stations.get(other), (old @stations).get(other))
  }

  claim (old @stations).has(name) or (old self).grows_to(self, old readings)

  @remove(name)
  (beds, joints) = (poles_of(readings, :bedding), poles_of(readings, :joint))
  @stations[name] = readings
  domain = domain_of(name)
  if edit @large_domains.get(domain) is some(nets) {
    grid.add_to_both(edit @bedding, edit nets.bedding, beds)
    grid.add_to_both(edit @joints, edit nets.joints, joints)
  } else {
    @bedding.add(beds)
    @joints.add(joints)
  }

  @resize(domain, beds.size + joints.size)
}

// Removes a station, if there's one of this name.
pub fn Tally.remove(edit self, name: Str) {
  claim identical(@circle(), (old self).circle())
  claim (old @stations).has(name) or identical(self, old self)
  claim not @stations.has(name)
  claim every other: Text {
    other == name or identical(@stations.get(other), (old @stations).get(other))
  }

  claim if (old @stations).get(name) is some(removed) { @grows_to(old self, removed) }

  readings = @stations.swap_remove(name) else return
  (beds, joints) = (poles_of(readings, :bedding), poles_of(readings, :joint))
  domain = domain_of(name)
  prove every other: Text {
    every kind: Kind {
      every at in 0..nodes.all.size {
        recount_in(@stations, other, kind, @bedding.circle, at)
          == recount_in(old @stations, other, kind, @bedding.circle, at)
            - if other == domain { recount(readings, kind, @bedding.circle, at) } else { 0 }
      }
    }
  }

  if edit @large_domains.get(domain) is some(nets) {
    grid.remove_from_both(edit @bedding, edit nets.bedding, beds)
    grid.remove_from_both(edit @joints, edit nets.joints, joints)
  } else {
    @bedding.remove(beds)
    @joints.remove(joints)
  }

  @resize(domain, -readings.size)
}

// Notes that a domain has gained or lost readings, and starts or stops keeping its grids.
fn Tally.resize(edit self, domain: Str, change: Int) {
  claim identical(@stations, old @stations)
  claim identical(@bedding, old @bedding) and identical(@joints, old @joints)

  large = @large_size else return
  size = (@domain_sizes.get(domain) else 0) + change
  if size == 0 {
    _ = @domain_sizes.swap_remove(domain)
    _ = @large_domains.swap_remove(domain)
    return
  }

  @domain_sizes[domain] = size
  if size >= large and not @large_domains.has(domain) { @large_domains[domain] = @nets_of(domain) }
}

pub fn Tally.nets_of(self, domain: Str) -> Nets {
  claim result.is_recount(@stations, domain, @circle())

  if @large_domains.get(domain) is some(nets) { return nets }
  var nets = Nets { bedding: Grid(@bedding.circle), joints: Grid(@joints.circle) }
  nets.bedding.add(@poles_in(domain, :bedding))
  nets.joints.add(@poles_in(domain, :joint))
  nets
}

// Their order depends on the edits that have been made.
pub fn Tally.poles(self, kind: Kind) -> List<Direction> {
  claim every at in 0..nodes.all.size {
    grid.share(@circle(), result, at)
      == @stations.values().sum(readings => recount(readings, kind, @circle(), at))
  }

  parts = parallel.filled_by(@stations.size, at => poles_of(@stations.value_at(at), kind))
  var poles = List<Direction>()
  poles.reserve(parts.sum(part => part.size))
  for done, part in parts {
    invariant every at in 0..nodes.all.size {
      grid.share(@circle(), poles, at)
        == @stations.values()[..done].sum(readings => recount(readings, kind, @circle(), at))
    }

    poles.extend(part)
  }

  poles
}

pub fn Tally.poles_in(self, domain: Str, kind: Kind) -> List<Direction> {
  claim every at in 0..nodes.all.size {
    grid.share(@circle(), result, at) == recount_in(@stations, domain, kind, @circle(), at)
  }

  var poles = List<Direction>()
  for done in 0..@stations.size {
    invariant every at in 0..nodes.all.size {
      grid.share(@circle(), poles, at) == @stations.entry_list()[..done]
        .sum(station => share_of(station, domain, kind, @circle(), at))
    }

    if domain_of(@stations.key_at(done)) == domain {
      poles.append(poles_of(@stations.value_at(done), kind))
    }
  }

  poles
}

pub fn Tally.pole_count(self, kind: Kind) -> Int {
  var total = 0
  for _, readings in @stations { total += readings.count(reading => reading.kind == kind) }
  total
}

fn poles_of(readings: [Reading], kind: Kind) -> List<Direction> {
  claim every circle: Circle {
    every at in 0..nodes.all.size {
      grid.share(circle, result, at) == recount(readings, kind, circle, at)
    }
  }

  of_kind = readings.filter(reading => reading.kind == kind)
  of_kind.map(reading => sphere.pole(reading.strike, reading.dip))
}

// Every station is in just one of these domains, so their counts add up to the project's.
pub proof fn domains_add_up(tally: Tally, domains: [Text], at: Int) {
  require 0 <= at < nodes.all.size
  require every name, _ in tally.stations { domains.count(each => each == domain_of(name)) == 1 }

  claim tally.bedding.counts[at]
    == domains.sum(domain => recount_in(tally.stations, domain, :bedding, tally.circle(), at))
  claim tally.joints.counts[at]
    == domains.sum(domain => recount_in(tally.stations, domain, :joint, tally.circle(), at))

  stations_add_up(tally.stations.entry_list(), domains, :bedding, tally.circle(), at)
  stations_add_up(tally.stations.entry_list(), domains, :joint, tally.circle(), at)
}

proof fn stations_add_up(
  stations: [MapEntry<Text, List<Reading>>],
  domains: [Text],
  kind: Kind,
  circle: Circle,
  at: Int,
) {
  require every station in stations { domains.count(each => each == domain_of(station.key)) == 1 }

  claim stations.sum(station => recount(station.value, kind, circle, at))
    == domains.sum(domain => stations.sum(station => share_of(station, domain, kind, circle, at)))

  prove every station in stations {
    recount(station.value, kind, circle, at)
      == domains.sum(domain => share_of(station, domain, kind, circle, at))
  } by {
    counted_once(station, domains, kind, circle, at)
  }

  sum_by_rows_or_columns(
    stations,
    domains,
    (station, domain) => share_of(station, domain, kind, circle, at),
    station => recount(station.value, kind, circle, at),
    domain => stations.sum(station => share_of(station, domain, kind, circle, at)),
  )
}

proof fn counted_once(
  station: MapEntry<Text, List<Reading>>,
  domains: [Text],
  kind: Kind,
  circle: Circle,
  at: Int,
) {
  claim domains.sum(domain => share_of(station, domain, kind, circle, at))
    == domains.count(each => each == domain_of(station.key))
      * recount(station.value, kind, circle, at)
}

// Only here for its claim: a station that comes and goes leaves every count as it was.
pub fn put_then_remove(edit tally: Tally, name: Str, readings: [Reading]) {
  require not tally.stations.has(name)

  claim tally.bedding.counts == old tally.bedding.counts
  claim tally.joints.counts == old tally.joints.counts

  tally.put(name, readings)
  tally.remove(name)
}
