import ./model { FieldReading }

type Name = a | b | c
type Step = put(Name, Readings) | remove(Name)
type Readings = List<FieldReading> where it.size <= 3
type Steps = List<Step> where it.size <= 8

test "after any edits, both grids equal a plain recount" (steps: Steps) {
  var tally = Tally(Circle(10.0)), files: [List<Reading>; 3] = [[], [], []]
  for step in steps {
    match step {
      :put(name, readings) => {
        files[Int(name)] = readings.map(each => each.reading())
        tally.put(name.name, files[Int(name)])
      }
      :remove(name) => {
        files[Int(name)] = []
        tally.remove(name.name)
      }
    }
  }

  current = files[0] + files[1] + files[2]
  expect tally.bedding.counts == model.recount(current, :bedding, 10.0)
  expect tally.joints.counts == model.recount(current, :joint, 10.0)
  expect tally.pole_count(:bedding) + tally.pole_count(:joint) == current.size
}

test "a station that comes and goes leaves another's equal readings alone" (reading: Reading) {
  var tally = Tally(Circle(10.0))
  tally.put("a", [reading])
  before = (tally.bedding.counts, tally.joints.counts)
  put_then_remove(edit tally, "b", [reading, reading])
  expect (tally.bedding.counts, tally.joints.counts) == before
}

test "a station's domain is the first folder in its path" {
  expect domain_of("a.txt") == "." and domain_of("x.txt/a.txt") == "x.txt"
  expect domain_of(each("north/a.txt", "north/day 2/a.txt")) == "north"
}

table Place | path: Str    | domain: Str {
  top       | "n.txt"      | "."
  north     | "n/a.txt"    | "n"
  below     | "n/ne/a.txt" | "n"
  northeast | "ne/a.txt"   | "ne"
}

// None removes the station.
type Visits = List<(Place, Readings?)> where it.size <= 8

test "after any edits, each domain's grids are a recount of it, and they add up to the project's" (
  visits: Visits,
) {
  var tally = Tally(Circle(10.0), each(none, 1, 4)), files = Map<Place, List<Reading>>()
  for (place, readings) in visits {
    files[place] = (readings else []).map(each => each.reading())
    if readings is none { tally.remove(place.path) } else { tally.put(place.path, files[place]) }
  }

  domains = [".", "n", "ne"]
  found = domains.map(domain => tally.nets_of(domain))
  for at, domain in domains {
    own = files.filter((place, _) => place.domain == domain).values().flat_map(each => each)
    expect found[at].bedding.counts == model.recount(own, :bedding, 10.0)
    expect found[at].joints.counts == model.recount(own, :joint, 10.0)
  }

  for at in 0..nodes.all.size {
    expect found.sum(nets => nets.bedding.counts[at]) == tally.bedding.counts[at]
    expect found.sum(nets => nets.joints.counts[at]) == tally.joints.counts[at]
  }
}

test "grids are kept from when a domain is large until it has no readings" (reading: Reading) {
  var tally = Tally(Circle(10.0), large_size: 3)
  for name in ["n/a.txt", "n/a.txt", "s/a.txt"] { tally.put(name, [reading, reading]) }
  expect tally.large_domains.is_empty()
  tally.put("n/b.txt", [reading])
  tally.remove("n/a.txt")
  expect tally.large_domains.keys() == ["n"]
  tally.remove("n/b.txt")
  expect tally.large_domains.is_empty() and tally.domain_sizes.keys() == ["s"]
}
