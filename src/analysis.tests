import ./model { FieldReading }
import ./sphere { Circle }

test "names are sorted by their bytes, and printed as in messages" {
  var project = Project(Circle(10.0), :by_domain)
  for name in ["é", system.decode_file_name([0x80]), "a\nb", "a", "Z", "a-b"] {
    _ = project.record("{name}/s.txt", :readings([]))
  }

  expect Analysis(project).lines().map(line => line.cut(':').0)
    == ["Z", "a", "a\u{fffd}b", "a-b", "\u{fffd}", "é"]
}

table Place | path: Str {
  top       | "a.txt"
  north     | "n/a.txt"
  below     | "n/day 2/a.txt"
  south     | "s/a.txt"
}

// Readings are repeated, so that they make sets, and so that a domain may be large.
table Copies | count: Size {
  one        | 1
  some_more  | 5
  hundreds   | 260
}

type Readings = List<(FieldReading, Copies)> where it.size <= 3

// None deletes the file.
type Edits = List<(Place, Readings?)> where it.size <= 6

fn project_after(edits: [(Place, Readings?)], radius: sphere.Radius) -> Project {
  var edited = Project(Circle(radius), :by_domain)
  for (place, readings) in edits {
    _ = edited.record(place.path, match readings {
      some(runs) =>
        :readings(runs.flat_map(((one, copies)) => List.filled(copies.count, one.reading())))
      none => :no_station
    })
  }

  edited
}

test "the results are the same at every radius" (edits: Edits, drawn: sphere.Radius) {
  set_time_limit(120s)

  // Few drawn edits make a set by themselves.
  joint = FieldReading { kind: :joint, strike: 120, dip: 60 }
  first: Edits = [(:south, [(joint, :some_more)])]
  usual = Analysis(project_after(first + edits, sphere.one_percent_radius)).lines()
  for radius in [drawn, 90.0] {
    expect Analysis(project_after(first + edits, radius)).lines() == usual
  }
}

test "whatever edits came before, everything is as in a fresh count of the same readings" (
  edits: Edits,
) {
  edited = project_after(edits, 10.0)
  var fresh = Project(Circle(10.0), :by_domain)
  for name in edited.tally.stations.keys().reversed() {
    _ = fresh.record(name, :readings(edited.tally.stations[name].reversed()))
  }

  analysis = Analysis(edited)
  expect analysis == Analysis(fresh)

  // Each domain is also as it would be if it were the whole project.
  for domain in analysis.domains {
    var alone = Project(Circle(10.0), :by_domain)
    for name, readings in edited.tally.stations {
      is_in_domain = name.starts_with("{domain.name}/") or (domain.name == "." and name == "a.txt")
      if is_in_domain { _ = alone.record(name, :readings(readings)) }
    }

    expect domain.nets == Nets { bedding: alone.tally.bedding, joints: alone.tally.joints }
    expect domain.summary == alone.summary() and domain.results == Analysis(alone).whole
  }
}
