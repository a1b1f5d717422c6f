import ./project { Problem }
import ./sphere { Circle }
import ./station { BadLine }

const typo: Problem = :bad_lines([BadLine { number: 1, mistake: :bad_dip }])

fn project_of(files: [(Str, Str)]) -> Project {
  var counted = Project(Circle(10.0))
  for (name, contents) in files {
    :readings(readings) = station.parse(contents) else panic("{name} has a typo")
    _ = counted.record(name, :readings(readings))
  }

  counted
}

test "numbers are padded, and have the fewest decimals and no exponent" {
  (given, listed) = each(
    ("bedding 45 30", "bedding 045 30"),
    ("JOINT 120.50/5", "joint 120.5 05"),
    ("joint 0 0", "joint 000 00"),
    ("joint 360.0 90.", "joint 360 90"),
    ("joint 00100 010", "joint 100 10"),
    ("joint 0.0000001 .5", "joint 000.0000001 00.5"),
    ("joint 10.49999 9.999999999999998", "joint 010.49999 09.999999999999998"),
    ("joint 99.99999999999999999 0.10000000000000001", "joint 100 00.1"),
  )
  expect text(project_of([("a.txt", given)])) == "{listed}  # a.txt\n"
}

test "the smallest number is written out in full" {
  tiny = ".{"0".repeat(323)}5"
  expect text(project_of([("a.txt", "joint {tiny} {tiny}")]))
    == "joint 000{tiny} 00{tiny}  # a.txt\n"
}

test "stations go in byte order of path, and readings in the order of their file" {
  // As text, the byte 0x80 is held as a character that comes after é.
  not_utf8 = system.decode_file_name(concat([[0x80], ".txt"]))
  names = ["B.txt", "a b/c.txt", "a.txt", "a/b.txt", "a10.txt", "a2.txt", not_utf8[..], "é.txt"]
  files = names.reversed().map(name => (name, "joint 200 70\nbedding 010 20\njoint 100 70"))
  paths = names.map(name => if name == not_utf8 { "\u{fffd}.txt" } else { name })
  expect text(project_of(files))
    == paths
      .map(path => "joint 200 70  # {path}\nbedding 010 20  # {path}\njoint 100 70  # {path}\n")
      .join("")
}

test "only readings that are kept for a file with a problem are marked as earlier" {
  var counted = project_of([("a.txt", "joint 1 2"), ("n/b.txt", "joint 3 4")])
  _ = counted.record("a.txt", :problem(each(typo, :unreadable(:denied))))
  expect text(counted) == "joint 001 02  # a.txt (earlier)\njoint 003 04  # n/b.txt\n"
}

test "a station with no readings has no line" {
  var counted = project_of([("a.txt", "# nothing yet"), ("b.txt", "")])
  _ = counted.record("b.txt", :problem(typo))
  _ = counted.record("c.txt", :problem(typo))
  expect text(counted) == ""
}

test "a line break in a name can't add a reading" {
  name = "a{each("\n", "\r")}joint 1 2 #.txt"
  expect text(project_of([(name, "joint 3 4")])) == "joint 003 04  # a\u{fffd}joint 1 2 #.txt\n"
}

data File { name: List<u8>, readings: List<Reading>, is_broken: Bool }
type Files = List<File> where it.size <= 4

test "whatever the names and numbers, the list counts alone as the project does" (files: Files) {
  var counted = Project(Circle(10.0)), held = Map<List<u8>, List<Reading>>()
  for file in files {
    name = system.decode_file_name(file.name)
    _ = counted.record(name, :readings(file.readings))
    if file.is_broken { _ = counted.record(name, :problem(typo)) }
    held[file.name] = file.readings
  }

  list = text(counted)
  expect station.parse(list) == :readings(held.keys().sorted().flat_map(name => held[name]))
  alone = project_of([("readings.txt", list)]).tally
  expect alone.bedding.counts == counted.tally.bedding.counts
  expect alone.joints.counts == counted.tally.joints.counts
}
