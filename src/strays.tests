import ./station { Reading }

type Name = a | b | north_a | south_a
type Names = List<Name> where it.size <= 4

fn Name.path(self) -> Text { @name.replace("_", "/") + ".txt" }

fn stray(name: Str) -> Stray { Stray { name, stat: none, readings: List<Reading>() } }

fn arrival(name: Str) -> Arrival {
  Arrival { name, first_name: name, stat: none, is_broken: true, was_moved: true }
}

// Each pair's new name and old name.
fn pairs(from: [Str], to: List<Arrival>) -> List<(Text, Text)> {
  var strays = from.map(name => stray(name))
  pair_up(edit strays, to).map(((arrival, stray)) => (arrival.name, stray.name)).sorted()
}

test "files of one name are told apart by their folders" {
  expect pairs(
    ["p/a.txt", "p/n/a.txt", "p/s/a.txt"],
    [arrival("x/s/a.txt"), arrival("x/p/a.txt"), arrival("x/n/a.txt")],
  ) == [("x/n/a.txt", "p/n/a.txt"), ("x/p/a.txt", "p/a.txt"), ("x/s/a.txt", "p/s/a.txt")]
}

test "a guess is only made for a broken file that was moved, and if no stray is left over" {
  moved = arrival("x/c.txt")
  expect pairs(["a.txt"], [moved]) == [("x/c.txt", "a.txt")]
  expect pairs(["a.txt", "b.txt"], [moved]).is_empty()
  expect pairs(["a.txt"], [Arrival { ..moved, is_broken: false }]).is_empty()
  expect pairs(["a.txt"], [Arrival { ..moved, was_moved: false }]).is_empty()
}

test "no stray is lost or given out twice, and no file gets two" (from: Names, to: Names) {
  var strays = from.map(name => stray(name.path()))
  arrivals = Set.of(to).map(name => arrival("x/{name.path()}"))
  found = pair_up(edit strays, arrivals)
  accounted_for = found.map(((_, stray)) => stray) + strays
  expect accounted_for.map(stray => stray.name).sorted() == from.map(name => name.path()).sorted()
  expect Set.of(found.map(((arrival, _)) => arrival.name)).size == found.size
  if from.size <= arrivals.size { expect strays.is_empty() }
}
