import system { FileTime }
import ./station { Reading }

type Name = a | b | north_a | south_a
type Names = List<Name> where it.size <= 4

fn Name.path(self) -> Text { @name.replace("_", "/") + ".txt" }

fn stray(name: Str) -> Stray {
  Stray { name, stat: none, readings: List<Reading>(), origin: none }
}

fn arrival(name: Str) -> Arrival {
  Arrival { name, first_name: name, stat: none, was_moved: true }
}

// Each pair's new name and old name.
fn pairs(from: [Str], to: List<Arrival>) -> List<(Text, Text)> {
  var strays = from.map(name => stray(name))
  pair_up(edit strays, to).map(((arrival, stray)) => (arrival.name, stray.name)).sorted()
}

test "files of one name are told apart by their folders" {
  expect pairs(
    ["p/a.txt", "p/n/a.txt", "p/s/a.txt"],
    [arrival("x/s/a.txt"), arrival("x/p/a.txt"), arrival("x/n/a.txt")],
  ) == [("x/n/a.txt", "p/n/a.txt"), ("x/p/a.txt", "p/a.txt"), ("x/s/a.txt", "p/s/a.txt")]
}

test "no stray is lost or given out twice, and no file gets two" (from: Names, to: Names) {
  var strays = from.map(name => stray(name.path()))
  arrivals = Set.of(to).map(name => arrival("x/{name.path()}"))
  found = pair_up(edit strays, arrivals)
  accounted_for = found.map(((_, stray)) => stray) + strays
  expect accounted_for.map(stray => stray.name).sorted() == from.map(name => name.path()).sorted()
  expect Set.of(found.map(((arrival, _)) => arrival.name)).size == found.size
}

type Inode = Int where 1 <= it <= 4

// A file's `version` changes whenever it's written to.
data File { name: Name, inode: Inode, version: Bool }
type Files = List<File> where it.size <= 4

fn File.stat(self) -> io.Stat {
  modified = FileTime.from_seconds(if @version { 1 } else { 0 })
  io.Stat { kind: :file, size: 9, modified, device: 1, inode: @inode }
}

fn shows_sign(arrival: Arrival, stray: Stray) -> Bool {
  (some(now), some(before)) = (arrival.stat, stray.stat) else panic("a file has no Stat")
  now == before
    or arrival.first_name.split('/').last() == stray.name.split('/').last()
    or (arrival.was_moved and now.inode == before.inode)
}

test "files are paired exactly where one is unchanged, or has the other's name or inode" (
  from: Files,
  to: Files,
  was_moved: Bool,
) {
  var strays = from.map(file => Stray { ..stray(file.name.path()), stat: file.stat() })
  arrivals = List.filled_by(to.size, at => {
    Arrival { ..arrival("{at}/{to[at].name.path()}"), stat: to[at].stat(), was_moved }
  })

  found = pair_up(edit strays, arrivals)
  expect found.all(((arrival, stray)) => shows_sign(arrival, stray))
  unpaired = arrivals.filter(each => not found.any(((paired, _)) => paired == each))
  expect not unpaired.any(arrival => strays.any(stray => shows_sign(arrival, stray)))
}
