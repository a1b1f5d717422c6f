import io
import system { FileTime }
import ../station { Reading }

type Name = a | b | north_a | south_a
type Names = List<Name> where it.size <= 4

fn Name.path(self) -> Text { @name.replace("_", "/") + ".txt" }

fn stray(name: Str, stamp: Stamp? = none) -> Stray {
  Stray { name, past: Past { readings: List<Reading>(), stamp } }
}

fn arrival(name: Str) -> Arrival {
  Arrival { name, first_name: name, stamp: none, was_moved: true }
}

// Each pair's new name and old name.
fn pairs(from: [Str], to: List<Arrival>) -> List<(Text, Text)> {
  var strays = from.map(name => stray(name))
  pair_up(edit strays, to).map(((arrival, stray)) => (arrival.name, stray.name)).sorted()
}

test "files of one name are told apart by their folders" {
  expect pairs(
    ["p/a.txt", "p/n/a.txt", "p/s/a.txt"],
    [arrival("x/s/a.txt"), arrival("x/p/a.txt"), arrival("x/n/a.txt")],
  ) == [("x/n/a.txt", "p/n/a.txt"), ("x/p/a.txt", "p/a.txt"), ("x/s/a.txt", "p/s/a.txt")]
}

test "no stray is lost or given out twice, and no file gets two" (from: Names, to: Names) {
  var strays = from.map(name => stray(name.path()))
  arrivals = Set.of(to).map(name => arrival("x/{name.path()}"))
  found = pair_up(edit strays, arrivals)
  accounted_for = found.map(((_, stray)) => stray) + strays
  expect accounted_for.map(stray => stray.name).sorted() == from.map(name => name.path()).sorted()
  expect Set.of(found.map(((arrival, _)) => arrival.name)).size == found.size
}

type Inode = Int where 1 <= it <= 4

// A file's `version` changes whenever it's written to. Files of different `birth`s have only had
// the same inode by chance, and those of different `contents` the same size and time.
data File { name: Name, inode: Inode, version: Bool, birth: Bool, contents: Bool }
type Files = List<File> where it.size <= 4

fn File.stamp(self, has_births: Bool) -> Stamp {
  modified = FileTime.from_seconds(if @version { 1 } else { 0 })
  Stamp {
    stat: io.Stat { kind: :file, size: 9, modified, device: 1, inode: @inode },
    created: if not has_births { none } else if @birth { 1 } else { 0 },
    checksum: if @contents { 1 } else { 0 },
  }
}

fn shows_sign(arrival: Arrival, stray: Stray) -> Bool {
  (some(now), some(before)) = (arrival.stamp, stray.past.stamp) else panic("a file has no Stamp")
  is_same_inode = now.stat.inode == before.stat.inode and now.created == before.created
  now == before
    or arrival.first_name.split('/').last() == stray.name.split('/').last()
    or (is_same_inode and (arrival.was_moved or now.created is not none))
}

test "files are paired exactly where one is unchanged, or has the other's name or inode" (
  from: Files,
  to: Files,
  was_moved: Bool,
  has_births: Bool,
) {
  var strays = from.map(file => stray(file.name.path(), file.stamp(has_births)))
  arrivals = List.filled_by(to.size, at => {
    Arrival { ..arrival("{at}/{to[at].name.path()}"), stamp: to[at].stamp(has_births), was_moved }
  })

  found = pair_up(edit strays, arrivals)
  expect found.all(((arrival, stray)) => shows_sign(arrival, stray))
  unpaired = arrivals.filter(each => not found.any(((paired, _)) => paired == each))
  expect not unpaired.any(arrival => strays.any(stray => shows_sign(arrival, stray)))
}

test "a file that's known by its inode and its birth isn't mistaken for a namesake" {
  moved = File { name: :a, inode: 1, version: false, birth: false, contents: false }
  var strays: List<Stray> = [stray("a.txt", moved.stamp(true))]
  arrivals: List<Arrival> = [
    Arrival { ..arrival("x/a.txt"), stamp: File { ..moved, birth: true }.stamp(true) },
    Arrival { ..arrival("x/b.txt"), stamp: File { ..moved, version: true }.stamp(true) },
  ]
  expect pair_up(edit strays, arrivals).map(((found, _)) => found.name) == ["x/b.txt"]
}

test "an unchanged file is found behind another that had its Stat for a moment" {
  file = File { name: :a, inode: 1, version: false, birth: false, contents: false }
  var strays: List<Stray> = [stray("a.txt", file.stamp(false))]
  arrivals: List<Arrival> = [
    Arrival { ..arrival("b.txt"), stamp: File { ..file, contents: true }.stamp(false) },
    Arrival { ..arrival("c.txt"), stamp: file.stamp(false) },
  ]
  expect pair_up(edit strays, arrivals).map(((found, _)) => found.name) == ["c.txt"]
}
