// Reads the project folder.
import crc
import io
import system
import tasks
import ./project { Finding }
import ./stamp { Stamp }
import ./station

pub fn is_hidden(path: [u8]) -> Bool { path.split('/').any(part => part.starts_with(".")) }

// Editors' swap files, backups and temporary files are hidden, or have another ending.
pub fn is_station_name(path: Str) -> Bool {
  path.lower_ascii().ends_with(".txt") and not is_hidden(path)
}

// Whether `test` holds for a path, or for a folder above it, up to the project folder "".
pub fn any_enclosing(path: Str, test: fn(Str) -> Bool) -> Bool {
  for at, byte in path.bytes {
    if byte == '/' and test(path[..at]) { return true }
  }

  test(path) or test("")
}

// `stamp` is none if there's nothing at the path, or it can't be reached.
pub data Found { finding: Finding, stamp: Stamp? }

pub fn Found.is_out_of_reach(self) -> Bool { @stamp is none and @finding is :problem(_) }

// Looks at each of these paths in the project, and at all that's below those that are folders. The
// path "" is the project folder, and a problem with that one is a failure. That can take long, so
// `meanwhile` is called before each path.
pub fn look_at(top: Path, take names: List<Text>, meanwhile: fn()) -> Map<Text, Found> {
  folder = io.Folder.open_to_read(top)
  var found = Map<Text, Found>()
  while names.pop() is some(name) {
    if not tasks.yield_now() { fail io.error(top, :canceled) }
    if found.has(name) { continue }
    meanwhile()
    var stat: io.Stat? = none
    found[name] = {
      stat = folder.stat(name)
      if stat is some(entry) {
        look(folder, name, entry, edit names)
      } else {
        Found { finding: :no_station, stamp: none }
      }
    } catch e {
      if name == "" or e.reason is :canceled { fail e }
      finding = finding_for(e.reason, is_folder: stat?.kind == :folder or not is_station_name(name))
      Found { finding, stamp: stat.map(entry => Stamp { stat: entry }) }
    }
  }

  found
}

// Each of these names that's still a file's, with its Stat, or with none if its folder can't be
// listed. Asking for each by name wouldn't do, since a disk that ignores case would answer for a
// file under its old spelling too.
pub fn stats_of_files(top: Path, names: [Text]) -> Map<Text, io.Stat?> {
  var stats = Map<Text, io.Stat?>(), closed_folders = Set<Text>()
  if names.is_empty() { return stats }
  entries = io.Folder.open_to_read(top).walk(
    "",
    path => not is_hidden(path),
    (path, e) => {
      if e.reason is :canceled { fail e }
      closed_folders.add(path)
    },
  )

  files = Map.of(entries, entry => (entry.name, entry.stat))
  for name in names {
    if files.get(name) is some(stat) {
      if stat.kind is :file { stats[name] = stat }
    } else if any_enclosing(name, path => closed_folders.has(path)) {
      stats[name] = none
    }
  }

  stats
}

// Whether this file is still at this name, unchanged. False if that can't be told.
pub fn is_in_place(top: Path, name: Str, stat: io.Stat) -> Bool {
  (io.Folder.open_to_read(top).stat(name) == stat) catch _ { false }
}

// Whether a look at the project goes into this folder. Comparing the two paths wouldn't do, since a
// disk may ignore case, or be mounted twice.
pub fn goes_into(top: Path, folder: Path) -> Bool {
  project = io.Folder.open_to_read(top)
  wanted = io.stat(folder) else fail io.error(folder, :missing)
  parts = io.real_path(folder).split('/').filter(part => part != "").map(part => "{part}")
  for start in 0..=parts.size {
    name = parts[start..].join("/")
    if is_hidden(name) { continue }
    stat = project.stat(name) catch io.Error { reason: :link | :denied, .. } { continue }
    if stat is some(found) and found.is_same_file(wanted) { return true }
  }

  false
}

// With :link, a link has taken the place of a folder above the path, and links aren't followed.
fn finding_for(reason: system.FsError, is_folder: Bool) -> Finding {
  if reason is :missing | :not_folder | :link { return :no_station }
  :problem(if is_folder { :unreadable_folder(reason) } else { :unreadable(reason) })
}

fn look(folder: io.Folder, name: Str, stat: io.Stat, edit to_visit: List<Text>) -> Found {
  if stat.kind is :folder {
    for entry in reverse folder.list(name) {
      path: Text = if name == "" { entry.name } else { "{name}/{entry.name}" }
      is_wanted = if entry.stat.kind is :folder {
        not is_hidden(path)
      } else {
        is_station_name(path)
      }

      if is_wanted { to_visit.push(path) }
    }
  }

  finding: Finding = match stat.kind {
    _ if stat.kind is :folder or not is_station_name(name) => :no_station
    :file => return read_station(folder.open(name), stat)
    :link => :not_file(:unreadable(:link))
    else => :not_file(:unreadable(:not_file))
  }

  Found { finding, stamp: Stamp { stat } }
}

fn read_station(file: io.File, stat: io.Stat) -> Found {
  created = stamp.creation_time(file.handle) catch reason { fail file.error(reason) }
  contents = file.read_all()
  (checksum, finding) = match station.parse(contents) {
    :readings(readings) => (stamp.checksum_of(readings), Finding.readings(readings))
    :bad_lines(lines) => (crc.crc32(0, contents), Finding.problem(:bad_lines(lines)))
  }

  Found { finding, stamp: Stamp { stat, created, checksum } }
}

test "only a visible .txt file is a station" {
  expect is_station_name(each("a.txt", "north/day 2/A.TXT"))
  expect not is_station_name(each("a.txt~", ".#a.txt", "north/.a.txt", ".git/a.txt", "a.jpg", ""))
}
