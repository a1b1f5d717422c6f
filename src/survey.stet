// Reads the project folder.
import io
import ./project { Finding }
import ./station

pub fn is_hidden(path: [u8]) -> Bool { path.split('/').any(part => part.starts_with(".")) }

// Editors' swap files, backups and temporary files are hidden, or have another ending.
pub fn is_station_name(path: Str) -> Bool {
  path.lower_ascii().ends_with(".txt") and not is_hidden(path)
}

// Whether `test` holds for a path, or for a folder above it, up to the project folder "".
pub fn any_enclosing(path: Str, test: fn(Str) -> Bool) -> Bool {
  for at, byte in path.bytes {
    if byte == '/' and test(path[..at]) { return true }
  }

  test(path) or test("")
}

// Looks at each of these paths in the project, and at all that's below those that are folders. The
// path "" is the project folder, and a problem with that one is a failure.
pub fn look_at(top: Path, take names: List<Text>) -> Map<Text, Finding> {
  folder = io.Folder.open_to_read(top)
  var findings = Map<Text, Finding>()
  while names.pop() is some(name) {
    if findings.has(name) { continue }
    findings[name] = look(folder, name, edit names) catch e {
      if name == "" or e.reason is :canceled { fail e }

      // With :link, a link has taken the place of a folder above it, and links aren't followed.
      if e.reason is :missing | :not_folder | :link {
        :no_station
      } else {
        :problem(:unreadable(e.reason))
      }
    }
  }

  findings
}

fn look(folder: io.Folder, name: Str, edit to_visit: List<Text>) -> Finding {
  stat = folder.stat(name) else return :no_station
  if stat.kind is :folder {
    for entry in reverse folder.list(name) {
      path: Text = if name == "" { entry.name } else { "{name}/{entry.name}" }
      is_wanted = if entry.stat.kind is :folder {
        not is_hidden(path)
      } else {
        is_station_name(path)
      }

      if is_wanted { to_visit.push(path) }
    }

    return :no_station
  }

  if not is_station_name(name) { return :no_station }
  if stat.kind is :link { return :problem(:unreadable(:link)) }
  match station.parse(folder.read(name)) {
    :readings(readings) => :readings(readings)
    :bad_lines(lines) => :problem(:bad_lines(lines))
  }
}

test "only a visible .txt file is a station" {
  expect is_station_name(each("a.txt", "north/day 2/A.TXT"))
  expect not is_station_name(each("a.txt~", ".#a.txt", "north/.a.txt", ".git/a.txt", "a.jpg", ""))
}
