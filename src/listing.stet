// What --readings adds: every counted reading, in the form of a station file.
import parallel
import printf
import system
import ./project { Project }
import ./station { Reading }

pub fn text(project: Project) -> Text {
  stations = project.tally.stations
  names = stations.keys().sorted_by(name => system.raw_name_bytes(name))
  parallel
    .map(names, name => lines(stations[name], comment(name, project.problems.has(name))))
    .join("")
}

// A file that has a problem gives no new readings, so any that it has are earlier ones.
fn comment(name: Str, has_problem: Bool) -> Text {
  path = printf.replace_control_chars(name)
  if has_problem { "# {path} (earlier)" } else { "# {path}" }
}

fn lines(readings: [Reading], source: Str) -> Text {
  var written = ""
  for reading in readings {
    written.add("{reading.kind.name} {degrees(reading.strike, 3)} {degrees(reading.dip, 2)}")
    written.add("  {source}\n")
  }

  written
}

// `width` is that of the whole degrees. A station file takes no sign, not even that of -0.
fn degrees(angle: F64, width: Int) -> Text {
  digits = angle.abs().without_exponent()
  (whole, _) = digits.cut('.')
  digits.pad_start(width + digits.size - whole.size, '0')
}
