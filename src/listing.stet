// What --readings adds: every counted reading, in the form of a station file.
import parallel
import printf
import system
import ./project { Project }
import ./station { Reading }

pub fn text(project: Project) -> Text {
  stations = project.tally.stations
  names = in_byte_order(stations)
  parallel
    .map(names, name => lines(stations[name], comment(name, project.problems.has(name))))
    .join("")
}

fn in_byte_order(stations: Map<Text, List<Reading>>) -> List<Text> {
  // No station is left out or listed twice.
  claim every name: Text {
    result.count(each => each == name) == if stations.has(name) { 1 } else { 0 }
  }

  stations.keys().sorted_by(name => system.raw_name_bytes(name))
}

// A file that has a problem gives no new readings, so any that it has are earlier ones.
fn comment(name: Str, has_problem: Bool) -> Text {
  // Whatever a file is called, its name stays in the comment, and can't be read as a reading.
  claim result.starts_with("#") and every byte in result.bytes { byte != '\n' and byte != '\r' }

  path = printf.replace_control_chars(name)
  if has_problem { "# {path} (earlier)" } else { "# {path}" }
}

fn lines(readings: [Reading], source: Str) -> Text {
  var written = ""
  for reading in readings {
    written.add("{reading.kind.name} {degrees(reading.strike, 3)} {degrees(reading.dip, 2)}")
    written.add("  {source}\n")
  }

  written
}

// `width` is that of the whole degrees. A station file takes no sign, not even that of -0.
fn degrees(angle: F64, width: Int) -> Text {
  digits = angle.abs().without_exponent()
  (whole, _) = digits.cut('.')
  digits.pad_start(width + digits.size - whole.size, '0')
}
