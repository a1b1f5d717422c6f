// stereonet FILE
import cli
import io
import ./station

// Checks a station file.
data Options { file: cli.File }

Options is cli.Cli { file as "FILE" }

fn main() -> u8 {
  options = cli.read<Options>("stereonet") catch e { return cli.report(e) }
  contents = io.read(options.file.path()) catch e { return io.report(2, "stereonet: {e}") }
  :bad_lines(bad_lines) = station.parse(contents) else return 0
  for line in bad_lines {
    io.print_error("{options.file.text()}:{line.number}: {line.mistake.message}")
  }

  1
}
