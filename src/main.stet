// stereonet PROJECT --out FOLDER [--radius DEGREES] [--once]
import cli
import io
import sockets
import ./output { Output }
import ./project { Project }
import ./sphere { Circle, Radius }
import ./survey
import ./watcher

// The limits allow any change in the output folder, but that may hold the station files too.
claim never uses files except [files.read, Output.open, Output.save, Output.mark_stopped]

// Keeps density grids of the poles in a mapping project's station files.
data Options {
  project: cli.File,  // the folder of station files
  out: cli.File,      // the folder to write to
  radius: Radius?,    // of the counting circle, which otherwise covers 1% of the net
  once: Bool,         // count the files and exit, without watching them
}

Options is cli.Cli {
  project as "PROJECT", out as "--out FOLDER", radius as "--radius DEGREES"
}

fn count_once(top: Path, edit out: Output, circle: Circle) -> u8 {
  var project = Project(circle)
  for name, found in survey.look_at(top, [""]) { _ = project.record(name, found.finding) }
  for name, problem in project.problems { output.report_problem(name, problem) }
  out.save(project, :not_watching)
  Console.print(project.summary())
  if project.problems.is_empty() { 0 } else { 1 }
}

fn run(options: Options) -> u8 {
  // Whatever is written out was counted with the circle that was asked for.
  claim before Output.save(_, project, _) {
    identical(project.tally.circle(), Circle(options.radius else sphere.one_percent_radius))
  }

  top = options.project.path()
  circle = Circle(options.radius else sphere.one_percent_radius)

  // This comes first, so that a mistyped project leaves no output folder behind.
  _ = io.Folder.open_to_read(top)
  var out = Output.open(options.out.path())
  if options.once { return count_once(top, edit out, circle) }
  watcher.run(top, out, circle)
  0
}

fn main() -> u8 {
  options = cli.read<Options>("stereonet") catch e { return cli.report(e) }
  (exit_code, received) = sockets.until_signal([:int, :term, :hup], 5s, () => {
    run(options) catch e { io.report(2, "stereonet: {e}") }
  })

  if received is some(signal) { Signals.exit_with_signal(signal) }
  exit_code
}
