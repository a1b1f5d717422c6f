// stereonet PROJECT --out FOLDER [--radius DEGREES]
import cli
import io
import ./output
import ./project { Project }
import ./sphere { Circle, Radius }
import ./survey

// Keeps density grids of the poles in a mapping project's station files.
data Options {
  project: cli.File,  // the folder of station files
  out: cli.File,      // the folder to write to
  radius: Radius?,    // of the counting circle, which otherwise covers 1% of the net
}

Options is cli.Cli {
  project as "PROJECT", out as "--out FOLDER", radius as "--radius DEGREES"
}

fn count_once(top: Path, out: Path, circle: Circle) -> u8 {
  var project = Project(circle)
  for name, finding in survey.look_at(top, [""]) { _ = project.record(name, finding) }
  for name, problem in project.problems { output.report_problem(name, problem) }
  output.save(out, project)
  Console.print(project.summary())
  if project.problems.is_empty() { 0 } else { 1 }
}

fn main() -> u8 {
  options = cli.read<Options>("stereonet") catch e { return cli.report(e) }
  circle = Circle(options.radius else sphere.one_percent_radius)
  count_once(options.project.path(), options.out.path(), circle) catch e {
    io.report(2, "stereonet: {e}")
  }
}
