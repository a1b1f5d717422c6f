// stereonet PROJECT --out FOLDER [--radius DEGREES] [--once] [--domains] [--readings]
import cli
import io
import sockets
import ./last_good { LastGood, ProjectId }
import ./memory
import ./options { Options }
import ./output
import ./pending { Pending }
import ./project { Project }
import ./publisher { Publisher }
import ./renames { Renames }
import ./saves
import ./sphere { Circle, Radius }
import ./watcher

// The limits allow any change in the output folder, but that may hold the station files too.
claim never uses files except [
  files.read,
  Publisher.open,
  Publisher.remember,
  Publisher.publish,
  Publisher.renew_if_due,
  Publisher.mark_stopped,
]

fn count_once(
  top: Path,
  id: ProjectId,
  edit publisher: Publisher,
  edit renames: Renames,
  take project: Project,
) -> u8 {
  for name, found in saves.look_at_all(top, edit renames) {
    if renames.brought_by(name, found) is some(readings) {
      _ = project.set_readings(name, readings)
    }

    _ = project.record(name, found.finding)
    renames.note_look(name, found, project.tally)
  }

  for name in renames.take_left_behind(top, Pending()) {
    if project.problems.has(name) { project.drop_readings(name) }
  }

  renames.forget_settled(Pending())
  for name, problem in project.problems { output.report_problem(name, problem) }
  memory = LastGood { project: id, stations: memory.to_remember(renames.roster, project.tally) }
  results = publisher.publish(project, memory, :not_watching)
  Console.print(project.summary())
  if results is some(analysis) {
    for line in analysis.lines() { Console.print(line) }
  }

  if project.problems.is_empty() { 0 } else { 1 }
}

fn run(options: Options) -> u8 {
  // Whatever is written out was counted with the circle that was asked for.
  claim before Publisher.publish(_, saved, _, _) {
    identical(saved.tally.circle(), Circle(options.radius else sphere.one_percent_radius))
  }

  claim before Publisher.publish(publisher, _, _, _) { identical(publisher.options, options) }

  top = options.project.path()

  // This comes first, so that a mistyped project leaves no output folder behind.
  id = ProjectId.of(top)
  var publisher = Publisher.open(options)
  publisher.check_place_for_list()
  remembered = publisher.out.recall(id)
  var renames = Renames(memory.restore(remembered, saves.still_there(top, remembered.keys())))
  project = Project(options.circle(), options.grouping())
  if options.once {
    return count_once(top, id, edit publisher, edit renames, project)
  }

  watcher.run(top, id, publisher, renames, project)
  0
}

fn main() -> u8 {
  options = cli.read<Options>("stereonet") catch e { return cli.report(e) }
  (exit_code, received) = sockets.until_signal([:int, :term, :hup], 5s, () => {
    run(options) catch e { io.report(2, "stereonet: {e}") }
  })

  if received is some(signal) { Signals.exit_with_signal(signal) }
  exit_code
}
