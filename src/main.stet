// stereonet PROJECT --out FOLDER [--radius DEGREES] [--once] [--domains] [--readings]
import cli
import io
import sockets
import ./last_good { ProjectId }
import ./ledger { Ledger }
import ./options { Options }
import ./project { Project }
import ./publisher { Publisher }
import ./sphere { Circle }
import ./watcher

// The limits allow any change in the output folder, but that may hold the station files too.
claim never uses files except [
  files.read,
  Publisher.open,
  Publisher.remember,
  Publisher.publish,
  Publisher.renew_if_due,
  Publisher.mark_stopped,
]

fn run_once(edit ledger: Ledger, edit publisher: Publisher) -> u8 {
  ledger.count_once()
  project = ledger.project
  results = publisher.publish(project, ledger.to_remember(), :not_watching)
  Console.print(project.summary())
  if results is some(analysis) {
    for line in analysis.lines() { Console.print(line) }
  }

  if project.problems.is_empty() { 0 } else { 1 }
}

fn run(options: Options) -> u8 {
  // Whatever is written out was counted with the circle that was asked for.
  claim before Publisher.publish(_, saved, _, _) {
    identical(saved.tally.circle(), Circle(options.radius else sphere.one_percent_radius))
  }

  claim before Publisher.publish(publisher, _, _, _) { identical(publisher.options, options) }

  // So no other code can get around the claims on `record` and `drop_moved`.
  claim never uses Project.record except [Ledger.record]
  claim never uses Project.set_readings except [Ledger.record]
  claim never uses Project.drop_readings except [Ledger.drop_moved]

  // This comes first, so that a mistyped project leaves no output folder behind.
  id = ProjectId.of(options.project.path())
  var publisher = Publisher.open(options)
  publisher.check_place_for_list()
  var ledger = Ledger(options, id, publisher.out.recall(id))
  if options.once { return run_once(edit ledger, edit publisher) }
  watcher.run(ledger, publisher)
  0
}

fn main() -> u8 {
  options = cli.read<Options>("stereonet") catch e { return cli.report(e) }
  (exit_code, received) = sockets.until_signal([:int, :term, :hup], 5s, () => {
    run(options) catch e { io.report(2, "stereonet: {e}") }
  })

  if received is some(signal) { Signals.exit_with_signal(signal) }
  exit_code
}
