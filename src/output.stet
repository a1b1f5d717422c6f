// What the program writes: the files in the output folder, and its messages.
import io
import printf
import ./nodes
import ./page
import ./project { Problem, Project }
import ./tally { Tally }

const csv_name = "grids.csv"
const page_name = "stereonet.html"

// The output folder, which no other copy can write to while this is held. A Folder follows no link,
// which might lead to a station file.
pub type Output {
  path: Path,
  folder: io.Folder,
  lock: io.Lock,
  saved_stats: List<io.Stat?> = [],
  // The page for the grids that were last saved, as it should be once the watch has ended.
  stopped_page: Text? = none,
}

pub type Taken { path: Path }

pub Taken is Shown {
  fn text(self) -> LogLine { "another copy is writing to {@path}" }
}

// Makes the folder if it's missing.
pub fn Output.open(path: Path) -> Output {
  claim never uses files except [io.Folder.open_or_create, io.Folder.lock]
  claim before io.Folder.open_or_create(opened) { identical(opened, path) }
  claim if succeeds { identical(result.path, path) }

  folder = io.Folder.open_or_create(path)
  lock = folder.lock(0s) catch io.Error { reason: :busy, .. } { fail Taken { path } }
  Output { path, folder, lock }
}

// Both grids are in one file, so that a reader never gets them from different moments. The files
// needn't be durable, since every run writes them afresh.
pub fn Output.save(edit self, project: Project, status: page.Status) {
  claim never uses files except [files.read, Output.open, io.Folder.save]
  claim before io.Folder.save(_, name, _, _, _) { name == "grids.csv" or name == "stereonet.html" }
  claim before Output.open(path) { identical(path, old @path) }
  claim identical(@path, old @path)

  if not @is_in_place() { self = Output.open(@path) }
  @folder.save(csv_name, grids_csv(project.tally), durable: false)
  now = Clock.now()
  @stopped_page = page.render(project, :not_watching, now).text()
  @folder.save(page_name, page.render(project, status, now).text(), durable: false)
  @saved_stats = @stats()
}

// The page stays on the lead's screen, so it has to say that it's no longer live. This takes no
// Project, since the watch may have ended partway through a count.
pub fn Output.mark_stopped(self) {
  claim never uses files except [io.Folder.save]
  claim before io.Folder.save(_, name, _, _, _) { name == "stereonet.html" }

  html = @stopped_page else return
  @folder.save(page_name, html, durable: false) catch io.Error { reason: :missing, .. } {}
}

// False if someone has removed, moved or changed the output since the last save, or if that can't
// be told.
pub fn Output.is_as_saved(self) -> Bool {
  (@is_in_place() and @stats() == @saved_stats) catch _ { false }
}

// The lock stays with the folder, and not with its name.
fn Output.is_in_place(self) -> Bool {
  io.stat(@path) is some(named) and @folder.stat() is some(held) and named.is_same_file(held)
}

fn Output.stats(self) -> List<io.Stat?> { [@folder.stat(csv_name), @folder.stat(page_name)] }

fn grids_csv(tally: Tally) -> Text {
  var csv = "trend,plunge,bedding,joints\n"
  for at, node in nodes.all {
    csv.add("{node.trend},{node.plunge},{tally.bedding.counts[at]},{tally.joints.counts[at]}\n")
  }

  csv
}

pub fn report_problem(name: Str, problem: Problem) {
  printable = printf.replace_control_chars(name)
  for at in 0..problem.message_count() { io.print_error(problem.message(printable, at)) }
}
