// What the program writes: the files in the output folder, and its messages.
import io
import printf
import system
import ./analysis { Analysis, Domain }
import ./grids_csv
import ./last_good { LastGood, ProjectId, Remembered }
import ./listing
import ./nodes
import ./page { Page }
import ./project { Problem, Project }
import ./survey
import ./tally { Tally }

const csv_name = "grids.csv"
const page_name = "stereonet.html"
const list_name = "readings.txt"
const last_good_name = ".last-good"

// The output folder, which no other copy can write to while this is held. A Folder follows no link,
// which might lead to a station file.
pub type Output {
  path: Path,
  folder: io.Folder,
  lock: io.Lock,
  // The project folder, if --readings was given.
  pub readonly listed: Path?,
  saved_stats: Map<Text, io.Stat?> = Map(),
  // What was last saved in .last-good.
  remembered: LastGood? = none,
  // Of the last count that was saved, if it has domains.
  pub readonly analysis: Analysis? = none,
  // The page for the grids that were last saved, and when it was last written.
  page: Page? = none,
  updated: Moment = Moment.epoch(),
}

pub type Taken { path: Path }

pub Taken is Shown {
  fn text(self) -> LogLine { "another copy is writing to {@path}" }
}

pub type InProject { path: Path }

pub InProject is Shown {
  fn text(self) -> LogLine {
    "readings.txt would be a station in {@path}, so give --out a folder outside the project, or a hidden one"
  }
}

// Makes the folder if it's missing.
pub fn Output.open(path: Path, listed: Path?) -> Output {
  claim never uses files except [io.Folder.open_or_create, io.Folder.lock]
  claim before io.Folder.open_or_create(opened) { identical(opened, path) }
  claim if succeeds {
    identical(result.path, path) and identical(result.listed, listed)
  }

  folder = io.Folder.open_or_create(path)
  lock = folder.lock(0s) catch io.Error { reason: :busy, .. } { fail Taken { path } }
  Output { path, folder, lock, listed }
}

// Fails if the list would be a station file. It would be counted again, or replace a real station.
pub fn Output.check_place_for_list(self) {
  claim if succeeds and @listed is not none { survey.goes_into returned false }

  if @listed is some(top) and survey.goes_into(top, @path) { fail InProject { path: @path } }
}

// What an earlier run remembered of this project. If .last-good is there but can't be read, this
// fails, since going on would replace it.
pub fn Output.recall(self, project: ProjectId) -> Map<Text, Remembered> {
  contents = @folder.read(last_good_name) catch e {
    // What isn't a file is refused when it comes to be saved, as under the other two names.
    if e.reason is :missing | :link | :is_folder | :not_file { return Map() }
    fail e
  }

  saved = last_good.decode(contents) else {
    name = @folder.name_of(last_good_name)
    io.print_error("stereonet: {name} is damaged, so no earlier readings are used")
    return Map()
  }

  if saved.project.is_same_folder(project) { take saved.stations } else { Map() }
}

// Brings .last-good up to date. It has to outlast a power cut, since it can't be made again.
pub fn Output.remember(edit self, take memory: LastGood) {
  claim never uses files except [files.read, Output.open, io.Folder.save]
  claim before io.Folder.save(_, name, _, _, durable) { name == ".last-good" and durable }
  claim before Output.open(path, _) { identical(path, old @path) }
  claim identical(@path, old @path) and identical(@listed, old @listed)

  if not @is_in_place() { self = Output.open(@path, @listed) }
  if @remembered == memory and @is_untouched(last_good_name) { return }
  @write(last_good_name, memory.encode(), durable: true)
  @remembered = memory
}

// All the grids are in one file, so that a reader never gets them from different moments. That, the
// list and the page needn't be durable, since they can be made again.
pub fn Output.save(edit self, project: Project, take memory: LastGood, status: page.Status) {
  claim never uses files except [files.read, Output.open, io.Folder.save]
  claim before io.Folder.save(_, name, _, _, _) {
    name == ".last-good"
      or (name == "grids.csv" or name == "stereonet.html") and Output.remember returned _
      or name == "readings.txt"
        and old @listed is not none
        and Output.remember returned _
        and Output.check_place_for_list returned _
  }

  claim before Output.open(path, _) { identical(path, old @path) }
  claim identical(@path, old @path) and identical(@listed, old @listed)

  @remember(memory)
  if project.grouping is :by_domain { @analyze(project) }
  grids = grids_csv.text(project.tally, @analysis?.domains else [])
  if @listed is none {
    @write(csv_name, grids, durable: false)
  } else {
    @check_place_for_list()
    list = listing.text(project)

    // A signal between these two would leave a list that doesn't count as the grids do.
    as_cleanup(() => {
      @write(list_name, list, durable: false)
      @write(csv_name, grids, durable: false)
    })
  }

  @page = Page(project, @analysis)
  @renew_page(status)
}

fn Output.analyze(edit self, project: Project) {
  proved require project.grouping is :by_domain

  had_too_many = @analysis?.has_too_many == true
  @analysis = Analysis(project)
  if @analysis?.has_too_many == true and not had_too_many {
    io.print_error("stereonet: {analysis.too_many_notice}")
  }
}

// Writes the last saved count's page again, with the present time.
pub fn Output.renew_page(edit self, status: page.Status) {
  claim never uses files except [files.read, io.Folder.save]
  claim before io.Folder.save(_, name, _, _, _) { name == "stereonet.html" }
  claim identical(@path, old @path) and identical(@listed, old @listed)

  @updated = Clock.now()
  html = @page?.render(status, @updated) else return
  @write(page_name, html.text(), durable: false)
}

fn Output.write(edit self, name: Str, contents: [u8], durable: Bool) {
  @folder.save(name, contents, durable: durable)
  @saved_stats[name] = @folder.stat(name)
}

// The page stays on the lead's screen, so it has to say that it's no longer live. This takes no
// Project, since the watch may have ended partway through a count.
pub fn Output.mark_stopped(self) {
  claim never uses files except [io.Folder.save]
  claim before io.Folder.save(_, name, _, _, _) { name == "stereonet.html" }

  html = @page?.render(:not_watching, @updated) else return
  @folder.save(page_name, html.text(), durable: false) catch io.Error { reason: :missing, .. } {}
}

// False if someone has removed, moved or changed the output since the last save, or if that can't
// be told.
pub fn Output.is_as_saved(self) -> Bool {
  var names: List<Str> = [last_good_name, csv_name, page_name]
  if @listed is not none { names.push(list_name) }
  (@is_in_place() and names.all(name => @is_untouched(name))) catch _ { false }
}

// The lock stays with the folder, and not with its name.
fn Output.is_in_place(self) -> Bool {
  io.stat(@path) is some(named) and @folder.stat() is some(held) and named.is_same_file(held)
}

fn Output.is_untouched(self, name: Str) -> Bool {
  @folder.stat(name) is some(stat) and @saved_stats.get(name) == some(some(stat))
}

pub fn report_problem(name: Str, problem: Problem) {
  printable = printf.replace_control_chars(name)
  for at in 0..problem.message_count() { io.print_error(problem.message(printable, at)) }
}
