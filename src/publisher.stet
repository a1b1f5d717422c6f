// Turns a count into the files that the options ask for, and keeps its page fresh.
import io
import ./analysis { Analysis }
import ./grids_csv
import ./last_good { LastGood }
import ./listing
import ./options { Options }
import ./output { Output, View }
import ./page { Page }
import ./project { Project }
import ./survey

// The page has to be renewed every 10 s, and this leaves time for the step that's in hand.
const renew_interval = 5s

pub type Publisher {
  pub readonly options: Options,
  pub readonly out: Output,
  // Kept so that the notice of too many domains isn't repeated at every count.
  had_too_many_domains: Bool = false,
  // The page for the grids that were last saved, and when it was last written.
  page: Page? = none,
  updated: Moment = Moment.epoch(),
  // This is none while a count can't be saved, so that the page grows old and says so.
  next_renewal: MonotonicTime? = none,
  has_renewal_failed: Bool = false,
}

pub type InProject { path: Path }

pub InProject is Shown {
  fn text(self) -> LogLine {
    "readings.txt would be a station in {@path}, so give --out a folder outside the project, or a hidden one"
  }
}

pub fn Publisher.open(options: Options) -> Publisher {
  claim never uses files except [Output.open]
  claim before Output.open(path) { identical(path, options.out.path()) }
  claim if succeeds { identical(result.options, options) }

  Publisher { options, out: Output.open(options.out.path()) }
}

// Fails if the list would be a station file. It would be counted again, or replace a real station.
pub fn Publisher.check_place_for_list(self) {
  claim if succeeds and @options.readings { survey.goes_into returned false }

  path = @options.out.path()
  if @options.readings and survey.goes_into(@options.project.path(), path) {
    fail InProject { path }
  }
}

// Brings .last-good up to date. If the output folder has been removed or replaced, this starts
// afresh in the new one.
pub fn Publisher.remember(edit self, take memory: LastGood) {
  claim never uses files except [files.read, Publisher.open, Output.remember]
  claim before Publisher.open(options) { identical(options, old @options) }
  claim if succeeds { Output.remember returned _ }
  claim identical(@options, old @options)

  if not @out.is_in_place() { self = Publisher.open(@options) }
  @out.remember(memory)
}

// Saves every file for one count. Returns the results that the page shows, if there are domains.
pub fn Publisher.publish(
  edit self,
  project: Project,
  take memory: LastGood,
  status: page.Status,
) -> Analysis? {
  claim never uses files except [files.read, Publisher.remember, Output.save]
  claim before Output.save(_, view, _) {
    Publisher.remember returned _
      and (view.file_name == "grids.csv"
        or view.file_name == "stereonet.html"
        or view.file_name == "readings.txt"
          and (old @options).readings
          and Publisher.check_place_for_list returned _)
  }

  claim identical(@options, old @options)

  @next_renewal = none
  @remember(memory)
  results = @analyze(project)
  @save_counts(project, results)
  @page = Page(project, results)
  @save_page(status)
  @next_renewal = Clock.monotonic() + renew_interval
  @has_renewal_failed = false
  results
}

fn Publisher.analyze(edit self, project: Project) -> Analysis? {
  if project.grouping is :whole_project { return none }
  results = Analysis(project)
  if results.has_too_many and not @had_too_many_domains {
    io.print_error("stereonet: {analysis.too_many_notice}")
  }

  @had_too_many_domains = results.has_too_many
  results
}

// All the grids are in one file, so that a reader never gets them from different moments.
fn Publisher.save_counts(edit self, project: Project, results: Analysis?) {
  grids = grids_csv.text(project.tally, results?.domains else [])
  if not @options.readings { return @out.save(:grids, grids) }
  @check_place_for_list()
  list = listing.text(project)

  // A signal between these two would leave a list that doesn't count as the grids do.
  as_cleanup(() => {
    @out.save(:list, list)
    @out.save(:grids, grids)
  })
}

fn Publisher.save_page(edit self, status: page.Status) {
  @updated = Clock.now()
  html = @page?.render(status, @updated) else return
  @out.save(:page, html.text())
}

// Writes the last published page again, with the present time. A failure is left to the next
// `publish`, which fails too if it lasts.
pub fn Publisher.renew_if_due(edit self) {
  claim never uses files except [Output.save]
  claim before Output.save(_, view, _) { view.file_name == "stereonet.html" }
  claim identical(@options, old @options)

  due = @next_renewal else return
  if Clock.monotonic() < due { return }
  @next_renewal = Clock.monotonic() + renew_interval
  @save_page(:watching) catch _ { @has_renewal_failed = true }
}

// The page stays on the lead's screen, so it has to say that it's no longer live. This takes no
// Project, since the watch may have ended partway through a count.
pub fn Publisher.mark_stopped(edit self) {
  claim never uses files except [Output.save]
  claim before Output.save(_, view, _) { view.file_name == "stereonet.html" }

  html = @page?.render(:not_watching, @updated) else return
  @out.save(:page, html.text()) catch io.Error { reason: :missing, .. } {}
}

// False if the last count has to be published again.
pub fn Publisher.is_intact(self) -> Bool {
  views: List<View> = if @options.readings { [:grids, :page, :list] } else { [:grids, :page] }
  not @has_renewal_failed and @out.is_as_saved(views)
}
