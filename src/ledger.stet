// Keeps a Project in step with what's found on the disk. The order of a look is all in this file.
//
// A good file speaks for itself. The work is in finding the earlier readings of one that has a
// problem, when they were kept under another name. The modules in moves/ each do a part of that.
import io
import printf
import tasks
import unix { Change }
import ./doubts
import ./last_good { LastGood, ProjectId, Remembered }
import ./memory
import ./moves/reported { Reported }
import ./moves/roster { Roster }
import ./moves/strays
import ./moves/unchanged { Unchanged }
import ./options { Options }
import ./pending { Pending }
import ./project { Problem, Project }
import ./saves
import ./station { Reading }
import ./survey { Found }

pub type Ledger {
  pub readonly top: Path,
  id: ProjectId,
  pub readonly project: Project,
  // The paths that a later look will take in. A single count has no later look, and so has none.
  pub readonly pending: Pending = Pending(),
  roster: Roster,
  reported: Reported = Reported(),
  unchanged: Unchanged = Unchanged(),
}

// Nothing is counted until the first look.
pub fn Ledger.new(options: Options, id: ProjectId, remembered: Map<Text, Remembered>) -> Ledger {
  claim if succeeds { identical(result.project.tally.circle(), options.circle()) }

  top = options.project.path()
  roster = memory.restore(remembered, saves.wait_for_files(top, remembered.keys()))
  Ledger { top, id, project: Project(options.circle(), options.grouping()), roster }
}

pub fn Ledger.to_remember(self) -> LastGood {
  LastGood { project: @id, stations: memory.to_remember(@roster, @project.tally) }
}

// Notes a change that Linux has reported. It only counts once its path is due, and is looked at.
pub fn Ledger.notice(edit self, change: Change, now: MonotonicTime) {
  @pending.notice(change, now)
  @reported.notice(change, edit @roster, @project.tally)
}

pub fn Ledger.take_due(edit self, now: MonotonicTime) -> Set<Text> { @pending.take_due(now) }

// Reads these paths, and all that's below them. `meanwhile` is called before each file.
pub fn Ledger.look_at(self, paths: Set<Text>, meanwhile: fn()) -> Map<Text, Found> {
  // A folder can't show the files that have gone from it, so those are asked for by name.
  known = @project.tally.stations.keys() + @project.problems.keys() + @roster.new_names()
  known_below = known.filter(name => survey.any_enclosing(name, path => paths.has(path)))
  survey.look_at(@top, known_below + paths.keys(), meanwhile)
}

// Takes in what a watch's look has found, and returns whether that changed the project. `meanwhile`
// is called before each file.
pub fn Ledger.take_in(
  edit self,
  take findings: Map<Text, Found>,
  is_starting: Bool,
  meanwhile: fn(),
) -> Bool {
  claim succeeds and result or identical(@project, old @project)

  // A file that changed while it was being read may have been caught halfway through a save. It
  // will be read again, so what was found this time is dropped.
  findings.retain((name, _) => not @pending.covers(name))

  // Strays are paired before any finding is put off, since a doubt depends on the file's past.
  @reported.find_strays(findings, edit @roster)

  // A save or a move may also be under way that hasn't been reported.
  var doubtful = doubts.among(findings, @roster, @project.tally)
  if is_starting { doubtful.append(saves.under_way(@top, findings, @roster)) }
  now = Clock.monotonic()
  for name in doubtful { @pending.put_off(name, now) }
  findings.retain((name, _) => not @pending.covers(name))

  // The other signs of a move only count in the findings that will be recorded. Which files have
  // departed depends on where their readings went, so that comes last.
  strays.find_silent_moves(findings, edit @roster, @project.tally)
  @unchanged.find_moves(findings, edit @roster)
  @reported.find_departed(edit findings, @roster, @project.tally)

  // A signal can't wait for the end of a long count. Nothing is saved after one.
  @record_all(findings, () => {
    if not tasks.yield_now() { return false }
    meanwhile()
    true
  })
}

// The one look of --once. Nothing is reported to it, so a file that has moved can only be known by
// being unchanged, and a save that's under way has to be waited for here.
pub fn Ledger.count_once(edit self) {
  var findings = @look_at(Set.of([""]), () => {})
  @unchanged.find_moves(findings, edit @roster)
  second_look = saves.look_again(@top, findings, @roster)
  if not second_look.is_empty() {
    @unchanged.find_moves(second_look, edit @roster)
    for name, found in saves.stop_waiting(@top, second_look, @roster) { findings[name] = found }
  }

  _ = @record_all(findings, () => true)
}

// The end of every look, once its moves are known. Returns whether it changed the project.
fn Ledger.record_all(edit self, findings: Map<Text, Found>, may_go_on: fn() -> Bool) -> Bool {
  claim result or identical(@project, old @project)

  var has_changed = false
  for name, found in findings {
    if not may_go_on() { return has_changed }
    if @record(name, found) { has_changed = true }
    @roster.note_look(name, found, @unchanged.past_of(found))
    @unchanged.note_look(name, found, @roster, @project.tally)
  }

  // Readings that have moved are counted under their new names by now, and can leave their old
  // ones.
  for name in @roster.take_left_behind(@top, @pending) {
    if not @pending.covers(name) { @unchanged.forget(name) }
    if @drop_moved(name) { has_changed = true }
  }

  // The roster comes before the reports, whose strays are kept while it has a file that may be one.
  @pending.forget_settled()
  @roster.forget_settled(@pending)
  @reported.forget_settled(@pending, @roster)
  @unchanged.forget_settled(@pending)
  has_changed
}

fn Ledger.record(edit self, name: Str, found: Found) -> Bool {
  // A typo never leaves a station without readings, and only a move can give it other ones.
  claim if found.finding is :problem(_) and (old @project).tally.stations.has(name) {
    @project.tally.stations.has(name)
  }

  claim @project.tally.stations.get(name) == match found.finding {
    :readings(readings) => readings
    :problem(_) =>
      (old @unchanged).recalled(found) else (old @roster).earlier(name, (old @project).tally)
    :not_file(_) | :no_station => none
  }

  claim every other: Text {
    other == name
      or identical(@project.tally.stations.get(other), (old @project).tally.stations.get(other))
  }

  // A new problem is always reported.
  claim if found.finding is :problem(problem) | :not_file(problem)
      and (old @project).problems.get(name) != problem {
    any report_problem(file, reported) returned _ { file == name and reported == problem }
  }

  claim result or identical(@project, old @project)

  has_moved_here =
    @brought_by(name, found) is some(readings) and @project.set_readings(name, readings)
  is_news = @project.record(name, found.finding)
  if is_news and found.finding is :problem(problem) | :not_file(problem) {
    report_problem(name, problem)
  }

  has_moved_here or is_news
}

// The readings that a file has brought with it, if it has a problem and so can't speak for itself.
fn Ledger.brought_by(self, name: Str, found: Found) -> List<Reading>? {
  claim if found.finding is :problem(_) {
    identical(
      result else @project.tally.stations.get(name),
      @unchanged.recalled(found) else @roster.earlier(name, @project.tally),
    )
  } else {
    result is none
  }

  if found.finding is not :problem(_) { return none }
  @unchanged.past_of(found)?.readings else @roster.by_new_name.get(name)?.readings
}

fn Ledger.drop_moved(edit self, name: Str) -> Bool {
  // However a move was misread, a good file counts as it stands.
  claim every station: Text {
    station == name and (@project.problems.has(name) or @pending.covers(name))
      or identical(@project.tally.stations.get(station), (old @project).tally.stations.get(station))
  }

  claim result or identical(@project, old @project)

  may_lose = @project.problems.has(name) or @pending.covers(name)
  if may_lose { @project.drop_readings(name) }
  may_lose
}

fn report_problem(name: Str, problem: Problem) {
  printable = printf.replace_control_chars(name)
  for at in 0..problem.message_count() { io.print_error(problem.message(printable, at)) }
}
