// The event loop, which follows the project folder and keeps the output current.
import file_watch { TreeWatch }
import io
import tasks
import unix { Change }
import ./first_count { FirstCount }
import ./last_good { LastGood, ProjectId }
import ./memory
import ./moves/strays
import ./output
import ./pending { Pending }
import ./project { Project }
import ./publisher { Publisher }
import ./renames { Renames }
import ./saves
import ./survey

// While paths are settling, changes are gathered for this long at a time. So both halves of a
// rename, or the files of one copy, reach the output together.
const round_time = 100ms

// Linux doesn't report every edit, such as one from another machine or through a hard link.
const reread_interval = 1m

// How often the project folder and the output are checked, and a failed save is tried again.
const check_interval = 1s

type Watcher {
  top: Path,
  top_stat: io.Stat,
  id: ProjectId,
  publisher: Publisher,
  watch: TreeWatch,
  project: Project,
  pending: Pending = Pending(),
  renames: Renames,
  // Until this is none, nothing is saved, and the last run's output stays.
  first_count: FirstCount? = FirstCount(),
  is_saved: Bool = false,
  // A look can change what's to be remembered, though it changes nothing that's shown.
  is_remembered: Bool = false,
  // Kept so that a failure that lasts is reported once.
  save_failure: Text? = none,
  // The project as it was last written out.
  shown: ProofOnly<Project?> = proof_only(none),
}
  // The output is never taken to be current when it isn't.
  claim if @is_saved { @shown is some(project) and identical(project, @project) }

// Runs until the task is canceled, or the project folder can no longer be watched.
pub fn run(
  top: Path,
  id: ProjectId,
  take publisher: Publisher,
  take renames: Renames,
  take project: Project,
) {
  claim before Publisher.publish(_, saved, _, _) {
    identical(saved.tally.circle(), (old project).tally.circle())
  }

  claim before Publisher.publish(saving, _, _, _) {
    identical(saving.options, old publisher.options)
  }

  // So no other code can get around the claims on `record`.
  claim never uses Project.record except [Watcher.record]
  claim never uses Project.set_readings except [Watcher.record]
  claim never uses Project.drop_readings except [Watcher.drop_moved]

  top_stat = io.stat(top) else fail io.error(top, :missing)

  // The watch begins before the first look, so that no edit can fall between the two.
  watch = file_watch.watch_tree_filtered(top, [], is_skipped)
  var watcher = Watcher { top, top_stat, id, publisher, watch, project, renames }

  // Canceling the task also makes its file calls fail, which isn't worth reporting.
  watcher.follow() catch e {
    if not tasks.is_canceled() {
      watcher.mark_stopped()
      fail e
    }
  }

  watcher.mark_stopped()
}

fn is_skipped(path: [u8], is_folder: Bool) -> Bool { is_folder and survey.is_hidden(path) }

fn Watcher.follow(edit self) {
  @refresh(Set.of([""]))
  var next_reread = Clock.monotonic() + reread_interval
  while not tasks.is_canceled() {
    if @has_lost_top() { fail io.error(@top, :missing) }
    if @is_saved and not @publisher.is_intact() { @is_saved = false }
    if @is_saved and not @is_remembered { @remember() }
    @end_start_if_due()
    if not @is_saved and @first_count is none { @save() }
    @publisher.renew_if_due()
    if @pending.is_empty() {
      wake_in = min(next_reread - Clock.monotonic(), check_interval)
      _ = tasks.limit_waits(wake_in, () => @receive())
    }

    if Clock.monotonic() >= next_reread {
      @watch.rescan()
      next_reread = Clock.monotonic() + reread_interval
    }

    @receive_for(round_time)
    due = @pending.take_due(Clock.monotonic())
    if not due.is_empty() { @refresh(due) }
  }
}

fn Watcher.end_start_if_due(edit self) {
  edit first = @first_count else return
  now = Clock.monotonic()
  if not first.is_due(@pending, now) { return }
  for _, touch in first.touches { @pending.notice(touch, now) }
  @first_count = none
}

// Linux doesn't report that the project's path leads elsewhere, as when a folder above it is moved.
// A disk that only fails to answer is no reason to end the watch.
fn Watcher.has_lost_top(self) -> Bool {
  stat = io.stat(@top) catch _ { return false }
  not (stat is some(named) and named.is_same_file(@top_stat))
}

// Waits for some changes. Returns false if the wait was ended first.
fn Watcher.receive(edit self) -> Bool {
  changes = @watch.next_skipping(is_skipped) else return false
  now = Clock.monotonic()
  for change in changes { @notice(change, now) }
  true
}

fn Watcher.receive_for(edit self, time: Duration) {
  tasks.limit_waits(time, () => {
    while @receive() {}
  })
}

fn Watcher.notice(edit self, change: Change, now: MonotonicTime) {
  if change.kind is :watch_ended { fail io.error(@top, :missing) }
  if edit @first_count is some(first) and first.holds_back(change) { return }
  @pending.notice(change, now)
  @renames.reported.notice(change, edit @renames.roster, @project.tally)
}

// Brings the project up to date with these paths, and with all that's below them.
fn Watcher.refresh(edit self, paths: Set<Text>) {
  // A listing can't show the files that have gone from a folder, so those are asked for by name.
  known = @project.tally.stations.keys() + @project.problems.keys() + @renames.roster.new_names()
  known_below = known.filter(name => survey.any_enclosing(name, path => paths.has(path)))
  var findings = survey.look_at(@top, known_below + paths.keys(), () => @publisher.renew_if_due())
  if edit @first_count is some(first) { first.note_look(findings) }

  // A file that changed while it was being read may have been caught halfway through a save. It
  // will be read again, so what was found this time is dropped.
  @receive_for(10ms)
  findings.retain((name, _) => not @pending.covers(name))
  @renames.reported.find_strays(findings, edit @renames.roster)

  // That only catches the changes that have been reported by now, and that say a file is open.
  var doubtful = @renames.doubtful(findings, @project.tally)
  if @first_count is not none {
    doubtful.append(saves.under_way(@top, findings, @renames.roster))
  }

  now = Clock.monotonic()
  for name in doubtful { @pending.put_off(name, now) }
  findings.retain((name, _) => not @pending.covers(name))
  strays.find_silent_moves(findings, edit @renames.roster, @project.tally)
  @renames.find_unchanged(findings)
  @renames.reported.find_departed(edit findings, @renames.roster, @project.tally)
  for name, found in findings {
    // A signal can't wait for the end of a long count. Nothing is saved after one.
    if not tasks.yield_now() { return }
    @publisher.renew_if_due()
    @record(name, found)
  }

  for name in @renames.take_left_behind(@top, @pending) { @drop_moved(name) }
  @pending.forget_settled()
  @renames.forget_settled(@pending)
  @is_remembered = false
}

fn Watcher.record(edit self, name: Str, found: survey.Found) {
  // A typo never leaves a station without readings, and only a move can give it other ones.
  claim if found.finding is :problem(_) and (old @project).tally.stations.has(name) {
    @project.tally.stations.has(name)
  }

  claim @project.tally.stations.get(name) == match found.finding {
    :readings(readings) => readings
    :problem(_) => (old @renames).unchanged.recalled(found)
      else (old @renames).roster.earlier(name, (old @project).tally)
    :not_file(_) | :no_station => none
  }

  claim every other: Text {
    other == name
      or identical(@project.tally.stations.get(other), (old @project).tally.stations.get(other))
  }

  // A new problem is always reported.
  claim if found.finding is :problem(problem) | :not_file(problem)
      and (old @project).problems.get(name) != problem {
    any output.report_problem(file, reported) returned _ { file == name and reported == problem }
  }

  if @renames.brought_by(name, found) is some(readings) {
    if @project.set_readings(name, readings) { @is_saved = false }
  }

  if @project.record(name, found.finding) {
    @is_saved = false
    if found.finding is :problem(problem) | :not_file(problem) {
      output.report_problem(name, problem)
    }
  }

  @renames.note_look(name, found, @project.tally)
}

fn Watcher.drop_moved(edit self, name: Str) {
  // However a move was misread, a good file counts as it stands.
  claim every station: Text {
    station == name and (@project.problems.has(name) or @pending.covers(name))
      or identical(@project.tally.stations.get(station), (old @project).tally.stations.get(station))
  }

  if @project.problems.has(name) or @pending.covers(name) {
    @project.drop_readings(name)
    @is_saved = false
  }
}

// A full disk doesn't stop the watch, which would lose the earlier readings of broken files.
fn Watcher.save(edit self) {
  claim before Publisher.publish(_, project, _, _) { identical(project, old @project) }
  claim before Publisher.publish(saving, _, _, _) {
    identical(saving.options, old @publisher.options)
  }

  claim if @is_saved and not old @is_saved { Publisher.publish returned _ }

  _ = @publisher.publish(@project, @memory(), :watching) catch e {
    if tasks.is_canceled() { fail e }
    message: Text = "stereonet: {e}; trying again"
    if @save_failure != message { io.print_error(message) }
    @save_failure = message
    return
  }

  @shown = proof_only(@project)
  @is_saved = true
  @is_remembered = true
  @save_failure = none
  Console.print(@project.summary())
}

// A failure here is left to the next save, which reports it if it lasts.
fn Watcher.remember(edit self) {
  @publisher.remember(@memory()) catch _ { @is_saved = false }
  @is_remembered = true
}

fn Watcher.memory(self) -> LastGood {
  LastGood { project: @id, stations: memory.to_remember(@renames.roster, @project.tally) }
}

fn Watcher.mark_stopped(edit self) {
  as_cleanup(() => @publisher.mark_stopped()) catch e { io.print_error("stereonet: {e}") }
}
