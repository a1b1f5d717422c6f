// The event loop, which follows the project folder and keeps the output current.
import file_watch { TreeWatch }
import io
import tasks
import unix { Change }
import ./first_count { FirstCount }
import ./ledger { Ledger }
import ./project { Project }
import ./publisher { Publisher }
import ./survey

// While paths are settling, changes are gathered for this long at a time. So both halves of a
// rename, or the files of one copy, reach the output together.
const round_time = 100ms

// Linux doesn't report every edit, such as one from another machine or through a hard link.
const reread_interval = 1m

// How often the project folder and the output are checked, and a failed save is tried again.
const check_interval = 1s

type Watcher {
  ledger: Ledger,
  publisher: Publisher,
  watch: TreeWatch,
  top_stat: io.Stat,
  // Until this is none, nothing is saved, and the last run's output stays.
  first_count: FirstCount? = FirstCount(),
  is_saved: Bool = false,
  // A look can change what's to be remembered, though it changes nothing that's shown.
  is_remembered: Bool = false,
  // Kept so that a failure that lasts is reported once.
  save_failure: Text? = none,
  // The project as it was last written out.
  shown: ProofOnly<Project?> = proof_only(none),
}
  // The output is never taken to be current when it isn't.
  claim if @is_saved {
    @shown is some(project) and identical(project, @ledger.project)
  }

// Runs until the task is canceled, or the project folder can no longer be watched.
pub fn run(take ledger: Ledger, take publisher: Publisher) {
  claim before Publisher.publish(_, saved, _, _) {
    identical(saved.tally.circle(), (old ledger).project.tally.circle())
  }

  claim before Publisher.publish(saving, _, _, _) {
    identical(saving.options, old publisher.options)
  }

  top = ledger.top
  top_stat = io.stat(top) else fail io.error(top, :missing)

  // The watch begins before the first look, so that no edit can fall between the two.
  watch = file_watch.watch_tree_filtered(top, [], is_skipped)
  var watcher = Watcher { ledger, publisher, watch, top_stat }

  // Canceling the task also makes its file calls fail, which isn't worth reporting.
  watcher.follow() catch e {
    if not tasks.is_canceled() {
      watcher.mark_stopped()
      fail e
    }
  }

  watcher.mark_stopped()
}

fn is_skipped(path: [u8], is_folder: Bool) -> Bool { is_folder and survey.is_hidden(path) }

fn Watcher.follow(edit self) {
  @refresh(Set.of([""]))
  var next_reread = Clock.monotonic() + reread_interval
  while not tasks.is_canceled() {
    if @has_lost_top() { fail io.error(@ledger.top, :missing) }
    if @is_saved and not @publisher.is_intact() { @is_saved = false }
    if @is_saved and not @is_remembered { @remember() }
    @end_start_if_due()
    if not @is_saved and @first_count is none { @save() }
    @publisher.renew_if_due()
    if @ledger.pending.is_empty() {
      wake_in = min(next_reread - Clock.monotonic(), check_interval)
      _ = tasks.limit_waits(wake_in, () => @receive())
    }

    if Clock.monotonic() >= next_reread {
      @watch.rescan()
      next_reread = Clock.monotonic() + reread_interval
    }

    @receive_for(round_time)
    due = @ledger.take_due(Clock.monotonic())
    if not due.is_empty() { @refresh(due) }
  }
}

fn Watcher.end_start_if_due(edit self) {
  edit first = @first_count else return
  now = Clock.monotonic()
  if not first.is_due(@ledger.pending, now) { return }
  for _, touch in first.touches { @ledger.notice(touch, now) }
  @first_count = none
}

// Linux doesn't report that the project's path leads elsewhere, as when a folder above it is moved.
// A disk that only fails to answer is no reason to end the watch.
fn Watcher.has_lost_top(self) -> Bool {
  stat = io.stat(@ledger.top) catch _ { return false }
  not (stat is some(named) and named.is_same_file(@top_stat))
}

// Waits for some changes. Returns false if the wait was ended first.
fn Watcher.receive(edit self) -> Bool {
  changes = @watch.next_skipping(is_skipped) else return false
  now = Clock.monotonic()
  for change in changes { @notice(change, now) }
  true
}

fn Watcher.receive_for(edit self, time: Duration) {
  tasks.limit_waits(time, () => {
    while @receive() {}
  })
}

fn Watcher.notice(edit self, change: Change, now: MonotonicTime) {
  if change.kind is :watch_ended { fail io.error(@ledger.top, :missing) }
  if edit @first_count is some(first) and first.holds_back(change) { return }
  @ledger.notice(change, now)
}

// Brings the project up to date with these paths, and with all that's below them.
fn Watcher.refresh(edit self, paths: Set<Text>) {
  findings = @ledger.look_at(paths, () => @publisher.renew_if_due())
  if edit @first_count is some(first) { first.note_look(findings) }

  // The ledger has to know which files changed while they were being read.
  @receive_for(10ms)
  is_starting = @first_count is not none
  if @ledger.take_in(findings, is_starting, () => @publisher.renew_if_due()) { @is_saved = false }
  @is_remembered = false
}

// A full disk doesn't stop the watch, which would lose the earlier readings of broken files.
fn Watcher.save(edit self) {
  claim before Publisher.publish(_, project, _, _) { identical(project, old @ledger.project) }
  claim before Publisher.publish(saving, _, _, _) {
    identical(saving.options, old @publisher.options)
  }

  claim if @is_saved and not old @is_saved { Publisher.publish returned _ }

  _ = @publisher.publish(@ledger.project, @ledger.to_remember(), :watching) catch e {
    if tasks.is_canceled() { fail e }
    message: Text = "stereonet: {e}; trying again"
    if @save_failure != message { io.print_error(message) }
    @save_failure = message
    return
  }

  @shown = proof_only(@ledger.project)
  @is_saved = true
  @is_remembered = true
  @save_failure = none
  Console.print(@ledger.project.summary())
}

// A failure here is left to the next save, which reports it if it lasts.
fn Watcher.remember(edit self) {
  @publisher.remember(@ledger.to_remember()) catch _ { @is_saved = false }
  @is_remembered = true
}

fn Watcher.mark_stopped(edit self) {
  as_cleanup(() => @publisher.mark_stopped()) catch e { io.print_error("stereonet: {e}") }
}
