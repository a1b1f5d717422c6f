// Decides when to look at a path that has changed.
//
// A save takes several steps. An editor may empty the file and then fill it, or move it aside and
// write a new one. A look in between would take the station for empty or deleted, and if the new
// version then had a typo, its earlier readings would be gone. So each path has to settle first.
import system
import unix { Change }
import ./survey

pub const settle_time = 250ms

// This is for a file whose writer hasn't closed it. It can't be forever, since some never do.
pub const open_file_time = 2s

// A file that never stops changing is still looked at this often, though between two saves unless
// one save takes this long by itself.
const longest_wait = 5s

// `save_began` is none when the file is whole, as far as Linux has said.
type Wait { since: MonotonicTime, save_began: MonotonicTime?, until: MonotonicTime }

// `doubts` has the time until which each name that was put off is doubted.
pub type Pending { waits: Map<Text, Wait> = Map(), doubts: Map<Text, MonotonicTime> = Map() }

pub fn Pending.new() -> Pending { Pending {} }
pub fn Pending.is_empty(self) -> Bool { @waits.is_empty() }

// Whether a later look will take in this path, by itself or as part of a folder.
pub fn Pending.covers(self, name: Str) -> Bool {
  survey.any_enclosing(name, path => @waits.has(path))
}

pub fn Pending.notice(edit self, change: Change, now: MonotonicTime) {
  name = system.decode_file_name(change.name)
  if change.kind is :events_lost {
    @let_settle("", now)
  } else if change.is_folder or name == "" {
    // A file that was open there mustn't linger under its old name, and be counted twice.
    if change.kind is :moved_away {
      prefix = "{name}/"
      @waits.retain((path, _) => not path.starts_with(prefix))
    }

    @let_settle(name, now)
  } else if survey.is_station_name(name) {
    match change.kind {
      :created | :written => @await_save(name, now, open_file_time)
      :moved_away | :removed => @await_save(name, now, settle_time)
      :closed_after_write | :moved_here => @let_settle(name, now)
      // These don't say whether a writer has finished, so they leave its wait as it is.
      :metadata_changed | :unreadable | :watch_ended | :events_lost => {
        if not @waits.has(name) { @let_settle(name, now) }
      }
    }
  }
}

fn Pending.let_settle(edit self, name: Str, now: MonotonicTime) {
  since = @waits.get(name)?.since else now
  until = min(now + settle_time, since + longest_wait)
  @waits[name] = Wait { since, save_began: none, until }
}

fn Pending.await_save(edit self, name: Str, now: MonotonicTime, delay: Duration) {
  since = @waits.get(name)?.since else now
  save_began = @waits.get(name)?.save_began else now
  @waits[name] = Wait { since, save_began, until: min(now + delay, save_began + longest_wait) }
}

// Has a name looked at again, as if its file were open, because what was found there may not last.
// Once it has been doubted for that long, this does nothing.
pub fn Pending.put_off(edit self, name: Str, now: MonotonicTime) {
  until = @doubts.get_or_insert(name, now + open_file_time)
  if now < until { @waits[name] = Wait { since: now, save_began: none, until } }
}

// A name that has settled may be doubted afresh.
pub fn Pending.forget_settled(edit self) {
  for name in @doubts.keys() {
    if not @covers(name) { _ = @doubts.swap_remove(name) }
  }
}

// Removes and returns the paths that have settled.
pub fn Pending.take_due(edit self, now: MonotonicTime) -> Set<Text> {
  var due = Set<Text>()
  for name, wait in @waits {
    if wait.until <= now { due.add(name) }
  }

  for name in due { _ = @waits.swap_remove(name) }
  due
}
