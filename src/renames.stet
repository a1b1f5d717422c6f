// Finds the earlier readings of a file that has a problem, when they were kept under another name.
//
// There are three ways, and each covers the others' gaps. A file that was already seen with its
// problem is known by its Stamp, which a move doesn't change. One that was also edited since the
// last look has a new Stamp, and is followed by the reported rename. But Linux reports nothing in a
// folder that was made or renamed a moment ago, so the files that vanish then are matched with
// those that turn up.
//
// A file that takes a vacated name keeps that name's readings, since it may be a save. If those
// turn out to have gone to another station's name, they're taken back.
import system
import unix { Change }
import ./moves/roster { Past, Roster, TurnedUp }
import ./moves/unchanged { Unchanged }
import ./pending { Pending }
import ./station { Reading }
import ./moves/strays { Strays }
import ./survey { Found }
import ./tally { Tally }

// The first half of a rename, with each file that it took.
data Departure { from: Text, files: Map<Text, Past>, may_be_unreported: Bool }

pub type Renames {
  pub roster: Roster = Roster(),
  // Each rename whose second half hasn't come, by its `move_id`.
  moved_away: Map<Int, Departure> = Map(),
  // Folders that were made or renamed, and haven't settled yet.
  new_folders: Set<Text> = Set(),
  // Folders that were moved away, and haven't settled yet.
  left_folders: Set<Text> = Set(),
  // The files of a renamed folder that haven't been listed under their new names.
  unlisted: Map<Text, Past> = Map(),
  strays: Strays = Strays(),
  pub readonly unchanged: Unchanged = Unchanged(),
}

pub fn Renames.new(take roster: Roster) -> Renames { Renames { roster } }

pub fn Renames.notice(edit self, change: Change, tally: Tally) {
  // Only a move can change a station's earlier readings.
  claim if not change.is_folder
      and not change.was_listed
      and change.kind is not :moved_away | :moved_here {
    every name: Text {
      if survey.is_station_name(name) {
        identical(@roster.earlier(name, tally), (old @roster).earlier(name, tally))
      }
    }
  }

  path = system.decode_file_name(change.name)
  if change.is_folder {
    @notice_folder(change, path, tally)
  } else {
    @notice_file(change, path, tally)
  }
}

fn Renames.notice_folder(edit self, change: Change, name: Str, tally: Tally) {
  if change.kind is :created | :moved_here {
    @new_folders.add(name)
    _ = @left_folders.swap_remove(name)
  }

  if change.kind is :moved_away {
    @left_folders.add(name)
    below = @roster.names_below(name)
    @identify(below)
    @depart(change.move_id, name, below, tally)
  } else if change.kind is :moved_here and @moved_away.swap_remove(change.move_id) is some(left) {
    @give_up_on_unlisted()
    for old_name, past in left.files {
      new_name = name + old_name[left.from.size..]
      @roster.identify(new_name, past)
      @roster.bring(past.origin, new_name)
      @roster.vacate(new_name)
      @unlisted[new_name] = past
    }
  } else if change.kind is :unreadable {
    // It can't be listed, so its files are taken to be there.
    prefix = "{name}/"
    for file in @unlisted.keys() {
      if file.starts_with(prefix) { @list(file, tally) }
    }
  }
}

fn Renames.notice_file(edit self, change: Change, name: Str, tally: Tally) {
  match change.kind {
    :moved_away => {
      @identify([name])
      @depart(change.move_id, name, [name], tally)
    }
    :removed => @roster.vacate(name)
    :created if change.was_listed => @list(name, tally)
    :created => @roster.fill(name, none, @new_folders, tally)
    :moved_here => if @moved_away.swap_remove(change.move_id) is some(left) {
      @identify([name])
      past = left.files.get(left.from)

      // An editor may have moved it aside, to write the next version under the old name.
      if past is some(moved) and not survey.is_station_name(name) {
        kept = @roster.past(left.from, tally) else moved
        @roster.put(left.from, Past { ..kept, turned_up: moved.turned_up })
      }

      @roster.fill(name, past, @new_folders, tally)
    } else {
      turned_up = if @new_folders.is_empty() { none } else { TurnedUp { name, was_moved: true } }
      @roster.fill(name, Past { turned_up }, @new_folders, tally)
    }
    :written | :closed_after_write | :metadata_changed | :unreadable | :watch_ended
      | :events_lost => {}
  }
}

// A file that turned up, and is moved or replaced before any look, has to find its stray by name
// now.
fn Renames.identify(edit self, leaving: [Text]) {
  if leaving.any(name => @roster.by_new_name.get(name)?.turned_up is not none) {
    @find_strays(Map())
  }
}

fn Renames.depart(edit self, move_id: Int, from: Str, names: [Text], tally: Tally) {
  claim every other: Text {
    identical(@roster.earlier(other, tally), (old @roster).earlier(other, tally))
  }

  var files = Map<Text, Past>()
  for name in names {
    if not @roster.emptied.has(name) and @roster.carried(name, tally) is some(past) {
      @roster.rule_out_as_stray(name)
      files[name] = past
    }

    @roster.vacate(name)
  }

  @moved_away[move_id] = Departure { from, files, may_be_unreported: not @new_folders.is_empty() }
}

// Notes a file that was found in a new folder. The same one may be listed twice.
fn Renames.list(edit self, name: Str, tally: Tally) {
  if @unlisted.swap_remove(name) is some(past) {
    @roster.fill(name, past, @new_folders, tally)
  } else if survey.is_station_name(name) and not @roster.is_occupied(name) {
    @roster.fill(name, Past { turned_up: TurnedUp { name, was_moved: true } }, @new_folders, tally)
  }
}

// Call this with all of a look's findings, before any is recorded.
pub fn Renames.find_strays(edit self, findings: Map<Text, Found>) {
  @give_up_on_unlisted()
  for move_id in @moved_away.keys() {
    if @moved_away[move_id].may_be_unreported and @moved_away.swap_remove(move_id) is some(left) {
      @strays.add(left.files)
    }
  }

  @strays.find_moves(findings, edit @roster)
}

// The names whose findings would cost a station its readings if they weren't to last. A file that
// has gone unreported may have its report still queued, and an empty one may be about to be
// written, since a move or a queue hides that it's open. Call this after `find_strays`.
pub fn Renames.doubtful(self, findings: Map<Text, Found>, tally: Tally) -> List<Text> {
  has_any_vanished = findings.any((name, found) => @roster.has_vanished(name, found))
  findings.filter_map((name, found) => {
    is_newly_empty = found.stamp?.stat.size == 0
      and found.finding is :readings(_)
      and @roster.past(name, tally)?.readings is not some([])

    // The two ends of an unreported move have to stay in one look.
    is_in_move =
      @roster.has_vanished(name, found) or (has_any_vanished and @roster.has_appeared(name, found))

    // So do those of a move in a closed folder, where the readings can't be had from the file.
    is_ahead_of_move = found.is_out_of_reach()
      and @roster.origins.other_home(@roster.origins.of(name), name) is some(home)
      and not findings.has(home.name)
    if is_newly_empty or is_in_move or is_ahead_of_move { name } else { none }
  })
}

// In a folder that can't be entered, every name seems to be that of a file that can't be read. One
// that Linux says has gone is taken to have, unless its readings would then be counted nowhere.
pub fn Renames.find_departed(self, edit findings: Map<Text, Found>, tally: Tally) {
  for name, edit found in findings {
    has_gone = found.is_out_of_reach() and (@left_folders.has(name) or @roster.emptied.has(name))
    if has_gone and @roster.carried(name, tally)?.readings is none { found.finding = :no_station }
  }
}

fn Renames.give_up_on_unlisted(edit self) {
  @strays.add(@unlisted)
  @unlisted.clear()
}

pub fn Renames.find_unchanged(edit self, findings: Map<Text, Found>) {
  @unchanged.find_moves(findings, edit @roster)
}

// The readings that a file has brought with it, if it has a problem and so can't speak for itself.
pub fn Renames.brought_by(self, name: Str, found: Found) -> List<Reading>? {
  if found.finding is not :problem(_) { return none }
  @unchanged.past_of(found)?.readings else @roster.by_new_name.get(name)?.readings
}

// Notes a finding that has been recorded.
pub fn Renames.note_look(edit self, name: Str, found: Found, tally: Tally) {
  @roster.note_look(name, found, @unchanged.past_of(found))
  @unchanged.note_look(name, found, @roster, tally)
}

// Call this once a look's findings are recorded. Returns the stations whose readings have moved to
// another, and must be taken from them.
pub fn Renames.take_left_behind(edit self, top: Path, pending: Pending) -> List<Text> {
  names = @roster.take_left_behind(top, pending)
  for name in names {
    if not pending.covers(name) { @unchanged.forget(name) }
  }

  names
}

// Call this after each look. What's known of a name is dropped once that name has settled, however
// busy the rest of the project is, or a file that's made there later would be given old readings.
pub fn Renames.forget_settled(edit self, pending: Pending) {
  @roster.forget_settled(pending)
  @new_folders.retain(name => pending.covers(name))
  @left_folders.retain(name => pending.covers(name))
  if @new_folders.is_empty() { @strays.give_up(@roster) }

  // When all is quiet, no file is between two names.
  if pending.is_empty() { @moved_away.clear() }
  @unchanged.forget_settled(pending)
}
