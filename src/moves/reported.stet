// Follows the changes that Linux reports, so that a file keeps its readings through a rename even
// if it has been edited since the last look. One whose arrival is never reported becomes a stray.
import system
import unix { Change }
import ../pending { Pending }
import ../survey { Found }
import ../tally { Tally }
import ./roster { Past, Roster, TurnedUp }
import ./strays { Strays }

// The first half of a rename, with each file that it took.
data Departure { from: Text, files: Map<Text, Past>, may_be_unreported: Bool }

pub type Reported {
  // Each rename whose second half hasn't come, by its `move_id`.
  moved_away: Map<Int, Departure> = Map(),
  // Folders that were made or renamed, and haven't settled yet.
  new_folders: Set<Text> = Set(),
  // Folders that were moved away, and haven't settled yet.
  left_folders: Set<Text> = Set(),
  // The files of a renamed folder that haven't been found under their new names yet.
  expected: Map<Text, Past> = Map(),
  strays: Strays = Strays(),
}

pub fn Reported.new() -> Reported { Reported {} }

pub fn Reported.notice(edit self, change: Change, edit roster: Roster, tally: Tally) {
  // Only a move can change a station's earlier readings.
  claim if not change.is_folder
      and not change.was_listed
      and change.kind is not :moved_away | :moved_here {
    every name: Text {
      if survey.is_station_name(name) {
        identical(roster.earlier(name, tally), (old roster).earlier(name, tally))
      }
    }
  }

  path = system.decode_file_name(change.name)
  if change.is_folder {
    @notice_folder(change, path, edit roster, tally)
  } else {
    @notice_file(change, path, edit roster, tally)
  }
}

fn Reported.notice_folder(edit self, change: Change, name: Str, edit roster: Roster, tally: Tally) {
  if change.kind is :created | :moved_here {
    @new_folders.add(name)
    _ = @left_folders.swap_remove(name)
  }

  if change.kind is :moved_away {
    @left_folders.add(name)
    below = roster.names_below(name)
    @pair_early(below, edit roster)
    @depart(change.move_id, name, below, edit roster, tally)
  } else if change.kind is :moved_here and @moved_away.swap_remove(change.move_id) is some(left) {
    @give_up_on_expected()
    for old_name, past in left.files {
      new_name = name + old_name[left.from.size..]
      roster.identify(new_name, past)
      roster.bring(past.origin, new_name)
      roster.vacate(new_name)
      @expected[new_name] = past
    }
  } else if change.kind is :unreadable {
    // It can't be looked into, so its files are taken to be there.
    prefix = "{name}/"
    for file in @expected.keys() {
      if file.starts_with(prefix) { @notice_in_new_folder(file, edit roster, tally) }
    }
  }
}

fn Reported.notice_file(edit self, change: Change, name: Str, edit roster: Roster, tally: Tally) {
  match change.kind {
    :moved_away => {
      @pair_early([name], edit roster)
      @depart(change.move_id, name, [name], edit roster, tally)
    }
    :removed => roster.vacate(name)
    :created if change.was_listed => @notice_in_new_folder(name, edit roster, tally)
    :created => roster.fill(name, none, @new_folders, tally)
    :moved_here => if @moved_away.swap_remove(change.move_id) is some(left) {
      @pair_early([name], edit roster)
      past = left.files.get(left.from)

      // An editor may have moved it aside, to write the next version under the old name.
      if past is some(moved) and not survey.is_station_name(name) {
        kept = roster.past(left.from, tally) else moved
        roster.put(left.from, Past { ..kept, turned_up: moved.turned_up })
      }

      roster.fill(name, past, @new_folders, tally)
    } else {
      turned_up = if @new_folders.is_empty() { none } else { TurnedUp { name, was_moved: true } }
      roster.fill(name, Past { turned_up }, @new_folders, tally)
    }
    :written | :closed_after_write | :metadata_changed | :unreadable | :watch_ended
      | :events_lost => {}
  }
}

// A file that turned up, and is moved or replaced before any look, has to find its stray by name
// now.
fn Reported.pair_early(edit self, leaving: [Text], edit roster: Roster) {
  if leaving.any(name => roster.by_new_name.get(name)?.turned_up is not none) {
    @find_strays(Map(), edit roster)
  }
}

fn Reported.depart(
  edit self,
  move_id: Int,
  from: Str,
  names: [Text],
  edit roster: Roster,
  tally: Tally,
) {
  claim every other: Text {
    identical(roster.earlier(other, tally), (old roster).earlier(other, tally))
  }

  var files = Map<Text, Past>()
  for name in names {
    if not roster.emptied.has(name) and roster.carried(name, tally) is some(past) {
      roster.rule_out_as_stray(name)
      files[name] = past
    }

    roster.vacate(name)
  }

  @moved_away[move_id] = Departure { from, files, may_be_unreported: not @new_folders.is_empty() }
}

// Notes a file that was found in a new folder. The same one may be found twice.
fn Reported.notice_in_new_folder(edit self, name: Str, edit roster: Roster, tally: Tally) {
  if @expected.swap_remove(name) is some(past) {
    roster.fill(name, past, @new_folders, tally)
  } else if survey.is_station_name(name) and not roster.is_occupied(name) {
    roster.fill(name, Past { turned_up: TurnedUp { name, was_moved: true } }, @new_folders, tally)
  }
}

// Stops waiting for the arrivals that may never be reported, and looks for those files as strays.
pub fn Reported.find_strays(edit self, findings: Map<Text, Found>, edit roster: Roster) {
  @give_up_on_expected()
  for move_id in @moved_away.keys() {
    if @moved_away[move_id].may_be_unreported and @moved_away.swap_remove(move_id) is some(left) {
      @strays.add(left.files)
    }
  }

  @strays.find_moves(findings, edit roster)
}

fn Reported.give_up_on_expected(edit self) {
  @strays.add(@expected)
  @expected.clear()
}

// In a folder that can't be entered, every name seems to be that of a file that can't be read. One
// that Linux says has gone is taken to have, unless its readings would then be counted nowhere.
pub fn Reported.find_departed(self, edit findings: Map<Text, Found>, roster: Roster, tally: Tally) {
  for name, edit found in findings {
    has_gone = found.is_out_of_reach() and (@left_folders.has(name) or roster.emptied.has(name))
    if has_gone and roster.carried(name, tally)?.readings is none { found.finding = :no_station }
  }
}

pub fn Reported.forget_settled(edit self, pending: Pending, roster: Roster) {
  @new_folders.retain(name => pending.covers(name))
  @left_folders.retain(name => pending.covers(name))
  if @new_folders.is_empty() { @strays.give_up(roster) }

  // When all is quiet, no file is between two names.
  if pending.is_empty() { @moved_away.clear() }
}
