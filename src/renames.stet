// Finds the earlier readings of a file that has a problem, when they were kept under another name.
//
// There are two ways, and each covers the other's gap. A file that was already seen with its
// problem is known by its Stat, which a move doesn't change. That works when Linux reports no
// rename, as for a move into a folder that was made a moment ago. A file that was also edited since
// the last look has a new Stat, and is followed by the reported rename. An inode alone would be no
// good, since editors free and reuse them at every save.
import io
import system
import unix { Change }
import ./pending { Pending }
import ./station { Reading }
import ./survey
import ./tally { Tally }

pub type Renames {
  // The old name in each rename whose second half hasn't come yet, by its `move_id`.
  moved_away: Map<Int, Text>,
  by_new_name: Map<Text, List<Reading>>,
  // Names whose files have gone since the last look. Each keeps its readings until the next one,
  // since this may be the first half of a save.
  emptied: Set<Text>,
  by_stat: Map<io.Stat, List<Reading>>,
  // The Stat of each file that has a problem now.
  stats: Map<Text, io.Stat>,
}

pub fn Renames.new() -> Renames {
  Renames { moved_away: Map(), by_new_name: Map(), emptied: Set(), by_stat: Map(), stats: Map() }
}

pub fn Renames.notice(edit self, change: Change, tally: Tally) {
  name = system.decode_file_name(change.name)
  if change.kind is :moved_away { @moved_away[change.move_id] = name }
  if not change.is_folder {
    if change.kind is :moved_away | :removed { @emptied.add(name) }
    if change.kind is :moved_here | :created { @fill(name) }
  }

  if change.kind is :moved_here and @moved_away.swap_remove(change.move_id) is some(from) {
    if change.is_folder { @move_folder(from, name, tally) } else { @carry(from, name, tally) }
  }
}

// Readings are carried through other names too, as in a swap, but only a station's name keeps them
// for its next file.
fn Renames.fill(edit self, name: Str) {
  _ = @emptied.swap_remove(name)
  if not survey.is_station_name(name) { _ = @by_new_name.swap_remove(name) }
}

fn Renames.move_folder(edit self, from: Str, to: Str, tally: Tally) {
  for known in Set.of(tally.stations.keys() + @by_new_name.keys()) {
    rest = known.strip_prefix("{from}/") else continue
    moved = "{to}/{rest}"
    @carry(known, moved, tally)
    if @emptied.has(known) { @emptied.add(moved) } else { _ = @emptied.swap_remove(moved) }
    @emptied.add(known)
  }
}

fn Renames.carry(edit self, from: Str, to: Str, tally: Tally) {
  readings = @by_new_name.get(from) else tally.stations.get(from) else return
  @by_new_name[to] = readings
}

// The stations that renames have led to, which a listing can't show if their folder is unreadable.
pub fn Renames.new_names(self) -> List<Text> {
  @by_new_name.keys().filter(name => survey.is_station_name(name) and not @emptied.has(name))
}

// Call this for each finding before it's recorded. Returns the readings that the file brought with
// it, if it has a problem and so can't speak for itself.
pub fn Renames.brought_by(
  edit self,
  name: Str,
  found: survey.Found,
  tally: Tally,
) -> List<Reading>? {
  carried = @by_new_name.swap_remove(name)
  _ = @stats.swap_remove(name)
  if found.finding is not :problem(_) { return none }
  stat = found.stat else return carried
  brought = @by_stat.get(stat) else carried
  if (brought else tally.stations.get(name)) is some(earlier) {
    @by_stat[stat] = earlier
    @stats[name] = stat
  }

  brought
}

// Call this after each look. What's known of a name is dropped once that name has settled, however
// busy the rest of the project is, or a file that's made there later would be given old readings.
pub fn Renames.forget_settled(edit self, pending: Pending) {
  @by_new_name.retain((name, _) => may_change(name, pending))
  @emptied.retain(name => may_change(name, pending))
  if not pending.is_empty() { return }

  // No file is between two names now.
  @moved_away.clear()
  in_use = Set.of(@stats.values())
  @by_stat.retain((stat, _) => in_use.has(stat))
}

// Nothing waits for a name that isn't a station's, so that lasts until all is quiet.
fn may_change(name: Str, pending: Pending) -> Bool {
  if survey.is_station_name(name) { pending.covers(name) } else { not pending.is_empty() }
}
