// Finds the earlier readings of a file that has a problem, when they were kept under another name.
//
// There are two ways, and each covers the other's gap. A file that was already seen with its
// problem is known by its Stat, which a move doesn't change. That works when Linux reports no
// rename, as for a move into a folder that was made a moment ago. A file that was also edited since
// the last look has a new Stat, and is followed by the reported rename. An inode alone would be no
// good, since editors free and reuse them at every save.
import io
import system
import unix { Change }
import ./station { Reading }
import ./survey
import ./tally { Tally }

pub type Renames {
  // The old name in each rename whose second half hasn't come yet, by its `move_id`.
  moved_away: Map<Int, Text>,
  by_new_name: Map<Text, List<Reading>>,
  by_stat: Map<io.Stat, List<Reading>>,
  // The Stat of each file that has a problem now.
  stats: Map<Text, io.Stat>,
}

pub fn Renames.new() -> Renames {
  Renames { moved_away: Map(), by_new_name: Map(), by_stat: Map(), stats: Map() }
}

pub fn Renames.notice(edit self, change: Change, tally: Tally) {
  name = system.decode_file_name(change.name)
  if change.kind is :moved_away { @moved_away[change.move_id] = name }
  if change.kind is :moved_here and @moved_away.swap_remove(change.move_id) is some(from) {
    if change.is_folder {
      for known in tally.stations.keys() + @by_new_name.keys() {
        if known.strip_prefix("{from}/") is some(rest) { @carry(known, "{name}/{rest}", tally) }
      }
    } else if survey.is_station_name(name) {
      @carry(from, name, tally)
    }
  }
}

fn Renames.carry(edit self, from: Str, to: Str, tally: Tally) {
  readings = @by_new_name.get(from) else tally.stations.get(from) else return
  @by_new_name[to] = readings
}

// Call this for each finding before it's recorded. Returns the readings that the file brought with
// it, if it has a problem and so can't speak for itself.
pub fn Renames.brought_by(
  edit self,
  name: Str,
  found: survey.Found,
  tally: Tally,
) -> List<Reading>? {
  carried = @by_new_name.swap_remove(name)
  _ = @stats.swap_remove(name)
  if found.finding is not :problem(_) { return none }
  stat = found.stat else return carried
  brought = @by_stat.get(stat) else carried
  if (brought else tally.stations.get(name)) is some(earlier) {
    @by_stat[stat] = earlier
    @stats[name] = stat
  }

  brought
}

// Call this when every change has been looked at, so that no file is between two names.
pub fn Renames.forget_finished(edit self) {
  @moved_away.clear()
  @by_new_name.clear()
  in_use = Set.of(@stats.values())
  @by_stat.retain((stat, _) => in_use.has(stat))
}
