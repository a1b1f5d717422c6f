// Waits out the saves that are under way as a run starts, of which Linux has reported nothing. Such
// a file may be missing, empty or half written. If that were counted, and the save then brought a
// typo, the station's earlier readings would be gone.
import io
import tasks
import ./memory
import ./moves/roster { Roster }
import ./pending { open_file_time, settle_time }
import ./survey { Found }

// The Stats of the files at these names, once any that are missing have had a moment to come back.
pub fn wait_for_files(top: Path, names: [Text]) -> Map<Text, io.Stat?> {
  var stats = survey.stats_of_files(top, names)
  missing = names.filter(name => not stats.has(name))
  if missing.is_empty() { return stats }
  _ = tasks.sleep(settle_time)
  for name, stat in survey.stats_of_files(top, missing) { stats[name] = stat }
  stats
}

// The stations that a run's first look found with fewer readings than they had, in a file that may
// not be whole.
pub fn under_way(top: Path, findings: Map<Text, Found>, roster: Roster) -> List<Text> {
  folder = io.Folder.open_to_read(top)
  findings.filter_map((name, found) => {
    is_at_risk = memory.would_shorten(roster, name, found) and is_whole(folder, name, found) != true
    if is_at_risk { name } else { none }
  })
}

// None if that can't be told, as for another user's file.
fn is_whole(folder: io.Folder, name: Str, found: Found) -> Bool? {
  stat = found.stamp?.stat else return false
  if stat.size == 0 { return false }

  // In this order, a writer that has finished since the look is noticed too.
  (is_open, now) = (folder.is_open_for_writing(name), folder.stat(name)) catch _ { return none }
  if now == stat { is_open.map(open => not open) } else { false }
}

// A single count's second look, at the stations whose saves may be under way. They share one wait.
pub fn look_again(top: Path, first_look: Map<Text, Found>, roster: Roster) -> Map<Text, Found> {
  var second_look = look_after(open_file_time, top, under_way(top, first_look, roster))
  if second_look.is_empty() { return second_look }

  // A file that has only now gone missing gets a moment to come back.
  newly_missing =
    second_look.filter((name, found) => found.stamp is none and first_look[name].stamp is not none)
  for name, found in look_after(settle_time, top, newly_missing.keys()) {
    second_look[name] = found
  }

  // A file that's found again unchanged counts as it was found, and only under that name.
  first_stamps = Set.of(first_look.filter_map((_, found) => found.stamp))
  second_look.retain((_, found) => not (found.stamp is some(known) and first_stamps.has(known)))
  second_look
}

// What a second look counts as. If another save has begun, there's no more time to wait, so that
// station stays as it was.
pub fn stop_waiting(
  top: Path,
  take second_look: Map<Text, Found>,
  roster: Roster,
) -> Map<Text, Found> {
  folder = io.Folder.open_to_read(top)
  for name, edit found in second_look {
    is_in_next_save = found.stamp is not none
      and memory.would_shorten(roster, name, found)
      and is_whole(folder, name, found) == false
    if is_in_next_save and memory.restored(roster, name) is some(readings) {
      found.finding = :readings(readings)
    }
  }

  second_look
}

// What's at these names after a wait, if there are any, and not what's below them.
fn look_after(wait: Duration, top: Path, names: [Text]) -> Map<Text, Found> {
  if names.is_empty() { return Map() }
  _ = tasks.sleep(wait)
  wanted = Set.of(names)
  survey.look_at(top, names, () => {}).filter((name, _) => wanted.has(name))
}
