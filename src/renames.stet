// Finds the earlier readings of a file that has a problem, when they were kept under another name.
//
// There are three ways, and each covers the others' gaps. A file that was already seen with its
// problem is known by its Stamp, which a move doesn't change. One that was also edited since the
// last look has a new Stamp, and is followed by the reported rename. But Linux reports nothing in a
// folder that was made or renamed a moment ago, so the files that vanish then are matched with
// those that turn up.
//
// A file that takes a vacated name keeps that name's readings, since it may be a save. If those
// turn out to have gone to another station's name, they're taken back.
import io
import system
import unix { Change }
import ./last_good { Remembered }
import ./origins { Origin, Origins }
import ./pending { Pending }
import ./stamp { Fingerprint, Stamp }
import ./station { Reading }
import ./strays { Arrival, Stray }
import ./survey { Found }
import ./tally { Tally }

// What a file was at the last look. A file that's new since then has no readings and no Stamp.
data Past {
  readings: List<Reading>? = none,
  origin: Origin? = none,
  stamp: Stamp? = none,
  turned_up: TurnedUp? = none,
}

// How a file first appeared, if it may be a stray.
data TurnedUp { name: Text, was_moved: Bool }

// The first half of a rename, with each file that it took.
data Departure { from: Text, files: Map<Text, Past>, may_be_unreported: Bool }

pub type Renames {
  // Every station file at its last look, with its Stamp if it could be reached.
  seen: Map<Text, Stamp?> = Map(),
  // The files that have been made or renamed since then.
  by_new_name: Map<Text, Past> = Map(),
  // Names whose files have gone since then. Each keeps its readings until the next look, since this
  // may be the first half of a save.
  emptied: Set<Text> = Set(),
  // Each rename whose second half hasn't come, by its `move_id`.
  moved_away: Map<Int, Departure> = Map(),
  // Folders that were made or renamed, and haven't settled yet.
  new_folders: Set<Text> = Set(),
  // Folders that were moved away, and haven't settled yet.
  left_folders: Set<Text> = Set(),
  // The files of a renamed folder that haven't been listed under their new names.
  unlisted: Map<Text, Past> = Map(),
  strays: List<Stray> = [],
  by_stat: Map<io.Stat, Past> = Map(),
  // The Stat of each file that has a problem now.
  stats: Map<Text, io.Stat> = Map(),
  origins: Origins = Origins(),
}

// Starts with an earlier run's readings, for the files that `stats` says are still there. They're
// held as if they'd been moved there, so they only count if a look finds a problem.
pub fn Renames.new(remembered: Map<Text, Remembered>, stats: Map<Text, io.Stat?>) -> Renames {
  var renames = Renames {}
  for name, station in remembered {
    stat = stats.get(name) else continue
    checksum = stamp.checksum_of(station.readings)
    renames.by_new_name[name] = Past {
      readings: station.readings,
      origin: station.file.map(file => renames.origins.make(Fingerprint { ..file, checksum })),
      stamp: stat.map(known => Stamp { stat: known }),
    }
  }

  renames
}

spec fn Renames.is_at_rest(self, name: Str) -> Bool {
  @seen.has(name)
    and not @by_new_name.has(name)
    and @origins.other_home(@origins.of(name), name) is none
}

// What a typo would keep under each station's name. That includes readings which aren't counted
// there yet, since the file is still settling.
pub fn Renames.to_remember(self, tally: Tally) -> Map<Text, Remembered> {
  // A station that no move has touched is remembered just as it's counted.
  claim every name, readings in tally.stations {
    if survey.is_station_name(name) and @is_at_rest(name) {
      result.get(name) is some(station) and identical(station.readings, readings)
    }
  }

  var stations = Map<Text, Remembered>()
  for name in tally.stations.keys() + @by_new_name.keys() {
    if survey.is_station_name(name) and @carried(name, tally) is some(past) {
      readings = past.readings else continue
      stations[name] = Remembered { readings, file: past.origin?.file }
    }
  }

  stations
}

// The readings that a typo under this name would keep, going by the changes noticed so far.
pub spec fn Renames.earlier(self, name: Str, tally: Tally) -> List<Reading>? {
  @by_new_name.get(name)?.readings else tally.stations.get(name)
}

// The readings that this very file had, if it was already seen with a problem and is unchanged.
pub spec fn Renames.recalled(self, found: Found) -> List<Reading>? {
  @unchanged_past(found)?.readings
}

fn Renames.unchanged_past(self, found: Found) -> read Past? {
  now = try found.stamp
  past = try @by_stat.get(now.stat)
  if now.is_unchanged_from(try past.stamp) { past } else { none }
}

fn Renames.earlier_origin(self, name: Str) -> Origin? {
  @by_new_name.get(name)?.origin else @origins.of(name)
}

fn Renames.past(self, name: Str, tally: Tally) -> Past? {
  if @by_new_name.get(name) is some(past) { return past }
  stamp = try @seen.get(name)
  Past { readings: tally.stations.get(name), origin: @origins.of(name), stamp }
}

// What a file takes along when it leaves this name. That's no readings, if they've already left.
fn Renames.carried(self, name: Str, tally: Tally) -> Past? {
  past = try @past(name, tally)
  home = @origins.other_home(past.origin, name) else return past

  // A file under any other name may yet take them back, unless a good file has taken them over.
  if not survey.is_station_name(name) and not home.is_final { return past }
  Past { ..past, readings: none, origin: none }
}

// Notes that a move has brought readings here. Other names than stations' only pass them on.
fn Renames.bring(edit self, origin: Origin?, name: Str) {
  if survey.is_station_name(name) { @origins.move_to(origin, name) }
}

pub fn Renames.notice(edit self, change: Change, tally: Tally) {
  // Only a move can change a station's earlier readings.
  claim if not change.is_folder
      and not change.was_listed
      and change.kind is not :moved_away | :moved_here {
    every name: Text {
      if survey.is_station_name(name) {
        identical(@earlier(name, tally), (old self).earlier(name, tally))
      }
    }
  }

  path = system.decode_file_name(change.name)
  if change.is_folder {
    @notice_folder(change, path, tally)
  } else {
    @notice_file(change, path, tally)
  }
}

fn Renames.notice_folder(edit self, change: Change, name: Str, tally: Tally) {
  prefix = "{name}/"
  if change.kind is :created | :moved_here {
    @new_folders.add(name)
    _ = @left_folders.swap_remove(name)
  }

  if change.kind is :moved_away {
    @left_folders.add(name)
    below = (@seen.keys() + @by_new_name.keys()).filter(file => file.starts_with(prefix))
    @identify(below)
    @depart(change.move_id, name, Set.of(below).keys(), tally)
  } else if change.kind is :moved_here and @moved_away.swap_remove(change.move_id) is some(left) {
    @give_up_on_unlisted()
    for old_name, past in left.files {
      new_name = name + old_name[left.from.size..]
      @by_new_name[new_name] = Past { ..past, turned_up: none }
      @bring(past.origin, new_name)
      @emptied.add(new_name)
      @unlisted[new_name] = past
    }
  } else if change.kind is :unreadable {
    // It can't be listed, so its files are taken to be there.
    for file in @unlisted.keys() {
      if file.starts_with(prefix) { @list(file, tally) }
    }
  }
}

fn Renames.notice_file(edit self, change: Change, name: Str, tally: Tally) {
  match change.kind {
    :moved_away => {
      @identify([name])
      @depart(change.move_id, name, [name], tally)
    }
    :removed => @emptied.add(name)
    :created if change.was_listed => @list(name, tally)
    :created => @fill(name, none, tally)
    :moved_here => if @moved_away.swap_remove(change.move_id) is some(left) {
      @identify([name])
      past = left.files.get(left.from)

      // An editor may have moved it aside, to write the next version under the old name.
      if past is some(moved) and not survey.is_station_name(name) {
        kept = @past(left.from, tally) else moved
        @by_new_name[left.from] = Past { ..kept, turned_up: moved.turned_up }
      }

      @fill(name, past, tally)
    } else {
      turned_up = if @new_folders.is_empty() { none } else { TurnedUp { name, was_moved: true } }
      @fill(name, Past { turned_up }, tally)
    }
    :written | :closed_after_write | :metadata_changed | :unreadable | :watch_ended
      | :events_lost => {}
  }
}

// A file that turned up, and is moved or replaced before any look, has to find its stray by name
// now.
fn Renames.identify(edit self, leaving: [Text]) {
  if leaving.any(name => @by_new_name.get(name)?.turned_up is not none) { @find_strays(Map()) }
}

fn Renames.depart(edit self, move_id: Int, from: Str, names: [Text], tally: Tally) {
  claim every other: Text {
    identical(@earlier(other, tally), (old self).earlier(other, tally))
  }

  var files = Map<Text, Past>()
  for name in names {
    if not @emptied.has(name) and @carried(name, tally) is some(past) {
      if edit @by_new_name.get(name) is some(left) { left.turned_up = none }
      files[name] = past
    }

    @emptied.add(name)
  }

  @moved_away[move_id] = Departure { from, files, may_be_unreported: not @new_folders.is_empty() }
}

// Notes a file that was found in a new folder. The same one may be listed twice.
fn Renames.list(edit self, name: Str, tally: Tally) {
  if @unlisted.swap_remove(name) is some(past) {
    @fill(name, past, tally)
  } else if survey.is_station_name(name) and not @is_occupied(name) {
    @fill(name, Past { turned_up: TurnedUp { name, was_moved: true } }, tally)
  }
}

fn Renames.is_occupied(self, name: Str) -> Bool {
  (@seen.has(name) or @by_new_name.has(name)) and not @emptied.has(name)
}

// Notes that a file has taken this name. Unless it brings readings, it's a save of the station
// that had the name, and keeps those. Other names only pass readings on, as in a swap.
fn Renames.fill(edit self, name: Str, brought: Past?, tally: Tally) {
  claim if survey.is_station_name(name) {
    identical(@earlier(name, tally), brought?.readings else (old self).earlier(name, tally))
  }

  claim every other: Text {
    other == name or identical(@earlier(other, tally), (old self).earlier(other, tally))
  }

  was_occupied = @is_occupied(name)
  _ = @emptied.swap_remove(name)
  var past = brought else Past {}
  @bring(past.origin, name)
  if past.readings is none and survey.is_station_name(name) {
    before = @past(name, tally) else Past {}

    // It takes over the readings but not the Stamp, which would lead to the file that was here.
    past = Past {
      ..past,
      readings: before.readings,
      origin: before.origin,
      turned_up: past.turned_up else before.turned_up,
    }

    // This may be the second half of a save whose first half wasn't reported.
    is_unsure = not was_occupied and survey.any_enclosing(name, path => @new_folders.has(path))
    if is_unsure and past.turned_up is none { past.turned_up = TurnedUp { name, was_moved: false } }
  }

  @by_new_name[name] = past
}

// The stations that renames have led to, which a listing can't show if their folder is unreadable.
pub fn Renames.new_names(self) -> List<Text> {
  @by_new_name.keys().filter(name => survey.is_station_name(name) and not @emptied.has(name))
}

// Call this with all of a look's findings, before any is recorded.
pub fn Renames.find_strays(edit self, findings: Map<Text, Found>) {
  @give_up_on_unlisted()
  for move_id in @moved_away.keys() {
    if @moved_away[move_id].may_be_unreported and @moved_away.swap_remove(move_id) is some(left) {
      add_strays(edit @strays, left.files)
    }
  }

  if @strays.is_empty() { return }
  arrivals = @by_new_name.filter_map((name, past) => {
    turned_up = try past.turned_up
    if not survey.is_station_name(name) { return none }
    Arrival {
      name,
      first_name: turned_up.name,
      stamp: findings.get(name)?.stamp,
      was_moved: turned_up.was_moved,
    }
  })

  for (arrival, stray) in strays.pair_up(edit @strays, arrivals) {
    // Since it vanished, its readings may have been found with the file whose name it had taken.
    home = @origins.other_home(stray.origin, stray.name)
    is_outdated = home is some(other) and not @by_new_name.has(other.name)
    if not is_outdated { @bring(stray.origin, arrival.name) }
    edit past = @by_new_name[arrival.name]
    past.turned_up = none
    if stray.readings is not none { past = past_of(stray) }
  }
}

// The names whose findings would cost a station its readings if they weren't to last. A file that
// has gone unreported may have its report still queued, and an empty one may be about to be
// written, since a move or a queue hides that it's open. Call this after `find_strays`.
pub fn Renames.doubtful(self, findings: Map<Text, Found>, tally: Tally) -> List<Text> {
  has_any_vanished = findings.any((name, found) => @has_vanished(name, found))
  findings.filter_map((name, found) => {
    is_newly_empty = found.stamp?.stat.size == 0
      and found.finding is :readings(_)
      and @past(name, tally)?.readings is not some([])

    // The two ends of an unreported move have to stay in one look.
    is_in_move = @has_vanished(name, found) or (has_any_vanished and @has_appeared(name, found))

    // So do those of a move in a closed folder, where the readings can't be had from the file.
    is_ahead_of_move = found.is_out_of_reach()
      and @origins.other_home(@origins.of(name), name) is some(home)
      and not findings.has(home.name)
    if is_newly_empty or is_in_move or is_ahead_of_move { name } else { none }
  })
}

// The readings that an earlier run left for this name, until it's looked at or they turn up
// elsewhere.
pub fn Renames.remembered(self, name: Str) -> read List<Reading>? {
  past = try @by_new_name.get(name)
  if @origins.other_home(past.origin, name) is none { past.readings } else { none }
}

// Whether this finding would leave a station with fewer readings than those.
pub fn Renames.would_shorten(self, name: Str, found: Found) -> Bool {
  earlier = @remembered(name) else return false
  match found.finding {
    :readings(readings) => readings.size < earlier.size
    :no_station => not earlier.is_empty()
    :problem(_) | :not_file(_) => false
  }
}

// Whether a station's file has gone from this name, with no report of it so far.
fn Renames.has_vanished(self, name: Str, found: Found) -> Bool {
  found.finding is :no_station and @is_occupied(name)
}

// Whether a file has come to this name, with no report of it so far.
fn Renames.has_appeared(self, name: Str, found: Found) -> Bool {
  found.finding is not :no_station and not @seen.has(name) and not @by_new_name.has(name)
}

// Linux says nothing at all of a move from another machine, or when its queue overflows. Such a
// file may have vanished a minute before another was made, so an inode alone can't link them.
pub fn Renames.find_silent_moves(edit self, findings: Map<Text, Found>, tally: Tally) {
  var vanished = List<Stray>(), arrivals = List<Arrival>()
  for name, found in findings {
    if @has_vanished(name, found) and @carried(name, tally) is some(past) {
      vanished.push(past.as_stray(name))
    } else if @has_appeared(name, found) {
      arrivals.push(Arrival { name, first_name: name, stamp: found.stamp, was_moved: false })
    }
  }

  if vanished.is_empty() { return }
  for (arrival, stray) in strays.pair_up(edit vanished, arrivals) {
    @by_new_name[arrival.name] = past_of(stray)
  }
}

fn Past.as_stray(self, name: Str) -> Stray {
  Stray { name, stamp: @stamp, readings: @readings, origin: @origin }
}

fn past_of(stray: Stray) -> Past {
  Past { readings: stray.readings, origin: stray.origin, stamp: stray.stamp }
}

// A file that's found unchanged has brought its readings along, whatever was reported. Call this
// with the findings that are about to be recorded.
pub fn Renames.find_unchanged(edit self, findings: Map<Text, Found>) {
  for name, found in findings {
    if found.finding is :problem(_) { @bring(@unchanged_past(found)?.origin, name) }
  }

  // The good files come last, since they're counted whatever is decided here.
  held = @origins.all() + @by_new_name.filter_map((_, past) => past.origin)
  by_file = Map.of(held, origin => (origin.file, origin))
  for name, found in findings {
    if found.finding is :readings(_) and found.stamp is some(now) {
      (files, own) = (now.possible_fingerprints(), @earlier_origin(name))
      is_own = own is some(origin) and files.has(origin.file)
      unchanged = if is_own { own } else { files.filter_map(file => by_file.get(file)).first() }
      @bring(unchanged, name)
      @origins.settle(unchanged else own, name)
    }
  }

  @by_stat.retain((_, past) => not @origins.is_taken_over(past.origin))
}

// In a folder that can't be entered, every name seems to be that of a file that can't be read. One
// that Linux says has gone is taken to have, unless its readings would then be counted nowhere.
pub fn Renames.find_departed(self, edit findings: Map<Text, Found>, tally: Tally) {
  for name, edit found in findings {
    has_gone = found.is_out_of_reach() and (@left_folders.has(name) or @emptied.has(name))
    if has_gone and @carried(name, tally)?.readings is none { found.finding = :no_station }
  }
}

fn Renames.give_up_on_unlisted(edit self) {
  add_strays(edit @strays, @unlisted)
  @unlisted.clear()
}

// A file that had only just turned up is left out, since its first departure still stands for it.
fn add_strays(edit all: List<Stray>, files: Map<Text, Past>) {
  for name, past in files {
    is_lost_already = past.readings is none and past.turned_up?.was_moved == true
    if survey.is_station_name(name) and not is_lost_already { all.push(past.as_stray(name)) }
  }
}

// Call this for each finding before it's recorded. Returns the readings that the file brought with
// it, if it has a problem and so can't speak for itself.
pub fn Renames.brought_by(edit self, name: Str, found: Found, tally: Tally) -> List<Reading>? {
  claim if found.finding is :problem(_) {
    identical(
      result else tally.stations.get(name),
      (old self).recalled(found) else (old self).earlier(name, tally),
    )
  } else {
    result is none
  }

  _ = @stats.swap_remove(name)
  if found.finding is :no_station or not survey.is_station_name(name) {
    _ = @seen.swap_remove(name)
  } else {
    @seen[name] = found.stamp
  }

  origin = @origin_of(name, found)
  @origins.set(name, origin)
  if found.finding is not :problem(_) { return none }
  carried = @by_new_name.get(name)?.readings
  now = found.stamp else return carried
  brought = @unchanged_past(found)?.readings else carried
  if (brought else tally.stations.get(name)) is some(readings) {
    @by_stat[now.stat] = Past { readings, origin, stamp: now }
    @stats[name] = now.stat
  }

  brought
}

// Where the readings come from that a station will have, once this finding is recorded.
fn Renames.origin_of(edit self, name: Str, found: Found) -> Origin? {
  match found.finding {
    :readings(_) => @origins.make(try found.stamp?.fingerprint())
    :problem(_) => {
      if found.stamp is none { return @earlier_origin(name) }
      if @unchanged_past(found) is some(past) { return past.origin }
      earlier = try @earlier_origin(name)

      // A swap is reported as a move here and back, though it leaves a file under both names.
      is_swapped = @emptied.has(name) and @by_new_name.has(name)
      if is_swapped { @origins.make(earlier.file) } else { earlier }
    }
    :not_file(_) | :no_station => none
  }
}

// Call this once a look's findings are recorded. Returns the stations whose readings have moved to
// another, and must be taken from them.
pub fn Renames.take_left_behind(edit self, top: Path, pending: Pending) -> List<Text> {
  var names = List<Text>()
  for (name, home) in @origins.left_behind() {
    if @is_hard_link(name, home.name, top, pending) {
      @origins.forget_move(name)
      continue
    }

    if pending.covers(name) {
      // Until one end of a move has been looked at, the readings are counted where they were.
      if pending.covers(home.name) and not home.is_final { continue }
      _ = @seen.swap_remove(name)
    } else if @stats.swap_remove(name) is some(stat) {
      _ = @by_stat.swap_remove(stat)
    }

    @origins.set(name, none)
    names.push(name)
  }

  names
}

// Whether one file is under both names, so that there was no move. If the first name is due to be
// read again, that may only be because its folder was touched, so the disk is asked.
fn Renames.is_hard_link(self, name: Str, other: Str, top: Path, pending: Pending) -> Bool {
  // Two names that can't be reached have no Stamps, which doesn't make them alike.
  some(some(seen)) = @seen.get(name) else return false
  name != other
    and @seen.get(other) == some(some(seen))
    and (not pending.covers(name) or survey.is_in_place(top, name, seen.stat))
}

// Call this after each look. What's known of a name is dropped once that name has settled, however
// busy the rest of the project is, or a file that's made there later would be given old readings.
pub fn Renames.forget_settled(edit self, pending: Pending) {
  @by_new_name.retain((name, _) => may_change(name, pending))
  @emptied.retain(name => may_change(name, pending))
  @new_folders.retain(name => pending.covers(name))
  @left_folders.retain(name => pending.covers(name))
  if @new_folders.is_empty() and @by_new_name.all((_, past) => past.turned_up is none) {
    @strays.clear()
  }

  if not pending.is_empty() { return }

  // No file is between two names now.
  @moved_away.clear()
  @origins.forget_moves()
  in_use = Set.of(@stats.values())
  @by_stat.retain((stat, _) => in_use.has(stat))
}

// Nothing waits for a name that isn't a station's, so that lasts until all is quiet.
fn may_change(name: Str, pending: Pending) -> Bool {
  if survey.is_station_name(name) { pending.covers(name) } else { not pending.is_empty() }
}
