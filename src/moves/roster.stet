// Which file is under each name, and which readings it would keep if it had a typo. The other
// modules in this folder each find moves in their own way, and write what they find here.
//
// A file that takes a vacated name keeps that name's readings, since it may be a save. If those
// turn out to have gone to another station's name, they're taken back.
import ../pending { Pending }
import ../stamp { Stamp }
import ../station { Reading }
import ../survey { Found }
import ../tally { Tally }
import ./origins { Origin, Origins }

// What a file was at the last look. A file that's new since then has no readings and no Stamp.
pub data Past {
  readings: List<Reading>? = none,
  origin: Origin? = none,
  stamp: Stamp? = none,
  turned_up: TurnedUp? = none,
}

// How a file first appeared, if it may be a stray.
pub data TurnedUp { name: Text, was_moved: Bool }

pub type Roster {
  // Every station file at its last look, with its Stamp if it could be reached.
  seen: Map<Text, Stamp?> = Map(),
  // The files that have been made or renamed since then.
  pub readonly by_new_name: Map<Text, Past> = Map(),
  // Names whose files have gone since then. Each keeps its readings until the next look, since this
  // may be the first half of a save.
  pub readonly emptied: Set<Text> = Set(),
  pub origins: Origins = Origins(),
}

pub fn Roster.new() -> Roster { Roster {} }

// Whether this station has been looked at, and no move has touched it since.
pub spec fn Roster.is_at_rest(self, name: Str) -> Bool {
  @seen.has(name)
    and not @by_new_name.has(name)
    and @origins.other_home(@origins.of(name), name) is none
}

// The readings that a typo under this name would keep, going by the changes noticed so far.
pub spec fn Roster.earlier(self, name: Str, tally: Tally) -> List<Reading>? {
  @by_new_name.get(name)?.readings else tally.stations.get(name)
}

pub fn Roster.earlier_origin(self, name: Str) -> Origin? {
  @by_new_name.get(name)?.origin else @origins.of(name)
}

pub fn Roster.past(self, name: Str, tally: Tally) -> Past? {
  if @by_new_name.get(name) is some(past) { return past }
  stamp = try @seen.get(name)
  Past { readings: tally.stations.get(name), origin: @origins.of(name), stamp }
}

// What a file takes along when it leaves this name. That's no readings, if they've already left.
pub fn Roster.carried(self, name: Str, tally: Tally) -> Past? {
  past = try @past(name, tally)
  home = @origins.other_home(past.origin, name) else return past

  // A file under any other name may yet take them back, unless a good file has taken them over.
  if not survey.is_station_name(name) and not home.is_final { return past }
  Past { ..past, readings: none, origin: none }
}

pub fn Roster.is_occupied(self, name: Str) -> Bool {
  (@seen.has(name) or @by_new_name.has(name)) and not @emptied.has(name)
}

// Whether a station's file has gone from this name, with no report of it so far.
pub fn Roster.has_vanished(self, name: Str, found: Found) -> Bool {
  found.finding is :no_station and @is_occupied(name)
}

// Whether a file has come to this name, with no report of it so far.
pub fn Roster.has_appeared(self, name: Str, found: Found) -> Bool {
  found.finding is not :no_station and not @seen.has(name) and not @by_new_name.has(name)
}

// The stations that renames have led to, which a listing can't show if their folder is unreadable.
pub fn Roster.new_names(self) -> List<Text> {
  @by_new_name.keys().filter(name => survey.is_station_name(name) and not @emptied.has(name))
}

// The files in this folder, at any depth.
pub fn Roster.names_below(self, folder: Str) -> List<Text> {
  prefix = "{folder}/"
  Set.of((@seen.keys() + @by_new_name.keys()).filter(name => name.starts_with(prefix))).keys()
}

// Says outright which file is under this name, whatever was there.
pub fn Roster.put(edit self, name: Str, take past: Past) { @by_new_name[name] = past }

// The same for a file that has been traced to this name, and so is no stray.
pub fn Roster.identify(edit self, name: Str, take past: Past) {
  @put(name, Past { ..past, turned_up: none })
}

// Notes that the file under this name is no longer to be matched with a stray.
pub fn Roster.rule_out_as_stray(edit self, name: Str) {
  if edit @by_new_name.get(name) is some(past) { past.turned_up = none }
}

pub fn Roster.vacate(edit self, name: Str) { @emptied.add(name) }

// Notes that a file has taken this name. Unless it brings readings, it's a save of the station
// that had the name, and keeps those. Other names only pass readings on, as in a swap.
pub fn Roster.fill(edit self, name: Str, brought: Past?, new_folders: Set<Text>, tally: Tally) {
  claim if survey.is_station_name(name) {
    identical(@earlier(name, tally), brought?.readings else (old self).earlier(name, tally))
  }

  claim every other: Text {
    other == name or identical(@earlier(other, tally), (old self).earlier(other, tally))
  }

  was_occupied = @is_occupied(name)
  _ = @emptied.swap_remove(name)
  var past = brought else Past {}
  @bring(past.origin, name)
  if past.readings is none and survey.is_station_name(name) {
    before = @past(name, tally) else Past {}

    // It takes over the readings but not the Stamp, which would lead to the file that was here.
    past = Past {
      ..past,
      readings: before.readings,
      origin: before.origin,
      turned_up: past.turned_up else before.turned_up,
    }

    // This may be the second half of a save whose first half wasn't reported.
    is_unsure = not was_occupied and survey.any_enclosing(name, path => new_folders.has(path))
    if is_unsure and past.turned_up is none { past.turned_up = TurnedUp { name, was_moved: false } }
  }

  @by_new_name[name] = past
}

// Notes that a move has brought readings here. Other names than stations' only pass them on.
pub fn Roster.bring(edit self, origin: Origin?, name: Str) {
  if survey.is_station_name(name) { @origins.move_to(origin, name) }
}

// Notes what a look found here. `unchanged` is this very file's Past, if it was already seen with
// its problem.
pub fn Roster.note_look(edit self, name: Str, found: Found, unchanged: read Past?) {
  if found.finding is :no_station or not survey.is_station_name(name) {
    _ = @seen.swap_remove(name)
  } else {
    @seen[name] = found.stamp
  }

  origin = @origin_after_look(name, found, unchanged)
  @origins.set(name, origin)
}

// Where the readings come from that a station has, once this finding is recorded.
fn Roster.origin_after_look(edit self, name: Str, found: Found, unchanged: read Past?) -> Origin? {
  match found.finding {
    :readings(_) => @origins.make(try found.stamp?.fingerprint())
    :problem(_) => {
      if found.stamp is none { return @earlier_origin(name) }
      if unchanged is some(past) { return past.origin }
      earlier = try @earlier_origin(name)

      // A swap is reported as a move here and back, though it leaves a file under both names.
      is_swapped = @emptied.has(name) and @by_new_name.has(name)
      if is_swapped { @origins.make(earlier.file) } else { earlier }
    }
    :not_file(_) | :no_station => none
  }
}

// Returns the stations whose readings have moved to another, and must be taken from them.
pub fn Roster.take_left_behind(edit self, top: Path, pending: Pending) -> List<Text> {
  var names = List<Text>()
  for (name, home) in @origins.left_behind() {
    if @is_hard_link(name, home.name, top, pending) {
      @origins.forget_move(name)
      continue
    }

    if pending.covers(name) {
      // Until one end of a move has been looked at, the readings are counted where they were.
      if pending.covers(home.name) and not home.is_final { continue }
      _ = @seen.swap_remove(name)
    }

    @origins.set(name, none)
    names.push(name)
  }

  names
}

// Whether one file is under both names, so that there was no move. If the first name is due to be
// read again, that may only be because its folder was touched, so the disk is asked.
fn Roster.is_hard_link(self, name: Str, other: Str, top: Path, pending: Pending) -> Bool {
  // Two names that can't be reached have no Stamps, which doesn't make them alike.
  some(some(seen)) = @seen.get(name) else return false
  name != other
    and @seen.get(other) == some(some(seen))
    and (not pending.covers(name) or survey.is_in_place(top, name, seen.stat))
}

// What's known of a name is dropped once that name has settled, however busy the rest of the
// project is, or a file that's made there later would be given old readings.
pub fn Roster.forget_settled(edit self, pending: Pending) {
  @by_new_name.retain((name, _) => may_change(name, pending))
  @emptied.retain(name => may_change(name, pending))

  // When all is quiet, no file is between two names.
  if pending.is_empty() { @origins.forget_moves() }
}

// Nothing waits for a name that isn't a station's, so that lasts until all is quiet.
fn may_change(name: Str, pending: Pending) -> Bool {
  if survey.is_station_name(name) { pending.covers(name) } else { not pending.is_empty() }
}
