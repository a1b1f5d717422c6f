// Recognizes a file that's unchanged under another name. It has brought its readings along,
// whatever Linux reported. A good file is known by the Fingerprint in its readings' Origin, and a
// broken one by the Stamp that's kept here.
import io
import ../pending { Pending }
import ../station { Reading }
import ../survey { Found }
import ../tally { Tally }
import ./roster { Past, Roster }

pub type Unchanged {
  // The files that have been seen with a problem, and had earlier readings.
  by_stat: Map<io.Stat, Past> = Map(),
  // The Stat of each of those that has its problem now.
  stats: Map<Text, io.Stat> = Map(),
}

pub fn Unchanged.new() -> Unchanged { Unchanged {} }

// This very file's Past, if it was already seen with a problem and is unchanged.
pub fn Unchanged.past_of(self, found: Found) -> read Past? {
  now = try found.stamp
  past = try @by_stat.get(now.stat)
  if now.is_unchanged_from(try past.stamp) { past } else { none }
}

pub spec fn Unchanged.recalled(self, found: Found) -> List<Reading>? { @past_of(found)?.readings }

pub fn Unchanged.find_moves(edit self, findings: Map<Text, Found>, edit roster: Roster) {
  for name, found in findings {
    if found.finding is :problem(_) { roster.bring(@past_of(found)?.origin, name) }
  }

  // The good files come last, since they're counted whatever is decided here.
  find_good_files(findings, edit roster)
  @by_stat.retain((_, past) => not roster.origins.is_taken_over(past.origin))
}

fn find_good_files(findings: Map<Text, Found>, edit roster: Roster) {
  held = roster.origins.all() + roster.by_new_name.filter_map((_, past) => past.origin)
  by_file = Map.of(held, origin => (origin.file, origin))
  for name, found in findings {
    if found.finding is :readings(_) and found.stamp is some(now) {
      (files, own) = (now.possible_fingerprints(), roster.earlier_origin(name))
      is_own = own is some(origin) and files.has(origin.file)
      unchanged = if is_own { own } else { files.filter_map(file => by_file.get(file)).first() }
      roster.bring(unchanged, name)
      roster.origins.settle(unchanged else own, name)
    }
  }
}

// Keeps a file that has a problem, with the readings that its station now has.
pub fn Unchanged.note_look(edit self, name: Str, found: Found, roster: Roster, tally: Tally) {
  _ = @stats.swap_remove(name)
  if found.finding is not :problem(_) { return }
  stamp = found.stamp else return
  readings = tally.stations.get(name) else return
  @by_stat[stamp.stat] = Past { readings, origin: roster.origins.of(name), stamp }
  @stats[name] = stamp.stat
}

// For a file whose readings have turned out to be another's.
pub fn Unchanged.forget(edit self, name: Str) {
  if @stats.swap_remove(name) is some(stat) { _ = @by_stat.swap_remove(stat) }
}

// A file that has left its name is kept until all is quiet, since it may be between two names.
pub fn Unchanged.forget_settled(edit self, pending: Pending) {
  if not pending.is_empty() { return }
  in_use = Set.of(@stats.values())
  @by_stat.retain((stat, _) => in_use.has(stat))
}
