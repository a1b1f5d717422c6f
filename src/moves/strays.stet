// Works out which file became which, when Linux didn't report the move. It reports nothing in a
// folder that was made or renamed a moment ago, so the files that vanish then are matched with
// those that turn up.
import ../stamp { Stamp }
import ../survey { Found }
import ../tally { Tally }
import ./roster { Past, Roster }

// A file that has gone from `name`, as it was at the last look.
data Stray { name: Text, past: Past }

// A file that may be a stray. It turned up as `first_name`, and is at `name` now. Its `stamp` is
// none until it has been looked at. Unless it may have just been moved, its inode alone means
// nothing.
data Arrival { name: Text, first_name: Text, stamp: Stamp?, was_moved: Bool }

pub type Strays { unpaired: List<Stray> = [] }

pub fn Strays.new() -> Strays { Strays {} }

// A file that had only just turned up is left out, since its first departure still stands for it.
pub fn Strays.add(edit self, files: Map<Text, Past>) {
  for name, past in files {
    is_lost_already = past.readings is none and past.turned_up?.was_moved == true
    if survey.is_station_name(name) and not is_lost_already { @unpaired.push(Stray { name, past }) }
  }
}

// Pairs the strays with the files that have turned up. One that isn't among the findings can only
// be known by its name.
pub fn Strays.find_moves(edit self, findings: Map<Text, Found>, edit roster: Roster) {
  if @unpaired.is_empty() { return }
  arrivals = roster.by_new_name.filter_map((name, past) => {
    turned_up = try past.turned_up
    if not survey.is_station_name(name) { return none }
    Arrival {
      name,
      first_name: turned_up.name,
      stamp: findings.get(name)?.stamp,
      was_moved: turned_up.was_moved,
    }
  })

  for (arrival, stray) in pair_up(edit @unpaired, arrivals) {
    // Since it vanished, its readings may have been found with the file whose name it had taken.
    home = roster.origins.other_home(stray.past.origin, stray.name)
    is_outdated = home is some(other) and not roster.by_new_name.has(other.name)
    if not is_outdated { roster.bring(stray.past.origin, arrival.name) }
    roster.rule_out_as_stray(arrival.name)
    if stray.past.readings is not none { roster.identify(arrival.name, stray.past) }
  }
}

// Drops the strays, unless a file that has turned up may still be one of them.
pub fn Strays.give_up(edit self, roster: Roster) {
  if roster.by_new_name.all((_, past) => past.turned_up is none) { @unpaired.clear() }
}

// Linux says nothing at all of a move from another machine, or when its queue overflows. Such a
// file may have vanished a minute before another was made, so an inode alone can't link them.
pub fn find_silent_moves(findings: Map<Text, Found>, edit roster: Roster, tally: Tally) {
  var vanished = List<Stray>(), arrivals = List<Arrival>()
  for name, found in findings {
    if roster.has_vanished(name, found) and roster.carried(name, tally) is some(past) {
      vanished.push(Stray { name, past })
    } else if roster.has_appeared(name, found) {
      arrivals.push(Arrival { name, first_name: name, stamp: found.stamp, was_moved: false })
    }
  }

  if vanished.is_empty() { return }
  for (arrival, stray) in pair_up(edit vanished, arrivals) {
    roster.identify(arrival.name, stray.past)
  }
}

type Search { strays: List<Stray>, arrivals: List<Arrival>, pairs: List<(Arrival, Stray)> = [] }

// Takes out each stray that it finds among the arrivals. The surest signs go first.
fn pair_up(edit strays: List<Stray>, take arrivals: List<Arrival>) -> List<(Arrival, Stray)> {
  var search = Search { strays: replace(edit strays, []), arrivals }

  // A move changes nothing in a Stamp.
  search.pair_by(
    stray => stray.past.stamp?.stat,
    arrival => arrival.stamp?.stat,
    (before, now) => now.is_unchanged_from(before),
  )

  // A save in place keeps the inode, which is a sure sign along with the time of creation.
  search.pair_by(stray => birth(stray.past.stamp), arrival => birth(arrival.stamp), (_, _) => true)

  // A save may change all of it, but most moves keep the file's name, and those of its folders.
  depth = search.arrivals.map(arrival => arrival.first_name.count("/")).max() else 0
  for folders in reverse 0..=depth {
    search.pair_by(
      stray => ending(stray.name, folders),
      each => ending(each.first_name, folders),
      (_, _) => true,
    )
  }

  // The inode by itself comes late, since a freed inode is soon used again.
  search.arrivals.retain(arrival => arrival.was_moved)
  search.pair_by(
    stray => inode(stray.past.stamp),
    arrival => inode(arrival.stamp),
    (before, now) => now.may_be_same_file(before),
  )

  strays = take search.strays
  take search.pairs
}

// Pairs those whose keys are equal, in order, unless their Stamps don't fit.
fn Search.pair_by<K: Key + Copy + Owned>(
  edit self,
  stray_key: fn(Stray) -> K?,
  arrival_key: fn(Arrival) -> K?,
  fits: fn(Stamp, Stamp) -> Bool,
) {
  var waiting = Map<K, List<Int>>()
  for at, arrival in reverse @arrivals {
    if arrival_key(arrival) is some(key) { waiting.get_or_insert(key, []).push(at) }
  }

  var paired = Set<Text>()
  for stray in replace(edit @strays, []) {
    if stray_key(stray) is some(key)
        and edit waiting.get(key) is some(places)
        and places.find_last_where(at => fit(stray.past.stamp, @arrivals[at].stamp, fits))
          is some(place) {
      at = places.remove(place)
      paired.add(@arrivals[at].name)
      @pairs.push((@arrivals[at], stray))
    } else {
      @strays.push(stray)
    }
  }

  @arrivals.retain(arrival => not paired.has(arrival.name))
}

fn fit(before: Stamp?, now: Stamp?, fits: fn(Stamp, Stamp) -> Bool) -> Bool {
  fits(before else return true, now else return true)
}

// The file's own name, with this many of the folders above it.
fn ending(path: Str, folders: Int) -> Text? {
  parts = path.split('/').list()
  if folders < parts.size { parts.last_items(folders + 1).join("/") } else { none }
}

fn inode(stamp: Stamp?) -> (Int, Int)? { stamp.map(each => (each.stat.device, each.stat.inode)) }
fn birth(stamp: Stamp?) -> ((Int, Int), Int)? { (try inode(stamp), try stamp?.created) }
