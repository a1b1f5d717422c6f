// Decides when a watch may show its first count. What a look finds is dropped if it may be out of
// date. Later on the station then stays as it was counted, but at the start it would be missing.
import system
import unix { Change }
import ./pending { Pending }
import ./survey { Found }

// A station that's changed meanwhile is waited for this long, which is enough for a short save. It
// can't be forever, since some files never stop changing.
const patience = 3s

pub type FirstCount {
  // What the first look found, and hasn't been counted yet. It's none before that look.
  awaited: Set<Text>? = none,
  changed: Set<Text> = Set(),
  patient_until: MonotonicTime? = none,
  // Each folder's last change of time or mode, which has to be noticed after the count.
  pub readonly touches: Map<Text, Change> = Map(),
}

pub fn FirstCount.new() -> FirstCount { FirstCount {} }

pub fn FirstCount.note_look(edit self, findings: Map<Text, Found>) {
  if @awaited is not none { return }
  @awaited = Set.of(findings.filter((_, found) => found.finding is not :no_station).keys())
}

// Returns true if the change has to wait. Touching a folder changes no station, and a large one
// that kept being touched would never be counted.
pub fn FirstCount.holds_back(edit self, change: Change) -> Bool {
  name = system.decode_file_name(change.name)
  is_folder = change.is_folder or name == ""
  if is_folder and change.kind is :metadata_changed {
    @touches[name] = change
    return true
  }

  if not is_folder and not change.was_listed { @changed.add(name) }
  false
}

// Call this after each look, before any more changes are noticed.
pub fn FirstCount.is_due(edit self, pending: Pending, now: MonotonicTime) -> Bool {
  edit awaited = @awaited else return false
  awaited.retain(name => pending.covers(name))
  until = @patient_until else now + patience
  @patient_until = until
  awaited.all(name => now >= until and @changed.has(name))
}
