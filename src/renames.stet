// Finds the earlier readings of a file that has a problem, when they were kept under another name.
//
// There are three ways, and each covers the others' gaps. A file that was already seen with its
// problem is known by its Stamp, which a move doesn't change. One that was also edited since the
// last look has a new Stamp, and is followed by the reported rename. But Linux reports nothing in a
// folder that was made or renamed a moment ago, so the files that vanish then are matched with
// those that turn up.
//
// A file that takes a vacated name keeps that name's readings, since it may be a save. If those
// turn out to have gone to another station's name, they're taken back.
import system
import ./moves/reported { Reported }
import ./moves/roster { Past, Roster, TurnedUp }
import ./moves/unchanged { Unchanged }
import ./pending { Pending }
import ./station { Reading }
import ./moves/strays { Strays }
import ./survey { Found }
import ./tally { Tally }

pub type Renames {
  pub roster: Roster = Roster(),
  pub reported: Reported = Reported(),
  pub readonly unchanged: Unchanged = Unchanged(),
}

pub fn Renames.new(take roster: Roster) -> Renames { Renames { roster } }

// The names whose findings would cost a station its readings if they weren't to last. A file that
// has gone unreported may have its report still queued, and an empty one may be about to be
// written, since a move or a queue hides that it's open. Call this after `find_strays`.
pub fn Renames.doubtful(self, findings: Map<Text, Found>, tally: Tally) -> List<Text> {
  has_any_vanished = findings.any((name, found) => @roster.has_vanished(name, found))
  findings.filter_map((name, found) => {
    is_newly_empty = found.stamp?.stat.size == 0
      and found.finding is :readings(_)
      and @roster.past(name, tally)?.readings is not some([])

    // The two ends of an unreported move have to stay in one look.
    is_in_move =
      @roster.has_vanished(name, found) or (has_any_vanished and @roster.has_appeared(name, found))

    // So do those of a move in a closed folder, where the readings can't be had from the file.
    is_ahead_of_move = found.is_out_of_reach()
      and @roster.origins.other_home(@roster.origins.of(name), name) is some(home)
      and not findings.has(home.name)
    if is_newly_empty or is_in_move or is_ahead_of_move { name } else { none }
  })
}

pub fn Renames.find_unchanged(edit self, findings: Map<Text, Found>) {
  @unchanged.find_moves(findings, edit @roster)
}

// The readings that a file has brought with it, if it has a problem and so can't speak for itself.
pub fn Renames.brought_by(self, name: Str, found: Found) -> List<Reading>? {
  if found.finding is not :problem(_) { return none }
  @unchanged.past_of(found)?.readings else @roster.by_new_name.get(name)?.readings
}

// Notes a finding that has been recorded.
pub fn Renames.note_look(edit self, name: Str, found: Found, tally: Tally) {
  @roster.note_look(name, found, @unchanged.past_of(found))
  @unchanged.note_look(name, found, @roster, tally)
}

// Call this once a look's findings are recorded. Returns the stations whose readings have moved to
// another, and must be taken from them.
pub fn Renames.take_left_behind(edit self, top: Path, pending: Pending) -> List<Text> {
  names = @roster.take_left_behind(top, pending)
  for name in names {
    if not pending.covers(name) { @unchanged.forget(name) }
  }

  names
}

// Call this after each look. What's known of a name is dropped once that name has settled, however
// busy the rest of the project is, or a file that's made there later would be given old readings.
pub fn Renames.forget_settled(edit self, pending: Pending) {
  @roster.forget_settled(pending)
  @reported.forget_settled(pending, @roster)
  @unchanged.forget_settled(pending)
}
