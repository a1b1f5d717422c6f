// Picks the findings that a watch shouldn't believe until it has looked again.
import ./moves/roster { Roster }
import ./survey { Found }
import ./tally { Tally }

// The names whose findings would cost a station its readings if they weren't to last. A file that
// has gone unreported may have its report still queued, and an empty one may be about to be
// written, since a move or a queue hides that it's open.
pub fn among(findings: Map<Text, Found>, roster: Roster, tally: Tally) -> List<Text> {
  has_any_vanished = findings.any((name, found) => roster.has_vanished(name, found))
  findings.filter_map((name, found) => {
    is_newly_empty = found.stamp?.stat.size == 0
      and found.finding is :readings(_)
      and roster.past(name, tally)?.readings is not some([])

    // The two ends of an unreported move have to stay in one look.
    is_in_move =
      roster.has_vanished(name, found) or (has_any_vanished and roster.has_appeared(name, found))

    // So do those of a move in a closed folder, where the readings can't be had from the file.
    is_ahead_of_move = found.is_out_of_reach()
      and roster.origins.other_home(roster.origins.of(name), name) is some(home)
      and not findings.has(home.name)
    if is_newly_empty or is_in_move or is_ahead_of_move { name } else { none }
  })
}
