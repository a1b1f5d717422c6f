// Carries readings from one run to the next: from .last-good into a Roster, and back again.
import io
import ./last_good { Remembered }
import ./moves/roster { Past, Roster }
import ./stamp { Fingerprint, Stamp }
import ./station { Reading }
import ./survey { Found }
import ./tally { Tally }

// Starts with an earlier run's readings, for the files that `stats` says are still there. They're
// held as if they'd been moved there, so they only count if a look finds a problem.
pub fn restore(remembered: Map<Text, Remembered>, stats: Map<Text, io.Stat?>) -> Roster {
  var roster = Roster()
  for name, station in remembered {
    stat = stats.get(name) else continue
    checksum = stamp.checksum_of(station.readings)
    past = Past {
      readings: station.readings,
      origin: station.file.map(file => roster.origins.make(Fingerprint { ..file, checksum })),
      stamp: stat.map(known => Stamp { stat: known }),
    }

    roster.put(name, past)
  }

  roster
}

// The readings that were restored for this name, until it's looked at or they turn up elsewhere.
pub fn restored(roster: Roster, name: Str) -> read List<Reading>? {
  past = try roster.by_new_name.get(name)
  if roster.origins.other_home(past.origin, name) is none { past.readings } else { none }
}

// Whether this finding would leave a station with fewer readings than were restored for it.
pub fn would_shorten(roster: Roster, name: Str, found: Found) -> Bool {
  earlier = restored(roster, name) else return false
  match found.finding {
    :readings(readings) => readings.size < earlier.size
    :no_station => not earlier.is_empty()
    :problem(_) | :not_file(_) => false
  }
}

// What a typo would keep under each station's name. That includes readings which aren't counted
// there yet, since the file is still settling.
pub fn to_remember(roster: Roster, tally: Tally) -> Map<Text, Remembered> {
  // A station that no move has touched is remembered just as it's counted.
  claim every name, readings in tally.stations {
    if survey.is_station_name(name) and roster.is_at_rest(name) {
      result.get(name) is some(station) and identical(station.readings, readings)
    }
  }

  var stations = Map<Text, Remembered>()
  for name in tally.stations.keys() + roster.by_new_name.keys() {
    if survey.is_station_name(name) and roster.carried(name, tally) is some(past) {
      readings = past.readings else continue
      stations[name] = Remembered { readings, file: past.origin?.file }
    }
  }

  stations
}
