// Different files that have the same inode, size and time, as unpacked ones may.
import file_details
import io
import system
import server/scenarios { read_file_bytes, write_file }
import ../last_good
import ../main { with_files }
import ../model { FieldReading }
import ./helpers {
  Mode, Number, act, bed, count_once, expect_grids, expect_restart, start_watch, unnoticed,
  with_watcher,
}
import ./notebook { rename, save_as }

// Saves a file with the one time that `git archive` gives them all. As on ext4, it gets the inode
// that was last freed.
fn unpack(path: Path, text: Str) {
  time = system.FileTime.from_seconds(1_799_000_000)
  io.save(path, text, durable: false)
  file_details.set_times(path, time, time)
}

// Takes the steps, and has them counted. A watch that's running does that by itself.
fn count_after(mode: Mode, steps: fn()) {
  act(steps)
  if mode is :once { _ = count_once() }
}

test "a station that's unpacked with another's old inode, size and time takes nothing from it"
    with scenarios {
  mode = each(Mode.all)
  with_files([("p/notes.md", "")], () => {
    if mode is :watch { _ = start_watch() }
    count_after(mode, () => unpack("p/s01.txt", "bedding 045 30\n"))
    expect_grids([bed])
    count_after(mode, () => {
      save_as(:replaces, "p/s01.txt", "bedding 045 3o\n")
      unpack("p/s02.txt", "bedding 020 30\n")
    })

    expect_grids([bed, FieldReading { ..bed, strike: 20 }])
  })
}

type Packed = good | broken | gone
type Delivery = List<(Number, Packed)> where it.size <= 3
type Deliveries = List<Delivery> where it.size <= 4

fn check_deliveries(deliveries: Deliveries, mode: Mode) {
  with_files([("p/notes.md", "")], () => {
    if mode is :watch { _ = start_watch() }
    var counted = Map<Number, FieldReading>()
    for round, delivery in deliveries {
      // A file's last version is the one that's looked at.
      var versions = Map<Number, (Packed, FieldReading)>()
      count_after(mode, () => {
        for at, (number, packed) in delivery {
          reading = FieldReading { ..bed, strike: 30 * round + 10 * at }
          text = model.file_text([reading])
          match packed {
            :good => unpack("p/{number}.txt", text)
            :broken => unpack("p/{number}.txt", text.replace(" 30\n", " 3o\n"))
            :gone => io.remove("p/{number}.txt", durable: false)
          }

          versions[number] = (packed, reading)
        }
      })

      for number, (packed, reading) in versions {
        if packed is :good { counted[number] = reading }
        if packed is :gone { _ = counted.swap_remove(number) }
      }

      expect_grids(counted.values())
    }
  })
}

test "whatever files of one size and time come and go, each counts as its own last good version" (
  deliveries: Deliveries,
  mode: Mode,
) with scenarios {
  check_deliveries(deliveries, mode)
}

test "a broken file with another broken one's old inode counts as its own last good version"
    with scenarios {
  check_deliveries(
    [[(0, :good)], [(0, :broken)], [(0, :broken), (1, :broken)], [(1, :gone)]],
    :watch,
  )
}

test "a typo that's just been moved isn't mistaken for a station that has its old inode"
    with scenarios {
  with_watcher(watcher => {
    act(() => unpack("p/a.txt", "bedding 045 30\n"))
    expect_grids([bed])
    unnoticed(watcher, () => {
      io.make_folders("p/x", durable: false)
      rename("p/a.txt", "p/x/a.txt")
      save_as(:replaces, "p/x/a.txt", "bedding 045 3o\n")
      unpack("p/x/b.txt", "bedding 020 30\n")
    })

    expect_grids([bed, FieldReading { ..bed, strike: 20 }])
  })
}

test "an older .last-good, with no checksums, tells a moved station from another" with scenarios {
  is_moved = each(false, true)
  with_files([("p/notes.md", "")], () => {
    act(() => unpack("p/a.txt", "bedding 045 30\n"))
    _ = count_once()
    var saved = last_good.decode(read_file_bytes("o/.last-good") else []) else panic("it's damaged")
    if edit saved.stations["a.txt"].file is some(file) { file.checksum = none }
    write_file("o/.last-good", saved.encode())
    act(() => {
      if is_moved { rename("p/a.txt", "p/b.txt") }
      save_as(:replaces, "p/a.txt", "oops")
      if not is_moved { unpack("p/b.txt", "bedding 020 30\n") }
    })

    expect_restart(if is_moved { [bed] } else { [bed, FieldReading { ..bed, strike: 20 }] })
  })
}
