// What one run remembers for the next in .last-good.
import file_details
import io
import server/scenarios {
  CommandResult, main_host, read_file, read_file_bytes, run_command, write_file,
}
import ../main { with_files }
import ../model { FieldReading }
import ./helpers {
  Ending, Number, act, bed, count_once, end_run, expect_count, expect_grids, expect_restart, joint,
  shut_down, start_watch, with_watcher,
}
import ./notebook { pause, rename }

test "a broken station keeps its readings through a restart" with scenarios {
  with_files([("p/s01.txt", "bedding 045 30\njoint 120 85\n")], () => {
    first = start_watch()
    expect_grids([bed, joint])
    write_file("p/s01.txt", "bedding 045 30\njoint 120 850\n")
    expect_grids([bed, joint])
    shut_down(first)

    second = start_watch()
    expect_grids([bed, joint])
    expect second.stdout() == "1 station, 1 bedding pole, 1 joint pole, 1 file needs attention\n"
    expect second.stderr() == "s01.txt:2: the dip must be a number from 0 to 90\n"
  })
}

test "each count with --once remembers for the next, in its own output folder and project"
    with scenarios {
  files: [(Str, [u8])] = [
    ("p/s01.txt", "bedding 045 30\njoint 120 85\n"),
    ("p/north/s02.txt", "bedding 200/10\n"),
  ]
  with_files(files, () => {
    (one, two) = ("1 file needs attention", "2 files need attention")
    expect_count("p --out net", 0, "2 stations, 2 bedding poles, 1 joint pole")
    write_file("p/s01.txt", "bedding 045 30\njoint 120 850\n")
    expect_count("p --out net", 1, "2 stations, 2 bedding poles, 1 joint pole, {one}", "s01.txt:2:")

    write_file("p/north/s01.txt", "beding 010 20\n")
    summary = "2 stations, 2 bedding poles, 1 joint pole, {two}"
    expect_count("p --out net --radius 10", 1, summary, "north/s01.txt:1:")
    north = FieldReading { kind: :bedding, strike: 200, dip: 10 }
    expect read_file("net/grids.csv") == model.csv([bed, joint, north], 10.0)
    expect_count(
      "p --out fresh",
      1,
      "1 station, 1 bedding pole, 0 joint poles, {two}",
      "s01.txt:2:",
    )

    write_file("p/s01.txt", "joint 120 85\njoint 122 80\njoint 030 88\n")
    poles = "2 stations, 1 bedding pole, 3 joint poles"
    expect_count("p --out net", 1, "{poles}, {one}", "north/s01.txt:1:")
    write_file("p/s01.txt", "joint 120 85\njoint 122\n")
    expect_count("./p/ --out net", 1, "{poles}, {two}", "s01.txt:2:")

    write_file("q/s01.txt", "bedding 400 30\n")
    expect_count(
      "q --out net",
      1,
      "0 stations, 0 bedding poles, 0 joint poles, {one}",
      "s01.txt:1:",
    )
    expect_count("p --out net", 1, "1 station, 1 bedding pole, 0 joint poles, {two}", "s01.txt:2:")
  })
}

test "an output folder in the project remembers through other options and refused runs"
    with scenarios {
  files: [(Str, [u8])] = [
    ("p/east/s01.txt", "joint 120 58\njoint 120 60\njoint 120 62\nbedding 045 30\n"),
    ("p/east/s02.txt", "joint 120 59\njoint 120 61\n"),
    ("p/west/s03.txt", "joint 120 60\n"),
  ]
  with_files(files, () => {
    expect_count("p --out p/.net --readings --domains --radius 30", 0, """
      3 stations, 1 bedding pole, 6 joint poles
        mean bedding 045/30
        joint set 120/60, 6 poles
      east: 2 stations, 1 bedding pole, 5 joint poles
        mean bedding 045/30
        joint set 120/60, 5 poles
      west: 1 station, 0 bedding poles, 1 joint pole
      """)

    write_file("p/east/s02.txt", "joint 120 59\njoint 120 6l\n")
    typo = "east/s02.txt:2:"
    with_typo = """
      3 stations, 1 bedding pole, 6 joint poles, 1 file needs attention
        mean bedding 045/30
        joint set 120/60, 6 poles
      east: 2 stations, 1 bedding pole, 5 joint poles, 1 file needs attention
        mean bedding 045/30
        joint set 120/60, 5 poles
      west: 1 station, 0 bedding poles, 1 joint pole
      """
    expect_count("p --out p/.net --readings --domains --radius 30", 1, with_typo, typo)

    for (arguments, mention) in [("p --radius 90.1", "radius"), ("q", "no such file or folder")] {
      refused = run_command("{arguments} --out p/.net --once")
      expect refused.exit_code == 2 and refused.stdout == "" and refused.stderr.contains(mention)
    }

    write_file("p/east/s01.txt", "joint 120 58\njoint 120 62\n")
    shortened = """
      3 stations, 0 bedding poles, 5 joint poles, 1 file needs attention
        joint set 120/60, 5 poles
      east: 2 stations, 0 bedding poles, 4 joint poles, 1 file needs attention
      west: 1 station, 0 bedding poles, 1 joint pole
      """
    expect_count("p --out p/.net --domains --radius 30", 1, shortened, typo)

    // Another output folder remembers nothing, and the hidden list isn't a station.
    forgotten = "2 stations, 0 bedding poles, 3 joint poles, 1 file needs attention"
    expect_count("p --out p", 1, forgotten, typo)
  })
}

type Version = good(FieldReading) | typo | unreadable | gone
type Versions = List<(Number, Version)> where it.size <= 3

// What's done to the files while the program is off, and then how it's run.
data Day { overnight: Versions, run: Run }
type Run = once | watch(Versions, Ending)
type Days = List<Day> where it.size <= 4

// A plain model: what each file holds, and what it counted as at the last look.
type Diary { files: Map<Number, Version> = Map(), counted: Map<Number, FieldReading> = Map() }

fn Diary.write(edit self, versions: Versions) {
  for (number, version) in versions {
    path: Path = "p/{number}.txt"
    act(() => {
      io.remove(path)
      match version {
        :good(reading) => io.save(path, model.file_text([reading]))
        :typo => io.save(path, "oops")
        :unreadable => {
          file = io.open_to_write(path)
          file_details.chmod(path, 0)
          file.sync()
          file.close()
        }
        :gone => {}
      }
    })

    @files[number] = version
  }
}

fn Diary.expect_look(edit self) {
  for number, version in @files {
    if version is :good(reading) { @counted[number] = reading }
    if version is :gone { _ = @counted.swap_remove(number) }
  }

  expect_grids(@counted.values())
}

test "over many days, a broken file counts as its last good version and any other as it stands" (
  days: Days,
) with scenarios {
  with_files([("p/notes.md", "")], () => {
    var diary = Diary {}
    for day in days {
      diary.write(day.overnight)
      match day.run {
        :once => {
          is_broken = diary.files.any((_, version) => version is :typo | :unreadable)
          expect count_once().exit_code == if is_broken { 1 } else { 0 }
          diary.expect_look()
        }
        :watch(edits, ending) => {
          watcher = start_watch()
          diary.expect_look()
          for change in edits {
            diary.write([change])
            diary.expect_look()
          }

          end_run(watcher, ending)
        }
      }
    }
  })
}

test "whatever fails during a count, what grids.csv has shown is remembered" with scenarios {
  with_files([("p/a.txt", "bedding 045 30\n"), ("p/b.txt", "bedding 045 30\n")], () => {
    expect count_once().exit_code == 0
    act(() => io.save("p/a.txt", "oops"))
    act(() => io.save("p/b.txt", "joint 120 85"))
    first = simulate(() => count_once())
    newer = "2 stations, 1 bedding pole, 1 joint pole"
    was_shown =
      first.stdout.starts_with(newer) or read_file("o/grids.csv") == model.csv([bed, joint], 10.0)

    // This goes by the summary, since a power cut may follow and empty grids.csv.
    act(() => io.save("p/b.txt", "oops"))
    second = count_once()
    expect not second.stderr.contains(".last-good")
    expect second.stdout.starts_with(newer)
      or (second.stdout.starts_with("2 stations, 2 bedding poles, 0 joint poles") and not was_shown)
  })
}

test "a watcher that's ended as it starts forgets nothing" with scenarios {
  (ending, delay) = (each(Ending.killed, :power_cut), each(0ms, 1ms, 5ms, 10ms, 15ms, 25ms, 1s))
  with_watcher(first => {
    shut_down(first)

    // An empty file isn't counted for 2 s, so the watcher is ended before its first count.
    act(() => io.save("p/a.txt", ""))
    second = start_watch()
    pause(delay)
    end_run(second, ending)
    act(() => io.save("p/a.txt", "oops"))
    _ = start_watch()
    expect_grids([bed])
  })
}

test "a damaged .last-good is reported once and replaced, and none of it is used" with scenarios {
  is_cut_short = each(false, true)
  with_watcher(first => {
    shut_down(first)
    saved = read_file_bytes("o/.last-good") else panic("nothing was remembered")
    damaged = if is_cut_short { saved[..saved.size - 1] } else { "rubbish\n".bytes }
    message = "stereonet: o/.last-good is damaged, so no earlier readings are used\n"
    summary = "1 station, 1 bedding pole, 0 joint poles\n"
    write_file("o/.last-good", damaged)
    expect run_command("p --out o --once") == CommandResult { stdout: summary, stderr: message }
    expect run_command("p --out o --once") == CommandResult { stdout: summary }

    write_file("o/.last-good", damaged)
    write_file("p/a.txt", "oops")
    second = start_watch()
    pause(2m)
    expect_grids([])
    expect second.stderr() == message + "a.txt:1: expected \"bedding\" or \"joint\"\n"
    expect main_host().run_function(() => io.list_names("o"))
      == [".last-good", "grids.csv", "stereonet.html"]
  })
}

test "a .last-good that can't be read stops the start, and is kept" with scenarios {
  with_watcher(first => {
    shut_down(first)
    act(() => io.save("p/a.txt", "oops"))
    act(() => file_details.chmod("o/.last-good", 0o200))
    expect run_command("p --out o")
      == CommandResult { exit_code: 2, stderr: "stereonet: \"o/.last-good\": access is denied\n" }
    act(() => file_details.chmod("o/.last-good", 0o644))
    expect_restart([bed])
  })
}

test "a watch waits for a link named .last-good to go" with scenarios {
  with_files([("p/a.txt", "bedding 045 30\n")], () => {
    act(() => io.make_folders("o"))
    act(() => file_details.make_symlink("../p/a.txt", "o/.last-good"))
    watcher = start_watch()
    pause(5s)
    expect watcher.stderr().lines() is [message] and message.contains("symbolic link")
    act(() => io.remove("o/.last-good"))
    pause(1s)
    expect_grids([bed])
  })
}

test "a broken file that's moved while the program is off counts for nothing" with scenarios {
  name = each("b.txt", "n/a.txt")
  with_watcher(first => {
    act(() => io.make_folders("p/n"))
    act(() => io.save("p/a.txt", "oops"))
    expect_grids([bed])
    shut_down(first)
    act(() => rename("p/a.txt", notebook.in_project(name)))
    act(() => io.save("p/new.txt", "joint 120 85"))
    expect_restart([joint])
  })
}

test "renumbering while the program is off counts a station once, and a copy twice" with scenarios {
  is_copied = each(false, true)
  with_watcher(first => {
    // This changes no count, but it's the version that has to be recognized.
    act(() => io.save("p/a.txt", "bedding 045 30  # checked"))
    expect_grids([bed])
    end_run(first, :killed)
    act(() => {
      if is_copied { io.copy_file("p/a.txt", "p/b.txt") } else { rename("p/a.txt", "p/b.txt") }
      io.save("p/a.txt", "oops")
    })

    expect_restart(if is_copied { [bed, bed] } else { [bed] })
  })
}

test "a name whose case is changed while the program is off is counted once" with scenarios {
  with_files([("p/a.txt", "bedding 045 30\n")], () => {
    main_host().edit_disk(disk => { disk.ignores_case = true })
    expect run_command("p --out o --once").exit_code == 0
    act(() => rename("p/a.txt", "p/spare"))
    act(() => rename("p/spare", "p/A.txt"))
    expect_restart([bed])
  })
}
