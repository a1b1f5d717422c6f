// Folders that the program can't read, and the moves in them.
import file_details
import io
import server/scenarios { HostProcess, main_host, read_file, run_command }
import ../main { with_files }
import ../model { FieldReading }
import ./helpers {
  Number, act, bed, end_run, expect_grids, expect_restart, joint, pole_counts, shut_down,
  start_watch, with_watcher,
}
import ./notebook { Gap, pause, rename, save_as }

test "a folder that can't be read for a while keeps its readings" with scenarios {
  with_watcher(watcher => {
    act(() => io.make_folders("p/n"))
    act(() => io.save("p/n/b.txt", "joint 120 85"))
    expect_grids([bed, joint])
    act(() => file_details.chmod("p/n", 0))
    expect_grids([bed, joint])
    expect watcher.stderr().contains("n: can't be read: access is denied")
    act(() => file_details.chmod("p/n", 0o755))
    expect_grids([bed, joint])
    expect watcher.stdout().ends_with("2 stations, 1 bedding pole, 1 joint pole\n")
  })
}

test "a folder that can't be read keeps its readings when it's renamed" with scenarios {
  locked = each("north", "north/day 2")
  with_watcher(_ => {
    act(() => io.make_folders("p/north/day 2"))
    act(() => io.save("p/north/day 2/b.txt", "joint 120 85"))
    expect_grids([bed, joint])
    act(() => file_details.chmod(notebook.in_project(locked), 0))
    expect_grids([bed, joint])
    act(() => rename("p/north", "p/south"))
    expect_grids([bed, joint])
  })
}

test "a station in a folder that can't be read at the start has its readings" with scenarios {
  with_files([("p/n/day 2/a.txt", "bedding 045 30\n")], () => {
    expect run_command("p --out o --once").exit_code == 0
    act(() => file_details.chmod("p/n", 0))
    expect run_command("p --out o --once").exit_code == 1
    expect_restart([bed])
  })
}

// Does what only a geologist with more rights than the watcher could.
fn behind_closed_doors(watcher: HostProcess, steps: fn()) {
  watcher.signal(:stop)
  main_host().edit_disk(disk => { disk.ignores_modes = true })
  act(steps)
  main_host().edit_disk(disk => { disk.ignores_modes = false })
  watcher.signal(:cont)
}

test "a station that's renamed in a folder that can't be read is counted once" with scenarios {
  (from, to) = each(("north/day/s01.txt", "north/day/s02.txt"), ("north/day", "north/night"))
  with_files([("p/north/day/s01.txt", "bedding 045 30\n")], () => {
    watcher = start_watch()
    expect_grids([bed])
    act(() => file_details.chmod(notebook.in_project(from.cut_last('/').0), 0))
    expect_grids([bed])
    behind_closed_doors(watcher, () => rename(notebook.in_project(from), notebook.in_project(to)))
    expect_grids([bed])
    expect watcher.stdout().lines().all(line => line.starts_with("1 station, 1 bedding pole,"))
    expect read_file("o/stereonet.html") is some(html) and not html.contains("{from}: ")
    shut_down(watcher)
    expect_restart([bed])
  })
}

// What's done in the closed folder p/n, which has one subfolder.
type ClosedStep =
  | rename(Number)
  | renumber(Number)  // A file that was never good takes its old name.
  | move_in_or_out_of_subfolder(Number)
  | rename_subfolder
  | wait_for_reread
  | restart

type ClosedSteps = List<(ClosedStep, Gap)> where it.size <= 5

// `places` has each station's file name, and whether it's in the subfolder.
data ClosedFolder { subfolder: Text, places: List<(Text, Bool)> }

fn ClosedFolder.path(self, number: Number) -> Path {
  (name, is_below) = @places[number]
  if is_below { "p/n/{@subfolder}/{name}" } else { "p/n/{name}" }
}

fn ClosedFolder.move(edit self, step: ClosedStep, new_name: Str) {
  match step {
    :rename(number) | :renumber(number) => {
      from = @path(number)
      @places[number].0 = "{new_name}.txt"
      rename(from, @path(number))
      if step is :renumber(_) { save_as(:overwrites, from, "oops") }
    }
    :move_in_or_out_of_subfolder(number) => {
      from = @path(number)
      @places[number] = ("{new_name}.txt", not @places[number].1)
      rename(from, @path(number))
    }
    :rename_subfolder => {
      rename("p/n/{@subfolder}", "p/n/{new_name}")
      @subfolder = new_name
    }
    :wait_for_reread | :restart => {}
  }
}

fn check_closed_folder(steps: ClosedSteps) {
  files: [(Str, [u8])] = [
    ("p/n/a.txt", "bedding 045 30\n"),
    ("p/n/day/b.txt", "joint 120 85\n"),
    ("p/n/day/c.txt", "bedding 020 30\n"),
  ]
  readings = [bed, joint, FieldReading { ..bed, strike: 20 }]
  with_files(files, () => {
    var watcher = start_watch()
    pause(1s)
    act(() => file_details.chmod("p/n", 0))
    pause(1s)
    var closed = ClosedFolder {
      subfolder: "day",
      places: [("a.txt", false), ("b.txt", true), ("c.txt", true)],
    }

    for at, (step, gap) in steps {
      behind_closed_doors(watcher, () => closed.move(step, "new{at}"))
      pause(if step is :wait_for_reread { 1m } else { gap.time })
      if step is :restart {
        expect pole_counts(watcher).all(counts => counts == (2, 1))
        end_run(watcher, :killed)
        watcher = start_watch()
      }
    }

    expect_grids(readings)
    expect pole_counts(watcher).all(counts => counts == (2, 1))
    act(() => file_details.chmod("p/n", 0o755))
    pause(2s)
    expect_grids(readings)
    expect pole_counts(watcher).all(counts => counts is (some(0..=2), some(0..=1)))
  })
}

test "however stations are moved in a closed folder, every count has each reading once" (
  steps: ClosedSteps,
) with scenarios {
  check_closed_folder(steps)
}

test "each reading counts once if a closed subfolder is renamed again just as it's looked at"
    with scenarios {
  check_closed_folder([(:rename_subfolder, :as_it_settles), (:rename_subfolder, :as_it_settles)])
}
