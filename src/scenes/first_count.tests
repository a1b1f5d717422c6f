// What a watch's first count has, whatever happens during it.
import file_details
import io
import system
import server/scenarios { HostProcess, main_host, read_file, read_file_bytes, start_command }
import ../main { with_files }
import ./helpers {
  act, bed, count_once, expect_grids, joint, pole_counts, shut_down, start_watch, with_watcher,
}
import ./notebook { Editor, Gap, pause, rename, save_as }

fn touch(path: Path) {
  now = system.FileTime.of(Clock.now())
  file_details.set_times(path, now, now)
}

// Starts a watcher, and takes these steps while its first look hangs at p/a.txt.
fn start_disturbed(steps: fn()) -> HostProcess {
  // With something remembered, the project is listed before it's watched, and p/n after p/a.txt.
  is_listed_first = read_file_bytes("o/.last-good") is not none
  main_host().set_disk_fault(:stalled(if is_listed_first { "p/n" } else { "p/a.txt" }))
  watcher = start_watch()
  pause(100ms)
  if is_listed_first { main_host().set_disk_fault(:stalled("p/a.txt")) }
  pause(150ms)
  act(steps)
  main_host().set_disk_fault(:ok)
  watcher
}

test "a watch whose project folder is touched as it starts has every station in its first count"
    with scenarios {
  with_files([("p/a.txt", "bedding 045 30\n"), ("p/n/b.txt", "joint 120 85\n")], () => {
    _ = count_once()
    watcher = start_disturbed(() => touch("p"))
    for _ in 0..20 {
      pause(50ms)
      expect read_file("o/stereonet.html") is some(html) and html.contains("<h1>2 stations,")
    }

    expect_grids([bed, joint])
    expect watcher.stdout() == "2 stations, 1 bedding pole, 1 joint pole\n"
  })
}

// What may happen in a project without changing its quiet stations, which hold all of its bedding.
type Disturbance =
  | touch_project
  | touch_folder
  | change_folder_mode
  | save_other(Editor)
  | remove_other
  | rename_other_folder
  | add_station

type Disturbances = List<(Disturbance, Gap)> where it.size <= 4

fn disturb(disturbances: Disturbances) {
  for (disturbance, gap) in disturbances {
    match disturbance {
      :touch_project => touch("p")
      :touch_folder => touch("p/n")
      :change_folder_mode => file_details.chmod("p/n", 0o750)
      :save_other(editor) => if io.exists("p/n/other.txt") {
        save_as(editor, "p/n/other.txt", "joint 120 85\n")
      }
      :remove_other => io.remove("p/n/other.txt")
      :rename_other_folder => if io.exists("p/s") {
        rename("p/s", "p/t")
      } else {
        rename("p/t", "p/s")
      }
      :add_station => io.save("p/n/new.txt", "joint 120 85\n")
    }

    pause(gap.time)
  }
}

fn with_quiet_stations(scene: fn()) {
  files: [(Str, [u8])] = [
    ("p/a.txt", "bedding 045 30\n"),
    ("p/n/b.txt", "bedding 045 30\n"),
    ("p/n/other.txt", "joint 120 85\n"),
    ("p/s/c.txt", "joint 120 85\n"),
  ]
  with_files(files, scene)
}

fn expect_quiet_stations_in_every_count(watcher: HostProcess) {
  pause(3s)
  counts = pole_counts(watcher)
  expect not counts.is_empty() and counts.all(((beds, _)) => beds == 2)
}

test "whatever else happens as a watch starts or later, every count has the quiet stations" (
  during_first_look: Disturbances,
  later: Disturbances,
  has_run_before: Bool,
) with scenarios {
  with_quiet_stations(() => {
    if has_run_before { _ = count_once() }

    watcher = start_disturbed(() => disturb(during_first_look))
    act(() => disturb(later))
    expect_quiet_stations_in_every_count(watcher)
  })
}

test "the first count has a station that's empty, and one that was touched a moment ago"
    with scenarios {
  with_files([("p/a.txt", "bedding 045 30\n"), ("p/b.txt", ""), ("p/c.txt", "joint 1 2")], () => {
    watcher = start_disturbed(() => touch("p/c.txt"))
    pause(3s)
    expect watcher.stdout() == "3 stations, 1 bedding pole, 1 joint pole\n"
  })
}

test "a station stays in the count when it gets a hard link just as its folder is touched"
    with scenarios {
  with_quiet_stations(() => {
    watcher = start_command("p --out o")
    pause(1s)
    act(() => {
      file_details.make_hard_link("p/n/b.txt", "p/link.txt")
      for _ in 0..30 {
        pause(100ms)
        touch("p/n")
      }
    })

    pause(1s)
    expect pole_counts(watcher) == [(2, 2), (3, 2)]
  })
}

test "a station that never stops changing only holds up the first count for a while"
    with scenarios {
  with_quiet_stations(() => {
    watcher = start_disturbed(() => touch("p/n/other.txt"))
    act(() => {
      for _ in 0..700 {
        touch("p/n/other.txt")
        pause(5ms)
      }
    })

    expect pole_counts(watcher) == [(2, 1)]
  })
}

test "touches don't hold up the first count, and a folder that's closed during it is noticed"
    with scenarios {
  with_quiet_stations(() => {
    watcher = start_disturbed(() => touch("p"))
    act(() => {
      for _ in 0..100 {
        touch("p")
        pause(5ms)
      }
    })

    expect pole_counts(watcher) == [(2, 2)]
    shut_down(watcher)
    second = start_disturbed(() => file_details.chmod("p/s", 0))
    pause(1s)
    expect second.stdout().ends_with("2 joint poles, 2 files need attention\n")
  })
}

test "a broken file that's moved during the first count keeps its readings" with scenarios {
  name = each("b.txt", "x/b.txt")
  with_watcher(first => {
    shut_down(first)
    act(() => io.save("p/a.txt", "oops"))
    act(() => io.save("p/0.txt", "joint 120 85"))
    main_host().set_disk_fault(:stalled("p/0.txt"))
    _ = start_watch()
    pause(1s)
    act(() => {
      io.make_folders("p/x")
      rename("p/a.txt", notebook.in_project(name))
      main_host().set_disk_fault(:ok)
    })

    pause(2s)
    expect_grids([bed, joint])
  })
}
