// A station moves to a new name, and another file takes its old one.
import io
import server/scenarios { HostProcess }
import ../main { with_files }
import ./helpers { Number, act, bed, expect_grids, joint, pole_counts, start_watch, unnoticed }
import ./notebook { Gap, pause, rename }

test "renumbering a file that was never good onto a vacated name counts the station once"
    with scenarios {
  with_files([("p/s01.txt", "oops"), ("p/s02.txt", "bedding 045 30\n")], () => {
    watcher = start_watch()
    expect_grids([bed])
    act(() => {
      rename("p/s02.txt", "p/s03.txt")
      rename("p/s01.txt", "p/s02.txt")
    })

    expect_grids([bed])
    expect watcher.stdout()
      .ends_with("1 station, 1 bedding pole, 0 joint poles, 1 file needs attention\n")
  })
}

test "renumbering folders counts each station once" with scenarios {
  with_files([("p/1/a.txt", "oops"), ("p/2/a.txt", "bedding 045 30\n")], () => {
    _ = start_watch()
    expect_grids([bed])
    act(() => {
      rename("p/2", "p/3")
      rename("p/1", "p/2")
    })

    expect_grids([bed])
  })
}

// How a file gets to its new name. Linux doesn't report a move into a folder that isn't watched
// yet.
type Route = direct | by_spare_name | slowly_by_spare_name | to_new_folder

type Renumberings = List<(Number, Route, Gap)> where it.size <= 4

// Starts a watcher on three stations: a good bed, a joint with a typo, and one that was never good.
fn with_three_stations(scene: fn(HostProcess)) {
  files: [(Str, [u8])] = [
    ("p/0.txt", "bedding 045 30\n"),
    ("p/1.txt", "joint 120 85\n"),
    ("p/2.txt", "oops"),
  ]
  with_files(files, () => {
    watcher = start_watch()
    pause(1s)
    act(() => io.save("p/1.txt", "joint 120 850\n"))
    expect_grids([bed, joint])
    scene(watcher)
  })
}

// Moves a file to a new name, and at once moves the one that was never good to its old name.
fn renumber(edit names: List<Text>, moved: Number, route: Route, new_name: Str) {
  from = notebook.in_project(names[moved])
  to: Text = if route is :to_new_folder { "{new_name}/a.txt" } else { "{new_name}.txt" }
  if route is :to_new_folder {
    io.make_folders(notebook.in_project(new_name), durable: false)
  }

  is_indirect = route is :by_spare_name | :slowly_by_spare_name
  rename(from, if is_indirect { "p/spare" } else { notebook.in_project(to) })
  if moved != 2 {
    rename(notebook.in_project(names[2]), from)
    names[2] = names[moved]
  }

  if route is :slowly_by_spare_name { pause(1s) }
  if is_indirect { rename("p/spare", notebook.in_project(to)) }
  names[moved] = to
}

fn check_renumbering(steps: Renumberings, is_held_up: Bool) {
  with_three_stations(watcher => {
    var names: List<Text> = ["0.txt", "1.txt", "2.txt"]
    for at, (moved, route, gap) in steps {
      // A broken file that's seen to stay away counts as deleted, and the one in its place is its
      // next save. What that keeps would depend on whether the last step had been looked at.
      is_backup = moved == 1 and route is :slowly_by_spare_name and not is_held_up
      if is_backup { pause(1s) }
      if is_held_up { watcher.signal(:stop) }
      act(() => renumber(edit names, moved, route, "new{at}"))
      watcher.signal(:cont)
      pause(gap.time)
      if is_backup { names.swap(1, 2) }
    }

    pause(2s)
    expect_grids([bed, joint])
    expect pole_counts(watcher).all(counts => counts is (some(0 | 1), some(0 | 1)))

    // The readings went with their own files.
    act(() => io.remove(notebook.in_project(names[2])))
    expect_grids([bed, joint])
  })
}

test "however stations are renumbered, no reading is lost, or counted twice even for a moment" (
  steps: Renumberings,
  is_held_up: Bool,
) with scenarios {
  check_renumbering(steps, is_held_up)
}

test "a station that comes back from a spare name takes its readings from a file on the move"
    with scenarios {
  later_steps: Renumberings = each(
    [(0, :direct, :soon), (0, :to_new_folder, :soon)],
    [(1, :to_new_folder, :as_it_settles), (0, :to_new_folder, :soon)],
  )
  check_renumbering([(0, :slowly_by_spare_name, each(Gap.all))] + later_steps, false)
}

test "a file that's found late doesn't take readings from the one whose name it had"
    with scenarios {
  steps: Renumberings = [
    (0, :slowly_by_spare_name, :at_once),
    (1, :to_new_folder, :at_once),
    (1, :by_spare_name, :soon),
    (0, :slowly_by_spare_name, :later),
  ]
  check_renumbering(steps, true)
}

test "renumbering that's never reported counts each station once" with scenarios {
  moved = each(0, 1)
  with_three_stations(watcher => {
    // So many changes overflow Linux's queue.
    unnoticed(watcher, () => {
      for _ in 0..9000 {
        rename("p/2.txt", "p/spare")
        rename("p/spare", "p/2.txt")
      }

      rename("p/{moved}.txt", "p/3.txt")
      rename("p/2.txt", "p/{moved}.txt")
    })

    pause(3s)
    expect_grids([bed, joint])
    act(() => io.remove("p/3.txt"))
    expect_grids(if moved == 0 { [joint] } else { [bed] })
  })
}
