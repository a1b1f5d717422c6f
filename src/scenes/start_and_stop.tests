// A run that can't start, and how a watch ends.
import file_details
import io
import server/scenarios { CommandResult, main_host, read_file, run_command, start_command }
import ../main { with_files }
import ./helpers { act, bed, expect_grids, joint, page_is_live, with_watcher }
import ./notebook { pause, rename, save_as }

test "a run that can't start exits with 2" with scenarios {
  with_files([("p/a.txt", "")], () => {
    expect run_command("x --out o")
      == CommandResult { exit_code: 2, stderr: "stereonet: \"x\": no such file or folder\n" }
    expect run_command("p --out p/a.txt").exit_code == 2
    for radius in ["0", "90.1", "-1", "nan"] {
      expect run_command("p --out o --radius={radius}").exit_code == 2
    }
  })
}

test "a second copy is refused, and a signal stops the first" with scenarios {
  with_watcher(watcher => {
    expect run_command("p --out o --once")
      == CommandResult { exit_code: 2, stderr: "stereonet: another copy is writing to o\n" }
    expect page_is_live()
    watcher.signal(:term)
    expect watcher.wait_for_exit(1s) == 143 and not page_is_live()
    expect_grids([bed])
    expect watcher.stderr() == ""
  })
}

test "whenever a signal comes, it leaves a whole count and a page that isn't live" with scenarios {
  delay = 50ms * each(0..10)
  with_watcher(watcher => {
    act(() => {
      save_as(:replaces, "p/a.txt", "joint 120 85")
      save_as(:replaces, "p/b.txt", "joint 120 85")
    })

    pause(delay)
    watcher.signal(:int)
    expect watcher.wait_for_exit(1s) == 130 and not page_is_live()
    is_new = read_file("o/stereonet.html") is some(html) and html.contains("<h1>2 stations,")
    expect_grids(if is_new { [joint, joint] } else { [bed] })
    expect watcher.stderr() == ""
  })
}

test "the watch ends with 2 if the project folder is moved away" with scenarios {
  with_watcher(watcher => {
    act(() => io.rename("p", "q"))
    expect watcher.wait_for_exit(1s) == 2 and not page_is_live()
    expect watcher.stderr() == "stereonet: \"p\": no such file or folder\n"
  })
}

test "the watch ends if a link to the project folder is pointed elsewhere" with scenarios {
  with_files([("p/a.txt", "bedding 045 30\n"), ("q/b.txt", "joint 120 85\n")], () => {
    act(() => file_details.make_symlink("p", "current"))
    watcher = start_command("current --out o --radius 10")
    expect_grids([bed])
    act(() => {
      file_details.make_symlink("q", "next")
      rename("next", "current")
      save_as(:overwrites, "p/a.txt", "bedding 045 30  # checked")
    })

    expect_grids([bed])
    expect watcher.wait_for_exit(1s) == 2 and not page_is_live()
    expect watcher.stderr() == "stereonet: \"current\": no such file or folder\n"
  })
}

type Loss = moved | removed | replaced | parent_moved | parent_replaced

test "however the project folder is lost, the watch ends and doesn't make it again" with scenarios {
  (loss, out, is_edited) = (each(Loss.all), each("o", "w/p/o"), each(false, true))
  with_files([("w/p/a.txt", "bedding 045 30\n"), ("new/p/b.txt", "joint 120 85\n")], () => {
    watcher = start_command("w/p --out {out} --radius 10")
    pause(1s)
    act(() => {
      if is_edited { save_as(:overwrites, "w/p/a.txt", "joint 120 85") }
      match loss {
        :moved | :replaced => rename("w/p", "old")
        :removed => io.remove_tree("w/p", durable: false)
        :parent_moved | :parent_replaced => rename("w", "old")
      }

      if loss is :replaced { rename("new/p", "w/p") }
      if loss is :parent_replaced { rename("new", "w") }
    })

    expect watcher.wait_for_exit(2s) == 2
    expect watcher.stdout() == "1 station, 1 bedding pole, 0 joint poles\n"
    expect watcher.stderr() == "stereonet: \"w/p\": no such file or folder\n"
    expect main_host().run_function(() => io.exists("w/p"))
      == (loss is :replaced | :parent_replaced)

    // Wherever the page has gone, it says that it's no longer live.
    pages = ["o", "old/o", "old/p/o", "w/p/o"].filter_map(at => read_file("{at}/stereonet.html"))
    expect pages.size == if loss is :removed and out != "o" { 0 } else { 1 }
    expect pages.all(html => html.contains("isn't being watched"))
  })
}
