// Edits and saves under a watch, and the earlier readings that a typo keeps.
import io
import tasks
import server/scenarios { main_host, read_file }
import ./helpers { Edits, act, bed, end_run, expect_grids, expect_restart, joint, with_watcher }
import ./notebook { Editor, pause, rename, save_as }

test "files are followed as they're added, edited, renamed and deleted" with scenarios {
  with_watcher(watcher => {
    act(() => io.make_folders("p/north/day 2"))
    act(() => io.save("p/north/day 2/b.txt", "joint 120 85"))
    expect_grids([bed, joint])
    act(() => io.save("p/a.txt", "joint 120 85"))
    expect_grids([joint, joint])
    act(() => io.rename("p/north", "p/south"))
    expect_grids([joint, joint])
    act(() => io.rename("p/a.txt", "p/a.old"))
    expect_grids([joint])
    act(() => io.remove_tree("p/south"))
    expect_grids([])

    // The rename never showed the station twice, or not at all.
    expect watcher.stdout().lines() == [
      "1 station, 1 bedding pole, 0 joint poles",
      "2 stations, 1 bedding pole, 1 joint pole",
      "2 stations, 0 bedding poles, 2 joint poles",
      "2 stations, 0 bedding poles, 2 joint poles",
      "1 station, 0 bedding poles, 1 joint pole",
      "0 stations, 0 bedding poles, 0 joint poles",
    ]
  })
}

test "a typo is reported once and keeps the earlier readings, however it's saved" with scenarios {
  editor = each(Editor.all)
  with_watcher(watcher => {
    act(() => save_as(editor, "p/a.txt", "joint 120 85\njoint 120 850\n"))
    expect_grids([bed])
    pause(2m)
    expect watcher.stderr() == "a.txt:2: the dip must be a number from 0 to 90\n"
    act(() => save_as(editor, "p/a.txt", "joint 120 85\njoint 120 85\n"))
    expect_grids([joint, joint])
  })
}

test "a typo that's saved again and again keeps the earlier readings" with scenarios {
  editor = each(Editor.all)
  with_watcher(_ => {
    for _ in 0..6 { act(() => save_as(editor, "p/a.txt", "oops")) }
    expect_grids([bed])
  })
}

test "a typo that's brought in from outside keeps the station's readings" with scenarios {
  with_watcher(_ => {
    act(() => io.save("draft", "oops"))
    act(() => rename("draft", "p/a.txt"))
    expect_grids([bed])
  })
}

test "a file that stays empty loses its readings, and holds up no other" with scenarios {
  with_watcher(_ => {
    act(() => save_as(:overwrites, "p/a.txt", ""))
    act(() => io.save("p/b.txt", "joint 120 85"))
    expect_grids([bed, joint])
    pause(1s)
    expect_grids([joint])
    act(() => io.save("p/a.txt", "oops"))
    expect_grids([joint])
  })
}

test "an edit that's never reported is found within about a minute" with scenarios {
  with_watcher(_ => {
    main_host().edit_disk(disk => { disk.files["p/a.txt"] = copy "joint 120 85".bytes })
    expect_grids([bed])
    pause(1m)
    expect_grids([joint])
  })
}

test "a save that begins while the watcher is busy reading doesn't cost its readings"
    with scenarios {
  with_watcher(_ => {
    // Both files are read in one round, which hangs at slow.txt until a.txt has been emptied.
    act(() => io.save("p/a.txt", "bedding 045 30  # checked"))
    act(() => io.save("p/slow.txt", ""))
    main_host().set_disk_fault(:stalled("p/slow.txt"))
    pause(1s)
    act(() => {
      file = io.open_to_write("p/a.txt")
      file.resize(0)
      main_host().set_disk_fault(:ok)
      pause(1500ms)
      file.add("oops")
      file.close()
    })

    expect_grids([bed])
  })
}

test "the periodic reread doesn't catch a file halfway through a save" with scenarios {
  head_start = 100ms * each(0..18)
  with_watcher(_ => {
    pause(59s - head_start)
    act(() => save_as(:overwrites_slowly, "p/a.txt", "oops"))
    expect_grids([bed])
  })
}

test "a broken backup that's put back keeps the station's readings while the project is busy"
    with scenarios {
  with_watcher(_ => {
    act(() => {
      busy = io.open_to_write("p/busy.txt")
      for step in 0..4 {
        busy.add("# still here\n")
        match step {
          0 => save_as(:overwrites, "p/a.txt", "oops")
          1 => rename("p/a.txt", "p/b.txt")
          2 => {
            rename("p/b.txt", "p/b.txt~")
            save_as(:overwrites, "p/b.txt", "joint 120 85")
          }
          else => rename("p/b.txt~", "p/b.txt")
        }

        pause(700ms)
      }

      busy.close()
    })

    expect_grids([joint])
  })
}

test "while two geologists edit at once, the grids end up as a recount of their files" (
  anns: Edits,
  bobs: Edits,
) with scenarios {
  with_watcher(watcher => {
    (ann, bob) = main_host().run_function(() => {
      tasks.all(() => notebook.work("ann", anns, none), () => notebook.work("bob", bobs, none))
    })

    expect_grids([bed] + ann.readings() + bob.readings())
    expect watcher.exit_code() is none
    expect read_file("p/a.txt") == "bedding 045 30\n"

    // Each typo that's left was reported, and nothing but typos ever was.
    reports = watcher.stderr().lines()
    expect (ann.reports() + bob.reports()).all(report => reports.has(report))
    expect reports.all(report => report.ends_with(notebook.typo_message))
    expect reports.is_empty() or ann.has_made_typo or bob.has_made_typo
    expect ann.is_intact() and bob.is_intact()

    // Whatever they did, a restart changes nothing.
    end_run(watcher, :killed)
    expect_restart([bed] + ann.readings() + bob.readings())
  })
}

test "the grids end up as a recount if the watcher only runs in the gaps between edits" (
  edits: Edits,
) with scenarios {
  with_watcher(watcher => {
    ann = main_host().run_function(() => notebook.work("ann", edits, watcher))
    expect_grids([bed] + ann.readings())
    expect ann.reports().all(report => watcher.stderr().lines().has(report))
  })
}
