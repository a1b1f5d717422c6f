// Renames, swaps and links that Linux reports.
import file_details
import io
import server/scenarios { main_host }
import ./helpers {
  Condition, Edits, act, bed, expect_grids, joint, pole_counts, unnoticed, with_watcher,
}
import ./notebook { pause, rename, save_as }

test "a broken file takes its earlier readings along when it's moved" with scenarios {
  time_between = each(0s, 200ms, 1s)
  with_watcher(watcher => {
    act(() => io.save("p/a.txt", "oops"))
    pause(time_between)
    act(() => io.rename("p/a.txt", "p/b.txt"))
    expect_grids([bed])
    act(() => {
      io.make_folders("p/north", durable: false)
      io.rename("p/b.txt", "p/north/b.txt")
    })

    expect_grids([bed])
    act(() => io.save("p/north/b.txt", "still wrong"))
    pause(time_between)
    act(() => io.rename("p/north", "p/south"))
    expect_grids([bed])
    expect watcher.stderr().ends_with("south/b.txt:1: expected \"bedding\" or \"joint\"\n")
    act(() => io.remove("p/south/b.txt"))
    expect_grids([])
  })
}

test "a file that's renamed and then broken keeps its readings" with scenarios {
  time_between = each(0s, 200ms, 1s)
  with_watcher(_ => {
    act(() => io.rename("p/a.txt", "p/b.txt"))
    pause(time_between)
    act(() => io.save("p/b.txt", "oops"))
    expect_grids([bed])
  })
}

test "a broken file that's moved over another replaces that one's readings" with scenarios {
  with_watcher(_ => {
    act(() => io.save("p/b.txt", "joint 120 85"))
    act(() => io.save("p/a.txt", "oops"))
    expect_grids([bed, joint])
    act(() => io.rename("p/a.txt", "p/b.txt"))
    expect_grids([bed])
  })
}

test "two broken files that swap names keep their own readings" with scenarios {
  spare_name = each("spare", "spare.txt")
  with_watcher(_ => {
    act(() => io.save("p/b.txt", "joint 120 85"))
    expect_grids([bed, joint])
    act(() => io.save("p/a.txt", "oops"))
    act(() => io.save("p/b.txt", "oops"))
    expect_grids([bed, joint])
    act(() => {
      io.rename("p/a.txt", "p/{spare_name}")
      io.rename("p/b.txt", "p/a.txt")
      io.rename("p/{spare_name}", "p/b.txt")
    })

    expect_grids([bed, joint])
    act(() => io.remove("p/a.txt"))
    expect_grids([bed])
  })
}

test "files that are swapped in one step keep their readings, unless the second's typo is fresh"
    with scenarios {
  (first, second) = (each(Condition.all), each(Condition.all))
  with_watcher(watcher => {
    act(() => io.save("p/b.txt", "joint 120 85"))
    expect_grids([bed, joint])
    if first is :old_typo { act(() => io.save("p/a.txt", "oops")) }
    if second is :old_typo { act(() => io.save("p/b.txt", "oops")) }
    pause(1s)
    unnoticed(watcher, () => {
      if first is :fresh_typo { save_as(:overwrites, "p/a.txt", "oops") }
      if second is :fresh_typo { save_as(:overwrites, "p/b.txt", "oops") }
      expect io.swap("p/a.txt", "p/b.txt")
    })

    expect_grids(match (first, second) {
      (_, :good | :old_typo) => [bed, joint]
      (:fresh_typo, :fresh_typo) => [bed, bed]
      (:good | :old_typo, :fresh_typo) => [bed]
    })
  })
}

test "a new broken file doesn't get the readings of a deleted one" with scenarios {
  with_watcher(_ => {
    act(() => io.remove("p/a.txt"))
    act(() => io.save("p/b.txt", "oops"))
    expect_grids([])
  })
}

test "a deleted station's readings don't come back while the project is busy" with scenarios {
  with_watcher(_ => {
    act(() => io.make_folders("p/n"))
    act(() => rename("p/a.txt", "p/n/a.txt"))
    expect_grids([bed])
    act(() => {
      busy = io.open_to_write("p/busy.txt")
      io.remove("p/n/a.txt")
      rename("p/n", "p/s")
      pause(1s)
      io.save("p/s/a.txt", "oops")
      busy.close()
    })

    expect_grids([])
  })
}

test "a fresh typo keeps its readings through a name that isn't a station's" with scenarios {
  with_watcher(_ => {
    act(() => {
      save_as(:replaces, "p/a.txt", "oops")
      rename("p/a.txt", "p/spare")
      rename("p/spare", "p/b.txt")
    })

    expect_grids([bed])
  })
}

test "a move that comes while the watcher is busy reading keeps its readings" with scenarios {
  with_watcher(_ => {
    // The look at a.txt comes after the move, which is queued behind other changes.
    act(() => io.save("p/a.txt", "oops"))
    act(() => io.save("p/slow.txt", ""))
    main_host().set_disk_fault(:stalled("p/slow.txt"))
    pause(1s)
    act(() => {
      for number in 0..50 { io.make_folders("p/{number}", durable: false) }
      rename("p/a.txt", "p/b.txt")
      main_host().set_disk_fault(:ok)
    })

    expect_grids([bed])
  })
}

test "a save that's under way when its folder is renamed doesn't cost its readings" with scenarios {
  with_watcher(_ => {
    act(() => io.make_folders("p/n"))
    act(() => rename("p/a.txt", "p/n/a.txt"))
    expect_grids([bed])
    act(() => {
      file = io.open_to_write("p/n/a.txt")
      file.resize(0)
      rename("p/n", "p/s")
      pause(1s)
      file.add("oops")
      file.close()
    })

    pause(1s)
    expect_grids([bed])
  })
}

test "a file that was never good isn't made a station by a save that spans a move" with scenarios {
  edits: Edits = [
    (:typo(:c, :replaces), :later),
    (:typo_across_move(:c, :file), :at_once),
    (:rename(:c, :b), :later),
  ]
  with_watcher(watcher => {
    ann = main_host().run_function(() => notebook.work("ann", edits, watcher))
    expect_grids([bed] + ann.readings())
  })
}

test "a moved station isn't also counted at its old name while a new file is open there"
    with scenarios {
  with_watcher(watcher => {
    act(() => {
      rename("p/a.txt", "p/b.txt")
      save_as(:overwrites_slowly, "p/a.txt", "joint 120 85")
    })

    expect_grids([bed, joint])
    expect pole_counts(watcher).all(((beds, _)) => beds == 1)
  })
}

test "a hard link takes nothing from a station, before or after its typo" with scenarios {
  is_linked_first = each(false, true)
  with_watcher(_ => {
    if is_linked_first { act(() => file_details.make_hard_link("p/a.txt", "p/b.txt")) }
    pause(3s)
    act(() => io.save("p/a.txt", "oops"))
    pause(1s)
    if not is_linked_first { act(() => file_details.make_hard_link("p/a.txt", "p/b.txt")) }
    pause(2s)
    expect_grids([bed, bed])
    act(() => rename("p/b.txt", "p/c.txt"))
    pause(1m)
    expect_grids([bed, bed])
    act(() => io.remove("p/c.txt"))
    expect_grids([bed])
  })
}
