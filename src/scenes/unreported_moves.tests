// Moves that Linux doesn't report, mostly because their folder isn't watched yet.
import io
import server/scenarios { HostProcess, main_host }
import ./helpers { act, bed, expect_grids, joint, unnoticed, with_watcher }
import ./notebook { Editor, pause, rename, save_as }

// Makes p/x appear, where Linux reports nothing until the watcher has caught up.
type NewFolder = made | renamed

// Takes these steps after p/x has appeared and before it's watched. Until then, p/b.txt holds a
// joint.
fn with_unwatched_folder(steps: fn(), check: fn(HostProcess)) {
  how = each(NewFolder.all)
  with_watcher(watcher => {
    act(() => io.make_folders("p/n"))
    act(() => io.save("p/b.txt", "joint 120 85"))
    expect_grids([bed, joint])
    unnoticed(watcher, () => {
      match how {
        :made => io.make_folders("p/x", durable: false)
        :renamed => rename("p/n", "p/x")
      }

      steps()
    })

    check(watcher)
  })
}

test "a typo that's at once moved to a new folder keeps its readings by its name or its inode"
    with scenarios {
  (editor, name) = (each(Editor.all), each("a.txt", "c.txt"))
  with_watcher(watcher => {
    unnoticed(watcher, () => {
      save_as(editor, "p/a.txt", "bedding 045 3o")
      io.make_folders("p/x", durable: false)
      rename("p/a.txt", "p/x/{name}")
    })

    expect_grids(if name == "a.txt" or editor.keeps_inode() { [bed] } else { [] })
    expect watcher.stderr() == "x/{name}:1: the dip must be a number from 0 to 90\n"
    act(() => io.save("p/x/{name}", "joint 120 85"))
    expect_grids([joint])
  })
}

test "a typo that's made just after a move to a new folder keeps its readings" with scenarios {
  editor = each(Editor.all)
  with_unwatched_folder(
    () => {
      rename("p/a.txt", "p/x/a.txt")
      save_as(editor, "p/x/a.txt", "oops")
    },
    _ => expect_grids([bed, joint]),
  )
}

test "a typo that only passes through a new folder keeps its readings by its name or its inode"
    with scenarios {
  (editor, name) = (each(Editor.replaces, :overwrites), each("a.txt", "c.txt"))
  with_unwatched_folder(
    () => {
      rename("p/a.txt", "p/x/a.txt")
      save_as(editor, "p/x/a.txt", "oops")
      rename("p/x/a.txt", "p/{name}")
    },
    _ => expect_grids(if name == "a.txt" or editor.keeps_inode() { [bed, joint] } else { [joint] }),
  )
}

test "two fresh typos that move together keep their own readings" with scenarios {
  (editor, one, other) =
    each((Editor.replaces, "a", "b"), (Editor.overwrites, "c", "d"), (Editor.overwrites, "d", "c"))
  with_unwatched_folder(
    () => {
      save_as(editor, "p/a.txt", "oops")
      save_as(editor, "p/b.txt", "oops")
      rename("p/b.txt", "p/x/{other}.txt")
      rename("p/a.txt", "p/x/{one}.txt")
    },
    _ => {
      expect_grids([bed, joint])
      act(() => io.remove("p/x/{one}.txt"))
      expect_grids([joint])
    },
  )
}

test "a broken file that's made in a new folder gets nothing from one that's moved in or deleted"
    with scenarios {
  with_unwatched_folder(
    () => {
      rename("p/a.txt", "p/x/c.txt")
      io.remove("p/b.txt", durable: false)
      save_as(:replaces, "p/x/b.txt", "oops")
    },
    _ => expect_grids([bed]),
  )
}

test "a file that leaves the project takes its readings away" with scenarios {
  with_unwatched_folder(
    () => {
      rename("p/a.txt", "a.txt")
      save_as(:replaces, "p/c.txt", "oops")
    },
    _ => {
      act(() => save_as(:replaces, "p/x/d.txt", "oops"))
      expect_grids([joint])
    },
  )
}

test "a broken folder that's brought in gets nothing from one that left before it" with scenarios {
  with_watcher(_ => {
    act(() => {
      io.make_folders("incoming")
      io.save("incoming/a.txt", "oops")
      rename("p/a.txt", "a.txt")
      rename("incoming", "p/incoming")
    })

    expect_grids([])
  })
}

test "a station that leaves just after a folder of prose arrives is no longer counted"
    with scenarios {
  with_watcher(_ => {
    act(() => {
      io.make_folders("incoming")
      io.save("incoming/README.txt", "These are last year's notes.")
      rename("incoming", "p/incoming")
      pause(100ms)
      rename("p/a.txt", "a.txt")
    })

    expect_grids([])
  })
}

test "a fresh typo that's renamed just after its folder keeps its readings by its inode"
    with scenarios {
  editor = each(Editor.all)
  with_watcher(watcher => {
    act(() => io.make_folders("p/n"))
    act(() => rename("p/a.txt", "p/n/a.txt"))
    expect_grids([bed])
    unnoticed(watcher, () => {
      save_as(editor, "p/n/a.txt", "oops")
      rename("p/n", "p/s")
      rename("p/s/a.txt", "p/s/b.txt")
    })

    expect_grids(if editor.keeps_inode() { [bed] } else { [] })
  })
}

test "a file that was never good replaces a station that has only just moved" with scenarios {
  with_unwatched_folder(
    () => {
      save_as(:replaces, "p/c.txt", "oops")
      rename("p/a.txt", "p/x/a.txt")
      rename("p/c.txt", "p/x/c.txt")
    },
    _ => {
      act(() => rename("p/x/c.txt", "p/x/a.txt"))
      expect_grids([bed, joint])
    },
  )
}

test "a file that's moved three times before any look keeps its readings" with scenarios {
  with_watcher(watcher => {
    act(() => io.save("p/b.txt", "joint 120 85"))
    expect_grids([bed, joint])
    unnoticed(watcher, () => {
      io.make_folders("p/x")
      rename("p/a.txt", "p/x/a.txt")
      rename("p/b.txt", "p/x/b.txt")
    })

    unnoticed(watcher, () => {
      rename("p/x/a.txt", "p/x/b.txt")
      save_as(:overwrites, "p/x/b.txt", "oops")
      io.make_folders("p/y")
      rename("p/x", "p/y/x")
    })

    expect_grids([bed])
  })
}

test "a station that's replaced just after it has moved doesn't come back" with scenarios {
  with_unwatched_folder(
    () => rename("p/b.txt", "p/x/b.txt"),
    _ => {
      act(() => {
        rename("p/a.txt", "p/x/b.txt")
        io.remove("p/x/b.txt", durable: false)
        save_as(:overwrites, "p/x/b.txt", "oops")
      })

      expect_grids([bed])
    },
  )
}

test "a fresh typo and an unchanged file that swap names unseen aren't mixed up" with scenarios {
  editor = each(Editor.replaces, :overwrites)
  with_unwatched_folder(
    () => {
      save_as(editor, "p/a.txt", "oops")
      rename("p/a.txt", "p/x/b.txt")
      rename("p/b.txt", "p/x/a.txt")
    },
    _ => expect_grids(if editor.keeps_inode() { [bed, joint] } else { [joint] }),
  )
}

test "a save that begins before the folder is watched keeps its readings" with scenarios {
  with_unwatched_folder(
    () => {
      rename("p/a.txt", "p/x/a.txt")
      io.remove("p/x/a.txt")
    },
    _ => {
      act(() => save_as(:overwrites, "p/x/a.txt", "oops"))
      expect_grids([bed, joint])
    },
  )
}

test "a replaced file keeps its readings through two new folders, unless it's renamed unseen"
    with scenarios {
  is_renamed_unseen = each(false, true)
  with_unwatched_folder(
    () => {
      save_as(:replaces, "p/a.txt", "oops")
      rename("p/a.txt", if is_renamed_unseen { "p/x/c.txt" } else { "p/x/a.txt" })
      if not is_renamed_unseen { rename("p/b.txt", "b.txt") }
    },
    watcher => {
      unnoticed(watcher, () => {
        if not is_renamed_unseen { rename("p/x/a.txt", "p/x/c.txt") }
        io.make_folders("p/y")
        rename("p/x/c.txt", "p/y/c.txt")
      })

      expect_grids(if is_renamed_unseen { [joint] } else { [bed] })
    },
  )
}

test "a fresh typo keeps its own readings under a name that was just freed" with scenarios {
  with_watcher(watcher => {
    act(() => io.make_folders("p/n"))
    act(() => io.save("p/n/a.txt", "joint 120 85"))
    expect_grids([bed, joint])
    unnoticed(watcher, () => {
      save_as(:replaces, "p/a.txt", "oops")
      rename("p/n", "p/s")
      io.make_folders("p/n")
      rename("p/a.txt", "p/n/a.txt")
    })

    unnoticed(watcher, () => {
      io.make_folders("p/y")
      rename("p/n", "p/y/n")
    })

    expect_grids([bed, joint])
  })
}

test "a station isn't mistaken for the file that had its name, when their folder moves unseen"
    with scenarios {
  with_watcher(watcher => {
    act(() => io.make_folders("p/n"))
    act(() => rename("p/a.txt", "p/n/a.txt"))
    act(() => io.save("p/n/b.txt", "oops"))
    expect_grids([bed])
    unnoticed(watcher, () => {
      rename("p/n/b.txt", "p/n/a.txt")
      save_as(:replaces, "p/n/b.txt", "joint 120 85")
      rename("p/n", "p/s")
      rename("p/s", "p/t")
    })

    expect_grids([bed, joint])
  })
}

test "a station that left a while ago isn't taken for a new broken file" with scenarios {
  with_unwatched_folder(
    () => rename("p/a.txt", "a.txt"),
    watcher => {
      expect_grids([joint])
      unnoticed(watcher, () => {
        io.make_folders("p/y")
        io.save("p/y/a.txt", "oops")
      })

      expect_grids([joint])
    },
  )
}

test "a typo and a move that are never reported keep the readings if the name stays"
    with scenarios {
  name = each("a.txt", "b.txt")
  with_watcher(watcher => {
    main_host().edit_disk(disk => {
      _ = disk.files.swap_remove("p/a.txt")
      disk.files["p/north/{name}"] = copy "oops".bytes
    })

    // The reread finds a station gone with no report, and waits 2 s for one.
    pause(1m + 2s)
    expect_grids(if name == "a.txt" { [bed] } else { [] })
    expect watcher.stderr() == "north/{name}:1: expected \"bedding\" or \"joint\"\n"
  })
}
