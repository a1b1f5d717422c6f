// What --readings adds.
import file_details
import io
import tasks
import server/scenarios {
  HostProcess, main_host, read_file, run_command, start_command, write_file,
}
import ../main { with_files }
import ./helpers {
  Edits, Mode, act, bed, count_once, expect_count, expect_domains, expect_grids, joint, meddle,
  shut_down, start_run, start_watch, unnoticed, with_watcher,
}
import ./notebook { Editor, pause, rename, save_as }

test "with --readings, --once lists the counted readings, and the list counts the same"
    with scenarios {
  files: [(Str, [u8])] = [
    ("p/north/s01.txt", "bedding 45 30\nJOINT 120.50/5  # calcite\n"),
    ("p/s02.txt", "bedding 050 34\n"),
    ("p/empty.txt", "# nothing yet\n"),
  ]
  with_files(files, () => {
    expect_count("p --out net --readings", 0, "3 stations, 2 bedding poles, 1 joint pole")
    expect_count("net --out check", 0, "1 station, 2 bedding poles, 1 joint pole")
    expect read_file("check/grids.csv") == read_file("net/grids.csv")

    write_file("p/s02.txt", "bedding 050 340\n")
    write_file("p/s03.txt", "joint 010 20\nbeding 100 20\n")
    write_file("p/west/s04.txt", "bedding 360 32\n")
    lines = """
      4 stations, 3 bedding poles, 1 joint pole, 2 files need attention
        mean bedding 033/30
      .: 2 stations, 1 bedding pole, 0 joint poles, 2 files need attention
        mean bedding 050/34
      north: 1 station, 1 bedding pole, 1 joint pole
        mean bedding 045/30
      west: 1 station, 1 bedding pole, 0 joint poles
        mean bedding 000/32
      """
    list = """
      bedding 045 30  # north/s01.txt
      joint 120.5 05  # north/s01.txt
      bedding 050 34  # s02.txt (earlier)
      bedding 360 32  # west/s04.txt

      """
    expect_domains("--readings", 1, lines, "s02.txt:1:")
    expect read_file("net/readings.txt") == list
    expect_count("net --out check --domains", 0, """
      1 station, 3 bedding poles, 1 joint pole
        mean bedding 033/30
      .: 1 station, 3 bedding poles, 1 joint pole
        mean bedding 033/30
      """)

    // The list is the same without --domains.
    act(() => io.remove("net/readings.txt"))
    expect_count("p --out net --readings", 1, lines.lines()[0], "s02.txt:1:")
    expect read_file("net/readings.txt") == list

    // Without the option, it's neither written nor removed.
    write_file("p/s02.txt", "bedding 050 34\nbedding 052 36\n")
    write_file("p/s03.txt", "joint 010 20\nbedding 100 20\n")
    expect_count("p --out net", 0, "5 stations, 5 bedding poles, 2 joint poles")
    expect_count("net --out check", 0, "1 station, 3 bedding poles, 1 joint pole")
    expect read_file("net/readings.txt") == list and read_file("check/readings.txt") is none
  })
}

test "the list keeps every decimal and every repeated reading" with scenarios {
  files: [(Str, [u8])] = [
    ("p/a.txt", "bedding 10.49999 30.4\nbedding 10.49999 30.4\njoint 0.0000001 .5\n"),
    ("p/day #2/b.txt", "bedding 10.49999/30.8\n"),
  ]
  with_files(files, () => {
    poles = "3 bedding poles, 1 joint pole"
    expect_count("p --out net --readings --radius 10", 0, "2 stations, {poles}")
    expect_count("net --out check --domains", 0, """
      1 station, {poles}
        mean bedding 010/31
      .: 1 station, {poles}
        mean bedding 010/31
      """)
  })
}

fn list_refusal(out: Str) -> Text {
  "stereonet: readings.txt would be a station in {out}, "
    + "so give --out a folder outside the project, or a hidden one"
}

test "the list is refused wherever it would be a station, and no file is written" with scenarios {
  (out, mode) = (each("p", "./p/", "p/n", "p/new/net", "p/.h/../n", "link"), each(Mode.all))
  with_files([("p/readings.txt", "joint 1 2"), ("p/n/readings.txt", "joint 3 4")], () => {
    act(() => io.make_folders("p/.h"))
    act(() => file_details.make_symlink("p/n", "link"))
    result = run_command("p --out {out} --readings {mode.option}")
    expect result.exit_code == 2 and result.stdout == ""
    expect result.stderr == list_refusal(out) + "\n"
    expect read_file("p/readings.txt") == "joint 1 2"
    expect read_file("p/n/readings.txt") == "joint 3 4"
    entries = main_host().run_function(() => io.walk("p", _ => true))
    expect entries.count(entry => entry.stat.kind is :file) == 2

    // Without the option, a file of that name is a station like any other.
    expect_count("p --out {out}", 0, "2 stations, 0 bedding poles, 2 joint poles")
  })
}

test "the list may go wherever the project's stations aren't looked for" with scenarios {
  out = each(".w/p/.net", ".w/p/.h/net", ".w/p/away", ".w/p2", ".w", "n", "away")
  with_files([(".w/p/n/a.txt", "bedding 045 30\n")], () => {
    act(() => {
      io.make_folders("away")
      file_details.make_symlink("../../away", ".w/p/away")
    })

    for _ in 0..2 {
      expect_count(".w/p --out {out} --readings", 0, "1 station, 1 bedding pole, 0 joint poles")
      folder: Text = if out == ".w/p/away" { "away" } else { out }
      expect read_file("{folder}/readings.txt") == "bedding 045 30  # n/a.txt\n"
    }
  })
}

test "a link named readings.txt doesn't lead the list to a station file" with scenarios {
  with_files([("p/a.txt", "bedding 45 30"), ("o/notes.md", "")], () => {
    act(() => file_details.make_symlink("../p/a.txt", "o/readings.txt"))
    result = run_command("p --out o --once --readings")
    expect result.exit_code == 2 and result.stderr.contains("symbolic link")
    expect read_file("p/a.txt") == "bedding 45 30"
    expect_count("p --out o", 0, "1 station, 1 bedding pole, 0 joint poles")
  })
}

const listed_bed = "bedding 045 30  # a.txt\n"

// The same as `with_watcher`, with --readings.
fn with_listing_watcher(scene: fn(HostProcess)) {
  with_files([("p/a.txt", "bedding 045 30\n")], () => {
    watcher = start_watch("--readings")
    expect_list(listed_bed)
    scene(watcher)
  })
}

// Checks what the list holds after one second.
fn expect_list(lines: Str) {
  pause(1s)
  expect read_file("o/readings.txt") == lines
}

test "the list follows edits, even those that leave the grids as they were" with scenarios {
  with_listing_watcher(watcher => {
    act(() => io.save("p/a.txt", "bedding 45 30\njoint 120 85"))
    expect_list("bedding 045 30  # a.txt\njoint 120 85  # a.txt\n")
    act(() => io.save("p/a.txt", "joint 120 85\nbedding 45 30"))
    expect_list("joint 120 85  # a.txt\nbedding 045 30  # a.txt\n")
    act(() => io.save("p/a.txt", "oops"))
    expect_list("joint 120 85  # a.txt (earlier)\nbedding 045 30  # a.txt (earlier)\n")
    act(() => rename("p/a.txt", "p/b.txt"))
    expect_list("joint 120 85  # b.txt (earlier)\nbedding 045 30  # b.txt (earlier)\n")
    act(() => io.save("p/b.txt", "joint 120 85\nbedding 45 30"))
    expect_list("joint 120 85  # b.txt\nbedding 045 30  # b.txt\n")
    act(() => io.remove("p/b.txt"))
    expect_list("")
    expect watcher.stdout().lines().size == 7
  })
}

test "readings are earlier while their file or its folder can't be read, even after a restart"
    with scenarios {
  locked: Path = each("p/n", "p/n/day 2/b.txt")
  with_listing_watcher(watcher => {
    act(() => io.make_folders("p/n/day 2"))
    act(() => io.save("p/n/day 2/b.txt", "joint 120 85"))
    both = "{listed_bed}joint 120 85  # n/day 2/b.txt"
    expect_list("{both}\n")
    act(() => file_details.chmod(locked, 0))
    expect_list("{both} (earlier)\n")
    shut_down(watcher)
    act(() => io.remove("o/readings.txt"))
    _ = start_command("p --out o --readings")
    expect_list("{both} (earlier)\n")
    act(() => file_details.chmod(locked, 0o755))
    expect_list("{both}\n")
  })
}

test "while two geologists edit at once, the list ends up with their readings" (
  anns: Edits,
  bobs: Edits,
) with scenarios {
  set_time_limit(120s)
  with_listing_watcher(_ => {
    (ann, bob) = main_host().run_function(() => {
      tasks.all(() => notebook.work("ann", anns, none), () => notebook.work("bob", bobs, none))
    })

    expect_list(listed_bed + (ann.listed() + bob.listed()).join(""))
    expect run_command("o --out check --radius 10 --once").exit_code == 0
    expect read_file("check/grids.csv") == read_file("o/grids.csv")
  })
}

test "a list that's removed or changed is written again" with scenarios {
  editor = each(Editor.all)
  with_listing_watcher(watcher => {
    for step in 0..4 {
      act(() => match step {
        0 => io.remove("o/readings.txt")
        1 => save_as(editor, "o/readings.txt", "last week's")
        2 => meddle(:remove_folder)
        else => meddle(:replace_folder_with_copy)
      })

      pause(1s)
      expect_list(listed_bed)
    }

    expect watcher.stderr() == ""
  })
}

test "a watch without --readings leaves an old list alone, and doesn't mind its going"
    with scenarios {
  with_watcher(watcher => {
    act(() => io.save("o/readings.txt", "last week's"))
    act(() => io.save("p/b.txt", "joint 120 85"))
    expect_list("last week's")
    act(() => io.remove("o/readings.txt"))
    pause(2m)
    expect read_file("o/readings.txt") is none and watcher.stdout().lines().size == 2
  })
}

test "while the list can't be saved, the grids stay with it, and both then catch up"
    with scenarios {
  with_listing_watcher(watcher => {
    act(() => {
      io.remove("o/readings.txt")
      io.make_folders("o/readings.txt")
      io.save("p/b.txt", "joint 120 85")
    })

    pause(10s)
    expect_grids([bed])
    act(() => io.remove("o/readings.txt"))
    expect_grids([bed, joint])
    expect_list("{listed_bed}joint 120 85  # b.txt\n")
    expect watcher.stderr().lines().size == 1
  })
}

test "a list whose folder is moved into the project isn't fed back into itself" with scenarios {
  with_listing_watcher(watcher => {
    unnoticed(watcher, () => {
      rename("o", "p/o")
      file_details.make_symlink("p/o", "o")
    })

    pause(2m)
    expect read_file("p/o/readings.txt") == listed_bed
    expect watcher.stderr().lines().size == 1
  })
}

test "whenever a signal comes, it leaves a list that counts as the grids do" with scenarios {
  (mode, delay) = (each(Mode.all), 1ms * each(0..40))
  with_files([("p/a.txt", "bedding 045 30\n")], () => {
    expect count_once("--readings").exit_code == 0
    write_file("p/a.txt", "joint 120 85")
    running = start_run(mode, "--readings")
    pause(delay)
    running.signal(:term)
    _ = running.wait_for_exit(1s)
    is_new = read_file("o/readings.txt") != listed_bed
    expect_grids(if is_new { [joint] } else { [bed] })
    expect read_file("o/readings.txt")
      == if is_new { "joint 120 85  # a.txt\n" } else { listed_bed }
  })
}
