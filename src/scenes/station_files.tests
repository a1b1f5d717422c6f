// Which files are stations, what's in them, and what's reported.
import file_details
import io
import server/scenarios { CommandResult, main_host, read_file, run_command }
import ../main { with_files }
import ../model
import ./helpers {
  act, bed, count_once, expect_count, expect_grids, joint, unnoticed, with_watcher,
}
import ./notebook { pause, rename }

test "station files are counted throughout the tree, and other files aren't" with scenarios {
  files: [(Str, [u8])] = [
    ("p/a.txt", "bedding 045 30\njoint 120 85\n"),
    ("p/north/day 2/b.txt", "bedding 045/30\n"),
    ("p/north/b.txt~", "bedding 1 1\n"),
    ("p/.old/c.txt", "bedding 2 2\n"),
  ]
  with_files(files, () => {
    expect count_once() == CommandResult { stdout: "2 stations, 2 bedding poles, 1 joint pole\n" }
    expect read_file("o/grids.csv") == model.csv([bed, joint, bed], 10.0)

    expect run_command("p --out o --once").exit_code == 0
    expect read_file("o/grids.csv") == model.csv([bed, joint, bed], 0.99.acos().to_degrees())
  })
}

test "case, tabs, a byte-order mark and any line ending are accepted" with scenarios {
  files: [(Str, [u8])] = [
    ("p/S01.TXT", "\u{feff}Bedding 045 30\r\nJOINT\t120/85\r\n"),
    ("p/s02.txt", "bedding 360 90 # rim\rbedding 0 0\r\rjoint 7. .5"),
    ("p/.s03.txt", "bedding 010 10\n"),
    ("p/.old/s04.txt", "oops\n"),
    ("p/s02.txt~", "joint 010 10\n"),
    ("p/notes.md", "oops\n"),
    ("p/day.txt/s05.txt", "joint 200 70\n"),
  ]
  with_files(files, () => {
    expect_count("p --out net", 0, "3 stations, 3 bedding poles, 3 joint poles")
  })
}

test "a broken file is reported by line, and the others are counted" with scenarios {
  with_files([("p/a.txt", "bedding 045 30\n"), ("p/n/b.txt", "joint 1 2\njoint 1 95\nx")], () => {
    expect count_once() == CommandResult {
      exit_code: 1,
      stdout: "1 station, 1 bedding pole, 0 joint poles, 1 file needs attention\n",
      stderr: """
        n/b.txt:2: the dip must be a number from 0 to 90
        n/b.txt:3: expected "bedding" or "joint"

        """,
    }

    expect read_file("o/grids.csv") == model.csv([bed], 10.0)
  })
}

test "a direction, an exponent, a sign or a spaced slash is a mistake, and isn't guessed at"
    with scenarios {
  files: [(Str, [u8])] = [
    ("p/a.txt", "bedding 045 30\r\n\r\n# checked\r\nbedding 045 30SE\r\n"),
    ("p/b.txt", "joint 10E1 30\n"),
    ("p/c.txt", "joint -0 30\n"),
    ("p/d.txt", "joint 360.1 30\n"),
    ("p/e.txt", "joint 120 / 85\n"),
    ("p/f.txt", "joint 120 85\n"),
  ]
  with_files(files, () => {
    expect run_command("p --out net --once") == CommandResult {
      exit_code: 1,
      stdout: "1 station, 0 bedding poles, 1 joint pole, 5 files need attention\n",
      stderr: """
        a.txt:4: the dip must be a number from 0 to 90
        b.txt:1: the strike must be a number from 0 to 360
        c.txt:1: the strike must be a number from 0 to 360
        d.txt:1: the strike must be a number from 0 to 360
        e.txt:1: expected a strike and a dip, as in "bedding 045 30"

        """,
    }
  })
}

test "what can't be read is reported, and a link isn't followed" with scenarios {
  with_files([("p/a.txt", "bedding 045 30\n"), ("p/b.txt", ""), ("p/n/c.txt", "")], () => {
    main_host().run_function(() => {
      file_details.make_symlink("a.txt", "p/link.txt")
      file_details.make_pipe("p/pipe.txt", 0o644)
      file_details.chmod("p/b.txt", 0)
      file_details.chmod("p/n", 0)
    })

    result = count_once()
    expect result.exit_code == 1
    expect result.stderr.lines() == [
      "b.txt: can't be read: access is denied",
      "link.txt: can't be read: it's a symbolic link, which isn't followed",
      "n: can't be read: access is denied",
      "pipe.txt: can't be read: it's a pipe, a socket or a device that can't be used here",
    ]
    expect read_file("o/grids.csv") == model.csv([bed], 10.0)
  })
}

test "a station that's moved and leaves a link behind is counted once" with scenarios {
  with_watcher(watcher => {
    act(() => {
      rename("p/a.txt", "p/b.txt")
      file_details.make_symlink("b.txt", "p/a.txt")
    })

    pause(2s)
    expect_grids([bed])
    expect watcher.stderr() == "a.txt: can't be read: it's a symbolic link, which isn't followed\n"
  })
}

type Impostor = link | dangling_link | pipe | folder
type Fate = renamed | moved_to_new_folder | removed

test "when something that isn't a file takes a station's name, the grids equal a fresh count"
    with scenarios {
  (impostor, fate, was_broken) = (each(Impostor.all), each(Fate.all), each(false, true))
  with_watcher(watcher => {
    if was_broken { act(() => io.save("p/a.txt", "oops")) }
    unnoticed(watcher, () => {
      match fate {
        :renamed => rename("p/a.txt", "p/b.txt")
        :moved_to_new_folder => {
          io.make_folders("p/x")
          rename("p/a.txt", "p/x/a.txt")
        }
        :removed => io.remove("p/a.txt")
      }

      match impostor {
        :link => file_details.make_symlink("b.txt", "p/a.txt")
        :dangling_link => file_details.make_symlink("nowhere", "p/a.txt")
        :pipe => file_details.make_pipe("p/a.txt", 0o644)
        :folder => io.make_folders("p/a.txt")
      }
    })

    // The station is counted only where its file went, even if that's broken.
    pause(2s)
    expect_grids(if fate is :removed { [] } else { [bed] })
    if not was_broken {
      fresh = run_command("p --out fresh --radius 10 --once")
      expect watcher.stdout().ends_with(fresh.stdout) and watcher.stderr() == fresh.stderr
    }
  })
}
