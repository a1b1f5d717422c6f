// The output folder: what's written there, who may write, and what others do to it.
import file_details
import io
import server/scenarios { CommandResult, read_file, run_command, start_command }
import ../main { with_files }
import ../model
import ./helpers {
  Meddling, act, bed, end_run, expect_grids, expect_restart, joint, meddle, page_is_live,
  with_watcher,
}
import ./notebook { pause }

test "station files are left alone, even when the output goes beside them" with scenarios {
  with_files([("p/a.txt", "bedding 045 30\n"), ("p/grids.txt", "oops")], () => {
    watcher = start_command("p --out p --radius 10")
    pause(2m)
    expect watcher.stdout() == "1 station, 1 bedding pole, 0 joint poles, 1 file needs attention\n"
    watcher.signal(:term)
    expect watcher.wait_for_exit(1s) == 143
    expect read_file("p/grids.csv") == model.csv([bed], 10.0)
    expect read_file("p/a.txt") == "bedding 045 30\n" and read_file("p/grids.txt") == "oops"
  })
}

test "a link with an output file's name doesn't lead a save to a station file" with scenarios {
  name = each("grids.csv", "stereonet.html", ".last-good")
  with_files([("p/a.txt", "bedding 045 30\n")], () => {
    act(() => file_details.make_symlink("a.txt", "p/{name}"))
    result = run_command("p --out p --once")
    expect read_file("p/a.txt") == "bedding 045 30\n"
    expect result.exit_code == 2 and result.stderr.contains("symbolic link")
  })
}

test "the output catches up once it can be written again" with scenarios {
  with_watcher(watcher => {
    act(() => file_details.chmod("o", 0o555))
    act(() => io.save("p/a.txt", "joint 120 85"))
    pause(10s)
    expect_grids([bed])
    expect watcher.stderr().lines().size == 1
    act(() => file_details.chmod("o", 0o755))
    pause(1s)
    expect_grids([joint])
  })
}

test "an output folder that's removed is written again, and kept from a second copy"
    with scenarios {
  with_watcher(_ => {
    act(() => io.remove_tree("o"))
    pause(1s)
    expect_grids([bed])
    expect run_command("p --out o --once")
      == CommandResult { exit_code: 2, stderr: "stereonet: another copy is writing to o\n" }
  })
}

type Meddlings = List<Meddling> where it.size <= 3

test "whatever is done to the output, it's soon current and locked again" (meddlings: Meddlings)
    with scenarios {
  with_watcher(watcher => {
    for meddling in meddlings {
      act(() => meddle(meddling))
      pause(1s)
      expect_grids([bed])
      expect read_file("o/stereonet.html") is some(html) and html.contains("<h1>1 station,")
      expect run_command("p --out o --once").exit_code == 2
    }

    expect page_is_live() and watcher.stderr() == ""
    end_run(watcher, :killed)
    act(() => io.save("p/a.txt", "oops"))
    expect_restart([bed])
  })
}

test "a copy that takes over a removed output folder has it until it ends" with scenarios {
  with_watcher(first => {
    first.signal(:stop)
    act(() => io.remove_tree("o"))
    second = start_command("p --out o --radius 30")
    pause(1s)
    first.signal(:cont)
    act(() => io.save("p/a.txt", "joint 120 85"))
    pause(3s)
    expect read_file("o/grids.csv") == model.csv([joint], 30.0)
    expect first.stderr() == "stereonet: another copy is writing to o; trying again\n"
    second.signal(:term)
    pause(1s)
    expect_grids([joint])
  })
}
