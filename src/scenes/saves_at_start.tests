// A run that starts while a station is being saved.
import io
import tasks
import server/scenarios { HostProcess, start_command, write_file }
import ../main { with_files }
import ./helpers {
  Mode, act, bed, count_once, end_run, expect_count, expect_grids, joint, pole_counts, start_run,
}
import ./notebook { Editor, pause, rename, save_as }

// Starts the program this long after the steps begin, and returns once those have ended.
fn start_during(mode: Mode, delay: Duration, steps: fn()) -> HostProcess {
  (_, started) = tasks.all(
    () => act(steps),
    () => {
      pause(delay)
      start_run(mode)
    },
  )

  started
}

test "--once during a save keeps the station's readings, and reports its typo" with scenarios {
  with_files([("p/s01.txt", "bedding 010 30\n")], () => {
    expect_count("p --out o", 0, "1 station, 1 bedding pole, 0 joint poles")
    first = start_during(:once, 50ms, () => {
      file = io.open_to_write("p/s01.txt")
      file.resize(0)
      pause(200ms)
      file.add("bedding 010 3o\n")
      file.close()
    })

    summary = "1 station, 1 bedding pole, 0 joint poles, 1 file needs attention"
    expect first.wait_for_exit(3s) == 1 and first.stdout() == "{summary}\n"
    expect first.stderr() == "s01.txt{notebook.typo_message}\n"
    expect_count("p --out o", 1, summary, "s01.txt:1:")
  })
}

// Writes the first line, and the rest a second later.
fn save_in_halves(path: Path, text: Str) {
  file = io.open_to_write(path, durable: false)
  file.resize(0)
  (first, rest) = text.cut('\n')
  file.add("{first}\n")
  pause(1s)
  file.add(rest else "")
  file.close()
}

type Save = in_halves | with_editor(Editor)
type Saves = List<Save> where 1 <= it.size <= 3
type Tenths = Int where 0 <= it <= 15

fn check_start_during(saves: Saves, tenths: Tenths, mode: Mode) {
  with_files([("p/a.txt", "bedding 045 30\njoint 120 85\n")], () => {
    _ = count_once()
    started = start_during(mode, 100ms * tenths + 20ms, () => {
      typo = "bedding 045 30\njoint 120 850\n"
      for save in saves {
        match save {
          :in_halves => save_in_halves("p/a.txt", typo)
          :with_editor(editor) => save_as(editor, "p/a.txt", typo)
        }
      }
    })

    pause(2s)
    expect_grids([bed, joint])
    expect pole_counts(started).last() == (1, 1)
    end_run(started, :killed)
    _ = count_once()
    expect_grids([bed, joint])
  })
}

test "whenever a run starts during short saves of a typo, the station keeps its readings" (
  saves: Saves,
  tenths: Tenths,
  mode: Mode,
) with scenarios {
  check_start_during(saves, tenths, mode)
}

test "a run that finds a file missing, empty or half written, even twice, keeps its readings"
    with scenarios {
  save = each(
    Save.in_halves,
    :with_editor(:overwrites_slowly),
    :with_editor(:moves_aside),
    :with_editor(:deletes_first),
  )
  check_start_during(each([save], [save, save]), 0, each(Mode.all))
}

type Outcome = stays_empty | removed | shortened | blanked | replaced_by_other

test "--once counts an emptied file as what it has become 2 s later" with scenarios {
  outcome = each(Outcome.all)
  with_files([("p/a.txt", "bedding 045 30\nbedding 045 30\n"), ("p/b.txt", "joint 120 85")], () => {
    _ = count_once()
    started = start_during(:once, 50ms, () => {
      save_as(:overwrites, "p/a.txt", "")
      pause(1900ms)
      match outcome {
        :stays_empty => {}
        :removed => io.remove("p/a.txt")
        :shortened => save_as(:overwrites, "p/a.txt", "bedding 045 30\n")
        :blanked => save_as(:overwrites, "p/a.txt", "# no outcrop\n")
        :replaced_by_other => rename("p/b.txt", "p/a.txt")
      }
    })

    expect started.wait_for_exit(1s) == 0
    expect_grids(if outcome is :shortened { [bed, joint] } else { [joint] })
    expect started.stdout()
      .starts_with(if outcome is :removed { "1 station," } else { "2 stations," })
  })
}

test "--once doesn't wait for an empty file that has nothing to lose, or for a finished edit"
    with scenarios {
  with_files([("p/a.txt", "bedding 045 30\njoint 120 85\n"), ("p/b.txt", "")], () => {
    _ = count_once()
    act(() => save_as(:overwrites, "p/a.txt", "joint 120 85\n"))
    write_file("p/c.txt", "")
    expect start_run(:once).wait_for_exit(200ms) == 0
    expect_grids([joint])
  })
}

test "stations that are emptied together share one wait, and then lose their readings"
    with scenarios {
  with_files([("p/s01.txt", "bedding 010 30\n")], () => {
    names = ["a", "b", "c", "d", "e", "f"]
    for at, name in names { write_file("p/{name}.txt", "joint 1{at}0 40\n") }
    expect_count("p --out net", 0, "7 stations, 1 bedding pole, 6 joint poles")
    write_file("p/s01.txt", "bedding 010 3o\n")
    write_file("p/s02.txt", "bedding 020 30\n")
    (both, one) = ("8 stations, 2 bedding poles", "1 file needs attention")
    expect_count("p --out net", 1, "{both}, 6 joint poles, {one}", "s01.txt:1:")

    for name in names { write_file("p/{name}.txt", "") }
    started = start_command("p --out net --once")
    expect started.wait_for_exit(3s) == 1 and started.stdout() == "{both}, 0 joint poles, {one}\n"
    write_file("p/a.txt", "joint 100 4o\n")
    write_file("p/s01.txt", "bedding 010 30\n")
    expect_count("p --out net", 1, "{both}, 0 joint poles, {one}", "a.txt:1:")
  })
}
