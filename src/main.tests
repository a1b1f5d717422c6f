// These tests run the real main on a simulated machine.
import file_details
import io
import system
import tasks
import server/scenarios {
  CommandResult, HostProcess, main_host, read_file, run_command, start_command, write_file,
}
import ./model { FieldReading }
import ./scenes/helpers {
  Condition, Edits, Mode, act, bed, count_once, expect_count, expect_domains, expect_grids, joint,
  meddle, shut_down, start_run, start_watch, unnoticed, with_watcher,
}
import ./scenes/notebook { Editor, pause, rename, save_as }

pub fn with_files(files: [(Str, [u8])], scene: fn()) {
  scenarios.run(main, autostart: false, files: files, scene)
}

test "with --domains, --once gives results for the project and for each domain" with scenarios {
  files: [(Str, [u8])] = [
    (
      "p/east/s01.txt",
      "bedding 330 43\nbedding 330 47\njoint 090 78\njoint 090 80\njoint 090 82\n",
    ),
    ("p/east/day 2/s02.txt", "bedding 330 45\njoint 088 80\njoint 092 80\n"),
    ("p/west/s03.txt", "bedding 210 43\nbedding 210 45\nbedding 210 47\njoint 090 80\n"),
    ("p/s04.txt", "bedding 270 27\n"),
  ]
  with_files(files, () => {
    expect_domains("", 0, """
      4 stations, 7 bedding poles, 6 joint poles
        fold axis 27 toward 000
        joint set 090/80, 6 poles
      .: 1 station, 1 bedding pole, 0 joint poles
        mean bedding 270/27
      east: 2 stations, 3 bedding poles, 5 joint poles
        mean bedding 330/45
        joint set 090/80, 5 poles
      west: 1 station, 3 bedding poles, 1 joint pole
        mean bedding 210/45
      """)

    write_file("p/east/s01.txt", "bedding 330 43\nbedding 330 470\n")
    write_file("p/camp/README.txt", "Back by six.\n")
    write_file("p/photos/s01.jpg", "x")
    write_file("p/south/s05.txt", "# nothing yet\n")
    lines = """
      5 stations, 7 bedding poles, 6 joint poles, 2 files need attention
        fold axis 27 toward 000
        joint set 090/80, 6 poles
      .: 1 station, 1 bedding pole, 0 joint poles
        mean bedding 270/27
      camp: 0 stations, 0 bedding poles, 0 joint poles, 1 file needs attention
      east: 2 stations, 3 bedding poles, 5 joint poles, 1 file needs attention
        mean bedding 330/45
        joint set 090/80, 5 poles
      south: 1 station, 0 bedding poles, 0 joint poles
      west: 1 station, 3 bedding poles, 1 joint pole
        mean bedding 210/45
      """
    expect_domains("--radius 10", 1, lines, "east/s01.txt:2:")

    // Runs with and without the option share what's remembered.
    expect_count("p --out net", 1, lines.lines()[0], "east/s01.txt:2:")
    expect_domains("--radius 10", 1, lines, "east/s01.txt:2:")
  })
}

test "domains go in byte order, and their means are rounded to whole degrees" with scenarios {
  with_files([], () => {
    write_file("p/flat/a.txt", "bedding 123 0\n")
    write_file("p/half/a.txt", "bedding 010 30\nbedding 010 31\n")
    write_file("p/North/a.txt", "bedding 359 40\nbedding 000 40\n")
    write_file("p/upright/a.txt", "bedding 200 89\nbedding 020 89\n")
    write_file("p/(old)/a.txt", "bedding 300 90\n")
    write_file("p/a.txt", "bedding 100 10\nbedding 280 20\n")
    expect_domains("", 0, """
      6 stations, 10 bedding poles, 0 joint poles
      (old): 1 station, 1 bedding pole, 0 joint poles
        mean bedding 120/90
      .: 1 station, 2 bedding poles, 0 joint poles
        mean bedding 280/05
      North: 1 station, 2 bedding poles, 0 joint poles
        mean bedding 000/40
      flat: 1 station, 1 bedding pole, 0 joint poles
        mean bedding 000/00
      half: 1 station, 2 bedding poles, 0 joint poles
        mean bedding 010/31
      upright: 1 station, 2 bedding poles, 0 joint poles
        mean bedding 020/90
      """)
  })
}

test "a domain may have a mean bedding, a fold axis, both or neither" with scenarios {
  with_files([], () => {
    write_file("p/both/a.txt", "bedding 000 0\n".repeat(4) + "bedding 270 90\n")
    write_file("p/few/a.txt", "bedding 000 40\nbedding 000 40\nbedding 180 40\nbedding 180 40\n")
    write_file("p/gentle/a.txt", "bedding 000 12\nbedding 180 12\n".repeat(3))
    write_file("p/open/a.txt", "bedding 000 13\nbedding 180 13\n".repeat(3))
    write_file("p/scattered/a.txt", "bedding 000 0\nbedding 000 90\nbedding 090 90\n".repeat(2))
    write_file(
      "p/steep/a.txt",
      "bedding 000 90\nbedding 030 90\nbedding 060 90\nbedding 090 90\nbedding 300 90\n",
    )
    expect_domains("", 0, """
      6 stations, 32 bedding poles, 0 joint poles
      both: 1 station, 5 bedding poles, 0 joint poles
        mean bedding 000/00
        fold axis 00 toward 090
      few: 1 station, 4 bedding poles, 0 joint poles
      gentle: 1 station, 6 bedding poles, 0 joint poles
        mean bedding 000/00
      open: 1 station, 6 bedding poles, 0 joint poles
        mean bedding 000/00
        fold axis 00 toward 000
      scattered: 1 station, 6 bedding poles, 0 joint poles
      steep: 1 station, 5 bedding poles, 0 joint poles
        fold axis 90 toward 000
      """)
  })
}

test "each domain has its own joint sets" with scenarios {
  with_files([], () => {
    write_file(
      "p/rim/a.txt",
      "joint 030 86\njoint 210 86\njoint 030 88\njoint 210 88\njoint 030 90\njoint 210 90\n",
    )
    write_file(
      "p/two/a.txt",
      "joint 120 60\n".repeat(5)
        + "joint 300 33\njoint 300 39\njoint 300 45\njoint 300 45\njoint 300 51\njoint 300 57\n",
    )
    write_file("p/under/a.txt", "joint 120 60\njoint 120 60\njoint 120 60\njoint 120 60\n")
    expect_domains("", 0, """
      3 stations, 0 bedding poles, 21 joint poles
        joint set 120/60, 9 poles
        joint set 030/90, 6 poles
        joint set 300/45, 6 poles
      rim: 1 station, 0 bedding poles, 6 joint poles
        joint set 030/90, 6 poles
      two: 1 station, 0 bedding poles, 11 joint poles
        joint set 300/45, 6 poles
        joint set 120/60, 5 poles
      under: 1 station, 0 bedding poles, 4 joint poles
      """)
  })
}

test "a set needs a tenth of its own domain's joints, or of the project's" with scenarios {
  with_files([], () => {
    write_file("p/a/s1.txt", "joint 120 60\n".repeat(45))
    write_file("p/a/s2.txt", "joint 300 45\n".repeat(5))
    write_file("p/b/s3.txt", "joint 030 10\n")
    expect_domains("", 0, """
      3 stations, 0 bedding poles, 51 joint poles
        joint set 120/60, 45 poles
      a: 2 stations, 0 bedding poles, 50 joint poles
        joint set 120/60, 45 poles
        joint set 300/45, 5 poles
      b: 1 station, 0 bedding poles, 1 joint pole
      """)
  })
}

const over_50 = "stereonet: over 50 domains, so only the whole project is given\n"

test "over 50 domains, only the whole project is given" with scenarios {
  with_files([], () => {
    for number in 0..50 {
      write_file("p/d{number.zero_pad(2)}/s.txt", "bedding 045 30\n")
    }

    write_file("p/photos/s01.jpg", "x")
    fifty = run_command("p --out net --once --domains")
    expect fifty.stdout.lines().size == 102 and fifty.stderr == ""

    write_file("p/s.txt", "bedding 045 30\n")
    expect run_command("p --out net --once --domains") == CommandResult {
      stdout: "51 stations, 51 bedding poles, 0 joint poles\n  mean bedding 045/30\n",
      stderr: over_50,
    }

    expect_count("p --out net", 0, "51 stations, 51 bedding poles, 0 joint poles")
  })
}

test "a folder that can't be read is a domain, even with a station's name" with scenarios {
  name = each("n", "n.txt")
  with_files([("p/{name}/a.txt", "bedding 045 30\n")], () => {
    act(() => file_details.chmod("p/{name}", 0))
    summary = "0 stations, 0 bedding poles, 0 joint poles, 1 file needs attention"
    expect_domains("", 1, "{summary}\n{name}: {summary}", "{name}: can't be read")
  })
}

test "a domain's name is quoted in grids.csv where CSV needs it" with scenarios {
  with_files([], () => {
    for name in [system.decode_file_name([0x80]), "-3 level", "a,b", "c \"d\"", "e\nf"] {
      write_file("p/{name}/s.txt", "")
    }

    expect run_command("p --out o --once --domains").exit_code == 0
    header = [
      "trend,plunge,bedding,joints",
      "-3 level bedding,-3 level joints",
      `"a,b bedding","a,b joints"`,
      `"c ""d"" bedding","c ""d"" joints"`,
      "\"e\nf bedding\",\"e\nf joints\"",
      "\u{fffd} bedding,\u{fffd} joints",
    ]
    expect read_file("o/grids.csv") is some(text) and text.starts_with("{header.join(",")}\n0,90,")
  })
}

// Checks what the output shows after one second.
fn expect_domain_grids(domains: [(Str, [FieldReading])]) {
  pause(1s)
  expect read_file("o/grids.csv") == model.domains_csv(domains, 10.0)
}

test "a moved station counts only in its new domain, even if it's broken" with scenarios {
  set_time_limit(120s)
  (condition, copies) = (each(Condition.all), each(1, 500))
  beds = List.filled(copies, bed)
  with_files([("p/east/a.txt", model.file_text(beds)), ("p/west/b.txt", "joint 120 85\n")], () => {
    watcher = start_watch("--domains")
    expect_domain_grids([("east", beds), ("west", [joint])])
    expect watcher.stdout().lines().size == 1
    if condition is not :good { act(() => save_as(:overwrites, "p/east/a.txt", "oops")) }
    if condition is :old_typo { pause(1s) }
    act(() => rename("p/east/a.txt", "p/west/a.txt"))
    expect_domain_grids([("west", beds + [joint])])
    act(() => rename("p/west/a.txt", "p/a.txt"))
    expect_domain_grids([(".", beds), ("west", [joint])])
    act(() => {
      io.make_folders("p/new", durable: false)
      rename("p/a.txt", "p/new/a.txt")
    })

    expect_domain_grids([("new", beds), ("west", [joint])])
    act(() => rename("p/new", "p/zone"))
    expect_domain_grids([("west", [joint]), ("zone", beds)])
    shut_down(watcher)
    _ = start_watch("--domains")
    expect_domain_grids([("west", [joint]), ("zone", beds)])
  })
}

test "while two geologists edit at once, each one's domain ends up as a recount of it" (
  anns: Edits,
  bobs: Edits,
) with scenarios {
  set_time_limit(120s)
  with_files([("p/a.txt", "bedding 045 30\n")], () => {
    _ = start_watch("--domains")
    pause(1s)
    (ann, bob) = main_host().run_function(() => {
      tasks.all(() => notebook.work("ann", anns, none), () => notebook.work("bob", bobs, none))
    })

    var domains: List<(Str, [FieldReading])> = [(".", [bed])]
    (ann_readings, bob_readings) = (ann.readings(), bob.readings())
    if ann.domain() is some(name) { domains.push((name, ann_readings)) }
    if bob.domain() is some(name) { domains.push((name, bob_readings)) }
    expect_domain_grids(domains)
  })
}

test "a watch says once that it's over 50 domains, and gives them again when it isn't"
    with scenarios {
  with_files([], () => {
    names = List.filled_by(50, number => "d{number.zero_pad(2)}")
    for name in names { write_file("p/{name}/s.txt", "bedding 045 30\n") }
    watcher = start_watch("--domains")
    pause(1s)
    act(() => rename("p/d49", "p/e"))
    pause(1s)
    act(() => rename("p/e", "p/d49"))
    pause(1s)
    expect watcher.stderr() == ""
    for times in 1..=2 {
      act(() => io.save("p/s.txt", "joint 120 85"))
      pause(1s)
      act(() => io.save("p/d00/t.txt", "joint 120 85"))
      pause(1m)
      expect_grids(List.filled(50, bed) + [joint, joint])
      expect watcher.stderr() == over_50.repeat(times)
      act(() => io.remove("p/s.txt"))
      (first, others) = ([bed, joint], [bed])
      expect_domain_grids(
        names.map(name => (name[..], if name == "d00" { first[..] } else { others[..] }))
      )
    }
  })
}

test "a watch that's over 50 domains says so again when its output folder is made anew"
    with scenarios {
  with_files([], () => {
    for number in 0..51 { write_file("p/{number}/s.txt", "bedding 045 30\n") }
    watcher = start_watch("--domains")
    pause(1s)
    act(() => io.remove("o/grids.csv"))
    pause(2s)
    expect watcher.stderr() == over_50
    act(() => io.remove_tree("o"))
    pause(2s)
    expect watcher.stderr() == over_50.repeat(2)
  })
}

test "the page has results and domains only with --domains, and keeps them when the watch ends"
    with scenarios {
  option = each("", "--domains")
  with_files([("p/east/a.txt", "bedding 045 30\n")], () => {
    watcher = start_command("p --out o {option}")
    pause(1s)
    act(() => io.save("p/east/a.txt", "bedding 050 35\n"))
    pause(20s)
    shut_down(watcher)
    html = read_file("o/stereonet.html") else panic("there's no page")
    expect html.count("mean bedding 050/35") == if option == "" { 0 } else { 2 }
    expect html.contains("<h1>east: 1 station,") == (option != "")
    expect watcher.stdout() == "1 station, 1 bedding pole, 0 joint poles\n".repeat(2)
  })
}

test "with --readings, --once lists the counted readings, and the list counts the same"
    with scenarios {
  files: [(Str, [u8])] = [
    ("p/north/s01.txt", "bedding 45 30\nJOINT 120.50/5  # calcite\n"),
    ("p/s02.txt", "bedding 050 34\n"),
    ("p/empty.txt", "# nothing yet\n"),
  ]
  with_files(files, () => {
    expect_count("p --out net --readings", 0, "3 stations, 2 bedding poles, 1 joint pole")
    expect_count("net --out check", 0, "1 station, 2 bedding poles, 1 joint pole")
    expect read_file("check/grids.csv") == read_file("net/grids.csv")

    write_file("p/s02.txt", "bedding 050 340\n")
    write_file("p/s03.txt", "joint 010 20\nbeding 100 20\n")
    write_file("p/west/s04.txt", "bedding 360 32\n")
    lines = """
      4 stations, 3 bedding poles, 1 joint pole, 2 files need attention
        mean bedding 033/30
      .: 2 stations, 1 bedding pole, 0 joint poles, 2 files need attention
        mean bedding 050/34
      north: 1 station, 1 bedding pole, 1 joint pole
        mean bedding 045/30
      west: 1 station, 1 bedding pole, 0 joint poles
        mean bedding 000/32
      """
    list = """
      bedding 045 30  # north/s01.txt
      joint 120.5 05  # north/s01.txt
      bedding 050 34  # s02.txt (earlier)
      bedding 360 32  # west/s04.txt

      """
    expect_domains("--readings", 1, lines, "s02.txt:1:")
    expect read_file("net/readings.txt") == list
    expect_count("net --out check --domains", 0, """
      1 station, 3 bedding poles, 1 joint pole
        mean bedding 033/30
      .: 1 station, 3 bedding poles, 1 joint pole
        mean bedding 033/30
      """)

    // The list is the same without --domains.
    act(() => io.remove("net/readings.txt"))
    expect_count("p --out net --readings", 1, lines.lines()[0], "s02.txt:1:")
    expect read_file("net/readings.txt") == list

    // Without the option, it's neither written nor removed.
    write_file("p/s02.txt", "bedding 050 34\nbedding 052 36\n")
    write_file("p/s03.txt", "joint 010 20\nbedding 100 20\n")
    expect_count("p --out net", 0, "5 stations, 5 bedding poles, 2 joint poles")
    expect_count("net --out check", 0, "1 station, 3 bedding poles, 1 joint pole")
    expect read_file("net/readings.txt") == list and read_file("check/readings.txt") is none
  })
}

test "the list keeps every decimal and every repeated reading" with scenarios {
  files: [(Str, [u8])] = [
    ("p/a.txt", "bedding 10.49999 30.4\nbedding 10.49999 30.4\njoint 0.0000001 .5\n"),
    ("p/day #2/b.txt", "bedding 10.49999/30.8\n"),
  ]
  with_files(files, () => {
    poles = "3 bedding poles, 1 joint pole"
    expect_count("p --out net --readings --radius 10", 0, "2 stations, {poles}")
    expect_count("net --out check --domains", 0, """
      1 station, {poles}
        mean bedding 010/31
      .: 1 station, {poles}
        mean bedding 010/31
      """)
  })
}

test "the list is refused wherever it would be a station, and no file is written" with scenarios {
  (out, mode) = (each("p", "./p/", "p/n", "p/new/net", "p/.h/../n", "link"), each(Mode.all))
  with_files([("p/readings.txt", "joint 1 2"), ("p/n/readings.txt", "joint 3 4")], () => {
    act(() => io.make_folders("p/.h"))
    act(() => file_details.make_symlink("p/n", "link"))
    result = run_command("p --out {out} --readings {mode.option}")
    expect result.exit_code == 2 and result.stdout == ""
    expect result.stderr == list_refusal(out) + "\n"
    expect read_file("p/readings.txt") == "joint 1 2"
    expect read_file("p/n/readings.txt") == "joint 3 4"
    entries = main_host().run_function(() => io.walk("p", _ => true))
    expect entries.count(entry => entry.stat.kind is :file) == 2

    // Without the option, a file of that name is a station like any other.
    expect_count("p --out {out}", 0, "2 stations, 0 bedding poles, 2 joint poles")
  })
}

fn list_refusal(out: Str) -> Text {
  "stereonet: readings.txt would be a station in {out}, "
    + "so give --out a folder outside the project, or a hidden one"
}

test "the list may go wherever the project's stations aren't looked for" with scenarios {
  out = each(".w/p/.net", ".w/p/.h/net", ".w/p/away", ".w/p2", ".w", "n", "away")
  with_files([(".w/p/n/a.txt", "bedding 045 30\n")], () => {
    act(() => {
      io.make_folders("away")
      file_details.make_symlink("../../away", ".w/p/away")
    })

    for _ in 0..2 {
      expect_count(".w/p --out {out} --readings", 0, "1 station, 1 bedding pole, 0 joint poles")
      folder: Text = if out == ".w/p/away" { "away" } else { out }
      expect read_file("{folder}/readings.txt") == "bedding 045 30  # n/a.txt\n"
    }
  })
}

test "a link named readings.txt doesn't lead the list to a station file" with scenarios {
  with_files([("p/a.txt", "bedding 45 30"), ("o/notes.md", "")], () => {
    act(() => file_details.make_symlink("../p/a.txt", "o/readings.txt"))
    result = run_command("p --out o --once --readings")
    expect result.exit_code == 2 and result.stderr.contains("symbolic link")
    expect read_file("p/a.txt") == "bedding 45 30"
    expect_count("p --out o", 0, "1 station, 1 bedding pole, 0 joint poles")
  })
}

const listed_bed = "bedding 045 30  # a.txt\n"

// The same as `with_watcher`, with --readings.
fn with_listing_watcher(scene: fn(HostProcess)) {
  with_files([("p/a.txt", "bedding 045 30\n")], () => {
    watcher = start_watch("--readings")
    expect_list(listed_bed)
    scene(watcher)
  })
}

// Checks what the list holds after one second.
fn expect_list(lines: Str) {
  pause(1s)
  expect read_file("o/readings.txt") == lines
}

test "the list follows edits, even those that leave the grids as they were" with scenarios {
  with_listing_watcher(watcher => {
    act(() => io.save("p/a.txt", "bedding 45 30\njoint 120 85"))
    expect_list("bedding 045 30  # a.txt\njoint 120 85  # a.txt\n")
    act(() => io.save("p/a.txt", "joint 120 85\nbedding 45 30"))
    expect_list("joint 120 85  # a.txt\nbedding 045 30  # a.txt\n")
    act(() => io.save("p/a.txt", "oops"))
    expect_list("joint 120 85  # a.txt (earlier)\nbedding 045 30  # a.txt (earlier)\n")
    act(() => rename("p/a.txt", "p/b.txt"))
    expect_list("joint 120 85  # b.txt (earlier)\nbedding 045 30  # b.txt (earlier)\n")
    act(() => io.save("p/b.txt", "joint 120 85\nbedding 45 30"))
    expect_list("joint 120 85  # b.txt\nbedding 045 30  # b.txt\n")
    act(() => io.remove("p/b.txt"))
    expect_list("")
    expect watcher.stdout().lines().size == 7
  })
}

test "readings are earlier while their file or its folder can't be read, even after a restart"
    with scenarios {
  locked: Path = each("p/n", "p/n/day 2/b.txt")
  with_listing_watcher(watcher => {
    act(() => io.make_folders("p/n/day 2"))
    act(() => io.save("p/n/day 2/b.txt", "joint 120 85"))
    both = "{listed_bed}joint 120 85  # n/day 2/b.txt"
    expect_list("{both}\n")
    act(() => file_details.chmod(locked, 0))
    expect_list("{both} (earlier)\n")
    shut_down(watcher)
    act(() => io.remove("o/readings.txt"))
    _ = start_command("p --out o --readings")
    expect_list("{both} (earlier)\n")
    act(() => file_details.chmod(locked, 0o755))
    expect_list("{both}\n")
  })
}

test "while two geologists edit at once, the list ends up with their readings" (
  anns: Edits,
  bobs: Edits,
) with scenarios {
  set_time_limit(120s)
  with_listing_watcher(_ => {
    (ann, bob) = main_host().run_function(() => {
      tasks.all(() => notebook.work("ann", anns, none), () => notebook.work("bob", bobs, none))
    })

    expect_list(listed_bed + (ann.listed() + bob.listed()).join(""))
    expect run_command("o --out check --radius 10 --once").exit_code == 0
    expect read_file("check/grids.csv") == read_file("o/grids.csv")
  })
}

test "a list that's removed or changed is written again" with scenarios {
  editor = each(Editor.all)
  with_listing_watcher(watcher => {
    for step in 0..4 {
      act(() => match step {
        0 => io.remove("o/readings.txt")
        1 => save_as(editor, "o/readings.txt", "last week's")
        2 => meddle(:remove_folder)
        else => meddle(:replace_folder_with_copy)
      })

      pause(1s)
      expect_list(listed_bed)
    }

    expect watcher.stderr() == ""
  })
}

test "a watch without --readings leaves an old list alone, and doesn't mind its going"
    with scenarios {
  with_watcher(watcher => {
    act(() => io.save("o/readings.txt", "last week's"))
    act(() => io.save("p/b.txt", "joint 120 85"))
    expect_list("last week's")
    act(() => io.remove("o/readings.txt"))
    pause(2m)
    expect read_file("o/readings.txt") is none and watcher.stdout().lines().size == 2
  })
}

test "while the list can't be saved, the grids stay with it, and both then catch up"
    with scenarios {
  with_listing_watcher(watcher => {
    act(() => {
      io.remove("o/readings.txt")
      io.make_folders("o/readings.txt")
      io.save("p/b.txt", "joint 120 85")
    })

    pause(10s)
    expect_grids([bed])
    act(() => io.remove("o/readings.txt"))
    expect_grids([bed, joint])
    expect_list("{listed_bed}joint 120 85  # b.txt\n")
    expect watcher.stderr().lines().size == 1
  })
}

test "a list whose folder is moved into the project isn't fed back into itself" with scenarios {
  with_listing_watcher(watcher => {
    unnoticed(watcher, () => {
      rename("o", "p/o")
      file_details.make_symlink("p/o", "o")
    })

    pause(2m)
    expect read_file("p/o/readings.txt") == listed_bed
    expect watcher.stderr().lines().size == 1
  })
}

test "whenever a signal comes, it leaves a list that counts as the grids do" with scenarios {
  (mode, delay) = (each(Mode.all), 1ms * each(0..40))
  with_files([("p/a.txt", "bedding 045 30\n")], () => {
    expect count_once("--readings").exit_code == 0
    write_file("p/a.txt", "joint 120 85")
    running = start_run(mode, "--readings")
    pause(delay)
    running.signal(:term)
    _ = running.wait_for_exit(1s)
    is_new = read_file("o/readings.txt") != listed_bed
    expect_grids(if is_new { [joint] } else { [bed] })
    expect read_file("o/readings.txt")
      == if is_new { "joint 120 85  # a.txt\n" } else { listed_bed }
  })
}

test "a wide or a narrow circle gives the default one's joint sets, but its own grids"
    with scenarios {
  with_files([("p/a.txt", "joint 120 60\n".repeat(100))], () => {
    expect_domains("--radius 25", 0, """
      1 station, 0 bedding poles, 100 joint poles
        joint set 120/60, 100 poles
      .: 1 station, 0 bedding poles, 100 joint poles
        joint set 120/60, 100 poles
      """)

    joints = List.filled(100, FieldReading { kind: :joint, strike: 120, dip: 60 })
    expect read_file("net/grids.csv") == model.domains_csv([(".", joints)], 25.0)

    act(() => io.remove("p/a.txt"))
    write_file(
      "p/east/a.txt",
      "joint 120 58\n" + "joint 120 60\n".repeat(4) + "joint 120 62\nbedding 045 30\n",
    )
    write_file("p/west/b.txt", "joint 030 79\n" + "joint 030 81\n".repeat(3) + "joint 030 83\n")
    expect_domains("--radius 90", 0, """
      2 stations, 1 bedding pole, 11 joint poles
        mean bedding 045/30
        joint set 120/60, 6 poles
        joint set 030/81, 5 poles
      east: 1 station, 1 bedding pole, 6 joint poles
        mean bedding 045/30
        joint set 120/60, 6 poles
      west: 1 station, 0 bedding poles, 5 joint poles
        joint set 030/81, 5 poles
      """)

    write_file("p/west/c.txt", "joint 030 81\njoint 030 81\n")
    expect_domains("--radius 0.001", 0, """
      3 stations, 1 bedding pole, 13 joint poles
        mean bedding 045/30
        joint set 030/81, 7 poles
        joint set 120/60, 6 poles
      east: 1 station, 1 bedding pole, 6 joint poles
        mean bedding 045/30
        joint set 120/60, 6 poles
      west: 2 stations, 0 bedding poles, 7 joint poles
        joint set 030/81, 7 poles
      """)
  })
}
