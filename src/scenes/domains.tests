// What --domains adds.
import file_details
import io
import system
import tasks
import server/scenarios {
  CommandResult, main_host, read_file, run_command, start_command, write_file,
}
import ../main { with_files }
import ../model { FieldReading }
import ./helpers {
  Condition, Edits, act, bed, expect_count, expect_domains, expect_grids, joint, shut_down,
  start_watch,
}
import ./notebook { pause, rename, save_as }

test "with --domains, --once gives results for the project and for each domain" with scenarios {
  files: [(Str, [u8])] = [
    (
      "p/east/s01.txt",
      "bedding 330 43\nbedding 330 47\njoint 090 78\njoint 090 80\njoint 090 82\n",
    ),
    ("p/east/day 2/s02.txt", "bedding 330 45\njoint 088 80\njoint 092 80\n"),
    ("p/west/s03.txt", "bedding 210 43\nbedding 210 45\nbedding 210 47\njoint 090 80\n"),
    ("p/s04.txt", "bedding 270 27\n"),
  ]
  with_files(files, () => {
    expect_domains("", 0, """
      4 stations, 7 bedding poles, 6 joint poles
        fold axis 27 toward 000
        joint set 090/80, 6 poles
      .: 1 station, 1 bedding pole, 0 joint poles
        mean bedding 270/27
      east: 2 stations, 3 bedding poles, 5 joint poles
        mean bedding 330/45
        joint set 090/80, 5 poles
      west: 1 station, 3 bedding poles, 1 joint pole
        mean bedding 210/45
      """)

    write_file("p/east/s01.txt", "bedding 330 43\nbedding 330 470\n")
    write_file("p/camp/README.txt", "Back by six.\n")
    write_file("p/photos/s01.jpg", "x")
    write_file("p/south/s05.txt", "# nothing yet\n")
    lines = """
      5 stations, 7 bedding poles, 6 joint poles, 2 files need attention
        fold axis 27 toward 000
        joint set 090/80, 6 poles
      .: 1 station, 1 bedding pole, 0 joint poles
        mean bedding 270/27
      camp: 0 stations, 0 bedding poles, 0 joint poles, 1 file needs attention
      east: 2 stations, 3 bedding poles, 5 joint poles, 1 file needs attention
        mean bedding 330/45
        joint set 090/80, 5 poles
      south: 1 station, 0 bedding poles, 0 joint poles
      west: 1 station, 3 bedding poles, 1 joint pole
        mean bedding 210/45
      """
    expect_domains("--radius 10", 1, lines, "east/s01.txt:2:")

    // Runs with and without the option share what's remembered.
    expect_count("p --out net", 1, lines.lines()[0], "east/s01.txt:2:")
    expect_domains("--radius 10", 1, lines, "east/s01.txt:2:")
  })
}

test "domains go in byte order, and their means are rounded to whole degrees" with scenarios {
  with_files([], () => {
    write_file("p/flat/a.txt", "bedding 123 0\n")
    write_file("p/half/a.txt", "bedding 010 30\nbedding 010 31\n")
    write_file("p/North/a.txt", "bedding 359 40\nbedding 000 40\n")
    write_file("p/upright/a.txt", "bedding 200 89\nbedding 020 89\n")
    write_file("p/(old)/a.txt", "bedding 300 90\n")
    write_file("p/a.txt", "bedding 100 10\nbedding 280 20\n")
    expect_domains("", 0, """
      6 stations, 10 bedding poles, 0 joint poles
      (old): 1 station, 1 bedding pole, 0 joint poles
        mean bedding 120/90
      .: 1 station, 2 bedding poles, 0 joint poles
        mean bedding 280/05
      North: 1 station, 2 bedding poles, 0 joint poles
        mean bedding 000/40
      flat: 1 station, 1 bedding pole, 0 joint poles
        mean bedding 000/00
      half: 1 station, 2 bedding poles, 0 joint poles
        mean bedding 010/31
      upright: 1 station, 2 bedding poles, 0 joint poles
        mean bedding 020/90
      """)
  })
}

test "a domain may have a mean bedding, a fold axis, both or neither" with scenarios {
  with_files([], () => {
    write_file("p/both/a.txt", "bedding 000 0\n".repeat(4) + "bedding 270 90\n")
    write_file("p/few/a.txt", "bedding 000 40\nbedding 000 40\nbedding 180 40\nbedding 180 40\n")
    write_file("p/gentle/a.txt", "bedding 000 12\nbedding 180 12\n".repeat(3))
    write_file("p/open/a.txt", "bedding 000 13\nbedding 180 13\n".repeat(3))
    write_file("p/scattered/a.txt", "bedding 000 0\nbedding 000 90\nbedding 090 90\n".repeat(2))
    write_file(
      "p/steep/a.txt",
      "bedding 000 90\nbedding 030 90\nbedding 060 90\nbedding 090 90\nbedding 300 90\n",
    )
    expect_domains("", 0, """
      6 stations, 32 bedding poles, 0 joint poles
      both: 1 station, 5 bedding poles, 0 joint poles
        mean bedding 000/00
        fold axis 00 toward 090
      few: 1 station, 4 bedding poles, 0 joint poles
      gentle: 1 station, 6 bedding poles, 0 joint poles
        mean bedding 000/00
      open: 1 station, 6 bedding poles, 0 joint poles
        mean bedding 000/00
        fold axis 00 toward 000
      scattered: 1 station, 6 bedding poles, 0 joint poles
      steep: 1 station, 5 bedding poles, 0 joint poles
        fold axis 90 toward 000
      """)
  })
}

test "each domain has its own joint sets" with scenarios {
  with_files([], () => {
    write_file(
      "p/rim/a.txt",
      "joint 030 86\njoint 210 86\njoint 030 88\njoint 210 88\njoint 030 90\njoint 210 90\n",
    )
    write_file(
      "p/two/a.txt",
      "joint 120 60\n".repeat(5)
        + "joint 300 33\njoint 300 39\njoint 300 45\njoint 300 45\njoint 300 51\njoint 300 57\n",
    )
    write_file("p/under/a.txt", "joint 120 60\njoint 120 60\njoint 120 60\njoint 120 60\n")
    expect_domains("", 0, """
      3 stations, 0 bedding poles, 21 joint poles
        joint set 120/60, 9 poles
        joint set 030/90, 6 poles
        joint set 300/45, 6 poles
      rim: 1 station, 0 bedding poles, 6 joint poles
        joint set 030/90, 6 poles
      two: 1 station, 0 bedding poles, 11 joint poles
        joint set 300/45, 6 poles
        joint set 120/60, 5 poles
      under: 1 station, 0 bedding poles, 4 joint poles
      """)
  })
}

test "a set needs a tenth of its own domain's joints, or of the project's" with scenarios {
  with_files([], () => {
    write_file("p/a/s1.txt", "joint 120 60\n".repeat(45))
    write_file("p/a/s2.txt", "joint 300 45\n".repeat(5))
    write_file("p/b/s3.txt", "joint 030 10\n")
    expect_domains("", 0, """
      3 stations, 0 bedding poles, 51 joint poles
        joint set 120/60, 45 poles
      a: 2 stations, 0 bedding poles, 50 joint poles
        joint set 120/60, 45 poles
        joint set 300/45, 5 poles
      b: 1 station, 0 bedding poles, 1 joint pole
      """)
  })
}

test "a wide or a narrow circle gives the default one's joint sets, but its own grids"
    with scenarios {
  with_files([("p/a.txt", "joint 120 60\n".repeat(100))], () => {
    expect_domains("--radius 25", 0, """
      1 station, 0 bedding poles, 100 joint poles
        joint set 120/60, 100 poles
      .: 1 station, 0 bedding poles, 100 joint poles
        joint set 120/60, 100 poles
      """)

    joints = List.filled(100, FieldReading { kind: :joint, strike: 120, dip: 60 })
    expect read_file("net/grids.csv") == model.domains_csv([(".", joints)], 25.0)

    act(() => io.remove("p/a.txt"))
    write_file(
      "p/east/a.txt",
      "joint 120 58\n" + "joint 120 60\n".repeat(4) + "joint 120 62\nbedding 045 30\n",
    )
    write_file("p/west/b.txt", "joint 030 79\n" + "joint 030 81\n".repeat(3) + "joint 030 83\n")
    expect_domains("--radius 90", 0, """
      2 stations, 1 bedding pole, 11 joint poles
        mean bedding 045/30
        joint set 120/60, 6 poles
        joint set 030/81, 5 poles
      east: 1 station, 1 bedding pole, 6 joint poles
        mean bedding 045/30
        joint set 120/60, 6 poles
      west: 1 station, 0 bedding poles, 5 joint poles
        joint set 030/81, 5 poles
      """)

    write_file("p/west/c.txt", "joint 030 81\njoint 030 81\n")
    expect_domains("--radius 0.001", 0, """
      3 stations, 1 bedding pole, 13 joint poles
        mean bedding 045/30
        joint set 030/81, 7 poles
        joint set 120/60, 6 poles
      east: 1 station, 1 bedding pole, 6 joint poles
        mean bedding 045/30
        joint set 120/60, 6 poles
      west: 2 stations, 0 bedding poles, 7 joint poles
        joint set 030/81, 7 poles
      """)
  })
}

test "a folder that can't be read is a domain, even with a station's name" with scenarios {
  name = each("n", "n.txt")
  with_files([("p/{name}/a.txt", "bedding 045 30\n")], () => {
    act(() => file_details.chmod("p/{name}", 0))
    summary = "0 stations, 0 bedding poles, 0 joint poles, 1 file needs attention"
    expect_domains("", 1, "{summary}\n{name}: {summary}", "{name}: can't be read")
  })
}

test "a domain's name is quoted in grids.csv where CSV needs it" with scenarios {
  with_files([], () => {
    for name in [system.decode_file_name([0x80]), "-3 level", "a,b", "c \"d\"", "e\nf"] {
      write_file("p/{name}/s.txt", "")
    }

    expect run_command("p --out o --once --domains").exit_code == 0
    header = [
      "trend,plunge,bedding,joints",
      "-3 level bedding,-3 level joints",
      `"a,b bedding","a,b joints"`,
      `"c ""d"" bedding","c ""d"" joints"`,
      "\"e\nf bedding\",\"e\nf joints\"",
      "\u{fffd} bedding,\u{fffd} joints",
    ]
    expect read_file("o/grids.csv") is some(text) and text.starts_with("{header.join(",")}\n0,90,")
  })
}

test "the page has results and domains only with --domains, and keeps them when the watch ends"
    with scenarios {
  option = each("", "--domains")
  with_files([("p/east/a.txt", "bedding 045 30\n")], () => {
    watcher = start_command("p --out o {option}")
    pause(1s)
    act(() => io.save("p/east/a.txt", "bedding 050 35\n"))
    pause(20s)
    shut_down(watcher)
    html = read_file("o/stereonet.html") else panic("there's no page")
    expect html.count("mean bedding 050/35") == if option == "" { 0 } else { 2 }
    expect html.contains("<h1>east: 1 station,") == (option != "")
    expect watcher.stdout() == "1 station, 1 bedding pole, 0 joint poles\n".repeat(2)
  })
}

// Checks what the output shows after one second.
fn expect_domain_grids(domains: [(Str, [FieldReading])]) {
  pause(1s)
  expect read_file("o/grids.csv") == model.domains_csv(domains, 10.0)
}

test "a moved station counts only in its new domain, even if it's broken" with scenarios {
  set_time_limit(120s)
  (condition, copies) = (each(Condition.all), each(1, 500))
  beds = List.filled(copies, bed)
  with_files([("p/east/a.txt", model.file_text(beds)), ("p/west/b.txt", "joint 120 85\n")], () => {
    watcher = start_watch("--domains")
    expect_domain_grids([("east", beds), ("west", [joint])])
    expect watcher.stdout().lines().size == 1
    if condition is not :good { act(() => save_as(:overwrites, "p/east/a.txt", "oops")) }
    if condition is :old_typo { pause(1s) }
    act(() => rename("p/east/a.txt", "p/west/a.txt"))
    expect_domain_grids([("west", beds + [joint])])
    act(() => rename("p/west/a.txt", "p/a.txt"))
    expect_domain_grids([(".", beds), ("west", [joint])])
    act(() => {
      io.make_folders("p/new", durable: false)
      rename("p/a.txt", "p/new/a.txt")
    })

    expect_domain_grids([("new", beds), ("west", [joint])])
    act(() => rename("p/new", "p/zone"))
    expect_domain_grids([("west", [joint]), ("zone", beds)])
    shut_down(watcher)
    _ = start_watch("--domains")
    expect_domain_grids([("west", [joint]), ("zone", beds)])
  })
}

test "while two geologists edit at once, each one's domain ends up as a recount of it" (
  anns: Edits,
  bobs: Edits,
) with scenarios {
  set_time_limit(120s)
  with_files([("p/a.txt", "bedding 045 30\n")], () => {
    _ = start_watch("--domains")
    pause(1s)
    (ann, bob) = main_host().run_function(() => {
      tasks.all(() => notebook.work("ann", anns, none), () => notebook.work("bob", bobs, none))
    })

    var domains: List<(Str, [FieldReading])> = [(".", [bed])]
    (ann_readings, bob_readings) = (ann.readings(), bob.readings())
    if ann.domain() is some(name) { domains.push((name, ann_readings)) }
    if bob.domain() is some(name) { domains.push((name, bob_readings)) }
    expect_domain_grids(domains)
  })
}

const over_50 = "stereonet: over 50 domains, so only the whole project is given\n"

test "over 50 domains, only the whole project is given" with scenarios {
  with_files([], () => {
    for number in 0..50 {
      write_file("p/d{number.zero_pad(2)}/s.txt", "bedding 045 30\n")
    }

    write_file("p/photos/s01.jpg", "x")
    fifty = run_command("p --out net --once --domains")
    expect fifty.stdout.lines().size == 102 and fifty.stderr == ""

    write_file("p/s.txt", "bedding 045 30\n")
    expect run_command("p --out net --once --domains") == CommandResult {
      stdout: "51 stations, 51 bedding poles, 0 joint poles\n  mean bedding 045/30\n",
      stderr: over_50,
    }

    expect_count("p --out net", 0, "51 stations, 51 bedding poles, 0 joint poles")
  })
}

test "a watch says once that it's over 50 domains, and gives them again when it isn't"
    with scenarios {
  with_files([], () => {
    names = List.filled_by(50, number => "d{number.zero_pad(2)}")
    for name in names { write_file("p/{name}/s.txt", "bedding 045 30\n") }
    watcher = start_watch("--domains")
    pause(1s)
    act(() => rename("p/d49", "p/e"))
    pause(1s)
    act(() => rename("p/e", "p/d49"))
    pause(1s)
    expect watcher.stderr() == ""
    for times in 1..=2 {
      act(() => io.save("p/s.txt", "joint 120 85"))
      pause(1s)
      act(() => io.save("p/d00/t.txt", "joint 120 85"))
      pause(1m)
      expect_grids(List.filled(50, bed) + [joint, joint])
      expect watcher.stderr() == over_50.repeat(times)
      act(() => io.remove("p/s.txt"))
      (first, others) = ([bed, joint], [bed])
      expect_domain_grids(
        names.map(name => (name[..], if name == "d00" { first[..] } else { others[..] }))
      )
    }
  })
}

test "a watch that's over 50 domains says so again when its output folder is made anew"
    with scenarios {
  with_files([], () => {
    for number in 0..51 { write_file("p/{number}/s.txt", "bedding 045 30\n") }
    watcher = start_watch("--domains")
    pause(1s)
    act(() => io.remove("o/grids.csv"))
    pause(2s)
    expect watcher.stderr() == over_50
    act(() => io.remove_tree("o"))
    pause(2s)
    expect watcher.stderr() == over_50.repeat(2)
  })
}
