// These tests run the real main on a simulated machine.
import file_details
import server/scenarios { CommandResult, main_host, read_file, run_command }
import ./model { FieldReading }

const bed = FieldReading { kind: :bedding, strike: 45, dip: 30 }
const joint = FieldReading { kind: :joint, strike: 120, dip: 85 }

fn with_files(files: [(Str, [u8])], scene: fn()) {
  scenarios.run(main, autostart: false, files: files, scene)
}

test "station files are counted throughout the tree, and other files aren't" with scenarios {
  files: [(Str, [u8])] = [
    ("p/a.txt", "bedding 045 30\njoint 120 85\n"),
    ("p/north/day 2/b.txt", "bedding 045/30\n"),
    ("p/north/b.txt~", "bedding 1 1\n"),
    ("p/.old/c.txt", "bedding 2 2\n"),
  ]
  with_files(files, () => {
    expect run_command("p --out o --radius 10")
      == CommandResult { stdout: "2 stations, 2 bedding poles, 1 joint pole\n" }
    expect read_file("o/grids.csv") == model.csv([bed, joint, bed], 10.0)

    expect run_command("p --out o").exit_code == 0
    expect read_file("o/grids.csv") == model.csv([bed, joint, bed], 0.99.acos().to_degrees())
  })
}

test "a broken file is reported by line, and the others are counted" with scenarios {
  with_files([("p/a.txt", "bedding 045 30\n"), ("p/n/b.txt", "joint 1 2\njoint 1 95\nx")], () => {
    expect run_command("p --out o --radius 10") == CommandResult {
      exit_code: 1,
      stdout: "1 station, 1 bedding pole, 0 joint poles, 1 file needs attention\n",
      stderr: """
        n/b.txt:2: the dip must be a number from 0 to 90
        n/b.txt:3: expected "bedding" or "joint"

        """,
    }

    expect read_file("o/grids.csv") == model.csv([bed], 10.0)
  })
}

test "what can't be read is reported, and a link isn't followed" with scenarios {
  with_files([("p/a.txt", "bedding 045 30\n"), ("p/b.txt", ""), ("p/n/c.txt", "")], () => {
    main_host().run_function(() => {
      file_details.make_symlink("a.txt", "p/link.txt")
      file_details.make_pipe("p/pipe.txt", 0o644)
      file_details.chmod("p/b.txt", 0)
      file_details.chmod("p/n", 0)
    })

    result = run_command("p --out o --radius 10")
    expect result.exit_code == 1
    expect result.stderr.lines() == [
      "b.txt: can't be read: access is denied",
      "link.txt: can't be read: it's a symbolic link, which isn't followed",
      "n: can't be read: access is denied",
      "pipe.txt: can't be read: it's a pipe, a socket or a device that can't be used here",
    ]
    expect read_file("o/grids.csv") == model.csv([bed], 10.0)
  })
}

test "a run that can't start exits with 2" with scenarios {
  with_files([("p/a.txt", "")], () => {
    expect run_command("x --out o")
      == CommandResult { exit_code: 2, stderr: "stereonet: \"x\": no such file or folder\n" }
    expect run_command("p --out p/a.txt").exit_code == 2
    for radius in ["0", "90.1", "-1", "nan"] {
      expect run_command("p --out o --radius={radius}").exit_code == 2
    }
  })
}
