// The page is renewed while it's current, and grows old when it isn't.
import file_details
import io
import unix
import server/scenarios { main_host, read_file, start_command, write_file }
import ../main { with_files }
import ./helpers {
  OutputFile, act, bed, expect_grids, joint, page_is_live, shut_down, with_watcher,
}
import ./notebook { pause }

// The age that the browser finds, from the time in the page's warning. A stopped page has none.
fn page_age(out: Str) -> Duration? {
  (_, rest) = (try read_file("{out}/stereonet.html")).cut_text("id='stale' hidden data-written='")
  (digits, _) = (try rest).cut('\'')
  main_host().run_function(() => Clock.now()) - Moment.from_ms(try digits.to_int())
}

fn stats_beside_page(out: Str) -> List<io.Stat?> {
  main_host().run_function(() => {
    folder = io.Folder.open_to_read(".")
    [folder.stat("{out}/grids.csv"), folder.stat("{out}/.last-good")]
  })
}

test "the page of a watcher that's killed or suspended shows its age" with scenarios {
  signal = each(unix.SignalKind.kill, :stop)
  with_watcher(watcher => {
    pause(1m)
    expect page_age("o") is some(age) and age <= 10s
    watcher.signal(signal)
    act(() => io.save("p/b.txt", "joint 120 85"))
    pause(30s)
    expect page_age("o") is some(age) and age > 30s
  })
}

// What may keep a watcher from its page, without changing anything that's shown.
type Distraction = nothing | other_files | restless_station | slow_look

test "whatever the watcher is doing, it renews the page every 10 s and changes nothing else"
    with scenarios {
  (distraction, out) = (each(Distraction.all), each("o", "p/o"))
  with_files([("p/a.txt", "bedding 045 30\n")], () => {
    for number in 0..70 { write_file("p/n/{number.zero_pad(2)}.txt", "# no outcrop") }
    watcher = start_command("p --out {out}")
    pause(2s)
    said = watcher.stdout()
    others = stats_beside_page(out)
    if distraction is :slow_look { act(() => file_details.chmod("p/n", 0o750)) }
    for second in 0..70 {
      if distraction is :slow_look {
        main_host().set_disk_fault(:stalled("p/n/{second.zero_pad(2)}.txt"))
      }

      if distraction is :other_files { write_file("p/photo.jpg", "{second}") }
      if distraction is :restless_station {
        act(() => file_details.chmod("p/a.txt", 0o600 + second % 2))
      }

      pause(1s)
      expect page_age(out) is some(age) and age <= 10s
    }

    main_host().set_disk_fault(:ok)
    pause(1s)
    expect watcher.stdout() == said and watcher.stderr() == ""
    expect stats_beside_page(out) == others
  })
}

test "a page that's behind because a file can't be saved isn't renewed" with scenarios {
  file = each(OutputFile.csv, :last_good)
  with_watcher(watcher => {
    act(() => {
      io.remove(file.path())
      io.make_folders(file.path())
      io.save("p/b.txt", "joint 120 85")
    })

    pause(35s)
    expect page_age("o") is some(age) and age > 30s
    act(() => io.remove(file.path()))
    pause(20s)
    expect_grids([bed, joint])
    expect page_age("o") is some(age) and age <= 10s
    expect watcher.stderr().lines().size == 1

    // A page that says it's stopped doesn't claim to be live, at any age.
    shut_down(watcher)
    pause(20s)
    expect page_age("o") is none and not page_is_live()
  })
}

test "a page that can't be renewed is reported once, and the count is then saved again"
    with scenarios {
  with_watcher(watcher => {
    act(() => file_details.chmod("o", 0o555))
    pause(20s)
    expect watcher.stderr().lines() is [message] and message.ends_with("; trying again")
    act(() => file_details.chmod("o", 0o755))
    pause(20s)
    expect page_age("o") is some(age) and age <= 10s
    expect watcher.stdout() == "1 station, 1 bedding pole, 0 joint poles\n".repeat(2)
  })
}
