import unix { ChangeKind }

fn Pending.see(edit self, kind: ChangeKind, name: Str, now: MonotonicTime) {
  @notice(Change { id: 1, kind, name: name.bytes }, now)
}

test "a saved file is due once it has settled, and only once" {
  var pending = Pending(), start = Clock.monotonic()
  pending.see(:written, "a.txt", start)
  pending.see(each(:closed_after_write, :moved_here, :moved_away, :removed), "a.txt", start)
  expect pending.take_due(start + 249ms).is_empty()
  expect pending.take_due(start + 250ms).keys() == ["a.txt"]
  expect pending.is_empty()
}

test "a file that's still open waits longer, even if its mode changes" {
  var pending = Pending(), start = Clock.monotonic()
  pending.see(:moved_away, "a.txt", start)
  pending.see(each(:created, :written), "a.txt", start)
  pending.see(:metadata_changed, "a.txt", start)
  expect pending.take_due(start + 1999ms).is_empty()
  expect pending.take_due(start + 2s).keys() == ["a.txt"]
}

test "a file that keeps changing holds up no other, and is due in the end" {
  var pending = Pending(), start = Clock.monotonic()
  pending.see(:closed_after_write, "quiet.txt", start)
  for second in 0..=5 { pending.see(:written, "busy.txt", start + 1s * second) }
  expect pending.take_due(start + 4999ms).keys() == ["quiet.txt"]
  expect pending.take_due(start + 5s).keys() == ["busy.txt"]
}

test "a file that's saved over and over is due between two saves, and not during one" {
  var pending = Pending(), start = Clock.monotonic()
  for tick in 0..25 {
    pending.see(:closed_after_write, "a.txt", start + 200ms * tick)
  }

  pending.see(each(:moved_away, :removed, :written), "a.txt", start + 4950ms)
  expect pending.take_due(start + 5100ms).is_empty()
  pending.see(:closed_after_write, "a.txt", start + 5100ms)
  expect pending.take_due(start + 5100ms).keys() == ["a.txt"]
}

test "a file whose mode changes is looked at again" {
  var pending = Pending(), start = Clock.monotonic()
  pending.see(:metadata_changed, "a.txt", start)
  expect pending.take_due(start + 250ms).keys() == ["a.txt"]
}

test "a name is put off for 2 s in all, and afresh once it has settled" {
  var pending = Pending(), start = Clock.monotonic()
  pending.put_off("a.txt", start)
  pending.forget_settled()
  pending.put_off("a.txt", start + 1s)
  expect pending.take_due(start + 1999ms).is_empty()
  expect pending.take_due(start + 2s).keys() == ["a.txt"]
  pending.put_off("a.txt", start + 2s)
  expect pending.is_empty()
  pending.forget_settled()
  pending.put_off("a.txt", start + 3s)
  expect pending.covers("a.txt")
}

test "other files are ignored" {
  var pending = Pending()
  pending.see(:closed_after_write, each("photo.jpg", ".a.txt.swp", "a.txt~"), Clock.monotonic())
  expect pending.is_empty()
}

test "a folder covers what's below it, and lost events cover everything" {
  var pending = Pending(), start = Clock.monotonic()
  pending.notice(Change { id: 1, kind: :moved_away, is_folder: true, name: "north".bytes }, start)
  expect pending.covers("north/day 2/a.txt") and not pending.covers("northeast/a.txt")
  pending.see(:events_lost, "", start)
  expect pending.covers("northeast/a.txt")
}
