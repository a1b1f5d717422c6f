import unix { ChangeKind }

// The first look found a.txt, and then this change came, so what it found was dropped.
fn after_change(kind: ChangeKind, name: Str, now: MonotonicTime) -> (FirstCount, Pending) {
  var first = FirstCount(), pending = Pending()
  first.note_look(Map.of_pairs([("a.txt", Found { finding: :readings([]), stamp: none })]))
  change = Change { id: 1, kind, name: name.bytes }
  if not first.holds_back(change) { pending.notice(change, now) }
  (first, pending)
}

test "after lost reports, a station is waited for however long it takes" {
  start = Clock.monotonic()
  var (first, pending) = after_change(:events_lost, "", start)
  expect not first.is_due(pending, start) and not first.is_due(pending, start + 1h)
  _ = pending.take_due(start + 1h)
  expect first.is_due(pending, start + 1h)
}

test "a station that has changed is waited for 3 s, and one that's new isn't" {
  start = Clock.monotonic()
  name = each("a.txt", "new.txt")
  var (first, pending) = after_change(:written, name, start)
  for time in [0s, 2999ms] {
    expect first.is_due(pending, start + time) == (name == "new.txt")
  }

  expect first.is_due(pending, start + 3s)
}
