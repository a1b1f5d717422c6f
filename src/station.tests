fn mistake_in(line: Str) -> Mistake? {
  if parse(line) is :bad_lines([bad_line]) { bad_line.mistake } else { none }
}

test "readings may have comments, capitals, decimals and a slash" {
  expect parse("# Road cut\n\nbedding 045 30  # overturned?\n\tJoint 120.5/85") == :readings([
    Reading { kind: :bedding, strike: 45.0, dip: 30.0 },
    Reading { kind: :joint, strike: 120.5, dip: 85.0 },
  ])
}

test "a file with no readings is a good one" {
  expect parse(each("", "\n", "# covered by scree")) == :readings([])
}

test "any editor's line ends, byte order mark and encoding of comments will do" {
  end = each("\n", "\r\n", "\r")
  contents = concat(["\u{feff}# 30", [0xb0], end, "joint 360 0", end])
  expect parse(contents) == :readings([Reading { kind: :joint, strike: 360.0, dip: 0.0 }])
  expect parse("{end}{end}x") == :bad_lines([BadLine { number: 3, mistake: :unknown_kind }])
}

test "every bad line is reported, and the good ones aren't kept" {
  expect parse("bedding 0 91\njoint 10 20\n\nfault 10 20\n") == :bad_lines([
    BadLine { number: 1, mistake: :bad_dip },
    BadLine { number: 4, mistake: :unknown_kind },
  ])
}

test "nothing is guessed at" {
  shape = each("joint", "joint 10", "joint 10 20 SE", "joint 10 / 20")
  expect mistake_in(shape) == :wrong_shape
}

test "a strike is a plain number from 0 to 360" {
  strike = each("360.01", "-1", "N45E", "10E1", "nan", ".", "1.2.3", "4,5")
  expect mistake_in("joint {strike} 20") == :bad_strike
}

test "a dip is a plain number from 0 to 90" {
  expect mistake_in("joint 10/{each("90.01", "-1", "30SE", "inf", "", "2/3")}") == :bad_dip
}

test "a reading that's written out reads back the same" (reading: Reading) {
  strike = reading.strike.abs().without_exponent()
  dip = reading.dip.abs().without_exponent()
  expect parse("{reading.kind.name} {strike} {dip}") == :readings([reading])
}

test "damage to one line is reported on that line alone" (damage: List<u8>, position: u8) {
  line = "bedding 045/30".bytes
  at = Int(position) % line.size
  inserted = damage.filter(byte => byte != '\n' and byte != '\r')
  match parse(concat(["joint 1 2\n", line[..at], inserted, line[at..], "\njoint 3 4"])) {
    :readings(readings) => expect 2 <= readings.size <= 3
    :bad_lines(bad_lines) => expect bad_lines.map(bad_line => bad_line.number) == [2]
  }
}
