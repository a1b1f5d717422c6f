// The format of a station file: one reading on each line, as in "bedding 045 30" or "joint 120/85".

pub type Strike = F64 where 0.0 <= it <= 360.0
pub type Dip = F64 where 0.0 <= it <= 90.0
pub type Kind = bedding | joint

// A plane, in degrees. It dips to the right of someone who faces along its strike.
pub data Reading { kind: Kind, strike: Strike, dip: Dip }

pub table Mistake | message: Str {
  unknown_kind    | "expected \"bedding\" or \"joint\""
  wrong_shape     | "expected a strike and a dip, as in \"bedding 045 30\""
  bad_strike      | "the strike must be a number from 0 to 360"
  bad_dip         | "the dip must be a number from 0 to 90"
}

pub data BadLine { number: Int, mistake: Mistake }

// A file is taken whole or not at all, so that half of an edit is never counted.
pub type Parsed = readings(List<Reading>) | bad_lines(List<BadLine>)

const byte_order_mark = "\u{feff}"

// Takes bytes, so that a comment may be in any encoding.
pub fn parse(contents: [u8]) -> Parsed {
  var readings = List<Reading>(), bad_lines = List<BadLine>()

  // A lone CR ends a line too. Otherwise a comment could hide the readings that come after it.
  unmarked = contents.strip_prefix(byte_order_mark) else contents
  text = unmarked.replace("\r\n", "\n").replace("\r", "\n")
  for index, line in text.lines() {
    (entry, _) = line.cut('#')
    if entry.trim().is_empty() { continue }
    reading = parse_reading(entry) catch mistake {
      bad_lines.push(BadLine { number: index + 1, mistake })
      continue
    }

    readings.push(reading)
  }

  if bad_lines.is_empty() { :readings(readings) } else { :bad_lines(bad_lines) }
}

fn parse_reading(entry: [u8]) -> Reading {
  words = entry.words().list()
  kind = parse_kind(words[0]) else fail Mistake.unknown_kind
  (strike, dip) = match words[1..] {
    [first, second] => (first, second)
    [pair] if pair.cut('/') is (first, some(second)) => (first, second)
    else => fail Mistake.wrong_shape
  }

  Reading {
    kind,
    strike: parse_strike(strike) else fail Mistake.bad_strike,
    dip: parse_dip(dip) else fail Mistake.bad_dip,
  }
}

fn parse_kind(word: [u8]) -> Kind? { Kind.from_name(try word.lower_ascii().utf8()) }
fn parse_strike(word: [u8]) -> Strike? { Strike.of(try parse_degrees(word)) }
fn parse_dip(word: [u8]) -> Dip? { Dip.of(try parse_degrees(word)) }

// Takes no sign or exponent, since in field notes "10E1" is likelier to be a slip than to mean 100.
fn parse_degrees(word: [u8]) -> F64? {
  if word.all(byte => byte.is_digit() or byte == '.') { word.to_float() } else { none }
}
