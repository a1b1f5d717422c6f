import codec

test "what's remembered reads back exactly" (last_good: LastGood) {
  expect decode(last_good.encode()) == last_good
}

const project = ProjectId { real_path: "/maps/p", inode: 7, created: 1000 }

// Earlier builds wrote these, before and after a Fingerprint had `created` and `checksum`.
const first_layout: Text =
  "f43b5413829a4703766245612e747874823b9fa9fda103503bd85ffb8ac01c2ae29a99999999193e40"
    + "e2000000000080464083050777defcfa0862090a0f83050756456f5d0719e803472f6d6170732f70"

const second_layout: Text =
  "545611d4829a4703766245612e747874823b9fa9fda103503bd85ffb8ac01c2ae29a99999999193e40e20000"
    + "000000804640850507564587ab77defcfa080b0c62090a0f83050756456f5d0719e803472f6d6170732f70"

test "what earlier builds saved still opens" {
  plain = Fingerprint { inode: 8, size: 15, modified: (9, 10) }
  dated = Fingerprint { ..plain, created: 11, checksum: 12 }
  (hex, file) = each((first_layout, plain), (second_layout, dated))
  bed = Remembered { readings: [Reading { kind: :bedding, strike: 45.0, dip: 30.1 }], file }
  contents = codec.from_hex(hex) else panic("that isn't hex")
  expect decode(contents) == LastGood { project, stations: Map.of_pairs([("a.txt", bed)]) }
}

test "any flipped bit, missing end or added byte is noticed" {
  file = Fingerprint { inode: 8, size: 15, modified: (9, 10) }
  bed = Remembered { readings: [Reading { kind: :bedding, strike: 45.0, dip: 30.1 }], file }
  contents = LastGood { project, stations: Map.of_pairs([("a.txt", bed)]) }.encode()
  expect decode(contents + [0]) is none
  for at in 0..contents.size {
    expect decode(contents[..at]) is none
    for bit in 0..8 {
      var damaged = copy contents
      damaged[at] ^= u8(1 << bit)
      expect decode(damaged) is none
    }
  }
}

test "a project is the same when it's renamed or mounted again, but not when it's replaced" {
  expect project.is_same_folder(ProjectId { ..project, real_path: "/maps/q" })
  expect project.is_same_folder(ProjectId { ..project, inode: 8 })
  expect not project.is_same_folder(ProjectId { ..project, created: 2000 })
  expect not project.is_same_folder(ProjectId { ..project, real_path: "/maps/q", inode: 8 })
}

test "where no time of creation is recorded, a project is known by its path alone" {
  undated = ProjectId { ..project, created: none }
  expect undated.is_same_folder(ProjectId { ..undated, inode: 8 })
  expect not undated.is_same_folder(ProjectId { ..undated, real_path: "/maps/q" })
}
