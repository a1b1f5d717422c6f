test "what's remembered reads back exactly" (last_good: LastGood) {
  expect decode(last_good.encode()) == last_good
}

const project = ProjectId { real_path: "/maps/p", inode: 7, created: 1000 }

test "any flipped bit, missing end or added byte is noticed" {
  file = Fingerprint { inode: 8, size: 15, modified: (9, 10) }
  bed = Remembered { readings: [Reading { kind: :bedding, strike: 45.0, dip: 30.1 }], file }
  contents = LastGood { project, stations: Map.of_pairs([("a.txt", bed)]) }.encode()
  expect decode(contents + [0]) is none
  for at in 0..contents.size {
    expect decode(contents[..at]) is none
    for bit in 0..8 {
      var damaged = copy contents
      damaged[at] ^= u8(1 << bit)
      expect decode(damaged) is none
    }
  }
}

test "a project is the same when it's renamed or mounted again, but not when it's replaced" {
  expect project.is_same_folder(ProjectId { ..project, real_path: "/maps/q" })
  expect project.is_same_folder(ProjectId { ..project, inode: 8 })
  expect not project.is_same_folder(ProjectId { ..project, created: 2000 })
  expect not project.is_same_folder(ProjectId { ..project, real_path: "/maps/q", inode: 8 })
}

test "where no time of creation is recorded, a project is known by its path alone" {
  undated = ProjectId { ..project, created: none }
  expect undated.is_same_folder(ProjectId { ..undated, inode: 8 })
  expect not undated.is_same_folder(ProjectId { ..undated, real_path: "/maps/q" })
}
