const bed = Reading { kind: :bedding, strike: 45.0, dip: 30.0 }
const joint = Reading { kind: :joint, strike: 120.0, dip: 85.0 }
const typo: Problem = :bad_lines([BadLine { number: 2, mistake: :bad_dip }])

fn project_with_one_bed() -> Project {
  var project = Project(Circle(10.0))
  _ = project.record("a.txt", :readings([bed]))
  project
}

test "a problem leaves the earlier readings in place until it's mended" {
  var project = project_with_one_bed()
  before = project.tally.bedding.counts
  expect project.record("a.txt", :problem(each(typo, :unreadable(:denied))))
  expect project.tally.bedding.counts == before and project.problems.has("a.txt")

  expect project.record("a.txt", :readings([joint]))
  expect project.tally.bedding.counts.sum() == 0 and project.tally.joints.counts.sum() > 0
  expect project.problems.is_empty()
}

test "deleting a broken file removes its earlier readings and its problem" {
  var project = project_with_one_bed()
  _ = project.record("a.txt", :problem(typo))
  expect project.record("a.txt", :no_station)
  expect project.tally.bedding.counts.sum() == 0 and project.problems.is_empty()
}

test "undoing a typo is a change, though the readings are the same" {
  var project = project_with_one_bed()
  _ = project.record("a.txt", :problem(typo))
  expect project.record("a.txt", :readings([bed]))
}

test "finding the same thing again is no change" {
  var project = project_with_one_bed()
  finding = each(Finding.readings([joint]), :readings([]), :problem(typo), :no_station)
  expect project.record("a.txt", finding)
  expect not project.record("a.txt", finding)
}

test "a message names the file and the line" {
  expect typo.message_count() == 1
  expect typo.message("a/b.txt", 0) == "a/b.txt:2: the dip must be a number from 0 to 90"
}

test "each station and each problem is in the totals of one domain" {
  var project = project_with_one_bed()
  _ = project.record("n/a.txt", :readings([bed, joint, joint]))
  _ = project.record("n/a.txt", :problem(typo))
  _ = project.record("n/day 2/b.txt", :readings([]))
  _ = project.record("n/day 3", :problem(:unreadable_folder(:denied)))
  _ = project.record("b.txt", :problem(:unreadable(:denied)))
  _ = project.record("c.txt", :problem(:unreadable_folder(:denied)))
  _ = project.record("gone/a.txt", :readings([bed]))
  _ = project.record("gone/a.txt", :no_station)
  expect project.domains() == Map.of_pairs([
    (".", Totals { stations: 1, beds: 1, problems: 1 }),
    ("n", Totals { stations: 2, beds: 1, joints: 2, problems: 2 }),
    ("c.txt", Totals { problems: 1 }),
  ])
}
