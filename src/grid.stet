// A density grid: for each node, how many poles are within the counting circle.
import ./nodes
import ./sphere { Circle, Direction }

// `counts` is in the order of `nodes.all`.
pub type Grid { pub readonly circle: Circle, pub readonly counts: List<Int> }
  claim @counts.size == nodes.all.size
  claim every count in @counts { count >= 0 }

// How many of the poles belong in the count of the node at this index.
pub spec fn share(circle: Circle, poles: [Direction], at: Int) -> Int {
  node = nodes.all.get(at) else return 0
  poles.count(pole => circle.covers(node.direction, pole))
}

pub fn Grid.new(circle: Circle) -> Grid {
  claim identical(result.circle, circle)
  claim every count in result.counts { count == 0 }

  Grid { circle, counts: List.filled(nodes.all.size, 0) }
}

pub fn Grid.add(edit self, poles: [Direction]) {
  claim identical(@circle, old @circle)
  claim every at, count in @counts { count == (old @counts)[at] + share(@circle, poles, at) }

  for at, node in nodes.all { @counts[at] += count_covered(@circle, node.direction, poles) }
}

// Takes back poles that were added. The same test of the same numbers gives the same answer, so
// this is exact.
pub fn Grid.remove(edit self, poles: [Direction]) {
  proved require every at, count in @counts { count >= share(@circle, poles, at) }

  claim identical(@circle, old @circle)
  claim every at, count in @counts { count == (old @counts)[at] - share(@circle, poles, at) }

  for at, node in nodes.all { @counts[at] -= count_covered(@circle, node.direction, poles) }
}

// The same as `add` on each grid, in half the time.
pub fn add_to_both(edit one: Grid, edit other: Grid, poles: [Direction]) {
  proved require identical(one.circle, other.circle)

  claim identical(one.circle, old one.circle) and identical(other.circle, old other.circle)
  claim every at, count in one.counts {
    count == (old one.counts)[at] + share(one.circle, poles, at)
  }

  claim every at, count in other.counts {
    count == (old other.counts)[at] + share(one.circle, poles, at)
  }

  for at, node in nodes.all {
    covered = count_covered(one.circle, node.direction, poles)
    one.counts[at] += covered
    other.counts[at] += covered
  }
}

// The same as `remove` on each grid, in half the time.
pub fn remove_from_both(edit one: Grid, edit other: Grid, poles: [Direction]) {
  proved require identical(one.circle, other.circle)
  proved require every at, count in one.counts { count >= share(one.circle, poles, at) }
  proved require every at, count in other.counts { count >= share(one.circle, poles, at) }

  claim identical(one.circle, old one.circle) and identical(other.circle, old other.circle)
  claim every at, count in one.counts {
    count == (old one.counts)[at] - share(one.circle, poles, at)
  }

  claim every at, count in other.counts {
    count == (old other.counts)[at] - share(one.circle, poles, at)
  }

  for at, node in nodes.all {
    covered = count_covered(one.circle, node.direction, poles)
    one.counts[at] -= covered
    other.counts[at] -= covered
  }
}

fn count_covered(circle: Circle, node: Direction, poles: [Direction]) -> Int {
  poles.count(pole => circle.covers(node, pole))
}
