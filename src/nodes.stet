// Where poles are counted: rings of nodes around the center of the lower hemisphere, out to its
// rim.
import ./sphere { Direction }

// The degrees of plunge between one ring and the next.
pub const ring_spacing = 2

// Ring 0 is the center, and the last is the rim.
pub const last_ring = 90 / ring_spacing

pub data Node { ring: Int, trend: F64, plunge: F64, direction: Direction }

// From the center outward, and clockwise from north in each ring.
pub const all: List<Node> = lay_out()

// A multiple of four puts a node at north, east, south and west.
pub fn count_in_ring(ring: Int) -> Int {
  if ring == 0 { 1 } else { 4 * ring }
}

fn lay_out() -> List<Node> {
  var nodes = List<Node>()
  for ring in 0..=last_ring {
    plunge = F64(90 - ring * ring_spacing)
    count = count_in_ring(ring)
    for step in 0..count {
      // Rounded here, so that the trend that's published is the very one that was counted at.
      trend = (360.0 * F64(step) / F64(count)).round_to(2)
      nodes.push(Node { ring, trend, plunge, direction: sphere.line(trend, plunge) })
    }
  }

  nodes
}

const are_unit_vectors = all.all(node => node.direction.is_unit())

// The angle test's claim holds at every node.
pub proof fn every_node_is_a_unit_vector() { claim are_unit_vectors }

test "the rings run from the center to the rim" {
  expect all.size == 4141
  expect all.first()?.plunge == 90.0 and all.last()?.plunge == 0.0
}

test "no pole is more than 2° from a node" (trend: u16, plunge: u16) {
  pole = sphere.line(F64(trend % 3600) / 10.0, F64(plunge % 901) / 10.0)
  circle = sphere.Circle(2.0)
  expect all.any(node => circle.covers(node.direction, pole))
}
