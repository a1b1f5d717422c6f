// The orientation tensor of some poles, which is the mean of ppᵀ, and its principal axes.
import parallel
import ./sphere { Direction }

// The products are added up as whole numbers of this unit's inverse. A sum of floats would depend
// on the order of the poles, and so on the edits that came before.
const scale = 2.0.powi(62)

// Rows and columns go north, east and down.
pub type Tensor { pub readonly pole_count: Int, sums: [[i128; 3]; 3] }

// An eigenvector and its eigenvalue.
pub data Principal { direction: Direction, value: F64 }

// Of the poles that `is_wanted` picks.
pub fn Tensor.new(poles: [Direction], is_wanted: pure fn(Direction) -> Bool) -> Tensor {
  parallel.fold(
    poles.size,
    16,
    Tensor { pole_count: 0, sums: [[0; 3]; 3] },
    (edit tensor, at) => if is_wanted(poles[at]) { tensor.add(poles[at]) },
    (edit tensor, take other) => tensor.join(other),
  )
}

fn Tensor.join(edit self, other: Tensor) {
  for row in 0..3 {
    for column in 0..3 { @sums[row][column] += other.sums[row][column] }
  }

  @pole_count += other.pole_count
}

fn Tensor.add(edit self, pole: Direction) {
  parts = [pole.north, pole.east, pole.down]
  for row in 0..3 {
    for column in 0..3 {
      product = (parts[row] * parts[column] * scale).to_int() else panic("a pole is a unit vector")
      @sums[row][column] += product
    }
  }

  @pole_count += 1
}

// uᵀTv
fn Tensor.between(self, u: Direction, v: Direction) -> F64 {
  (left, right) = ([u.north, u.east, u.down], [v.north, v.east, v.down])
  var total = 0.0
  for row in 0..3 {
    for column in 0..3 { total += left[row] * F64(@sums[row][column]) * right[column] }
  }

  total / scale / F64(@pole_count)
}

// Each sweep about doubles the digits that are right, so half as many would do.
const sweeps = 12

// S1, S2 and S3, the largest first. This is Jacobi's method, which stays accurate when two are
// equal, as they are for a single pole or an even girdle.
pub fn Tensor.principals(self) -> [Principal; 3] {
  require @pole_count > 0

  var axes = [
    Direction { north: 1.0, east: 0.0, down: 0.0 },
    Direction { north: 0.0, east: 1.0, down: 0.0 },
    Direction { north: 0.0, east: 0.0, down: 1.0 },
  ]
  for _ in 0..sweeps {
    for (first, second) in [(0, 1), (0, 2), (1, 2)] {
      (u, v) = (axes[first], axes[second])
      across = @between(u, v)
      if across == 0.0 { continue }
      angle = (2.0 * across / (@between(u, u) - @between(v, v))).atan() / 2.0
      axes[first] = u * angle.cos() + v * angle.sin()
      axes[second] = v * angle.cos() - u * angle.sin()
    }
  }

  var found = [@along(axes[0]), @along(axes[1]), @along(axes[2])]
  found.sort_by(principal => -principal.value)
  found
}

fn Tensor.along(self, direction: Direction) -> Principal {
  Principal { direction, value: @between(direction, direction) }
}
