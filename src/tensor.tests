import ./model { FieldReading }

fn tensor_of(poles: [Direction]) -> Tensor { Tensor(poles, _ => true) }

fn dot(a: Direction, b: Direction) -> F64 { a.north * b.north + a.east * b.east + a.down * b.down }

fn poles_of(readings: [FieldReading]) -> List<Direction> {
  readings.map(each => sphere.pole(F64(each.strike), F64(each.dip)))
}

// Checks the answer against the definition, straight from the poles.
fn expect_eigenvectors(poles: [Direction]) {
  found = tensor_of(poles).principals()
  expect found[0].value >= found[1].value >= found[2].value
  for at, principal in found {
    var error = principal.direction * -principal.value
    for pole in poles {
      error += pole * (dot(pole, principal.direction) / F64(poles.size))
    }

    expect dot(error, error) < 1e-26
    expect dot(principal.direction, principal.direction).is_near(1.0, 1e-13)
    expect dot(principal.direction, found[(at + 1) % 3].direction).abs() < 1e-13
  }
}

test "the principal axes are unit eigenvectors at right angles, the largest first" (
  first: FieldReading,
  others: List<FieldReading>,
) {
  expect_eigenvectors(poles_of([first] + others))
}

test "so they are when eigenvalues are equal, or nearly" (strike: model.WholeStrike) {
  trend = F64(strike)
  at_right_angles = [
    sphere.line(trend, 35.0),
    sphere.line(trend + 90.0 + each(0.0, 1e-12, 1e-6), 0.0),
    sphere.line(trend + 180.0, 55.0),
  ]
  expect_eigenvectors(at_right_angles[..each(1, 2, 3)])
}

test "the order of the poles doesn't change a single bit" (readings: List<FieldReading>) {
  poles = poles_of(readings)
  expect tensor_of(poles) == tensor_of(poles.reversed())
}
