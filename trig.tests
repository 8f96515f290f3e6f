type HalfTurn = F64 where 0.0 <= it <= 180.0

test "the limits don't change a sine" (degrees: HalfTurn) {
  expect sine(degrees) == degrees.to_radians().sin()
}

test "the limits don't change a squared cosine" {
  for degrees in -360..=360 {
    expect cosine_squared(degrees) == F64(degrees).to_radians().cos().powi(2)
  }
}
