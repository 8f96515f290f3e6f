// The prover can't see inside `sin` and `cos`, so these limit them to the range that they have
// anyway. trig.tests checks that the limits change nothing.

pub type Share = F64 where 0.0 <= it <= 1.0

pub fn sine(degrees: F64) -> Share {
  proved require 0.0 <= degrees <= 180.0

  limited(degrees.to_radians().sin())
}

pub fn cosine_squared(degrees: Int) -> Share { limited(F64(degrees).to_radians().cos().powi(2)) }

fn limited(value: F64) -> Share { value.max_ignoring_nan(0.0).min_ignoring_nan(1.0) }
