// Takes two- and three-dimensional affine transforms apart, and blends between them.
//
// `n` is the number of dimensions. A matrix is written row by row, and multiplies a column vector
// on its right. Angles are in radians.

pub module

must only panic explicitly

part src/angles, src/blend, src/classes, src/curves, src/ease, src/factors, src/fixed_set
part src/flatness, src/gimbal_lock, src/half_turns, src/orientation, src/overshoot, src/polar
part src/poses, src/track, src/turned_scale

import math { pi, tau }
import ./src/algebra { PerPair, matrix_by, per_pair_by, vector_by, without_negative_zero }
import ./src/frames
import ./src/rotations
import ./src/singular_values { PrincipalAxis, principal_axes, signed_axes, with_stretches }
import ./src/underflow { smallest_positive, underflow_margin }

// An array of n F64s.
pub type Vector<n> = algebra.Vector<n>

// An array of n rows, each of which is a vector.
pub type Matrix<n> = algebra.Matrix<n>

pub type Rotation<n> = rotations.Rotation<n>
pub type NotARotation = rotations.NotARotation

// How large a difference is put down to noise, as a fraction of a transform's largest stretch.
// Below 1e-12, this package's own rounding would start to decide the answers.
pub type Tolerance = F64 where 1e-12 <= it < 1.0

// This suits matrices that were computed in F64.
pub const default_tolerance: Tolerance = 1e-9

// This suits matrices that have been stored as F32, or as text with six digits. Six decimal places
// are enough if the largest stretch is at least 0.3.
pub const f32_tolerance: Tolerance = 1e-5

// An input holds a NaN or an infinity, or an answer is too large for an F64.
pub data NotFinite {}

NotFinite is Shown {
  fn text(self) -> LogLine { "a number is NaN, infinite or too large for an F64" }
}

// A homogeneous matrix has perspective, or a weight of zero.
pub data NotAffine {}

NotAffine is Shown {
  fn text(self) -> LogLine {
    "the matrix isn't affine: its last row must be zeros and then a nonzero weight"
  }
}

// Takes the point p to `linear * p + shift`.
pub type Transform<n> { pub readonly linear: Matrix<n>, pub readonly shift: Vector<n> }
  where 2 <= n <= 3
  // This is why equal transforms have the same bits, and so get identical answers.
  claim every i in 0..n { is_canonical(@shift[i]) }
  claim every i in 0..n {
    every j in 0..n { is_canonical(@linear[i][j]) }
  }

spec fn is_canonical(x: F64) -> Bool { x.is_finite() and not identical(x, -0.0) }

pub fn Transform.new(linear: Matrix<n>, shift: Vector<n> = [0.0; n]) -> Transform<n>
    fails NotFinite {
  require 2 <= n <= 3

  claim succeeds
    == (shift.all(x => x.is_finite()) and linear.all(row => row.all(x => x.is_finite())))
  claim if succeeds { result.linear == linear and result.shift == shift }

  if not (algebra.is_finite(shift) and linear.all(row => algebra.is_finite(row))) {
    fail NotFinite {}
  }

  Transform {
    linear: matrix_by<n>((i, j) => without_negative_zero(linear[i][j])),
    shift: vector_by<n>(i => without_negative_zero(shift[i])),
  }
}

pub fn Transform.identity() -> Transform<n> {
  require 2 <= n <= 3

  Transform { linear: algebra.identity<n>(), shift: [0.0; n] }
}

// Perspective moves a point by the square of its distance, so even a slight one shows in pixels.
// Storing a matrix adds no noise to zeros, so a coarse tolerance has no need to forgive more.
const max_perspective = 1e-9

// Reads a 3 by 3 or 4 by 4 matrix whose last column is the shift, and divides it by its last entry.
pub fn Transform.from_homogeneous(
  rows: Matrix<n + 1>,
  tolerance: Tolerance = default_tolerance,
) -> Transform<n> fails NotFinite | NotAffine {
  require 2 <= n <= 3

  spec is_finite = rows.all(row => row.all(x => x.is_finite()))
  spec size = rows[n][n].abs()

  // No tolerance lets more perspective than this be dropped, and any less is taken as noise.
  claim if succeeds { rows[n][..n].all(x => x.abs() <= 1e-9 * size) }
  claim (fails NotAffine)
    == (is_finite and (size == 0.0 or rows[n][..n].any(x => x.abs() > min(tolerance, 1e-9) * size)))

  if not rows.all(row => algebra.is_finite(row)) { fail NotFinite {} }
  weight = rows[n][n]
  allowed = min(tolerance, max_perspective) * weight.abs()
  if weight == 0.0 or rows[n][..n].any(x => x.abs() > allowed) { fail NotAffine {} }

  Transform.new(matrix_by<n>((i, j) => rows[i][j] / weight), vector_by<n>(i => rows[i][n] / weight))
}

// Returns the 3 by 3 or 4 by 4 matrix, with the shift in its last column.
pub fn Transform.homogeneous(self) -> Matrix<n + 1> {
  var rows = algebra.identity<n + 1>()
  for i in 0..n {
    for j in 0..n { rows[i][j] = @linear[i][j] }
    rows[i][n] = @shift[i]
  }

  rows
}

// Returns where a point goes. This is plain float arithmetic, so it can overflow.
pub fn Transform.apply(self, point: Vector<n>) -> Vector<n> {
  algebra.add(algebra.apply(@linear, point), @shift)
}

// Returns the transform that does this one and then `next`.
pub fn Transform.then(self, next: Transform<n>) -> Transform<n> fails NotFinite {
  Transform.new(algebra.multiply(next.linear, @linear), next.apply(@shift))
}
