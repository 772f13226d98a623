// What several test files share, and plain.tests can't hold, since it uses the package.

import affine { Axis, Blend, Matrix, Tolerance, Transform, Vector, default_tolerance }
import ./plain

pub fn halfway<n>(
  start: Matrix<n>,
  end: Matrix<n>,
  tolerance: Tolerance = default_tolerance,
) -> Matrix<n> {
  Blend(Transform(start), Transform(end), tolerance).at(0.5).linear
}

// Where a transform puts a point, by the tests' own arithmetic.
pub fn place<n>(transform: Transform<n>, point: Vector<n>) -> Vector<n> {
  plain.shifted_image(transform.linear, transform.shift, point)
}

pub fn reflection_matrix<n>(reflection: Axis?) -> Matrix<n> {
  plain.reflection<n>(reflection.map(axis => Int(axis)))
}
