// What several test files share, and plain.tests can't hold, since it uses the package.

import affine {
  Axis, Blend, Ease, Keyframe, Matrix, Tolerance, Track, Transform, Vector, default_tolerance,
}
import ./plain { diagonal }

pub fn halfway<n>(
  start: Matrix<n>,
  end: Matrix<n>,
  tolerance: Tolerance = default_tolerance,
) -> Matrix<n> {
  Blend(Transform(start), Transform(end), tolerance).at(0.5).linear
}

// Where a transform puts a point, by the tests' own arithmetic.
pub fn place<n>(transform: Transform<n>, point: Vector<n>) -> Vector<n> {
  plain.shifted_image(transform.linear, transform.shift, point)
}

pub fn reflection_matrix<n>(reflection: Axis?) -> Matrix<n> {
  plain.reflection<n>(reflection.map(axis => Int(axis)))
}

// Returns two keys, at the times 0 and 1.
pub fn eased<n>(start: Transform<n>, end: Transform<n>, ease: Ease) -> List<Keyframe<n>> {
  [Keyframe { time: 0, transform: start, ease }, Keyframe { time: 1, transform: end }]
}

pub fn scaling<n>(start: Vector<n>, end: Vector<n>, ease: Ease) -> Track<n> {
  Track(eased(Transform(diagonal(start)), Transform(diagonal(end)), ease))
}
