// An orientation is a rotation and perhaps a reflection, as one orthogonal matrix. Both kinds of
// factors and curves take theirs apart by the rules here.

part of affine

pub type Axis = x | y | z

// What factors of either kind do before they rotate. The stretch includes any shear.
type Shape<n> { stretch: Matrix<n>, reflection: Axis? }

fn Shape.turned_by(self, rotation: Rotation<n>) -> Matrix<n> {
  algebra.multiply(reflect(rotation.matrix, @reflection), @stretch)
}

// Returns the rotation and the reflection of a transform that's this stretch, and then this
// orientation. At gimbal lock, the rotation's Euler angles have a z of 0.
inline fn Transform.split_orientation(
  self,
  stretch: Matrix<n>,
  orientation: Matrix<n>,
  handedness: Handedness,
  tolerance: Tolerance,
) -> (Rotation<n>, Axis?) {
  (rotation, reflection) = split_reflection(orientation, handedness, tolerance)
  shape = Shape { stretch, reflection }
  locked = @locked_rotation(rotation, shape, 0.0, tolerance) else return (rotation, reflection)

  // A y that's past a quarter turn is out of range, and the lock itself restores the transform too.
  [x, y, z] = locked.euler_angles()
  angles = [x, without_negative_zero(y.clamp(-pi / 2.0, pi / 2.0)), z]
  (rotations.with_angles(rotation, angles), reflection)
}

fn split_reflection<n>(
  orientation: Matrix<n>,
  handedness: Handedness,
  tolerance: Tolerance,
) -> (Rotation<n>, Axis?) {
  require 2 <= n <= 3

  if handedness != :mirrored { return (rotations.from_matrix(orientation), none) }
  axis = best_reflection(orientation, tolerance)
  (rotations.from_matrix(reflect(orientation, axis)), axis)
}

// Any axis can carry an orthogonal matrix's reflection. This is the one that leaves the smallest
// rotation, so that a plain flip of y comes back as just that. Those within the tolerance of it
// tie, and the first wins.
fn best_reflection<n>(orientation: Matrix<n>, tolerance: Tolerance) -> Axis {
  require 2 <= n <= 3

  // The angles are slow to find. They differ by at least as much as these diagonal entries do, so
  // a clear lead here is no tie.
  reversals = vector_by<n>(i => -orientation[i][i])
  leader = algebra.best_axis(reversals)
  if reversals.count(other => other >= reversals[leader] - 2.0 * tolerance) == 1 {
    return Axis.all[leader]
  }

  angles = vector_by<n>(i => rotations.from_matrix(reflect(orientation, Axis.all[i])).angle().abs())
  for i in 0..n - 1 {
    if angles.all(other => angles[i] <= other + tolerance) { return Axis.all[i] }
  }

  Axis.all[n - 1]
}

// Returns the axis whose reflection leaves a mirrored orientation nearest to a rotation.
fn nearest_reflection<n>(
  orientation: Matrix<n>,
  rotation: Matrix<n>,
  tolerance: Tolerance,
) -> Axis {
  require 2 <= n <= 3

  best_reflection(algebra.multiply(algebra.transpose(rotation), orientation), tolerance)
}

// Returns the map that reflects first, and then applies the matrix. The plane lies at z = 0, so
// negating z leaves it alone.
fn reflect<n>(matrix: Matrix<n>, reflection: Axis?) -> Matrix<n> {
  axis = reflection else return matrix
  matrix_by<n>((i, j) => if j == Int(axis) { -matrix[i][j] } else { matrix[i][j] })
}
