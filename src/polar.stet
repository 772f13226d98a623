// The polar decomposition, whose rotation is the nearest one to the transform.

part of affine

pub type Axis = x | y | z

// A point is stretched, reflected, rotated and shifted, in that order.
pub data Polar<n> {
  shift: Vector<n>,
  rotation: Rotation<n>,
  // The coordinate that's negated, if the transform is mirrored.
  reflection: Axis?,
  // This is symmetric, and reverses no direction.
  stretch: Matrix<n>,
  // What a flat transform lost. `compose` doesn't read it.
  flattening: Flattening<n>? = none,
}

// Fails only if a stretch is too large for an F64.
pub fn Transform.polar(self, tolerance: Tolerance = default_tolerance) -> Polar<n> fails NotFinite {
  claim if succeeds { identical(result.shift, @shift) }
  claim if succeeds { is_symmetric(result.stretch) }
  claim if succeeds {
    (result.reflection is not none) == (@handedness(tolerance) == :mirrored)
  }

  claim if succeeds { identical(result.flattening, @flattening(tolerance)) }

  analysis = @analyze(tolerance)
  orientation = analysis.orientation(algebra.identity<n>())
  (rotation, reflection) = split_reflection(orientation, analysis.handedness(), tolerance)
  found = Polar { shift: @shift, rotation, reflection, stretch: analysis.symmetric_stretch() }
  settled =
    @settle_gimbal_lock(rotation, tolerance, other => Polar { ..found, rotation: other }.compose())
  Polar { ..found, rotation: settled, flattening: analysis.flattening() }
}

spec fn is_symmetric<n>(matrix: Matrix<n>) -> Bool {
  every i in 0..n {
    every j in 0..n { identical(matrix[i][j], matrix[j][i]) }
  }
}

// Multiplies the factors together.
pub fn Polar.compose(self) -> Transform<n> fails NotFinite {
  require 2 <= n <= 3

  claim if succeeds { result.shift == @shift }

  Transform.new(algebra.multiply(reflect(@rotation.matrix, @reflection), @stretch), @shift)
}

// Returns the polar rotation and reflection as one matrix. A flat map has many, and gets the
// nearest to `reference` of those that share its handedness.
fn Analysis.orientation(self, reference: Matrix<n>) -> Matrix<n> {
  frames.orthogonal_map(@inputs(), @outputs(), reference)
}

fn Analysis.symmetric_stretch(self) -> Matrix<n> {
  claim if succeeds { is_symmetric(result) }

  var sum = [[0.0; n]; n]
  for axis in @kept {
    algebra.add_outer_product(edit sum, algebra.scale(axis.input, axis.stretch), axis.input)
  }

  // The two triangles were rounded differently, so only one is used.
  for i in 0..n {
    for j in i..n { sum[i][j] = @unscale(sum[i][j]) }
  }

  // Near underflow, each entry is rounded by up to half of `smallest_positive`, which could make
  // the matrix reverse a direction. Adding more than a whole row's error to the diagonal prevents
  // that.
  for i in 0..n {
    if sum[i][i] >= F64.smallest_normal() { continue }
    others = vector_by<n>(j => if i == j { 0.0 } else { sum[min(i, j)][max(i, j)] })
    if others != [0.0; n] { sum[i][i] += 2.0 * smallest_positive }
  }

  matrix_by<n>((i, j) => sum[min(i, j)][max(i, j)])
}

fn split_reflection<n>(
  orientation: Matrix<n>,
  handedness: Handedness,
  tolerance: Tolerance,
) -> (Rotation<n>, Axis?) {
  require 2 <= n <= 3

  if handedness != :mirrored { return (rotations.from_matrix(orientation), none) }
  axis = best_reflection(orientation, tolerance)
  (rotations.from_matrix(reflect(orientation, axis)), axis)
}

// Any axis can carry an orthogonal matrix's reflection. This is the one that leaves the smallest
// rotation, so that a plain flip of y comes back as just that. Those within the tolerance of it
// tie, and the first wins.
fn best_reflection<n>(orientation: Matrix<n>, tolerance: Tolerance) -> Axis {
  require 2 <= n <= 3

  // The angles are slow to find. They differ by at least as much as these diagonal entries do, so
  // a clear lead here is no tie.
  reversals = vector_by<n>(i => -orientation[i][i])
  leader = algebra.best_axis(reversals)
  if reversals.count(other => other >= reversals[leader] - 2.0 * tolerance) == 1 {
    return Axis.all[leader]
  }

  angles = vector_by<n>(i => rotations.from_matrix(reflect(orientation, Axis.all[i])).angle().abs())
  for i in 0..n - 1 {
    if angles.all(other => angles[i] <= other + tolerance) { return Axis.all[i] }
  }

  Axis.all[n - 1]
}

// Returns the map that reflects first, and then applies the matrix. The plane lies at z = 0, so
// negating z leaves it alone.
fn reflect<n>(matrix: Matrix<n>, reflection: Axis?) -> Matrix<n> {
  axis = reflection else return matrix
  matrix_by<n>((i, j) => if j == Int(axis) { -matrix[i][j] } else { matrix[i][j] })
}
