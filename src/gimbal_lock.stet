// Decides whether a transform is at gimbal lock, where its x and z angles turn about the same line.
// Both kinds of factors and curves ask here, so that they agree.

part of affine

// Returns a rotation that's made from Euler angles with this z, and can stand in for the
// transform's own, if that's within the tolerance of gimbal lock. That's judged on the matrix and
// not on the y angle, since noise turns a needle much further than a ball.
fn Transform.locked_rotation(
  self,
  own: Rotation<n>,
  shape: Shape<n>,
  z: F64,
  tolerance: Tolerance,
) -> Rotation<n>? {
  if n == 2 { return none }

  // A line could be spun into lock from any distance without moving, but that isn't noise.
  cos_y = own.matrix[0][0].hypot(own.matrix[1][0])
  if cos_y > tolerance.sqrt() { return none }

  analysis = @analyze(tolerance)
  allowed = (tolerance * analysis.largest_stretch()).ldexp(analysis.exponent) + underflow_margin
  [x, y, _] = rotations.euler_angles_with_z(own, z)
  exact_lock = rotation_by<n>([x, (pi / 2.0).copysign(y), z])
  if not @is_within(allowed, shape.turned_by(exact_lock)) { return none }

  best_fit = rotation_by<n>([x, y, z])
  if @is_within(allowed, shape.turned_by(best_fit)) { best_fit } else { exact_lock }
}

// Whether this matrix is finite, and no entry is further than is allowed from the linear map's.
fn Transform.is_within(self, allowed: F64, matrix: Matrix<n>) -> Bool {
  error = algebra.largest_entry(matrix_by<n>((i, j) => matrix[i][j] - @linear[i][j]))
  error <= allowed and matrix.all(row => algebra.is_finite(row))
}
