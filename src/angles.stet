// Chooses the angles of a key or of a transform's factors, among the many that give its rotation.

part of affine

// This is [angle] in the plane. In space it's [x, y, z], as `Rotation.from_euler_angles` takes
// them.
pub type Angles<n> = [F64; n * (n - 1) / 2]

// Angles, and the rotation that they stand for. After many turns an angle has too few digits left
// to restore a key within a fine tolerance, so the rotation is kept too.
data EulerForm<n> { angles: Angles<n>, rotation: Rotation<n> }

fn in_space<n>(angles: Angles<n>) -> Vector<3> {
  require 2 <= n <= 3

  if n == 2 { [0.0, 0.0, angles[0]] } else { vector_by<3>(i => angles[i]) }
}

fn rotation_by<n>(angles: Angles<n>) -> Rotation<n> fails NotFinite {
  require 2 <= n <= 3

  rotation = Rotation<3>.from_euler_angles(in_space<n>(angles)) catch _ { fail NotFinite {} }
  rotations.from_matrix(matrix_by<n>((i, j) => rotation.matrix[i][j]))
}

// Chooses the angles for these factors of the transform.
fn Transform.euler_form(self, factors: Factors<n>, approach: Approach<n>) -> EulerForm<n> {
  rotation = factors.rotation
  if n == 3 {
    at_lock = @at_gimbal_lock(rotation, approach.angles[2], approach.tolerance, other => {
      Factors { ..factors, rotation: other }.compose()
    })

    if at_lock is some(locked) {
      angles = approach.the_played_way(approach.the_short_way(locked.angles))
      return EulerForm { ..locked, angles }
    }
  }

  EulerForm { angles: approach.the_played_way(approach.nearest_angles(rotation)), rotation }
}

// Returns the same rotation, whose Euler angles have a z of 0 if the transform is at gimbal lock.
fn Transform.settle_gimbal_lock(
  self,
  rotation: Rotation<n>,
  tolerance: Tolerance,
  compose_with: fn(Rotation<n>) -> Transform<n> fails NotFinite,
) -> Rotation<n> {
  if n == 2 { return rotation }
  locked = @at_gimbal_lock(rotation, 0.0, tolerance, compose_with) else return rotation

  // A y that's past a quarter turn is out of range, and the lock itself restores the transform too.
  y = locked.angles[1].clamp(-pi / 2.0, pi / 2.0)
  rotations.locked(rotation, [locked.angles[0], y, 0.0])
}

// Returns angles with this z, if the transform is within the tolerance of gimbal lock. That's
// judged on the matrix and not on the y angle, since noise turns a needle much further than a ball.
// `compose_with` multiplies the transform's factors together, with another rotation for this one.
fn Transform.at_gimbal_lock(
  self,
  rotation: Rotation<n>,
  z: F64,
  tolerance: Tolerance,
  compose_with: fn(Rotation<n>) -> Transform<n> fails NotFinite,
) -> EulerForm<n>? {
  require n == 3

  // A line could be spun into lock from any distance without moving, but that isn't noise.
  cos_y = rotation.matrix[0][0].hypot(rotation.matrix[1][0])
  if cos_y > tolerance.sqrt() { return none }

  analysis = @analyze(tolerance)
  allowed = (tolerance * analysis.largest_stretch()).ldexp(analysis.exponent) + underflow_margin
  [x, y, _] = rotations.euler_angles_with_z(rotation, z)
  exact_lock = try @restoring_form([x, (pi / 2.0).copysign(y), z], allowed, compose_with)
  @restoring_form([x, y, z], allowed, compose_with) else exact_lock
}

// Returns none unless the factors still restore the transform, once they're given these angles.
fn Transform.restoring_form(
  self,
  euler_angles: Vector<3>,
  allowed: F64,
  compose_with: fn(Rotation<n>) -> Transform<n> fails NotFinite,
) -> EulerForm<n>? {
  require n == 3

  angles = vector_by<n * (n - 1) / 2>(i => euler_angles[i])
  rotation = rotation_by<n>(angles)
  restored = compose_with(rotation) catch _ { return none }
  error = algebra.largest_entry(matrix_by<n>((i, j) => restored.linear[i][j] - @linear[i][j]))
  if error <= allowed { EulerForm { angles, rotation } } else { none }
}

// Returns the rotation's angles that have the least sum of squared differences from the neighbor's.
fn Approach.nearest_angles(self, rotation: Rotation<n>) -> Angles<n> {
  if n == 2 { return @the_short_way([rotation.angle()]) }

  // Apart from whole turns and gimbal lock, a rotation has just these two sets of Euler angles.
  [x, y, z] = rotation.euler_angles()
  upright = @the_short_way([x, y, z])
  flipped = @the_short_way([x + pi, pi - y, z + pi])
  gain = algebra.distance(upright, @angles) - algebra.distance(flipped, @angles)
  if gain > rounding_tie { flipped } else { upright }
}

// Two sets of angles are equally near if their distances differ by no more than this.
const rounding_tie = 1e-9
