// Chooses the angles of a key in a track's curves, among the many that give its rotation.

part of affine

// This is [angle] in the plane. In space it's [x, y, z], as `Rotation.from_euler_angles` takes
// them.
pub type Angles<n> = PerPair<n>

fn in_space<n>(angles: Angles<n>) -> Vector<3> {
  require 2 <= n <= 3

  if n == 2 { [0.0, 0.0, angles[0]] } else { vector_by<3>(i => angles[i]) }
}

fn angles_of<n>(rotation: Rotation<n>) -> Angles<n> {
  euler_angles = rotation.euler_angles()
  per_pair_by<n>(i => if n == 2 { euler_angles[2] } else { euler_angles[i] })
}

// The rotation keeps the Euler angles that it was made from.
fn rotation_by<n>(euler_angles: Vector<3>) -> Rotation<n> fails NotFinite {
  require 2 <= n <= 3

  spatial = Rotation<3>.from_euler_angles(euler_angles) catch _ { fail NotFinite {} }
  rotation = rotations.from_matrix(matrix_by<n>((i, j) => spatial.matrix[i][j]))
  rotations.with_angles(rotation, euler_angles)
}

// Chooses the angles of a key that's this shape, turned by its own rotation. Returns the rotation
// that they stand for, which keeps them.
fn Approach.choose_angles(
  self,
  key: Transform<n>,
  shape: Shape<n>,
  own: Rotation<n>,
) -> Rotation<n> {
  neighbor_z = in_space<n>(@angles)[2]
  (rotation, nearest) = match key.locked_rotation(own, shape, neighbor_z, @tolerance) {
    some(locked) => (locked, @the_short_way(angles_of(locked)))
    none => (own, @nearest_angles(own))
  }

  rotations.with_angles(rotation, in_space<n>(@the_played_way(nearest)))
}

// Returns the rotation's angles that have the least sum of squared differences from the neighbor's.
fn Approach.nearest_angles(self, rotation: Rotation<n>) -> Angles<n> {
  if n == 2 { return @the_short_way([rotation.angle()]) }

  // Apart from whole turns and gimbal lock, a rotation has just these two sets of Euler angles.
  [x, y, z] = rotation.euler_angles()
  upright = @the_short_way([x, y, z])
  flipped = @the_short_way([x + pi, pi - y, z + pi])
  gain = algebra.distance(upright, @angles) - algebra.distance(flipped, @angles)
  if gain > rounding_tie { flipped } else { upright }
}

// Two sets of angles are equally near if their distances differ by no more than this.
const rounding_tie = 1e-9
