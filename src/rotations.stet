// Rotations, and the angles, axes and quaternions that people and file formats use for them.
// A rotation of the plane counts as one about the z axis.

import ./algebra { Matrix, Vector, matrix_by, vector_by, without_negative_zero }

// The matrix is what's stored, so that a quarter turn that was found in a transform stays exact.
pub type Rotation<n> {
  pub readonly matrix: Matrix<n>,
  // What `euler_angles` gives, where the matrix alone can't settle it. It doesn't show how much of
  // it is noise at gimbal lock, or how many turns a curve has made.
  chosen_angles: Vector<3>? = none,
} where 2 <= n <= 3

pub Rotation<n> is Equal {
  fn equals(self, other: Rotation<n>) -> Bool { @matrix == other.matrix }
}

pub data NotARotation {}

NotARotation is Shown {
  fn text(self) -> LogLine {
    "a rotation needs finite numbers, and an axis or a quaternion that isn't zero"
  }
}

const x_axis: Vector<3> = [1, 0, 0]
const y_axis: Vector<3> = [0, 1, 0]
const z_axis: Vector<3> = [0, 0, 1]

// This trusts that the matrix is a rotation. It isn't a method, so the package's users can't call
// it.
pub fn from_matrix<n>(matrix: Matrix<n>) -> Rotation<n> {
  require 2 <= n <= 3

  Rotation { matrix: matrix_by<n>((i, j) => without_negative_zero(matrix[i][j])) }
}

// This trusts that the angles give the rotation, apart from noise.
pub fn with_angles<n>(rotation: Rotation<n>, angles: Vector<3>) -> Rotation<n> {
  Rotation { ..rotation, chosen_angles: angles }
}

// Returns the matrix that turns about a unit axis, by Rodrigues' formula.
pub fn matrix_about<n>(axis: Vector<3>, angle: F64) -> Matrix<n> {
  require n <= 3

  [x, y, z] = axis
  cos = angle.cos_full_range()
  sin = angle.sin_full_range()
  around = [[cos, -z * sin, y * sin], [z * sin, cos, -x * sin], [-y * sin, x * sin, cos]]
  matrix_by<n>((i, j) => around[i][j] + axis[i] * axis[j] * (1.0 - cos))
}

// A positive angle turns the x axis toward the y axis.
pub fn Rotation.from_angle(angle: F64) -> Rotation<n> fails NotARotation {
  require 2 <= n <= 3

  if not angle.is_finite() { fail NotARotation {} }
  from_matrix(matrix_about<n>(z_axis, angle))
}

// The turn follows the right-hand rule, and the axis may have any length but 0.
pub fn Rotation.from_axis_angle(axis: Vector<3>, angle: F64) -> Rotation<3> fails NotARotation {
  if not angle.is_finite() { fail NotARotation {} }
  from_matrix(matrix_about<3>(checked_normalize(axis), angle))
}

// Turns about the fixed x axis, then y, and then z.
pub fn Rotation.from_euler_angles(angles: Vector<3>) -> Rotation<3> fails NotARotation {
  if not algebra.is_finite(angles) { fail NotARotation {} }
  [x, y, z] = angles
  x_then_y = algebra.multiply(matrix_about<3>(y_axis, y), matrix_about<3>(x_axis, x))
  from_matrix(algebra.multiply(matrix_about<3>(z_axis, z), x_then_y))
}

// The order is x, y, z, w, as in glTF, and the length may be anything but 0.
pub fn Rotation.from_quaternion(quaternion: Vector<4>) -> Rotation<3> fails NotARotation {
  [x, y, z, w] = checked_normalize(quaternion)
  from_matrix([
    [1 - 2 * (y * y + z * z), 2 * (x * y - z * w), 2 * (x * z + y * w)],
    [2 * (x * y + z * w), 1 - 2 * (x * x + z * z), 2 * (y * z - x * w)],
    [2 * (x * z - y * w), 2 * (y * z + x * w), 1 - 2 * (x * x + y * y)],
  ])
}

fn checked_normalize<n>(vector: Vector<n>) -> Vector<n> {
  if not algebra.is_finite(vector) or vector == [0.0; n] { fail NotARotation {} }
  algebra.normalize(vector)
}

// Returns the angle about `axis`. It's from -pi to pi in the plane, and from 0 to pi in space.
pub fn Rotation.angle(self) -> F64 {
  if n == 2 { return @matrix[1][0].atan2(@matrix[0][0]) }
  [x, y, z, w] = @quaternion()
  2.0 * algebra.length([x, y, z]).atan2(w)
}

// Returns a unit vector. It's the z axis in the plane, and where the angle is 0.
pub fn Rotation.axis(self) -> Vector<3> {
  if n == 2 { return z_axis }
  [x, y, z, _] = @quaternion()
  if [x, y, z] == [0.0; 3] { z_axis } else { algebra.normalize([x, y, z]) }
}

// Returns the angles that `from_euler_angles` takes, with y from -pi/2 to pi/2. At either end of
// that range, x and z turn about the same line (gimbal lock), and z is given as 0. For a rotation
// from `factors` or `polar`, that's judged at their tolerance.
pub fn Rotation.euler_angles(self) -> Vector<3> {
  if @chosen_angles is some(angles) { return angles }
  m = @matrix_in_space()
  cos_y = m[0][0].hypot(m[1][0])
  z = if cos_y < 1e-14 { 0.0 } else { m[1][0].atan2(m[0][0]) }
  y = (-m[2][0]).atan2(cos_y)
  [x_angle(m, z), without_negative_zero(y), z]
}

// Returns the Euler angles that go with a chosen z. They only give the rotation near gimbal lock.
pub fn euler_angles_with_z<n>(rotation: Rotation<n>, z: F64) -> Vector<3> {
  m = rotation.matrix_in_space()
  y = (-m[2][0]).atan2(z.cos() * m[0][0] + z.sin() * m[1][0])
  [x_angle(m, z), y, z]
}

// x is read with z undone, so that it makes up for z's error near gimbal lock.
fn x_angle(m: Matrix<3>, z: F64) -> F64 {
  sin_x = z.sin() * m[0][2] - z.cos() * m[1][2]
  cos_x = z.cos() * m[1][1] - z.sin() * m[0][1]
  without_negative_zero(sin_x.atan2(cos_x))
}

// Returns x, y, z and w, with a length of 1. Of the two answers it's the one with a positive w, or
// for an exact half turn, the one whose largest component is positive.
pub fn Rotation.quaternion(self) -> Vector<4> {
  [[xx, xy, xz], [yx, yy, yz], [zx, zy, zz]] = @matrix_in_space()

  // Each row is a multiple of the quaternion, and the longest has lost the least to rounding.
  multiples = [
    [1 + xx - yy - zz, xy + yx, xz + zx, zy - yz],
    [xy + yx, 1 - xx + yy - zz, yz + zy, xz - zx],
    [xz + zx, yz + zy, 1 - xx - yy + zz, yx - xy],
    [zy - yz, xz - zx, yx - xy, 1 + xx + yy + zz],
  ]
  longest = multiples[algebra.best_axis(vector_by<4>(i => multiples[i][i]))]
  algebra.normalize(if longest[3] < 0.0 { algebra.scale(longest, -1.0) } else { longest })
}

// Returns where a quaternion ends up, if its rotation goes on to turn about a unit axis.
pub fn turn_quaternion(quaternion: Vector<4>, axis: Vector<3>, angle: F64) -> Vector<4> {
  [x, y, z] = algebra.scale(axis, (angle / 2.0).sin())
  w = (angle / 2.0).cos()
  algebra.apply([[w, -z, y, x], [z, w, -x, y], [-y, x, w, z], [-x, -y, -z, w]], quaternion)
}

fn Rotation.matrix_in_space(self) -> Matrix<3> {
  identity = algebra.identity<3>()
  matrix_by<3>((i, j) => if i < n and j < n { @matrix[i][j] } else { identity[i][j] })
}
