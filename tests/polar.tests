import affine { Axis, Matrix, NotFinite, Tolerance, Transform, default_tolerance, f32_tolerance }
import math { pi }
import random
import ./helpers { reflection_matrix }
import ./plain { diagonal, is_near_matrix }
import ./samples { Entry }

test "a shear is a rotation after a symmetric stretch" {
  polar = Transform([[1, 1.5], [0, 1]], [7, 8]).polar()
  expect is_near_matrix(polar.rotation.matrix, [[0.8, 0.6], [-0.6, 0.8]])
  expect is_near_matrix(polar.stretch, [[0.8, 0.6], [0.6, 1.7]])
  expect polar.shift == [7, 8] and polar.reflection is none and polar.flattening is none
}

test "a flipped axis comes back as that reflection, with no rotation" {
  axis = each(Axis.all)
  var scales = [2.0, 3.0, 4.0]
  scales[Int(axis)] *= -1.0
  polar = Transform(diagonal(scales)).polar()
  expect polar.reflection == axis and polar.rotation.angle() == 0.0
  expect polar.stretch == diagonal([2.0, 3.0, 4.0])
}

test "when the axes tie, x is reflected" {
  expect Transform([[0, 1], [1, 0]]).polar().reflection == :x
  expect Transform(diagonal([-1.0, -1.0, -1.0])).polar().reflection == :x
}

test "y is reflected when it ties with z, though x ties with y" {
  // Each axis leaves a turn of about 120 degrees, and 0.8 of the tolerance more than the next.
  tolerance = each(samples.tolerances)
  step = 0.8 * tolerance * (2 * pi / 3).sin()
  nudge = plain.turn_about<3>([0, 2, 1], step * (5.0).sqrt())
  transform = Transform(plain.product(nudge, [[0, 1, 0], [0, 0, -1], [1, 0, 0]]))
  expect transform.polar(tolerance).reflection == :y
  expect transform.factors(tolerance).reflection == :y
}

test "F32 noise settles a tie between reflections only at a finer tolerance" {
  (tolerance, axis, angle) =
    each((f32_tolerance, Axis.x, pi / 2), (default_tolerance, Axis.y, -pi / 2))
  tile = Transform([[4.37e-8, -1], [-1, -4.37e-8]])
  (factors, polar) = (tile.factors(tolerance), tile.polar(tolerance))
  expect factors.reflection == axis and factors.rotation.angle().is_near(angle, 1e-7)
  expect polar.reflection == axis and polar.rotation.angle().is_near(angle, 1e-7)

  key = affine.Track(samples.keyframes([tile.linear]), tolerance).curves()[0]
  expect key.reflection == axis and key.angles[0].is_near(angle, 1e-7)
}

test "a flat transform gets the smallest rotation, and no reflection" {
  expect Transform([[0.0; 3]; 3]).polar().rotation.angle() == 0.0
  expect Transform([[1.0; 3]; 3]).polar().rotation.angle() < 1e-15
  reversed = Transform(diagonal([-2.0, 0.0, 0.0])).polar()
  expect reversed.reflection is none and reversed.rotation.angle() == pi
}

test "a transform that keeps one line turns it the short way" (seed: u64) {
  var rng = random.new(seed)
  (from, to) = (samples.rotation<3>(edit rng)[0], samples.rotation<3>(edit rng)[0])
  angle = Transform(plain.product(diagonal(to), [from; 3])).polar().rotation.angle()
  expect angle.cos().is_near(plain.dot(from, to), 1e-13)
}

test "only a stretch that doesn't fit is refused" {
  huge = F64.max_value()
  expect Transform(diagonal([huge, huge])).polar().compose().linear == diagonal([huge, huge])
  expect Transform([[huge, -huge], [huge, huge]]).polar() fails NotFinite {}
}

test "a stretch that nearly underflows reverses no direction" {
  expect_polar([[0, 0], [5e-324, 4e-323]], each(1e-9, 0.5787605537459891))
  expect Transform(diagonal([5e-324, 0.0])).polar().stretch == diagonal([5e-324, 0.0])
}

test "every sign matrix has a polar decomposition" {
  for matrix in samples.every_sign_matrix<2>() { expect_polar(matrix, 1e-12) }
  for matrix in samples.every_sign_matrix<3>() { expect_polar(matrix, 1e-12) }
}

test "hard matrices have a polar decomposition" (seed: u64) {
  for tolerance in [1e-12, 1e-9, 0.5] {
    for matrix in samples.matrices<2>(seed) { expect_polar(matrix, tolerance) }
    for matrix in samples.matrices<3>(seed) { expect_polar(matrix, tolerance) }
  }
}

test "any matrix has a polar decomposition, at any tolerance" (
  planar: [[Entry; 2]; 2],
  spatial: [[Entry; 3]; 3],
  tolerance: Tolerance,
) {
  expect_polar(samples.from_entries(planar), tolerance)
  expect_polar(samples.from_entries(spatial), tolerance)
}

test "matrices near underflow have a polar decomposition" (seed: u64) {
  for matrix in samples.underflowing<2>(seed) { expect_polar(matrix, 1e-9) }
  for matrix in samples.underflowing<3>(seed) { expect_polar(matrix, 1e-9) }
}

fn expect_polar<n>(matrix: Matrix<n>, tolerance: Tolerance) {
  transform = Transform(matrix, matrix[0])
  polar = transform.polar(tolerance)
  restored = polar.compose()
  expect plain.is_restored(restored.linear, matrix, tolerance) and restored.shift == transform.shift
  expect plain.is_rotation(polar.rotation.matrix)
  expect (polar.reflection is not none) == (transform.handedness(tolerance) == :mirrored)
  expect polar.flattening == transform.flattening(tolerance)
  expect polar.stretch == plain.transpose(polar.stretch)
  expect reverses_no_direction(plain.rescaled(polar.stretch))

  // This follows README.md, so that `polar` and `compose` can't agree on a mistake.
  reflection = reflection_matrix<n>(polar.reflection)
  multiplied = plain.product(polar.rotation.matrix, plain.product(reflection, polar.stretch))
  expect plain.is_restored(
    multiplied,
    matrix,
    if polar.flattening is none { 1e-14 } else { tolerance },
  )
  if polar.reflection is some(axis) {
    expect plain.is_best_reflection(polar.rotation.matrix, Int(axis), tolerance)
  }
}

// Sylvester's criterion: no principal minor is negative.
fn reverses_no_direction<n>(m: Matrix<n>) -> Bool {
  for i in 0..n {
    j = (i + 1) % n
    if m[i][i] < 0.0 or m[i][i] * m[j][j] - m[i][j] * m[j][i] < -1e-14 { return false }
  }

  plain.determinant(m) >= -1e-14
}
